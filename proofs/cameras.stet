part of cameras

// A linear function that's nonnegative at a cube's corners is nonnegative all through it.
proof fn holds_inside(j: Int, a: Row, k: Int, b: Row, constant: Int, cell: Cell, point: Point) {
  require cell.holds(point)
  require every octant in 0..8 {
    j * a.at(cell.corner(octant)) + k * b.at(cell.corner(octant)) + constant >= 0
  }

  claim j * a.value(point) + k * b.value(point) + constant * point.scale >= 0

  // The function is least at this corner.
  (x, y, z) = (j * a.x + k * b.x, j * a.y + k * b.y, j * a.z + k * b.z)
  corner = cell.corner(Int(x < 0) + 2 * Int(y < 0) + 4 * Int(z < 0))
  prove x * (point.x - corner.x * point.scale) >= 0
  prove y * (point.y - corner.y * point.scale) >= 0
  prove z * (point.z - corner.z * point.scale) >= 0
}

// Says whether the corner is in front, and in a pixel from `first` to `last`, however it was
// rounded.
spec fn brackets(first: Int, last: Int, row: Row, w: Row, corner: Corner) -> Bool {
  w.at(corner) > max_error
    and first <= pixel_at(row.at(corner) - max_error, w.at(corner) + max_error)
    and pixel_at(row.at(corner) + max_error, w.at(corner) - max_error) <= last
}

spec fn pixel_at(value: Int, w: Int) -> Int {
  if value < 0 or w <= 0 { -1 } else { value / w }
}

proof fn pixel_bounds(value: Int, w: Int, n: Int) {
  require w > 0

  claim if 0 <= n <= pixel_at(value, w) { n * w <= value }
  claim if pixel_at(value, w) <= n { n >= -1 and value < (n + 1) * w }
}

proof fn falls_between(
  row: Row,
  w: Row,
  cell: Cell,
  first: Int,
  last: Int,
  point: Point,
  value: Int,
  depth: Int,
) {
  require cell.holds(point), row.may_give(point, value), w.may_give(point, depth)
  require every octant in 0..8 { brackets(first, last, row, w, cell.corner(octant)) }

  claim depth > 0 and first <= max(value.floor_div(depth), -1) <= last

  holds_inside(0, row, 1, w, -max_error - 1, cell, point)
  if first >= 0 {
    prove every octant in 0..8 {
      first * (w.at(cell.corner(octant)) + max_error) <= row.at(cell.corner(octant)) - max_error
    } by {
      pixel_bounds(
        row.at(cell.corner(octant)) - max_error,
        w.at(cell.corner(octant)) + max_error,
        first,
      )
    }

    holds_inside(1, row, -first, w, -(first + 1) * max_error, cell, point)
  }

  prove last >= -1
  prove every octant in 0..8 {
    row.at(cell.corner(octant)) + max_error < (last + 1) * (w.at(cell.corner(octant)) - max_error)
  } by {
    pixel_bounds(
      row.at(cell.corner(octant)) + max_error,
      w.at(cell.corner(octant)) - max_error,
      last,
    )
  }

  holds_inside(-1, row, last + 1, w, -(last + 2) * max_error - 1, cell, point)
}

proof fn corners_bound_the_cube(camera: Camera, cell: Cell, rect: Rect) {
  require every octant in 0..8 {
    brackets(rect.left, rect.right, camera.u, camera.w, cell.corner(octant))
  }

  require every octant in 0..8 {
    brackets(rect.top, rect.bottom, camera.v, camera.w, cell.corner(octant))
  }

  claim every point: Point, image: Image {
    if cell.holds(point) and camera.may_take(point, image) { image.is_within(rect) }
  } by {
    falls_between(camera.u, camera.w, cell, rect.left, rect.right, point, image.u, image.w)
    falls_between(camera.v, camera.w, cell, rect.top, rect.bottom, point, image.v, image.w)
  }
}

spec fn has_negative_corners(row: Row, cell: Cell) -> Bool {
  every octant in 0..8 { row.at(cell.corner(octant)) + max_error < 0 }
}

spec fn has_corners_beyond(row: Row, w: Row, edge: Int, cell: Cell) -> Bool {
  every octant in 0..8 {
    row.at(cell.corner(octant)) - max_error >= (w.at(cell.corner(octant)) + max_error) * edge
  }
}

// Says whether the corners show that the cube is outside the frame along this row's axis.
spec fn has_corners_outside(row: Row, w: Row, edge: Int, cell: Cell) -> Bool {
  has_negative_corners(w, cell)
    or has_negative_corners(row, cell)
    or has_corners_beyond(row, w, edge, cell)
}

proof fn falls_outside(
  row: Row,
  w: Row,
  edge: Size,
  cell: Cell,
  point: Point,
  value: Int,
  depth: Int,
) {
  require cell.holds(point), row.may_give(point, value), w.may_give(point, depth)

  claim if has_corners_outside(row, w, edge, cell) and depth > 0 {
    not (0 <= value.floor_div(depth) < edge)
  }

  if has_negative_corners(w, cell) { holds_inside(0, row, -1, w, -max_error - 1, cell, point) }
  if has_negative_corners(row, cell) { holds_inside(-1, row, 0, w, -max_error - 1, cell, point) }
  if has_corners_beyond(row, w, edge, cell) and depth > 0 {
    holds_inside(1, row, -edge, w, -(edge + 1) * max_error, cell, point)
  }
}

proof fn corners_miss_for_the_cube(camera: Camera, cell: Cell, width: Size, height: Size) {
  claim if has_corners_outside(camera.u, camera.w, width, cell)
      or has_corners_outside(camera.v, camera.w, height, cell) {
    every point: Point, image: Image {
      if cell.holds(point) and camera.may_take(point, image) {
        not image.is_in_frame(width, height)
      }
    }
  } by {
    prove every point: Point, image: Image {
      if cell.holds(point) and camera.may_take(point, image) {
        not image.is_in_frame(width, height)
      }
    } by {
      falls_outside(camera.u, camera.w, width, cell, point, image.u, image.w)
      falls_outside(camera.v, camera.w, height, cell, point, image.v, image.w)
    }
  }
}
