part of cameras

// A float times a step is whole in this unit.
const entry_unit = 2 * tick - max_depth

spec fn entry_on_grid(row: [F64; 4], box: Bounds, i: Int) -> Int {
  if 0 <= i < 3 {
    ticks(row[i]) * box.longest_side()
  } else {
    product(row, grids.position_of(box.low)) * span
  }
}

spec fn Row.entry(self, i: Int) -> Int {
  if i == 0 { @x } else if i == 1 { @y } else if i == 2 { @z } else { @offset }
}

spec fn Row.is_floor_of(self, row: [F64; 4], box: Bounds, unit: Int) -> Bool {
  every i in 0..4 { is_floor(@entry(i), entry_on_grid(row, box, i), unit) }
}

// An entry is off by less than 1, so its term is off by no more than its coordinate.
proof fn a_term_is_near(whole: Int, count: Int, unit: Int, coordinate: Int) {
  require is_floor(whole, count, unit), coordinate >= 0

  claim 0
    <= (count * two_to(unit) - whole * two_to(-unit)) * coordinate
    <= two_to(-unit) * coordinate
}

proof fn a_row_is_near(whole: Row, row: [F64; 4], box: Bounds, unit: Int, position: Position) {
  require whole.is_floor_of(row, box, unit), root.holds(box.point_of(position))

  claim whole.may_give(
    box.point_of(position).times(two_to(-unit)),
    product(row, position) * (two_to(unit) * box.longest_side() * span),
  )

  point = box.point_of(position)
  (x, y, z, offset) = (
    entry_on_grid(row, box, 0),
    entry_on_grid(row, box, 1),
    entry_on_grid(row, box, 2),
    entry_on_grid(row, box, 3),
  )
  prove x * point.x + y * point.y + z * point.z + offset * point.scale
    == product(row, position) * box.longest_side() * span
  terms_add_up(whole, x, y, z, offset, unit, point)
}

proof fn terms_add_up(whole: Row, x: Int, y: Int, z: Int, offset: Int, unit: Int, point: Point) {
  require root.holds(point), is_floor(whole.offset, offset, unit)
  require is_floor(whole.x, x, unit), is_floor(whole.y, y, unit), is_floor(whole.z, z, unit)

  claim whole.may_give(
    point.times(two_to(-unit)),
    (x * point.x + y * point.y + z * point.z + offset * point.scale) * two_to(unit),
  )

  // The error is that of four terms.
  a_term_is_near(whole.x, x, unit, point.x)
  a_term_is_near(whole.y, y, unit, point.y)
  a_term_is_near(whole.z, z, unit, point.z)
  a_term_is_near(whole.offset, offset, unit, point.scale)
  prove two_to(-unit) * (point.x + point.y + point.z + point.scale)
    <= two_to(-unit) * (max_error * point.scale)
}

proof fn factors_show_it(camera: Camera, point: Point, image: Image, factors: Factors) {
  require camera.takes_by(point, image, factors)

  claim camera.may_take(point, image)
}

proof fn floors_stand_for_the_matrix(
  camera: Camera,
  projection: Projection,
  box: Bounds,
  unit: Int,
) {
  require box.longest_side() > 0
  require camera.u.is_floor_of(projection.rows[0], box, unit)
  require camera.v.is_floor_of(projection.rows[1], box, unit)
  require camera.w.is_floor_of(projection.rows[2], box, unit)

  claim every position: Position {
    if root.holds(box.point_of(position)) {
      camera.may_take(box.point_of(position), image_of(position, projection))
    }
  } by {
    a_row_is_near(camera.u, projection.rows[0], box, unit, position)
    a_row_is_near(camera.v, projection.rows[1], box, unit, position)
    a_row_is_near(camera.w, projection.rows[2], box, unit, position)
    factors = Factors {
      of_point: two_to(-unit),
      of_image: two_to(unit) * box.longest_side() * span,
    }

    factors_show_it(camera, box.point_of(position), image_of(position, projection), factors)
  }
}

proof fn a_multiple_has_the_same_quotient(value: Int, w: Int, factor: Int) {
  require factor > 0

  claim (w * factor > 0) == (w > 0)
  claim if w > 0 { (value * factor).floor_div(w * factor) == value.floor_div(w) }
}

// Factors change neither the cubes that hold a point, nor the pixel of an image.
proof fn factors_change_nothing(cell: Cell, point: Point, image: Image, factors: Factors) {
  require cell.holds(point), factors.of_point > 0, factors.of_image > 0

  claim cell.holds(point.times(factors.of_point))
  claim image.times(factors.of_image).column() == image.column()
  claim image.times(factors.of_image).row() == image.row()

  a_multiple_has_the_same_quotient(image.u, image.w, factors.of_image)
  a_multiple_has_the_same_quotient(image.v, image.w, factors.of_image)
}

// A linear function that's nonnegative at a cube's corners is nonnegative all through it.
proof fn holds_inside(j: Int, a: Row, k: Int, b: Row, constant: Int, cell: Cell, point: Point) {
  require cell.holds(point)
  require every octant in 0..8 {
    j * a.at(cell.corner(octant)) + k * b.at(cell.corner(octant)) + constant >= 0
  }

  claim j * a.value(point) + k * b.value(point) + constant * point.scale >= 0

  // The function is least at this corner.
  (x, y, z) = (j * a.x + k * b.x, j * a.y + k * b.y, j * a.z + k * b.z)
  corner = cell.corner(Int(x < 0) + 2 * Int(y < 0) + 4 * Int(z < 0))
  prove x * (point.x - corner.x * point.scale) >= 0
  prove y * (point.y - corner.y * point.scale) >= 0
  prove z * (point.z - corner.z * point.scale) >= 0
}

// Says whether the corner is in front, and in a pixel from `first` to `last`, however it was
// rounded.
spec fn brackets(first: Int, last: Int, row: Row, w: Row, corner: Corner) -> Bool {
  w.at(corner) > max_error
    and first <= pixel_at(row.at(corner) - max_error, w.at(corner) + max_error)
    and pixel_at(row.at(corner) + max_error, w.at(corner) - max_error) <= last
}

spec fn pixel_at(value: Int, w: Int) -> Int {
  if value < 0 or w <= 0 { -1 } else { value / w }
}

proof fn pixel_bounds(value: Int, w: Int, n: Int) {
  require w > 0

  claim if 0 <= n <= pixel_at(value, w) { n * w <= value }
  claim if pixel_at(value, w) <= n { n >= -1 and value < (n + 1) * w }
}

proof fn falls_between(
  row: Row,
  w: Row,
  cell: Cell,
  first: Int,
  last: Int,
  point: Point,
  value: Int,
  depth: Int,
) {
  require cell.holds(point), row.may_give(point, value), w.may_give(point, depth)
  require every octant in 0..8 { brackets(first, last, row, w, cell.corner(octant)) }

  claim depth > 0 and first <= max(value.floor_div(depth), -1) <= last

  holds_inside(0, row, 1, w, -max_error - 1, cell, point)
  if first >= 0 {
    prove every octant in 0..8 {
      first * (w.at(cell.corner(octant)) + max_error) <= row.at(cell.corner(octant)) - max_error
    } by {
      pixel_bounds(
        row.at(cell.corner(octant)) - max_error,
        w.at(cell.corner(octant)) + max_error,
        first,
      )
    }

    holds_inside(1, row, -first, w, -(first + 1) * max_error, cell, point)
  }

  prove last >= -1
  prove every octant in 0..8 {
    row.at(cell.corner(octant)) + max_error < (last + 1) * (w.at(cell.corner(octant)) - max_error)
  } by {
    pixel_bounds(
      row.at(cell.corner(octant)) + max_error,
      w.at(cell.corner(octant)) - max_error,
      last,
    )
  }

  holds_inside(-1, row, last + 1, w, -(last + 2) * max_error - 1, cell, point)
}

proof fn corners_bound_the_cube(camera: Camera, cell: Cell, rect: Rect) {
  require every octant in 0..8 {
    brackets(rect.left, rect.right, camera.u, camera.w, cell.corner(octant))
  }

  require every octant in 0..8 {
    brackets(rect.top, rect.bottom, camera.v, camera.w, cell.corner(octant))
  }

  claim every point: Point, image: Image {
    if cell.holds(point) and camera.may_take(point, image) { image.is_within(rect) }
  } by {
    prove every factors: Factors {
      if camera.takes_by(point, image, factors) { image.is_within(rect) }
    } by {
      factors_change_nothing(cell, point, image, factors)
      (at, seen) = (point.times(factors.of_point), image.times(factors.of_image))
      falls_between(camera.u, camera.w, cell, rect.left, rect.right, at, seen.u, seen.w)
      falls_between(camera.v, camera.w, cell, rect.top, rect.bottom, at, seen.v, seen.w)
    }
  }
}

spec fn has_negative_corners(row: Row, cell: Cell) -> Bool {
  every octant in 0..8 { row.at(cell.corner(octant)) + max_error < 0 }
}

spec fn has_corners_beyond(row: Row, w: Row, edge: Int, cell: Cell) -> Bool {
  every octant in 0..8 {
    row.at(cell.corner(octant)) - max_error >= (w.at(cell.corner(octant)) + max_error) * edge
  }
}

// Says whether the corners show that the cube is outside the frame along this row's axis.
spec fn has_corners_outside(row: Row, w: Row, edge: Int, cell: Cell) -> Bool {
  has_negative_corners(w, cell)
    or has_negative_corners(row, cell)
    or has_corners_beyond(row, w, edge, cell)
}

proof fn falls_outside(
  row: Row,
  w: Row,
  edge: Size,
  cell: Cell,
  point: Point,
  value: Int,
  depth: Int,
) {
  require cell.holds(point), row.may_give(point, value), w.may_give(point, depth)

  claim if has_corners_outside(row, w, edge, cell) and depth > 0 {
    not (0 <= value.floor_div(depth) < edge)
  }

  if has_negative_corners(w, cell) { holds_inside(0, row, -1, w, -max_error - 1, cell, point) }
  if has_negative_corners(row, cell) { holds_inside(-1, row, 0, w, -max_error - 1, cell, point) }
  if has_corners_beyond(row, w, edge, cell) and depth > 0 {
    holds_inside(1, row, -edge, w, -(edge + 1) * max_error, cell, point)
  }
}

proof fn corners_miss_for_the_cube(camera: Camera, cell: Cell, width: Size, height: Size) {
  claim if has_corners_outside(camera.u, camera.w, width, cell)
      or has_corners_outside(camera.v, camera.w, height, cell) {
    every point: Point, image: Image {
      if cell.holds(point) and camera.may_take(point, image) {
        not image.is_in_frame(width, height)
      }
    }
  } by {
    prove every point: Point, image: Image {
      if cell.holds(point) and camera.may_take(point, image) {
        not image.is_in_frame(width, height)
      }
    } by {
      prove every factors: Factors {
        if camera.takes_by(point, image, factors) { not image.is_in_frame(width, height) }
      } by {
        factors_change_nothing(cell, point, image, factors)
        (at, seen) = (point.times(factors.of_point), image.times(factors.of_image))
        falls_outside(camera.u, camera.w, width, cell, at, seen.u, seen.w)
        falls_outside(camera.v, camera.w, height, cell, at, seen.v, seen.w)
      }
    }
  }
}
