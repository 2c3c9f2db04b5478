// The pixels that one cube falls on. A footprint's block would be too generous, since a large
// cube's shadow is a hexagon that may fill half of it.

import ./cameras { Camera, Image, max_error }
import ./cells { Cell, Point }
import ./masks { Mask, Rect, max_side }

// Where a cube's corners fall, by octant. A point of the cube that truly falls in the frame is
// within `margin` pixels of their convex hull.
internal type Shadow { corners: [(F64, F64); 8], margin: F64 }

// Pairs of octants.
const edges: [(Int, Int); 12] = [
  (0, 1),
  (2, 3),
  (4, 5),
  (6, 7),
  (0, 2),
  (1, 3),
  (4, 6),
  (5, 7),
  (0, 4),
  (1, 5),
  (2, 6),
  (3, 7),
]

internal spec fn Shadow.has(self, x: Int, y: Int) -> Bool {
  0 <= y < max_side and @columns(y).0 <= x <= @columns(y).1
}

// Says whether each cube's shadow has every pixel of this frame that the cube falls on. That rests
// on float geometry, so it's only tested, and it's all that the proof of rule 6 supposes.
internal spec fn are_sound(camera: Camera, width: Size, height: Size) -> Bool {
  every cell: Cell, point: Point, image: Image {
    if camera.footprint(cell) is not none
        and cell.holds(point)
        and camera.may_take(point, image)
        and image.is_in_frame(width, height) {
      Shadow.new(camera, cell, width, height).has(image.column(), image.row())
    }
  }
}

// The cube must have a footprint. The width and height are the frame's.
internal fn Shadow.new(camera: Camera, cell: Cell, width: Size, height: Size) -> Shadow {
  var corners = [(0.0, 0.0); 8], nearest = F64.infinity(), reach = 0.0
  for octant in 0..8 {
    corner = cell.corner(octant)
    w = F64(camera.w.at(corner))
    (x, y) = (F64(camera.u.at(corner)) / w, F64(camera.v.at(corner)) / w)
    corners[octant] = (x, y)
    nearest = min(nearest, w)
    reach = max(reach, max(x.abs(), y.abs()))
  }

  // The camera's rounding moves a point at x by at most max_error * (1 + x) / w. The floats here
  // add a few roundings of the largest coordinate. Both are doubled, to be safe.
  camera_error = F64(max_error) * F64(1 + max(width, height)) / nearest
  Shadow { corners, margin: 2.0 * (camera_error + 16.0 * F64.epsilon() * reach) }
}

// Clears the pixels of `within` that the shadow covers or touches.
internal fn Shadow.erase_from(self, edit mask: Mask, within: Rect) {
  require mask.encloses(within)

  claim mask.width == old mask.width and mask.height == old mask.height
  claim every x: Int, y: Int {
    mask.has(x, y) == ((old mask).has(x, y) and not (within.has(x, y) and @has(x, y)))
  }

  for y in within.top..within.bottom + 1 {
    invariant every x: Int, row: Int {
      mask.has(x, row)
        == ((old mask).has(x, row) and not (row < y and within.has(x, row) and @has(x, row)))
    }

    if mask.is_all(Rect { ..within, top: y, bottom: y }, false) { continue }

    (first, last) = @columns(y)
    (left, right) = (max(first, within.left), min(last, within.right))
    if left <= right { mask.erase(Rect { left, top: y, right, bottom: y }) }
  }
}

// Returns the first and last columns that the shadow touches in a row. One that's outside of every
// frame is moved to just outside.
fn Shadow.columns(self, y: Int) -> (Int, Int) {
  (low, high) = @across(F64(y) - @margin, F64(y + 1) + @margin)
  (
    (low - @margin).floor().to_int_clamped(-1, max_side),
    (high + @margin).floor().to_int_clamped(-1, max_side),
  )
}

// Returns the least and greatest x between two heights, which are infinite and in the wrong order
// if the shadow isn't there. Its outline is made of the cube's edges, so only those matter.
fn Shadow.across(self, top: F64, bottom: F64) -> (F64, F64) {
  var low = F64.infinity(), high = -F64.infinity()
  for (a, b) in edges {
    (upper, lower) = if @corners[a].1 <= @corners[b].1 {
      (@corners[a], @corners[b])
    } else {
      (@corners[b], @corners[a])
    }

    if lower.1 < top or upper.1 > bottom { continue }

    start = if upper.1 < top { x_at(upper, lower, top) } else { upper.0 }
    end = if lower.1 > bottom { x_at(upper, lower, bottom) } else { lower.0 }
    low = min(low, min(start, end))
    high = max(high, max(start, end))
  }

  (low, high)
}

fn x_at(a: (F64, F64), b: (F64, F64), y: F64) -> F64 {
  a.0 + (b.0 - a.0) * ((y - a.1) / (b.1 - a.1))
}
