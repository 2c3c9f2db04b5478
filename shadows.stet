// The pixels that one cube falls on. A footprint's block would be too generous, since a large
// cube's shadow is a hexagon that may fill half of it.

import ./cameras { Camera, max_error }
import ./cells { Cell }
import ./masks { Mask, Rect }

// Where a cube's corners fall, by octant. A point of the cube that truly falls in the frame is
// within `margin` pixels of their convex hull.
internal type Shadow { corners: [(F64, F64); 8], margin: F64 }

// Pairs of octants.
const edges: [(Int, Int); 12] = [
  (0, 1),
  (2, 3),
  (4, 5),
  (6, 7),
  (0, 2),
  (1, 3),
  (4, 6),
  (5, 7),
  (0, 4),
  (1, 5),
  (2, 6),
  (3, 7),
]

// The cube must have a footprint.
internal fn Shadow.new(camera: Camera, cell: Cell, frame: Mask) -> Shadow {
  var corners = [(0.0, 0.0); 8], nearest = F64.infinity(), reach = 0.0
  for octant in 0..8 {
    corner = cell.corner(octant)
    w = F64(camera.w.at(corner))
    (x, y) = (F64(camera.u.at(corner)) / w, F64(camera.v.at(corner)) / w)
    corners[octant] = (x, y)
    nearest = min(nearest, w)
    reach = max(reach, max(x.abs(), y.abs()))
  }

  // The camera's rounding moves a point at x by at most max_error * (1 + x) / w. The floats here
  // add a few roundings of the largest coordinate. Both are doubled, to be safe.
  camera_error = F64(max_error) * F64(1 + max(frame.width, frame.height)) / nearest
  Shadow { corners, margin: 2.0 * (camera_error + 16.0 * F64.epsilon() * reach) }
}

// Clears the pixels of `within` that the shadow covers or touches.
internal fn Shadow.erase_from(self, edit mask: Mask, within: Rect) {
  require mask.encloses(within)

  for y in within.top..within.bottom + 1 {
    if mask.is_all(Rect { ..within, top: y, bottom: y }, false) { continue }

    (low, high) = @across(F64(y) - @margin, F64(y + 1) + @margin)
    left = (low - @margin).floor().to_int_clamped(within.left, within.right + 1)
    right = (high + @margin).floor().to_int_clamped(within.left - 1, within.right)
    if left <= right { mask.erase(Rect { left, top: y, right, bottom: y }) }
  }
}

// Returns the least and greatest x between two heights, which are infinite and in the wrong order
// if the shadow isn't there. Its outline is made of the cube's edges, so only those matter.
fn Shadow.across(self, top: F64, bottom: F64) -> (F64, F64) {
  var low = F64.infinity(), high = -F64.infinity()
  for (a, b) in edges {
    (upper, lower) = if @corners[a].1 <= @corners[b].1 {
      (@corners[a], @corners[b])
    } else {
      (@corners[b], @corners[a])
    }

    if lower.1 < top or upper.1 > bottom { continue }

    start = if upper.1 < top { x_at(upper, lower, top) } else { upper.0 }
    end = if lower.1 > bottom { x_at(upper, lower, bottom) } else { lower.0 }
    low = min(low, min(start, end))
    high = max(high, max(start, end))
  }

  (low, high)
}

fn x_at(a: (F64, F64), b: (F64, F64), y: F64) -> F64 {
  a.0 + (b.0 - a.0) * ((y - a.1) / (b.1 - a.1))
}
