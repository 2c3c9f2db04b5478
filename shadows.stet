// Turns the images of a cube's corners into the pixels that it falls on. A footprint's block would
// be too generous, since a large cube's shadow is a hexagon that may fill half of it. lenses.stet
// works out those images, and chooses between one shadow and a shadow for each face.

import ./masks { Mask, Rect, max_side }

// Where a cube's corners fall, by octant. A point of the cube that truly falls in the frame is
// within `margin` pixels of their convex hull.
internal type Shadow { corners: [(F64, F64); 8], internal readonly margin: F64 }

const everywhere = Shadow { corners: [(0.0, 0.0); 8], margin: F64.infinity() }

// Pairs of octants.
const edges: [(Int, Int); 12] = [
  (0, 1),
  (2, 3),
  (4, 5),
  (6, 7),
  (0, 2),
  (1, 3),
  (4, 6),
  (5, 7),
  (0, 4),
  (1, 5),
  (2, 6),
  (3, 7),
]

// Octants, in order around each face.
const faces: [[Int; 4]; 6] = [
  [0, 1, 3, 2],
  [4, 5, 7, 6],
  [0, 1, 5, 4],
  [2, 3, 7, 6],
  [0, 2, 6, 4],
  [1, 3, 7, 5],
]

internal spec fn Shadow.has(self, x: Int, y: Int) -> Bool {
  0 <= y < max_side and @block().has(x, y) and @columns(y).0 <= x <= @columns(y).1
}

// Three floats, one for each row of a projection. A point's image falls at (u / w, v / w).
internal data Uvw { u: F64 = 0.0, v: F64 = 0.0, w: F64 = 0.0 }

fn Uvw.dot(self, other: Uvw) -> F64 { @u * other.u + @v * other.v + @w * other.w }

fn Uvw.abs(self) -> Uvw { Uvw { u: @u.abs(), v: @v.abs(), w: @w.abs() } }

// Returns the point that's this fraction of the way to another.
fn Uvw.toward(self, to: Uvw, fraction: F64) -> Uvw {
  Uvw {
    u: @u + (to.u - @u) * fraction,
    v: @v + (to.v - @v) * fraction,
    w: @w + (to.w - @w) * fraction,
  }
}

// The images of a cube's corners, by octant, and how far each one's numbers may be from the truth.
internal data ProjectedCube { corners: [Uvw; 8], error: Uvw }

// The corners must all be in front of the camera. The width and height are the frame's.
internal fn ProjectedCube.shadow(self, width: Size, height: Size) -> Shadow {
  var corners = [(0.0, 0.0); 8], nearest = F64.infinity(), reach = 0.0
  for octant, image in @corners {
    (x, y) = (image.u / image.w, image.v / image.w)
    corners[octant] = (x, y)
    nearest = min(nearest, image.w)
    reach = max(reach, max(x.abs(), y.abs()))
  }

  // The camera's rounding moves a point at x by at most (error.u + x * error.w) / w. The floats
  // here add a few roundings of the largest coordinate. Both are doubled, to be safe.
  camera_error = (max(@error.u, @error.v) + F64(max(width, height)) * @error.w) / nearest
  Shadow { corners, margin: 2.0 * (camera_error + 16.0 * F64.epsilon() * reach) }
}

// Clears the pixels of `within` that the shadow covers or touches.
internal fn Shadow.erase_from(self, edit mask: Mask, within: Rect) {
  require mask.encloses(within)

  claim mask.width == old mask.width and mask.height == old mask.height
  claim every x: Int, y: Int {
    mask.has(x, y) == ((old mask).has(x, y) and not (within.has(x, y) and @has(x, y)))
  }

  block = @block()
  near = Rect {
    left: max(within.left, block.left),
    top: max(within.top, block.top),
    right: min(within.right, block.right),
    bottom: min(within.bottom, block.bottom),
  }

  if not mask.encloses(near) { return }

  for y in near.top..near.bottom + 1 {
    invariant every x: Int, row: Int {
      mask.has(x, row)
        == ((old mask).has(x, row) and not (row < y and within.has(x, row) and @has(x, row)))
    }

    if mask.is_all(Rect { ..near, top: y, bottom: y }, false) { continue }

    (first, last) = @columns(y)
    (left, right) = (max(first, near.left), min(last, near.right))
    if left <= right { mask.erase(Rect { left, top: y, right, bottom: y }) }
  }
}

internal fn erase_all(shadows: [Shadow], edit mask: Mask, within: Rect) {
  require mask.encloses(within)

  claim mask.width == old mask.width and mask.height == old mask.height
  claim every x: Int, y: Int {
    mask.has(x, y)
      == ((old mask).has(x, y)
        and not (within.has(x, y) and any shadow in shadows { shadow.has(x, y) }))
  }

  for shadow in shadows { shadow.erase_from(edit mask, within) }
}

// Returns shadows that make up the cube's, even if it's beside the camera or around it. This is
// slower than one shadow, since it cuts each face down to what's in view.
internal fn ProjectedCube.face_shadows(self, width: Size, height: Size) -> List<Shadow> {
  var found = List<Shadow>()
  for face in faces {
    polygon = in_view(face.map(octant => @corners[octant]), @error, width, height)

    // The camera may be on this face, or just inside it.
    if polygon.any(image => image.w <= @error.w) { return [everywhere] }

    for last in 2..polygon.size {
      // A triangle is a cube with six of its corners in one place.
      var triangle = [polygon[last]; 8]
      triangle[0] = polygon[0]
      triangle[1] = polygon[last - 1]
      found.push(ProjectedCube { corners: triangle, error: @error }.shadow(width, height))
    }
  }

  found
}

// Returns the part of a polygon that may truly be in front of the camera and in the frame.
fn in_view(take polygon: List<Uvw>, error: Uvw, width: Size, height: Size) -> List<Uvw> {
  var part = polygon

  // An image is in the frame if its dot product with each of these is positive.
  walls = [
    Uvw { u: 1.0 },
    Uvw { u: -1.0, w: F64(width) },
    Uvw { v: 1.0 },
    Uvw { v: -1.0, w: F64(height) },
  ]

  for wall in walls {
    // The camera's rounding is doubled, to cover that of the floats.
    slack = 2.0 * wall.abs().dot(error)
    var kept = List<Uvw>()
    for at, from in part {
      to = part[(at + 1) % part.size]
      (start, end) = (wall.dot(from) + slack, wall.dot(to) + slack)
      if start >= 0.0 { kept.push(from) }
      if (start >= 0.0) != (end >= 0.0) { kept.push(from.toward(to, start / (start - end))) }
    }

    part = kept
  }

  part
}

// Returns a block around the shadow and its margin, with a pixel to spare.
fn Shadow.block(self) -> Rect {
  var low = @corners[0], high = @corners[0]
  for (x, y) in @corners {
    low = (min(low.0, x), min(low.1, y))
    high = (max(high.0, x), max(high.1, y))
  }

  spare = @margin + 1.0
  Rect {
    left: pixel_at(low.0 - spare),
    top: pixel_at(low.1 - spare),
    right: pixel_at(high.0 + spare),
    bottom: pixel_at(high.1 + spare),
  }
}

// Returns the first and last columns that the shadow touches in a row.
fn Shadow.columns(self, y: Int) -> (Int, Int) {
  (low, high) = @across(F64(y) - @margin, F64(y + 1) + @margin)
  (pixel_at(low - @margin), pixel_at(high + @margin))
}

// A column or a row that's outside of every frame is moved to just outside.
fn pixel_at(place: F64) -> Int { place.floor().to_int_clamped(-1, max_side) }

// Returns the least and greatest x between two heights, which are infinite and in the wrong order
// if the shadow isn't there. Its outline is made of the cube's edges, so only those matter.
fn Shadow.across(self, top: F64, bottom: F64) -> (F64, F64) {
  var low = F64.infinity(), high = -F64.infinity()
  for (a, b) in edges {
    (upper, lower) = if @corners[a].1 <= @corners[b].1 {
      (@corners[a], @corners[b])
    } else {
      (@corners[b], @corners[a])
    }

    if lower.1 < top or upper.1 > bottom { continue }

    start = if upper.1 < top { x_at(upper, lower, top) } else { upper.0 }
    end = if lower.1 > bottom { x_at(upper, lower, bottom) } else { lower.0 }
    low = min(low, min(start, end))
    high = max(high, max(start, end))
  }

  (low, high)
}

fn x_at(a: (F64, F64), b: (F64, F64), y: F64) -> F64 {
  a.0 + (b.0 - a.0) * ((y - a.1) / (b.1 - a.1))
}
