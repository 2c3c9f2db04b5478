// The octree's cubes, in whole-number coordinates.

import vectors

// At one more level, the count of smallest cubes wouldn't fit in an Int.
pub const max_depth = 20

// The side of the largest cube. That of a cube at the deepest level is 1.
internal const span = 1 << max_depth

internal type Level = Int where 0 <= it <= max_depth
internal type Coordinate = Int where 0 <= it <= span

// 0, 1 or 2 for x, y or z. Callers name an axis by a `layers.Axis`, and `Int(axis)` gives this.
internal type AxisIndex = vectors.Axis

// A point with whole coordinates.
internal data Corner { x: Coordinate, y: Coordinate, z: Coordinate }

// A cube, faces included, whose lowest corner is at (x, y, z).
internal data Cell { x: Coordinate, y: Coordinate, z: Coordinate, level: Level }
  where x + side_at(level) <= span and y + side_at(level) <= span and z + side_at(level) <= span

// One of a cube's eight children or corners. Bits 0, 1 and 2 choose the high side in x, y and z.
internal type Octant = Int where 0 <= it < 8

// Any point with rational coordinates: (x / scale, y / scale, z / scale).
internal spec data Point { x: Int, y: Int, z: Int, scale: Int }

// The same point, in larger numbers.
internal spec fn Point.times(self, factor: Int) -> Point {
  Point { x: @x * factor, y: @y * factor, z: @z * factor, scale: @scale * factor }
}

internal spec fn Cell.holds(self, point: Point) -> Bool {
  point.scale > 0
    and @x * point.scale <= point.x <= (@x + @side()) * point.scale
    and @y * point.scale <= point.y <= (@y + @side()) * point.scale
    and @z * point.scale <= point.z <= (@z + @side()) * point.scale
}

// A point on a face belongs to the cube on its lower side, if there is one.
internal spec fn Cell.owns(self, point: Point) -> Bool {
  @holds(point)
    and (@x == 0 or @x * point.scale < point.x)
    and (@y == 0 or @y * point.scale < point.y)
    and (@z == 0 or @z * point.scale < point.z)
}

internal spec fn Cell.octant_owning(self, point: Point) -> Int {
  claim 0 <= result < 8

  half = @side() / 2
  Int(point.x > (@x + half) * point.scale)
    + 2 * Int(point.y > (@y + half) * point.scale)
    + 4 * Int(point.z > (@z + half) * point.scale)
}

internal proof fn a_child_owns(cell: Cell, point: Point) {
  require cell.level < max_depth, cell.owns(point)

  claim cell.child(cell.octant_owning(point)).owns(point)
}

internal proof fn only_one_child_owns(cell: Cell, octant: Octant, point: Point) {
  require cell.level < max_depth, cell.child(octant).owns(point)

  claim cell.owns(point) and cell.octant_owning(point) == octant
}

internal proof fn children_fill_the_cube(cell: Cell, point: Point) {
  require cell.level < max_depth

  claim if cell.holds(point) { cell.child(cell.octant_owning(point)).holds(point) }
  claim every octant in 0..8 {
    if cell.child(octant).holds(point) { cell.holds(point) }
  }
}

// Says whether the point is no higher than this corner on any axis.
internal spec fn Corner.bounds(self, point: Point) -> Bool {
  point.x <= @x * point.scale and point.y <= @y * point.scale and point.z <= @z * point.scale
}

// Says whether rounding up the point's coordinates gives this corner.
internal spec fn Corner.is_ceiling_of(self, point: Point) -> Bool {
  point.scale > 0
    and @bounds(point)
    and (@x - 1) * point.scale < point.x
    and (@y - 1) * point.scale < point.y
    and (@z - 1) * point.scale < point.z
}

internal const root = Cell { x: 0, y: 0, z: 0, level: 0 }

internal fn side_at(level: Level) -> Int { 1 << (max_depth - level) }

internal fn Cell.side(self) -> Int { side_at(@level) }

internal spec fn Cell.low(self, axis: AxisIndex) -> Int {
  if axis == 0 { @x } else if axis == 1 { @y } else { @z }
}

internal fn Cell.corner(self, octant: Octant) -> Corner { @stepped(octant, @side()) }

internal fn Cell.child(self, octant: Octant) -> Cell {
  require @level < max_depth

  low = @stepped(octant, side_at(@level + 1))
  Cell { x: low.x, y: low.y, z: low.z, level: @level + 1 }
}

// Returns the child that holds a point of this cube. One that's on a face goes to the lower side.
internal fn Cell.octant_of(self, point: Corner) -> Octant {
  require @level < max_depth

  claim every exact: Point {
    if point.is_ceiling_of(exact) { result == @octant_owning(exact) }
  }

  half = side_at(@level + 1)
  Int(point.x > @x + half) + 2 * Int(point.y > @y + half) + 4 * Int(point.z > @z + half)
}

fn Cell.stepped(self, octant: Octant, step: Int) -> Corner {
  require 0 <= step <= @side()

  Corner {
    x: if octant % 2 == 1 { @x + step } else { @x },
    y: if octant / 2 % 2 == 1 { @y + step } else { @y },
    z: if octant / 4 == 1 { @z + step } else { @z },
  }
}

// What the box or a picture says about a cube: that it keeps none of it, that it keeps all of it,
// or that a closer look is needed.
pub type State = excluded | certain | undecided

// How far the box reaches from the origin. The true end is between `inner` and `outer`.
internal data Extent { inner: Corner, outer: Corner }
  where outer.x > 0 and outer.y > 0 and outer.z > 0,
    inner.x <= outer.x and inner.y <= outer.y and inner.z <= outer.z

// A cube that only shares a face with the box is excluded, since its neighbor holds that face.
internal fn Extent.judge(self, cell: Cell) -> State {
  claim if result is :excluded {
    every point: Point {
      if cell.owns(point) { not @outer.bounds(point) }
    }
  }

  claim if result is :certain {
    every point: Point {
      if cell.holds(point) { @inner.bounds(point) }
    }
  }

  if cell.x >= @outer.x or cell.y >= @outer.y or cell.z >= @outer.z { return :excluded }

  high = cell.corner(7)
  if high.x <= @inner.x and high.y <= @inner.y and high.z <= @inner.z {
    :certain
  } else {
    :undecided
  }
}
