// The octree's cubes, in whole-number coordinates.

// At one more level, the count of smallest cubes wouldn't fit in an Int.
pub const max_depth = 20

// The side of the largest cube. That of a cube at the deepest level is 1.
internal const span = 1 << max_depth

internal type Level = Int where 0 <= it <= max_depth
internal type Coordinate = Int where 0 <= it <= span

// A point with whole coordinates.
internal data Corner { x: Coordinate, y: Coordinate, z: Coordinate }

// A cube, faces included, whose lowest corner is at (x, y, z).
internal data Cell { x: Coordinate, y: Coordinate, z: Coordinate, level: Level }
  where x + side_at(level) <= span and y + side_at(level) <= span and z + side_at(level) <= span

// One of a cube's eight children or corners. Bits 0, 1 and 2 choose the high side in x, y and z.
internal type Octant = Int where 0 <= it < 8

// Any point with rational coordinates: (x / scale, y / scale, z / scale).
internal spec data Point { x: Int, y: Int, z: Int, scale: Int }

internal spec fn Cell.holds(self, point: Point) -> Bool {
  point.scale > 0
    and @x * point.scale <= point.x <= (@x + @side()) * point.scale
    and @y * point.scale <= point.y <= (@y + @side()) * point.scale
    and @z * point.scale <= point.z <= (@z + @side()) * point.scale
}

internal const root = Cell { x: 0, y: 0, z: 0, level: 0 }

internal fn side_at(level: Level) -> Int { 1 << (max_depth - level) }

internal fn Cell.side(self) -> Int { side_at(@level) }

internal fn Cell.corner(self, octant: Octant) -> Corner { @stepped(octant, @side()) }

internal fn Cell.child(self, octant: Octant) -> Cell {
  require @level < max_depth

  low = @stepped(octant, side_at(@level + 1))
  Cell { x: low.x, y: low.y, z: low.z, level: @level + 1 }
}

// Returns the child that holds a point of this cube. One that's on a face goes to the lower side.
internal fn Cell.octant_of(self, point: Corner) -> Octant {
  require @level < max_depth

  half = side_at(@level + 1)
  Int(point.x > @x + half) + 2 * Int(point.y > @y + half) + 4 * Int(point.z > @z + half)
}

fn Cell.stepped(self, octant: Octant, step: Int) -> Corner {
  require 0 <= step <= @side()

  Corner {
    x: if octant % 2 == 1 { @x + step } else { @x },
    y: if octant / 2 % 2 == 1 { @y + step } else { @y },
    z: if octant / 4 == 1 { @z + step } else { @z },
  }
}

// What the box or a picture says about a cube: that it keeps none of it, that it keeps all of it,
// or that a closer look is needed.
pub type State = excluded | certain | undecided

// How far the box reaches from the origin. The true end is between `inner` and `outer`.
internal data Extent { inner: Corner, outer: Corner }

// A cube that only shares a face with the box is excluded, since its neighbor holds that face.
internal fn Extent.judge(self, cell: Cell) -> State {
  if cell.x >= @outer.x or cell.y >= @outer.y or cell.z >= @outer.z { return :excluded }

  high = cell.corner(7)
  if high.x <= @inner.x and high.y <= @inner.y and high.z <= @inner.z {
    :certain
  } else {
    :undecided
  }
}
