// Lays the cells' whole-number coordinates over the caller's box.

part proofs/grids

import big
import vectors { Vec3, vec3 }
import ./cells { AxisIndex, Cell, Corner, Extent, Level, Point, max_depth, root, side_at, span }
import ./exact { Exact }
import ./floats { is_at_least, is_at_most, is_rounded_down, is_rounded_up, tick, ticks, two_to }

// A box whose faces are parallel to the axes, and are part of it.
pub data Bounds { low: Vec3<F64>, high: Vec3<F64> }

// Any point of the caller's space with rational coordinates. They're in ticks: (x / scale,
// y / scale, z / scale).
internal spec data Position { x: Int, y: Int, z: Int, scale: Int }

internal spec fn position_of(point: Vec3<F64>) -> Position {
  Position { x: ticks(point.x), y: ticks(point.y), z: ticks(point.z), scale: 1 }
}

internal spec fn is_finite(point: Vec3<F64>) -> Bool {
  point.x.is_finite() and point.y.is_finite() and point.z.is_finite()
}

internal spec fn Bounds.holds(self, position: Position) -> Bool {
  position.scale > 0
    and is_between(@low.x, @high.x, position.x, position.scale)
    and is_between(@low.y, @high.y, position.y, position.scale)
    and is_between(@low.z, @high.z, position.z, position.scale)
}

spec fn is_between(low: F64, high: F64, count: Int, scale: Int) -> Bool {
  is_at_most(low, count, scale) and is_at_least(high, count, scale)
}

internal spec fn Bounds.has_volume(self) -> Bool {
  is_finite(@low)
    and is_finite(@high)
    and @low.x < @high.x
    and @low.y < @high.y
    and @low.z < @high.z
}

// In ticks.
internal spec fn Bounds.longest_side(self) -> Int {
  max(
    ticks(@high.x) - ticks(@low.x),
    max(ticks(@high.y) - ticks(@low.y), ticks(@high.z) - ticks(@low.z)),
  )
}

// A cube at some level has a volume of cubed() / volume_scale(level) ticks. That's the longest
// side's cube, turned from cubic ticks to ticks, and divided by 8^level.
internal spec fn Bounds.cubed(self) -> Int { @longest_side() * @longest_side() * @longest_side() }

internal spec fn volume_scale(level: Int) -> Int { two_to(-2 * tick + 3 * level) }

// Where a position is on the grid over this box.
internal spec fn Bounds.point_of(self, position: Position) -> Point {
  Point {
    x: (position.x - ticks(@low.x) * position.scale) * span,
    y: (position.y - ticks(@low.y) * position.scale) * span,
    z: (position.z - ticks(@low.z) * position.scale) * span,
    scale: @longest_side() * position.scale,
  }
}

// Says whether all of the box is within `outer`, and all that's within `inner` is in the box.
internal spec fn brackets(extent: Extent, box: Bounds) -> Bool {
  every position: Position {
    point = box.point_of(position)
    (if box.holds(position) { root.holds(point) and extent.outer.bounds(point) })
      and (if root.holds(point) and extent.inner.bounds(point) { box.holds(position) })
  }
}

// Grid coordinate t on an axis stands for origin[axis] + t * step.
internal type Grid {
  internal readonly box: Bounds,
  internal readonly origin: [Exact; 3],
  internal readonly step: Exact,
  internal readonly extent: Extent,
}
  claim @box.has_volume() and @box.longest_side() > 0
  claim every axis in 0..3 { @origin[axis].equals(ticks(@box.low.component(axis)), tick) }
  claim @step.equals(@box.longest_side(), tick - max_depth)
  claim brackets(@extent, @box)

// The largest cube shares the box's low corner and its longest side. Returns none unless the box is
// finite and has some volume.
internal fn Grid.over(box: Bounds) -> Grid? {
  claim (result is not none) == box.has_volume()
  claim if result is some(grid) { identical(grid.box, box) }

  lengths = [
    try length(box.low.x, box.high.x),
    try length(box.low.y, box.high.y),
    try length(box.low.z, box.high.z),
  ]

  step = lengths[0].max(lengths[1]).max(lengths[2]).scaled(-max_depth)
  extent = Extent {
    inner: corner_by(axis => lengths[axis].floor_div(step)),
    outer: corner_by(axis => lengths[axis].ceil_div(step)),
  }

  proof in_steps(lengths[0], tick)
  proof in_steps(lengths[1], tick)
  proof in_steps(lengths[2], tick)
  proof the_ends_bracket_the_box(extent, box)
  Grid {
    box,
    origin: [Exact.of(box.low.x), Exact.of(box.low.y), Exact.of(box.low.z)],
    step,
    extent,
  }
}

// Returns the volume of `count` cubes at this level.
internal fn Grid.volume_of(self, count: Int, level: Level) -> Exact {
  claim result.equals(count * @box.cubed(), 3 * (tick - level))

  side = @step.scaled(max_depth - level)
  side.times(side).times(side).times(Exact.of_int(count))
}

// Returns the point's coordinates, rounded up, or none if it isn't in the box. That corner is in
// the same cells as the point is, if a point on a face goes to the lower side.
internal fn Grid.locate(self, point: Vec3<F64>) -> Corner? {
  claim (result is not none) == (is_finite(point) and @box.holds(position_of(point)))
  claim if result is some(corner) { corner.is_ceiling_of(@box.point_of(position_of(point))) }

  proof compares_as_ticks(@box.low.x, point.x, @box.high.x)
  proof compares_as_ticks(@box.low.y, point.y, @box.high.y)
  proof compares_as_ticks(@box.low.z, point.z, @box.high.z)
  for axis in 0..3 {
    if not (@box.low.component(axis) <= point.component(axis) <= @box.high.component(axis)) {
      return none
    }
  }

  corner_by(axis => {
    offset = Exact.of(point.component(axis)).minus(@origin[axis])
    proof in_steps(offset, tick)
    offset.ceil_div(@step)
  })
}

// Says whether a cube that reaches from `low` to `low + side` along an axis is below a cut. It is
// if its middle is no higher than the cut, or if all of the box is below the cut.
internal spec fn Bounds.has_below(self, cut: F64, axis: AxisIndex, low: Int, side: Int) -> Bool {
  opaque

  @plane(axis, low) + @plane(axis, low + side) <= 2 * ticks(cut) * span
    or ticks(@high.component(axis)) <= ticks(cut)
}

// Says whether the slices that are below a cut are just the first `count`. A slice is the cubes at
// one level that share a place along an axis.
internal spec fn Bounds.are_below(
  self,
  count: Int,
  cut: F64,
  axis: AxisIndex,
  level: Level,
) -> Bool {
  0 <= count <= 1 << level and every slice in 0..1 << level {
    (slice < count) == @has_below(cut, axis, slice * side_at(level), side_at(level))
  }
}

// Remembers the floats below and above each axis's coordinates. Exact arithmetic is slow, and many
// cubes share each plane.
internal data Planes { known: Map<(Int, Int), (F64, F64)> = Map() }

internal spec fn Planes.are_of(self, box: Bounds) -> Bool {
  every key, around in @known { 0 <= key.0 < 3 and is_around(around, box, key.0, key.1) }
}

// Where the plane at a grid coordinate is, in ticks / span.
spec fn Bounds.plane(self, axis: AxisIndex, coordinate: Int) -> Int {
  ticks(@low.component(axis)) * span + @longest_side() * coordinate
}

spec fn is_around(around: (F64, F64), box: Bounds, axis: AxisIndex, coordinate: Int) -> Bool {
  is_rounded_down(around.0, box.plane(axis, coordinate), span)
    and is_rounded_up(around.1, box.plane(axis, coordinate), span)
}

// Says whether these are the faces of a cube on the grid over `box`, each rounded outward to the
// nearest float.
internal spec fn Bounds.are_of(self, cell: Cell, box: Bounds) -> Bool {
  are_faces(@low.x, @high.x, box, 0, cell.x, cell.side())
    and are_faces(@low.y, @high.y, box, 1, cell.y, cell.side())
    and are_faces(@low.z, @high.z, box, 2, cell.z, cell.side())
}

spec fn are_faces(
  below: F64,
  above: F64,
  box: Bounds,
  axis: AxisIndex,
  low: Int,
  side: Int,
) -> Bool {
  is_rounded_down(below, box.plane(axis, low), span)
    and is_rounded_up(above, box.plane(axis, low + side), span)
}

// Says whether these bounds have every point of a cube on the grid over `box`.
internal spec fn Bounds.encloses(self, cell: Cell, box: Bounds) -> Bool {
  every position: Position {
    if cell.holds(box.point_of(position)) { @holds(position) }
  }
}

// Returns the cube in the caller's units, rounded outward.
internal fn Grid.bounds_of(self, cell: Cell, edit planes: Planes) -> Bounds {
  proved require planes.are_of(@box)

  claim planes.are_of(@box) and result.are_of(cell, @box) and result.encloses(cell, @box)

  low = [cell.x, cell.y, cell.z]
  var below = [0.0; 3], above = [0.0; 3]
  for axis in 0..3 {
    invariant every done in 0..axis {
      are_faces(below[done], above[done], @box, done, low[done], cell.side())
    }

    below[axis] = @plane(axis, low[axis], edit planes).0
    above[axis] = @plane(axis, low[axis] + cell.side(), edit planes).1
  }

  bounds = Bounds {
    low: vec3(below[0], below[1], below[2]),
    high: vec3(above[0], above[1], above[2]),
  }

  proof outer_faces_enclose_the_cube(bounds, cell, @box)
  bounds
}

fn Grid.plane(self, axis: AxisIndex, coordinate: Int, edit planes: Planes) -> (F64, F64) {
  proved require planes.are_of(@box)

  claim planes.are_of(@box) and is_around(result, @box, axis, coordinate)

  planes.known.get_or_insert_by((axis, coordinate), () => {
    proof in_steps(@origin[axis], tick)
    position = @origin[axis].plus(@step.times(Exact.of_int(coordinate)))
    proof big.power_of_two_is_shift(max_depth)
    (position.round_down(), position.round_up())
  })
}

fn length(low: F64, high: F64) -> Exact? {
  claim (result is not none) == (low.is_finite() and high.is_finite() and low < high)
  claim if result is some(found) {
    found.equals(ticks(high) - ticks(low), tick) and ticks(low) < ticks(high)
  }

  proof floats.ticks_keep_the_order(low, high)
  if low.is_finite() and high.is_finite() and low < high {
    Exact.of(high).minus(Exact.of(low))
  } else {
    none
  }
}

fn corner_by(coordinate: fn(AxisIndex) -> Int) -> Corner {
  Corner { x: coordinate(0), y: coordinate(1), z: coordinate(2) }
}
