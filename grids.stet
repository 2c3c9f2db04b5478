// Lays the cells' whole-number coordinates over the caller's box.

import vectors { Axis, Vec3, vec3 }
import ./cells { Cell, Corner, Extent, Level, max_depth }
import ./exact { Exact }

// A box whose faces are parallel to the axes, and are part of it.
pub data Bounds { low: Vec3<F64>, high: Vec3<F64> }

// Grid coordinate t on an axis stands for origin[axis] + t * step.
internal type Grid {
  box: Bounds,
  internal readonly origin: [Exact; 3],
  internal readonly step: Exact,
  internal readonly extent: Extent,
}

// The largest cube shares the box's low corner and its longest side. Returns none unless the box is
// finite and has some volume.
internal fn Grid.over(box: Bounds) -> Grid? {
  lengths = [
    try length(box.low.x, box.high.x),
    try length(box.low.y, box.high.y),
    try length(box.low.z, box.high.z),
  ]

  step = lengths[0].max(lengths[1]).max(lengths[2]).scaled(-max_depth)
  extent = Extent {
    inner: corner_by(axis => lengths[axis].floor_div(step)),
    outer: corner_by(axis => lengths[axis].ceil_div(step)),
  }

  Grid {
    box,
    origin: [Exact.of(box.low.x), Exact.of(box.low.y), Exact.of(box.low.z)],
    step,
    extent,
  }
}

// Returns the volume of `count` cubes at this level.
internal fn Grid.volume_of(self, count: Int, level: Level) -> Exact {
  side = @step.scaled(max_depth - level)
  side.times(side).times(side).times(Exact.of_int(count))
}

// Returns the point's coordinates, rounded up, or none if it isn't in the box. That corner is in
// the same cells as the point is, if a point on a face goes to the lower side.
internal fn Grid.locate(self, point: Vec3<F64>) -> Corner? {
  for axis in 0..3 {
    if not (@box.low.component(axis) <= point.component(axis) <= @box.high.component(axis)) {
      return none
    }
  }

  corner_by(axis => Exact.of(point.component(axis)).minus(@origin[axis]).ceil_div(@step))
}

// Remembers the floats below and above each axis's coordinates. Exact arithmetic is slow, and many
// cubes share each plane.
internal data Planes { known: Map<(Int, Int), (F64, F64)> = Map() }

// Returns the cube in the caller's units, rounded outward.
internal fn Grid.bounds_of(self, cell: Cell, edit planes: Planes) -> Bounds {
  low = [cell.x, cell.y, cell.z]
  var below = [0.0; 3], above = [0.0; 3]
  for axis in 0..3 {
    below[axis] = @plane(axis, low[axis], edit planes).0
    above[axis] = @plane(axis, low[axis] + cell.side(), edit planes).1
  }

  Bounds { low: vec3(below[0], below[1], below[2]), high: vec3(above[0], above[1], above[2]) }
}

fn Grid.plane(self, axis: Axis, coordinate: Int, edit planes: Planes) -> (F64, F64) {
  planes.known.get_or_insert_by((axis, coordinate), () => {
    position = @origin[axis].plus(@step.times(Exact.of_int(coordinate)))
    (position.round_down(), position.round_up())
  })
}

fn length(low: F64, high: F64) -> Exact? {
  if low.is_finite() and high.is_finite() and low < high {
    Exact.of(high).minus(Exact.of(low))
  } else {
    none
  }
}

fn corner_by(coordinate: fn(Axis) -> Int) -> Corner {
  Corner { x: coordinate(0), y: coordinate(1), z: coordinate(2) }
}
