// Lays the cells' whole-number coordinates over the caller's box.

import vectors { Vec3, vec3 }
import ./cells { Cell, Coordinate, Corner, Extent, max_depth }
import ./exact { Exact }

// A box whose faces are parallel to the axes, and are part of it.
pub data Bounds { low: Vec3<F64>, high: Vec3<F64> }

// Grid coordinate t on an axis stands for origin[axis] + t * step.
internal type Grid {
  internal readonly origin: [Exact; 3],
  internal readonly step: Exact,
  internal readonly extent: Extent,
}

// The largest cube shares the box's low corner and its longest side. Returns none unless the box is
// finite and has some volume.
internal fn Grid.over(box: Bounds) -> Grid? {
  lengths = [
    try length(box.low.x, box.high.x),
    try length(box.low.y, box.high.y),
    try length(box.low.z, box.high.z),
  ]

  step = lengths[0].max(lengths[1]).max(lengths[2]).scaled(-max_depth)
  extent = Extent {
    inner: corner_by(axis => lengths[axis].floor_div(step)),
    outer: corner_by(axis => lengths[axis].ceil_div(step)),
  }

  Grid { origin: [Exact.of(box.low.x), Exact.of(box.low.y), Exact.of(box.low.z)], step, extent }
}

// Returns the volume of `count` cubes at this level.
internal fn Grid.volume_of(self, count: Int, level: cells.Level) -> Exact {
  side = @step.scaled(max_depth - level)
  side.times(side).times(side).times(Exact.of_int(count))
}

fn length(low: F64, high: F64) -> Exact? {
  if low.is_finite() and high.is_finite() and low < high {
    Exact.of(high).minus(Exact.of(low))
  } else {
    none
  }
}

fn corner_by(coordinate: fn(Int) -> Int) -> Corner {
  Corner { x: coordinate(0), y: coordinate(1), z: coordinate(2) }
}
