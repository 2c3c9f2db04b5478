// The space between two cuts, and how much of a carving's volume is in it.

import vectors { Axis }
import ./cells { Cell, Level, State, max_depth, root, side_at, span }
import ./exact { Exact }
import ./floats { tick, ticks }
import ./grids { Bounds, Grid }
import ./octree { Node }
import ./profiles { Profile }

// The space between two planes across an axis. Their heights above the box's low face are in
// ticks / span, and so is `step`, the length of the grid's unit.
internal spec data Slab { axis: Axis, step: Int, bottom: Int, top: Int }

// A cube's cross-section in the grid's units, times the thickness of its part that's in the slab.
// That part's volume is share * step * step / volume_scale(max_depth) ticks.
internal spec fn Slab.share_of(self, cell: Cell) -> Int {
  claim result >= 0

  (low, side) = (cell.low(@axis), cell.side())
  side * side * max(min(@top, (low + side) * @step) - max(@bottom, low * @step), 0)
}

// The shares of a node's cubes in this state. The node's cube is `cell`.
internal spec fn Slab.share_in(self, node: Node, cell: Cell, state: State) -> Int {
  decreases max_depth - cell.level

  match node {
    :leaf(found) => if found == state { @share_of(cell) } else { 0 }
    :split(children) => {
      if cell.level == max_depth { return 0 }
      range_list(0, 8).sum(octant => @share_in(children[octant], cell.child(octant), state))
    }
  }
}

internal spec fn Slab.remaining_in(self, node: Node, cell: Cell) -> Int {
  @share_in(node, cell, :certain) + @share_in(node, cell, :undecided)
}

spec fn height_of(cut: F64, box: Bounds, axis: Axis) -> Int {
  (ticks(cut) - ticks(box.low.component(axis))) * span
}

// The part of the box that's above the cut before layer `i`, and below the one after it.
internal spec fn between_cuts(box: Bounds, axis: Axis, cuts: [F64], i: Int) -> Slab {
  end = height_of(box.high.component(axis), box, axis)
  Slab {
    axis,
    step: box.longest_side(),
    bottom: if 0 < i <= cuts.size { max(height_of(cuts[i - 1], box, axis), 0) } else { 0 },
    top: if 0 <= i < cuts.size { min(height_of(cuts[i], box, axis), end) } else { end },
  }
}

// A cut that isn't inside the box has all of the grid on one side, even what sticks out of the box.
internal spec fn height_on_grid(cut: F64, box: Bounds, axis: Axis) -> Int {
  if cut >= box.high.component(axis) { return box.longest_side() * span }
  max(height_of(cut, box, axis), 0)
}

// The space that layer `i` is given: that between its cuts, and any that sticks out from there.
internal spec fn of_layer(box: Bounds, axis: Axis, cuts: [F64], i: Int) -> Slab {
  step = box.longest_side()
  Slab {
    axis,
    step,
    bottom: if 0 < i <= cuts.size { height_on_grid(cuts[i - 1], box, axis) } else { 0 },
    top: if 0 <= i < cuts.size { height_on_grid(cuts[i], box, axis) } else { step * span },
  }
}

// Where a cut is: above this many whole slices, and `rest` into the next.
internal data Height { slices: Int, rest: Exact }

// A cut that isn't inside the box is at one end of the grid.
internal fn Height.new(cut: F64, grid: Grid, axis: Axis, depth: Level) -> Height {
  require cut.is_finite()

  if cut <= grid.box.low.component(axis) { return Height { slices: 0, rest: Exact.of_int(0) } }
  if cut >= grid.box.high.component(axis) {
    return Height { slices: 1 << depth, rest: Exact.of_int(0) }
  }

  offset = Exact.of(cut).minus(grid.origin[axis])
  side = side_of(grid, depth)
  slices = offset.floor_div(side)
  Height { slices, rest: offset.minus(side.times(Exact.of_int(slices))) }
}

// The volume of some cubes' parts, with no rounding.
internal data Volumes { certain: Exact, remaining: Exact }

// The profile must have both edges of the slice that the cut goes through.
internal fn Height.volumes_below(self, profile: Profile, grid: Grid, depth: Level) -> Volumes {
  proved require profile.has(@slices), profile.has(@slices + 1)

  (whole, touched) = (profile.below(@slices), profile.below(@slices + 1))
  side = side_of(grid, depth)
  certain = @volume_of(whole.certain, touched.certain - whole.certain, side)
  undecided = @volume_of(whole.undecided, touched.undecided - whole.undecided, side)
  Volumes { certain, remaining: certain.plus(undecided) }
}

// Returns the volume of some whole cubes, and of the lower parts of those that the cut goes
// through.
fn Height.volume_of(self, whole: Int, crossed: Int, side: Exact) -> Exact {
  thickness = side.times(Exact.of_int(whole)).plus(@rest.times(Exact.of_int(crossed)))
  side.times(side).times(thickness)
}

fn side_of(grid: Grid, depth: Level) -> Exact { grid.step.times(Exact.of_int(side_at(depth))) }
