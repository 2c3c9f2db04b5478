// Places a cut among the slices, and finds how much of a carving is below it. The top of
// layers.stet says how this fits in.

part proofs/slabs

import ./cells { AxisIndex, Cell, Level, Octant, State, max_depth, root, side_at, span }
import ./exact { Exact }
import ./floats { tick, ticks }
import ./grids { Bounds, Grid }
import ./octree { Node }
import ./profiles { Counts, Profile }

// Lengths are exact in this unit, which is a tick / span.
const fine_unit = tick - max_depth

// The space between two planes across an axis. Their heights above the box's low face are in
// ticks / span, and so is `step`, the length of the grid's unit.
internal spec data Slab { axis: AxisIndex, step: Int, bottom: Int, top: Int }

// A cube's cross-section in the grid's units, times the thickness of its part that's in the slab.
// That part's volume is share * step * step / volume_scale(max_depth) ticks.
internal spec fn Slab.share_of(self, cell: Cell) -> Int {
  claim result >= 0

  (low, side) = (cell.low(@axis), cell.side())
  side * side * max(min(@top, (low + side) * @step) - max(@bottom, low * @step), 0)
}

// The shares of a node's smallest cubes in this state, taken one at a time.
internal spec fn Slab.share_in(self, node: Node, cell: Cell, levels: Int, state: State) -> Int {
  decreases levels

  claim result >= 0

  if levels <= 0 or cell.level == max_depth {
    return if node.is_all(state) { @share_of(cell) } else { 0 }
  }

  range_list(0, 8)
    .sum(octant => @share_in(node.part(octant), cell.child(octant), levels - 1, state))
}

internal spec fn Slab.remaining_in(self, node: Node, cell: Cell, levels: Int) -> Int {
  @share_in(node, cell, levels, :certain) + @share_in(node, cell, levels, :undecided)
}

spec fn height_of(cut: F64, box: Bounds, axis: AxisIndex) -> Int {
  (ticks(cut) - ticks(box.low.component(axis))) * span
}

// The part of the box that's above the cut before layer `i`, and below the one after it.
internal spec fn between_cuts(box: Bounds, axis: AxisIndex, cuts: [F64], i: Int) -> Slab {
  end = height_of(box.high.component(axis), box, axis)
  Slab {
    axis,
    step: box.longest_side(),
    bottom: if 0 < i <= cuts.size { max(height_of(cuts[i - 1], box, axis), 0) } else { 0 },
    top: if 0 <= i < cuts.size { min(height_of(cuts[i], box, axis), end) } else { end },
  }
}

// A cut that isn't inside the box has all of the grid on one side, even what sticks out of the box.
internal spec fn height_on_grid(cut: F64, box: Bounds, axis: AxisIndex) -> Int {
  if cut >= box.high.component(axis) { return box.longest_side() * span }
  max(height_of(cut, box, axis), 0)
}

// The space that layer `i` is given: that between its cuts, and any that sticks out from there.
internal spec fn of_layer(box: Bounds, axis: AxisIndex, cuts: [F64], i: Int) -> Slab {
  step = box.longest_side()
  Slab {
    axis,
    step,
    bottom: if 0 < i <= cuts.size { height_on_grid(cuts[i - 1], box, axis) } else { 0 },
    top: if 0 <= i < cuts.size { height_on_grid(cuts[i], box, axis) } else { step * span },
  }
}

// All of the grid that's below a cut.
internal spec fn under(cut: F64, box: Bounds, axis: AxisIndex) -> Slab {
  Slab { axis, step: box.longest_side(), bottom: 0, top: height_on_grid(cut, box, axis) }
}

// Where a cut is among the slices.
internal data Height {
  // The cut is above this many whole slices, and `rest` into the next.
  slices: Int,
  rest: Exact,
  // The slices below this edge are those whose middles are no higher than the cut.
  nearest_edge: Int,
}

// Says whether this is the cut's height.
internal spec fn Height.is_of(self, cut: F64, box: Bounds, axis: AxisIndex, depth: Level) -> Bool {
  @is_at(height_on_grid(cut, box, axis), box, depth)
    and box.are_below(@nearest_edge, cut, axis, depth)
    and @slices <= @nearest_edge <= @slices + 1
}

spec fn Height.is_at(self, height: Int, box: Bounds, depth: Level) -> Bool {
  side = side_at(depth) * box.longest_side()
  @slices >= 0
    and 0 <= height - @slices * side < side
    and @rest.equals(height - @slices * side, fine_unit)
}

internal fn Height.new(cut: F64, grid: Grid, axis: AxisIndex, depth: Level) -> Height {
  require cut.is_finite()

  claim result.is_of(cut, grid.box, axis, depth)

  // A cut that isn't inside the box is at one end of the grid. Slices may stick out of the top of
  // the box, and a layer that's outside it mustn't be given any of them.
  (low, high) = (grid.box.low.component(axis), grid.box.high.component(axis))
  proof floats.ticks_keep_the_order(low, cut)
  proof floats.ticks_keep_the_order(cut, high)
  if cut <= low or cut >= high {
    edge = if cut <= low { 0 } else { 1 << depth }
    proof grids.the_ends_have_all_or_nothing(grid.box, cut, axis, depth)
    return Height { slices: edge, rest: Exact.of_int(0), nearest_edge: edge }
  }

  offset = Exact.of(cut).minus(grid.origin[axis])
  proof exact.in_a_finer_unit(offset, tick, tick - depth - 1)
  half_slices = offset.floor_div(grid.step.scaled(max_depth - depth - 1))
  proof grids.half_slices_find_the_middles(half_slices, grid.box, cut, axis, depth)
  proof grids.in_steps(offset, tick)
  proof half_slices_make_whole_ones(half_slices, offset.count(tick), grid.box.longest_side(), depth)
  slices = half_slices / 2
  Height {
    slices,
    rest: offset.minus(side_of(grid, depth).times(Exact.of_int(slices))),
    nearest_edge: (half_slices + 1) / 2,
  }
}

// Returns the edges just below and just above each of the heights.
internal fn edges_around(heights: [Height]) -> List<Int> {
  proved require every height in heights { height.slices >= 0 }

  claim every edge in result { edge >= 0 }
  claim every height in heights { result.has(height.slices) and result.has(height.slices + 1) }

  heights.map(height => height.slices) + heights.map(height => height.slices + 1)
}

// The volumes of some cubes' parts, by their state, with no rounding.
internal data Volumes { certain: Exact, undecided: Exact }

// Says whether these are the volumes of the tree's parts in a slab.
internal spec fn Volumes.are_in(self, slab: Slab, tree: Node, depth: Level) -> Bool {
  area = slab.step * slab.step
  @certain.equals(slab.share_in(tree, root, depth, :certain) * area, 3 * fine_unit)
    and @undecided.equals(slab.share_in(tree, root, depth, :undecided) * area, 3 * fine_unit)
}

// What a carving has below a cut. The counts go by the cubes' middles, and the volumes by their
// parts.
internal data Totals { counts: Counts, volumes: Volumes }

// Says whether these are the tree's totals below a cut, and whether `edge` is that cut's nearest.
internal spec fn Totals.are_below(
  self,
  cut: F64,
  edge: Int,
  tree: Node,
  box: Bounds,
  depth: Level,
  axis: AxisIndex,
) -> Bool {
  box.are_below(edge, cut, axis, depth)
    and @counts.are_below(edge, tree, depth, axis)
    and @volumes.are_in(under(cut, box, axis), tree, depth)
}

// The profile must have the edges around this height.
internal fn Height.totals_below(self, profile: Profile, grid: Grid, depth: Level) -> Totals {
  proved require profile.has(@slices), profile.has(@slices + 1)

  claim result.are_by_slices(
    self,
    profile.below(@slices),
    profile.below(@slices + 1),
    grid.box,
    depth,
  )

  (whole, touched) = (profile.below(@slices), profile.below(@slices + 1))
  side = side_of(grid, depth)
  Totals {
    counts: if @nearest_edge == @slices { whole } else { touched },
    volumes: Volumes {
      certain: @volume_of(whole.certain, touched.certain - whole.certain, side),
      undecided: @volume_of(whole.undecided, touched.undecided - whole.undecided, side),
    },
  }
}

// Returns the volume of some whole cubes, and of the lower parts of those that the cut goes
// through.
fn Height.volume_of(self, whole: Int, crossed: Int, side: Exact) -> Exact {
  claim if side.is_whole_in(fine_unit) and @rest.is_whole_in(fine_unit) {
    length = side.count(fine_unit)
    result.equals(
      length * length * (length * whole + @rest.count(fine_unit) * crossed),
      3 * fine_unit,
    )
  }

  thickness = side.times(Exact.of_int(whole)).plus(@rest.times(Exact.of_int(crossed)))
  side.times(side).times(thickness)
}

fn side_of(grid: Grid, depth: Level) -> Exact {
  claim result.equals(side_at(depth) * grid.box.longest_side(), fine_unit)

  grid.step.times(Exact.of_int(side_at(depth)))
}
