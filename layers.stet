// Measures a carving between cuts along an axis. This file, slabs.stet and profiles.stet use these
// words:
//
// - A *slice* is one smallest cube thick. *Edge* n is the plane that has n slices below it.
// - A cut's *height* is how many whole slices are below it, and how far it is into the next.
// - A *profile* has the counts of the cubes below some edges. It's made in one pass over the tree,
//   which counts each *run*: the slices from one of those edges to the next.
// - A *slab* is the space between two planes. Only claims use it, to say what a volume should be.
//
// So `measure` finds each cut's height, and makes a profile of the two edges around each. That
// gives the *totals* below each cut. Their counts are those below the nearer edge, and their
// volumes are those below the lower edge, plus a part of the slice that's cut. A layer is the
// totals below its top, less those below its bottom.

part proofs/layers

import parallel
import ./cells { Cell, Level, State, max_depth, root, side_at }
import ./floats { is_rounded_down, is_rounded_up }
import ./grids { Bounds, Grid, volume_scale }
import ./octree { Node }
import ./profiles { Profile }
import ./slabs { Height, Slab, Totals, Volumes }

pub type Axis = x | y | z

// What a carving has between two cuts. The carved volume there lies between the two volumes.
pub data Layer {
  // The counts are of the smallest cubes whose middles are in the layer. A large cube counts as the
  // smallest cubes that make it up.
  certain_count: Int,
  undecided_count: Int,
  // The volume of the certain cubes' parts in the layer, rounded down.
  lower_volume: F64,
  // The volume of the certain and the undecided cubes' parts in the layer, rounded up.
  upper_volume: F64,
}

// Each case has the position of the first cut that's at fault, counted from 0.
pub type CutError = not_finite(Int) | out_of_order(Int)

pub CutError is Shown {
  fn text(self) -> Text {
    match self {
      :not_finite(at) => "cuts[{at}] must be finite"
      :out_of_order(at) => "cuts[{at}] must be greater than the cut before it"
    }
  }
}

internal spec fn are_rising(cuts: [F64]) -> Bool {
  every at, cut in cuts { cut.is_finite() and (at == 0 or cuts[at - 1] < cut) }
}

// Says whether a smallest cube is in layer `i`: above the cut before it, and below the one after.
spec fn is_in_layer(cell: Cell, box: Bounds, axis: Axis, cuts: [F64], i: Int) -> Bool {
  (low, side) = (cell.low(Int(axis)), cell.side())
  0 <= i <= cuts.size
    and (i == 0 or not box.has_below(cuts[i - 1], Int(axis), low, side))
    and (i == cuts.size or box.has_below(cuts[i], Int(axis), low, side))
}

// How many of a node's smallest cubes are in this state and in layer `i`, asking each in turn.
internal spec fn count_in_layer(
  node: Node,
  cell: Cell,
  levels: Int,
  state: State,
  box: Bounds,
  axis: Axis,
  cuts: [F64],
  i: Int,
) -> Int {
  decreases levels

  claim result >= 0

  if levels <= 0 or cell.level == max_depth {
    return Int(node.is_all(state) and is_in_layer(cell, box, axis, cuts, i))
  }

  range_list(0, 8).sum(octant => {
    count_in_layer(node.part(octant), cell.child(octant), levels - 1, state, box, axis, cuts, i)
  })
}

// Says whether each layer has the counts of just the smallest cubes that are in it.
internal spec fn are_counts_of(
  layers: [Layer],
  tree: Node,
  box: Bounds,
  depth: Level,
  axis: Axis,
  cuts: [F64],
) -> Bool {
  layers.size == cuts.size + 1 and every i, layer in layers {
    layer.certain_count == count_in_layer(tree, root, depth, :certain, box, axis, cuts, i)
      and layer.undecided_count == count_in_layer(tree, root, depth, :undecided, box, axis, cuts, i)
  }
}

// Says whether the volumes are those of the cubes' parts in a slab, rounded outward to the nearest
// floats.
internal spec fn Layer.has_volumes_of(self, slab: Slab, tree: Node, depth: Level) -> Bool {
  (area, scale) = (slab.step * slab.step, volume_scale(max_depth))
  is_rounded_down(@lower_volume, slab.share_in(tree, root, depth, :certain) * area, scale)
    and is_rounded_up(@upper_volume, slab.remaining_in(tree, root, depth) * area, scale)
}

internal fn check_cuts(cuts: [F64]) fails CutError {
  claim succeeds == are_rising(cuts)

  for at, cut in cuts {
    if not cut.is_finite() { fail :not_finite(at) }
    if at > 0 and cut <= cuts[at - 1] { fail :out_of_order(at) }
  }
}

internal fn measure(tree: Node, grid: Grid, depth: Level, axis: Axis, cuts: [F64]) -> List<Layer> {
  proved require tree.fits(depth), are_rising(cuts)

  claim are_counts_of(result, tree, grid.box, depth, axis, cuts)
  claim every i, layer in result {
    layer.has_volumes_of(slabs.of_layer(grid.box, Int(axis), cuts, i), tree, depth)
  }

  claim result.sum(layer => layer.certain_count) == tree.tally(:certain, depth)
  claim result.sum(layer => layer.undecided_count) == tree.tally(:undecided, depth)

  // Layer i is from ends[i] up to ends[i + 1].
  along = Int(axis)
  ends = [grid.box.low.component(along)] + cuts + [grid.box.high.component(along)]
  heights = parallel.map(ends, end => Height.new(end, grid, along, depth))
  profile = Profile.new(tree, depth, along, slabs.edges_around(heights))
  totals = parallel.map(heights, height => height.totals_below(profile, grid, depth))
  layers = parallel.filled_by(cuts.size + 1, i => layer_between(totals[i], totals[i + 1]))

  prove every at, end in ends {
    totals[at].are_below(end, heights[at].nearest_edge, tree, grid.box, depth, along)
  } by {
    slabs.the_profile_gives_the_totals(
      totals[at],
      heights[at],
      end,
      profile,
      tree,
      grid.box,
      depth,
      along,
    )
  }

  proof differences_are_the_layers(
    layers,
    totals,
    heights.map(height => height.nearest_edge),
    tree,
    grid.box,
    depth,
    axis,
    cuts,
  )
  layers
}

// Returns what's below a layer's top, without what's below its bottom.
fn layer_between(bottom: Totals, top: Totals) -> Layer {
  claim result.is_between(bottom, top)

  certain = top.volumes.certain.minus(bottom.volumes.certain)
  undecided = top.volumes.undecided.minus(bottom.volumes.undecided)
  remaining = certain.plus(undecided)
  spec unit = 3 * (floats.tick - max_depth)
  prove if certain.is_whole_in(unit) and undecided.is_whole_in(unit) {
    remaining.equals(certain.count(unit) + undecided.count(unit), unit)
  }

  Layer {
    certain_count: top.counts.certain - bottom.counts.certain,
    undecided_count: top.counts.undecided - bottom.counts.undecided,
    lower_volume: certain.round_down(),
    upper_volume: remaining.round_up(),
  }
}
