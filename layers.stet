// Measures a carving between cuts along an axis.

part proofs/layers

import parallel
import ./cells { Cell, Level, State, max_depth, root, side_at }
import ./floats { is_rounded_down, is_rounded_up }
import ./grids { Bounds, Grid, volume_scale }
import ./octree { Node }
import ./profiles { Profile }

pub type Axis = x | y | z

// The smallest cubes whose middles are between two cuts. A large cube counts as the smallest cubes
// that make it up.
pub data Layer {
  certain_count: Int,
  undecided_count: Int,
  // The volume of the certain cubes, rounded down.
  lower_volume: F64,
  // The volume of the certain and the undecided cubes, rounded up.
  upper_volume: F64,
}

// Each case has the position of the first cut that's at fault, counted from 0.
pub type CutError = not_finite(Int) | out_of_order(Int)

pub CutError is Shown {
  fn text(self) -> Text {
    match self {
      :not_finite(at) => "cuts[{at}] must be finite"
      :out_of_order(at) => "cuts[{at}] must be greater than the cut before it"
    }
  }
}

internal spec fn are_rising(cuts: [F64]) -> Bool {
  every at, cut in cuts { cut.is_finite() and (at == 0 or cuts[at - 1] < cut) }
}

// Says whether a smallest cube is in layer `i`: above the cut before it, and below the one after.
spec fn is_in_layer(cell: Cell, box: Bounds, axis: Axis, cuts: [F64], i: Int) -> Bool {
  (low, side) = (cell.low(Int(axis)), cell.side())
  0 <= i <= cuts.size
    and (i == 0 or not box.has_below(cuts[i - 1], Int(axis), low, side))
    and (i == cuts.size or box.has_below(cuts[i], Int(axis), low, side))
}

// How many of a node's smallest cubes are in this state and in layer `i`, asking each in turn.
internal spec fn count_in_layer(
  node: Node,
  cell: Cell,
  levels: Int,
  state: State,
  box: Bounds,
  axis: Axis,
  cuts: [F64],
  i: Int,
) -> Int {
  decreases levels

  claim result >= 0

  if levels <= 0 or cell.level == max_depth {
    return Int(node.is_all(state) and is_in_layer(cell, box, axis, cuts, i))
  }

  range_list(0, 8).sum(octant => {
    count_in_layer(node.part(octant), cell.child(octant), levels - 1, state, box, axis, cuts, i)
  })
}

// Says whether each layer has the counts of just the smallest cubes that are in it.
internal spec fn are_counts_of(
  layers: [Layer],
  tree: Node,
  box: Bounds,
  depth: Level,
  axis: Axis,
  cuts: [F64],
) -> Bool {
  layers.size == cuts.size + 1 and every i, layer in layers {
    layer.certain_count == count_in_layer(tree, root, depth, :certain, box, axis, cuts, i)
      and layer.undecided_count == count_in_layer(tree, root, depth, :undecided, box, axis, cuts, i)
  }
}

// Says whether the volumes are those of the layer's cubes, rounded outward to the nearest floats.
internal spec fn Layer.has_its_volumes(self, box: Bounds, depth: Int) -> Bool {
  remaining = @certain_count + @undecided_count
  is_rounded_down(@lower_volume, @certain_count * box.cubed(), volume_scale(depth))
    and is_rounded_up(@upper_volume, remaining * box.cubed(), volume_scale(depth))
}

internal fn check_cuts(cuts: [F64]) fails CutError {
  claim succeeds == are_rising(cuts)

  for at, cut in cuts {
    if not cut.is_finite() { fail :not_finite(at) }
    if at > 0 and cut <= cuts[at - 1] { fail :out_of_order(at) }
  }
}

internal fn measure(tree: Node, grid: Grid, depth: Level, axis: Axis, cuts: [F64]) -> List<Layer> {
  proved require tree.fits(depth), are_rising(cuts)

  claim are_counts_of(result, tree, grid.box, depth, axis, cuts)
  claim every layer in result { layer.has_its_volumes(grid.box, depth) }
  claim result.sum(layer => layer.certain_count) == tree.tally(:certain, depth)
  claim result.sum(layer => layer.undecided_count) == tree.tally(:undecided, depth)

  // Layer i has the slices from edges[i] up to edges[i + 1].
  edges = [0] + cuts.map(cut => grid.slices_below(Int(axis), cut, depth)) + [1 << depth]
  proof the_edges_rise(edges, grid.box, depth, axis, cuts)
  profile = Profile.new(tree, depth, Int(axis), edges)
  layers =
    parallel.filled_by(cuts.size + 1, i => layer_of(profile, grid, depth, edges[i], edges[i + 1]))
  prove every i, layer in layers {
    layer.has_slices(tree, depth, axis, edges[i], edges[i + 1])
  } by {
    octree.slices_add_up(tree, :certain, depth, Int(axis), 0, edges[i], edges[i + 1])
    octree.slices_add_up(tree, :undecided, depth, Int(axis), 0, edges[i], edges[i + 1])
  }

  proof the_slices_are_the_layers(layers, edges, tree, grid.box, depth, axis, cuts)
  proof the_layers_add_up(layers, edges, tree, grid.box, depth, axis, cuts)
  layers
}

fn layer_of(profile: Profile, grid: Grid, depth: Level, from: Int, to: Int) -> Layer {
  proved require profile.has(from), profile.has(to)

  claim result.certain_count == profile.below(to).certain - profile.below(from).certain
  claim result.undecided_count == profile.below(to).undecided - profile.below(from).undecided
  claim result.has_its_volumes(grid.box, depth)

  (bottom, top) = (profile.below(from), profile.below(to))
  (certain, undecided) = (top.certain - bottom.certain, top.undecided - bottom.undecided)
  Layer {
    certain_count: certain,
    undecided_count: undecided,
    lower_volume: grid.volume_of(certain, depth).round_down(),
    upper_volume: grid.volume_of(certain + undecided, depth).round_up(),
  }
}
