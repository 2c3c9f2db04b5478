part of layers

spec fn Layer.has_slices(self, tree: Node, depth: Level, axis: Axis, from: Int, to: Int) -> Bool {
  @certain_count == tree.tally_slices(:certain, depth, Int(axis), from, to)
    and @undecided_count == tree.tally_slices(:undecided, depth, Int(axis), from, to)
}

spec fn are_edges(edges: [Int], box: Bounds, depth: Level, axis: Axis, cuts: [F64]) -> Bool {
  edges.size == cuts.size + 2
    and edges[0] == 0
    and edges[cuts.size + 1] == 1 << depth
    and every at, cut in cuts { box.are_below(edges[at + 1], cut, Int(axis), depth) }
}

spec fn are_between(layers: [Layer], edges: [Int], tree: Node, depth: Level, axis: Axis) -> Bool {
  layers.size < edges.size
    and every i, layer in layers { layer.has_slices(tree, depth, axis, edges[i], edges[i + 1]) }
}

// The node's cube is `cell`, which starts at the grid's slice `first`.
proof fn a_node_is_cut_at_the_edges(
  node: Node,
  cell: Cell,
  first: Int,
  state: State,
  edges: [Int],
  box: Bounds,
  depth: Level,
  axis: Axis,
  cuts: [F64],
  i: Int,
) {
  require are_edges(edges, box, depth, axis, cuts), 0 <= i <= cuts.size
  require cell.level <= depth, cell.low(Int(axis)) == first * side_at(depth)
  decreases depth - cell.level

  spec levels = depth - cell.level
  claim count_in_layer(node, cell, levels, state, box, axis, cuts, i)
    == node.tally_slices(state, levels, Int(axis), edges[i] - first, edges[i + 1] - first)

  if levels == 0 {
    prove 0 <= first < 1 << depth
  } else {
    prove every octant in 0..8 {
      start = first + octree.first_slice(octant, Int(axis), levels - 1)
      count_in_layer(node.part(octant), cell.child(octant), levels - 1, state, box, axis, cuts, i)
        == node.part(octant)
          .tally_slices(state, levels - 1, Int(axis), edges[i] - start, edges[i + 1] - start)
    } by {
      start = first + octree.first_slice(octant, Int(axis), levels - 1)
      a_node_is_cut_at_the_edges(
        node.part(octant),
        cell.child(octant),
        start,
        state,
        edges,
        box,
        depth,
        axis,
        cuts,
        i,
      )
    }
  }
}

proof fn the_slices_are_the_layers(
  layers: [Layer],
  edges: [Int],
  tree: Node,
  box: Bounds,
  depth: Level,
  axis: Axis,
  cuts: [F64],
) {
  require are_edges(edges, box, depth, axis, cuts), layers.size == cuts.size + 1
  require are_between(layers, edges, tree, depth, axis)

  claim are_counts_of(layers, tree, box, depth, axis, cuts)

  prove every i, layer in layers {
    layer.certain_count == count_in_layer(tree, root, depth, :certain, box, axis, cuts, i)
      and layer.undecided_count == count_in_layer(tree, root, depth, :undecided, box, axis, cuts, i)
  } by {
    a_node_is_cut_at_the_edges(tree, root, 0, :certain, edges, box, depth, axis, cuts, i)
    a_node_is_cut_at_the_edges(tree, root, 0, :undecided, edges, box, depth, axis, cuts, i)
  }
}

proof fn the_edges_rise(edges: [Int], box: Bounds, depth: Level, axis: Axis, cuts: [F64]) {
  require are_edges(edges, box, depth, axis, cuts), are_rising(cuts)

  claim every i in 0..cuts.size + 1 { 0 <= edges[i] <= edges[i + 1] } by {
    if 0 < i < cuts.size {
      grids.a_higher_cut_has_more_below(
        box,
        edges[i],
        cuts[i - 1],
        edges[i + 1],
        cuts[i],
        Int(axis),
        depth,
      )
    }
  }
}

proof fn the_layers_add_up(
  layers: [Layer],
  edges: [Int],
  tree: Node,
  box: Bounds,
  depth: Level,
  axis: Axis,
  cuts: [F64],
) {
  require are_edges(edges, box, depth, axis, cuts), layers.size == cuts.size + 1
  require are_between(layers, edges, tree, depth, axis), tree.fits(depth), are_rising(cuts)

  claim layers.sum(layer => layer.certain_count) == tree.tally(:certain, depth)
  claim layers.sum(layer => layer.undecided_count) == tree.tally(:undecided, depth)

  the_edges_rise(edges, box, depth, axis, cuts)
  the_first_layers_add_up(layers, edges, tree, depth, axis)
  octree.all_slices_have_it_all(tree, :certain, depth, Int(axis), 0, 1 << depth)
  octree.all_slices_have_it_all(tree, :undecided, depth, Int(axis), 0, 1 << depth)
}

proof fn the_first_layers_add_up(
  layers: [Layer],
  edges: [Int],
  tree: Node,
  depth: Level,
  axis: Axis,
) {
  require are_between(layers, edges, tree, depth, axis), edges[0] == 0
  require every i in 0..layers.size { 0 <= edges[i] <= edges[i + 1] }
  decreases layers.size

  spec end = edges[layers.size]
  claim layers.sum(layer => layer.certain_count)
    == tree.tally_slices(:certain, depth, Int(axis), 0, end)
  claim layers.sum(layer => layer.undecided_count)
    == tree.tally_slices(:undecided, depth, Int(axis), 0, end)

  last = max(layers.size - 1, 0)
  octree.slices_add_up(tree, :certain, depth, Int(axis), 0, edges[last], end)
  octree.slices_add_up(tree, :undecided, depth, Int(axis), 0, edges[last], end)
  if layers.size > 0 {
    the_first_layers_add_up(layers[..last], edges, tree, depth, axis)
  }
}

// Says whether layer `i` has none of the box's inside.
internal spec fn is_outside(box: Bounds, axis: Axis, cuts: [F64], i: Int) -> Bool {
  0 <= i < cuts.size and cuts[i] <= box.low.component(Int(axis))
    or 0 < i <= cuts.size and cuts[i - 1] >= box.high.component(Int(axis))
}

internal proof fn nothing_is_outside_the_box(
  node: Node,
  cell: Cell,
  levels: Int,
  state: State,
  box: Bounds,
  axis: Axis,
  cuts: [F64],
  i: Int,
) {
  require box.has_volume(), box.longest_side() > 0, are_rising(cuts), is_outside(box, axis, cuts, i)
  decreases levels

  claim count_in_layer(node, cell, levels, state, box, axis, cuts, i) == 0

  if levels <= 0 or cell.level == max_depth {
    if i < cuts.size { grids.a_cut_outside_the_box(box, cuts[i], Int(axis), cell) }
    if i > 0 {
      grids.a_cut_outside_the_box(box, cuts[i - 1], Int(axis), cell)
    }
  } else {
    prove every octant in 0..8 {
      count_in_layer(node.part(octant), cell.child(octant), levels - 1, state, box, axis, cuts, i)
        == 0
    } by {
      nothing_is_outside_the_box(
        node.part(octant),
        cell.child(octant),
        levels - 1,
        state,
        box,
        axis,
        cuts,
        i,
      )
    }
  }
}

// Says whether the layer has the differences of these totals, with its volumes rounded outward.
spec fn Layer.is_between(self, bottom: Totals, top: Totals) -> Bool {
  @certain_count == top.counts.certain - bottom.counts.certain
    and @undecided_count == top.counts.undecided - bottom.counts.undecided
    and @has_volumes_between(bottom.volumes, top.volumes)
}

spec fn Layer.has_volumes_between(self, bottom: Volumes, top: Volumes) -> Bool {
  (unit, scale) = (3 * (floats.tick - max_depth), volume_scale(max_depth))
  certain = top.certain.count(unit) - bottom.certain.count(unit)
  undecided = top.undecided.count(unit) - bottom.undecided.count(unit)
  if [bottom.certain, bottom.undecided, top.certain, top.undecided].all(x => x.is_whole_in(unit)) {
    is_rounded_down(@lower_volume, certain, scale)
      and is_rounded_up(@upper_volume, certain + undecided, scale)
  }
}

// Each layer is the difference of the totals at its two ends, whose nearest edges are `edges`.
proof fn differences_are_the_layers(
  layers: [Layer],
  totals: [Totals],
  edges: [Int],
  tree: Node,
  box: Bounds,
  depth: Level,
  axis: Axis,
  cuts: [F64],
) {
  spec along = Int(axis)
  spec ends = [box.low.component(along)] + cuts + [box.high.component(along)]

  require box.has_volume(), box.longest_side() > 0, tree.fits(depth), are_rising(cuts)
  require layers.size == cuts.size + 1, totals.size == ends.size, edges.size == ends.size
  require every at, end in ends {
    totals[at].are_below(end, edges[at], tree, box, depth, along)
  }

  require every i, layer in layers { layer.is_between(totals[i], totals[i + 1]) }

  claim are_counts_of(layers, tree, box, depth, axis, cuts)
  claim every i, layer in layers {
    layer.has_volumes_of(slabs.of_layer(box, along, cuts, i), tree, depth)
  } by {
    a_layer_is_between_its_ends(
      layer,
      totals[i].volumes,
      totals[i + 1].volumes,
      tree,
      box,
      depth,
      axis,
      cuts,
      i,
    )
  }

  claim layers.sum(layer => layer.certain_count) == tree.tally(:certain, depth)
  claim layers.sum(layer => layer.undecided_count) == tree.tally(:undecided, depth)

  // The box's low face is at the first edge, and its high face counts as the last.
  grids.the_ends_have_all_or_nothing(box, ends[0], along, depth)
  grids.the_ends_have_all_or_nothing(box, ends[cuts.size + 1], along, depth)
  grids.a_cut_has_one_edge(box, ends[0], edges[0], 0, along, depth)
  grids.a_cut_has_one_edge(box, ends[cuts.size + 1], edges[cuts.size + 1], 1 << depth, along, depth)

  the_edges_rise(edges, box, depth, axis, cuts)
  prove every i, layer in layers {
    layer.has_slices(tree, depth, axis, edges[i], edges[i + 1])
  } by {
    octree.slices_add_up(tree, :certain, depth, along, 0, edges[i], edges[i + 1])
    octree.slices_add_up(tree, :undecided, depth, along, 0, edges[i], edges[i + 1])
  }

  the_slices_are_the_layers(layers, edges, tree, box, depth, axis, cuts)
  the_layers_add_up(layers, edges, tree, box, depth, axis, cuts)
}

proof fn a_layer_is_between_its_ends(
  layer: Layer,
  bottom: Volumes,
  top: Volumes,
  tree: Node,
  box: Bounds,
  depth: Level,
  axis: Axis,
  cuts: [F64],
  i: Int,
) {
  spec along = Int(axis)
  spec from = if 0 < i <= cuts.size { cuts[i - 1] } else { box.low.component(along) }
  spec to = if 0 <= i < cuts.size { cuts[i] } else { box.high.component(along) }

  require box.has_volume(), box.longest_side() > 0, are_rising(cuts), 0 <= i <= cuts.size
  require bottom.are_in(slabs.under(from, box, along), tree, depth),
    top.are_in(slabs.under(to, box, along), tree, depth)
  require layer.has_volumes_between(bottom, top)

  claim layer.has_volumes_of(slabs.of_layer(box, along, cuts, i), tree, depth)

  (lower, slab, both) = (
    slabs.under(from, box, along),
    slabs.of_layer(box, along, cuts, i),
    slabs.under(to, box, along),
  )
  floats.ticks_keep_the_order(from, to)
  floats.ticks_keep_the_order(from, box.high.component(along))
  slabs.slabs_add_up(lower, slab, both, tree, root, depth, :certain)
  slabs.slabs_add_up(lower, slab, both, tree, root, depth, :undecided)
  (unit, area) = (3 * (floats.tick - max_depth), slab.step * slab.step)
  prove top.certain.count(unit) - bottom.certain.count(unit)
    == slab.share_in(tree, root, depth, :certain) * area
  prove top.undecided.count(unit) - bottom.undecided.count(unit)
    == slab.share_in(tree, root, depth, :undecided) * area
}

internal proof fn no_volume_is_outside_the_box(
  layer: Layer,
  tree: Node,
  box: Bounds,
  depth: Level,
  axis: Axis,
  cuts: [F64],
  i: Int,
) {
  spec slab = slabs.of_layer(box, Int(axis), cuts, i)

  require box.has_volume(), box.longest_side() > 0, are_rising(cuts), is_outside(box, axis, cuts, i)
  require layer.has_volumes_of(slab, tree, depth)

  claim layer.lower_volume == 0.0 and layer.upper_volume == 0.0

  if i < cuts.size {
    floats.ticks_keep_the_order(box.low.component(Int(axis)), cuts[i])
  }

  slabs.a_flat_slab_has_nothing(slab, tree, root, depth, :certain)
  slabs.a_flat_slab_has_nothing(slab, tree, root, depth, :undecided)
  floats.zero_rounds_to_itself()
  floats.ticks_keep_the_order(layer.upper_volume, 0.0)
  prove floats.is_at_most(0.0, 0, volume_scale(max_depth))
    and floats.is_at_least(0.0, 0, volume_scale(max_depth))
}
