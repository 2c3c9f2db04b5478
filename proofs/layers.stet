part of layers

spec fn Layer.has_slices(self, tree: Node, depth: Level, axis: Axis, from: Int, to: Int) -> Bool {
  @certain_count == tree.tally_slices(:certain, depth, Int(axis), from, to)
    and @undecided_count == tree.tally_slices(:undecided, depth, Int(axis), from, to)
}

spec fn are_edges(edges: [Int], box: Bounds, depth: Level, axis: Axis, cuts: [F64]) -> Bool {
  edges.size == cuts.size + 2
    and edges[0] == 0
    and edges[cuts.size + 1] == 1 << depth
    and every at, cut in cuts { box.are_below(edges[at + 1], cut, Int(axis), depth) }
}

spec fn are_between(layers: [Layer], edges: [Int], tree: Node, depth: Level, axis: Axis) -> Bool {
  layers.size < edges.size
    and every i, layer in layers { layer.has_slices(tree, depth, axis, edges[i], edges[i + 1]) }
}

// The node's cube is `cell`, which starts at the grid's slice `first`.
proof fn a_node_is_cut_at_the_edges(
  node: Node,
  cell: Cell,
  first: Int,
  state: State,
  edges: [Int],
  box: Bounds,
  depth: Level,
  axis: Axis,
  cuts: [F64],
  i: Int,
) {
  require are_edges(edges, box, depth, axis, cuts), 0 <= i <= cuts.size
  require cell.level <= depth, cell.low(Int(axis)) == first * side_at(depth)
  decreases depth - cell.level

  spec levels = depth - cell.level
  claim count_in_layer(node, cell, levels, state, box, axis, cuts, i)
    == node.tally_slices(state, levels, Int(axis), edges[i] - first, edges[i + 1] - first)

  if levels == 0 {
    prove 0 <= first < 1 << depth
  } else {
    prove every octant in 0..8 {
      start = first + octree.first_slice(octant, Int(axis), levels - 1)
      count_in_layer(node.part(octant), cell.child(octant), levels - 1, state, box, axis, cuts, i)
        == node.part(octant)
          .tally_slices(state, levels - 1, Int(axis), edges[i] - start, edges[i + 1] - start)
    } by {
      start = first + octree.first_slice(octant, Int(axis), levels - 1)
      a_node_is_cut_at_the_edges(
        node.part(octant),
        cell.child(octant),
        start,
        state,
        edges,
        box,
        depth,
        axis,
        cuts,
        i,
      )
    }
  }
}

proof fn the_slices_are_the_layers(
  layers: [Layer],
  edges: [Int],
  tree: Node,
  box: Bounds,
  depth: Level,
  axis: Axis,
  cuts: [F64],
) {
  require are_edges(edges, box, depth, axis, cuts), layers.size == cuts.size + 1
  require are_between(layers, edges, tree, depth, axis)

  claim are_counts_of(layers, tree, box, depth, axis, cuts)

  prove every i, layer in layers {
    layer.certain_count == count_in_layer(tree, root, depth, :certain, box, axis, cuts, i)
      and layer.undecided_count == count_in_layer(tree, root, depth, :undecided, box, axis, cuts, i)
  } by {
    a_node_is_cut_at_the_edges(tree, root, 0, :certain, edges, box, depth, axis, cuts, i)
    a_node_is_cut_at_the_edges(tree, root, 0, :undecided, edges, box, depth, axis, cuts, i)
  }
}

proof fn the_edges_rise(edges: [Int], box: Bounds, depth: Level, axis: Axis, cuts: [F64]) {
  require are_edges(edges, box, depth, axis, cuts), are_rising(cuts)

  claim every i in 0..cuts.size + 1 { 0 <= edges[i] <= edges[i + 1] } by {
    if 0 < i < cuts.size {
      grids.a_higher_cut_has_more_below(
        box,
        edges[i],
        cuts[i - 1],
        edges[i + 1],
        cuts[i],
        Int(axis),
        depth,
      )
    }
  }
}

proof fn the_layers_add_up(
  layers: [Layer],
  edges: [Int],
  tree: Node,
  box: Bounds,
  depth: Level,
  axis: Axis,
  cuts: [F64],
) {
  require are_edges(edges, box, depth, axis, cuts), layers.size == cuts.size + 1
  require are_between(layers, edges, tree, depth, axis), tree.fits(depth), are_rising(cuts)

  claim layers.sum(layer => layer.certain_count) == tree.tally(:certain, depth)
  claim layers.sum(layer => layer.undecided_count) == tree.tally(:undecided, depth)

  the_edges_rise(edges, box, depth, axis, cuts)
  the_first_layers_add_up(layers, edges, tree, depth, axis)
  octree.all_slices_have_it_all(tree, :certain, depth, Int(axis), 0, 1 << depth)
  octree.all_slices_have_it_all(tree, :undecided, depth, Int(axis), 0, 1 << depth)
}

proof fn the_first_layers_add_up(
  layers: [Layer],
  edges: [Int],
  tree: Node,
  depth: Level,
  axis: Axis,
) {
  require are_between(layers, edges, tree, depth, axis), edges[0] == 0
  require every i in 0..layers.size { 0 <= edges[i] <= edges[i + 1] }
  decreases layers.size

  spec end = edges[layers.size]
  claim layers.sum(layer => layer.certain_count)
    == tree.tally_slices(:certain, depth, Int(axis), 0, end)
  claim layers.sum(layer => layer.undecided_count)
    == tree.tally_slices(:undecided, depth, Int(axis), 0, end)

  last = max(layers.size - 1, 0)
  octree.slices_add_up(tree, :certain, depth, Int(axis), 0, edges[last], end)
  octree.slices_add_up(tree, :undecided, depth, Int(axis), 0, edges[last], end)
  if layers.size > 0 {
    the_first_layers_add_up(layers[..last], edges, tree, depth, axis)
  }
}

// Says whether layer `i` has none of the box's inside.
internal spec fn is_outside(box: Bounds, axis: Axis, cuts: [F64], i: Int) -> Bool {
  0 <= i < cuts.size and cuts[i] <= box.low.component(Int(axis))
    or 0 < i <= cuts.size and cuts[i - 1] >= box.high.component(Int(axis))
}

internal proof fn nothing_is_outside_the_box(
  node: Node,
  cell: Cell,
  levels: Int,
  state: State,
  box: Bounds,
  axis: Axis,
  cuts: [F64],
  i: Int,
) {
  require box.has_volume(), box.longest_side() > 0, are_rising(cuts), is_outside(box, axis, cuts, i)
  decreases levels

  claim count_in_layer(node, cell, levels, state, box, axis, cuts, i) == 0

  if levels <= 0 or cell.level == max_depth {
    if i < cuts.size { grids.a_cut_outside_the_box(box, cuts[i], Int(axis), cell) }
    if i > 0 {
      grids.a_cut_outside_the_box(box, cuts[i - 1], Int(axis), cell)
    }
  } else {
    prove every octant in 0..8 {
      count_in_layer(node.part(octant), cell.child(octant), levels - 1, state, box, axis, cuts, i)
        == 0
    } by {
      nothing_is_outside_the_box(
        node.part(octant),
        cell.child(octant),
        levels - 1,
        state,
        box,
        axis,
        cuts,
        i,
      )
    }
  }
}
