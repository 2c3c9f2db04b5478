part of slabs

proof fn half_slices_make_whole_ones(halves: Int, offset: Int, step: Int, depth: Level) {
  require offset > 0, step > 0
  require halves * step <= offset * floats.two_to(depth + 1) < (halves + 1) * step

  spec side = side_at(depth) * step
  claim halves >= 0 and 0 <= offset * span - halves / 2 * side < side

  prove halves * side <= 2 * offset * span < (halves + 1) * side
}

// The share that's below a cut, from the cubes below its slice's two edges.
spec fn share_by_slices(whole: Int, touched: Int, rest: Int, step: Int, depth: Level) -> Int {
  side = side_at(depth)
  side * side * (side * step * whole + rest * (touched - whole))
}

spec fn Totals.are_by_slices(
  self,
  height: Height,
  whole: Counts,
  touched: Counts,
  box: Bounds,
  depth: Level,
) -> Bool {
  (rest, step) = (height.rest.count(fine_unit), box.longest_side())
  certain = share_by_slices(whole.certain, touched.certain, rest, step, depth)
  undecided = share_by_slices(whole.undecided, touched.undecided, rest, step, depth)
  @counts == (if height.nearest_edge == height.slices { whole } else { touched })
    and (if height.rest.is_whole_in(fine_unit) {
      @volumes.certain.equals(certain * (step * step), 3 * fine_unit)
        and @volumes.undecided.equals(undecided * (step * step), 3 * fine_unit)
    })
}

internal proof fn slabs_add_up(
  lower: Slab,
  upper: Slab,
  both: Slab,
  node: Node,
  cell: Cell,
  levels: Int,
  state: State,
) {
  require lower.axis == upper.axis == both.axis, lower.step == upper.step == both.step
  require both.bottom == lower.bottom <= lower.top,
    lower.top == upper.bottom <= upper.top == both.top
  decreases levels

  claim both.share_in(node, cell, levels, state)
    == lower.share_in(node, cell, levels, state) + upper.share_in(node, cell, levels, state)

  if levels > 0 and cell.level < max_depth {
    prove every octant in 0..8 {
      (child, at) = (node.part(octant), cell.child(octant))
      both.share_in(child, at, levels - 1, state)
        == lower.share_in(child, at, levels - 1, state)
          + upper.share_in(child, at, levels - 1, state)
    } by {
      slabs_add_up(lower, upper, both, node.part(octant), cell.child(octant), levels - 1, state)
    }
  } else {
    (a, b) = (cell.low(both.axis) * both.step, (cell.low(both.axis) + cell.side()) * both.step)
    prove max(min(both.top, b) - max(both.bottom, a), 0)
      == max(min(lower.top, b) - max(lower.bottom, a), 0)
        + max(min(upper.top, b) - max(upper.bottom, a), 0)
    prove both.share_of(cell) == lower.share_of(cell) + upper.share_of(cell)
  }
}

proof fn a_child_starts_at_its_slice(
  cell: Cell,
  octant: Octant,
  axis: AxisIndex,
  first: Int,
  depth: Level,
) {
  require cell.level < depth, cell.low(axis) == first * side_at(depth)

  claim cell.child(octant).low(axis)
    == (first + octree.first_slice(octant, axis, depth - cell.level - 1)) * side_at(depth)
}

// The slab has `slices` whole slices, in which a cube's share is `full`, and one more in which it's
// `partial`. The node's cube is `cell`, which starts at the slice `first`.
proof fn a_node_is_shared_by_slices(
  slab: Slab,
  slices: Int,
  full: Int,
  partial: Int,
  node: Node,
  cell: Cell,
  first: Int,
  state: State,
  depth: Level,
) {
  spec side = side_at(depth)
  spec rest = slab.top - slices * (side * slab.step)
  spec levels = depth - cell.level

  require slab.step > 0, slab.bottom == 0, 0 <= rest < side * slab.step, slices >= 0
  require full == side * side * (side * slab.step), partial == side * side * rest
  require cell.level <= depth, cell.low(slab.axis) == first * side
  decreases depth - cell.level

  claim slab.share_in(node, cell, levels, state)
    == full * node.tally_slices(state, levels, slab.axis, -first, slices - first)
      + partial * node.tally_slices(state, levels, slab.axis, slices - first, slices + 1 - first)

  if levels == 0 {
    prove first >= 0 and cell.side() == side
    thick = side * slab.step
    prove cell.low(slab.axis) * slab.step == first * thick
    prove if first < slices { first * thick + thick <= slices * thick }
    prove if first > slices { first * thick >= slices * thick + thick }
    prove slab.share_of(cell)
      == if first < slices { full } else if first == slices { partial } else { 0 }
  } else {
    prove every octant in 0..8 {
      (child, start) =
        (node.part(octant), first + octree.first_slice(octant, slab.axis, levels - 1))
      slab.share_in(child, cell.child(octant), levels - 1, state)
        == full * child.tally_slices(state, levels - 1, slab.axis, -start, slices - start)
          + partial * child.tally_slices(
            state,
            levels - 1,
            slab.axis,
            slices - start,
            slices + 1 - start,
          )
    } by {
      start = first + octree.first_slice(octant, slab.axis, levels - 1)
      a_child_starts_at_its_slice(cell, octant, slab.axis, first, depth)
      a_node_is_shared_by_slices(
        slab,
        slices,
        full,
        partial,
        node.part(octant),
        cell.child(octant),
        start,
        state,
        depth,
      )
    }

    shares = range_list(0, 8)
      .map(octant => slab.share_in(node.part(octant), cell.child(octant), levels - 1, state))
    wholes = range_list(0, 8).map(octant => {
      start = first + octree.first_slice(octant, slab.axis, levels - 1)
      node.part(octant).tally_slices(state, levels - 1, slab.axis, -start, slices - start)
    })

    crossed = range_list(0, 8).map(octant => {
      start = first + octree.first_slice(octant, slab.axis, levels - 1)
      node.part(octant)
        .tally_slices(state, levels - 1, slab.axis, slices - start, slices + 1 - start)
    })

    prove shares.sum() == slab.share_in(node, cell, levels, state)
    weighted_sums_add_up(shares, wholes, crossed, full, partial)
  }
}

proof fn weighted_sums_add_up(totals: [Int], xs: [Int], ys: [Int], a: Int, b: Int) {
  require xs.size == totals.size, ys.size == totals.size
  require every i, total in totals { total == a * xs[i] + b * ys[i] }
  decreases totals.size

  claim totals.sum() == a * xs.sum() + b * ys.sum()

  last = totals.size - 1
  if last >= 0 {
    weighted_sums_add_up(totals[..last], xs[..last], ys[..last], a, b)
  }
}

proof fn a_tree_is_shared_by_slices(
  slab: Slab,
  slices: Int,
  tree: Node,
  state: State,
  depth: Level,
) {
  spec side = side_at(depth)
  spec rest = slab.top - slices * (side * slab.step)

  require slab.step > 0, slab.bottom == 0, 0 <= rest < side * slab.step, slices >= 0

  claim slab.share_in(tree, root, depth, state) == share_by_slices(
    tree.tally_slices(state, depth, slab.axis, 0, slices),
    tree.tally_slices(state, depth, slab.axis, 0, slices + 1),
    rest,
    slab.step,
    depth,
  )

  (full, partial) = (side * side * (side * slab.step), side * side * rest)
  a_node_is_shared_by_slices(slab, slices, full, partial, tree, root, 0, state, depth)
  octree.slices_add_up(tree, state, depth, slab.axis, 0, slices, slices + 1)
}

internal proof fn the_profile_gives_the_totals(
  totals: Totals,
  height: Height,
  cut: F64,
  profile: Profile,
  tree: Node,
  box: Bounds,
  depth: Level,
  axis: AxisIndex,
) {
  spec slab = under(cut, box, axis)

  require box.longest_side() > 0,
    tree.fits(depth),
    profile.is_of(tree, depth, axis),
    height.is_of(cut, box, axis, depth)
  require profile.has(height.slices), profile.has(height.slices + 1)
  require totals.are_by_slices(
    height,
    profile.below(height.slices),
    profile.below(height.slices + 1),
    box,
    depth,
  )

  claim totals.are_below(cut, height.nearest_edge, tree, box, depth, axis)

  a_tree_is_shared_by_slices(slab, height.slices, tree, :certain, depth)
  a_tree_is_shared_by_slices(slab, height.slices, tree, :undecided, depth)
}

// What a layer is given beyond its cuts is outside the box.
internal proof fn a_layer_has_what_is_between_its_cuts(
  box: Bounds,
  axis: AxisIndex,
  cuts: [F64],
  i: Int,
  cell: Cell,
) {
  require box.has_volume(), box.longest_side() > 0, every cut in cuts { cut.is_finite() }

  spec given = of_layer(box, axis, cuts, i)
  spec between = between_cuts(box, axis, cuts, i)
  claim between.share_of(cell) <= given.share_of(cell)
  claim if is_below_the_top(cell, box, axis) { given.share_of(cell) <= between.share_of(cell) }

  high = box.high.component(axis)
  if 0 < i <= cuts.size { floats.ticks_keep_the_order(cuts[i - 1], high) }
  if 0 <= i < cuts.size { floats.ticks_keep_the_order(cuts[i], high) }
}

// Says whether a cube doesn't stick out of the box along an axis.
internal spec fn is_below_the_top(cell: Cell, box: Bounds, axis: AxisIndex) -> Bool {
  (cell.low(axis) + cell.side()) * box.longest_side()
    <= height_of(box.high.component(axis), box, axis)
}

internal proof fn the_parts_remain(slab: Slab, node: Node, cell: Cell, levels: Int) {
  require 0 < levels <= max_depth - cell.level

  claim slab.remaining_in(node, cell, levels) == range_list(0, 8)
    .sum(octant => slab.remaining_in(node.part(octant), cell.child(octant), levels - 1))
}

internal proof fn a_flat_slab_has_nothing(
  slab: Slab,
  node: Node,
  cell: Cell,
  levels: Int,
  state: State,
) {
  require slab.top <= slab.bottom
  decreases levels

  claim slab.share_in(node, cell, levels, state) == 0

  if levels > 0 and cell.level < max_depth {
    prove every octant in 0..8 {
      slab.share_in(node.part(octant), cell.child(octant), levels - 1, state) == 0
    } by {
      a_flat_slab_has_nothing(slab, node.part(octant), cell.child(octant), levels - 1, state)
    }
  }
}

proof fn the_children_share_it(slab: Slab, cell: Cell) {
  require cell.level < max_depth, slab.step > 0

  claim slab.share_of(cell) == range_list(0, 8).sum(octant => slab.share_of(cell.child(octant)))

  (low, half) = (cell.low(slab.axis), side_at(cell.level + 1))
  (a, b, c) = (low * slab.step, (low + half) * slab.step, (low + 2 * half) * slab.step)
  lower = max(min(slab.top, b) - max(slab.bottom, a), 0)
  upper = max(min(slab.top, c) - max(slab.bottom, b), 0)
  prove cell.side() == 2 * half and a <= b <= c
  prove max(min(slab.top, c) - max(slab.bottom, a), 0) == lower + upper
  prove slab.share_of(cell) == 4 * (half * half * lower) + 4 * (half * half * upper)
  prove every octant in 0..8 {
    slab.share_of(cell.child(octant))
      == if (octant >> slab.axis) % 2 == 0 { half * half * lower } else { half * half * upper }
  }

  prove range_list(0, 8).sum(octant => slab.share_of(cell.child(octant)))
      == 4 * (half * half * lower) + 4 * (half * half * upper) by {
    cases slab.axis
  }
}

// The node `after` has `more` levels than `before`.
internal proof fn a_part_has_a_smaller_share(
  slab: Slab,
  before: Node,
  after: Node,
  cell: Cell,
  levels: Int,
  more: Int,
) {
  require slab.step > 0, 0 <= more <= 1, 0 <= levels <= max_depth - cell.level - more
  require before.fits(levels), after.is_part_of(before, levels + more)
  decreases levels

  claim slab.remaining_in(after, cell, levels + more) <= slab.remaining_in(before, cell, levels)

  if levels + more > 0 {
    the_parts_remain(slab, after, cell, levels + more)
    prove every octant in 0..8 {
      after.part(octant).is_part_of(before.part(octant), levels + more - 1)
    }
  }

  if levels > 0 {
    the_parts_remain(slab, before, cell, levels)
    prove every octant in 0..8 {
      slab.remaining_in(after.part(octant), cell.child(octant), levels + more - 1)
        <= slab.remaining_in(before.part(octant), cell.child(octant), levels - 1)
    } by {
      a_part_has_a_smaller_share(
        slab,
        before.part(octant),
        after.part(octant),
        cell.child(octant),
        levels - 1,
        more,
      )
    }
  } else if more == 1 {
    the_children_share_it(slab, cell)
    prove every octant in 0..8 {
      slab.remaining_in(after.part(octant), cell.child(octant), 0)
        <= if before.is_all(:excluded) { 0 } else { slab.share_of(cell.child(octant)) }
    }
  }
}
