part of octree

spec fn undecided_on(cell: Cell, sights: [Sight]) -> [Sight] {
  sights.filter(sight => sight.judge(cell) is :undecided)
}

spec fn objections_to(cell: Cell, sights: [Sight]) -> Int {
  sights.count(sight => sight.judge(cell) is :excluded)
}

spec fn is_join_of(node: Node, children: [Node; 8]) -> Bool {
  match node {
    :leaf(state) => every child in children { child is :leaf(same) and same == state }
    :split(same) => same == children
  }
}

// What the pictures that are decided about a cube add to the count at one of its points.
proof fn objections_add_up(sights: [Sight], cell: Cell, point: Point) {
  require cell.holds(point)
  decreases sights.size

  spec undecided = undecided_on(cell, sights)
  claim sights.count(sight => sight.excludes(point))
    >= objections_to(cell, sights) + undecided.count(sight => sight.excludes(point))
  claim sights.count(sight => not sight.keeps(point))
    <= objections_to(cell, sights) + undecided.count(sight => not sight.keeps(point))

  if sights.size > 0 { objections_add_up(sights[..sights.size - 1], cell, point) }
}

proof fn too_many_object(sights: [Sight], forgiven: Int, extent: Extent, cell: Cell, depth: Level) {
  require cell.level <= depth, objections_to(cell, sights) > forgiven

  claim is_built(:leaf(:excluded), sights, forgiven, extent, cell, depth)

  none_survive(sights, forgiven, extent, cell, depth - cell.level)
}

proof fn few_enough_object(
  sights: [Sight],
  forgiven: Int,
  extent: Extent,
  cell: Cell,
  depth: Level,
) {
  require cell.level <= depth, extent.judge(cell) is :certain
  require objections_to(cell, sights) + undecided_on(cell, sights).size <= forgiven

  claim is_built(:leaf(:certain), sights, forgiven, extent, cell, depth)

  all_survive(sights, forgiven, extent, cell, depth - cell.level)
  prove every point: Point {
    if cell.holds(point) { is_right(:certain, point, sights, forgiven, extent) }
  }
}

proof fn children_make_it_sound(
  children: [Node; 8],
  cell: Cell,
  sights: [Sight],
  forgiven: Int,
  extent: Extent,
) {
  require cell.level < max_depth
  require every octant in 0..8 {
    children[octant].is_sound(
      cell.child(octant),
      undecided_on(cell, sights),
      forgiven - objections_to(cell, sights),
      extent,
    )
  }

  claim every node: Node {
    if is_join_of(node, children) { node.is_sound(cell, sights, forgiven, extent) }
  } by {
    prove every point: Point {
      if cell.owns(point) {
        is_right(node.state_of(cell, point), point, sights, forgiven, extent)
      }
    } by {
      cells.a_child_owns(cell, point)
      objections_add_up(sights, cell, point)
    }
  }
}

internal proof fn a_leaf_is_in_its_cube(node: Node, cell: Cell, point: Point, state: State) {
  decreases max_depth - cell.level

  claim if node.has(cell, point, state) { cell.holds(point) }

  if node is :split(children) and cell.level < max_depth {
    prove every octant in 0..8 {
      if children[octant].has(cell.child(octant), point, state) { cell.holds(point) }
    } by {
      a_leaf_is_in_its_cube(children[octant], cell.child(octant), point, state)
    }
  }
}

proof fn children_make_it_sure(
  children: [Node; 8],
  cell: Cell,
  sights: [Sight],
  forgiven: Int,
  extent: Extent,
) {
  require cell.level < max_depth
  require every octant in 0..8 {
    children[octant].is_sure(
      cell.child(octant),
      undecided_on(cell, sights),
      forgiven - objections_to(cell, sights),
      extent,
    )
  }

  claim every node: Node {
    if is_join_of(node, children) { node.is_sure(cell, sights, forgiven, extent) }
  } by {
    prove every point: Point {
      if node.has(cell, point, :certain) { is_right(:certain, point, sights, forgiven, extent) }
    } by {
      a_leaf_is_in_its_cube(node, cell, point, :certain)
      cells.children_fill_the_cube(cell, point)
      objections_add_up(sights, cell, point)
    }
  }
}

// What `build` claims of its result.
spec fn is_built(
  node: Node,
  sights: [Sight],
  forgiven: Int,
  extent: Extent,
  cell: Cell,
  depth: Level,
) -> Bool {
  levels = depth - cell.level
  node.is_sound(cell, sights, forgiven, extent)
    and node.is_sure(cell, sights, forgiven, extent)
    and node.fits(levels)
    and node.is_left_by(sights, forgiven, extent, cell, levels)
}

proof fn children_leave_the_same(
  children: [Node; 8],
  cell: Cell,
  sights: [Sight],
  forgiven: Int,
  extent: Extent,
  depth: Level,
) {
  require cell.level < depth, extent.judge(cell) is not :excluded
  require every octant in 0..8 {
    is_built(
      children[octant],
      undecided_on(cell, sights),
      forgiven - objections_to(cell, sights),
      extent,
      cell.child(octant),
      depth,
    )
  }

  spec levels = depth - cell.level
  claim every node: Node {
    if is_join_of(node, children) { node.is_left_by(sights, forgiven, extent, cell, levels) }
  }
}

proof fn none_survive(sights: [Sight], forgiven: Int, extent: Extent, cell: Cell, levels: Int) {
  require 0 <= levels <= max_depth - cell.level, objections_to(cell, sights) > forgiven
  decreases levels

  claim Node.leaf(:excluded).is_left_by(sights, forgiven, extent, cell, levels)

  if levels > 0 {
    (undecided, spare) = (undecided_on(cell, sights), forgiven - objections_to(cell, sights))
    prove every octant in 0..8 {
      Node.leaf(:excluded).is_left_by(undecided, spare, extent, cell.child(octant), levels - 1)
    } by {
      none_survive(undecided, spare, extent, cell.child(octant), levels - 1)
    }
  }
}

proof fn all_survive(sights: [Sight], forgiven: Int, extent: Extent, cell: Cell, levels: Int) {
  require 0 <= levels <= max_depth - cell.level, extent.judge(cell) is :certain
  require objections_to(cell, sights) + undecided_on(cell, sights).size <= forgiven
  decreases levels

  claim Node.leaf(:certain).is_left_by(sights, forgiven, extent, cell, levels)

  if levels > 0 {
    (undecided, spare) = (undecided_on(cell, sights), forgiven - objections_to(cell, sights))
    prove every octant in 0..8 {
      Node.leaf(:certain).is_left_by(undecided, spare, extent, cell.child(octant), levels - 1)
    } by {
      no_sight_counts_twice(undecided, cell.child(octant))
      all_survive(undecided, spare, extent, cell.child(octant), levels - 1)
    }
  }
}

proof fn no_sight_counts_twice(sights: [Sight], cell: Cell) {
  claim objections_to(cell, sights) + undecided_on(cell, sights).size <= sights.size
}

// Says whether a picture excludes one of the cubes on the way from `cell` to a smallest cube,
// before it keeps one. The octants on the way are the digits of `path` in base 8, lowest first.
internal spec fn rejects(sight: Sight, cell: Cell, levels: Int, path: Int) -> Bool {
  decreases levels

  if sight.judge(cell) is not :undecided { return sight.judge(cell) is :excluded }
  if levels <= 0 or cell.level == max_depth { return false }
  rejects(sight, cell.child(path.floor_mod(8)), levels - 1, path.floor_div(8))
}

internal spec fn rejections(sights: [Sight], cell: Cell, levels: Int, path: Int) -> Int {
  sights.count(sight => rejects(sight, cell, levels, path))
}

// A path whose number has no limit.
internal spec data Route { path: Int }

proof fn rejections_add_up(sights: [Sight], cell: Cell, levels: Int, octant: Octant, rest: Int) {
  require 0 <= levels <= max_depth - cell.level
  decreases sights.size

  claim rejections(sights, cell, levels, octant + 8 * rest)
    == objections_to(cell, sights)
      + if levels > 0 {
        rejections(undecided_on(cell, sights), cell.child(octant), levels - 1, rest)
      } else {
        0
      }

  prove (octant + 8 * rest).floor_mod(8) == octant and (octant + 8 * rest).floor_div(8) == rest

  if sights.size > 0 {
    rejections_add_up(sights[..sights.size - 1], cell, levels, octant, rest)
  }
}

// The carving with `few` forgives `kind` objections, and the one with `many` forgives `strict`.
internal proof fn stricter_sights_leave_less(
  before: Node,
  after: Node,
  few: [Sight],
  kind: Int,
  many: [Sight],
  strict: Int,
  extent: Extent,
  cell: Cell,
  levels: Int,
) {
  require 0 <= levels <= max_depth - cell.level
  require before.is_left_by(few, kind, extent, cell, levels),
    after.is_left_by(many, strict, extent, cell, levels)
  require every route: Route {
    if rejections(many, cell, levels, route.path) <= strict {
      rejections(few, cell, levels, route.path) <= kind
    }
  }

  decreases levels

  claim after.is_part_of(before, levels)

  (of_few, few_spare) = (undecided_on(cell, few), kind - objections_to(cell, few))
  (of_many, many_spare) = (undecided_on(cell, many), strict - objections_to(cell, many))
  if levels == 0 {
    first = Route { path: 0 }
    prove if rejections(many, cell, levels, first.path) <= strict {
      rejections(few, cell, levels, first.path) <= kind
    }
  } else if extent.judge(cell) is not :excluded {
    prove every octant in 0..8 {
      after.part(octant).is_part_of(before.part(octant), levels - 1)
    } by {
      child = cell.child(octant)
      prove every route: Route {
        if rejections(of_many, child, levels - 1, route.path) <= many_spare {
          rejections(of_few, child, levels - 1, route.path) <= few_spare
        }
      } by {
        whole = Route { path: octant + 8 * route.path }
        prove if rejections(many, cell, levels, whole.path) <= strict {
          rejections(few, cell, levels, whole.path) <= kind
        }

        // In each carving, the rejections are those of this cube and those further down.
        rejections_add_up(few, cell, levels, octant, route.path)
        rejections_add_up(many, cell, levels, octant, route.path)
      }

      stricter_sights_leave_less(
        before.part(octant),
        after.part(octant),
        of_few,
        few_spare,
        of_many,
        many_spare,
        extent,
        child,
        levels - 1,
      )
    }
  }
}

// Says whether two pictures differ only in that the first has fewer pixels.
internal spec fn is_within(narrow: Sight, wide: Sight) -> Bool {
  narrow.camera == wide.camera
    and narrow.mask.width == wide.mask.width
    and narrow.mask.height == wide.mask.height
    and every y in 0..wide.mask.height {
      every x in 0..wide.mask.width {
        if narrow.mask.has(x, y) { wide.mask.has(x, y) }
      }
    }
}

proof fn a_smaller_mask_is_stricter(wide: Sight, narrow: Sight, cell: Cell) {
  require is_within(narrow, wide)

  claim if wide.judge(cell) is :excluded { narrow.judge(cell) is :excluded }
  claim if narrow.judge(cell) is :certain { wide.judge(cell) is :certain }
}

internal proof fn a_smaller_mask_rejects_more(
  wide: Sight,
  narrow: Sight,
  cell: Cell,
  levels: Int,
  path: Int,
) {
  require is_within(narrow, wide)
  decreases levels

  claim if rejects(wide, cell, levels, path) { rejects(narrow, cell, levels, path) }

  a_smaller_mask_is_stricter(wide, narrow, cell)
  if levels > 0 and cell.level < max_depth {
    a_smaller_mask_rejects_more(
      wide,
      narrow,
      cell.child(path.floor_mod(8)),
      levels - 1,
      path.floor_div(8),
    )
  }
}

internal proof fn another_level_leaves_less(
  before: Node,
  after: Node,
  sights: [Sight],
  forgiven: Int,
  extent: Extent,
  cell: Cell,
  levels: Int,
) {
  require 0 <= levels < max_depth - cell.level, before.fits(levels)
  require before.is_left_by(sights, forgiven, extent, cell, levels)
  require after.is_left_by(sights, forgiven, extent, cell, levels + 1)
  decreases levels

  claim after.is_part_of(before, levels + 1)

  if extent.judge(cell) is not :excluded {
    (undecided, spare) = (undecided_on(cell, sights), forgiven - objections_to(cell, sights))
    prove every octant in 0..8 { after.part(octant).is_part_of(before.part(octant), levels) } by {
      if levels > 0 {
        another_level_leaves_less(
          before.part(octant),
          after.part(octant),
          undecided,
          spare,
          extent,
          cell.child(octant),
          levels - 1,
        )
      }
    }
  }
}

proof fn the_parts_remain(node: Node, levels: Int) {
  require 0 < levels <= max_depth, node.fits(levels)

  claim node.remaining(levels)
    == range_list(0, 8).sum(octant => node.part(octant).remaining(levels - 1))
  claim every octant in 0..8 { node.part(octant).fits(levels - 1) }

  the_parts_add_up(node, :certain, levels)
  the_parts_add_up(node, :undecided, levels)
}

// The node `after` has `more` levels than `before`.
internal proof fn a_part_has_fewer_cubes(before: Node, after: Node, levels: Int, more: Int) {
  require 0 <= more <= 1,
    0 <= levels <= max_depth - more,
    before.fits(levels),
    after.fits(levels + more)
  require after.is_part_of(before, levels + more)
  decreases levels

  claim if more == 0 { after.remaining(levels) <= before.remaining(levels) }
  claim if more == 1 { after.remaining(levels + 1) <= 8 * before.remaining(levels) }

  if levels + more > 0 {
    the_parts_remain(after, levels + more)
    prove every octant in 0..8 {
      after.part(octant).is_part_of(before.part(octant), levels + more - 1)
    }
  }

  if levels > 0 {
    the_parts_remain(before, levels)
    prove every octant in 0..8 {
      (if more == 0 {
        after.part(octant).remaining(levels - 1) <= before.part(octant).remaining(levels - 1)
      })
        and (if more == 1 {
          after.part(octant).remaining(levels) <= 8 * before.part(octant).remaining(levels - 1)
        })
    } by {
      a_part_has_fewer_cubes(before.part(octant), after.part(octant), levels - 1, more)
    }

    if more == 0 {
      prove every octant in 0..8 {
        after.part(octant).remaining(levels - 1) <= before.part(octant).remaining(levels - 1)
      }

      prove range_list(0, 8).sum(octant => after.part(octant).remaining(levels - 1))
        <= range_list(0, 8).sum(octant => before.part(octant).remaining(levels - 1))
    } else {
      prove every octant in 0..8 {
        after.part(octant).remaining(levels) <= 8 * before.part(octant).remaining(levels - 1)
      }

      prove range_list(0, 8).sum(octant => after.part(octant).remaining(levels))
        <= 8 * range_list(0, 8).sum(octant => before.part(octant).remaining(levels - 1))
    }
  } else if more == 1 {
    prove every octant in 0..8 { after.part(octant).remaining(0) <= before.remaining(0) }
  }
}

// The leaves under a stack of subtrees, whose top is its last.
spec fn leaves_under(subtrees: [Subtree]) -> [Leaf] {
  top = subtrees.last() else return []
  top.node.leaves(top.cell) + leaves_under(subtrees[..subtrees.size - 1])
}

internal proof fn the_owner_has_it(node: Node, cell: Cell, levels: Int, point: Point) {
  require node.fits(levels), levels <= max_depth - cell.level, cell.holds(point)
  decreases max_depth - cell.level

  claim node.has(cell, point, node.state_of(cell, point))

  if node is :split(children) {
    octant = cell.octant_owning(point)
    the_owner_has_it(children[octant], cell.child(octant), levels - 1, point)
  }
}

internal spec fn one_has(leaves: [Leaf], point: Point, state: State) -> Bool {
  any leaf in leaves { leaf.state == state and leaf.cell.holds(point) }
}

internal proof fn the_leaves_have_it(node: Node, cell: Cell, point: Point, state: State) {
  decreases (max_depth - cell.level, 9)

  claim one_has(node.leaves(cell), point, state)
    == (state is not :excluded and node.has(cell, point, state))

  if node is :split(children) and cell.level < max_depth {
    later_leaves_have_it(children, cell, 0, point, state)
  }
}

proof fn later_leaves_have_it(
  children: [Node; 8],
  cell: Cell,
  first: Int,
  point: Point,
  state: State,
) {
  require cell.level < max_depth, 0 <= first <= 8
  decreases (max_depth - cell.level, 8 - first)

  claim one_has(leaves_from(children, cell, first), point, state)
    == (state is not :excluded
      and any octant in first..8 { children[octant].has(cell.child(octant), point, state) })

  if first < 8 {
    // The leaves are the first child's, and then the others'.
    the_leaves_have_it(children[first], cell.child(first), point, state)
    later_leaves_have_it(children, cell, first + 1, point, state)
  }
}

// The smallest cubes that the leaves in this state are made of.
internal spec fn count_in(leaves: [Leaf], state: State, depth: Int) -> Int {
  leaves.sum(leaf => if leaf.state == state { cubes_in(depth - leaf.cell.level) } else { 0 })
}

internal proof fn the_leaves_add_up(node: Node, cell: Cell, state: State, depth: Level) {
  require node.fits(depth - cell.level), state is not :excluded
  decreases (max_depth - cell.level, 9)

  claim count_in(node.leaves(cell), state, depth) == node.tally(state, depth - cell.level)
  claim every leaf in node.leaves(cell) { leaf.fits(depth) }

  if node is :split(children) { later_leaves_add_up(children, cell, 0, state, depth) }
}

internal spec fn Leaf.fits(self, depth: Int) -> Bool {
  @state is :certain and @cell.level <= depth or @state is :undecided and @cell.level == depth
}

proof fn later_leaves_add_up(
  children: [Node; 8],
  cell: Cell,
  first: Int,
  state: State,
  depth: Level,
) {
  require cell.level < depth, 0 <= first <= 8, state is not :excluded
  require every child in children { child.fits(depth - cell.level - 1) }
  decreases (max_depth - cell.level, 8 - first)

  claim count_in(leaves_from(children, cell, first), state, depth)
    == children[first..].sum(child => child.tally(state, depth - cell.level - 1))
  claim every leaf in leaves_from(children, cell, first) { leaf.fits(depth) }

  if first < 8 {
    the_leaves_add_up(children[first], cell.child(first), state, depth)
    later_leaves_add_up(children, cell, first + 1, state, depth)
  }
}

internal proof fn the_parts_add_up(node: Node, state: State, levels: Int) {
  require 0 < levels <= max_depth, node.fits(levels)

  claim node.tally(state, levels)
    == range_list(0, 8).sum(octant => node.part(octant).tally(state, levels - 1))
  claim every octant in 0..8 { node.part(octant).fits(levels - 1) }

  prove cubes_in(levels) == 8 * cubes_in(levels - 1)
}

internal proof fn slices_of_a_whole_cube(
  node: Node,
  state: State,
  levels: Level,
  axis: AxisIndex,
  from: Int,
  to: Int,
) {
  decreases levels

  spec thickness = max(min(to, 1 << levels) - max(from, 0), 0)
  claim if thickness == 0 or node is :leaf(_) {
    node.tally_slices(state, levels, axis, from, to)
      == if node.is_all(state) { thickness * (1 << (2 * levels)) } else { 0 }
  }

  if levels > 0 and (thickness == 0 or node is :leaf(_)) {
    half = 1 << (levels - 1)
    area = 1 << (2 * (levels - 1))
    lower = max(min(to, half) - max(from, 0), 0)
    upper = max(min(to - half, half) - max(from - half, 0), 0)
    prove 1 << levels == 2 * half and 1 << (2 * levels) == 4 * area
    prove thickness == lower + upper
    prove every octant in 0..8 {
      first = first_slice(octant, axis, levels - 1)
      node.part(octant).tally_slices(state, levels - 1, axis, from - first, to - first)
        == if not node.is_all(state) { 0 } else if first == 0 { lower * area } else { upper * area }
    } by {
      first = first_slice(octant, axis, levels - 1)
      slices_of_a_whole_cube(node.part(octant), state, levels - 1, axis, from - first, to - first)
    }

    prove node.tally_slices(state, levels, axis, from, to)
        == if node.is_all(state) { 4 * lower * area + 4 * upper * area } else { 0 } by {
      cases axis
    }
  }
}

internal proof fn slices_add_up(
  node: Node,
  state: State,
  levels: Level,
  axis: AxisIndex,
  from: Int,
  middle: Int,
  to: Int,
) {
  require from <= middle <= to
  decreases levels

  claim node.tally_slices(state, levels, axis, from, to)
    == node.tally_slices(state, levels, axis, from, middle)
      + node.tally_slices(state, levels, axis, middle, to)

  if levels > 0 {
    prove every octant in 0..8 {
      (child, first) = (node.part(octant), first_slice(octant, axis, levels - 1))
      child.tally_slices(state, levels - 1, axis, from - first, to - first)
        == child.tally_slices(state, levels - 1, axis, from - first, middle - first)
          + child.tally_slices(state, levels - 1, axis, middle - first, to - first)
    } by {
      first = first_slice(octant, axis, levels - 1)
      slices_add_up(
        node.part(octant),
        state,
        levels - 1,
        axis,
        from - first,
        middle - first,
        to - first,
      )
    }
  }
}

internal proof fn all_slices_have_it_all(
  node: Node,
  state: State,
  levels: Level,
  axis: AxisIndex,
  from: Int,
  to: Int,
) {
  require node.fits(levels), from <= 0, to >= 1 << levels
  decreases levels

  claim node.tally_slices(state, levels, axis, from, to) == node.tally(state, levels)

  if levels > 0 {
    the_parts_add_up(node, state, levels)
    prove every octant in 0..8 {
      first = first_slice(octant, axis, levels - 1)
      node.part(octant).tally_slices(state, levels - 1, axis, from - first, to - first)
        == node.part(octant).tally(state, levels - 1)
    } by {
      first = first_slice(octant, axis, levels - 1)
      all_slices_have_it_all(node.part(octant), state, levels - 1, axis, from - first, to - first)
    }
  }
}
