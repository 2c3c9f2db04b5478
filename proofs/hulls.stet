part of hulls

proof fn a_sound_tree_is_true(
  position: Position,
  tree: Node,
  views: [View],
  allowance: Allowance,
  sights: [Sight],
  grid: Grid,
) {
  require tree.is_sound(root, sights, allowance.forgiven, grid.extent),
    tree.is_sure(root, sights, allowance.forgiven, grid.extent)
  require sights.size == views.size, allowance.suits(views.size)
  require every i, view in views {
    sights[i].mask.is_grown_from(view.mask, allowance.margin(i))
      and sights[i].camera.stands_for(view.projection, grid.box)
  }

  claim is_true_at(position, tree, views, allowance, grid.box)

  point = grid.box.point_of(position)
  octree.a_leaf_is_in_its_cube(tree, root, point, :certain)
  if root.holds(point) {
    prove every i, view in views {
      if view.objects_to(position, allowance.margin(i)) {
        not sights[i].keeps(point)
      } else {
        not sights[i].excludes(point)
      }
    } by {
      image = cameras.image_of(position, view.projection)
      prove sights[i].camera.may_take(point, image)
      prove view.objects_to(position, allowance.margin(i))
        == is_on_background(image, sights[i].mask)
    }

    objections_are_bracketed(position, point, views, allowance, sights, views.size)
  }
}

proof fn objections_are_bracketed(
  position: Position,
  point: Point,
  views: [View],
  allowance: Allowance,
  sights: [Sight],
  count: Int,
) {
  require sights.size == views.size, 0 <= count <= views.size
  require every i, view in views {
    if view.objects_to(position, allowance.margin(i)) {
      not sights[i].keeps(point)
    } else {
      not sights[i].excludes(point)
    }
  }

  decreases count

  claim sights[..count].count(sight => sight.excludes(point))
    <= range_list(0, count).count(i => is_objection(position, views, allowance, i))
    <= sights[..count].count(sight => not sight.keeps(point))

  if count > 0 {
    objections_are_bracketed(position, point, views, allowance, sights, count - 1)
  }
}

internal proof fn nothing_allowed_means_no_objection(
  position: Position,
  views: [View],
  box: Bounds,
) {
  claim stays(position, views, Allowance {}, box)
    == (box.holds(position) and every view in views { not view.objects_to(position, 0) })
  claim every view in views {
    image = cameras.image_of(position, view.projection)
    view.objects_to(position, 0) == is_on_background(image, view.mask)
  }
}

internal proof fn some_cube_holds(position: Position, hull: Hull, cubes: [Cube]) {
  require hull.are_the_cubes(cubes), hull.grid.box.holds(position)
  require hull.state_of(position) is not :excluded

  claim any cube in cubes {
    cube.bounds.holds(position) and cube.state == hull.state_of(position)
  }

  (point, state) = (hull.grid.box.point_of(position), hull.state_of(position))
  octree.the_owner_has_it(hull.tree, root, hull.depth, point)
  octree.the_leaves_have_it(hull.tree, root, point, state)
  if hull.leaves().find_where(leaf => leaf.state == state and leaf.cell.holds(point)) is some(i) {
    prove cubes[i].bounds.holds(position)
  }
}

internal proof fn certain_cubes_stay(
  hull: Hull,
  cubes: [Cube],
  views: [View],
  allowance: Allowance,
  box: Bounds,
) {
  require hull.is_true_to(views, allowance, box), hull.are_the_cubes(cubes)

  claim every i, cube in cubes {
    if cube.state is :certain { cube.stays(views, allowance, box) }
  } by {
    cell = hull.leaves()[i].cell
    prove every position: Position {
      if cell.holds(box.point_of(position)) { stays(position, views, allowance, box) }
    } by {
      octree.the_leaves_have_it(hull.tree, root, box.point_of(position), :certain)
    }
  }
}

internal proof fn a_certain_point_stays(
  position: Position,
  hull: Hull,
  views: [View],
  allowance: Allowance,
  box: Bounds,
) {
  require hull.is_true_to(views, allowance, box), box.holds(position)

  claim if hull.state_of(position) is :certain { stays(position, views, allowance, box) }

  octree.the_owner_has_it(hull.tree, root, hull.depth, box.point_of(position))
}

// Each item that passes in `few` has a place of its own in `many`, where it passes too.
proof fn more_places_count_more(few: [Bool], many: [Bool], places: [Int]) {
  require places.size == few.size, are_distinct(places)
  require every i, place in places {
    0 <= place < many.size and (if few[i] { many[place] })
  }

  decreases few.size

  claim few.count(passes => passes) <= many.count(passes => passes)

  if few.size > 0 {
    last = few.size - 1
    more_places_count_more(few[..last], many.with_item_at(places[last], false), places[..last])
  }
}

proof fn a_wider_margin_has_more(
  mask: Mask,
  narrow: Sight,
  by_few: Int,
  wide: Sight,
  by_more: Int,
) {
  require 0 <= by_few <= by_more, narrow.camera == wide.camera
  require narrow.mask.is_grown_from(mask, by_few), wide.mask.is_grown_from(mask, by_more)

  claim octree.is_within(narrow, wide)
}

proof fn more_sights_reject_more(
  few: [Sight],
  many: [Sight],
  places: [Int],
  depth: Int,
  path: Int,
) {
  require places.size == few.size
  require every i, place in places {
    0 <= place < many.size and octree.is_within(many[place], few[i])
  }

  spec by_few = octree.rejections(few, root, depth, path)
  spec by_many = octree.rejections(many, root, depth, path)
  claim if by_many == 0 or are_distinct(places) { by_few <= by_many }

  prove every i, place in places {
    if octree.rejects(few[i], root, depth, path) { octree.rejects(many[place], root, depth, path) }
  } by {
    octree.a_smaller_mask_rejects_more(few[i], many[place], root, depth, path)
  }

  if are_distinct(places) {
    more_places_count_more(
      few.map(sight => octree.rejects(sight, root, depth, path)),
      many.map(sight => octree.rejects(sight, root, depth, path)),
      places,
    )
  }
}

// Says whether all that remains of this carving remains of another, which may have a level less.
internal spec fn Hull.is_part_of(self, other: Hull) -> Bool {
  identical(@grid.box, other.grid.box)
    and 0 <= @depth - other.depth <= 1
    and @tree.is_part_of(other.tree, @depth)
}

internal proof fn a_stricter_carving_leaves_less(
  few: [View],
  kind: Allowance,
  many: [View],
  strict: Allowance,
  places: [Int],
  box: Bounds,
  depth: Int,
) {
  require kind.suits(few.size), strict.suits(many.size), strict.forgiven <= kind.forgiven
  require places.size == few.size, strict.forgiven == 0 or are_distinct(places)
  require every i, place in places {
    0 <= place < many.size
      and identical(many[place], few[i])
      and strict.margin(place) <= kind.margin(i)
  }

  claim if Hull.new(few, box, depth, kind) returns before
      and Hull.new(many, box, depth, strict) returns after {
    after.is_part_of(before)
  }

  if Hull.new(few, box, depth, kind) returns before
      and Hull.new(many, box, depth, strict) returns after {
    grid = before.grid
    prove identical(after.grid, grid)
    if sights_of(few, lenses_of(few, grid), kind) returns of_few
        and sights_of(many, lenses_of(many, grid), strict) returns of_many {
      prove every i, place in places { octree.is_within(of_many[place], of_few[i]) } by {
        a_wider_margin_has_more(
          few[i].mask,
          of_many[place],
          strict.margin(place),
          of_few[i],
          kind.margin(i),
        )
      }

      prove every route: octree.Route {
        if octree.rejections(of_many, root, depth, route.path) <= strict.forgiven {
          octree.rejections(of_few, root, depth, route.path) <= kind.forgiven
        }
      } by {
        more_sights_reject_more(of_few, of_many, places, depth, route.path)
      }

      octree.stricter_sights_leave_less(
        before.tree, after.tree, of_few, kind.forgiven, of_many, strict.forgiven, grid.extent, root,
        depth,
      )
    }
  }
}

internal proof fn another_level_leaves_less(
  views: [View],
  box: Bounds,
  depth: Level,
  allowance: Allowance,
) {
  require allowance.suits(views.size)

  claim if Hull.new(views, box, depth, allowance) returns before
      and Hull.new(views, box, depth + 1, allowance) returns after {
    after.is_part_of(before)
  }

  if Hull.new(views, box, depth, allowance) returns before
      and Hull.new(views, box, depth + 1, allowance) returns after {
    grid = before.grid
    octree.another_level_leaves_less(
      before.tree,
      after.tree,
      sights_of(views, lenses_of(views, grid), allowance),
      allowance.forgiven,
      grid.extent,
      root,
      depth,
    )
  }
}

proof fn certain_cubes_are_inside(
  node: Node,
  cell: Cell,
  levels: Int,
  views: [View],
  allowance: Allowance,
  box: Bounds,
) {
  require 0 <= levels <= max_depth - cell.level, node.fits(levels)
  require every position: Position {
    if node.has(cell, box.point_of(position), :certain) { stays(position, views, allowance, box) }
  }

  decreases levels

  claim node.tally(:certain, levels) <= count_inside(views, allowance, box, cell, levels)

  if levels > 0 {
    octree.the_parts_add_up(node, :certain, levels)
    prove every octant in 0..8 {
      node.part(octant).tally(:certain, levels - 1)
        <= count_inside(views, allowance, box, cell.child(octant), levels - 1)
    } by {
      prove every position: Position {
        if node.part(octant).has(cell.child(octant), box.point_of(position), :certain) {
          stays(position, views, allowance, box)
        }
      } by {
        cells.children_fill_the_cube(cell, box.point_of(position))
      }

      certain_cubes_are_inside(
        node.part(octant),
        cell.child(octant),
        levels - 1,
        views,
        allowance,
        box,
      )
    }
  }
}

proof fn remaining_cubes_cover(
  node: Node,
  cell: Cell,
  levels: Int,
  views: [View],
  allowance: Allowance,
  box: Bounds,
) {
  require 0 <= levels <= max_depth - cell.level, node.fits(levels)
  require every position: Position {
    if cell.owns(box.point_of(position)) and stays(position, views, allowance, box) {
      node.state_of(cell, box.point_of(position)) is not :excluded
    }
  }

  decreases levels

  claim node.remaining(levels) >= count_to_cover(views, allowance, box, cell, levels)

  if levels > 0 {
    octree.the_parts_add_up(node, :certain, levels)
    octree.the_parts_add_up(node, :undecided, levels)
    prove every octant in 0..8 {
      node.part(octant).remaining(levels - 1)
        >= count_to_cover(views, allowance, box, cell.child(octant), levels - 1)
    } by {
      child = cell.child(octant)
      prove every position: Position {
        if child.owns(box.point_of(position)) and stays(position, views, allowance, box) {
          node.part(octant).state_of(child, box.point_of(position)) is not :excluded
        }
      } by {
        cells.only_one_child_owns(cell, octant, box.point_of(position))
      }

      remaining_cubes_cover(node.part(octant), child, levels - 1, views, allowance, box)
    }
  }
}

internal proof fn the_cubes_add_up(hull: Hull, cubes: [Cube]) {
  require hull.are_the_cubes(cubes)

  claim count_in(cubes, :certain, hull.depth) == hull.lower_count
  claim count_in(cubes, :undecided, hull.depth) == hull.upper_count - hull.lower_count
  claim every cube in cubes {
    cube.state is :certain and cube.level <= hull.depth
      or cube.state is :undecided and cube.level == hull.depth
  }

  octree.the_leaves_add_up(hull.tree, root, :certain, hull.depth)
  octree.the_leaves_add_up(hull.tree, root, :undecided, hull.depth)
}

proof fn the_true_image_misses(hull: Hull, pixels: Mask, projection: Projection, lens: Lens) {
  require lens.is_for(projection, hull.grid.box), lens.camera.stands_for(projection, hull.grid.box)

  claim if every point: Point {
    if hull.tree.keeps(root, point) { not unexplained.may_fall_on(pixels, lens, point) }
  } {
    hull.misses(pixels, projection)
  } by {
    prove every position: Position {
      if hull.tree.keeps(root, hull.grid.box.point_of(position)) {
        not cameras.image_of(position, projection).is_on(pixels)
      }
    } by {
      point = hull.grid.box.point_of(position)

      // What's kept is in a leaf of either state.
      octree.a_leaf_is_in_its_cube(hull.tree, root, point, :certain)
      octree.a_leaf_is_in_its_cube(hull.tree, root, point, :undecided)
    }
  }
}

internal proof fn each_cube_misses(
  hull: Hull,
  cubes: [Cube],
  pixels: Mask,
  projection: Projection,
) {
  require hull.are_the_cubes(cubes), hull.misses(pixels, projection)

  spec box = hull.grid.box
  claim every i, cube in cubes { cube.misses(pixels, projection, box) } by {
    leaf = hull.leaves()[i]
    prove every position: Position {
      if leaf.cell.holds(box.point_of(position)) {
        not cameras.image_of(position, projection).is_on(pixels)
      }
    } by {
      octree.the_leaves_have_it(hull.tree, root, box.point_of(position), leaf.state)
    }
  }
}

internal proof fn what_stays_misses(
  hull: Hull,
  views: [View],
  allowance: Allowance,
  box: Bounds,
  pixels: Mask,
  projection: Projection,
) {
  require hull.is_true_to(views, allowance, box), hull.misses(pixels, projection)

  claim every position: Position {
    if stays(position, views, allowance, box) {
      not cameras.image_of(position, projection).is_on(pixels)
    }
  } by {
    octree.the_owner_has_it(hull.tree, root, hull.depth, box.point_of(position))
  }
}

// The carving `after` has this many more levels than `before`.
internal proof fn a_part_has_less_volume(before: Hull, after: Hull, levels: Int) {
  require after.is_part_of(before), after.depth == before.depth + levels

  claim after.upper_count <= before.upper_count * octree.cubes_in(levels)
  claim after.has_no_more_volume_than(before)

  octree.a_part_has_fewer_cubes(before.tree, after.tree, before.depth, levels)
  prove after.upper_count <= before.upper_count * octree.cubes_in(levels)
  (cubed, scale) = (before.grid.box.cubed(), volume_scale(before.depth))
  big.exponents_add(2, -2 * floats.tick + 3 * before.depth, 3 * levels)
  if after.upper_volume() returns less and before.upper_volume() returns more {
    floats.rounding_up_keeps_the_order(
      less,
      after.upper_count * cubed,
      more,
      before.upper_count * cubed,
      scale,
      octree.cubes_in(levels),
    )
  }
}

internal proof fn nothing_is_outside_the_box(
  layer: Layer,
  hull: Hull,
  axis: Axis,
  cuts: [F64],
  i: Int,
) {
  spec box = hull.grid.box

  require layers.are_rising(cuts), layers.is_outside(box, axis, cuts, i)
  require layer.has_volumes_of(slabs.of_layer(box, Int(axis), cuts, i), hull.tree, hull.depth)

  claim layer.lower_volume == 0.0 and layer.upper_volume == 0.0
  claim layers.count_in_layer(hull.tree, root, hull.depth, :certain, box, axis, cuts, i) == 0
  claim layers.count_in_layer(hull.tree, root, hull.depth, :undecided, box, axis, cuts, i) == 0

  layers.nothing_is_outside_the_box(hull.tree, root, hull.depth, :certain, box, axis, cuts, i)
  layers.nothing_is_outside_the_box(hull.tree, root, hull.depth, :undecided, box, axis, cuts, i)
  layers.no_volume_is_outside_the_box(layer, hull.tree, box, hull.depth, axis, cuts, i)
}

proof fn a_cube_that_stays_is_in_the_box(
  cell: Cell,
  views: [View],
  allowance: Allowance,
  box: Bounds,
  axis: Axis,
) {
  require box.has_volume(), box.longest_side() > 0, all_stay(cell, views, allowance, box)

  claim slabs.is_below_the_top(cell, box, Int(axis))

  corner = Position {
    x: floats.ticks(box.low.x) * cells.span + box.longest_side() * (cell.x + cell.side()),
    y: floats.ticks(box.low.y) * cells.span + box.longest_side() * (cell.y + cell.side()),
    z: floats.ticks(box.low.z) * cells.span + box.longest_side() * (cell.z + cell.side()),
    scale: cells.span,
  }

  prove box.holds(corner)
}

proof fn certain_parts_are_inside(
  given: Slab,
  between: Slab,
  node: Node,
  cell: Cell,
  levels: Int,
  views: [View],
  allowance: Allowance,
  box: Bounds,
) {
  require 0 <= levels <= max_depth - cell.level, node.fits(levels)
  require every position: Position {
    if node.has(cell, box.point_of(position), :certain) { stays(position, views, allowance, box) }
  }

  require every cube: Cell {
    if all_stay(cube, views, allowance, box) { given.share_of(cube) <= between.share_of(cube) }
  }

  decreases levels

  claim given.share_in(node, cell, levels, :certain)
    <= share_inside(between, views, allowance, box, cell, levels)

  if levels > 0 {
    prove every octant in 0..8 {
      given.share_in(node.part(octant), cell.child(octant), levels - 1, :certain)
        <= share_inside(between, views, allowance, box, cell.child(octant), levels - 1)
    } by {
      prove every position: Position {
        if node.part(octant).has(cell.child(octant), box.point_of(position), :certain) {
          stays(position, views, allowance, box)
        }
      } by {
        cells.children_fill_the_cube(cell, box.point_of(position))
      }

      certain_parts_are_inside(
        given,
        between,
        node.part(octant),
        cell.child(octant),
        levels - 1,
        views,
        allowance,
        box,
      )
    }
  }
}

proof fn remaining_parts_cover(
  given: Slab,
  between: Slab,
  node: Node,
  cell: Cell,
  levels: Int,
  views: [View],
  allowance: Allowance,
  box: Bounds,
) {
  require 0 <= levels <= max_depth - cell.level, node.fits(levels)
  require every position: Position {
    if cell.owns(box.point_of(position)) and stays(position, views, allowance, box) {
      node.state_of(cell, box.point_of(position)) is not :excluded
    }
  }

  require every cube: Cell { between.share_of(cube) <= given.share_of(cube) }
  decreases levels

  claim given.remaining_in(node, cell, levels)
    >= share_to_cover(between, views, allowance, box, cell, levels)

  if levels > 0 {
    slabs.the_parts_remain(given, node, cell, levels)
    prove every octant in 0..8 {
      given.remaining_in(node.part(octant), cell.child(octant), levels - 1)
        >= share_to_cover(between, views, allowance, box, cell.child(octant), levels - 1)
    } by {
      child = cell.child(octant)
      prove every position: Position {
        if child.owns(box.point_of(position)) and stays(position, views, allowance, box) {
          node.part(octant).state_of(child, box.point_of(position)) is not :excluded
        }
      } by {
        cells.only_one_child_owns(cell, octant, box.point_of(position))
      }

      remaining_parts_cover(
        given,
        between,
        node.part(octant),
        child,
        levels - 1,
        views,
        allowance,
        box,
      )
    }
  }
}

internal proof fn a_layer_brackets_the_carved_volume(
  layer: Layer,
  hull: Hull,
  views: [View],
  allowance: Allowance,
  box: Bounds,
  axis: Axis,
  cuts: [F64],
  i: Int,
) {
  spec given = slabs.of_layer(box, Int(axis), cuts, i)
  spec slab = slabs.between_cuts(box, Int(axis), cuts, i)
  spec inside = share_inside(slab, views, allowance, box, root, hull.depth)
  spec cover = share_to_cover(slab, views, allowance, box, root, hull.depth)

  require hull.is_true_to(views, allowance, box), layers.are_rising(cuts)
  require layer.has_volumes_of(given, hull.tree, hull.depth)

  claim floats.is_at_most(
    layer.lower_volume,
    inside * slab.step * slab.step,
    volume_scale(max_depth),
  )
  claim floats.is_at_least(
    layer.upper_volume,
    cover * slab.step * slab.step,
    volume_scale(max_depth),
  )

  prove every cube: Cell {
    slab.share_of(cube) <= given.share_of(cube)
      and (if all_stay(cube, views, allowance, box) { given.share_of(cube) <= slab.share_of(cube) })
  } by {
    slabs.a_layer_has_what_is_between_its_cuts(box, Int(axis), cuts, i, cube)
    if all_stay(cube, views, allowance, box) {
      a_cube_that_stays_is_in_the_box(cube, views, allowance, box, axis)
    }
  }

  certain_parts_are_inside(given, slab, hull.tree, root, hull.depth, views, allowance, box)
  remaining_parts_cover(given, slab, hull.tree, root, hull.depth, views, allowance, box)
}

internal proof fn a_part_has_less_in_each_layer(
  before: Hull,
  after: Hull,
  axis: Axis,
  cuts: [F64],
) {
  require after.is_part_of(before)

  claim after.has_no_more_in_any_layer_than(before, axis, cuts)

  if after.layers(axis, cuts) returns less and before.layers(axis, cuts) returns more {
    prove every i, layer in less { layer.upper_volume <= more[i].upper_volume } by {
      slab = slabs.of_layer(before.grid.box, Int(axis), cuts, i)
      slabs.a_part_has_a_smaller_share(
        slab,
        before.tree,
        after.tree,
        root,
        before.depth,
        after.depth - before.depth,
      )
      area = slab.step * slab.step
      floats.rounding_up_keeps_the_order(
        layer.upper_volume,
        slab.remaining_in(after.tree, root, after.depth) * area,
        more[i].upper_volume,
        slab.remaining_in(before.tree, root, before.depth) * area,
        volume_scale(max_depth),
        1,
      )
    }
  }
}
