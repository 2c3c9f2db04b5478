// The rules of NOTES.md, as claims about the calls that a user makes. A Position is any point with
// rational coordinates, and `stays` says whether it's in the carved volume. That and most of the
// other terms are in specs/hulls.stet.

import vectors { Vec3 }
import ./cameras { image_of }
import ./cells { Level, max_depth, root }
import ./floats { is_at_least, is_at_most }
import ./grids { Grid, Position, is_finite, position_of, volume_scale }
import ./hulls { count_in, count_inside, count_to_cover, share_inside, share_to_cover, stays }
import ./lenses { Lens }
import ./silhouettes { Allowance, Axis, Bounds, Hull, View, carve, carve_flawed }
import ./slabs
import ./unexplained

// So the rules below hold for `carve` too. There, a point stays unless a picture shows it, in front
// of its camera and in its frame, on background.
pub proof fn carve_allows_for_nothing(views: [View], box: Bounds, depth: Int) {
  claim if carve(views, box, depth) returns hull {
    carve_flawed(views, box, depth, Allowance {}) returns same and identical(hull, same)
  }

  claim every position: Position {
    stays(position, views, Allowance {}, box)
      == (box.holds(position) and every view in views {
        image = image_of(position, view.projection)
        image.is_on(view.mask) or not image.is_in_frame(view.mask.width, view.mask.height)
      })
  } by {
    hulls.nothing_allowed_means_no_objection(position, views, box)
  }
}

// Rule 1.
pub proof fn a_point_that_stays_is_in_a_cube(
  views: [View],
  box: Bounds,
  depth: Int,
  allowance: Allowance,
) {
  claim if carve_flawed(views, box, depth, allowance) returns hull and hull.cubes() returns cubes {
    every position: Position {
      if stays(position, views, allowance, box) {
        any cube in cubes { cube.bounds.holds(position) }
      }
    }
  }

  if carve_flawed(views, box, depth, allowance) returns hull and hull.cubes() returns cubes {
    prove every position: Position {
      if stays(position, views, allowance, box) {
        any cube in cubes { cube.bounds.holds(position) }
      }
    } by {
      hulls.some_cube_holds(position, hull, cubes)
    }
  }
}

// Rules 1 and 2.
pub proof fn a_points_state_is_right(
  views: [View],
  box: Bounds,
  depth: Int,
  allowance: Allowance,
  point: Vec3<F64>,
) {
  claim if carve_flawed(views, box, depth, allowance) returns hull
      and hull.state_at(point) returns state {
    if is_finite(point) and stays(position_of(point), views, allowance, box) {
      state is not :excluded
    } else {
      state is not :certain
    }
  }

  if carve_flawed(views, box, depth, allowance) returns hull and box.holds(position_of(point)) {
    hulls.a_certain_point_stays(position_of(point), hull, views, allowance, box)
  }
}

// Rule 4. The new views can go anywhere in the list, and the old ones can be in another order.
pub proof fn more_views_never_raise_the_upper_bound(
  few: [View],
  many: [View],
  box: Bounds,
  depth: Int,
) {
  require every view in few {
    any other in many { identical(view, other) }
  }

  claim if carve(few, box, depth) returns before and carve(many, box, depth) returns after {
    after.upper_count <= before.upper_count
  }

  claim if carve(few, box, depth) returns before and carve(many, box, depth) returns after {
    after.has_no_more_volume_than(before)
  }

  places = few.map(view => many.find_where(other => identical(view, other)) else 0)
  hulls.a_stricter_carving_leaves_less(few, Allowance {}, many, Allowance {}, places, box, depth)
  if carve(few, box, depth) returns before and carve(many, box, depth) returns after {
    hulls.a_part_has_less_volume(before, after, 0)
  }
}

// Rule 4, for adding views, forgiving less and narrowing margins, alone or together. Each of the
// few views has a place of its own among the many, so one that's given twice is there twice.
pub proof fn a_stricter_carving_never_raises_the_upper_bound(
  few: [View],
  kind: Allowance,
  many: [View],
  strict: Allowance,
  places: [Int],
  box: Bounds,
  depth: Int,
) {
  require strict.forgiven <= kind.forgiven, places.size == few.size, hulls.are_distinct(places)
  require every i, place in places {
    0 <= place < many.size
      and identical(many[place], few[i])
      and strict.margin(place) <= kind.margin(i)
  }

  claim if carve_flawed(few, box, depth, kind) returns before
      and carve_flawed(many, box, depth, strict) returns after {
    after.upper_count <= before.upper_count and after.has_no_more_volume_than(before)
  }

  if carve_flawed(few, box, depth, kind) returns before
      and carve_flawed(many, box, depth, strict) returns after {
    hulls.a_stricter_carving_leaves_less(few, kind, many, strict, places, box, depth)
    hulls.a_part_has_less_volume(before, after, 0)
  }
}

// Rule 4. Eight of the finer carving's smallest cubes make one of the coarser's.
pub proof fn another_level_never_raises_the_upper_bound(
  views: [View],
  box: Bounds,
  depth: Level,
  allowance: Allowance,
) {
  claim if carve_flawed(views, box, depth, allowance) returns before
      and carve_flawed(views, box, depth + 1, allowance) returns after {
    after.upper_count <= 8 * before.upper_count
  }

  claim if carve_flawed(views, box, depth, allowance) returns before
      and carve_flawed(views, box, depth + 1, allowance) returns after {
    after.has_no_more_volume_than(before)
  }

  if carve_flawed(views, box, depth, allowance) returns before
      and carve_flawed(views, box, depth + 1, allowance) returns after {
    hulls.another_level_leaves_less(views, box, depth, allowance)
    hulls.a_part_has_less_volume(before, after, 1)
  }
}

// Rule 2.
pub proof fn all_of_a_certain_cube_stays(
  views: [View],
  box: Bounds,
  depth: Int,
  allowance: Allowance,
) {
  claim if carve_flawed(views, box, depth, allowance) returns hull and hull.cubes() returns cubes {
    every cube in cubes {
      if cube.state is :certain { cube.stays(views, allowance, box) }
    }
  }

  if carve_flawed(views, box, depth, allowance) returns hull and hull.cubes() returns cubes {
    hulls.certain_cubes_stay(hull, cubes, views, allowance, box)
  }
}

// Rule 3. The carved volume holds the smallest cubes that are wholly inside it, and is held by
// those that it takes to cover it.
pub proof fn the_bounds_bracket_the_carved_volume(
  views: [View],
  box: Bounds,
  depth: Int,
  allowance: Allowance,
) {
  spec inside = count_inside(views, allowance, box, root, depth)
  spec cover = count_to_cover(views, allowance, box, root, depth)
  claim if carve_flawed(views, box, depth, allowance) returns hull {
    hull.lower_count <= inside and hull.upper_count >= cover
  }

  claim if carve_flawed(views, box, depth, allowance) returns hull
      and hull.lower_volume() returns lower {
    is_at_most(lower, inside * box.cubed(), volume_scale(depth))
  }

  claim if carve_flawed(views, box, depth, allowance) returns hull
      and hull.upper_volume() returns upper {
    is_at_least(upper, cover * box.cubed(), volume_scale(depth))
  }
}

pub proof fn the_cubes_add_up_to_the_counts(
  views: [View],
  box: Bounds,
  depth: Int,
  allowance: Allowance,
) {
  claim if carve_flawed(views, box, depth, allowance) returns hull and hull.cubes() returns cubes {
    count_in(cubes, :certain, depth) == hull.lower_count
      and count_in(cubes, :undecided, depth) == hull.upper_count - hull.lower_count
      and every cube in cubes {
        cube.state is :certain and cube.level <= depth
          or cube.state is :undecided and cube.level == depth
      }
  }

  if carve_flawed(views, box, depth, allowance) returns hull and hull.cubes() returns cubes {
    hulls.the_cubes_add_up(hull, cubes)
  }
}

// The first half of rule 6.
pub proof fn unexplained_pixels_are_in_the_silhouette(
  views: [View],
  box: Bounds,
  depth: Int,
  allowance: Allowance,
) {
  claim if carve_flawed(views, box, depth, allowance) returns hull {
    hull.unexplained.size == views.size
      and every i, view in views { unexplained.is_part_of(hull.unexplained[i], view.mask) }
  }
}

// The second half of rule 6, supposing that the shadow of a single cube is drawn correctly.
pub proof fn nothing_falls_on_an_unexplained_pixel(
  views: [View],
  box: Bounds,
  depth: Int,
  allowance: Allowance,
  i: Size,
) {
  require i < views.size

  spec view = views[i]
  spec has_sound_shadows = Grid.over(box) is some(grid)
    and Lens.new(view.projection, grid).is_sound(view.mask.width, view.mask.height)

  claim if carve_flawed(views, box, depth, allowance) returns hull
      and has_sound_shadows
      and hull.cubes() returns cubes {
    every cube in cubes { cube.misses(hull.unexplained[i], view.projection, box) }
  }

  // So an object that's in the box and agrees with every view is never reported.
  claim if carve_flawed(views, box, depth, allowance) returns hull and has_sound_shadows {
    every position: Position {
      if stays(position, views, allowance, box) {
        not image_of(position, view.projection).is_on(hull.unexplained[i])
      }
    }
  }

  if carve_flawed(views, box, depth, allowance) returns hull and has_sound_shadows {
    pixels = hull.unexplained[i]
    hulls.what_stays_misses(hull, views, allowance, box, pixels, view.projection)
    if hull.cubes() returns cubes { hulls.each_cube_misses(hull, cubes, pixels, view.projection) }
  }
}

// Rule 7.
pub proof fn overruled_pixels_are_objections(
  views: [View],
  box: Bounds,
  depth: Int,
  allowance: Allowance,
) {
  claim if carve_flawed(views, box, depth, allowance) returns hull {
    hull.overruled.size == views.size and every i, view in views {
      view.may_have_overruled(hull.overruled[i], allowance.margin(i), allowance.forgiven)
    }
  }
}

// Rule 5. No count is negative, so one layer can't make up for another that has too many.
pub proof fn the_layers_add_up_to_the_counts(hull: Hull, axis: Axis, cuts: [F64]) {
  claim if hull.layers(axis, cuts) returns layers {
    layers.sum(layer => layer.certain_count) == hull.lower_count
      and layers.sum(layer => layer.undecided_count) == hull.upper_count - hull.lower_count
      and every layer in layers { layer.certain_count >= 0 and layer.undecided_count >= 0 }
  }
}

// That includes a layer that only touches the box, and one that a cube sticks out into.
pub proof fn a_layer_outside_the_box_is_empty(
  views: [View],
  box: Bounds,
  depth: Int,
  allowance: Allowance,
  axis: Axis,
  cuts: [F64],
  i: Size,
) {
  require i < cuts.size and cuts[i] <= box.low.component(Int(axis))
    or 0 < i <= cuts.size and cuts[i - 1] >= box.high.component(Int(axis))

  claim if carve_flawed(views, box, depth, allowance) returns hull
      and hull.layers(axis, cuts) returns layers {
    layers[i].certain_count == 0
      and layers[i].undecided_count == 0
      and layers[i].lower_volume == 0.0
      and layers[i].upper_volume == 0.0
  }

  if carve_flawed(views, box, depth, allowance) returns hull
      and hull.layers(axis, cuts) returns layers {
    hulls.nothing_is_outside_the_box(layers[i], hull, axis, cuts, i)
  }
}

// Rule 3. Between two cuts, the carved volume holds the parts of the smallest cubes that are
// wholly inside it, and is held by the parts of those that it takes to cover it.
pub proof fn a_layers_volumes_bracket_the_carved_volume(
  views: [View],
  box: Bounds,
  depth: Int,
  allowance: Allowance,
  axis: Axis,
  cuts: [F64],
  i: Size,
) {
  require i <= cuts.size

  spec slab = slabs.between_cuts(box, Int(axis), cuts, i)
  spec inside = share_inside(slab, views, allowance, box, root, depth)
  spec cover = share_to_cover(slab, views, allowance, box, root, depth)
  claim if carve_flawed(views, box, depth, allowance) returns hull
      and hull.layers(axis, cuts) returns layers {
    is_at_most(layers[i].lower_volume, inside * slab.step * slab.step, volume_scale(max_depth))
      and is_at_least(
        layers[i].upper_volume,
        cover * slab.step * slab.step,
        volume_scale(max_depth),
      )
  }

  if carve_flawed(views, box, depth, allowance) returns hull
      and hull.layers(axis, cuts) returns layers {
    hulls.a_layer_brackets_the_carved_volume(layers[i], hull, views, allowance, box, axis, cuts, i)
  }
}

// Rule 4, for layers. Here too, the new views can go anywhere in the list.
pub proof fn more_views_never_raise_a_layer(
  few: [View],
  many: [View],
  box: Bounds,
  depth: Int,
  axis: Axis,
  cuts: [F64],
) {
  require every view in few {
    any other in many { identical(view, other) }
  }

  claim if carve(few, box, depth) returns before and carve(many, box, depth) returns after {
    after.has_no_more_in_any_layer_than(before, axis, cuts)
  }

  places = few.map(view => many.find_where(other => identical(view, other)) else 0)
  hulls.a_stricter_carving_leaves_less(few, Allowance {}, many, Allowance {}, places, box, depth)
  if carve(few, box, depth) returns before and carve(many, box, depth) returns after {
    hulls.a_part_has_less_in_each_layer(before, after, axis, cuts)
  }
}

// Rule 4, for layers, on adding views, forgiving less and narrowing margins, alone or together.
pub proof fn a_stricter_carving_never_raises_a_layer(
  few: [View],
  kind: Allowance,
  many: [View],
  strict: Allowance,
  places: [Int],
  box: Bounds,
  depth: Int,
  axis: Axis,
  cuts: [F64],
) {
  require strict.forgiven <= kind.forgiven, places.size == few.size, hulls.are_distinct(places)
  require every i, place in places {
    0 <= place < many.size
      and identical(many[place], few[i])
      and strict.margin(place) <= kind.margin(i)
  }

  claim if carve_flawed(few, box, depth, kind) returns before
      and carve_flawed(many, box, depth, strict) returns after {
    after.has_no_more_in_any_layer_than(before, axis, cuts)
  }

  if carve_flawed(few, box, depth, kind) returns before
      and carve_flawed(many, box, depth, strict) returns after {
    hulls.a_stricter_carving_leaves_less(few, kind, many, strict, places, box, depth)
    hulls.a_part_has_less_in_each_layer(before, after, axis, cuts)
  }
}

// Rule 4, for layers.
pub proof fn another_level_never_raises_a_layer(
  views: [View],
  box: Bounds,
  depth: Level,
  allowance: Allowance,
  axis: Axis,
  cuts: [F64],
) {
  claim if carve_flawed(views, box, depth, allowance) returns before
      and carve_flawed(views, box, depth + 1, allowance) returns after {
    after.has_no_more_in_any_layer_than(before, axis, cuts)
  }

  if carve_flawed(views, box, depth, allowance) returns before
      and carve_flawed(views, box, depth + 1, allowance) returns after {
    hulls.another_level_leaves_less(views, box, depth, allowance)
    hulls.a_part_has_less_in_each_layer(before, after, axis, cuts)
  }
}
