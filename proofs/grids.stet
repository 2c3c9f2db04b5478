part of grids

// A step is `span` times finer than the numbers that it's compared with.
internal proof fn in_steps(x: Exact, unit: Int) {
  require x.is_whole_in(unit)

  claim x.equals(x.count(unit) * span, unit - max_depth)

  exact.in_a_finer_unit(x, unit, unit - max_depth)
}

// Says whether the box's end on this axis is between these two grid coordinates.
spec fn ends_between(inner: Int, outer: Int, box: Bounds, axis: AxisIndex) -> Bool {
  inner * box.longest_side()
    <= (ticks(box.high.component(axis)) - ticks(box.low.component(axis))) * span
    <= outer * box.longest_side()
}

proof fn along_an_axis(
  inner: Int,
  outer: Int,
  box: Bounds,
  axis: AxisIndex,
  count: Int,
  scale: Int,
) {
  require box.longest_side() > 0, scale > 0, ends_between(inner, outer, box, axis)

  spec offset = (count - ticks(box.low.component(axis)) * scale) * span
  spec high = ticks(box.high.component(axis)) * scale
  claim if count <= high { offset <= outer * (box.longest_side() * scale) }
  claim if offset <= inner * (box.longest_side() * scale) { count <= high }
}

proof fn the_ends_bracket_the_box(extent: Extent, box: Bounds) {
  require box.has_volume(), box.longest_side() > 0
  require ends_between(extent.inner.x, extent.outer.x, box, 0)
  require ends_between(extent.inner.y, extent.outer.y, box, 1)
  require ends_between(extent.inner.z, extent.outer.z, box, 2)

  claim brackets(extent, box)

  prove every position: Position {
    point = box.point_of(position)
    (if box.holds(position) { root.holds(point) and extent.outer.bounds(point) })
      and (if root.holds(point) and extent.inner.bounds(point) { box.holds(position) })
  } by {
    if position.scale > 0 {
      along_an_axis(extent.inner.x, extent.outer.x, box, 0, position.x, position.scale)
      along_an_axis(extent.inner.y, extent.outer.y, box, 1, position.y, position.scale)
      along_an_axis(extent.inner.z, extent.outer.z, box, 2, position.z, position.scale)
    }
  }
}

proof fn compares_as_ticks(low: F64, x: F64, high: F64) {
  require low.is_finite(), high.is_finite()

  claim (low <= x <= high) == (x.is_finite() and is_between(low, high, ticks(x), 1))

  floats.ticks_keep_the_order(x, low)
  floats.ticks_keep_the_order(high, x)
}

proof fn between_the_faces(
  below: F64,
  above: F64,
  box: Bounds,
  axis: AxisIndex,
  low: Int,
  side: Int,
  count: Int,
  scale: Int,
) {
  require box.longest_side() > 0, scale > 0, are_faces(below, above, box, axis, low, side)
  require low * (box.longest_side() * scale)
    <= (count - ticks(box.low.component(axis)) * scale) * span
    <= (low + side) * (box.longest_side() * scale)

  claim is_between(below, above, count, scale)
}

proof fn outer_faces_enclose_the_cube(bounds: Bounds, cell: Cell, box: Bounds) {
  require box.longest_side() > 0, bounds.are_of(cell, box)

  claim every position: Position {
    if cell.holds(box.point_of(position)) { bounds.holds(position) }
  } by {
    (low, high, side) = (bounds.low, bounds.high, cell.side())
    between_the_faces(low.x, high.x, box, 0, cell.x, side, position.x, position.scale)
    between_the_faces(low.y, high.y, box, 1, cell.y, side, position.y, position.scale)
    between_the_faces(low.z, high.z, box, 2, cell.z, side, position.z, position.scale)
  }
}

internal proof fn half_slices_find_the_middles(
  halves: Int,
  box: Bounds,
  cut: F64,
  axis: AxisIndex,
  level: Level,
) {
  spec offset = ticks(cut) - ticks(box.low.component(axis))

  require offset > 0, ticks(cut) < ticks(box.high.component(axis))
  require halves * box.longest_side()
    <= offset * two_to(level + 1)
    < (halves + 1) * box.longest_side()

  claim box.are_below((halves + 1) / 2, cut, axis, level)

  big.power_of_two_is_shift(level + 1)
  prove every slice in 0..1 << level {
    (2 * slice + 1 <= halves) == box.has_below(cut, axis, slice * side_at(level), side_at(level))
  } by {
    prove (2 * slice + 1 <= halves)
      == ((2 * slice + 1) * box.longest_side() <= offset * two_to(level + 1))
  }
}

internal proof fn a_higher_cut_has_more_below(
  box: Bounds,
  few: Int,
  low: F64,
  many: Int,
  high: F64,
  axis: AxisIndex,
  level: Level,
) {
  require low.is_finite(), high.is_finite(), low < high
  require box.are_below(few, low, axis, level), box.are_below(many, high, axis, level)

  claim few <= many

  floats.ticks_keep_the_order(low, high)
  if many < few {
    // Then a slice would be below the low cut, and yet not below the high one.
    prove box.has_below(low, axis, many * side_at(level), side_at(level))
  }
}

internal proof fn a_cut_outside_the_box(box: Bounds, cut: F64, axis: AxisIndex, cell: Cell) {
  require box.has_volume(), box.longest_side() > 0, cut.is_finite()

  spec is_below = box.has_below(cut, axis, cell.low(axis), cell.side())
  claim if cut <= box.low.component(axis) { not is_below }
  claim if cut >= box.high.component(axis) { is_below }

  (low, high) = (box.low.component(axis), box.high.component(axis))
  floats.ticks_keep_the_order(low, cut)
  floats.ticks_keep_the_order(cut, high)
}

internal proof fn the_ends_have_all_or_nothing(
  box: Bounds,
  cut: F64,
  axis: AxisIndex,
  level: Level,
) {
  require box.has_volume(), box.longest_side() > 0, cut.is_finite()

  claim if cut <= box.low.component(axis) { box.are_below(0, cut, axis, level) }
  claim if cut >= box.high.component(axis) { box.are_below(1 << level, cut, axis, level) }

  floats.ticks_keep_the_order(box.low.component(axis), cut)
  floats.ticks_keep_the_order(cut, box.high.component(axis))
}

internal proof fn a_cut_has_one_edge(
  box: Bounds,
  cut: F64,
  edge: Int,
  other: Int,
  axis: AxisIndex,
  level: Level,
) {
  require box.are_below(edge, cut, axis, level), box.are_below(other, cut, axis, level)

  claim edge == other

  // Otherwise the slice just above the lower edge would be on both sides of the cut.
  if edge != other {
    prove box.has_below(cut, axis, min(edge, other) * side_at(level), side_at(level))
  }
}
