// The terms in which the claims of hulls.stet and proved.stet are stated. First comes the carved
// volume, which only depends on what the caller gave, and then what a carving says about it.

part of hulls

// Says whether the picture shows a point, in front of its camera, on a pixel that has only
// background within the margin.
internal spec fn View.objects_to(self, position: Position, margin: Int) -> Bool {
  image = cameras.image_of(position, @projection)
  @mask.is_clear_around(image.column(), image.row(), margin)
}

// Says whether a point is in the carved volume. There's no grid or rounding in this.
internal spec fn stays(
  position: Position,
  views: [View],
  allowance: Allowance,
  box: Bounds,
) -> Bool {
  objections = range_list(0, views.size).count(i => is_objection(position, views, allowance, i))
  box.holds(position) and objections <= allowance.forgiven
}

spec fn is_objection(position: Position, views: [View], allowance: Allowance, i: Int) -> Bool {
  0 <= i < views.size and views[i].objects_to(position, allowance.margin(i))
}

spec fn all_stay(cell: Cell, views: [View], allowance: Allowance, box: Bounds) -> Bool {
  every position: Position {
    if cell.holds(box.point_of(position)) { stays(position, views, allowance, box) }
  }
}

spec fn some_stay(cell: Cell, views: [View], allowance: Allowance, box: Bounds) -> Bool {
  any position: Position {
    cell.owns(box.point_of(position)) and stays(position, views, allowance, box)
  }
}

// How many of a cube's smallest cubes are wholly in the carved volume.
internal spec fn count_inside(
  views: [View],
  allowance: Allowance,
  box: Bounds,
  cell: Cell,
  levels: Int,
) -> Int {
  decreases levels

  if levels <= 0 or cell.level == max_depth { return Int(all_stay(cell, views, allowance, box)) }
  range_list(0, 8)
    .sum(octant => count_inside(views, allowance, box, cell.child(octant), levels - 1))
}

// How many of a cube's smallest cubes it takes to cover the carved volume.
internal spec fn count_to_cover(
  views: [View],
  allowance: Allowance,
  box: Bounds,
  cell: Cell,
  levels: Int,
) -> Int {
  decreases levels

  if levels <= 0 or cell.level == max_depth { return Int(some_stay(cell, views, allowance, box)) }
  range_list(0, 8)
    .sum(octant => count_to_cover(views, allowance, box, cell.child(octant), levels - 1))
}

// What a slab has of the smallest cubes that are wholly in the carved volume.
internal spec fn share_inside(
  slab: Slab,
  views: [View],
  allowance: Allowance,
  box: Bounds,
  cell: Cell,
  levels: Int,
) -> Int {
  decreases levels

  if levels <= 0 or cell.level == max_depth {
    return if all_stay(cell, views, allowance, box) { slab.share_of(cell) } else { 0 }
  }

  range_list(0, 8)
    .sum(octant => share_inside(slab, views, allowance, box, cell.child(octant), levels - 1))
}

// What a slab has of the smallest cubes that it takes to cover the carved volume.
internal spec fn share_to_cover(
  slab: Slab,
  views: [View],
  allowance: Allowance,
  box: Bounds,
  cell: Cell,
  levels: Int,
) -> Int {
  decreases levels

  if levels <= 0 or cell.level == max_depth {
    return if some_stay(cell, views, allowance, box) { slab.share_of(cell) } else { 0 }
  }

  range_list(0, 8)
    .sum(octant => share_to_cover(slab, views, allowance, box, cell.child(octant), levels - 1))
}

// The state of the cube that owns a point of the box.
internal spec fn Hull.state_of(self, position: Position) -> State {
  @tree.state_of(root, @grid.box.point_of(position))
}

// Says whether every point that stays is kept, and every point that's certain stays.
internal spec fn Hull.is_true_to(self, views: [View], allowance: Allowance, box: Bounds) -> Bool {
  identical(@grid.box, box)
    and every position: Position { is_true_at(position, @tree, views, allowance, box) }
}

spec fn is_true_at(
  position: Position,
  tree: Node,
  views: [View],
  allowance: Allowance,
  box: Bounds,
) -> Bool {
  point = box.point_of(position)
  if stays(position, views, allowance, box) {
    tree.state_of(root, point) is not :excluded
  } else {
    not tree.has(root, point, :certain)
  }
}

// Says whether the tree has just the smallest cubes that these views leave.
spec fn Hull.is_left_by(self, views: [View], allowance: Allowance) -> Bool {
  allowance.suits(views.size)
    and lenses_of(views, @grid) returns _
    and sights_of(views, lenses_of(views, @grid), allowance) returns _
    and @tree.is_left_by(
      sights_of(views, lenses_of(views, @grid), allowance),
      allowance.forgiven,
      @grid.extent,
      root,
      @depth,
    )
}

spec fn Hull.brackets_the_volume_of(self, views: [View], allowance: Allowance) -> Bool {
  @lower_count <= count_inside(views, allowance, @grid.box, root, @depth)
    and @upper_count >= count_to_cover(views, allowance, @grid.box, root, @depth)
}

spec fn Hull.leaves(self) -> [Leaf] { @tree.leaves(root) }

internal spec fn Hull.are_the_cubes(self, cubes: [Cube]) -> Bool {
  cubes.size == @leaves().size and @are_first_cubes(cubes)
}

spec fn Hull.are_first_cubes(self, cubes: [Cube]) -> Bool {
  cubes.size <= @leaves().size and every i, cube in cubes {
    leaf = @leaves()[i]
    cube.state == leaf.state
      and cube.level == leaf.cell.level
      and cube.bounds.are_of(leaf.cell, @grid.box)
      and cube.bounds.encloses(leaf.cell, @grid.box)
  }
}

// Says whether this is a cube of the grid whose points all stay, with its faces rounded outward.
internal spec fn Cube.stays(self, views: [View], allowance: Allowance, box: Bounds) -> Bool {
  any cell: Cell {
    cell.level == @level and @bounds.are_of(cell, box) and all_stay(cell, views, allowance, box)
  }
}

// The smallest cubes that the cubes in this state are made of.
internal spec fn count_in(cubes: [Cube], state: State, depth: Int) -> Int {
  cubes.sum(cube => if cube.state == state { octree.cubes_in(depth - cube.level) } else { 0 })
}

// Says whether each view's unexplained pixels are in its silhouette and, if its lens is sound,
// whether every remaining cube misses them.
spec fn Hull.has_unexplained_of(self, views: [View]) -> Bool {
  @unexplained.size == views.size and every i, view in views {
    unexplained.is_part_of(@unexplained[i], view.mask)
      and Lens.new(view.projection, @grid) returns _
      and (if Lens.new(view.projection, @grid).is_sound(view.mask.width, view.mask.height) {
        @misses(@unexplained[i], view.projection)
      })
  }
}

// Says whether no point of a remaining cube falls on any of these pixels.
internal spec fn Hull.misses(self, pixels: Mask, projection: Projection) -> Bool {
  every position: Position {
    if @tree.keeps(root, @grid.box.point_of(position)) {
      not cameras.image_of(position, projection).is_on(pixels)
    }
  }
}

// Says whether this is a cube of the grid that falls on none of the pixels, with its faces rounded
// outward.
internal spec fn Cube.misses(self, pixels: Mask, projection: Projection, box: Bounds) -> Bool {
  any cell: Cell {
    cell.level == @level and @bounds.are_of(cell, box) and all_miss(cell, pixels, projection, box)
  }
}

spec fn all_miss(cell: Cell, pixels: Mask, projection: Projection, box: Bounds) -> Bool {
  every position: Position {
    if cell.holds(box.point_of(position)) {
      not cameras.image_of(position, projection).is_on(pixels)
    }
  }
}

spec fn Hull.has_overruled_of(self, views: [View], allowance: Allowance) -> Bool {
  @overruled.size == views.size and every i, view in views {
    view.may_have_overruled(@overruled[i], allowance.margin(i), allowance.forgiven)
  }
}

// Says whether a mask of the picture's size only has pixels at which it objects, and has none
// unless something is forgiven.
internal spec fn View.may_have_overruled(self, pixels: Mask, margin: Int, forgiven: Int) -> Bool {
  pixels.width == @mask.width and pixels.height == @mask.height and every x: Int, y: Int {
    if pixels.has(x, y) { forgiven > 0 and @mask.is_clear_around(x, y, margin) }
  }
}

internal spec fn Hull.has_no_more_volume_than(self, other: Hull) -> Bool {
  if @upper_volume() returns less and other.upper_volume() returns more { less <= more }
}

internal spec fn Hull.has_no_more_in_any_layer_than(
  self,
  other: Hull,
  axis: Axis,
  cuts: [F64],
) -> Bool {
  if @layers(axis, cuts) returns less and other.layers(axis, cuts) returns more {
    less.size == more.size and every i, layer in less { layer.upper_volume <= more[i].upper_volume }
  }
}

internal spec fn are_distinct(places: [Int]) -> Bool {
  every i, place in places {
    every earlier in 0..i { places[earlier] != place }
  }
}
