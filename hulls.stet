// Makes a carving, and gives its results in the caller's units. The terms that its claims use are
// in specs/hulls.stet, and their lemmas are in proofs/hulls.stet.

part specs/hulls, proofs/hulls

import big
import parallel
import vectors { Vec3 }
import ./allowances { Allowance }
import ./cameras
import ./cells { Cell, Level, Point, State, max_depth, root }
import ./floats { is_rounded_down, is_rounded_up }
import ./grids { Bounds, Grid, Planes, Position, volume_scale }
import ./layers { Axis, CutError, Layer }
import ./lenses { Lens }
import ./masks { Mask }
import ./octree { Leaf, Node }
import ./overruled
import ./projections { Projection }
import ./sights { Sight, is_on_background }
import ./slabs { Slab }
import ./unexplained

// An outline of the object, and the projection that it was seen through.
pub data View { mask: Mask, projection: Projection }

pub type CarveError = bad_box | bad_depth(Int)

pub CarveError is Shown {
  fn text(self) -> Text {
    match self {
      :bad_box => "the box must be finite, with `low` less than `high` on every axis"
      :bad_depth(depth) => "the depth must be from 0 to {max_depth}, but it's {depth}"
    }
  }
}

// What's left of the box. The carved volume is the part of the box to which no more views object
// than are forgiven, and it lies between the certain cubes and all the remaining ones.
pub type Hull {
  grid: Grid,
  tree: Node,
  // How many times the largest cube was halved to make the smallest.
  pub readonly depth: Level,
  // The certain space, in whole smallest cubes.
  pub readonly lower_count: Int,
  // The certain and the undecided space, in whole smallest cubes.
  pub readonly upper_count: Int,
  // For each view, the pixels of its silhouette that no remaining cube falls on. Any at all mean
  // that the views disagree, or that the object reaches beyond the box.
  pub readonly unexplained: List<Mask>,
  // For each view, the pixels at which it objects and on which a certain cube falls all the same.
  // They show where it was outvoted, so there are none if nothing was forgiven.
  pub readonly overruled: List<Mask>,
}
  claim @tree.fits(@depth)
  claim @lower_count == @tree.tally(:certain, @depth) and @upper_count == @tree.remaining(@depth)

// A cube that remains, so its state is certain or undecided. Its side is the largest cube's over
// 2^level. If a face has no exact float, it's rounded outward.
pub data Cube { bounds: Bounds, level: Level, state: State }

internal fn Hull.new(views: [View], box: Bounds, depth: Int, allowance: Allowance) -> Hull
    fails CarveError {
  proved require allowance.suits(views.size)

  claim fails == (not (0 <= depth <= max_depth) or Grid.over(box) is none)
  claim if succeeds {
    result.depth == depth and Grid.over(box) is some(grid) and identical(grid, result.grid)
  }

  claim if succeeds { result.is_left_by(views, allowance) }
  claim if succeeds { result.is_true_to(views, allowance, box) }
  claim if succeeds { result.brackets_the_volume_of(views, allowance) }
  claim if succeeds { result.has_unexplained_of(views) }
  claim if succeeds { result.has_overruled_of(views, allowance) }

  if not (0 <= depth <= max_depth) { fail :bad_depth(depth) }
  grid = Grid.over(box) else fail :bad_box
  lenses = lenses_of(views, grid)
  sights = sights_of(views, lenses, allowance)

  // `build` takes borrowed sights, so that it can pass some of them down the tree without copying
  // their masks. This list borrows them all.
  var borrowed = List<read Sight>()
  for sight in sights { borrowed.push(sight) }
  tree = octree.build(borrowed, allowance.forgiven, grid.extent, root, depth)
  lower_count = tree.count(:certain, depth)
  upper_count = lower_count + tree.count(:undecided, depth)
  gaps = parallel.filled_by(views.size, i => unexplained.find(lenses[i], views[i].mask, tree))
  outvoted = parallel.filled_by(
    views.size,
    i => overruled.find(lenses[i], sights[i].mask, tree, allowance.forgiven),
  )

  prove every position: Position { is_true_at(position, tree, views, allowance, box) } by {
    a_sound_tree_is_true(position, tree, views, allowance, sights, grid)
  }

  proof certain_cubes_are_inside(tree, root, depth, views, allowance, box)
  proof remaining_cubes_cover(tree, root, depth, views, allowance, box)
  hull = Hull {
    grid,
    tree,
    depth,
    lower_count,
    upper_count,
    unexplained: gaps,
    overruled: outvoted,
  }

  prove every i, view in views {
    if lenses[i].is_sound(view.mask.width, view.mask.height) {
      hull.misses(hull.unexplained[i], view.projection)
    }
  } by {
    the_true_image_misses(hull, hull.unexplained[i], view.projection, lenses[i])
  }

  hull
}

fn lenses_of(views: [View], grid: Grid) -> List<Lens> {
  claim result.size == views.size
  claim every i, view in views {
    Lens.new(view.projection, grid) returns _
      and identical(result[i], Lens.new(view.projection, grid))
  }

  parallel.map(views, view => Lens.new(view.projection, grid))
}

fn sights_of(views: [View], lenses: [Lens], allowance: Allowance) -> List<Sight> {
  proved require lenses.size == views.size, allowance.suits(views.size)

  claim result.size == views.size
  claim every i, view in views {
    result[i].mask.is_grown_from(view.mask, allowance.margin(i))
      and result[i].camera == lenses[i].camera
  }

  parallel.filled_by(views.size, i => Sight {
    camera: lenses[i].camera,
    mask: views[i].mask.grown(allowance.margin(i)),
  })
}

// The carved volume is at least this. The object itself may be smaller, since no outline shows a
// dent.
pub fn Hull.lower_volume(self) -> F64 {
  claim is_rounded_down(result, @lower_count * @grid.box.cubed(), volume_scale(@depth))

  @grid.volume_of(@lower_count, @depth).round_down()
}

// The carved volume is at most this.
pub fn Hull.upper_volume(self) -> F64 {
  claim is_rounded_up(result, @upper_count * @grid.box.cubed(), volume_scale(@depth))

  @grid.volume_of(@upper_count, @depth).round_up()
}

// Returns a layer below the first cut, one between each cut and the next, and one above the last.
// The cuts are coordinates along the axis, and must be finite and rising. A cube that a cut goes
// through gives each layer its part of the volume. But a smallest cube is counted in the layer that
// holds its middle, or in the lower one if that's on a cut. A layer that's outside the box is
// empty, so what sticks out into it goes to the highest layer that reaches into the box.
pub fn Hull.layers(self, axis: Axis, cuts: [F64]) -> List<Layer> fails CutError {
  claim succeeds == layers.are_rising(cuts)
  claim if succeeds {
    layers.are_counts_of(result, @tree, @grid.box, @depth, axis, cuts)
  }

  claim if succeeds {
    every i, layer in result {
      layer.has_volumes_of(slabs.of_layer(@grid.box, Int(axis), cuts, i), @tree, @depth)
    }
  }

  // No cube is lost or counted twice.
  claim if succeeds {
    result.sum(layer => layer.certain_count) == @lower_count
      and result.sum(layer => layer.undecided_count) == @upper_count - @lower_count
  }

  layers.check_cuts(cuts)
  layers.measure(@tree, @grid, @depth, axis, cuts)
}

// Returns the remaining cubes, whose insides only overlap where a face was rounded. Undecided ones
// are all of the smallest size.
pub fn Hull.cubes(self) -> List<Cube> {
  claim @are_the_cubes(result)

  var cubes = List<Cube>()
  @each_cube(cube => {
    invariant @are_first_cubes(cubes)

    cubes.push(cube)
  })

  cubes
}

// Visits the same cubes, without the memory for a list of them.
pub fn Hull.each_cube(self, visit: fn(Cube)) {
  var planes = Planes {}
  spec var done = 0
  for leaf in @tree.walk() {
    invariant 0 <= done <= @leaves().size and _rest.remaining() == @leaves()[done..]

    bounds = @grid.bounds_of(leaf.cell, edit planes)
    visit(Cube { bounds, level: leaf.cell.level, state: leaf.state })
    spec done += 1
  }
}

// Returns the state of the cube that holds a point. A point outside the box is excluded.
pub fn Hull.state_at(self, point: Vec3<F64>) -> State {
  spec position = grids.position_of(point)
  claim result
    == if grids.is_finite(point) and @grid.box.holds(position) {
      @state_of(position)
    } else {
      State.excluded
    }

  corner = @grid.locate(point) else return :excluded
  @tree.state_at(root, corner)
}
