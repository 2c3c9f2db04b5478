// The result of a carving, in the caller's units.

import ./cameras { Camera }
import ./cells { Level, max_depth, root }
import ./grids { Bounds, Grid }
import ./masks { Mask }
import ./octree { Node }
import ./projections { Projection }
import ./sights { Sight }

// An outline of the object, and the projection that it was seen through.
pub data View { mask: Mask, projection: Projection }

pub type CarveError = bad_box | bad_depth(Int)

pub CarveError is Shown {
  fn text(self) -> Text {
    match self {
      :bad_box => "the box must be finite, with `low` less than `high` on every axis"
      :bad_depth(depth) => "the depth must be from 0 to {max_depth}, but it's {depth}"
    }
  }
}

// What's left of the box. The carved volume is the part of the box that no picture excludes, and it
// lies between the certain cubes and all the remaining ones.
pub type Hull {
  grid: Grid,
  tree: Node,
  // How many times the largest cube was halved to make the smallest.
  pub readonly depth: Level,
  // The certain space, in whole smallest cubes.
  pub readonly lower_count: Int,
  // The certain and the undecided space, in whole smallest cubes.
  pub readonly upper_count: Int,
}

pub fn Hull.new(views: [View], box: Bounds, depth: Int) -> Hull fails CarveError {
  if not (0 <= depth <= max_depth) { fail :bad_depth(depth) }
  grid = Grid.over(box) else fail :bad_box
  sights = views.map(view => Sight { camera: Camera.new(view.projection, grid), mask: view.mask })

  var all = List<read Sight>()
  for sight in sights { all.push(sight) }
  tree = octree.build(all, grid.extent, root, depth)
  lower_count = tree.count(:certain, depth)
  upper_count = lower_count + tree.count(:undecided, depth)
  Hull { grid, tree, depth, lower_count, upper_count }
}

// The carved volume is at least this. The object itself may be smaller, since no outline shows a
// dent.
pub fn Hull.lower_volume(self) -> F64 { @grid.volume_of(@lower_count, @depth).round_down() }

// The carved volume is at most this.
pub fn Hull.upper_volume(self) -> F64 { @grid.volume_of(@upper_count, @depth).round_up() }
