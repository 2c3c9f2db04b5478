// Judges a cube by one picture.

import ./cameras { Camera, Image }
import ./cells { Cell, Point, State }
import ./masks { Mask }

// A picture, with its camera on the grid. Its mask has been grown by its margin, so the background
// is just the pixels at which it objects.
internal data Sight { camera: Camera, mask: Mask }

// A point that's outside the frame, or behind the camera, isn't on the picture's background.
internal spec fn is_on_background(image: Image, mask: Mask) -> Bool {
  image.is_in_frame(mask.width, mask.height) and not mask.has(image.column(), image.row())
}

// Says whether the point falls on background, however the camera was rounded.
internal spec fn Sight.excludes(self, point: Point) -> Bool {
  every image: Image {
    if @camera.may_take(point, image) { is_on_background(image, @mask) }
  }
}

// Says whether the point doesn't fall on background, however the camera was rounded.
internal spec fn Sight.keeps(self, point: Point) -> Bool {
  every image: Image {
    if @camera.may_take(point, image) { not is_on_background(image, @mask) }
  }
}

// A picture excludes only what it shows to be background. So it keeps whatever is outside its frame
// or behind its camera, just as it keeps what falls inside its silhouette.
internal fn Sight.judge(self, cell: Cell) -> State {
  claim if result is :excluded {
    every point: Point {
      if cell.holds(point) { @excludes(point) }
    }
  }

  claim if result is :certain {
    every point: Point {
      if cell.holds(point) { @keeps(point) }
    }
  }

  footprint = @camera.footprint(cell) else {
    return if @camera.misses(cell, @mask.width, @mask.height) { :certain } else { :undecided }
  }

  seen = @mask.clip(footprint) else return :certain
  if @mask.is_all(seen, true) { return :certain }
  if @mask.encloses(footprint) and @mask.is_all(footprint, false) { return :excluded }
  :undecided
}
