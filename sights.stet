// Judges a cube by one picture.

import ./cameras { Camera }
import ./cells { Cell, State }
import ./masks { Mask }

// A picture, with its camera on the grid.
internal data Sight { camera: Camera, mask: Mask }

// A picture excludes only what it shows to be background. So it keeps whatever is outside its frame
// or behind its camera, just as it keeps what falls inside its silhouette.
internal fn Sight.judge(self, cell: Cell) -> State {
  footprint = @camera.footprint(cell) else {
    return if @camera.misses(cell, @mask.width, @mask.height) { :certain } else { :undecided }
  }

  seen = @mask.clip(footprint) else return :certain
  if @mask.is_all(seen, true) { return :certain }
  if @mask.encloses(footprint) and @mask.is_all(footprint, false) { return :excluded }
  :undecided
}
