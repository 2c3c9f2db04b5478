// Pictures of a ball of radius 1 on a turntable, for the scripts here and for bench/main.stet.

import math { tau }
import silhouettes { Mask, Pose, Projection, View }
import vectors { vec3 }

pub const ball_volume = 2.0 * tau / 3.0

// A disc that's this many pixels wider than the ball's outline has every pixel that the ball
// touches.
pub const half_diagonal = 0.71

const distance = 4.0

fn focal_length(side: Int) -> F64 { 1.5 * F64(side) }

// Returns the ball's outline in a square picture, which is the same from every side. It has the
// pixels whose middles are within `spare` of the ball, and is then moved right and down.
pub fn disc(side: Int, spare: F64, right: Int = 0, down: Int = 0) -> Mask {
  radius = focal_length(side) / (distance * distance - 1.0).sqrt() + spare
  middle = F64(side - 1) / 2.0
  Mask.filled_by(side, side, (x, y) => {
    (F64(x - right) - middle).powi(2) + (F64(y - down) - middle).powi(2) < radius * radius
  })
}

// Returns views from all around the ball, and from three heights. The masks must be square.
pub fn scan<E>(view_count: Int, mask_of: fn(Int) -> Mask fails E) -> List<View> {
  List.filled_by(view_count, i => {
    (turn, tilt) = (tau * F64(i) / F64(view_count), 0.6 * F64(i % 3 - 1))
    eye = vec3(turn.cos() * tilt.cos(), turn.sin() * tilt.cos(), tilt.sin()) * distance
    pose = Pose { eye, target: vec3(0.0, 0.0, 0.0), up: vec3(0.0, 0.0, 1.0) }
    mask = mask_of(i)
    projection = Projection.perspective(pose, focal_length(mask.width), mask.width, mask.height)
    View { mask, projection }
  })
}
