// Scans a ball from 36 large pictures, spoils them in three ways, and checks that an allowance
// rescues each scan, and shows which picture to repair.

import math { tau }
import silhouettes { Allowance, Bounds, Hull, Mask, Pose, Projection, View, carve, carve_flawed }
import vectors { vec3 }

const side = 1024
const depth = 8
const view_count = 36
const box = Bounds { low: vec3(-1.25, -1.25, -1.25), high: vec3(1.25, 1.25, 1.25) }
const focal_length = 1.5 * F64(side)
const ball = 2.0 * tau / 3.0

fn main() -> u8 {
  disc = disc_off_by(0, 0)
  in_shadow = Mask.filled_by(side, side, (x, y) => disc.has(x, y) and y < 644)
  shadowed = scan(i => if i == 7 { in_shadow } else { disc })
  outvoted = carve_flawed(shadowed, box, depth, Allowance { forgiven: 1 })
  lost = disc.count() - in_shadow.count()
  counts = outvoted.overruled.map(pixels => pixels.count())

  shiny =
    scan(i => Mask.filled_by(side, side, (x, y) => disc.has(x, y) and not is_highlight(i, x, y)))
  filled = carve_flawed(shiny, box, depth, Allowance { margins: shiny.map(_ => 6) })

  shifted = scan(i => disc_off_by([8, -8, 0, 0][i % 4], [0, 0, 8, -8][i % 4]))
  widened = carve_flawed(shifted, box, depth, Allowance { margins: shifted.map(_ => 8) })

  checks = [
    ("a shadow ruins the ball", not has_the_ball(carve(shadowed, box, depth))),
    ("forgiving one view rescues it", has_the_ball(outvoted)),
    ("then nothing is unexplained", outvoted.unexplained.all(gaps => gaps.count() == 0)),
    ("the shadow is overruled", 0.95 * F64(lost) < F64(counts[7]) < 1.05 * F64(lost)),
    ("little else is", counts.count(count => count > lost / 50) == 1),
    ("highlights ruin the ball", not has_the_ball(carve(shiny, box, depth))),
    ("a margin fills them", has_the_ball(filled)),
    ("a bad calibration ruins the ball", not has_the_ball(carve(shifted, box, depth))),
    ("a margin allows for it", has_the_ball(widened)),
  ]

  for (rule, holds) in checks {
    if not holds { Log.line("this is false: {rule}") }
  }

  u8(checks.any(check => not check.1))
}

// From 4 away, a ball of radius 1 is a disc. The mask has every pixel that the disc touches.
fn disc_off_by(right: Int, down: Int) -> Mask {
  radius = focal_length / F64(15.0).sqrt() + 0.71
  middle = F64(side - 1) / 2.0
  Mask.filled_by(
    side,
    side,
    (x, y) => (F64(x - right) - middle).powi(2) + (F64(y - down) - middle).powi(2)
      < radius * radius,
  )
}

// Each picture has three squares of 12 pixels, in places of its own.
fn is_highlight(view: Int, x: Int, y: Int) -> Bool {
  [300, 450, 600].any(left => 0 <= x - left - 3 * view < 12 and 0 <= y - 300 - 11 * view < 12)
}

fn scan<E>(mask_of: fn(Int) -> Mask fails E) -> List<View> {
  List.filled_by(view_count, i => {
    (turn, tilt) = (tau * F64(i) / F64(view_count), 0.6 * F64(i % 3 - 1))
    eye = vec3(turn.cos() * tilt.cos(), turn.sin() * tilt.cos(), tilt.sin()) * 4.0
    pose = Pose { eye, target: vec3(0.0, 0.0, 0.0), up: vec3(0.0, 0.0, 1.0) }
    View { mask: mask_of(i), projection: Projection.perspective(pose, focal_length, side, side) }
  })
}

// Says whether none of the ball was carved, and not much more than it was kept.
fn has_the_ball(hull: Hull) -> Bool {
  for i in 0..20_000 {
    (turn, z) = (F64(i) * 2.4, F64(i) / 10_000.0 - 1.0)
    across = (1.0 - z * z).sqrt()
    if hull.state_at(vec3(across * turn.cos(), across * turn.sin(), z)) is :excluded {
      return false
    }
  }

  ball < hull.upper_volume() < 1.15 * ball
}
