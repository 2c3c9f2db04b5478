// Scans a ball from 36 large pictures, spoils them in three ways, and checks that an allowance
// rescues each scan, and shows which picture to repair.

import silhouettes { Allowance, Bounds, Hull, Mask, carve, carve_flawed }
import vectors { vec3 }
import ./turntable { ball_volume, half_diagonal }

const side = 1024
const depth = 8
const view_count = 36
const box = Bounds { low: vec3(-1.25, -1.25, -1.25), high: vec3(1.25, 1.25, 1.25) }

fn main() -> u8 {
  disc = turntable.disc(side, half_diagonal)
  in_shadow = Mask.filled_by(side, side, (x, y) => disc.has(x, y) and y < 644)
  shadowed = turntable.scan(view_count, i => if i == 7 { in_shadow } else { disc })
  outvoted = carve_flawed(shadowed, box, depth, Allowance { forgiven: 1 })
  lost = disc.count() - in_shadow.count()
  counts = outvoted.overruled.map(pixels => pixels.count())

  shiny = turntable.scan(
    view_count,
    i => Mask.filled_by(side, side, (x, y) => disc.has(x, y) and not is_highlight(i, x, y)),
  )
  filled = carve_flawed(shiny, box, depth, Allowance { margins: shiny.map(_ => 6) })

  shifted = turntable.scan(
    view_count,
    i => turntable.disc(side, half_diagonal, [8, -8, 0, 0][i % 4], [0, 0, 8, -8][i % 4]),
  )
  widened = carve_flawed(shifted, box, depth, Allowance { margins: shifted.map(_ => 8) })

  checks = [
    ("a shadow ruins the ball", not has_the_ball(carve(shadowed, box, depth))),
    ("forgiving one view rescues it", has_the_ball(outvoted)),
    ("then nothing is unexplained", outvoted.unexplained.all(gaps => gaps.count() == 0)),
    ("the shadow is overruled", 0.95 * F64(lost) < F64(counts[7]) < 1.05 * F64(lost)),
    ("little else is", counts.count(count => count > lost / 50) == 1),
    ("highlights ruin the ball", not has_the_ball(carve(shiny, box, depth))),
    ("a margin fills them", has_the_ball(filled)),
    ("a bad calibration ruins the ball", not has_the_ball(carve(shifted, box, depth))),
    ("a margin allows for it", has_the_ball(widened)),
  ]

  for (rule, holds) in checks {
    if not holds { Log.line("this is false: {rule}") }
  }

  u8(checks.any(check => not check.1))
}

// Each picture has three squares of 12 pixels, in places of its own.
fn is_highlight(view: Int, x: Int, y: Int) -> Bool {
  [300, 450, 600].any(left => 0 <= x - left - 3 * view < 12 and 0 <= y - 300 - 11 * view < 12)
}

// Says whether none of the ball was carved, and not much more than it was kept.
fn has_the_ball(hull: Hull) -> Bool {
  for i in 0..20_000 {
    (turn, z) = (F64(i) * 2.4, F64(i) / 10_000.0 - 1.0)
    across = (1.0 - z * z).sqrt()
    if hull.state_at(vec3(across * turn.cos(), across * turn.sin(), z)) is :excluded {
      return false
    }
  }

  ball_volume < hull.upper_volume() < 1.15 * ball_volume
}
