// Carves a ball from large pictures, on all cores, and checks the answer against the ball itself.
// One picture has a bird in it, which is all that should be unexplained. It also carves a box from
// a large picture of the floor.

import math { tau }
import random
import silhouettes { Bounds, Mask, Projection, View }
import vectors { vec3 }
import ./turntable { ball_volume, half_diagonal }

const side = 2048
const depth = 9
const view_count = 12
const box = Bounds { low: vec3(-1.3, -1.1, -1.2), high: vec3(1.1, 1.2, 1.05) }

// The ball is cut into a thousand layers, and this is where each starts.
fn height(layer: Int) -> F64 { F64(layer) / 500.0 - 1.0 }

fn ball_below(z: F64) -> F64 { tau / 6.0 * (z + 1.0) * (z + 1.0) * (2.0 - z) }

// The camera is at (0, 0, 1), and its picture is the floor from x = 980 to 1,000. The box fills the
// lower half of the frame, and stops a twentieth of a pixel short of the upper half.
fn floor_is_right() -> Bool {
  (scale, middle) = (F64(side) / 20.0, F64(side / 2) + 0.05)
  rows = [
    [scale, 0.0, 980.0 * scale, -980.0 * scale],
    [0.0, scale, -middle, middle],
    [0.0, 0.0, -1.0, 1.0],
  ]

  view = View {
    mask: Mask.filled_by(side, side, (_, _) => true),
    projection: Projection.from_rows(rows),
  }

  room = Bounds { low: vec3(1.0, 0.0, 0.0), high: vec3(33.0, 32.0, 32.0) }
  silhouettes.carve([view], room, depth).unexplained[0]
    == Mask.filled_by(side, side, (_, y) => y < side / 2)
}

fn main() -> u8 {
  disc = turntable.disc(side, half_diagonal)
  bird = Mask.filled_by(side, side, (x, y) => 250 <= x < 390 and 260 <= y < 330)
  var views = turntable.scan(view_count, _ => disc)
  views[0].mask = Mask.filled_by(side, side, (x, y) => disc.has(x, y) or bird.has(x, y))

  start = Clock.monotonic()
  hull = silhouettes.carve(views, box, depth)
  carved = Clock.monotonic()
  layers = hull.layers(:z, List.filled_by(999, i => height(i + 1)))
  measured = Clock.monotonic()

  var rng = random.new(1), lost = 0, kept = 0
  for _ in 0..20_000 {
    direction = (vec3(rng.float(), rng.float(), rng.float()) - 0.5).normalize() else continue
    lost += Int(hull.state_at(direction) is :excluded)
    kept += Int(hull.state_at(direction * 1.15) is not :excluded)
  }

  var count = 0
  hull.each_cube(cube => count += Int(8).pow(depth - cube.level))

  // The first 750 layers are below z = 0.5, and so is 27/32 of the ball.
  filled = layers[..750].sum(layer => layer.upper_volume) / (27.0 / 32.0 * ball_volume)
  checks = [
    ("the ball's surface stays", lost == 0),
    ("what's well outside the ball is carved", kept == 0),
    (
      "the upper bound is just over the ball's volume",
      ball_volume < hull.upper_volume() < 1.05 * ball_volume,
    ),
    (
      "the lower bound is close to the upper",
      0.96 < hull.lower_volume() / hull.upper_volume() < 1.0,
    ),
    ("the cubes add up to the upper count", count == hull.upper_count),
    ("just the bird is unexplained", hull.unexplained[0] == bird),
    ("the other pictures are explained", hull.unexplained[1..].all(gaps => gaps.count() == 0)),
    (
      "the layers add up to the counts",
      layers.sum(layer => layer.certain_count) == hull.lower_count
        and layers.sum(layer => layer.undecided_count) == hull.upper_count - hull.lower_count,
    ),
    ("the layers below a line have just over that part of the ball", 1.0 < filled < 1.05),
    (
      "each layer's upper bound is over that part of the ball",
      every i, layer in layers {
        layer.upper_volume >= ball_below(height(i + 1)) - ball_below(height(i))
      },
    ),
    ("a large picture of a distant floor keeps its unexplained pixels", floor_is_right()),
    ("a thousand layers take no longer than the carving", measured - carved <= carved - start),
  ]

  for (rule, holds) in checks {
    if not holds { Log.line("this is false: {rule}") }
  }

  u8(checks.any(check => not check.1))
}
