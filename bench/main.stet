// Times a turntable's worth of large pictures of a ball. Its arguments are the number of views, the
// pixels along each side of a picture, the depth, and perhaps a margin and a number to forgive.

import silhouettes { Allowance, Bounds }
import vectors { vec3 }
import /test/turntable

fn main() -> u8 {
  var numbers = Env.args().map(arg => arg.to_int())
  if numbers.size == 3 { numbers.grow_by(2, some(0)) }
  [some(count), some(side), some(depth), some(margin), some(forgiven)] = numbers else {
    Log.line("usage: bench VIEWS PIXELS DEPTH [MARGIN FORGIVEN]")
    return 2
  }

  disc = turntable.disc(side, 0.0)
  views = turntable.scan(count, _ => disc)

  start = Clock.monotonic()
  hull = silhouettes.carve_flawed(
    views,
    Bounds { low: vec3(-1.25, -1.25, -1.25), high: vec3(1.25, 1.25, 1.25) },
    depth,
    Allowance { margins: views.map(_ => margin), forgiven },
  )
  carved = Clock.monotonic()
  var cubes = 0
  hull.each_cube(_ => cubes += 1)

  Console.print(
    "carved in {carved - start}, and visited {cubes} cubes in {Clock.monotonic() - carved}"
  )

  cuts = List.filled_by(999, i => 2.0 * F64(i + 1) / 1000.0 - 1.0)
  visited = Clock.monotonic()
  layers = hull.layers(:z, cuts)
  Console.print("measured {layers.size} layers in {Clock.monotonic() - visited}")
  Console.print("volume from {hull.lower_volume()} to {hull.upper_volume()}")
  Console.print("{hull.unexplained.sum(gaps => gaps.count())} pixels unexplained")
  Console.print("{hull.overruled.sum(pixels => pixels.count())} pixels overruled")
  0
}
