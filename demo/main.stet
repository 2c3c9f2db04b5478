// Photographs a ring from twelve sides, and carves it back out of a box. Then it spoils one
// picture, to show how a disagreement is reported.

import math { tau }
import silhouettes { Bounds, Hull, Mask, Pose, Projection, View }
import vectors { Vec3, vec3 }

const width = 64
const height = 32
const box = Bounds { low: vec3(-1.5, -1.5, -1.5), high: vec3(1.5, 1.5, 1.5) }

// The ring lies flat, around the z axis.
const ring_radius = 1.0
const tube_radius = 0.35

fn main() {
  var views = List.filled_by(12, i => photograph(i))
  Console.print("One of the {views.size} outlines:\n{views[0].mask}\n")

  Console.print(
    "The ring's volume is {(tau * tau / 2.0 * ring_radius * tube_radius.powi(2)).to_fixed(2)}."
  )
  for depth in 4..=8 {
    hull = silhouettes.carve(views, box, depth)
    Console.print(
      "At depth {depth}, {hull.cubes().size.with_commas()} cubes remain, and the carved volume is from {hull.lower_volume().to_fixed(2)} to {hull.upper_volume().to_fixed(2)}."
    )
  }

  Console.print("\nA level slice, with # for certain and + for undecided:")
  print_slice(silhouettes.carve(views, box, 5))

  // A bird flies into the first picture.
  clean = views[0].mask
  views[0].mask = Mask.filled_by(
    width,
    height,
    (x, y) => clean.has(x, y) or (x - 56).abs() == 2 * (4 - y) and y > 1,
  )
  unexplained = silhouettes.carve(views, box, 7).unexplained[0]
  Console.print(
    "\nWith a bird in the first picture, nothing explains these {unexplained.count()} pixels:"
  )
  Console.print(unexplained.text().lines()[..7].join("\n"))
}

fn photograph(number: Int) -> View {
  turn = tau * F64(number) / 12.0
  eye = vec3(5.0 * turn.cos(), 5.0 * turn.sin(), [3.5, 0.0, 9.0][number % 3])
  pose = Pose { eye, target: vec3(0.0, 0.0, 0.0), up: vec3(0.0, 0.0, 1.0) }
  projection = Projection.perspective(pose, 11.0 * eye.length(), width, height)

  // A real program would read its masks from pictures, with Mask.from_bytes.
  var pixels = List.filled(width * height, u8(0))
  for point in ring_surface() {
    (x, y) = projection.project(point) else continue
    column = x.floor().to_int(0, width - 1) else continue
    row = y.floor().to_int(0, height - 1) else continue
    pixels[row * width + column] = 255
  }

  View { mask: Mask.from_bytes(width, height, pixels), projection }
}

fn ring_surface() -> List<Vec3<F64>> {
  List.filled_by(400 * 100, i => {
    (around, across) = (tau * F64(i / 100) / 400.0, tau * F64(i % 100) / 100.0)
    radius = ring_radius + tube_radius * across.cos()
    vec3(radius * around.cos(), radius * around.sin(), tube_radius * across.sin())
  })
}

fn print_slice(hull: Hull) {
  for row in 0..32 {
    var line = ""
    for column in 0..32 {
      point = vec3(F64(column) - 15.5, F64(row) - 15.5, 0.5) * (3.0 / 32.0)
      line.add(match hull.state_at(point) {
        :certain => "##"
        :undecided => "++"
        :excluded => ". "
      })
    }

    Console.print(line)
  }
}
