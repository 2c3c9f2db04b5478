import random
import vectors { Vec3, vec3 }
import ./scenes {
  Scene, falls_on, flat_view, grazing_view, looking_along_y, random_scene, unit_box,
}
import ./silhouettes { Bounds, Projection, View, carve }

test "what one view shows and another denies is unexplained" {
  front = Mask.parse("""
    .##.
    .##.
    ....
    .##.
    """)
  side = Mask.parse("""
    ##..
    ##..
    ....
    ....
    """)

  hull = carve([flat_view(0, 2, front), flat_view(1, 2, side)], unit_box, 4)
  expect hull.unexplained
    == [Mask.parse("....\n....\n....\n.##."), Mask.parse("....\n....\n....\n....")]
}

test "the part of a silhouette that's beyond the box is unexplained" {
  box = Bounds { ..unit_box, high: vec3(0.4, 0.4, 0.4) }
  hull = carve([flat_view(0, 1, Mask.parse("###.\n####\n.###"))], box, 3)
  expect hull.unexplained == [Mask.parse("..#.\n..##\n.###")]
}

test "if nothing remains, nothing is explained" {
  (seen, blank) = (Mask.parse("#.\n##"), Mask.parse("."))
  expect carve([flat_view(0, 1, seen), flat_view(1, 2, blank)], unit_box, 3).unexplained
    == [seen, blank]
}

fn unexplained_from(eye: Vec3<F64>, focal_length: F64) -> Text {
  view = View { mask: Mask.parse("#####"), projection: looking_along_y(eye, focal_length, 5, 1) }
  carve([view], unit_box, 0).unexplained[0].text()
}

test "a cube around the camera explains everything, and one beside it only its own side" {
  expect unexplained_from(vec3(0.5, 0.5, 0.5), 2.0) == "....."
  expect unexplained_from(vec3(-0.2, 0.5, 0.5), 2.0) == "###.."
  expect unexplained_from(vec3(0.5, 1.5, 0.5), 2.0) == "#####"
}

test "a camera that sees nearly half of space doesn't take forever" {
  expect unexplained_from(vec3(0.5, 0.5, 0.5), 1e-9) == "....."
}

test "a cube beside the camera only explains its own side, among thousands of others" {
  // The stripes leave every cube undecided.
  stripes = flat_view(0, 1, Mask.filled_by(128, 1, (x, _) => x % 2 == 0))
  eye = vec3(-0.001, 0.01, 0.5)
  view = View { mask: Mask.parse("#####"), projection: looking_along_y(eye, 0.5, 5, 1) }
  expect carve([view, stripes], unit_box, 5).unexplained[0].text() == "##..."
}

// Squares of 20 by 20 pixels, each given by its top left one.
fn squares(corners: [(Int, Int)]) -> Mask {
  Mask.filled_by(
    400,
    400,
    (x, y) => corners.any(((left, top)) => 0 <= x - left < 20 and 0 <= y - top < 20),
  )
}

// Says whether just the bird is unexplained, in a picture that shows it and an object.
fn finds_the_bird(rows: [[F64; 4]; 3], object: (Int, Int), box: Bounds, depth: Int) -> Bool {
  bird = (100, 50)
  view = View { mask: squares([bird, object]), projection: Projection.from_rows(rows) }
  carve([view], box, depth).unexplained == [squares([bird])]
}

test "a picture that's mapped onto the floor keeps its unexplained pixels" {
  // The camera is at (0, 0, 1), and sees the floor from x = 40 to 80, or from 400 to 800.
  scale = each(10.0, 1.0)
  rows = [[scale, 0.0, 400.0, -400.0], [0.0, scale, -200.0, 200.0], [0.0, 0.0, -1.0, 1.0]]
  box = Bounds { low: vec3(1.0, 1.0, 0.0), high: vec3(33.0, 33.0, 32.0) }
  expect finds_the_bird(rows, (100, 300), box, each(0..=10))
}

// This fails if `lenses.max_margin` lets the camera's own rounding through.
test "a distant floor keeps its unexplained pixels when the box stops just under the camera" {
  // The camera is at (0, 0, 1), and sees the floor from x = 980 to 984.
  rows = [[100.0, 0.0, 98_000.0, -98_000.0], [0.0, 100.0, -200.05, 200.05], [0.0, 0.0, -1.0, 1.0]]
  view = View {
    mask: Mask.filled_by(400, 400, (_, _) => true),
    projection: Projection.from_rows(rows),
  }

  box = Bounds { low: vec3(1.0, 0.0, -31.03125), high: vec3(33.0, 32.0, 0.96875) }
  gaps = carve([view], box, each(0, 3, 6)).unexplained[0]
  expect gaps == Mask.filled_by(400, 400, (_, y) => y < 200) and gaps.count() == 80_000
}

test "a wide lens keeps its unexplained pixels" {
  // The camera is at (0, 0, 0), and sees 174 degrees, or nearly 179.
  focal_length = each(10.0, 2.0)
  rows = [[focal_length, 0.0, 200.0, 0.0], [0.0, focal_length, 200.0, 0.0], [0.0, 0.0, 1.0, 0.0]]
  box = Bounds { low: vec3(-16.0, 1.0, -16.0), high: vec3(16.0, 33.0, 16.0) }
  expect finds_the_bird(rows, (190, 210), box, each(0..=8))
}

test "in the widest frame, what's explained is right to a twentieth of a pixel" {
  // The box reaches from just inside column 2 to just inside the last column but one, or the last.
  (end, expected) = each((65_533.95, 3), (65_534.05, 2))
  rows = [[end - 2.05, 0.0, 0.0, 2.05], [0.0, 0.5, 0.0, 0.25], [0.0, 0.0, 0.0, 1.0]]
  view = View {
    mask: Mask.filled_by(65_535, 1, (_, _) => true),
    projection: Projection.from_rows(rows),
  }

  gaps = carve([view], unit_box, 2).unexplained[0]
  expect gaps.count() == expected and gaps.has(1, 0) and not gaps.has(2, 0)
}

test "cubes of the deepest level explain pixels too" {
  // The box is one of those cubes across, and the second view keeps only one of its ends.
  thin = 1.0 / F64(1 << 20)
  rows = [[0.0, 2.0 / thin, 0.0, 1.5], [0.0, 0.0, 0.0, 0.5], [0.0, 0.0, 0.0, 1.0]]
  view = View { mask: Mask.parse("#####"), projection: Projection.from_rows(rows) }
  end = flat_view(0, 1, Mask.filled_by(65_535, 1, (x, _) => x == 0))
  hull = carve([view, end], Bounds { ..unit_box, high: vec3(1.0, thin, thin) }, 20)
  expect hull.cubes().all(cube => cube.level == 20)
  expect hull.unexplained[0].text() == "#...#"
}

test "a pixel of a silhouette is unexplained just when no cube falls on it" (seed: u64) {
  var rng = random.new(seed)
  scene = random_scene(edit rng)
  hull = carve(scene.views, scene.box, rng.below(4))
  cubes = hull.cubes()
  for i, view in scene.views {
    for _ in 0..40 {
      (x, y) = (rng.below(view.mask.width), rng.below(view.mask.height))
      if hull.unexplained[i].has(x, y) {
        expect view.mask.has(x, y)
        expect not cubes.any(cube => falls_on(view, cube.bounds, x, y, 0.0))
      } else if view.mask.has(x, y) {
        expect cubes.any(cube => falls_on(view, cube.bounds, x, y, 0.01))
      }
    }
  }
}

// A shadow that's a little too large or small only shows along its outline, so this also looks on
// each side of every change in a few rows and columns.
test "wide lenses and floor pictures have just the pixels that no cube falls on" (seed: u64) {
  var rng = random.new(seed)
  Scene { views, box } = random_scene(edit rng)
  view = grazing_view(edit rng, box)
  hull = carve([view] + views[..rng.below(2)], box, rng.below(4))
  (gaps, cubes) = (hull.unexplained[0], hull.cubes())

  var pixels = List<(Int, Int)>()
  for _ in 0..8 {
    (column, row) = (rng.below(gaps.width), rng.below(gaps.height))
    pixels.push((column, row))
    for x in 1..gaps.width {
      if gaps.has(x - 1, row) != gaps.has(x, row) { pixels.extend([(x - 1, row), (x, row)]) }
    }

    for y in 1..gaps.height {
      if gaps.has(column, y - 1) != gaps.has(column, y) {
        pixels.extend([(column, y - 1), (column, y)])
      }
    }
  }

  for (x, y) in pixels {
    if gaps.has(x, y) {
      expect not cubes.any(cube => falls_on(view, cube.bounds, x, y, 0.0))
    } else if view.mask.has(x, y) {
      expect cubes.any(cube => falls_on(view, cube.bounds, x, y, 0.01))
    }
  }
}
