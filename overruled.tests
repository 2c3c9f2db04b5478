import random
import vectors { Vec3, vec3 }
import ./scenes {
  block_box, block_view, block_views, falls_on, looking_along_y, objects_at, random_allowance,
  random_scene, square, unit_box,
}
import ./silhouettes { Allowance, Bounds, Projection, View, carve, carve_flawed }

fn overruled_in(views: [View], forgiven: Int, margins: [Int] = []) -> List<Mask> {
  carve_flawed(views, block_box, 8, Allowance { margins, forgiven }).overruled
}

fn only(pixels: [(Int, Int)]) -> Mask { Mask.filled_by(16, 16, (x, y) => pixels.has((x, y))) }

test "a blank picture is overruled wherever the solid falls on it" {
  blank = only([])
  views = block_views() + [block_view(0, 1, blank)]
  expect overruled_in(views, 0) == [blank, blank, blank, blank]
  expect overruled_in(views, 1) == [blank, blank, blank, square()]
  expect overruled_in(views, 1, [1, 1, 1, 1]).map(pixels => pixels.count()) == [0, 0, 0, 36]
}

test "each picture is overruled at its own hole" {
  var views = block_views()
  views[0].mask = square((6, 6))
  views[1].mask = square((9, 9))
  expect overruled_in(views, 1) == [only([(6, 6)]), only([(9, 9)]), only([])]
}

test "one view's margin can overrule the others" {
  sides = Mask.filled_by(16, 16, (x, y) => (x == 5 or x == 10) and 6 <= y <= 9)
  expect overruled_in(block_views(), 1, [1, 0, 0]) == [only([]), sides, sides]
}

test "undecided cubes overrule nothing" {
  hull = carve_flawed(block_views(), block_box, 0, Allowance { forgiven: 1 })
  expect hull.upper_count == 1 and hull.overruled.all(pixels => pixels.count() == 0)
}

test "with nothing forgiven, no pixel is overruled" (seed: u64) {
  var rng = random.new(seed)
  scene = random_scene(edit rng)
  expect carve(scene.views, scene.box, rng.below(5)).overruled
    == scene.views.map(view => Mask.filled_by(view.mask.width, view.mask.height, (_, _) => false))
}

fn overruled_from(eye: Vec3<F64>, focal_length: F64) -> Text {
  view = View { mask: Mask.parse("....."), projection: looking_along_y(eye, focal_length, 5, 1) }
  carve_flawed([view], unit_box, 4, Allowance { forgiven: 1 }).overruled[0].text()
}

test "a cube around the camera overrules everything, and one beside it only its own side" {
  expect overruled_from(vec3(0.5, 0.5, 0.5), 2.0) == "#####"
  expect overruled_from(vec3(-0.2, 0.5, 0.5), 2.0) == "...##"
  expect overruled_from(vec3(0.5, 1.5, 0.5), 2.0) == "....."
}

test "a camera that sees nearly half of space is only overruled on the cube's side" {
  expect overruled_from(vec3(-0.2, 0.5, 0.5), each(0.1, 1e-3, 1e-6)) == "..###"
}

// Returns the overruled pixels of a blank picture of 400 by 400, which is forgiven.
fn overruled_in_blank(rows: [[F64; 4]; 3], box: Bounds, depth: Int) -> Mask {
  view = View {
    mask: Mask.filled_by(400, 400, (_, _) => false),
    projection: Projection.from_rows(rows),
  }

  carve_flawed([view], box, depth, Allowance { forgiven: 1 }).overruled[0]
}

// Says whether a row of the mask has just the columns from `first` to `last`.
fn has_columns(mask: Mask, y: Int, first: Int, last: Int) -> Bool {
  every x in 0..mask.width { mask.has(x, y) == (first <= x <= last) }
}

// This fails if `lenses.max_distance_ratio` lets such a cube be drawn as one shadow.
test "a box that's only just in front of the camera only overrules where it falls" {
  rows = [[10.0, 0.0, 200.0, 0.0], [0.0, 10.0, 200.0, 0.0], [0.0, 0.0, 1.0, 0.0]]
  gap = F64(2.0).powi(-20)
  box = Bounds { low: vec3(-16.0, 1.0625, gap), high: vec3(16.0, 33.0625, 32.0 + gap) }
  pixels = overruled_in_blank(rows, box, each(0, 3, 6))
  expect pixels.count() == 77_556
  for y in 0..200 {
    expect every x in 0..400 { not pixels.has(x, y) }
  }

  expect has_columns(pixels, 200, 184, 215) and has_columns(pixels, 201, 169, 230)
  for y in 213..400 { expect has_columns(pixels, y, 0, 399) }
}

test "a picture that's mapped onto the floor is overruled where the box falls" {
  rows = [[10.0, 0.0, 399.5, -399.5], [0.0, 10.0, -200.0, 200.0], [0.0, 0.0, -1.0, 1.0]]
  box = Bounds { low: vec3(1.0, 1.03125, 0.0), high: vec3(33.0, 33.03125, 32.0) }
  pixels = overruled_in_blank(rows, box, each(0, 3, 6))
  expect pixels.count() == 72_716
  expect pixels
    == Mask.filled_by(400, 400, (x, y) => y >= 224 or y >= 212 and x <= 16 + 32 * (y - 212))
}

test "a pixel is overruled just when its view objects and a certain cube falls on it" (seed: u64) {
  var rng = random.new(seed)
  scene = random_scene(edit rng)
  allowance = Allowance {
    ..random_allowance(edit rng, scene.views.size),
    forgiven: 1 + rng.below(2),
  }

  hull = carve_flawed(scene.views, scene.box, rng.below(4), allowance)
  certain = hull.cubes().filter(cube => cube.state is :certain)
  for i, view in scene.views {
    for _ in 0..40 {
      (x, y) = (rng.below(view.mask.width), rng.below(view.mask.height))
      objects = objects_at(view.mask, allowance.margins[i], x, y)
      if hull.overruled[i].has(x, y) {
        expect objects and certain.any(cube => falls_on(view, cube.bounds, x, y, 0.01))
      } else if objects {
        expect not certain.any(cube => falls_on(view, cube.bounds, x, y, 0.0))
      }
    }
  }
}
