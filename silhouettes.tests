import random
import vectors { vec3 }
import ./scenes { flat_view, random_scene, random_view, unit_box }

test "with no views, the whole box is certain" {
  hull = carve([], Bounds { low: vec3(-1.0, 0.0, 5.0), high: vec3(3.0, 2.0, 6.0) }, 3)
  expect (hull.lower_count, hull.upper_count) == (64, 64)
  expect (hull.lower_volume(), hull.upper_volume()) == (8.0, 8.0)
}

test "cubes that cross a face of the box are undecided" {
  hull = carve([], Bounds { ..unit_box, high: vec3(1.0, 1.0, 0.3) }, 2)
  expect (hull.lower_volume(), hull.upper_volume()) == (0.25, 0.5)
}

test "the deepest level can be counted" {
  expect carve([], unit_box, max_depth).upper_count == 1 << 60
}

test "a blank picture of the whole box leaves nothing" {
  expect carve([flat_view(0, 1, Mask.parse("..\n.."))], unit_box, each(0, 5)).upper_count == 0
}

test "two views carve a corner, with undecided cubes along their outlines" {
  // The outline is at 0.5, so it touches two of the four layers of cubes.
  half = Mask.parse("#.")
  hull = carve([flat_view(0, 2, half), flat_view(1, 2, half)], unit_box, 2)
  expect (hull.lower_count, hull.upper_count) == (1 * 1 * 4, 3 * 3 * 4)
}

test "three discs carve the solid where three cylinders meet" {
  disc = Mask.filled_by(400, 400, (x, y) => (F64(x) - 199.5).hypot(F64(y) - 199.5) < 180.0)
  views = [flat_view(0, 1, disc), flat_view(1, 2, disc), flat_view(2, 0, disc)]
  hull = carve(views, unit_box, 6)

  radius = 180.0 / 399.5
  volume = 8.0 * (2.0 - F64(2.0).sqrt()) * radius.powi(3)
  expect 0.9 * volume < hull.lower_volume() < volume < hull.upper_volume() < 1.1 * volume
}

test "adding a view never raises the upper bound" (seed: u64) {
  var rng = random.new(seed), scene = random_scene(edit rng)
  depth = rng.below(5)
  before = carve(scene.views, scene.box, depth)
  scene.views.insert(rng.below(scene.views.size + 1), random_view(edit rng, scene.box))
  expect carve(scene.views, scene.box, depth).upper_count <= before.upper_count
}

test "adding a level never widens the bounds" (seed: u64) {
  var rng = random.new(seed)
  scene = random_scene(edit rng)
  depth = rng.below(4)
  coarse = carve(scene.views, scene.box, depth)
  fine = carve(scene.views, scene.box, depth + 1)
  expect 8 * coarse.lower_count <= fine.lower_count <= fine.upper_count <= 8 * coarse.upper_count
  expect coarse.lower_volume()
    <= fine.lower_volume()
    <= fine.upper_volume()
    <= coarse.upper_volume()
}

test "a bad depth or box is refused" {
  expect carve([], unit_box, -1) fails :bad_depth(-1)
  expect carve([], unit_box, 21) fails :bad_depth(21)
  expect carve([], Bounds { low: unit_box.high, high: unit_box.low }, 3) fails :bad_box
}
