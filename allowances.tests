import random
import vectors { Vec3, vec3 }
import ./scenes {
  Scene, block_box, block_view, block_views, has_volume, objects_at, point_in, random_allowance,
  random_scene, random_view, square,
}
import ./silhouettes { Bounds, Hull, Mask, View, carve, carve_flawed }

test "a margin on one view of three changes nothing that the others carve" {
  expect has_volume(
    carve_flawed(block_views(), block_box, 8, Allowance { margins: [1, 0, 0] }),
    64.0,
  )
}

test "a margin grows the solid, and not what's unexplained" {
  stray = Mask.filled_by(16, 16, (x, y) => square().has(x, y) or (x, y) == (0, 0))
  hull = carve_flawed([block_view(0, 1, stray)], block_box, 8, Allowance { margins: [1] })
  expect has_volume(hull, 288.0)
  expect hull.state_at(vec3(1.5, 1.5, 4.0)) == :certain
  expect hull.unexplained == [Mask.filled_by(16, 16, (x, y) => (x, y) == (0, 0))]
}

test "a margin's strip along the frame's edges carves nothing" {
  views = [block_view(0, 1, Mask.filled_by(8, 8, (_, _) => false), shift: 0.0)]
  narrow = carve_flawed(views, block_box, 8, Allowance { margins: [1] })
  expect has_volume(narrow, 224.0)
  expect narrow.state_at(vec3(0.5, 4.0, 4.0)) == :certain
  expect narrow.state_at(vec3(4.0, 4.0, 4.0)) == :excluded

  for margin in [4, 1_000_000, Int.max_value()] {
    wide = carve_flawed(views, block_box, 8, Allowance { margins: [margin] })
    expect (wide.lower_volume(), wide.upper_volume()) == (512.0, 512.0)
  }
}

test "a negative margin is refused, and so are too few margins or too many" {
  views = block_views()
  expect carve_flawed(views, block_box, 8, Allowance {
    margins: [0, -1, 0],
  }) fails :negative_margin(1, -1)

  expect carve_flawed(views, block_box, 8, Allowance { margins: [1] }) fails :wrong_margin_count(
    3,
    1,
  )
  expect carve_flawed([], block_box, 8, Allowance { margins: [1] }) fails :wrong_margin_count(0, 1)
  expect carve_flawed(views, block_box, 21, Allowance {}) fails :bad_depth(21)
  expect AllowanceError.negative_margin(1, -2).text()
    == "a margin must be 0 or more, but that of view 1 is -2"
}

test "margins of 0 give the answers that `carve` does" (seed: u64) {
  var rng = random.new(seed)
  scene = random_scene(edit rng)
  depth = rng.below(5)
  plain = carve(scene.views, scene.box, depth)
  hull = carve_flawed(scene.views, scene.box, depth, Allowance { margins: scene.views.map(_ => 0) })
  expect hull.cubes() == plain.cubes() and hull.unexplained == plain.unexplained
}

fn forgiving(views: [View], forgiven: Int, margins: [Int] = []) -> Hull {
  carve_flawed(views, block_box, 8, Allowance { margins, forgiven })
}

test "a point stays if no more views object to it than are forgiven" {
  expect has_volume(forgiving(block_views(), 0), 64.0)
  expect has_volume(forgiving(block_views(), 1), 64.0)

  hull = forgiving(block_views(), 2)
  expect has_volume(hull, 256.0)
  expect hull.state_at(vec3(1.0, 4.0, 4.0)) == :certain
  expect hull.state_at(vec3(1.0, 1.0, 4.0)) == :excluded
}

test "forgiving every view carves nothing" {
  hull = forgiving(block_views(), each(3, 1000, Int.max_value()))
  expect (hull.lower_volume(), hull.upper_volume()) == (512.0, 512.0)
}

test "a negative number to forgive is refused" {
  expect forgiving(block_views(), -1) fails :negative_forgiven(-1)
  expect AllowanceError.negative_forgiven(-1).text()
    == "the number of objections to forgive must be 0 or more, but it's -1"
}

// Returns the error for carving a box that has no volume from two views.
fn refusal_of(margins: [Int], forgiven: Int, depth: Int) -> Text {
  flat = Bounds { low: vec3(0.0, 0.0, 0.0), high: vec3(1.0, 1.0, 0.0) }
  _ = carve_flawed(block_views()[..2], flat, depth, Allowance { margins, forgiven }) catch e {
    return "{e}"
  }

  "it wasn't refused"
}

test "a call with several mistakes is refused for one at a time" {
  expect refusal_of([-2], -1, 21) == "the 2 views need a margin each, or none at all, but got 1"
  expect refusal_of([-2, -3], -1, 21) == "a margin must be 0 or more, but that of view 0 is -2"
  expect refusal_of([0, 0], -1, 21)
    == "the number of objections to forgive must be 0 or more, but it's -1"
  expect refusal_of([0, 0], 0, 21) == "the depth must be from 0 to 20, but it's 21"
  expect refusal_of([0, 0], 0, 3)
    == "the box must be finite, with `low` less than `high` on every axis"
}

test "a blank picture is outvoted" {
  views = block_views() + [block_view(0, 1, Mask.filled_by(16, 16, (_, _) => false))]
  strict = forgiving(views, 0)
  expect (strict.lower_volume(), strict.upper_volume()) == (0.0, 0.0)

  hull = forgiving(views, 1)
  expect has_volume(hull, 64.0) and hull.unexplained.all(gaps => gaps.count() == 0)
  expect has_volume(forgiving(views, 1, [1, 1, 1, 1]), 216.0)
}

test "different views are forgiven in different places" {
  var views = block_views()
  views[0].mask = square((6, 6))
  views[1].mask = square((9, 9))
  expect has_volume(forgiving(views, 0), 56.0) and has_volume(forgiving(views, 1), 64.0)
}

test "where two holes cross, forgiving one isn't enough" {
  var views = block_views()
  views[0].mask = square((6, 6))
  views[1].mask = square((6, 6))
  expect has_volume(forgiving(views, 0), 57.0)

  hull = forgiving(views, 1)
  expect has_volume(hull, 63.0)
  expect hull.state_at(vec3(2.5, 2.5, 2.5)) == :excluded
  expect hull.state_at(vec3(2.5, 2.5, 4.0)) == :certain
}

test "a view doesn't object within its margin, so another can be forgiven there" {
  expect has_volume(forgiving(block_views(), 1, [1, 0, 0]), 128.0)
}

test "a view that's given twice counts twice, and one that sees nothing offsets nothing" {
  top = block_views()[0]
  blind = block_view(0, 1, Mask.filled_by(16, 16, (_, _) => false), shift: 100.0)
  expect has_volume(forgiving([blind, top, top], 1), 128.0)

  once = forgiving([blind, top], 1)
  expect (once.lower_volume(), once.upper_volume()) == (512.0, 512.0)
}

fn objects_to(view: View, margin: Int, point: Vec3<F64>) -> Bool {
  (x, y) = view.projection.project(point) else return false
  objects_at(
    view.mask,
    margin,
    x.floor().to_int_clamped(-1, 1000),
    y.floor().to_int_clamped(-1, 1000),
  )
}

test "a point is only carved if too many views object, and only certain if they don't" (seed: u64) {
  var rng = random.new(seed), scene = random_scene(edit rng)
  for _ in 0..rng.below(5) { scene.views.push(random_view(edit rng, scene.box)) }
  allowance = random_allowance(edit rng, scene.views.size)
  hull = carve_flawed(scene.views, scene.box, rng.below(6), allowance)
  for _ in 0..200 {
    point = point_in(edit rng, scene.box)
    var objections = 0
    for i, view in scene.views {
      objections += Int(objects_to(view, allowance.margins[i], point))
    }

    expect hull.state_at(point)
      != if objections > allowance.forgiven { :certain } else { :excluded }
  }
}

test "the upper bound falls with a view or a level, and rises with a greater allowance" (
  seed: u64,
) {
  var rng = random.new(seed)
  Scene { views, box } = random_scene(edit rng)
  (depth, allowance) = (rng.below(4), random_allowance(edit rng, views.size))
  before = carve_flawed(views, box, depth, allowance)

  finer = carve_flawed(views, box, depth + 1, allowance)
  expect 8 * before.lower_count <= finer.lower_count and finer.upper_count <= 8 * before.upper_count

  one_more = Allowance { ..allowance, margins: allowance.margins + [rng.below(3)] }
  expect carve_flawed(views + [random_view(edit rng, box)], box, depth, one_more).upper_count
    <= before.upper_count

  kinder = Allowance { ..allowance, forgiven: allowance.forgiven + 1 }
  expect carve_flawed(views, box, depth, kinder).upper_count >= before.upper_count

  wider = Allowance { ..allowance, margins: allowance.margins.map(margin => margin + rng.below(3)) }
  expect carve_flawed(views, box, depth, wider).upper_count >= before.upper_count
}

test "the views' order doesn't change the cubes" (seed: u64) {
  var rng = random.new(seed)
  Scene { views, box } = random_scene(edit rng)
  allowance = random_allowance(edit rng, views.size)
  var order = List.filled_by(views.size, i => i)
  rng.shuffle(edit order)
  shuffled = Allowance { ..allowance, margins: order.map(i => allowance.margins[i]) }
  expect carve_flawed(order.map(i => views[i]), box, 4, shuffled).cubes()
    == carve_flawed(views, box, 4, allowance).cubes()
}

test "each level about halves the gap between the bounds" {
  var views = block_views()
  views[0].mask = square((6, 6))
  allowance = Allowance { margins: [0, 1, 0], forgiven: each(1, 2) }
  gaps = [5, 6, 7].map(depth => {
    hull = carve_flawed(views, block_box, depth, allowance)
    hull.upper_volume() - hull.lower_volume()
  })

  expect gaps[1] < 0.6 * gaps[0] and gaps[2] < 0.6 * gaps[1]
}
