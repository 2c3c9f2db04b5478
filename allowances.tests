import random
import vectors { vec3 }
import ./scenes { block_box, block_view, block_views, has_volume, random_scene, square }
import ./silhouettes { Mask, carve, carve_flawed }

test "a margin on one view of three changes nothing that the others carve" {
  expect has_volume(
    carve_flawed(block_views(), block_box, 8, Allowance { margins: [1, 0, 0] }),
    64.0,
  )
}

test "a margin grows the solid, and not what's unexplained" {
  stray = Mask.filled_by(16, 16, (x, y) => square().has(x, y) or (x, y) == (0, 0))
  hull = carve_flawed([block_view(0, 1, stray)], block_box, 8, Allowance { margins: [1] })
  expect has_volume(hull, 288.0)
  expect hull.state_at(vec3(1.5, 1.5, 4.0)) == :certain
  expect hull.unexplained == [Mask.filled_by(16, 16, (x, y) => (x, y) == (0, 0))]
}

test "a margin's strip along the frame's edges carves nothing" {
  views = [block_view(0, 1, Mask.filled_by(8, 8, (_, _) => false), shift: 0.0)]
  narrow = carve_flawed(views, block_box, 8, Allowance { margins: [1] })
  expect has_volume(narrow, 224.0)
  expect narrow.state_at(vec3(0.5, 4.0, 4.0)) == :certain
  expect narrow.state_at(vec3(4.0, 4.0, 4.0)) == :excluded

  for margin in [4, 1_000_000, Int.max_value()] {
    wide = carve_flawed(views, block_box, 8, Allowance { margins: [margin] })
    expect (wide.lower_volume(), wide.upper_volume()) == (512.0, 512.0)
  }
}

test "a negative margin is refused, and so are too few margins or too many" {
  views = block_views()
  expect carve_flawed(views, block_box, 8, Allowance {
    margins: [0, -1, 0],
  }) fails :negative_margin(1, -1)

  expect carve_flawed(views, block_box, 8, Allowance { margins: [1] }) fails :wrong_margin_count(
    3,
    1,
  )
  expect carve_flawed([], block_box, 8, Allowance { margins: [1] }) fails :wrong_margin_count(0, 1)
  expect carve_flawed(views, block_box, 21, Allowance {}) fails :bad_depth(21)
  expect AllowanceError.negative_margin(1, -2).text()
    == "a margin must be 0 or more, but that of view 1 is -2"
}

test "margins of 0 give the answers that `carve` does" (seed: u64) {
  var rng = random.new(seed)
  scene = random_scene(edit rng)
  depth = rng.below(5)
  plain = carve(scene.views, scene.box, depth)
  hull = carve_flawed(scene.views, scene.box, depth, Allowance { margins: scene.views.map(_ => 0) })
  expect hull.cubes() == plain.cubes() and hull.unexplained == plain.unexplained
}
