import ./cells { span }

test "the longest side spans the grid, and the others are bracketed" {
  grid = try Grid.over(Bounds { low: vec3(-1.0, 0.0, 7.0), high: vec3(0.0, 3.0, 8.5) })
  expect grid.extent.inner == Corner { x: span / 3, y: span, z: span / 2 }
  expect grid.extent.outer == Corner { x: span / 3 + 1, y: span, z: span / 2 }
  expect grid.volume_of(5, 1).round_down() == 5.0 * 1.5 * 1.5 * 1.5
}

test "a box may be wider than the largest float, and thinner than a step" {
  most = F64.max_value()
  grid = try Grid.over(Bounds { low: vec3(-most, 0.0, 0.0), high: vec3(most, most, 1e-300) })
  expect grid.extent.inner == Corner { x: span, y: span / 2, z: 0 }
  expect grid.extent.outer == Corner { x: span, y: span / 2, z: 1 }
}

test "a box that's flat, inside out or endless has no grid" {
  top = each(0.0, -1.0, F64.nan(), F64.infinity())
  expect Grid.over(Bounds { low: vec3(0.0, 0.0, 0.0), high: vec3(1.0, 1.0, top) }) is none
}
