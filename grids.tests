import ./cells { span }

test "the longest side spans the grid, and the others are bracketed" {
  grid = try Grid.over(Bounds { low: vec3(-1.0, 0.0, 7.0), high: vec3(0.0, 3.0, 8.5) })
  expect grid.extent.inner == Corner { x: span / 3, y: span, z: span / 2 }
  expect grid.extent.outer == Corner { x: span / 3 + 1, y: span, z: span / 2 }
  expect grid.volume_of(5, 1).round_down() == 5.0 * 1.5 * 1.5 * 1.5
}

test "a box may be wider than the largest float, and thinner than a step" {
  most = F64.max_value()
  grid = try Grid.over(Bounds { low: vec3(-most, 0.0, 0.0), high: vec3(most, most, 1e-300) })
  expect grid.extent.inner == Corner { x: span, y: span / 2, z: 0 }
  expect grid.extent.outer == Corner { x: span, y: span / 2, z: 1 }
}

test "a box that's flat, inside out or endless has no grid" {
  top = each(0.0, -1.0, F64.nan(), F64.infinity())
  expect Grid.over(Bounds { low: vec3(0.0, 0.0, 0.0), high: vec3(1.0, 1.0, top) }) is none
}

test "a slice is below a cut that's on its middle, and above one that's a float lower" {
  grid = try Grid.over(Bounds { low: vec3(-4.0, 10.0, 0.0), high: vec3(4.0, 18.0, 8.0) })
  just_under = F64.from_bits(F64(11.5).bits() - 1)
  expect [10.0, 10.25, 10.5, 11.0, just_under, 11.5, 17.5].map(cut => {
    grid.slices_below(1, cut, 3)
  }) == [0, 0, 1, 1, 1, 2, 8]

  // In floats, both of these would be 4 from the low face, and so on the middle.
  expect (grid.slices_below(0, -5e-324, 0), grid.slices_below(0, 5e-324, 0)) == (0, 1)
}

test "a cut that's not inside the box has every slice on one side" {
  grid = try Grid.over(Bounds { low: vec3(0.0, 0.0, 0.0), high: vec3(100.0, 100.0, 1.0) })
  expect [-F64.max_value(), 0.0, 0.99, 1.0, F64.max_value()].map(cut => {
    grid.slices_below(2, cut, 4)
  }) == [0, 0, 0, 16, 16]
}
