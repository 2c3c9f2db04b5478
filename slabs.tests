import vectors { vec3 }

test "a slice is below a cut that's on its middle, and above one that's a float lower" {
  grid = try Grid.over(Bounds { low: vec3(-4.0, 10.0, 0.0), high: vec3(4.0, 18.0, 8.0) })
  just_under = F64.from_bits(F64(11.5).bits() - 1)
  expect [10.0, 10.25, 10.5, 11.0, just_under, 11.5, 17.5].map(cut => {
    Height.new(cut, grid, 1, 3).nearest_edge
  }) == [0, 0, 1, 1, 1, 2, 8]

  // In floats, both of these would be 4 from the low face, and so on the middle.
  expect [-5e-324, 5e-324].map(cut => Height.new(cut, grid, 0, 0).nearest_edge) == [0, 1]
}

test "a cut that's not inside the box has every slice on one side" {
  grid = try Grid.over(Bounds { low: vec3(0.0, 0.0, 0.0), high: vec3(100.0, 100.0, 1.0) })
  expect [-F64.max_value(), 0.0, 0.99, 1.0, F64.max_value()].map(cut => {
    Height.new(cut, grid, 2, 4).nearest_edge
  }) == [0, 0, 0, 16, 16]
}
