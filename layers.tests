import vectors { vec3 }
import ./scenes { block_box, block_view, block_views, square }
import ./silhouettes { Allowance, Bounds, Mask, carve, carve_flawed }

const empty = Layer { certain_count: 0, undecided_count: 0, lower_volume: 0.0, upper_volume: 0.0 }

fn solid(count: Int, volume: F64) -> Layer {
  Layer { certain_count: count, undecided_count: 0, lower_volume: volume, upper_volume: volume }
}

fn Layer.counts(self) -> (Int, Int) { (@certain_count, @undecided_count) }

// Says whether both volumes of each layer are within a tenth of the one that's given for it.
fn are_about(layers: [Layer], volumes: [F64]) -> Bool {
  layers.size == volumes.size and every i, layer in layers {
    0.9 * volumes[i] <= layer.lower_volume <= layer.upper_volume <= 1.1 * volumes[i]
  }
}

test "one large cube is shared among the layers" {
  expect carve([], block_box, 3).layers(:z, [2.0, 5.0])
    == [solid(128, 128.0), solid(192, 192.0), solid(192, 192.0)]
}

test "a block's layers have its certain and undecided cubes" {
  layers = carve(block_views(), block_box, 8).layers(:z, [1.0, 3.0, 7.0])
  expect layers.size == 4 and layers[0] == empty and layers[3] == empty
  expect layers[1].counts() == (492_156, 65_544) and layers[2].counts() == (1_508_220, 131_080)
  expect are_about(layers[1..3], [16.0, 48.0])
}

test "each axis has its own layers" {
  notched = Mask.filled_by(16, 16, (x, y) => square((6, 6)).has(x, y) and (x, y) != (6, 7))
  hull = carve([block_view(0, 1, notched)], block_box, 8)
  expect are_about(hull.layers(:x, [3.0]), [16.0, 96.0])
  expect are_about(hull.layers(:y, [3.0]), [24.0, 88.0])
  expect are_about(hull.layers(:z, [3.0]), [42.0, 70.0])
}

test "a carving that forgives objections has layers too" {
  hull = carve_flawed(block_views(), block_box, 8, Allowance { forgiven: 2 })
  expect are_about(hull.layers(:z, [2.0, 6.0]), [32.0, 192.0, 32.0])
}

test "with no cuts inside the box, one layer is the whole carving" {
  hull = carve(block_views(), block_box, 8)
  whole = Layer {
    certain_count: 2_000_376,
    undecided_count: 196_624,
    lower_volume: hull.lower_volume(),
    upper_volume: hull.upper_volume(),
  }

  expect hull.layers(:z, []) == [whole]
  expect hull.layers(:z, [-1.0, 0.0, 8.0, 100.0]) == [empty, empty, whole, empty, empty]
}

test "cuts are in the caller's units" {
  hull = carve([], Bounds { low: vec3(-4.0, 10.0, 0.0), high: vec3(4.0, 18.0, 8.0) }, 3)
  expect hull.layers(:y, [12.0]) == [solid(128, 128.0), solid(384, 384.0)]
  expect hull.layers(:x, [1.0]) == [solid(320, 320.0), solid(192, 192.0)]
}

test "the deepest level is measured without visiting its cubes" {
  expect carve([], block_box, 20).layers(:x, [2.0])
    == [solid(1 << 58, 128.0), solid(3 << 58, 384.0)]
}

test "the first cut that's out of order or not finite is refused" {
  hull = carve([], block_box, 3)
  expect hull.layers(:z, [1.0, 5.0, 2.0]) fails :out_of_order(2)
  expect hull.layers(:z, [2.0, 2.0]) fails :out_of_order(1)
  expect hull.layers(:z, [-0.0, 0.0]) fails :out_of_order(1)

  odd = each(F64.infinity(), -F64.infinity(), F64.nan())
  expect hull.layers(:z, [odd]) fails :not_finite(0)
  expect hull.layers(:z, [3.0, odd, 1.0]) fails :not_finite(1)
  expect hull.layers(:z, [3.0, 1.0, odd]) fails :out_of_order(1)
}

expect CutError.not_finite(0).text() == "cuts[0] must be finite"
expect CutError.out_of_order(2).text() == "cuts[2] must be greater than the cut before it"
