import random
import vectors { vec3 }
import ./scenes {
  Scene, block_box, block_view, block_views, random_allowance, random_scene, square,
}
import ./silhouettes { Allowance, Bounds, Hull, Mask, Pose, Projection, View, carve, carve_flawed }

const empty = Layer { certain_count: 0, undecided_count: 0, lower_volume: 0.0, upper_volume: 0.0 }

fn solid(count: Int, volume: F64) -> Layer {
  Layer { certain_count: count, undecided_count: 0, lower_volume: volume, upper_volume: volume }
}

fn Layer.volumes(self) -> (F64, F64) { (@lower_volume, @upper_volume) }

fn Layer.counts(self) -> (Int, Int) { (@certain_count, @undecided_count) }

// Says whether both volumes of each layer are within a tenth of the one that's given for it.
fn are_about(layers: [Layer], volumes: [F64]) -> Bool {
  layers.size == volumes.size and every i, layer in layers {
    0.9 * volumes[i] <= layer.lower_volume <= layer.upper_volume <= 1.1 * volumes[i]
  }
}

test "one large cube is shared among the layers" {
  expect carve([], block_box, 3).layers(each(Axis.all), [2.0, 5.0])
    == [solid(128, 128.0), solid(192, 192.0), solid(192, 192.0)]
}

test "a block's layers have its certain and undecided cubes" {
  layers = carve(block_views(), block_box, 8).layers(:z, [1.0, 3.0, 7.0])
  expect layers.size == 4 and layers[0] == empty and layers[3] == empty
  expect layers[1].counts() == (492_156, 65_544) and layers[2].counts() == (1_508_220, 131_080)
  expect are_about(layers[1..3], [16.0, 48.0])
}

test "each axis has its own layers" {
  notched = Mask.filled_by(16, 16, (x, y) => square((6, 6)).has(x, y) and (x, y) != (6, 7))
  hull = carve([block_view(0, 1, notched)], block_box, 8)
  expect are_about(hull.layers(:x, [3.0]), [16.0, 96.0])
  expect are_about(hull.layers(:y, [3.0]), [24.0, 88.0])
  expect are_about(hull.layers(:z, [3.0]), [42.0, 70.0])
}

test "a carving that forgives objections has layers too" {
  hull = carve_flawed(block_views(), block_box, 8, Allowance { forgiven: 2 })
  expect are_about(hull.layers(:z, [2.0, 6.0]), [32.0, 192.0, 32.0])
}

test "with no cuts inside the box, one layer is the whole carving" {
  hull = carve(block_views(), block_box, 8)
  whole = Layer {
    certain_count: 2_000_376,
    undecided_count: 196_624,
    lower_volume: hull.lower_volume(),
    upper_volume: hull.upper_volume(),
  }

  expect hull.layers(:z, []) == [whole]
  expect hull.layers(:z, [-1.0, 0.0, 8.0, 100.0]) == [empty, empty, whole, empty, empty]
}

test "cuts are in the caller's units" {
  hull = carve([], Bounds { low: vec3(-4.0, 10.0, 0.0), high: vec3(4.0, 18.0, 8.0) }, 3)
  expect hull.layers(:y, [12.0]) == [solid(128, 128.0), solid(384, 384.0)]
  expect hull.layers(:x, [1.0]) == [solid(320, 320.0), solid(192, 192.0)]
}

test "the deepest level is measured without visiting its cubes" {
  expect carve([], block_box, 20).layers(:x, [2.0])
    == [solid(1 << 58, 128.0), solid(3 << 58, 384.0)]
}

test "cubes that many cuts go through aren't visited for each" {
  sheet = Bounds { ..block_box, high: vec3(8.0, 8.0, 1.0 / 128.0) }
  cuts = List.filled_by(16_383, i => F64(i + 1) / 16_384.0 / 128.0)
  layers = carve([], sheet, 9).layers(:z, cuts)
  expect layers[..16_383].all(layer => layer == Layer { ..empty, upper_volume: 0.5 / 16_384.0 })
  expect layers[16_383].counts() == (0, 512 * 512)
}

test "the first cut that's out of order or not finite is refused" {
  hull = carve([], block_box, 3)
  expect hull.layers(:z, [1.0, 5.0, 2.0]) fails :out_of_order(2)
  expect hull.layers(:z, [2.0, 2.0]) fails :out_of_order(1)
  expect hull.layers(:z, [-0.0, 0.0]) fails :out_of_order(1)

  odd = each(F64.infinity(), -F64.infinity(), F64.nan())
  expect hull.layers(:z, [odd]) fails :not_finite(0)
  expect hull.layers(:z, [3.0, odd, 1.0]) fails :not_finite(1)
  expect hull.layers(:z, [3.0, 1.0, odd]) fails :out_of_order(1)
}

expect CutError.not_finite(0).text() == "cuts[0] must be finite"
expect CutError.out_of_order(2).text() == "cuts[2] must be greater than the cut before it"

test "a cube whose middle is on a cut is in the lower layer, and a thin layer may count none" {
  expect carve([], block_box, 3).layers(each(Axis.all), [2.25, 2.5, 2.75, 3.25])
    == [solid(128, 144.0), solid(64, 16.0), solid(0, 16.0), solid(0, 32.0), solid(320, 304.0)]
  expect carve([], block_box, 0).layers(:z, [4.0]) == [solid(1, 256.0), solid(0, 256.0)]
}

test "a cube that a cut goes through gives each layer its part, and is counted in one" {
  hull = carve([], block_box, 3)
  expect hull.layers(:z, [2.25, 2.375]) == [solid(128, 144.0), solid(0, 8.0), solid(384, 360.0)]
  expect hull.layers(:x, [2.5]) == [solid(192, 160.0), solid(320, 352.0)]
}

test "equal layers of a solid box have equal volumes" {
  hull = carve([], Bounds { low: vec3(0.0, 0.0, 0.0), high: vec3(100.0, 100.0, 100.0) }, 8)
  expect hull.layers(:z, List.filled_by(99, i => F64(i + 1))).map(layer => layer.volumes())
    == List.filled(100, (10_000.0, 10_000.0))
}

test "a thin box's layers have their parts, and the highest that's in it has what sticks out" {
  hull = carve([], Bounds { low: vec3(0.0, 0.0, 0.0), high: vec3(100.0, 100.0, 1.0) }, 4)
  sheet = Layer { ..empty, undecided_count: 256, upper_volume: 62_500.0 }
  expect hull.layers(:z, [1.0]) == [sheet, empty]
  expect hull.layers(:z, [0.0, 1.0]) == [empty, sheet, empty]

  // The cubes' middles are at 3.125, which is beyond the box.
  (lower, upper) =
    (Layer { ..empty, upper_volume: 5_000.0 }, Layer { ..sheet, upper_volume: 57_500.0 })
  expect hull.layers(:z, [0.5, 1.0]) == [lower, upper, empty]
  expect hull.layers(:z, [0.5, 2.0, 4.0]) == [lower, upper, empty, empty]

  // As a float, 0.999 is a little less than that.
  expect hull.layers(:z, [0.999]).map(layer => layer.volumes())
    == [(0.0, 9_990.0), (0.0, F64(52_510.0).nextafter(F64.infinity()))]
}

test "a layer's counts go by middles, and its volumes by parts, where cubes stick out of the box" {
  hull = carve([], Bounds { low: vec3(-4.0, 10.0, 0.0), high: vec3(4.0, 13.5, 8.0) }, 3)
  expect hull.layers(:y, [12.5, 13.25, 13.5]) == [
    solid(192, 160.0),
    Layer { ..empty, lower_volume: 32.0, upper_volume: 48.0 },
    Layer { ..empty, undecided_count: 64, upper_volume: 48.0 },
    empty,
  ]
}

test "a layer may be an eighth of a cube thick, at the deepest level" {
  part = F64(2.0).powi(-14)
  expect carve([], block_box, 20).layers(:x, [F64(2.0).powi(-20)])
    == [solid(0, part), solid(1 << 60, 512.0 - part)]
}

// The first example of README.md.
fn two_cylinders() -> Hull {
  disc = Mask.filled_by(256, 256, (x, y) => (F64(x) - 127.5).hypot(F64(y) - 127.5) < 100.0)
  views = [vec3(5.0, 0.0, 0.0), vec3(0.0, 5.0, 0.0)].map(eye => {
    pose = Pose { eye, target: vec3(0.0, 0.0, 0.0), up: vec3(0.0, 0.0, 1.0) }
    View { mask: disc, projection: Projection.orthographic(pose, 100.0, 256, 256) }
  })

  carve(views, Bounds { low: vec3(-1.2, -1.2, -1.2), high: vec3(1.2, 1.2, 1.2) }, 8)
}

test "the layers of two cylinders have their true volumes between their bounds" {
  hull = two_cylinders()
  middle = hull.layers(:z, [0.0, 0.05, 0.1])[1..3]
  expect middle.map(layer => "{layer.lower_volume.to_fixed(4)} {layer.upper_volume.to_fixed(4)}")
    == ["0.1975 0.2013", "0.1970 0.2013"]
  expect middle[0].counts() == (224_720, 4_260)

  // At height z, the solid is a square whose area is 4 * (1 - z * z).
  cuts = List.filled_by(41, i => F64(i - 20) / 20.0)
  for at, layer in hull.layers(:z, cuts)[1..41] {
    (low, high) = (cuts[at], cuts[at + 1])
    volume = 4.0 * (high - low - (high.powi(3) - low.powi(3)) / 3.0)
    expect layer.lower_volume <= volume <= layer.upper_volume
  }
}

test "a carving with nothing left has empty layers" {
  blank = block_view(0, 1, Mask.filled_by(16, 16, (_, _) => false))
  expect carve([blank], block_box, 5).layers(:x, [4.0]) == [empty, empty]
}

test "a box may be wider than the largest float, or a few of the least floats wide" {
  most = F64.max_value()
  huge = carve([], Bounds { low: vec3(-most, -most, -most), high: vec3(most, most, most) }, 20)
  half = Layer { ..solid(1 << 59, most), upper_volume: F64.infinity() }
  expect huge.layers(:y, [-most, 5e-324, most]) == [empty, half, half, empty]

  tiny = carve([], Bounds { low: vec3(0.0, 0.0, 0.0), high: vec3(1e-323, 1e-323, 1e-323) }, 20)
  speck = Layer { ..solid(1 << 59, 0.0), upper_volume: 5e-324 }
  expect tiny.layers(:y, [5e-324]) == [speck, speck]
}

fn Axis.number(self) -> Int {
  match self {
    :x => 0
    :y => 1
    :z => 2
  }
}

// The plain model of the counts. It takes each cube apart into smallest ones, and gives each to the
// layer that holds its middle, or to the lower one if that's on a cut. What sticks out of the box
// goes no higher than the last layer that reaches into it.
fn counts_by_middles(hull: Hull, box: Bounds, axis: Axis, cuts: [F64]) -> List<(Int, Int)> {
  along = axis.number()
  var counts = List.filled(cuts.size + 1, (0, 0))
  for cube in hull.cubes() {
    (low, high) = (cube.bounds.low.component(along), cube.bounds.high.component(along))
    across = Int(2).pow(hull.depth - cube.level)
    for step in 0..across {
      middle = low + (high - low) * (F64(step) + 0.5) / F64(across)
      edit layer = counts[cuts.count(cut => cut < middle and cut < box.high.component(along))]
      if cube.state is :certain { layer.0 += across * across } else { layer.1 += across * across }
    }
  }

  counts
}

// The plain model of the volumes. It gives each layer the part of each cube that's in it.
fn volumes_by_parts(hull: Hull, box: Bounds, axis: Axis, cuts: [F64]) -> List<(F64, F64)> {
  along = axis.number()

  // Nothing is cut off beyond the box.
  ends = [-F64.infinity()]
    + cuts.map(cut => if cut < box.high.component(along) { cut } else { F64.infinity() })
    + [F64.infinity()]
  var volumes = List.filled(cuts.size + 1, (0.0, 0.0))
  for cube in hull.cubes() {
    (low, high) = (cube.bounds.low.component(along), cube.bounds.high.component(along))
    for at, edit volume in volumes {
      part = (high - low).powi(2) * max(min(high, ends[at + 1]) - max(low, ends[at]), 0.0)
      if cube.state is :certain { volume.0 += part }
      volume.1 += part
    }
  }

  volumes
}

test "layers match the plain model, and add up to the carving" (seed: u64, axis: Axis) {
  var rng = random.new(seed)
  scene = random_scene(edit rng)
  hull =
    carve_flawed(scene.views, scene.box, rng.below(6), random_allowance(edit rng, scene.views.size))
  low = scene.box.low.component(Int(axis))
  cuts = List.filled_by(rng.below(40), _ => low - 0.2 + 1.9 * rng.float()).sorted()

  layers = hull.layers(axis, cuts)
  expect layers.map(layer => layer.counts()) == counts_by_middles(hull, scene.box, axis, cuts)
  expect layers.sum(layer => layer.certain_count) == hull.lower_count
  expect layers.sum(layer => layer.undecided_count) == hull.upper_count - hull.lower_count
  for at, (lower, upper) in volumes_by_parts(hull, scene.box, axis, cuts) {
    expect (layers[at].lower_volume - lower).abs() < 1e-11
    expect (layers[at].upper_volume - upper).abs() < 1e-11
  }
}

// Every number here is a float, so the models' middles and volumes are exact.
test "layers match the plain model when cuts are on faces and middles" (seed: u64, axis: Axis) {
  var rng = random.new(seed)
  box = Bounds { ..block_box, high: vec3(8.0, F64(1 + rng.below(32)) / 4.0, 5.25) }
  hull = carve_flawed(block_views(), box, rng.below(5), random_allowance(edit rng, 3))
  cuts = List.filled_by(40, i => F64(i) / 4.0 - 1.0).filter(_ => rng.below(3) == 0)
  expect hull.layers(axis, cuts).map(layer => layer.counts())
    == counts_by_middles(hull, box, axis, cuts)
  expect hull.layers(axis, cuts).map(layer => layer.volumes())
    == volumes_by_parts(hull, box, axis, cuts)
}

test "another view or level never raises a layer's upper volume" (seed: u64, axis: Axis) {
  var rng = random.new(seed)
  Scene { views, box } = random_scene(edit rng)
  depth = rng.below(5)
  low = box.low.component(Int(axis))
  cuts = List.filled_by(rng.below(40), _ => low - 0.2 + 1.9 * rng.float()).sorted()

  before = carve(views[1..], box, depth).layers(axis, cuts)
  for hull in [carve(views, box, depth), carve(views[1..], box, depth + 1)] {
    for at, layer in hull.layers(axis, cuts) {
      expect layer.upper_volume <= before[at].upper_volume
    }
  }
}
