import random
import vectors { Vec3, vec3 }
import ./exact { Exact }
import ./exact_images { exact_image }
import ./scenes { flat_view, point_in, random_scene, random_view, unit_box }

test "with no views, the whole box is certain" {
  hull = carve([], Bounds { low: vec3(-1.0, 0.0, 5.0), high: vec3(3.0, 2.0, 6.0) }, 3)
  expect (hull.lower_count, hull.upper_count) == (64, 64)
  expect (hull.lower_volume(), hull.upper_volume()) == (8.0, 8.0)
}

test "cubes that cross a face of the box are undecided" {
  hull = carve([], Bounds { ..unit_box, high: vec3(1.0, 1.0, 0.3) }, 2)
  expect (hull.lower_volume(), hull.upper_volume()) == (0.25, 0.5)
}

test "the deepest level can be counted" {
  expect carve([], unit_box, max_depth).upper_count == 1 << 60
}

test "a blank picture of the whole box leaves nothing" {
  expect carve([flat_view(0, 1, Mask.parse("..\n.."))], unit_box, each(0, 5)).upper_count == 0
}

test "two views carve a corner, with undecided cubes along their outlines" {
  // The outline is at 0.5, so it touches two of the four layers of cubes.
  half = Mask.parse("#.")
  hull = carve([flat_view(0, 2, half), flat_view(1, 2, half)], unit_box, 2)
  expect (hull.lower_count, hull.upper_count) == (1 * 1 * 4, 3 * 3 * 4)
}

test "three discs carve the solid where three cylinders meet" {
  disc = Mask.filled_by(400, 400, (x, y) => (F64(x) - 199.5).hypot(F64(y) - 199.5) < 180.0)
  views = [flat_view(0, 1, disc), flat_view(1, 2, disc), flat_view(2, 0, disc)]
  hull = carve(views, unit_box, 6)

  radius = 180.0 / 399.5
  volume = 8.0 * (2.0 - F64(2.0).sqrt()) * radius.powi(3)
  expect 0.9 * volume < hull.lower_volume() < volume < hull.upper_volume() < 1.1 * volume
}

test "adding a view never raises the upper bound" (seed: u64) {
  var rng = random.new(seed), scene = random_scene(edit rng)
  depth = rng.below(5)
  before = carve(scene.views, scene.box, depth)
  scene.views.insert(rng.below(scene.views.size + 1), random_view(edit rng, scene.box))
  expect carve(scene.views, scene.box, depth).upper_count <= before.upper_count
}

test "adding a level never widens the bounds" (seed: u64) {
  var rng = random.new(seed)
  scene = random_scene(edit rng)
  depth = rng.below(4)
  coarse = carve(scene.views, scene.box, depth)
  fine = carve(scene.views, scene.box, depth + 1)
  expect 8 * coarse.lower_count <= fine.lower_count <= fine.upper_count <= 8 * coarse.upper_count
  expect coarse.lower_volume()
    <= fine.lower_volume()
    <= fine.upper_volume()
    <= coarse.upper_volume()
}

test "a bad depth or box is refused" {
  expect carve([], unit_box, -1) fails :bad_depth(-1)
  expect carve([], unit_box, 21) fails :bad_depth(21)
  expect carve([], Bounds { low: unit_box.high, high: unit_box.low }, 3) fails :bad_box
}

test "cubes come back in the caller's units, as large as they can be" {
  box = Bounds { low: vec3(1.0, 2.0, 3.0), high: vec3(5.0, 4.0, 4.0) }
  cubes = carve([], box, 1).cubes()
  expect cubes == [
    Cube {
      bounds: Bounds { low: box.low, high: vec3(3.0, 4.0, 5.0) },
      level: 1,
      state: :undecided,
    },
    Cube {
      bounds: Bounds { low: vec3(3.0, 2.0, 3.0), high: vec3(5.0, 4.0, 5.0) },
      level: 1,
      state: :undecided,
    },
  ]

  expect carve([], unit_box, 9).cubes() == [Cube { bounds: unit_box, level: 0, state: :certain }]
}

test "a cube's children come back with x changing fastest, and z slowest" {
  cubes = carve([], Bounds { ..unit_box, high: vec3(2.0, 1.5, 1.5) }, 1).cubes()
  expect cubes.map(cube => (cube.bounds.low, cube.state)) == [
    (vec3(0.0, 0.0, 0.0), :certain),
    (vec3(1.0, 0.0, 0.0), :certain),
    (vec3(0.0, 1.0, 0.0), :undecided),
    (vec3(1.0, 1.0, 0.0), :undecided),
    (vec3(0.0, 0.0, 1.0), :undecided),
    (vec3(1.0, 0.0, 1.0), :undecided),
    (vec3(0.0, 1.0, 1.0), :undecided),
    (vec3(1.0, 1.0, 1.0), :undecided),
  ]
}

test "the box's faces belong to it, and nothing beyond them does" {
  box = Bounds { low: vec3(0.1, 0.0, 0.0), high: vec3(0.7, 4.0, 2.0) }
  hull = carve([], box, 4)
  expect hull.state_at(box.low) == :certain and hull.state_at(box.high) == :undecided
  expect hull.state_at(vec3(0.2, 4.0, 2.0)) == :certain
  expect hull.state_at(vec3(0.2, 1.0, each(2.000001, -1e-300, F64.nan()))) == :excluded
}

// The plain model, from the spec's words: a picture excludes a point that falls on its background.
fn is_on_background(view: View, point: Vec3<F64>) -> Bool {
  [u, v, w] = view.projection.rows.map(r => r[0] * point.x + r[1] * point.y + r[2] * point.z + r[3])
    else panic("there are three rows")
  is_in_frame =
    w > 0.0 and 0.0 <= u / w < F64(view.mask.width) and 0.0 <= v / w < F64(view.mask.height)
  is_in_frame and not view.mask.has((u / w).to_int_clamped(), (v / w).to_int_clamped())
}

fn holds(box: Bounds, point: Vec3<F64>) -> Bool {
  [0, 1, 2].all(
    axis => box.low.component(axis) <= point.component(axis) <= box.high.component(axis)
  )
}

test "a point is only carved if it's on background, and only certain if it's not" (seed: u64) {
  var rng = random.new(seed)
  scene = random_scene(edit rng)
  hull = carve(scene.views, scene.box, rng.below(5))
  cubes = hull.cubes()
  for _ in 0..100 {
    point = point_in(edit rng, scene.box)
    state = hull.state_at(point)
    expect cubes.count(cube => holds(cube.bounds, point)) <= 1
    expect state == (cubes.first_where(cube => holds(cube.bounds, point))?.state else :excluded)
    expect state
      != if scene.views.any(view => is_on_background(view, point)) { :certain } else { :excluded }
  }
}

test "the cubes add up to the bounds" (seed: u64) {
  var rng = random.new(seed)
  scene = random_scene(edit rng)
  hull = carve(scene.views, scene.box, rng.below(5))
  var lower = 0, upper = 0, volume = 0.0
  for cube in hull.cubes() {
    count = Int(8).pow(hull.depth - cube.level)
    upper += count
    volume += (cube.bounds.high.x - cube.bounds.low.x).powi(3)
    if cube.state is :certain { lower += count } else { expect cube.level == hull.depth }
  }

  expect (lower, upper) == (hull.lower_count, hull.upper_count)
  expect volume.is_near(hull.upper_volume(), 1e-9)
}

test "two silhouettes that only share an outline keep the points on it" {
  views = [flat_view(0, 1, Mask.parse("#.")), flat_view(0, 2, Mask.parse(".#"))]
  hull = carve(views, unit_box, each(0..5))
  expect hull.state_at(vec3(0.5, 0.3, 0.3)) == :undecided and hull.lower_count == 0
}

test "a blank picture leaves what's outside its frame" {
  // The frame shows x from 0.3 to 0.7, and y from 0.3 to 0.7.
  rows = [[5.0, 0.0, 0.0, -1.5], [0.0, 5.0, 0.0, -1.5], [0.0, 0.0, 0.0, 1.0]]
  hull = carve(
    [View { mask: Mask.parse("..\n.."), projection: Projection.from_rows(rows) }],
    unit_box,
    3,
  )
  expect (hull.lower_count, hull.upper_count) == ((64 - 4 * 4) * 8, (64 - 2 * 2) * 8)
  expect hull.state_at(vec3(0.5, 0.5, 0.5)) == :excluded
  expect hull.state_at(vec3(0.5, each(0.1, 0.9), 0.5)) == :certain
}

test "a camera inside the box only carves what's in front of it" {
  pose = Pose { eye: vec3(0.5, 0.5, 0.5), target: vec3(0.5, 1.0, 0.5), up: vec3(0.0, 0.0, 1.0) }
  view = View { mask: Mask.parse("..\n.."), projection: Projection.perspective(pose, 2.0, 2, 2) }
  hull = carve([view], unit_box, 6)
  expect hull.state_at(vec3(0.5, 0.9, 0.5)) == :excluded
  expect hull.state_at(vec3(0.5, 0.1, 0.5)) == :certain
  expect hull.state_at(vec3(0.9, 0.5, 0.5)) == :certain

  // The picture takes a pyramid whose base and height are both 1/2.
  volume = 1.0 - 1.0 / 24.0
  expect volume - 0.02 < hull.lower_volume() < volume < hull.upper_volume() < volume + 0.02
}

test "a tiny box far from the origin is carved as finely as any other" {
  far = 1e15  // Floats are an eighth apart here.
  box = Bounds { low: vec3(far, far, far), high: vec3(far, far, far) + 1.0 }
  rows = [[3.0, 0.0, 0.0, 0.0 - 3.0 * far], [0.0, 0.0, 0.0, 0.5], [0.0, 0.0, 0.0, 1.0]]
  hull = carve([View { mask: Mask.parse("#..."), projection: Projection.from_rows(rows) }], box, 6)
  expect (hull.lower_count, hull.upper_count) == (21 * 64 * 64, 22 * 64 * 64)
}

test "one pixel of the widest masks is carved at the deepest level" {
  // The box fills the frames, and a pixel is a little over 16 smallest cubes wide.
  mask = Mask.filled_by(65_535, 1, (x, _) => x == 40_000)
  hull = carve(
    [flat_view(0, 1, mask), flat_view(1, 2, mask), flat_view(2, 0, mask)],
    unit_box,
    max_depth,
  )
  expect (hull.lower_count, hull.upper_count) == (15 * 15 * 15, 17 * 17 * 17)
  expect hull.unexplained.all(gaps => gaps.count() == 0)
  expect hull.cubes().count(cube => cube.state is :undecided) == 17 * 17 * 17 - 15 * 15 * 15
}

// The model again, for numbers whose products would overflow or be rounded away.
fn is_exactly_on_background(view: View, point: Vec3<F64>) -> Bool {
  exact = [point.x, point.y, point.z].map(coordinate => Exact.of(coordinate))
  [u, v, w] = exact_image(view.projection.rows, exact) else panic("there are three rows")
  for y in 0..view.mask.height {
    for x in 0..view.mask.width {
      if is_in_pixel(u, w, x) and is_in_pixel(v, w, y) { return not view.mask.has(x, y) }
    }
  }

  false
}

fn is_in_pixel(value: Exact, w: Exact, pixel: Int) -> Bool {
  not value.is_less(w.times(Exact.of_int(pixel)))
    and value.is_less(w.times(Exact.of_int(pixel + 1)))
}

test "the rules hold on edges, and for huge, tiny and degenerate numbers" (seed: u64) {
  var rng = random.new(seed), rows = [[0.0; 4]; 3]
  odd = [1e300, -1e300, 1e-300, 5e-324, F64.max_value(), 0.1, 1e15, -1e-15]
  for edit row in rows {
    for edit entry in row {
      entry = if rng.below(12) == 0 { odd[rng.below(8)] } else { F64(rng.below(5) - 1) }
    }
  }

  projection = Projection.from_rows(rows) catch :nothing_in_front { return }
  view = View { mask: Mask.filled_by(3, 3, (_, _) => rng.below(3) == 0), projection }
  size = [1.0, 1.0, 4.0, 1e-320, 1e308][rng.below(5)]
  box = Bounds { low: vec3(-size, 0.0, 0.0), high: vec3(size, size, size) }
  hull = carve([view], box, 3)
  overruled = carve_flawed([view], box, 3, Allowance { forgiven: 1 }).overruled[0]
  expect 0.0 <= hull.lower_volume() <= hull.upper_volume()
  for _ in 0..30 {
    point = vec3(F64(rng.below(9) - 4), F64(rng.below(5)), F64(rng.below(5))) / 4.0 * size
    expect hull.state_at(point)
      != if is_exactly_on_background(view, point) { :certain } else { :excluded }

    // With its one view forgiven, the whole box is certain, and overrules every objection to it.
    if is_exactly_on_background(view, point) {
      expect not is_exactly_on_background(View { mask: overruled, projection }, point)
    }
  }
}

test "a point on a face has the lower cube's state, and one just past it has the upper cube's" {
  // Along this axis, the four layers of cubes are certain, undecided, undecided and excluded.
  axis = each(0..3)
  hull = carve([flat_view(axis, (axis + 1) % 3, Mask.parse("#."))], unit_box, 2)
  (face, below, above) = each((0.25, State.certain, State.undecided), (0.75, :undecided, :excluded))

  var point = [0.5; 3]
  point[axis] = face
  expect hull.state_at(vec3(point[0], point[1], point[2])) == below
  point[axis] = face.nextafter(1.0)
  expect hull.state_at(vec3(point[0], point[1], point[2])) == above
}

test "a volume that has no exact float is between the two floats around it" {
  side = each(0.1, 0.3, 1e-200, 1e200)
  hull = carve([], Bounds { ..unit_box, high: vec3(side, side, side) }, each(0, 3))
  (lower, upper) = (hull.lower_volume(), hull.upper_volume())
  expect Exact.of(lower).is_less(Exact.of(side).times(Exact.of(side)).times(Exact.of(side)))
  expect upper == lower.nextafter(F64.infinity())
  if upper.is_finite() {
    expect Exact.of(side).times(Exact.of(side)).times(Exact.of(side)).is_less(Exact.of(upper))
  }
}

test "a face that has no exact float is rounded outward" {
  // Floats are an eighth apart here, so the box's middle is halfway between two of them.
  far = each(1e15, -1e15)
  low = vec3(far, far, far)
  cubes = carve([], Bounds { low, high: low + vec3(0.375, 0.25, 0.25) }, 1).cubes()
  expect cubes.size == 8
  expect cubes[0].bounds == Bounds { low, high: low + 0.25 }
  expect cubes[7].bounds == Bounds { low: low + 0.125, high: low + 0.375 }
}

test "eight children that are each certain come back as one cube" {
  // The box's shadow is a diagonal band. The block around it has background, but theirs don't.
  rows = [[3.5, 0.0, 0.0, 0.25], [3.5, 0.0, 0.0, 0.25], [0.0, 0.0, 0.0, 1.0]]
  view = View { mask: Mask.parse("###.\n####\n####\n.###"), projection: Projection.from_rows(rows) }
  expect carve([view], unit_box, 0).lower_count == 0
  expect carve([view], unit_box, 3).cubes()
    == [Cube { bounds: unit_box, level: 0, state: :certain }]
}

test "a certain cube's rounded face may be past an outline, where state_at is still right" {
  far = 1e15  // Floats are an eighth apart here, and the outline is a third of the way along.
  box = Bounds { low: vec3(far, far, far), high: vec3(far, far, far) + 1.0 }
  rows = [[3.0, 0.0, 0.0, 0.0 - 3.0 * far], [0.0, 0.0, 0.0, 0.5], [0.0, 0.0, 0.0, 1.0]]
  hull = carve([View { mask: Mask.parse("#..."), projection: Projection.from_rows(rows) }], box, 4)
  point = box.low + 0.375
  expect hull.cubes().any(cube => cube.state is :certain and holds(cube.bounds, point))
  expect hull.state_at(point) == :undecided
}
