import random { Rng }

// Looks along +y with z up, so +x is to the right.
const from_front = Pose {
  eye: vec3(1.0, -4.0, 0.0),
  target: vec3(1.0, 0.0, 0.0),
  up: vec3(0.0, 0.0, 1.0),
}

test "in perspective, a point twice as far away is half as far from the middle" {
  camera = Projection.perspective(from_front, 40.0, 100, 60)
  expect camera.project(from_front.target) == (50.0, 30.0)
  expect camera.project(vec3(2.0, 0.0, 2.0)) == (60.0, 10.0)
  expect camera.project(vec3(2.0, 4.0, 2.0)) == (55.0, 20.0)
}

test "a point beside or behind a pinhole camera falls nowhere" {
  camera = Projection.perspective(from_front, 40.0, 100, 60)
  expect camera.project(vec3(3.0, each(-4.0, -9.0), 0.0)) is none
}

test "parallel rays ignore distance" {
  camera = Projection.orthographic(from_front, 10.0, 100, 60)
  expect camera.project(vec3(2.0, each(-9.0, 0.0, 9.0), 2.0)) == (60.0, 10.0)
}

test "a matrix that can't be a camera's is refused" {
  x = [1.0, 0.0, 0.0, 0.0]
  expect Projection.from_rows([
    x,
    x,
    [0.0, 0.0, 1.0, each(F64.nan(), F64.infinity())],
  ]) fails :not_finite
  expect Projection.from_rows([x, x, [0.0, 0.0, 0.0, each(0.0, -1.0)]]) fails :nothing_in_front
}

test "a camera needs a direction and a scale" {
  expect Projection.perspective(
    Pose { ..from_front, eye: from_front.target },
    1.0,
    8,
    8,
  ) fails :no_direction
  expect Projection.orthographic(
    Pose { ..from_front, up: vec3(0.0, 2.0, 0.0) },
    1.0,
    8,
    8,
  ) fails :no_direction

  scale = each(0.0, -1.0, F64.nan())
  expect Projection.perspective(from_front, scale, 8, 8) fails :bad_scale
  expect Projection.orthographic(from_front, scale, 8, 8) fails :bad_scale
}

// Looks down and along +x, so -y is to the right. Its `up` isn't square to its line of sight.
const from_above = Pose {
  eye: vec3(-2.0, 2.0, 7.0),
  target: vec3(1.0, 2.0, 3.0),
  up: vec3(0.0, 0.0, 9.0),
}

test "a tilted camera keeps lengths and angles, about the middle of an odd frame" {
  // The target is 5 away, so both cameras have 10 pixels to the unit there.
  camera = if each(true, false) {
    Projection.perspective(from_above, 50.0, 101, 61)
  } else {
    Projection.orthographic(from_above, 10.0, 101, 61)
  }

  (right, up) = each((0.0, 0.0), (2.0, 0.0), (-1.0, 3.0))
  point = from_above.target + vec3(0.0, -1.0, 0.0) * right + vec3(0.8, 0.0, 0.6) * up
  (x, y) = try camera.project(point)
  expect x.is_near(50.5 + 10.0 * right, 1e-12) and y.is_near(30.5 - 10.0 * up, 1e-12)
}

test "a camera may look along any axis, with the origin behind it" {
  var w = [0.0, 0.0, 0.0, -1.0]
  w[each(0..3)] = each(1.0, -1.0)
  rows = [[1.0, 2.0, 3.0, 4.0], [5.0, 6.0, 7.0, 8.0], w]
  expect Projection.from_rows(rows).rows == rows
}

test "an up that's along a slanting line of sight is refused too" {
  // The second camera looks straight down at the Earth, and its `up` is the vertical there.
  (eye, ground) = (vec3(1.0, 3.0, 5.0), vec3(4_027_893.7, 307_045.6, 4_919_475.0))
  vertical = ground.normalize_or_zero()
  pose = each(
    Pose { eye, target: vec3(0.0, 0.0, 0.0), up: eye },
    Pose { eye: ground + vertical * 100.0, target: ground, up: vertical },
  )

  expect Projection.perspective(pose, 1000.0, 1000, 1000) fails :no_direction
  expect Projection.orthographic(pose, 1000.0, 1000, 1000) fails :no_direction
}

// Returns a unit vector. Some of its components are often 0 or tiny.
fn random_direction(edit rng: Rng) -> Vec3<F64> {
  parts = List.filled_by(3, _ => (rng.float() - 0.5) * [1.0, 1.0, 1e-9, 0.0][rng.below(4)])
  vec3(parts[0], parts[1], parts[2]).normalize() else vec3(0.0, 0.0, 1.0)
}

fn power_of_ten(edit rng: Rng, least: Int, most: Int) -> F64 {
  F64(10.0).powi(least + rng.below(most - least + 1))
}

test "an up that only rounding keeps off the line of sight is refused" (seed: u64) {
  var rng = random.new(seed)
  for _ in 0..50 {
    forward = random_direction(edit rng)
    target = random_direction(edit rng) * power_of_ten(edit rng, -3, 8)
    eye = target - forward * power_of_ten(edit rng, -3, 8)
    along = [forward, eye - target, (target - eye).normalize_or_zero()][rng.below(3)]
    pose = Pose { eye, target, up: along * (rng.float() * 20.0 - 10.0) }
    expect Projection.perspective(pose, 1000.0, 640, 480) fails :no_direction
    expect Projection.orthographic(pose, 1000.0, 640, 480) fails :no_direction
  }
}

// Checks a 640 by 480 picture that has 100 pixels to the unit at the target. `upright` is the unit
// vector that should point straight up in it, to within `roll` radians.
fn expect_true_picture(camera: Projection, target: Vec3<F64>, upright: Vec3<F64>, roll: F64) {
  (x, y) = camera.project(target) else panic("the target is in front")
  expect x.is_near(320.0, 1e-8) and y.is_near(240.0, 1e-8)

  (top_x, top_y) = camera.project(target + upright) else panic("it's as far away as the target")
  expect (top_x - x).hypot(top_y - y).is_near(100.0, 1e-8)
  expect top_y < y and top_x.is_near(x, 100.0 * roll + 1e-8)
}

test "any other up gives a true picture, however near the line of sight it is" (seed: u64) {
  var rng = random.new(seed)
  for _ in 0..50 {
    forward = random_direction(edit rng)
    upright = forward.cross(vec3(rng.float(), rng.float(), rng.float()) - 0.5).normalize_or_zero()
    (target, distance) = (random_direction(edit rng) * 3.0, 1.0 + 9.0 * rng.float())
    lean = power_of_ten(edit rng, -12, 1)
    pose = Pose {
      eye: target - forward * distance,
      target,
      up: upright * lean + forward * [1.0, -1.0][rng.below(2)],
    }

    // The pose's own rounding turns the picture a little, and more as its up leans less.
    roll = 1e-14 / lean
    perspective = Projection.perspective(pose, 100.0 * distance, 640, 480)
    expect_true_picture(perspective, target, upright, roll)
    expect_true_picture(Projection.orthographic(pose, 100.0, 640, 480), target, upright, roll)
  }
}

test "a camera that's swung to the very top of its arc keeps its bearing" {
  // The cosine isn't quite 0, so the eye still says which side the camera came from.
  tilt = F64(90.0).to_radians()
  eye = vec3(0.6 * tilt.cos(), 0.8 * tilt.cos(), tilt.sin()) * 4.0
  pose = Pose { eye, target: vec3(0.0, 0.0, 0.0), up: vec3(0.0, 0.0, 1.0) }
  camera = Projection.perspective(pose, 400.0, 640, 480)
  expect_true_picture(camera, pose.target, vec3(-0.6, -0.8, 0.0), 0.0)
}

test "with parallel rays, the target is in the middle however far away the eye is" {
  eye = vec3(1.0, 3.0, 5.0) * each(1e9, 1e13, 1e16)
  pose = Pose { eye, target: vec3(0.0, 0.0, 0.0), up: vec3(0.0, 0.0, 1.0) }
  expect Projection.orthographic(pose, 1000.0, 1000, 1000).project(pose.target) == (500.0, 500.0)
}

test "only the directions of the line of sight and of up matter, and not their lengths" (
  seed: u64,
) {
  var rng = random.new(seed)
  for _ in 0..50 {
    forward = random_direction(edit rng)
    upright = forward.cross(vec3(rng.float(), rng.float(), rng.float()) - 0.5).normalize_or_zero()
    up = upright * power_of_ten(edit rng, -300, 300)
    distance = power_of_ten(edit rng, -300, 300)

    // A short line of sight only keeps its direction if it's as near to the origin.
    point = random_direction(edit rng) * min(distance, 3.0)
    parallel = Pose { eye: point - forward * distance, target: point, up }
    expect_true_picture(Projection.orthographic(parallel, 100.0, 640, 480), point, upright, 0.0)

    pinhole = Pose { eye: point, target: point + forward * distance, up }
    camera = Projection.perspective(pinhole, 100.0, 640, 480)
    expect_true_picture(camera, point + forward, upright, 0.0)
  }
}
