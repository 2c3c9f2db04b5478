// Looks along +y with z up, so +x is to the right.
const from_front = Pose {
  eye: vec3(1.0, -4.0, 0.0),
  target: vec3(1.0, 0.0, 0.0),
  up: vec3(0.0, 0.0, 1.0),
}

test "in perspective, a point twice as far away is half as far from the middle" {
  camera = Projection.perspective(from_front, 40.0, 100, 60)
  expect camera.project(from_front.target) == (50.0, 30.0)
  expect camera.project(vec3(2.0, 0.0, 2.0)) == (60.0, 10.0)
  expect camera.project(vec3(2.0, 4.0, 2.0)) == (55.0, 20.0)
}

test "a point beside or behind a pinhole camera falls nowhere" {
  camera = Projection.perspective(from_front, 40.0, 100, 60)
  expect camera.project(vec3(3.0, each(-4.0, -9.0), 0.0)) is none
}

test "parallel rays ignore distance" {
  camera = Projection.orthographic(from_front, 10.0, 100, 60)
  expect camera.project(vec3(2.0, each(-9.0, 0.0, 9.0), 2.0)) == (60.0, 10.0)
}

test "a matrix that can't be a camera's is refused" {
  x = [1.0, 0.0, 0.0, 0.0]
  expect Projection.from_rows([
    x,
    x,
    [0.0, 0.0, 1.0, each(F64.nan(), F64.infinity())],
  ]) fails :not_finite
  expect Projection.from_rows([x, x, [0.0, 0.0, 0.0, each(0.0, -1.0)]]) fails :nothing_in_front
}

test "a camera needs a direction and a scale" {
  expect Projection.perspective(
    Pose { ..from_front, eye: from_front.target },
    1.0,
    8,
    8,
  ) fails :no_direction
  expect Projection.orthographic(
    Pose { ..from_front, up: vec3(0.0, 2.0, 0.0) },
    1.0,
    8,
    8,
  ) fails :no_direction

  scale = each(0.0, -1.0, F64.nan())
  expect Projection.perspective(from_front, scale, 8, 8) fails :bad_scale
  expect Projection.orthographic(from_front, scale, 8, 8) fails :bad_scale
}

// Looks down and along +x, so -y is to the right. Its `up` isn't square to its line of sight.
const from_above = Pose {
  eye: vec3(-2.0, 2.0, 7.0),
  target: vec3(1.0, 2.0, 3.0),
  up: vec3(0.0, 0.0, 9.0),
}

test "a tilted camera keeps lengths and angles, about the middle of an odd frame" {
  // The target is 5 away, so both cameras have 10 pixels to the unit there.
  camera = if each(true, false) {
    Projection.perspective(from_above, 50.0, 101, 61)
  } else {
    Projection.orthographic(from_above, 10.0, 101, 61)
  }

  (right, up) = each((0.0, 0.0), (2.0, 0.0), (-1.0, 3.0))
  point = from_above.target + vec3(0.0, -1.0, 0.0) * right + vec3(0.8, 0.0, 0.6) * up
  (x, y) = try camera.project(point)
  expect x.is_near(50.5 + 10.0 * right, 1e-12) and y.is_near(30.5 - 10.0 * up, 1e-12)
}

test "a camera may look along any axis, with the origin behind it" {
  var w = [0.0, 0.0, 0.0, -1.0]
  w[each(0..3)] = each(1.0, -1.0)
  rows = [[1.0, 2.0, 3.0, 4.0], [5.0, 6.0, 7.0, 8.0], w]
  expect Projection.from_rows(rows).rows == rows
}

test "an up that's along a slanting line of sight is refused too" {
  // The second camera looks straight down at the Earth, and its `up` is the vertical there.
  (eye, ground) = (vec3(1.0, 3.0, 5.0), vec3(4_027_893.7, 307_045.6, 4_919_475.0))
  vertical = ground.normalize_or_zero()
  pose = each(
    Pose { eye, target: vec3(0.0, 0.0, 0.0), up: eye },
    Pose { eye: ground + vertical * 100.0, target: ground, up: vertical },
  )

  expect Projection.perspective(pose, 1000.0, 1000, 1000) fails :no_direction
  expect Projection.orthographic(pose, 1000.0, 1000, 1000) fails :no_direction
}
