// Looks along +y with z up, so +x is to the right.
const from_front = Pose {
  eye: vec3(1.0, -4.0, 0.0),
  target: vec3(1.0, 0.0, 0.0),
  up: vec3(0.0, 0.0, 1.0),
}

test "in perspective, a point twice as far away is half as far from the middle" {
  camera = Projection.perspective(from_front, 40.0, 100, 60)
  expect camera.project(from_front.target) == (50.0, 30.0)
  expect camera.project(vec3(2.0, 0.0, 2.0)) == (60.0, 10.0)
  expect camera.project(vec3(2.0, 4.0, 2.0)) == (55.0, 20.0)
}

test "a point beside or behind a pinhole camera falls nowhere" {
  camera = Projection.perspective(from_front, 40.0, 100, 60)
  expect camera.project(vec3(3.0, each(-4.0, -9.0), 0.0)) is none
}

test "parallel rays ignore distance" {
  camera = Projection.orthographic(from_front, 10.0, 100, 60)
  expect camera.project(vec3(2.0, each(-9.0, 0.0, 9.0), 2.0)) == (60.0, 10.0)
}

test "a matrix that can't be a camera's is refused" {
  x = [1.0, 0.0, 0.0, 0.0]
  expect Projection.from_rows([
    x,
    x,
    [0.0, 0.0, 1.0, each(F64.nan(), F64.infinity())],
  ]) fails :not_finite
  expect Projection.from_rows([x, x, [0.0, 0.0, 0.0, each(0.0, -1.0)]]) fails :nothing_in_front
}

test "a camera needs a direction and a scale" {
  expect Projection.perspective(
    Pose { ..from_front, eye: from_front.target },
    1.0,
    8,
    8,
  ) fails :no_direction
  expect Projection.orthographic(
    Pose { ..from_front, up: vec3(0.0, 2.0, 0.0) },
    1.0,
    8,
    8,
  ) fails :no_direction

  scale = each(0.0, -1.0, F64.nan())
  expect Projection.perspective(from_front, scale, 8, 8) fails :bad_scale
  expect Projection.orthographic(from_front, scale, 8, 8) fails :bad_scale
}
