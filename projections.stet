// Says where each point of space falls in a picture.

import vectors { Vec3, vec3 }

// A 3 by 4 matrix that takes the point (x, y, z, 1) to (u, v, w). The point is in front of the
// camera if w > 0, and then it falls at (u / w, v / w), in pixels from the top left corner.
pub type Projection { pub readonly rows: [[F64; 4]; 3] }
  where rows.all(row => row.all(entry => entry.is_finite()))

pub type ProjectionError = not_finite | nothing_in_front | no_direction | bad_scale

pub ProjectionError is Shown {
  fn text(self) -> Text {
    match self {
      :not_finite => "a projection's numbers must all be finite"
      :nothing_in_front => "the projection's last row puts every point behind the camera"
      :no_direction => "a camera needs a direction to look in, and an `up` that isn't along it"
      :bad_scale => "a camera's focal length or scale must be more than 0"
    }
  }
}

// Takes a matrix from a calibration, such as K [R | t]. Its sign matters, since w > 0 is in front.
pub fn Projection.from_rows(rows: [[F64; 4]; 3]) -> Projection fails ProjectionError {
  claim if succeeds { identical(result.rows, rows) }
  claim succeeds
    == (rows.all(row => row.all(entry => entry.is_finite()))
      and (rows[2][..3].any(slope => slope != 0.0) or rows[2][3] > 0.0))

  if rows.any(row => row.any(entry => not entry.is_finite())) { fail :not_finite }

  // Such a picture would be ignored without a word. Usually the matrix has the wrong sign.
  w = rows[2]
  if w[0] == 0.0 and w[1] == 0.0 and w[2] == 0.0 and w[3] <= 0.0 { fail :nothing_in_front }
  Projection { rows }
}

// Where a camera stands, and which way it's turned. Space is right-handed.
pub data Pose { eye: Vec3<F64>, target: Vec3<F64>, up: Vec3<F64> }

// A pinhole camera whose focal length is in pixels. The target falls in the picture's middle.
pub fn Projection.perspective(pose: Pose, focal_length: F64, width: Int, height: Int) -> Projection
    fails ProjectionError {
  if not (focal_length > 0.0) { fail :bad_scale }
  (right, down, forward) = pose.axes()
  Projection.from_rows([
    row_through(pose.eye, 0.0, right * focal_length + forward * (F64(width) / 2.0)),
    row_through(pose.eye, 0.0, down * focal_length + forward * (F64(height) / 2.0)),
    row_through(pose.eye, 0.0, forward),
  ])
}

// A camera whose rays are parallel. The target falls in the picture's middle, and nothing is behind
// the camera, so the eye only gives the direction.
pub fn Projection.orthographic(
  pose: Pose,
  pixels_per_unit: F64,
  width: Int,
  height: Int,
) -> Projection fails ProjectionError {
  if not (pixels_per_unit > 0.0) { fail :bad_scale }
  (right, down, _) = pose.axes()
  Projection.from_rows([
    row_through(pose.target, F64(width) / 2.0, right * pixels_per_unit),
    row_through(pose.target, F64(height) / 2.0, down * pixels_per_unit),
    [0.0, 0.0, 0.0, 1.0],
  ])
}

// Returns where a point falls, which may be outside the frame, or none if it isn't in front.
pub fn Projection.project(self, point: Vec3<F64>) -> (F64, F64)? {
  w = apply(@rows[2], point)
  if w > 0.0 { (apply(@rows[0], point) / w, apply(@rows[1], point) / w) } else { none }
}

fn apply(row: [F64; 4], point: Vec3<F64>) -> F64 {
  vec3(row[0], row[1], row[2]).dot(point) + row[3]
}

// Returns the picture's right and down, and the way that the camera looks.
fn Pose.axes(self) -> (Vec3<F64>, Vec3<F64>, Vec3<F64>) fails ProjectionError {
  forward = direction_of(@target - @eye) else fail :no_direction
  up = direction_of(@up) else fail :no_direction
  sideways = forward.cross(up)
  if not (sideways.max_abs_component() > @rounding_across(up)) { fail :no_direction }

  // If `up` is near the line of sight, `sideways` may not be square to it, but these two are.
  down = direction_of(forward.cross(sideways)) else fail :no_direction
  (down.cross(forward), down, forward)
}

// Returns the most that rounding could make of `forward.cross(up)`, if `up` was meant to be along
// the line of sight. That line is less sure when its ends are far from the origin.
fn Pose.rounding_across(self, up: Vec3<F64>) -> F64 {
  ends = (@eye.abs() + @target.abs()) / (@target - @eye).max_abs_component()
  size = up.abs()
  terms = vec3(
    ends.y * size.z + ends.z * size.y,
    ends.z * size.x + ends.x * size.z,
    ends.x * size.y + ends.y * size.x,
  )

  // About ten roundings lead to each term, counting the caller's, and each is half an epsilon.
  8.0 * F64.epsilon() * terms.max_abs_component()
}

// Like `normalize`, but also for a vector whose length's square is out of a float's range.
fn direction_of(vector: Vec3<F64>) -> Vec3<F64>? {
  longest = vector.max_abs_component()
  vector.map(component => component / longest).normalize()
}

// Returns the row that has this value at the point, and this slope.
fn row_through(point: Vec3<F64>, value: F64, slope: Vec3<F64>) -> [F64; 4] {
  [slope.x, slope.y, slope.z, value - slope.dot(point)]
}
