// Views, boxes and plain models that the tests share.

import random { Rng }
import vectors { Vec3, vec3 }
import ./cameras { Camera }
import ./grids { Grid }
import ./silhouettes { Allowance, Bounds, Hull, Mask, Pose, Projection, View }

pub const unit_box = Bounds { low: vec3(0.0, 0.0, 0.0), high: vec3(1.0, 1.0, 1.0) }

pub fn unit_grid() -> Grid { Grid.over(unit_box) else panic("it has volume") }

// The camera that a carving of the unit box would use.
pub fn unit_camera(projection: Projection) -> Camera {
  cameras.round_matrix(projection, unit_grid()).0
}

// A pinhole camera that looks along the y axis, with z up.
pub fn looking_along_y(eye: Vec3<F64>, focal_length: F64, width: Int, height: Int) -> Projection {
  pose = Pose { eye, target: eye + vec3(0.0, 1.0, 0.0), up: vec3(0.0, 0.0, 1.0) }
  Projection.perspective(pose, focal_length, width, height)
}

// A view with parallel rays, in which `across` and `down` name the axes that the picture shows. The
// unit box falls on all of the frame but a border of a quarter of a pixel.
pub fn flat_view(across: Int, down: Int, mask: Mask) -> View {
  var rows = [[0.0, 0.0, 0.0, 0.25], [0.0, 0.0, 0.0, 0.25], [0.0, 0.0, 0.0, 1.0]]
  rows[0][across] = F64(mask.width) - 0.5
  rows[1][down] = F64(mask.height) - 0.5
  View { mask, projection: Projection.from_rows(rows) }
}

pub const block_box = Bounds { low: vec3(0.0, 0.0, 0.0), high: vec3(8.0, 8.0, 8.0) }

// A view with parallel rays and a pixel to the unit, in which the origin is at (shift, shift).
pub fn block_view(across: Int, down: Int, mask: Mask, shift: F64 = 4.0) -> View {
  var rows = [[0.0, 0.0, 0.0, shift], [0.0, 0.0, 0.0, shift], [0.0, 0.0, 0.0, 1.0]]
  rows[0][across] = 1.0
  rows[1][down] = 1.0
  View { mask, projection: Projection.from_rows(rows) }
}

// The top, the side and the front of a block that reaches from 2 to 6 on each axis.
pub fn block_views() -> List<View> {
  [block_view(0, 1, square()), block_view(1, 2, square()), block_view(0, 2, square())]
}

// That block's outline, perhaps with a hole.
pub fn square(lacking: (Int, Int)? = none) -> Mask {
  Mask.filled_by(16, 16, (x, y) => 6 <= x <= 9 and 6 <= y <= 9 and lacking != (x, y))
}

// Says whether the volume is between the bounds, and each is within a tenth of it.
pub fn has_volume(hull: Hull, volume: F64) -> Bool {
  0.9 * volume <= hull.lower_volume() <= volume <= hull.upper_volume() <= 1.1 * volume
}

pub data Scene { views: List<View>, box: Bounds }

// Up to four views of a box that's seldom a cube. Cameras may be inside the box or look past it,
// and the silhouettes needn't agree.
pub fn random_scene(edit rng: Rng) -> Scene {
  low = point_in(edit rng, unit_box) * 8.0 - 4.0
  box = Bounds { low, high: low + point_in(edit rng, unit_box) + 0.5 }
  var views = List<View>()
  for _ in 0..1 + rng.below(4) { views.push(random_view(edit rng, box)) }
  Scene { views, box }
}

pub fn random_view(edit rng: Rng, box: Bounds) -> View {
  width = 4 + rng.below(if rng.below(4) == 0 { 90 } else { 20 })
  height = 4 + rng.below(20)
  reach = rng.float() * 3.0
  pose = Pose {
    eye: point_in(edit rng, box) + (point_in(edit rng, unit_box) - 0.5) * reach * reach,
    target: point_in(edit rng, box),
    up: point_in(edit rng, unit_box) - 0.5,
  }

  scale = F64(height) * (0.2 + rng.float())
  projection = if rng.below(3) == 0 {
    Projection.orthographic(pose, scale, width, height)
  } else {
    Projection.perspective(pose, scale, width, height)
  }

  // An ellipse, or all but an ellipse, with a speck.
  (middle_x, middle_y, radius) = (rng.float(), rng.float(), rng.float() * 0.7)
  is_hole = rng.below(4) == 0
  speck = (rng.below(width), rng.below(height))
  mask = Mask.filled_by(width, height, (x, y) => {
    distance = (F64(x) / F64(width) - middle_x).hypot(F64(y) / F64(height) - middle_y)
    ((distance < radius) != is_hole) != ((x, y) == speck)
  })

  View { mask, projection }
}

// A view in which what's beside the camera is nearly in the frame. It's through a lens of up to 179
// degrees, or mapped onto a floor up to a thousand times the camera's height away. The camera is
// clear of the box, which often reaches beside and behind it, and the frame may be large.
pub fn grazing_view(edit rng: Rng, box: Bounds) -> View {
  (width, height) = [(40, 30), (400, 400), (4096, 24), (24, 4096)][rng.below(4)]
  mask = Mask.filled_by(width, height, (x, y) => x > width / 8 or y > height / 8)
  var eye = point_in(edit rng, box)
  gap = F64(10.0).pow(-2.0 * rng.float())
  eye = [
    vec3(box.low.x - gap, eye.y, eye.z),
    vec3(eye.x, box.high.y + gap, eye.z),
    vec3(box.low.x - gap, box.low.y - gap * rng.float(), eye.z),
  ][rng.below(3)]

  size = F64(max(width, height))
  if rng.below(2) == 0 {
    angle = 180.0 - F64(60.0).pow(rng.float())
    target = eye + point_in(edit rng, unit_box) - 0.5
    pose = Pose { eye, target, up: point_in(edit rng, unit_box) - 0.5 }
    focal_length = size / 2.0 / (angle / 2.0).to_radians().tan()
    return View { mask, projection: Projection.perspective(pose, focal_length, width, height) }
  }

  // The floor is 1 below the camera, and the picture ends at `far` along x.
  far = F64(1000.0).pow(0.4 + 0.6 * rng.float())
  scale = size / (far * (0.02 + rng.float()))
  slopes = [
    vec3(scale, 0.0, scale * far - F64(width)),
    vec3(0.0, scale, -F64(height) * rng.float()),
    vec3(0.0, 0.0, -1.0),
  ]

  var rows = [[0.0; 4]; 3]
  for i, slope in slopes { rows[i] = [slope.x, slope.y, slope.z, -slope.dot(eye)] }
  View { mask, projection: Projection.from_rows(rows) }
}

pub fn random_allowance(edit rng: Rng, view_count: Int) -> Allowance {
  Allowance {
    margins: List.filled_by(view_count, _ => [0, 0, 1, 2, rng.below(12)][rng.below(5)]),
    forgiven: rng.below(view_count / 2 + 2),
  }
}

// The plain model of a margin: a view objects at a pixel if every pixel within that many columns
// and rows is inside the frame and is background.
pub fn objects_at(mask: Mask, margin: Int, x: Int, y: Int) -> Bool {
  for row in y - margin..=y + margin {
    for column in x - margin..=x + margin {
      is_in_frame = 0 <= column < mask.width and 0 <= row < mask.height
      if not is_in_frame or mask.has(column, row) { return false }
    }
  }

  true
}

pub fn point_in(edit rng: Rng, box: Bounds) -> Vec3<F64> {
  size = box.high - box.low
  box.low + vec3(size.x * rng.float(), size.y * rng.float(), size.z * rng.float())
}

// The plain model cuts each of a cube's faces down to what's in the pixel's pyramid of rays. The
// pixel is first grown by `slack` on each side.
pub fn falls_on(view: View, box: Bounds, x: Int, y: Int, slack: F64) -> Bool {
  (left, top) = (F64(x) - slack, F64(y) - slack)
  (right, bottom) = (F64(x + 1) + slack, F64(y + 1) + slack)
  walls = [
    vec3(1.0, 0.0, -left),
    vec3(-1.0, 0.0, right),
    vec3(0.0, 1.0, -top),
    vec3(0.0, -1.0, bottom),
  ]
  corners = List.filled_by(8, i => image_of(view, box, i))
  if walls.any(wall => corners.all(corner => wall.dot(corner) < 0.0)) { return false }

  [[0, 1, 3, 2], [4, 5, 7, 6], [0, 1, 5, 4], [2, 3, 7, 6], [0, 2, 6, 4], [1, 3, 7, 5]].any(face => {
    var polygon = face.map(i => corners[i])
    for wall in walls { polygon = cut(polygon, wall) }
    not polygon.is_empty()
  })
}

fn image_of(view: View, box: Bounds, corner: Int) -> Vec3<F64> {
  x = if corner % 2 == 0 { box.low.x } else { box.high.x }
  y = if corner % 4 < 2 { box.low.y } else { box.high.y }
  z = if corner < 4 { box.low.z } else { box.high.z }
  image = view.projection.rows.map(row => row[0] * x + row[1] * y + row[2] * z + row[3])
  vec3(image[0], image[1], image[2])
}

fn cut(polygon: [Vec3<F64>], wall: Vec3<F64>) -> List<Vec3<F64>> {
  var kept = List<Vec3<F64>>()
  for i, a in polygon {
    b = polygon[(i + 1) % polygon.size]
    (at_a, at_b) = (wall.dot(a), wall.dot(b))
    if at_a >= 0.0 { kept.push(a) }
    if (at_a >= 0.0) != (at_b >= 0.0) { kept.push(a + (b - a) * (at_a / (at_a - at_b))) }
  }

  kept
}
