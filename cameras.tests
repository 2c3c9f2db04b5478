import random
import vectors { vec3 }
import ./cells { root }
import ./exact_images { exact_image, exact_point }
import ./grids { Bounds }
import ./scenes { unit_camera }

fn camera_of(rows: [[F64; 4]; 3]) -> Camera { unit_camera(Projection.from_rows(rows)) }

test "a footprint has the pixels that a cube covers or touches" {
  camera = camera_of([[7.0, 0.0, 0.0, 2.25], [0.0, 0.0, -8.0, 6.0], [0.0, 0.0, 0.0, 1.0]])
  expect camera.footprint(root) == Rect { left: 2, top: -1, right: 9, bottom: 6 }
  expect camera.footprint(root.child(1)) == Rect { left: 5, top: 1, right: 9, bottom: 6 }
}

test "a cube that reaches the camera's plane has no footprint, but may still miss the frame" {
  // The eye is at (0.1, 0.1, 0.75), and looks along +z through a narrow frame.
  camera = camera_of([[40.0, 0.0, 4.0, -7.0], [0.0, 40.0, 4.0, -7.0], [0.0, 0.0, 1.0, -0.75]])
  octant = each(0..8)
  expect camera.footprint(root.child(octant)) is none
  expect camera.misses(root.child(octant), 8, 8) == (octant != 4)
}

type Finite = F64 where it.is_finite()
type Rows = [[F64; 4]; 3] where it.all(row => row.all(entry => entry.is_finite()))

// Checks the bound that all the carving rests on. An error is greatest at a corner of the grid.
fn is_within_error(rows: [[F64; 4]; 3], box: Bounds) -> Bool {
  grid = Grid.over(box) else return true
  (camera, _) = round_matrix(Projection.from_rows(rows) catch _ { return true }, grid)

  var pairs = List<(Exact, Int)>()
  for octant in 0..8 {
    corner = root.corner(octant)
    point = exact_point(grid, [F64(corner.x), F64(corner.y), F64(corner.z)])
    image = exact_image(rows, point)
    for i, row in [camera.u, camera.v, camera.w] { pairs.push((image[i], row.at(corner))) }
  }

  // One power of two has to suit all the values, and leave the largest nearly all of its bits.
  var largest = Exact.of_int(0)
  for (value, _) in pairs { largest = largest.max(value.abs()) }
  [58, 59, 60, 61, 62].any(bits => pairs.all(((value, whole)) => {
    error = value.scaled(bits - largest.bit_length()).minus(Exact.of_int(whole))
    error.abs().is_less(Exact.of_int(max_error))
  }))
}

test "rounding stays within its bound for any floats" (rows: Rows, ends: [Finite; 6]) {
  box = Bounds {
    low: vec3(min(ends[0], ends[1]), min(ends[2], ends[3]), min(ends[4], ends[5])),
    high: vec3(max(ends[0], ends[1]), max(ends[2], ends[3]), max(ends[4], ends[5])),
  }

  expect is_within_error(rows, box)
}

test "rounding stays within its bound for everyday numbers" (seed: u64) {
  var rng = random.new(seed), rows = [[0.0; 4]; 3]
  for edit row in rows {
    for edit entry in row { entry = rng.float() * 200.0 - 100.0 }
  }

  low = vec3(rng.float(), rng.float(), -rng.float())
  expect is_within_error(rows, Bounds { low, high: low + vec3(1.0, 2.0, 0.1 + rng.float()) })
}
