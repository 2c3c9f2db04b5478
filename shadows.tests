import random { Rng }
import vectors { Vec3, vec3 }
import ./cameras { Camera, Row, max_error }
import ./cells { Corner, root }
import ./exact_images { CloseCall, close_call }
import ./lenses { project_coarsely }
import ./projections { Projection }
import ./scenes { looking_along_y, unit_camera, unit_grid }

fn erased(u: [F64; 4], v: [F64; 4]) -> Text {
  camera = unit_camera(Projection.from_rows([u, v, [0.0, 0.0, 0.0, 1.0]]))
  var mask = Mask.filled_by(8, 6, (_, _) => true)
  project_coarsely(camera, root)
    .shadow(8, 6)
    .erase_from(edit mask, Rect { left: 0, top: 0, right: 7, bottom: 5 })
  mask.text()
}

test "a cube seen from a corner erases a hexagon" {
  expect erased([2.0, 0.0, 3.0, 1.25], [0.0, 1.0, 3.0, 0.5]) == """
    #...####
    #....###
    #.....##
    ##.....#
    ###....#
    ########
    """
}

test "a shadow may be a thin line that leaves the frame" {
  expect erased([20.0, 0.0, 0.0, -6.5], [10.0, 0.0, 0.0, -2.0]) == """
    ########
    ..######
    #...####
    ###...##
    #####...
    #######.
    """
}

test "a shadow beside the frame erases nothing" {
  expect not erased([1.0, 0.0, 0.0, each(-1.5, 8.5)], [0.0, 6.0, 0.0, 0.0]).has('.')
}

test "a shadow erases the pixels that it only touches, on all four sides" {
  expect erased([2.0, 0.0, 0.0, 3.0], [0.0, 2.0, 0.0, 2.0]) == """
    ########
    ##....##
    ##....##
    ##....##
    ##....##
    ########
    """
}

test "a shadow leaves the pixels that it only just misses" {
  gap = 1e-8
  expect erased([2.0 - 2.0 * gap, 0.0, 0.0, 3.0 + gap], [0.0, 2.0 - 2.0 * gap, 0.0, 2.0 + gap])
    == """
      ########
      ########
      ###..###
      ###..###
      ########
      ########
      """
}

fn erased_from(eye: Vec3<F64>, focal_length: F64) -> Text {
  camera = unit_camera(looking_along_y(eye, focal_length, 9, 7))
  var mask = Mask.filled_by(9, 7, (_, _) => true)
  erase_all(project_coarsely(camera, root).face_shadows(9, 7), edit mask, Rect {
    left: 0,
    top: 0,
    right: 8,
    bottom: 6,
  })

  mask.text()
}

test "the faces of a cube beside the camera erase a wedge, however wide the lens" {
  expect erased_from(vec3(-0.8, 0.5, 0.5), each(0.01, 1e-6)) == """
    ########.
    ######...
    #####....
    ####.....
    #####....
    ######...
    ########.
    """
}

test "the faces of a cube around the camera erase everything, and those of one behind it nothing" {
  expect not erased_from(vec3(each(0.5, 0.0), 0.5, 0.5), 2.0).has('#')
  expect not erased_from(vec3(0.5, 1.5, 0.5), 2.0).has('.')
}

// The camera is aimed so that a point on one of the cube's edges falls within a rounding error of a
// pixel's corner. Only the margin then keeps that point's true pixel in the shadow.
test "a shadow has the pixel that a point truly falls on, however close the call" (seed: u64) {
  var rng = random.new(seed)
  (width, height) = [(8, 6), (max_side, 2), (2, 1000)][rng.below(3)]
  full = Mask.filled_by(width, height, (_, _) => true)
  for _ in 0..20 {
    // The point is from a millionth of the box to a million boxes in front of the camera.
    distance = F64(10.0).powi(rng.below(13) - 6)
    target = (1 + rng.below(width - 1), 1 + rng.below(height - 1))
    CloseCall { cell, rows, x, y } = close_call(edit rng, unit_grid(), target, distance, 6)
    camera = unit_camera(Projection.from_rows(rows))
    row = Rect { left: 0, top: y, right: width - 1, bottom: y }
    var by_faces = copy full
    erase_all(project_coarsely(camera, cell).face_shadows(width, height), edit by_faces, row)
    expect full.has(x, y) and not by_faces.has(x, y)
    if camera.footprint(cell) is none { continue }

    var mask = copy full
    project_coarsely(camera, cell).shadow(width, height).erase_from(edit mask, row)
    expect full.has(x, y) and not mask.has(x, y)
  }
}

// Returns a row that gives `value` at a corner, with slopes of up to `bits` bits.
fn row_through(edit rng: Rng, corner: Corner, value: Int, bits: Int) -> Row {
  [x, y, z] =
    List.filled_by(3, _ => rng.below(2 << bits) - (1 << bits)) else panic("there are three")
  Row { x, y, z, offset: value - x * corner.x - y * corner.y - z * corner.z }
}

// The proof of rule 6 supposes this, in `Lens.is_sound`. Here the camera is off by all that it
// may be. The point is any whole one in the cube, and is often on a face, an edge or a corner.
test "a shadow has every pixel that a rounded camera could stand for" (seed: u64) {
  var rng = random.new(seed)
  for _ in 0..50 {
    var cell = root
    for _ in 0..rng.below(21) { cell = cell.child(rng.below(8)) }
    steps = List.filled_by(3, _ => [0, cell.side(), rng.below(cell.side() + 1)][rng.below(3)])
    point = Corner { x: cell.x + steps[0], y: cell.y + steps[1], z: cell.z + steps[2] }

    // The point is close enough to a pixel's corner for the error to take it to either side.
    (width, height) =
      (1 + rng.below(max_side >> rng.below(16)), 1 + rng.below(max_side >> rng.below(16)))
    depth = max_error + 1 + rng.below((1 << rng.below(59)) / max(width, height) + 1)
    camera = Camera {
      u: row_through(edit rng, point, near_an_edge(edit rng, depth, width), rng.below(38)),
      v: row_through(edit rng, point, near_an_edge(edit rng, depth, height), rng.below(38)),
      w: row_through(edit rng, point, depth, rng.below(38)),
    }

    if camera.footprint(cell) is none { continue }

    shadow = project_coarsely(camera, cell).shadow(width, height)
    for signs in 0..8 {
      w = depth + (signs % 2 * 2 - 1) * max_error
      x = (camera.u.at(point) + (signs / 2 % 2 * 2 - 1) * max_error).floor_div(w)
      y = (camera.v.at(point) + (signs / 4 * 2 - 1) * max_error).floor_div(w)
      if 0 <= x < width and 0 <= y < height {
        (first, last) = shadow.columns(y)
        expect first <= x <= last
      }
    }
  }
}

fn near_an_edge(edit rng: Rng, depth: Int, pixels: Int) -> Int {
  edge = rng.below(pixels + 1)
  error = max_error * (1 + edge)
  edge * depth + rng.below(2 * error) - error
}
