import random
import ./cells { root, span }
import ./exact { Exact }
import ./grids { Grid }
import ./masks
import ./projections { Projection }
import ./scenes { unit_box }

fn erased(u: [F64; 4], v: [F64; 4]) -> Text {
  grid = Grid.over(unit_box) else panic("it has volume")
  camera = Camera.new(Projection.from_rows([u, v, [0.0, 0.0, 0.0, 1.0]]), grid)
  var mask = Mask.filled_by(8, 6, (_, _) => true)
  Shadow.new(camera, root, mask)
    .erase_from(edit mask, Rect { left: 0, top: 0, right: 7, bottom: 5 })
  mask.text()
}

test "a cube seen from a corner erases a hexagon" {
  expect erased([2.0, 0.0, 3.0, 1.25], [0.0, 1.0, 3.0, 0.5]) == """
    #...####
    #....###
    #.....##
    ##.....#
    ###....#
    ########
    """
}

test "a shadow may be a thin line that leaves the frame" {
  expect erased([20.0, 0.0, 0.0, -6.5], [10.0, 0.0, 0.0, -2.0]) == """
    ########
    ..######
    #...####
    ###...##
    #####...
    #######.
    """
}

test "a shadow beside the frame erases nothing" {
  expect not erased([1.0, 0.0, 0.0, each(-1.5, 8.5)], [0.0, 6.0, 0.0, 0.0]).has('.')
}

test "a shadow erases the pixels that it only touches, on all four sides" {
  expect erased([2.0, 0.0, 0.0, 3.0], [0.0, 2.0, 0.0, 2.0]) == """
    ########
    ##....##
    ##....##
    ##....##
    ##....##
    ########
    """
}

fn exactly(row: [F64; 4], point: [F64; 3]) -> Exact {
  var sum = Exact.of(row[3])
  for axis in 0..3 {
    sum = sum.plus(Exact.of(row[axis]).times(Exact.of(point[axis])))
  }

  sum
}

fn slope_part(row: [F64; 4], point: [F64; 3]) -> F64 {
  row[0] * point[0] + row[1] * point[1] + row[2] * point[2]
}

// The camera is aimed so that a point on one of the cube's edges falls within a rounding error of a
// pixel's corner. Only the margin then keeps that point's true pixel in the shadow.
test "a shadow has the pixel that a point truly falls on, however close the call" (seed: u64) {
  var rng = random.new(seed)
  grid = Grid.over(unit_box) else panic("it has volume")
  (width, height) = [(8, 6), (masks.max_side, 2), (2, 1000)][rng.below(3)]
  full = Mask.filled_by(width, height, (_, _) => true)
  for _ in 0..20 {
    var cell = root
    for _ in 0..rng.below(21) { cell = cell.child(rng.below(8)) }
    corner = cell.corner(rng.below(8))
    var point = [F64(corner.x) / F64(span), F64(corner.y) / F64(span), F64(corner.z) / F64(span)]
    along = rng.below(3)
    if rng.below(2) == 0 {
      point[along] =
        (F64([cell.x, cell.y, cell.z][along]) + F64(cell.side()) * rng.float()) / F64(span)
    }

    // The point is from a millionth of the box to a million boxes in front of the camera.
    var rows = [[0.0; 4]; 3]
    for edit row in rows {
      for edit slope in row[..3] { slope = rng.float() - 0.5 }
    }

    distance = F64(10.0).powi(rng.below(13) - 6)
    rows[2][3] = distance - slope_part(rows[2], point)
    for i, pixel in [1 + rng.below(width - 1), 1 + rng.below(height - 1)] {
      zoom = F64(10.0).powi(rng.below(9) - 2)
      for edit slope in rows[i][..3] { slope *= zoom }
      rows[i][3] = F64(pixel) * distance - slope_part(rows[i], point)
    }

    camera = Camera.new(Projection.from_rows(rows), grid)
    if camera.footprint(cell) is none { continue }

    w = exactly(rows[2], point)
    (x, y) = (exactly(rows[0], point).floor_div(w), exactly(rows[1], point).floor_div(w))
    var mask = copy full
    Shadow.new(camera, cell, mask)
      .erase_from(edit mask, Rect { left: 0, top: y, right: width - 1, bottom: y })
    expect full.has(x, y) and not mask.has(x, y)
  }
}
