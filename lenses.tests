import random
import ./cells { root }
import ./exact { Exact }
import ./masks { max_side }
import ./scenes { point_in, unit_box }
import ./shadows

fn slope_part(row: [F64; 4], point: [Exact]) -> Exact {
  var sum = Exact.of_int(0)
  for axis in 0..3 { sum = sum.plus(Exact.of(row[axis]).times(point[axis])) }
  sum
}

// This is `Lens.is_sound`, which the proof of rule 6 supposes. The camera is aimed so that a point
// on one of the cube's edges falls within a rounding error of a pixel's corner, which may be the
// frame's.
test "a cube's shadows have the pixel that a point truly falls on, however close the call" (
  seed: u64,
) {
  var rng = random.new(seed)
  low = point_in(edit rng, unit_box) - 0.5
  grid = try Grid.over(Bounds { low, high: low + point_in(edit rng, unit_box) + 0.1 })
  (width, height) = [(8, 6), (max_side, 2), (2, 1000)][rng.below(3)]
  full = Mask.filled_by(width, height, (_, _) => true)
  for _ in 0..40 {
    var cell = root
    for _ in 0..rng.below(21) { cell = cell.child(rng.below(8)) }
    corner = cell.corner(rng.below(8))
    var steps = [Int(corner.x), corner.y, corner.z]
    along = rng.below(3)
    if rng.below(2) == 0 {
      steps[along] = [cell.x, cell.y, cell.z][along] + rng.below(cell.side())
    }

    point =
      List.filled_by(3, axis => grid.origin[axis].plus(grid.step.times(Exact.of_int(steps[axis]))))

    // The point is from a trillionth of the box to a thousand boxes in front of the camera.
    var rows = [[0.0; 4]; 3]
    distance = F64(10.0).powi(rng.below(16) - 12)
    for i, pixel in [rng.below(width + 1), rng.below(height + 1), 1] {
      zoom = if i == 2 { 1.0 } else { F64(10.0).powi(rng.below(11) - 2) }
      for edit slope in rows[i][..3] { slope = (rng.float() - 0.5) * zoom }
      rows[i][3] = F64(pixel) * distance - slope_part(rows[i], point).round_down()
    }

    image = rows.map(row => slope_part(row, point).plus(Exact.of(row[3])))
    (x, y) = (image[0].floor_div(image[2]), image[1].floor_div(image[2]))
    if not (0 <= x < width and 0 <= y < height) { continue }

    var mask = copy full
    found = Lens.new(Projection.from_rows(rows), grid).fine_shadows(cell, width, height)
    shadows.erase_all(found, edit mask, Rect { left: 0, top: y, right: width - 1, bottom: y })
    expect not mask.has(x, y)
  }
}
