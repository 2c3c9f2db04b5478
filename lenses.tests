import random
import ./exact_images { CloseCall, close_call }
import ./masks { max_side }
import ./scenes { point_in, unit_box }

// This is `Lens.is_sound`, which the proof of rule 6 supposes. The camera is aimed so that a point
// on one of the cube's edges falls within a rounding error of a pixel's corner, which may be the
// frame's.
test "a cube's shadows have the pixel that a point truly falls on, however close the call" (
  seed: u64,
) {
  var rng = random.new(seed)
  low = point_in(edit rng, unit_box) - 0.5
  grid = try Grid.over(Bounds { low, high: low + point_in(edit rng, unit_box) + 0.1 })
  (width, height) = [(8, 6), (max_side, 2), (2, 1000)][rng.below(3)]
  full = Mask.filled_by(width, height, (_, _) => true)
  for _ in 0..40 {
    // The point is from a trillionth of the box to a thousand boxes in front of the camera.
    distance = F64(10.0).powi(rng.below(16) - 12)
    target = (rng.below(width + 1), rng.below(height + 1))
    CloseCall { cell, rows, x, y } = close_call(edit rng, grid, target, distance, 8)
    if not (0 <= x < width and 0 <= y < height) { continue }

    var mask = copy full
    found = Lens.new(Projection.from_rows(rows), grid).fine_shadows(cell, width, height)
    shadows.erase_all(found, edit mask, Rect { left: 0, top: y, right: width - 1, bottom: y })
    expect not mask.has(x, y)
  }
}
