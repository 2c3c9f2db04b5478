// Says where a point truly falls, for the tests that are about rounding.

import random { Rng }
import ./cells { Cell, root }
import ./exact { Exact }
import ./grids { Grid }

// Returns the (u, v, w) that a matrix makes of a point, with no rounding.
pub fn exact_image(rows: [[F64; 4]; 3], point: [Exact]) -> List<Exact> {
  rows.map(row => {
    var sum = Exact.of(row[3])
    for axis, coordinate in point { sum = sum.plus(Exact.of(row[axis]).times(coordinate)) }
    sum
  })
}

// Returns the point of the caller's space that has these coordinates on the grid.
pub fn exact_point(grid: Grid, coordinates: [F64; 3]) -> List<Exact> {
  List.filled_by(3, axis => grid.origin[axis].plus(grid.step.times(Exact.of(coordinates[axis]))))
}

// A cube and a matrix, and the pixel on which a point of that cube truly falls.
pub data CloseCall { cell: Cell, rows: [[F64; 4]; 3], x: Int, y: Int }

// Picks a point on an edge of any cube. Aims a camera so that the point is `distance` in front of
// it, and falls within a rounding error of `target`, which is a pixel's corner. The picture's scale
// is from 10^-2 to 10^max_zoom.
pub fn close_call(
  edit rng: Rng,
  grid: Grid,
  target: (Int, Int),
  distance: F64,
  max_zoom: Int,
) -> CloseCall {
  var cell = root
  for _ in 0..rng.below(21) { cell = cell.child(rng.below(8)) }
  point = exact_point(grid, on_an_edge(edit rng, cell))

  var rows = [[0.0; 4]; 3]
  for i, edit row in rows {
    zoom = if i == 2 { 1.0 } else { F64(10.0).powi(rng.below(max_zoom + 3) - 2) }
    for edit slope in row[..3] { slope = (rng.float() - 0.5) * zoom }
  }

  unaimed = exact_image(rows, point)
  for i, wanted in [target.0, target.1, 1] {
    rows[i][3] = F64(wanted) * distance - unaimed[i].round_down()
  }

  [u, v, w] = exact_image(rows, point) else panic("there are three rows")
  CloseCall { cell, rows, x: u.floor_div(w), y: v.floor_div(w) }
}

// Half of the points are corners. The others are a whole number of steps along an edge, or anywhere
// on it.
fn on_an_edge(edit rng: Rng, cell: Cell) -> [F64; 3] {
  corner = cell.corner(rng.below(8))
  var coordinates = [F64(corner.x), F64(corner.y), F64(corner.z)]
  if rng.below(2) == 0 { return coordinates }

  (along, steps) = (rng.below(3), F64(cell.side()) * rng.float())
  coordinates[along] = F64([cell.x, cell.y, cell.z][along]) + [steps.floor(), steps][rng.below(2)]
  coordinates
}
