// A projection in whole numbers, on the grid's coordinates. It's rounded once, by a known amount,
// and every answer allows for that. Nothing that's computed from it is rounded the wrong way.

import arrays
import ./cells { Cell, Corner, max_depth, span }
import ./exact { Exact }
import ./grids { Grid }
import ./masks { Rect }
import ./projections { Projection }

// Each of a row's four terms is scaled to this many bits, so that their sum fits in an Int.
const term_bits = 60

// Each of a row's numbers is off by less than 1, and three are multiplied by a coordinate.
internal const max_error = 3 * span + 1

type Slope = Int where -(1 << (term_bits - max_depth)) <= it <= 1 << (term_bits - max_depth)
type Offset = Int where -(1 << term_bits) <= it <= 1 << term_bits
type Value = Int where -(4 << term_bits) <= it <= 4 << term_bits

internal data Row { x: Slope, y: Slope, z: Slope, offset: Offset }

// A multiple of the caller's matrix. Anywhere in the grid, each row is within `max_error` of that.
internal data Camera { u: Row, v: Row, w: Row }

internal fn Camera.new(projection: Projection, grid: Grid) -> Camera {
  rows = projection.rows.map(row => on_grid(row, grid))
  var largest = Exact.of_int(0)
  for row in rows {
    for slope in row[..3] { largest = largest.max(slope.abs().scaled(max_depth)) }
    largest = largest.max(row[3].abs())
  }

  power = term_bits - largest.bit_length()
  Camera { u: rounded(rows[0], power), v: rounded(rows[1], power), w: rounded(rows[2], power) }
}

// Rewrites a row of the caller's matrix to take grid coordinates.
fn on_grid(row: [F64; 4], grid: Grid) -> [Exact; 4] {
  [x, y, z, offset] = arrays.map(row, entry => Exact.of(entry))
  at_origin = x.times(grid.origin[0]).plus(y.times(grid.origin[1])).plus(z.times(grid.origin[2]))
  [x.times(grid.step), y.times(grid.step), z.times(grid.step), at_origin.plus(offset)]
}

fn rounded(row: [Exact; 4], power: Int) -> Row {
  [x, y, z, offset] = arrays.map(row, entry => entry.scaled(power).floor())
  Row { x, y, z, offset }
}

internal fn Row.at(self, corner: Corner) -> Value {
  @x * corner.x + @y * corner.y + @z * corner.z + @offset
}

// Returns a block that has every pixel on which the cube falls, or none if the cube isn't wholly in
// front. Column -1 stands for all of those left of the frame, and row -1 for all of those above it.
internal fn Camera.footprint(self, cell: Cell) -> Rect? {
  for octant in 0..8 {
    if @w.at(cell.corner(octant)) <= max_error { return none }
  }

  (left, right) = pixel_range(@u, @w, cell)
  (top, bottom) = pixel_range(@v, @w, cell)
  Rect { left, top, right, bottom }
}

// A cube that's in front of the camera reaches its extremes at its corners.
fn pixel_range(row: Row, w: Row, cell: Cell) -> (Int, Int) {
  var first = Int.max_value(), last = -1
  for octant in 0..8 {
    corner = cell.corner(octant)
    first = min(first, pixel(row.at(corner) - max_error, w.at(corner) + max_error))
    last = max(last, pixel(row.at(corner) + max_error, w.at(corner) - max_error))
  }

  (first, last)
}

fn pixel(value: Int, w: Int) -> Int {
  require w > 0

  if value < 0 { -1 } else { value / w }
}

// Returns true if the cube is wholly behind the camera, or beyond one edge of a frame of this size.
// This works for a cube that has no footprint.
internal fn Camera.misses(self, cell: Cell, width: Int, height: Int) -> Bool {
  is_negative(@w, cell)
    or is_negative(@u, cell)
    or is_negative(@v, cell)
    or is_beyond(@u, @w, width, cell)
    or is_beyond(@v, @w, height, cell)
}

fn is_negative(row: Row, cell: Cell) -> Bool {
  for octant in 0..8 {
    if row.at(cell.corner(octant)) + max_error >= 0 { return false }
  }

  true
}

fn is_beyond(row: Row, w: Row, edge: Int, cell: Cell) -> Bool {
  for octant in 0..8 {
    corner = cell.corner(octant)
    if i128(row.at(corner) - max_error) < i128(w.at(corner) + max_error) * edge { return false }
  }

  true
}
