// A projection in whole numbers, on the grid's coordinates. It's rounded once, by a known amount,
// and every answer allows for that. Nothing that's computed from it is rounded the wrong way.

part proofs/cameras

import ./cells { Cell, Corner, Point, max_depth, span }
import ./exact { Exact }
import ./grids { Grid }
import ./masks { Rect }
import ./projections { Projection }

// Each of a row's four terms is scaled to this many bits, so that their sum fits in an Int.
const term_bits = 60

// Each of a row's numbers is off by less than 1, and three are multiplied by a coordinate.
internal const max_error = 3 * span + 1

type Slope = Int where -(1 << (term_bits - max_depth)) <= it <= 1 << (term_bits - max_depth)
type Offset = Int where -(1 << term_bits) <= it <= 1 << term_bits
type Value = Int where -(4 << term_bits) <= it <= 4 << term_bits

internal data Row { x: Slope, y: Slope, z: Slope, offset: Offset }

// A multiple of the caller's matrix. Anywhere in the grid, each row is within `max_error` of that.
internal data Camera { u: Row, v: Row, w: Row }

// What the caller's unrounded matrix makes of a Point, at the camera's scale. If it's behind the
// camera, its column and row are outside every frame.
internal spec data Image { u: Int, v: Int, w: Int }

internal spec fn Image.column(self) -> Int {
  if @w > 0 { @u.floor_div(@w) } else { -1 }
}

internal spec fn Image.row(self) -> Int {
  if @w > 0 { @v.floor_div(@w) } else { -1 }
}

internal spec fn Image.is_in_frame(self, width: Int, height: Int) -> Bool {
  0 <= @column() < width and 0 <= @row() < height
}

internal spec fn Image.is_within(self, rect: Rect) -> Bool {
  rect.left <= max(@column(), -1) <= rect.right and rect.top <= max(@row(), -1) <= rect.bottom
}

// Says whether a matrix that was rounded to this camera could take the point to this image.
internal spec fn Camera.may_take(self, point: Point, image: Image) -> Bool {
  @u.may_give(point, image.u) and @v.may_give(point, image.v) and @w.may_give(point, image.w)
}

spec fn Row.may_give(self, point: Point, value: Int) -> Bool {
  @value(point) - max_error * point.scale <= value <= @value(point) + max_error * point.scale
}

spec fn Row.value(self, point: Point) -> Int {
  @x * point.x + @y * point.y + @z * point.z + @offset * point.scale
}

internal fn Camera.new(projection: Projection, grid: Grid) -> Camera {
  rows = projection.rows.map(row => on_grid(row, grid))
  var largest = Exact.of_int(0)
  for row in rows {
    for slope in row[..3] { largest = largest.max(slope.abs().scaled(max_depth)) }
    largest = largest.max(row[3].abs())
  }

  power = term_bits - largest.bit_length()
  Camera { u: rounded(rows[0], power), v: rounded(rows[1], power), w: rounded(rows[2], power) }
}

// Rewrites a row of the caller's matrix to take grid coordinates.
fn on_grid(row: [F64; 4], grid: Grid) -> [Exact; 4] {
  (x, y, z) = (Exact.of(row[0]), Exact.of(row[1]), Exact.of(row[2]))
  at_origin = x.times(grid.origin[0]).plus(y.times(grid.origin[1])).plus(z.times(grid.origin[2]))
  [x.times(grid.step), y.times(grid.step), z.times(grid.step), at_origin.plus(Exact.of(row[3]))]
}

fn rounded(row: [Exact; 4], power: Int) -> Row {
  whole = row.map(entry => entry.scaled(power).floor())
  Row { x: whole[0], y: whole[1], z: whole[2], offset: whole[3] }
}

internal fn Row.at(self, corner: Corner) -> Value {
  @x * corner.x + @y * corner.y + @z * corner.z + @offset
}

// Returns a block that has every pixel on which the cube falls, or none if the cube isn't wholly in
// front. Column -1 stands for all of those left of the frame, and row -1 for all of those above it.
internal fn Camera.footprint(self, cell: Cell) -> Rect? {
  claim if result is some(rect) {
    every point: Point, image: Image {
      if cell.holds(point) and @may_take(point, image) { image.is_within(rect) }
    }
  }

  for octant in 0..8 {
    if @w.at(cell.corner(octant)) <= max_error { return none }
  }

  (left, right) = pixel_range(@u, @w, cell)
  (top, bottom) = pixel_range(@v, @w, cell)
  rect = Rect { left, top, right, bottom }
  proof corners_bound_the_cube(self, cell, rect)
  rect
}

// A cube that's in front of the camera reaches its extremes at its corners.
fn pixel_range(row: Row, w: Row, cell: Cell) -> (Int, Int) {
  claim every octant in 0..8 { brackets(result.0, result.1, row, w, cell.corner(octant)) }

  var first = Int.max_value(), last = -1
  for octant in 0..8 {
    invariant every done in 0..octant { brackets(first, last, row, w, cell.corner(done)) }

    corner = cell.corner(octant)
    first = min(first, pixel(row.at(corner) - max_error, w.at(corner) + max_error))
    last = max(last, pixel(row.at(corner) + max_error, w.at(corner) - max_error))
  }

  (first, last)
}

fn pixel(value: Int, w: Int) -> Int {
  require w > 0

  if value < 0 { -1 } else { value / w }
}

// Returns true if the cube is wholly behind the camera, or beyond one edge of a frame of this size.
// This works for a cube that has no footprint.
internal fn Camera.misses(self, cell: Cell, width: Size, height: Size) -> Bool {
  claim if result {
    every point: Point, image: Image {
      if cell.holds(point) and @may_take(point, image) { not image.is_in_frame(width, height) }
    }
  }

  proof corners_miss_for_the_cube(self, cell, width, height)
  is_negative(@w, cell)
    or is_negative(@u, cell)
    or is_negative(@v, cell)
    or is_beyond(@u, @w, width, cell)
    or is_beyond(@v, @w, height, cell)
}

fn is_negative(row: Row, cell: Cell) -> Bool {
  claim if result { has_negative_corners(row, cell) }

  for octant in 0..8 {
    if row.at(cell.corner(octant)) + max_error >= 0 { return false }
  }

  true
}

fn is_beyond(row: Row, w: Row, edge: Size, cell: Cell) -> Bool {
  claim if result { has_corners_beyond(row, w, edge, cell) }

  for octant in 0..8 {
    corner = cell.corner(octant)
    if i128(row.at(corner) - max_error) < i128(w.at(corner) + max_error) * edge { return false }
  }

  true
}
