// A projection in whole numbers, on the grid's coordinates. It's rounded once, by a known amount,
// and every answer allows for that. Nothing that's computed from it is rounded the wrong way.

part proofs/cameras

import ./cells { Cell, Corner, Point, max_depth, root, span }
import ./exact { Exact, is_floor }
import ./floats { tick, ticks, two_to }
import ./grids { Bounds, Grid, Position }
import ./masks { Mask, Rect }
import ./projections { Projection }

// Each of a row's four terms is scaled to this many bits, so that their sum fits in an Int.
const term_bits = 60

// Each of a row's numbers is off by less than 1, and three are multiplied by a coordinate.
internal const max_error = 3 * span + 1

type Slope = Int where -(1 << (term_bits - max_depth)) <= it <= 1 << (term_bits - max_depth)
type Offset = Int where -(1 << term_bits) <= it <= 1 << term_bits
type Value = Int where -(4 << term_bits) <= it <= 4 << term_bits

internal data Row { x: Slope, y: Slope, z: Slope, offset: Offset }

// A multiple of the caller's matrix. Anywhere in the grid, each row is within `max_error` of that.
internal data Camera { u: Row, v: Row, w: Row }

// What the caller's unrounded matrix makes of a point, or any positive multiple of that. If it's
// behind the camera, its column and row are outside every frame.
internal spec data Image { u: Int, v: Int, w: Int }

internal spec fn image_of(position: Position, projection: Projection) -> Image {
  rows = projection.rows
  Image {
    u: product(rows[0], position),
    v: product(rows[1], position),
    w: product(rows[2], position),
  }
}

// A row times (x, y, z, 1), where 1 is 2^1074 ticks.
spec fn product(row: [F64; 4], position: Position) -> Int {
  ticks(row[0]) * position.x
    + ticks(row[1]) * position.y
    + ticks(row[2]) * position.z
    + ticks(row[3]) * two_to(-tick) * position.scale
}

spec fn Image.times(self, factor: Int) -> Image {
  Image { u: @u * factor, v: @v * factor, w: @w * factor }
}

internal spec fn Image.column(self) -> Int {
  if @w > 0 { @u.floor_div(@w) } else { -1 }
}

internal spec fn Image.row(self) -> Int {
  if @w > 0 { @v.floor_div(@w) } else { -1 }
}

internal spec fn Image.is_in_frame(self, width: Int, height: Int) -> Bool {
  0 <= @column() < width and 0 <= @row() < height
}

internal spec fn Image.is_on(self, mask: Mask) -> Bool {
  @is_in_frame(mask.width, mask.height) and mask.has(@column(), @row())
}

internal spec fn Image.is_within(self, rect: Rect) -> Bool {
  rect.left <= max(@column(), -1) <= rect.right and rect.top <= max(@row(), -1) <= rect.bottom
}

// Says whether a matrix that was rounded to this camera could take the point to this image.
internal spec fn Camera.may_take(self, point: Point, image: Image) -> Bool {
  opaque

  any factors: Factors { @takes_by(point, image, factors) }
}

// What it takes to bring a point and an image to the camera's scale, in whole numbers.
spec data Factors { of_point: Int, of_image: Int }

spec fn Camera.takes_by(self, point: Point, image: Image, factors: Factors) -> Bool {
  (at, seen) = (point.times(factors.of_point), image.times(factors.of_image))
  factors.of_point > 0
    and factors.of_image > 0
    and @u.may_give(at, seen.u)
    and @v.may_give(at, seen.v)
    and @w.may_give(at, seen.w)
}

// Says whether this is the caller's matrix to within `max_error`, all over the grid of this box.
internal spec fn Camera.stands_for(self, projection: Projection, box: Bounds) -> Bool {
  every position: Position {
    if root.holds(box.point_of(position)) {
      @may_take(box.point_of(position), image_of(position, projection))
    }
  }
}

spec fn Row.may_give(self, point: Point, value: Int) -> Bool {
  @value(point) - max_error * point.scale <= value <= @value(point) + max_error * point.scale
}

spec fn Row.value(self, point: Point) -> Int {
  @x * point.x + @y * point.y + @z * point.z + @offset * point.scale
}

// Puts the caller's matrix on the grid, and scales it to fit a camera. Returns those numbers
// rounded down in two ways: to the camera's whole numbers, and to floats.
internal fn round_matrix(projection: Projection, grid: Grid) -> (Camera, [[F64; 4]; 3]) {
  claim result.0.stands_for(projection, grid.box)

  rows = projection.rows.map(row => on_grid(row, grid))
  power = power_to_fit(rows)
  camera = Camera {
    u: rounded(rows[0], power),
    v: rounded(rows[1], power),
    w: rounded(rows[2], power),
  }

  proof floors_stand_for_the_matrix(camera, projection, grid.box, entry_unit + power)

  var in_floats = [[0.0; 4]; 3]
  for i, edit row in in_floats {
    for j, edit entry in row { entry = rows[i][j].scaled(power).round_down() }
  }

  (camera, in_floats)
}

// Returns the power of two that gives the largest term `term_bits` bits.
fn power_to_fit(rows: [[Exact; 4]]) -> Int {
  var largest = Exact.of_int(0)
  for row in rows {
    for slope in row[..3] { largest = largest.max(slope.abs().scaled(max_depth)) }
    largest = largest.max(row[3].abs())
  }

  term_bits - largest.bit_length()
}

// Rewrites a row of the caller's matrix to take grid coordinates.
fn on_grid(row: [F64; 4], grid: Grid) -> [Exact; 4] {
  claim every i in 0..4 {
    result[i].equals(entry_on_grid(row, grid.box, i), entry_unit)
  }

  (x, y, z) = (Exact.of(row[0]), Exact.of(row[1]), Exact.of(row[2]))
  at_origin = x.times(grid.origin[0]).plus(y.times(grid.origin[1])).plus(z.times(grid.origin[2]))
  prove at_origin.equals(
    ticks(row[0]) * ticks(grid.box.low.x)
      + ticks(row[1]) * ticks(grid.box.low.y)
      + ticks(row[2]) * ticks(grid.box.low.z),
    2 * tick,
  )
  constant = Exact.of(row[3])
  proof exact.in_a_finer_unit(constant, tick, 2 * tick)
  offset = at_origin.plus(constant)
  proof grids.in_steps(offset, 2 * tick)
  [x.times(grid.step), y.times(grid.step), z.times(grid.step), offset]
}

fn rounded(row: [Exact; 4], power: Int) -> Row {
  claim every i in 0..4 {
    if row[i].is_whole_in(entry_unit) {
      is_floor(result.entry(i), row[i].count(entry_unit), entry_unit + power)
    }
  }

  whole = row.map(entry => entry.floor(power))
  Row { x: whole[0], y: whole[1], z: whole[2], offset: whole[3] }
}

internal fn Row.at(self, corner: Corner) -> Value {
  @x * corner.x + @y * corner.y + @z * corner.z + @offset
}

// Returns a block of the frame that has every pixel on which the cube might fall, if there are any.
internal fn Camera.reach_in(self, frame: Mask, cell: Cell) -> Rect? {
  claim every point: Point, image: Image {
    if cell.holds(point)
        and @may_take(point, image)
        and image.is_in_frame(frame.width, frame.height) {
      result is some(rect) and rect.has(image.column(), image.row())
    }
  }

  if @footprint(cell) is some(rect) { return frame.clip(rect) }
  if @misses(cell, frame.width, frame.height) { return none }
  Rect { left: 0, top: 0, right: frame.width - 1, bottom: frame.height - 1 }
}

// Returns a block that has every pixel on which the cube falls, or none if the cube isn't wholly in
// front. Column -1 stands for all of those left of the frame, and row -1 for all of those above it.
internal fn Camera.footprint(self, cell: Cell) -> Rect? {
  claim if result is some(rect) {
    every point: Point, image: Image {
      if cell.holds(point) and @may_take(point, image) { image.is_within(rect) }
    }
  }

  for octant in 0..8 {
    if @w.at(cell.corner(octant)) <= max_error { return none }
  }

  (left, right) = pixel_range(@u, @w, cell)
  (top, bottom) = pixel_range(@v, @w, cell)
  rect = Rect { left, top, right, bottom }
  proof corners_bound_the_cube(self, cell, rect)
  rect
}

// A cube that's in front of the camera reaches its extremes at its corners.
fn pixel_range(row: Row, w: Row, cell: Cell) -> (Int, Int) {
  claim every octant in 0..8 { brackets(result.0, result.1, row, w, cell.corner(octant)) }

  var first = Int.max_value(), last = -1
  for octant in 0..8 {
    invariant every done in 0..octant { brackets(first, last, row, w, cell.corner(done)) }

    corner = cell.corner(octant)
    first = min(first, pixel(row.at(corner) - max_error, w.at(corner) + max_error))
    last = max(last, pixel(row.at(corner) + max_error, w.at(corner) - max_error))
  }

  (first, last)
}

fn pixel(value: Int, w: Int) -> Int {
  require w > 0

  if value < 0 { -1 } else { value / w }
}

// Returns true if the cube is wholly behind the camera, or beyond one edge of a frame of this size.
// This works for a cube that has no footprint.
internal fn Camera.misses(self, cell: Cell, width: Size, height: Size) -> Bool {
  claim if result {
    every point: Point, image: Image {
      if cell.holds(point) and @may_take(point, image) { not image.is_in_frame(width, height) }
    }
  }

  proof corners_miss_for_the_cube(self, cell, width, height)
  is_negative(@w, cell)
    or is_negative(@u, cell)
    or is_negative(@v, cell)
    or is_beyond(@u, @w, width, cell)
    or is_beyond(@v, @w, height, cell)
}

fn is_negative(row: Row, cell: Cell) -> Bool {
  claim if result { has_negative_corners(row, cell) }

  for octant in 0..8 {
    if row.at(cell.corner(octant)) + max_error >= 0 { return false }
  }

  true
}

fn is_beyond(row: Row, w: Row, edge: Size, cell: Cell) -> Bool {
  claim if result { has_corners_beyond(row, w, edge, cell) }

  for octant in 0..8 {
    corner = cell.corner(octant)
    if i128(row.at(corner) - max_error) < i128(w.at(corner) + max_error) * edge { return false }
  }

  true
}
