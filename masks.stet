// Black-and-white pictures, at one bit a pixel.

part proofs/masks

// The most pixels along one side, as in a JPEG or a GIF.
pub const max_side = 65_535

type Side = Int where 1 <= it <= max_side

// Marks the pixels that show the object. The pixel in column x and row y covers the square from
// (x, y) to (x + 1, y + 1), and row 0 is at the top.
pub type Mask {
  pub readonly width: Side,
  pub readonly height: Side,
  // Each row starts a new word, and the bits that are left over are 0.
  words: List<u64>,
} where words.size == height * words_in_row(width)

pub Mask is Equal

pub type MaskError = bad_size(Int, Int) | wrong_pixel_count(Int, Int) | bad_row(Int)

pub MaskError is Shown {
  fn text(self) -> Text {
    match self {
      :bad_size(width, height) =>
        "a mask can't be {width} by {height}: each side must be from 1 to {max_side} pixels"
      :wrong_pixel_count(expected, given) => "the mask needs {expected} pixels, but got {given}"
      :bad_row(row) => "row {row} of the mask isn't a line of # and . as long as row 0"
    }
  }
}

// A block of pixels. All four edges are included.
internal data Rect { left: Int, top: Int, right: Int, bottom: Int }

internal spec fn Rect.has(self, x: Int, y: Int) -> Bool {
  @left <= x <= @right and @top <= y <= @bottom
}

spec fn is_valid_size(width: Int, height: Int) -> Bool {
  1 <= width <= max_side and 1 <= height <= max_side
}

spec fn is_drawing(lines: [Str]) -> Bool {
  lines.size > 0 and is_valid_size(lines[0].size, lines.size) and every line in lines {
    line.size == lines[0].size and every c in line.bytes { c == '#' or c == '.' }
  }
}

// The pixel in column x and row y, if each row takes `stride` words.
spec fn pixel_in(words: [u64], stride: Int, x: Size, y: Int) -> Bool {
  words.get(y * stride + x / 64) is some(word) and ((word >> (x % 64)) & 1) == 1
}

// Makes a mask by asking whether the pixel in each column and row shows the object.
pub fn Mask.filled_by(width: Int, height: Int, is_object: fn(Int, Int) -> Bool) -> Mask
    fails MaskError {
  claim fails == not is_valid_size(width, height)
  claim if succeeds { result.width == width and result.height == height }
  claim if succeeds {
    every y in 0..height {
      every x in 0..width { result.has(x, y) == is_object(x, y) }
    }
  }

  check_size(width, height)
  stride = words_in_row(width)
  var words = List.filled(height * stride, u64(0))
  for y in 0..height {
    invariant every row in 0..height {
      every column in 0..width {
        pixel_in(words, stride, column, row) == (row < y and is_object(column, row))
      }
    }

    for x in 0..width {
      invariant every row in 0..height {
        every column in 0..width {
          pixel_in(words, stride, column, row)
            == ((row < y or row == y and column < x) and is_object(column, row))
        }
      }

      words[y * stride + x / 64] |= u64(is_object(x, y)) << (x % 64)
    }
  }

  Mask { width, height, words }
}

// Reads one byte for each pixel, row by row. 0 is background, and anything else is the object.
pub fn Mask.from_bytes(width: Int, height: Int, pixels: [u8]) -> Mask fails MaskError {
  claim fails == not (is_valid_size(width, height) and pixels.size == width * height)
  claim if succeeds { result.width == width and result.height == height }
  claim if succeeds {
    every y in 0..height {
      every x in 0..width { result.has(x, y) == (pixels[y * width + x] != 0) }
    }
  }

  check_size(width, height)
  if pixels.size != width * height {
    fail MaskError.wrong_pixel_count(width * height, pixels.size)
  }

  Mask.filled_by(width, height, (x, y) => pixels[y * width + x] != 0)
}

// Reads a line for each row, with # for the object and . for background.
pub fn Mask.parse(drawing: Str) -> Mask fails MaskError {
  claim succeeds == is_drawing(drawing.lines())
  claim if succeeds {
    result.height == drawing.lines().size and every y, line in drawing.lines() {
      line.size == result.width and every x in 0..line.size { result.has(x, y) == (line[x] == '#') }
    }
  }

  rows = drawing.lines()
  width = rows.first()?.size else 0
  for y, row in rows {
    if row.size != width or row.bytes.any(c => c != '#' and c != '.') { fail MaskError.bad_row(y) }
  }

  Mask.filled_by(width, rows.size, (x, y) => rows[y][x] == '#')
}

// Draws the mask as `parse` reads it.
pub Mask is Shown {
  fn text(self) -> Text {
    var drawing = ""
    for y in 0..@height {
      if y > 0 { drawing.push('\n') }
      for x in 0..@width {
        drawing.push(if @has(x, y) { '#' } else { '.' })
      }
    }

    drawing
  }
}

// Returns true if the pixel is in the frame and shows the object.
pub fn Mask.has(self, x: Int, y: Int) -> Bool {
  0 <= x < @width and 0 <= y < @height and bit_at(@row(y), x)
}

// Returns how many pixels show the object.
pub fn Mask.count(self) -> Int { @words.sum(word => Int(word.count_ones())) }

internal fn Mask.encloses(self, rect: Rect) -> Bool {
  0 <= rect.left <= rect.right < @width and 0 <= rect.top <= rect.bottom < @height
}

// Returns the part of `rect` that's in the frame, if there is any.
internal fn Mask.clip(self, rect: Rect) -> Rect? {
  part = Rect {
    left: max(rect.left, 0),
    top: max(rect.top, 0),
    right: min(rect.right, @width - 1),
    bottom: min(rect.bottom, @height - 1),
  }

  if @encloses(part) { part } else { none }
}

// Returns true if `has` gives `value` for every pixel of `rect`.
internal fn Mask.is_all(self, rect: Rect, value: Bool) -> Bool {
  require @encloses(rect)

  claim result == every y in rect.top..=rect.bottom {
    every x in rect.left..=rect.right { @has(x, y) == value }
  }

  for y in rect.top..rect.bottom + 1 {
    if not run_is_all(@row(y), rect.left, rect.right, value) { return false }
  }

  true
}

// Makes every pixel of `rect` background.
internal fn Mask.erase(edit self, rect: Rect) {
  require @encloses(rect)

  claim @width == old @width and @height == old @height
  claim every x: Int, y: Int { @has(x, y) == ((old self).has(x, y) and not rect.has(x, y)) }

  stride = words_in_row(@width)
  for y in rect.top..rect.bottom + 1 {
    invariant every row in 0..@height {
      every column in 0..@width {
        pixel_in(@words, stride, column, row)
          == (pixel_in(old @words, stride, column, row) and not (row < y and rect.has(column, row)))
      }
    }

    for at in rect.left / 64..rect.right / 64 + 1 {
      invariant every row in 0..@height {
        every column in 0..@width {
          pixel_in(@words, stride, column, row)
            == (pixel_in(old @words, stride, column, row)
              and not ((row < y or row == y and column / 64 < at) and rect.has(column, row)))
        }
      }

      @words[y * stride + at] &= ~bits_in_word(at, rect.left, rect.right)
    }
  }
}

// Says whether every pixel within `margin` columns and rows of this one is inside the frame and is
// background.
internal spec fn Mask.is_clear_around(self, x: Int, y: Int, margin: Int) -> Bool {
  margin <= x < @width - margin
    and margin <= y < @height - margin
    and every row in y - margin..=y + margin {
      every column in x - margin..=x + margin { not @has(column, row) }
    }
}

// Says whether this is the other mask, with just the pixels that are clear all around left out.
internal spec fn Mask.is_grown_from(self, other: Mask, margin: Int) -> Bool {
  @width == other.width and @height == other.height and every y in 0..@height {
    every x in 0..@width { @has(x, y) == not other.is_clear_around(x, y, margin) }
  }
}

// Grows the silhouette by a square, and adds a strip along the frame's edges. It looks at each
// pixel once, however wide the margin is.
internal fn Mask.grown(self, margin: Int) -> Mask {
  require margin >= 0

  claim result.is_grown_from(self, margin)

  if margin == 0 { return self }
  var grown = Mask.full(@width, @height)
  if margin >= min(@width, @height) { return grown }

  // `across` counts the background pixels in a row that end at (x, y). `down[x]` counts the rows,
  // ending at y, in which those are as many as the square's side.
  side = 2 * margin + 1
  var down = List.filled(@width, 0)
  for y in 0..@height {
    invariant grown.is_grown_before(self, margin, 0, y)

    var across = 0
    row = @row(y)
    for x in 0..@width {
      invariant grown.is_grown_before(self, margin, x, y) and across == @across(x - 1, y)
      invariant every column in 0..@width {
        down[column] == @down(column, if column < x { y } else { y - 1 }, side)
      }

      across = if bit_at(row, x) { 0 } else { across + 1 }
      down[x] = if across >= side { down[x] + 1 } else { 0 }
      proof the_runs_make_a_square(self, x, y, margin)
      if down[x] >= side {
        grown.erase(Rect {
          left: x - margin,
          top: y - margin,
          right: x - margin,
          bottom: y - margin,
        })
      }
    }
  }

  grown
}

internal fn Mask.blank(width: Side, height: Side) -> Mask {
  claim result.width == width and result.height == height
  claim every x: Int, y: Int { not result.has(x, y) }

  Mask { width, height, words: List.filled(height * words_in_row(width), u64(0)) }
}

// Makes a mask that has every pixel.
internal fn Mask.full(width: Side, height: Side) -> Mask {
  claim result.width == width and result.height == height
  claim every y in 0..height {
    every x in 0..width { result.has(x, y) }
  }

  stride = words_in_row(width)
  words = List.filled_by(height * stride, at => bits_in_word(at % stride, 0, width - 1))
  Mask { width, height, words }
}

// Returns the pixels that this mask has and the other lacks.
internal fn Mask.without(self, other: Mask) -> Mask {
  require other.width == @width, other.height == @height

  claim result.width == @width and result.height == @height
  claim every x: Int, y: Int { result.has(x, y) == (@has(x, y) and not other.has(x, y)) }

  words = List.filled_by(@words.size, at => @words[at] & ~other.words[at])
  Mask { width: @width, height: @height, words }
}

fn check_size(width: Int, height: Int) {
  if not (1 <= width <= max_side and 1 <= height <= max_side) {
    fail MaskError.bad_size(width, height)
  }
}

fn words_in_row(width: Side) -> Int { (width + 63) / 64 }

fn Mask.row(self, y: Int) -> [u64] {
  require 0 <= y < @height

  stride = words_in_row(@width)
  @words[y * stride..y * stride + stride]
}

fn bit_at(row: [u64], x: Size) -> Bool { ((row[x / 64] >> (x % 64)) & 1) == 1 }

fn run_is_all(row: [u64], left: Size, right: Size, value: Bool) -> Bool {
  require left <= right, right / 64 < row.size

  claim result == every x in left..=right { bit_at(row, x) == value }

  for at in left / 64..right / 64 + 1 {
    span = bits_in_word(at, left, right)
    if (row[at] & span) != if value { span } else { 0 } { return false }
  }

  true
}

// Returns the bits of a row's word number `at` that are in the columns from `left` to `right`.
fn bits_in_word(at: Size, left: Size, right: Size) -> u64 {
  require left / 64 <= at <= right / 64

  first = max(left - at * 64, 0)
  last = min(right - at * 64, 63)
  (u64.max_value() <<% first) & (u64.max_value() >> (63 - last))
}
