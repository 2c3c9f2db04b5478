part of masks

// How many background pixels in a row end at this one.
spec fn Mask.across(self, x: Int, y: Int) -> Int {
  decreases max(x + 1, 0)

  claim result >= 0

  if not (0 <= x < @width and 0 <= y < @height) or @has(x, y) { return 0 }
  @across(x - 1, y) + 1
}

// In how many rows, ending at this pixel's, those are at least `side`.
spec fn Mask.down(self, x: Int, y: Int, side: Int) -> Int {
  decreases max(y + 1, 0)

  claim result >= 0

  if y < 0 or @across(x, y) < side { return 0 }
  @down(x, y - 1, side) + 1
}

proof fn across_is_a_run(mask: Mask, x: Int, y: Int, count: Int) {
  require -1 <= x < mask.width, 0 <= y < mask.height, 0 <= count
  decreases count

  claim (mask.across(x, y) >= count)
    == (count <= x + 1 and every column in x + 1 - count..=x { not mask.has(column, y) })

  if count > 0 and x >= 0 { across_is_a_run(mask, x - 1, y, count - 1) }
}

proof fn down_is_a_run(mask: Mask, x: Int, y: Int, side: Int, count: Int) {
  require -1 <= y, 0 <= count
  decreases count

  claim (mask.down(x, y, side) >= count)
    == (count <= y + 1 and every row in y + 1 - count..=y { mask.across(x, row) >= side })

  if count > 0 and y >= 0 { down_is_a_run(mask, x, y - 1, side, count - 1) }
}

proof fn the_runs_make_a_square(mask: Mask, x: Int, y: Int, margin: Int) {
  require 0 <= x < mask.width, 0 <= y < mask.height, 0 <= margin <= max_side

  spec side = 2 * margin + 1
  claim (mask.down(x, y, side) >= side) == mask.is_clear_around(x - margin, y - margin, margin)

  down_is_a_run(mask, x, y, side, side)
  prove every row in 0..=y {
    (mask.across(x, row) >= side)
      == (side <= x + 1 and every column in x + 1 - side..=x { not mask.has(column, row) })
  } by {
    across_is_a_run(mask, x, row, side)
  }
}

// Says whether a mask lacks just the middles of the clear squares that end before (x, y).
spec fn Mask.is_grown_before(self, other: Mask, margin: Int, x: Int, y: Int) -> Bool {
  @width == other.width and @height == other.height and every row in 0..@height {
    every column in 0..@width {
      is_done = row + margin < y or row + margin == y and column + margin < x
      @has(column, row) == not (is_done and other.is_clear_around(column, row, margin))
    }
  }
}
