import random
import ./scenes { objects_at }

test "a drawing reads back as it was written" {
  mask = Mask.parse("#..\n.##\n")
  expect (mask.width, mask.height, mask.count()) == (3, 2, 3)
  expect mask.has(0, 0) and mask.has(2, 1) and not mask.has(2, 0)
  expect mask.text() == "#..\n.##"
}

test "no pixel outside the frame shows the object" {
  (x, y) = each((-1, 0), (0, -1), (1, 0), (0, 1), (Int.min_value(), Int.max_value()))
  expect not Mask.parse("#").has(x, y)
}

test "any byte but 0 is the object" {
  expect Mask.from_bytes(2, 2, [0, 1, 255, 0]) == Mask.parse(".#\n#.")
}

test "a mask of the wrong shape is refused" {
  expect Mask.parse("") fails :bad_size(0, 0)
  expect Mask.parse("##\n#") fails :bad_row(1)
  expect Mask.parse("#\n##") fails :bad_row(1)
  expect Mask.parse("#x") fails :bad_row(0)
  expect Mask.from_bytes(2, 2, [1, 1, 1]) fails :wrong_pixel_count(4, 3)
  expect Mask.from_bytes(-1, -1, [1]) fails :bad_size(-1, -1)
  expect Mask.filled_by(65_536, 1, (_, _) => true) fails :bad_size(65_536, 1)
  expect Mask.filled_by(65_535, 1, (_, _) => true).count() == 65_535
}

test "a block is clipped to the frame" {
  mask = Mask.parse("...\n...")
  expect mask.clip(Rect { left: -4, top: 1, right: 9, bottom: 7 })
    == Rect { left: 0, top: 1, right: 2, bottom: 1 }
  expect mask.clip(Rect { left: 3, top: 0, right: 9, bottom: 1 }) is none
}

test "a block is all one color unless it has the odd pixel" (seed: u64, color: Bool) {
  var rng = random.new(seed)
  odd_x = rng.below(200)
  odd_y = rng.below(3)
  mask = Mask.filled_by(200, 3, (x, y) => color != (x == odd_x and y == odd_y))
  for _ in 0..100 {
    left = rng.below(200)
    top = rng.below(3)
    rect = Rect { left, top, right: left + rng.below(200 - left), bottom: top + rng.below(3 - top) }
    has_odd = left <= odd_x <= rect.right and top <= odd_y <= rect.bottom
    expect mask.is_all(rect, color) == not has_odd
  }
}

test "erasing clears just its block, across words" {
  (left, right) = each((0, 199), (63, 64), (64, 127), (5, 5), (70, 195))
  var mask = Mask.filled_by(200, 4, (_, _) => true)
  mask.erase(Rect { left, top: 1, right, bottom: 2 })
  expect mask == Mask.filled_by(200, 4, (x, y) => not (left <= x <= right and 1 <= y <= 2))
}

test "a mask of any width counts its pixels, and reads back from its drawing" (seed: u64) {
  var rng = random.new(seed)
  (width, height) = (1 + rng.below(200), 1 + rng.below(3))
  pixels = List.filled_by(width * height, _ => u8(rng.below(2)))
  mask = Mask.from_bytes(width, height, pixels)
  expect mask.count() == pixels.count(pixel => pixel == 1)
  expect Mask.parse(mask.text()) == mask
}

test "a margin grows the silhouette by a square, and fills a strip along the edges" {
  mask = Mask.parse("""
    .........
    .........
    .........
    ...#.....
    .........
    .........
    .........
    """)

  expect mask.grown(0) == mask
  expect mask.grown(1).text() == """
    #########
    #.......#
    #.###...#
    #.###...#
    #.###...#
    #.......#
    #########
    """
}

test "a margin may be wider than the picture" {
  blank = Mask.filled_by(7, 9, (_, _) => false)
  expect blank.grown(3).count() == 7 * 9 - 3
  expect blank.grown(each(4, 7, 1_000_000, Int.max_value())).count() == 7 * 9
}

test "a grown mask lacks just the pixels that have only background around them" (seed: u64) {
  var rng = random.new(seed)
  (width, height, margin) = (1 + rng.below(140), 1 + rng.below(12), rng.below(5))
  rarity = 2 + rng.below(200)
  mask = Mask.filled_by(width, height, (_, _) => rng.below(rarity) == 0)
  expect mask.grown(margin)
    == Mask.filled_by(width, height, (x, y) => not objects_at(mask, margin, x, y))
}
