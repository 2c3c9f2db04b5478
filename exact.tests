type Finite = F64 where it.is_finite()

test "a float comes back unchanged" (x: Finite) {
  expect Exact.of(x).round_down() == x and Exact.of(x).round_up() == x
}

fn is_between_neighbors(exact: Exact, nearest: F64) -> Bool {
  (low, high) = (exact.round_down(), exact.round_up())
  (nearest == low or nearest == high)
    and (high == low or high == low.nextafter(F64.infinity()))
    and not (low.is_finite() and exact.is_less(Exact.of(low)))
    and not (high.is_finite() and Exact.of(high).is_less(exact))
}

test "the processor's answer is one of the two floats around the exact one" (a: Finite, b: Finite) {
  expect is_between_neighbors(Exact.of(a).plus(Exact.of(b)), a + b)
  expect is_between_neighbors(Exact.of(a).minus(Exact.of(b)), a - b)
  expect is_between_neighbors(Exact.of(a).times(Exact.of(b)), a * b)
  expect Exact.of(a).is_less(Exact.of(b)) == (a < b)
}

test "a small term isn't lost beside a huge one" {
  huge = Exact.of(1e300)
  expect huge.plus(Exact.of(1e-300)).minus(huge).round_down() == 1e-300
}

test "numbers beyond a float's range round outward" {
  huge = Exact.of_int(3).scaled(5000)
  expect (huge.round_down(), huge.round_up()) == (F64.max_value(), F64.infinity())
  tiny = Exact.of_int(3).scaled(-5000)
  expect (tiny.round_down(), tiny.round_up()) == (0.0, F64.from_bits(1))
}

test "division rounds in the direction that's asked for" {
  (half, two) = (Exact.of(0.5), Exact.of(2.0))
  expect (Exact.of(-4.5).floor_div(two), Exact.of(-4.5).ceil_div(two)) == (-3, -2)
  expect (two.floor_div(half), two.ceil_div(half)) == (4, 4)
  expect (Exact.of(-0.25).floor(), Exact.of(7.75).floor()) == (-1, 7)
}
