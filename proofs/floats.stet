part of floats

proof fn packing_keeps_the_value(size: Int, shift: Int) {
  require shift >= 0, 0 <= size <= 2 * leading_bit, shift == 0 or size >= leading_bit

  claim magnitude(shift * leading_bit + size) == size * two_to(shift)
}

proof fn more_bits_are_more(a: Int, b: Int) {
  claim if 0 <= a < b { 0 <= magnitude(a) < magnitude(b) }

  (low, high) = (a / leading_bit, b / leading_bit)
  if 0 <= a < b and low < high { big.power_of_two_is_monotonic(low, high - 1) }
}

internal proof fn ticks_keep_the_order(a: F64, b: F64) {
  claim if a.is_finite() and b.is_finite() { (a < b) == (ticks(a) < ticks(b)) }

  (of_a, of_b) = (Int(a.bits()) % (1 << 63), Int(b.bits()) % (1 << 63))
  more_bits_are_more(of_a, of_b)
  more_bits_are_more(of_b, of_a)
}

// A float with a full mantissa and the next one have no other between them.
internal proof fn no_float_is_between(x: F64, whole: Int, shift: Int) {
  require shift >= 0, -2 * leading_bit <= whole < 2 * leading_bit
  require shift == 0 or whole >= leading_bit or whole < -leading_bit

  claim not (whole * two_to(shift) < ticks(x) < (whole + 1) * two_to(shift))

  size = if whole < 0 { -whole - 1 } else { whole }
  bits = Int(x.bits()) % (1 << 63)
  packing_keeps_the_value(size, shift)
  packing_keeps_the_value(size + 1, shift)
  more_bits_are_more(bits, shift * leading_bit + size)
  more_bits_are_more(shift * leading_bit + size + 1, bits)
}

internal proof fn rounding_up_mirrors_rounding_down(x: F64, count: Int, scale: Int) {
  require is_rounded_down(x, -count, scale)

  claim is_at_least(0.0 - x, count, scale)
  claim every other: F64 {
    if is_at_least(other, count, scale) { other >= 0.0 - x }
  } by {
    prove is_at_most(0.0 - other, -count, scale)
  }
}

internal proof fn zero_rounds_to_itself() {
  claim ticks(0.0) == 0
  claim every other: F64 {
    if other.is_finite() and ticks(other) <= 0 { other <= 0.0 }
  }
}

// Rounding up keeps the order of two numbers, the first of which is counted in finer parts.
internal proof fn rounding_up_keeps_the_order(
  a: F64,
  of_a: Int,
  b: F64,
  of_b: Int,
  scale: Int,
  finer: Int,
) {
  require scale > 0, finer > 0, of_a <= of_b * finer
  require is_rounded_up(a, of_a, scale * finer), is_rounded_up(b, of_b, scale)

  claim a <= b
}
