part of floats

proof fn packing_keeps_the_value(size: Int, shift: Int) {
  require shift >= 0, 0 <= size <= 2 * leading_bit, shift == 0 or size >= leading_bit

  claim magnitude(shift * leading_bit + size) == size * two_to(shift)

  prove two_to(shift + 1) == 2 * two_to(shift)
}

proof fn more_bits_are_more(a: Int, b: Int) {
  claim if 0 <= a < b { 0 <= magnitude(a) < magnitude(b) }

  (low, high) = (a / leading_bit, b / leading_bit)
  if 0 <= a < b and low < high {
    big.power_of_two_is_monotonic(low, high - 1)
    prove magnitude(a) < leading_bit * two_to(low)
    prove magnitude(b) >= leading_bit * two_to(high - 1)
  }
}

internal proof fn negating_negates_ticks(x: F64) {
  claim if x.is_finite() { ticks(0.0 - x) == -ticks(x) }
}

internal proof fn ticks_keep_the_order(a: F64, b: F64) {
  claim if a.is_finite() and b.is_finite() { (a < b) == (ticks(a) < ticks(b)) }

  (of_a, of_b) = (Int(a.bits()) % (1 << 63), Int(b.bits()) % (1 << 63))
  more_bits_are_more(of_a, of_b)
  more_bits_are_more(of_b, of_a)
  more_bits_are_more(0, of_a)
  more_bits_are_more(0, of_b)
}
