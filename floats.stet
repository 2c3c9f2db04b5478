// Takes floats apart and puts them together, by their bits. Every finite float is a whole number of
// ticks, where a tick is the least float above 0. Claims measure floats that way, with no rounding.

part proofs/floats

import big

// A tick is 2 to this power.
internal const tick = -1074

const sign_bit: u64 = 1 << 63
const leading_bit = 1 << 52
const infinity_bits = 2047 * leading_bit

// 2^n, or 1 if n is negative.
internal spec fn two_to(n: Int) -> Int { big.power(2, n) }

// The value that IEEE 754 gives a finite float, in ticks.
internal spec fn ticks(x: F64) -> Int {
  opaque

  bits = Int(x.bits())
  if bits < 1 << 63 { magnitude(bits) } else { -magnitude(bits - (1 << 63)) }
}

spec fn magnitude(bits: Int) -> Int {
  (exponent, fraction) = (bits / (1 << 52), bits % (1 << 52))
  if exponent == 0 { fraction } else { ((1 << 52) + fraction) * two_to(exponent - 1) }
}

// Says whether x is no more than count / scale ticks.
internal spec fn is_at_most(x: F64, count: Int, scale: Int) -> Bool {
  x == -F64.infinity() or x.is_finite() and ticks(x) * scale <= count
}

// Says whether x is no less than count / scale ticks.
internal spec fn is_at_least(x: F64, count: Int, scale: Int) -> Bool {
  x == F64.infinity() or x.is_finite() and ticks(x) * scale >= count
}

// Says whether x is the greatest float that's no more than count / scale ticks.
internal spec fn is_rounded_down(x: F64, count: Int, scale: Int) -> Bool {
  is_at_most(x, count, scale) and every other: F64 {
    if is_at_most(other, count, scale) { other <= x }
  }
}

// Says whether x is the least float that's no less than count / scale ticks.
internal spec fn is_rounded_up(x: F64, count: Int, scale: Int) -> Bool {
  is_at_least(x, count, scale) and every other: F64 {
    if is_at_least(other, count, scale) { other >= x }
  }
}

// Returns the mantissa and the exponent for which x is mantissa * 2^exponent.
internal fn split(x: F64) -> (Int, Int) {
  require x.is_finite()

  claim result.1 >= tick and result.0 * two_to(result.1 - tick) == ticks(x)

  // Any exponent would suit 0, but the least one would make long numbers of its sums.
  if x == 0.0 { return (0, 0) }

  bits = Int(x.bits() % sign_bit)
  shift = max(bits / leading_bit - 1, 0)
  size = bits - shift * leading_bit
  (if x < 0.0 { -size } else { size }, tick + shift)
}

// Returns mantissa * 2^exponent, or the float below it if that's out of range. Only a subnormal's
// mantissa may have fewer than 53 bits.
internal fn join_down(mantissa: Int, exponent: Int) -> F64 {
  require exponent >= tick, -2 * leading_bit <= mantissa <= 2 * leading_bit
  require exponent == tick or mantissa.abs() >= leading_bit

  spec count = mantissa * two_to(exponent - tick)
  claim is_at_most(result, count, 1)
  claim every other: F64 {
    if is_at_most(other, count, 1) { other <= result }
  } by {
    ticks_keep_the_order(result, other)
    ticks_keep_the_order(other, -F64.max_value())
  }

  // The mantissa's leading bit carries into the exponent's field.
  bits = i128(exponent - tick) * leading_bit + mantissa.abs()
  proof packing_keeps_the_value(mantissa.abs(), exponent - tick)
  proof more_bits_are_more(infinity_bits - 1, bits)
  if bits >= infinity_bits {
    return if mantissa < 0 { -F64.infinity() } else { F64.max_value() }
  }

  F64.from_bits(if mantissa < 0 { sign_bit + u64(bits) } else { u64(bits) })
}
