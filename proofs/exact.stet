part of exact

internal proof fn in_a_finer_unit(x: Exact, unit: Int, finer: Int) {
  require x.is_whole_in(unit), finer <= unit

  claim x.equals(x.count(unit) * two_to(unit - finer), finer)

  big.exponents_add(2, x.exponent - unit, unit - finer)
}

proof fn scaling_keeps_the_order(a: Int, b: Int, factor: Int) {
  require factor > 0

  claim (a * factor <= b * factor) == (a <= b)
}

proof fn a_floor_suits_a_finer_unit(whole: Int, m: Int, e: Int, unit: Int) {
  require unit <= e, is_floor(whole, m, e)

  claim is_floor(whole, m * two_to(e - unit), unit)

  if unit >= 0 {
    big.exponents_add(2, e - unit, unit)
  } else if e >= 0 {
    big.exponents_add(2, e, -unit)
    prove whole == m * two_to(e)
  } else {
    big.exponents_add(2, -e, e - unit)
    scaling_keeps_the_order(whole * two_to(-e), m, two_to(e - unit))
    scaling_keeps_the_order((whole + 1) * two_to(-e), m, two_to(e - unit))
  }
}

// The number is m * 2^shift, where m has `length` bits.
proof fn the_floor_has_53_bits(m: Int, length: Int, shift: Int, whole: Int) {
  require length > 0, two_to(length - 1) <= m.abs() < two_to(length)
  require length + shift <= 53, is_floor(whole, m, shift)

  claim -(1 << 53) <= whole < 1 << 53
  claim if length + shift == 53 {
    whole >= 1 << 52 or whole < -(1 << 52) or is_floor(-whole, -m, shift)
  }

  big.power_of_two_is_shift(52)
  big.power_of_two_is_shift(53)
  if shift >= 0 {
    big.exponents_add(2, length, shift)
    big.exponents_add(2, length - 1, shift)
    big.power_of_two_is_monotonic(length + shift, 53)
    prove whole == m * two_to(shift)
    prove m.abs() * two_to(shift) < two_to(length) * two_to(shift)
    prove m.abs() * two_to(shift) >= two_to(length - 1) * two_to(shift)
  } else {
    big.exponents_add(2, 53, -shift)
    big.exponents_add(2, 52, -shift)
    big.power_of_two_is_monotonic(length, 53 - shift)
    prove m.abs() < (1 << 53) * two_to(-shift)
    prove if length + shift == 53 { m.abs() >= (1 << 52) * two_to(-shift) }
  }
}

proof fn the_floor_is_the_nearest_float(x: Exact, whole: Int, last_bit: Int, rounded: F64) {
  require last_bit >= tick, is_rounded_down(rounded, whole * two_to(last_bit - tick), 1)
  require is_floor(whole, x.mantissa.value(), x.exponent - last_bit)
  require -(1 << 53) <= whole < 1 << 53
  require last_bit == tick
    or whole >= 1 << 52
    or whole < -(1 << 52)
    or is_floor(-whole, -x.mantissa.value(), x.exponent - last_bit)

  claim every unit: Int {
    if x.is_whole_in(unit) and unit <= tick {
      is_rounded_down(rounded, x.count(unit), two_to(tick - unit))
    }
  } by {
    (step, scale) = (two_to(last_bit - tick), two_to(tick - unit))
    a_floor_suits_a_finer_unit(whole, x.mantissa.value(), x.exponent - last_bit, unit - last_bit)
    big.exponents_add(2, last_bit - tick, tick - unit)
    prove whole * step * scale <= x.count(unit) < (whole + 1) * step * scale
    if is_floor(-whole, -x.mantissa.value(), x.exponent - last_bit) {
      a_floor_suits_a_finer_unit(
        -whole,
        -x.mantissa.value(),
        x.exponent - last_bit,
        unit - last_bit,
      )
      prove x.count(unit) == whole * step * scale
    }

    scaling_keeps_the_order(ticks(rounded), whole * step, scale)
    prove every other: F64 {
      if is_at_most(other, x.count(unit), scale) { is_at_most(other, whole * step, 1) }
    } by {
      scaling_keeps_the_order(ticks(other), whole * step, scale)
      scaling_keeps_the_order((whole + 1) * step, ticks(other), scale)
      if last_bit == tick or whole >= 1 << 52 or whole < -(1 << 52) {
        floats.no_float_is_between(other, whole, last_bit - tick)
      }
    }
  }
}
