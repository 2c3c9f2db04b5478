part of exact

internal proof fn in_a_finer_unit(x: Exact, unit: Int, finer: Int) {
  require x.is_whole_in(unit), finer <= unit

  claim x.equals(x.count(unit) * two_to(unit - finer), finer)

  big.exponents_add(2, x.exponent - unit, unit - finer)
}

proof fn a_floor_suits_a_finer_unit(whole: Int, m: Int, e: Int, unit: Int) {
  require unit <= e, is_floor(whole, m, e)

  claim is_floor(whole, m * two_to(e - unit), unit)

  if unit >= 0 {
    big.exponents_add(2, e - unit, unit)
  } else if e >= 0 {
    big.exponents_add(2, e, -unit)
  } else {
    big.exponents_add(2, -e, e - unit)
  }
}

// The number is m * 2^shift, where m has `length` bits.
proof fn the_floor_has_53_bits(m: Int, length: Int, shift: Int, whole: Int) {
  require length > 0, two_to(length - 1) <= m.abs() < two_to(length)
  require length + shift <= 53, is_floor(whole, m, shift)

  claim -(1 << 53) <= whole < 1 << 53
  claim if length + shift == 53 {
    whole >= 1 << 52 or whole < -(1 << 52) or is_floor(-whole, -m, shift)
  }

  if shift >= 0 {
    big.exponents_add(2, length, shift)
    big.power_of_two_is_monotonic(length + shift, 53)
  } else {
    big.exponents_add(2, 53, -shift)
    big.power_of_two_is_monotonic(length, 53 - shift)
  }
}

proof fn the_floor_is_the_nearest_float(x: Exact, whole: Int, last_bit: Int, rounded: F64) {
  require last_bit >= tick, is_rounded_down(rounded, whole * two_to(last_bit - tick), 1)
  require is_floor(whole, x.mantissa.value(), x.exponent - last_bit)
  require -(1 << 53) <= whole < 1 << 53
  require last_bit == tick
    or whole >= 1 << 52
    or whole < -(1 << 52)
    or is_floor(-whole, -x.mantissa.value(), x.exponent - last_bit)

  claim every unit: Int {
    if x.is_whole_in(unit) and unit <= tick {
      is_rounded_down(rounded, x.count(unit), two_to(tick - unit))
    }
  } by {
    (step, scale) = (two_to(last_bit - tick), two_to(tick - unit))
    a_floor_suits_a_finer_unit(whole, x.mantissa.value(), x.exponent - last_bit, unit - last_bit)
    big.exponents_add(2, last_bit - tick, tick - unit)
    prove whole * step * scale <= x.count(unit) < (whole + 1) * step * scale
    if is_floor(-whole, -x.mantissa.value(), x.exponent - last_bit) {
      a_floor_suits_a_finer_unit(
        -whole,
        -x.mantissa.value(),
        x.exponent - last_bit,
        unit - last_bit,
      )
      prove x.count(unit) == whole * step * scale
    }

    prove every other: F64 {
      if is_at_most(other, x.count(unit), scale) { is_at_most(other, whole * step, 1) }
    } by {
      if last_bit == tick or whole >= 1 << 52 or whole < -(1 << 52) {
        floats.no_float_is_between(other, whole, last_bit - tick)
      }
    }
  }
}
