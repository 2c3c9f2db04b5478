part of exact

internal proof fn in_a_finer_unit(x: Exact, unit: Int, finer: Int) {
  require x.is_whole_in(unit), finer <= unit

  claim x.equals(x.count(unit) * two_to(unit - finer), finer)

  big.exponents_add(2, x.exponent - unit, unit - finer)
}

proof fn scaling_keeps_the_order(a: Int, b: Int, factor: Int) {
  require factor > 0

  claim (a * factor <= b * factor) == (a <= b)
}

proof fn a_floor_suits_a_finer_unit(whole: Int, m: Int, e: Int, unit: Int) {
  require unit <= e, is_floor(whole, m, e)

  claim is_floor(whole, m * two_to(e - unit), unit)

  if unit >= 0 {
    big.exponents_add(2, e - unit, unit)
  } else if e >= 0 {
    big.exponents_add(2, e, -unit)
    prove whole == m * two_to(e)
  } else {
    big.exponents_add(2, -e, e - unit)
    scaling_keeps_the_order(whole * two_to(-e), m, two_to(e - unit))
    scaling_keeps_the_order((whole + 1) * two_to(-e), m, two_to(e - unit))
  }
}

proof fn a_float_under_the_floor_is_under(x: Exact, whole: Int, last_bit: Int, rounded: F64) {
  require last_bit >= tick, is_at_most(rounded, whole * two_to(last_bit - tick), 1)
  require is_floor(whole, x.mantissa.value(), x.exponent - last_bit)

  claim every unit: Int {
    if x.is_whole_in(unit) and unit <= tick {
      is_at_most(rounded, x.count(unit), two_to(tick - unit))
    }
  } by {
    a_floor_suits_a_finer_unit(whole, x.mantissa.value(), x.exponent - last_bit, unit - last_bit)
    big.exponents_add(2, last_bit - tick, tick - unit)
    scaling_keeps_the_order(ticks(rounded), whole * two_to(last_bit - tick), two_to(tick - unit))
  }
}
