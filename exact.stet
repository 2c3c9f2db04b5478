// Sums and products of floats, with no rounding, overflow or underflow. It's slow, so it's only
// used on the way into the grid's whole numbers and on the way out.

part proofs/exact

import big { Integer }
import ./floats { is_at_most, is_rounded_down, is_rounded_up, tick, ticks, two_to }

// The number mantissa * 2^exponent.
internal type Exact { mantissa: Integer, exponent: Int }

// A claim picks a unit, 2^unit, that's fine enough to make its numbers whole, and counts them in
// it.
internal spec fn Exact.is_whole_in(self, unit: Int) -> Bool { unit <= @exponent }

internal spec fn Exact.count(self, unit: Int) -> Int {
  opaque

  @mantissa.value() * two_to(@exponent - unit)
}

// Says whether this number is count * 2^unit.
internal spec fn Exact.equals(self, count: Int, unit: Int) -> Bool {
  @is_whole_in(unit) and @count(unit) == count
}

// Says whether `whole` is count * 2^unit, rounded down.
internal spec fn is_floor(whole: Int, count: Int, unit: Int) -> Bool {
  whole * two_to(-unit) <= count * two_to(unit) < (whole + 1) * two_to(-unit)
}

internal fn Exact.of(x: F64) -> Exact {
  require x.is_finite()

  claim result.equals(ticks(x), tick)

  (mantissa, exponent) = floats.split(x)
  Exact { mantissa: Integer.from_int(mantissa), exponent }
}

internal fn Exact.of_int(n: Int) -> Exact {
  claim result.equals(n, 0)

  Exact { mantissa: Integer.from_int(n), exponent: 0 }
}

// Multiplies by 2^power.
internal fn Exact.scaled(take self, power: Int) -> Exact {
  claim every unit: Int {
    if (old self).is_whole_in(unit) { result.equals((old self).count(unit), unit + power) }
  }

  Exact { mantissa: @mantissa, exponent: @exponent + power }
}

internal fn Exact.plus(self, other: Exact) -> Exact {
  claim every unit: Int {
    if @is_whole_in(unit) and other.is_whole_in(unit) {
      result.equals(@count(unit) + other.count(unit), unit)
    }
  } by {
    in_a_finer_unit(self, result.exponent, unit)
    in_a_finer_unit(other, result.exponent, unit)
  }

  exponent = min(@exponent, other.exponent)
  Exact { mantissa: @in_units_of(exponent).add(other.in_units_of(exponent)), exponent }
}

internal fn Exact.minus(self, other: Exact) -> Exact {
  claim every unit: Int {
    if @is_whole_in(unit) and other.is_whole_in(unit) {
      result.equals(@count(unit) - other.count(unit), unit)
    }
  }

  @plus(other.negated())
}

internal fn Exact.times(self, other: Exact) -> Exact {
  claim every unit: Int, other_unit: Int {
    if @is_whole_in(unit) and other.is_whole_in(other_unit) {
      result.equals(@count(unit) * other.count(other_unit), unit + other_unit)
    }
  } by {
    big.exponents_add(2, @exponent - unit, other.exponent - other_unit)
  }

  Exact { mantissa: @mantissa.mul(other.mantissa), exponent: @exponent + other.exponent }
}

internal fn Exact.is_less(self, other: Exact) -> Bool {
  claim every unit: Int {
    if @is_whole_in(unit) and other.is_whole_in(unit) {
      result == (@count(unit) < other.count(unit))
    }
  }

  @minus(other).mantissa.sign() < 0
}

internal fn Exact.max(self, other: Exact) -> Exact {
  claim every unit: Int {
    if @is_whole_in(unit) and other.is_whole_in(unit) {
      result.equals(max(@count(unit), other.count(unit)), unit)
    }
  }

  if @is_less(other) { other } else { self }
}

internal fn Exact.abs(self) -> Exact { Exact { mantissa: @mantissa.abs(), exponent: @exponent } }

// Returns an n such that the magnitude is under 2^n. Except for 0, it's the least one.
internal fn Exact.bit_length(self) -> Int { @mantissa.magnitude.bit_length() + @exponent }

// Returns this number times 2^power, rounded down. The answer must fit in an Int.
internal fn Exact.floor(self, power: Int = 0) -> Int {
  claim every unit: Int {
    if @is_whole_in(unit) { is_floor(result, @count(unit), unit + power) }
  } by {
    a_floor_suits_a_finer_unit(result, @mantissa.value(), @exponent + power, unit + power)
  }

  @in_units_of(-power).to_int() else panic("the caller chose a power that fits")
}

// The divisor mustn't be 0, and the answer must fit in an Int.
internal fn Exact.floor_div(self, divisor: Exact) -> Int {
  claim every unit: Int {
    if @is_whole_in(unit) and divisor.is_whole_in(unit) and divisor.count(unit) > 0 {
      result * divisor.count(unit) <= @count(unit) < (result + 1) * divisor.count(unit)
    }
  } by {
    in_a_finer_unit(self, min(@exponent, divisor.exponent), unit)
    in_a_finer_unit(divisor, min(@exponent, divisor.exponent), unit)
  }

  exponent = min(@exponent, divisor.exponent)
  division = @in_units_of(exponent).div_rem_floor(divisor.in_units_of(exponent))
  division?.quotient.to_int() else panic("the caller bounded this quotient")
}

internal fn Exact.ceil_div(self, divisor: Exact) -> Int {
  claim every unit: Int {
    if @is_whole_in(unit) and divisor.is_whole_in(unit) and divisor.count(unit) > 0 {
      (result - 1) * divisor.count(unit) < @count(unit) <= result * divisor.count(unit)
    }
  }

  -@negated().floor_div(divisor)
}

// Returns the greatest float that's no more than this number.
internal fn Exact.round_down(self) -> F64 {
  claim every unit: Int {
    if @is_whole_in(unit) and unit <= tick {
      is_rounded_down(result, @count(unit), two_to(tick - unit))
    }
  }

  if @mantissa.is_zero() {
    proof floats.zero_rounds_to_itself()
    return 0.0
  }

  // This is the value of a float's last bit, which stops shrinking among the subnormals.
  last_bit = max(@bit_length() - 53, tick)
  whole = @floor(-last_bit)
  proof the_floor_has_53_bits(
    @mantissa.value(),
    @mantissa.magnitude.bit_length(),
    @exponent - last_bit,
    whole,
  )
  rounded = floats.join_down(whole, last_bit)
  proof the_floor_is_the_nearest_float(self, whole, last_bit, rounded)
  rounded
}

// Returns the least float that's no less than this number.
internal fn Exact.round_up(self) -> F64 {
  claim every unit: Int {
    if @is_whole_in(unit) and unit <= tick {
      is_rounded_up(result, @count(unit), two_to(tick - unit))
    }
  }

  opposite = @negated().round_down()
  prove every unit: Int {
    if @is_whole_in(unit) and unit <= tick {
      is_rounded_up(0.0 - opposite, @count(unit), two_to(tick - unit))
    }
  } by {
    floats.rounding_up_mirrors_rounding_down(opposite, @count(unit), two_to(tick - unit))
  }

  0.0 - opposite
}

fn Exact.negated(self) -> Exact {
  claim every unit: Int {
    if @is_whole_in(unit) { result.equals(-@count(unit), unit) }
  }

  Exact { mantissa: @mantissa.neg(), exponent: @exponent }
}

// Returns how many times 2^exponent goes into this number, rounded down.
fn Exact.in_units_of(self, exponent: Int) -> Integer {
  claim if @is_whole_in(exponent) { result.value() == @count(exponent) }
  claim is_floor(result.value(), @mantissa.value(), @exponent - exponent)

  if @exponent >= exponent {
    @mantissa.shl(@exponent - exponent)
  } else {
    @mantissa.shr(exponent - @exponent)
  }
}
