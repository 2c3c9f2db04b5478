// Sums and products of floats, with no rounding, overflow or underflow. It's slow, so it's only
// used on the way into the grid's whole numbers and on the way out.

import big { Integer }

// The number mantissa * 2^exponent.
internal type Exact { mantissa: Integer, exponent: Int }

internal fn Exact.of(x: F64) -> Exact {
  require x.is_finite()

  (fraction, exponent) = x.frexp()
  mantissa = fraction.ldexp(53).to_int() else panic("a float has 53 significant bits")
  Exact.of_int(mantissa).scaled(exponent - 53)
}

internal fn Exact.of_int(n: Int) -> Exact { Exact { mantissa: Integer.from_int(n), exponent: 0 } }

// Multiplies by 2^power.
internal fn Exact.scaled(take self, power: Int) -> Exact {
  Exact { mantissa: @mantissa, exponent: @exponent + power }
}

internal fn Exact.plus(self, other: Exact) -> Exact {
  exponent = min(@exponent, other.exponent)
  Exact { mantissa: @in_units_of(exponent).add(other.in_units_of(exponent)), exponent }
}

internal fn Exact.minus(self, other: Exact) -> Exact { @plus(other.negated()) }

internal fn Exact.times(self, other: Exact) -> Exact {
  Exact { mantissa: @mantissa.mul(other.mantissa), exponent: @exponent + other.exponent }
}

internal fn Exact.is_less(self, other: Exact) -> Bool { @minus(other).mantissa.negative }

internal fn Exact.max(self, other: Exact) -> Exact {
  if @is_less(other) { other } else { self }
}

internal fn Exact.abs(self) -> Exact { Exact { mantissa: @mantissa.abs(), exponent: @exponent } }

// Returns an n such that the magnitude is under 2^n. Except for 0, it's the least one.
internal fn Exact.bit_length(self) -> Int { @mantissa.magnitude.bit_length() + @exponent }

// The answer must fit in an Int.
internal fn Exact.floor(self) -> Int {
  @in_units_of(0).to_int() else panic("the caller scaled this number to fit")
}

// The divisor mustn't be 0, and the answer must fit in an Int.
internal fn Exact.floor_div(self, divisor: Exact) -> Int {
  exponent = min(@exponent, divisor.exponent)
  division = @in_units_of(exponent).div_rem_floor(divisor.in_units_of(exponent))
  division?.quotient.to_int() else panic("the caller bounded this quotient")
}

internal fn Exact.ceil_div(self, divisor: Exact) -> Int { -@negated().floor_div(divisor) }

// Returns the greatest float that's no more than this number.
internal fn Exact.round_down(self) -> F64 {
  if @mantissa.is_zero() { return 0.0 }

  // This is the value of a float's last bit, which stops shrinking among the subnormals.
  last_bit = max(@bit_length() - 53, -1074)
  rounded = F64(@scaled(-last_bit).floor()).ldexp(last_bit)
  min(rounded, F64.max_value())
}

// Returns the least float that's no less than this number.
internal fn Exact.round_up(self) -> F64 { 0.0 - @negated().round_down() }

fn Exact.negated(self) -> Exact { Exact { mantissa: @mantissa.neg(), exponent: @exponent } }

// Returns how many times 2^exponent goes into this number, rounded down.
fn Exact.in_units_of(self, exponent: Int) -> Integer {
  if @exponent >= exponent {
    @mantissa.shl(@exponent - exponent)
  } else {
    @mantissa.shr(exponent - @exponent)
  }
}
