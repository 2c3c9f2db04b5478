test "a float splits into a whole mantissa and an exponent" {
  expect split(each(0.0, -0.0)) == (0, 0)
  expect split(-0.75) == (-(3 << 51), -53)
  expect split(5e-324) == (1, -1074)
  expect split(F64.max_value()) == ((1 << 53) - 1, 971)
}

type Finite = F64 where it.is_finite()

// The claims take a float's value from its bits. This holds that reading to the processor's.
test "a float is its mantissa times its power of two" (x: Finite) {
  (mantissa, exponent) = split(x)
  expect F64(mantissa).ldexp(exponent) == x
}

test "joining carries a full mantissa, and goes down from beyond a float's range" {
  expect join_down(1 << 53, -53) == 1.0
  expect join_down(-1, -1074) == -5e-324
  expect join_down(1 << 53, 971) == F64.max_value()
  expect join_down(-(1 << 53), 971) == -F64.infinity()
}
