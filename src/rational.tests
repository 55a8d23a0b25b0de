import ./helpers { exact }

type Denominator = u16 where it > 0

fn fraction(top: Int, bottom: Int) -> Rational { exact("{top}/{bottom}") }

expect "{exact("0.1").plus(exact("0.2"))}" == "0.3"
expect "{exact("-16/6")}" == "-8/3"
expect "{exact("-1/8")}" == "-0.125"
expect "{exact("1.5E3")}" == "1500"
expect "{exact("25e-4")}" == "0.0025"
expect "{exact("-0.0")}" == "0"
expect "{exact("1/3").midpoint(exact("1"))}" == "2/3"
expect exact("-2/3").reciprocal() == exact("-1.5")
expect exact("0").reciprocal() is none
expect exact("1e400").nearest_float() is none
expect Rational.from_float(0.1) == exact("3602879701896397/36028797018963968")
expect Rational.from_float(each(F64.nan(), F64.infinity(), -F64.infinity())) is none

test "what isn't a number is refused" {
  text =
    each("", "-", ".", "1/0", "1/-2", "1.5/2", ".-5", "1.2.3", "1e", "e5", "1e10001", "nan", " 1")
  expect Rational.parse(text) is none
}

test "arithmetic matches school fractions" (a: i16, b: Denominator, c: i16, d: Denominator) {
  left = fraction(a, b)
  right = fraction(c, d)
  bottom = Int(b) * d
  expect left.plus(right) == fraction(Int(a) * d + Int(c) * b, bottom)
  expect left.minus(right) == fraction(Int(a) * d - Int(c) * b, bottom)
  expect left.times(right) == fraction(Int(a) * c, bottom)
  expect left.is_below(right) == (Int(a) * d < Int(c) * b)
}

test "a number reads back from its text" (top: Int, bottom: Denominator, halvings: u8) {
  number = fraction(top, bottom).times(Rational.scientific(Integer.from_int(1), 2, -Int(halvings)))
  expect Rational.parse("{number}") == number
}

test "a float comes back from its exact value" (bits: u64, number: F64) {
  for float in [number, F64.from_bits(bits)] {
    if float.is_finite() { expect Rational.from_float(float)?.nearest_float() == float }
  }
}

// The other tests judge floats by `from_float`, so this one reads the bits itself.
test "a float's exact value is what its bits say" (bits: u64, number: F64) {
  for float in [number, F64.from_bits(bits), F64.from_bits(bits >> 12)] {
    if not float.is_finite() { continue }
    (stored, significand) = (Int(float.abs().bits() >> 52), Int(float.bits() % (1 << 52)))
    top = Integer.from_int(if stored == 0 { significand } else { significand + (1 << 52) })
    two = Integer.from_int(2)
    size = Rational { numerator: top.mul(two.pow(max(stored, 1))), denominator: two.pow(1075) }
    expected = if float < 0.0 { size.negated() } else { size }
    expect Rational.from_float(float) is some(value)
      and value.is_at_most(expected)
      and expected.is_at_most(value)
  }
}
