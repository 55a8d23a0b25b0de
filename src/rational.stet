// Exact fractions, for all that must not be rounded: coefficients, the corners of boxes, and times.
import big { Integer, Nat }

// A few characters, such as 1e999999999, could otherwise ask for more memory than there is.
const max_digits = 10_000

// It's kept in lowest terms so that it stays small, and so that `==` finds equal values equal.
pub type Rational { numerator: Integer, denominator: Integer } where denominator.sign() > 0

// Its value is top / bottom.
spec fn Rational.is_ratio(self, top: Int, bottom: Int) -> Bool {
  bottom != 0 and @top() * bottom == top * @bottom()
}

spec fn Rational.top(self) -> Int { @numerator.value() }
spec fn Rational.bottom(self) -> Int { @denominator.value() }

pub fn Rational.from_int(number: Int) -> Rational {
  claim result.is_ratio(number, 1)

  Rational { numerator: Integer.from_int(number), denominator: Integer.from_int(1) }
}

fn lowest_terms(numerator: Integer, denominator: Integer) -> Rational {
  require not denominator.is_zero()

  claim result.is_ratio(numerator.value(), denominator.value())

  common = numerator.magnitude.gcd(denominator.magnitude)
  divisor = Integer.from_sign_and_magnitude(denominator.negative, common)
  Rational {
    numerator: divide_exactly(numerator, divisor),
    denominator: divide_exactly(denominator, divisor),
  }
}

fn divide_exactly(number: Integer, divisor: Integer) -> Integer {
  claim result.value() * divisor.value() == number.value()

  division = number.div_rem_truncated(divisor) else panic("a common divisor isn't 0")
  if not division.remainder.is_zero() { panic("a common divisor leaves no remainder") }
  division.quotient
}

// Returns digits × base^exponent.
pub fn Rational.scientific(digits: Integer, base: Int, exponent: Int) -> Rational {
  require base > 0

  scale = Integer.from_int(base).pow(exponent.abs())
  if exponent < 0 { return lowest_terms(digits, scale) }
  Rational { numerator: digits.mul(scale), denominator: Integer.from_int(1) }
}

// Returns the float's exact value, or none for an infinity or a NaN.
pub fn Rational.from_float(number: F64) -> Rational? {
  (fraction, exponent) = number.frexp()
  Rational.scientific(try Integer.from_float(fraction.ldexp(53)), 2, exponent - 53)
}

// Returns none if the number is too large for a float.
pub fn Rational.nearest_float(self) -> F64? { @numerator.divide_to_float(@denominator) }

pub fn Rational.bit_length(self) -> Int {
  max(@numerator.magnitude.bit_length(), @denominator.magnitude.bit_length())
}

// The order of the fractions' values, for claims.
pub spec fn at_most(a: Rational, b: Rational) -> Bool {
  a.numerator.value() * b.denominator.value() <= b.numerator.value() * a.denominator.value()
}

pub fn Rational.is_at_most(self, other: Rational) -> Bool {
  claim result == at_most(self, other)

  @numerator.mul(other.denominator).compare(other.numerator.mul(@denominator)) <= 0
}

pub fn Rational.is_below(self, other: Rational) -> Bool { not other.is_at_most(self) }

pub fn Rational.negated(self) -> Rational {
  claim result.top() == -@top() and result.bottom() == @bottom()

  Rational { numerator: @numerator.neg(), denominator: copy @denominator }
}

pub fn Rational.plus(self, other: Rational) -> Rational {
  claim result.is_ratio(
    @top() * other.bottom() + other.top() * @bottom(),
    @bottom() * other.bottom(),
  )

  sum = @numerator.mul(other.denominator).add(other.numerator.mul(@denominator))
  lowest_terms(sum, @denominator.mul(other.denominator))
}

pub fn Rational.minus(self, other: Rational) -> Rational {
  claim result.is_ratio(
    @top() * other.bottom() - other.top() * @bottom(),
    @bottom() * other.bottom(),
  )

  @plus(other.negated())
}

pub fn Rational.times(self, other: Rational) -> Rational {
  claim result.is_ratio(@top() * other.top(), @bottom() * other.bottom())

  lowest_terms(@numerator.mul(other.numerator), @denominator.mul(other.denominator))
}

// Returns none for 0.
pub fn Rational.reciprocal(self) -> Rational? {
  claim if result is some(inverse) { inverse.is_ratio(@bottom(), @top()) } else { @top() == 0 }

  if @numerator.is_zero() { none } else { lowest_terms(@denominator, @numerator) }
}

pub fn Rational.midpoint(self, other: Rational) -> Rational {
  sum = @plus(other)
  lowest_terms(sum.numerator, sum.denominator.mul_int(2))
}

// Reads "-3", "0.25", "1e-9" or "8/3".
pub fn Rational.parse(text: Str) -> Rational? {
  if text.cut('/') is (top, some(bottom)) {
    numerator = try Integer.parse_decimal(top, max_digits)
    denominator = try Nat.parse_decimal(bottom, max_digits)
    if denominator.is_zero() { return none }
    return lowest_terms(numerator, denominator.to_integer())
  }

  lowered = text.lower_ascii()
  (mantissa, exponent_text) = lowered.cut('e')
  written_exponent = try (exponent_text else "0").to_int()
  if not (-max_digits <= written_exponent <= max_digits) { return none }

  (whole, after_point) = mantissa.cut('.')
  places = after_point else ""
  if not places.bytes.all(byte => byte.is_digit()) { return none }
  digits = try Integer.parse_decimal("{whole}{places}", max_digits)
  Rational.scientific(digits, 10, written_exponent - places.size)
}

// Writes a decimal if one is exact, and otherwise a fraction.
fn Rational.written(self) -> Text {
  // A denominator that divides any power of 10 divides this one.
  places = @denominator.magnitude.bit_length()
  scaled = @numerator.abs().mul(Integer.from_int(10).pow(places))
  division = scaled.div_rem_truncated(@denominator) else panic("a denominator isn't 0")
  if not division.remainder.is_zero() { return "{@numerator}/{@denominator}" }

  digits = division.quotient.decimal().pad_start(places + 1, '0')
  point = digits.size - places
  var end = digits.size
  while end > point and digits[end - 1] == '0' { end -= 1 }

  sign = if @numerator.negative { "-" } else { "" }
  if end == point {
    "{sign}{digits[..point]}"
  } else {
    "{sign}{digits[..point]}.{digits[point..end]}"
  }
}

pub Rational is Shown {
  fn text(self) -> Text { @written() }
}

pub Rational is FromText {
  misfit = "must be an exact number, such as 0.25 or 8/3"

  fn read(text: Str) -> Rational? { Rational.parse(text) }
}
