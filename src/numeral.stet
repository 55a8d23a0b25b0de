// The decimal that a float is printed as, and shorter ones on either side of it. They're never
// turned back into floats, since some would then overflow or be printed as other decimals.

// No float is printed with more significant digits.
pub const all_digits = 17

pub type Digits = Int where 1 <= it <= all_digits

// Down is toward minus infinity.
pub type Direction = down | up

// Its value is significand × 10^exponent.
data Numeral { significand: Int, exponent: Int }

// Writes a float's decimal, rounded to so many significant digits.
pub fn rounded_text(number: F64, digits: Digits, direction: Direction) -> Text {
  numeral = Numeral.of(number) else return "{number}"
  numeral.rounded(digits, direction).written()
}

// Returns none for an infinity or a NaN.
fn Numeral.of(number: F64) -> Numeral? {
  (significand, exponent) = try number.decimal_digits()
  Numeral { significand, exponent }
}

// It's the nearest to the original, in that direction, of the numerals that end at its own place.
spec fn Numeral.is_rounding_of(self, original: Numeral, direction: Direction) -> Bool {
  if @exponent < original.exponent { return false }
  unit = Int(10).power(@exponent - original.exponent)
  match direction {
    :down => @significand * unit <= original.significand < (@significand + 1) * unit
    :up => (@significand - 1) * unit < original.significand <= @significand * unit
  }
}

// Also drops the significand's trailing zeros, which a carry may leave.
fn Numeral.rounded(self, digits: Digits, direction: Direction) -> Numeral {
  claim result.significand.abs() < Int(10).power(digits)
  claim result.is_rounding_of(self, direction)

  limit = Int(10).pow(digits)
  var significand = @significand, exponent = @exponent
  while significand.abs() >= limit or (significand != 0 and significand % 10 == 0) {
    invariant Numeral { significand, exponent }.is_rounding_of(self, direction)

    significand = match direction {
      :down => significand.floor_div(10)
      :up => significand.ceil_div(10)
    }

    exponent += 1
  }

  Numeral { significand, exponent }
}

// This is the style that floats are printed in.
fn Numeral.written(self) -> Text {
  sign = if @significand < 0 { "-" } else { "" }
  figures = "{@significand.abs()}"
  power = @exponent + figures.size - 1  // of the first figure
  if power < -6 or power > 20 {
    fraction = if figures.size == 1 { "" } else { ".{figures[1..]}" }
    "{sign}{figures[..1]}{fraction}e{if power > 0 { "+" } else { "" }}{power}"
  } else if power < 0 {
    "{sign}0.{"0".repeat(-power - 1)}{figures}"
  } else if @exponent < 0 {
    "{sign}{figures[..power + 1]}.{figures[power + 1..]}"
  } else {
    "{sign}{figures}{"0".repeat(@exponent)}"
  }
}
