import ./helpers { exact }

fn both_ways(number: F64, digits: Digits) -> Text {
  "{rounded_text(number, digits, :down)} {rounded_text(number, digits, :up)}"
}

expect both_ways(3.4204664274707297, 4) == "3.42 3.421"
expect both_ways(-4.5678e-9, 3) == "-4.57e-9 -4.56e-9"
expect both_ways(654321.0, 3) == "654000 655000"
expect both_ways(0.000012345, 3) == "0.0000123 0.0000124"
expect both_ways(6.0222e23, 3) == "6.02e+23 6.03e+23"
expect both_ways(each(0.0, -0.0), 1) == "0 0"

// It's the decimal that's rounded, though the float is above a tenth.
expect both_ways(0.1, each(1, 17)) == "0.1 0.1"

// The style goes by the size after a carry.
expect both_ways(9.9962, 3) == "9.99 10"
expect both_ways(-0.99951, 3) == "-1 -0.999"
expect both_ways(9.99e20, 2) == "990000000000000000000 1e+21"
expect both_ways(9.99e-7, 2) == "9.9e-7 0.000001"

// No float is printed as the second of these.
expect both_ways(F64.max_value(), 1) == "1e+308 2e+308"
expect both_ways(6.6461399789245786e35, 16) == "6.646139978924578e+35 6.646139978924579e+35"

expect both_ways(-F64.infinity(), 3) == "-Infinity -Infinity"
expect both_ways(F64.nan(), 3) == "NaN NaN"

fn significant_digits(text: Str) -> Size {
  text.cut('e').0.replace(".", "").trim_prefix("-").trim_chars("0").size
}

test "a float that has few enough digits is written as it always is" (bits: u64, number: F64) {
  for x in [number, F64.from_bits(bits)] {
    for digits in 1..=17 {
      if significant_digits("{x}") <= digits { expect both_ways(x, digits) == "{x} {x}" }
    }

    expect both_ways(x, all_digits) == "{x} {x}"
  }
}

test "the style is a float's at every size" {
  significand = each(1, -25, 12_345_678_901_234_567)
  for exponent in -345..=310 {
    x = F64.from_decimal(significand, exponent)
    expect both_ways(x, all_digits) == "{x} {x}"
  }
}

test "a longer one is put between two neighbors" (bits: u64, number: F64, digits: Digits) {
  for x in [number, F64.from_bits(bits)] {
    if not x.is_finite() or significant_digits("{x}") <= digits { continue }
    (low, high) = (rounded_text(x, digits, :down), rounded_text(x, digits, :up))
    expect exact(low).is_below(exact("{x}")) and exact("{x}").is_below(exact(high))
    expect significant_digits(low) <= digits and significant_digits(high) <= digits

    (whole, places) = x.abs().without_exponent().cut('.')
    before_point = if whole == "0" { -(places else "").skip(0, "0") } else { whole.size }
    expect exact(high).minus(exact(low)) == exact("1e{before_point - digits}")
  }
}
