import ./helpers { exact, exact_float, side }

fn square() -> Region { [side("0", "1"), side("0", "1")] }

test "a cut leaves two parts that meet on it" {
  (lower, upper) = cut(square(), 1, exact("1/3")) else panic("it's inside")
  expect lower == [side("0", "1"), side("0", "1/3")]
  expect upper == [side("0", "1"), side("1/3", "1")]
}

expect cut(square(), 0, exact(each("-1", "0", "1", "2"))) is none
expect cut(square(), 2, exact("0.5")) is none

// The float that's written 0.1 is a little over a tenth.
expect is_inside([Interval { low: 0.1, high: 0.5 }], [side("0.1", "0.5")])
expect not is_inside([Interval { low: 0.0, high: 0.1 }], [side("0", "0.1")])

expect not is_inside(
  [Interval { low: each(-1.0, F64.nan(), -F64.infinity()), high: 0.5 }],
  [side("0", "1")],
)

expect is_inside([Interval.point(9.0), Interval.point(0.5)], [none, side("0", "1")])
expect not is_inside([Interval.point(0.5), Interval.point(9.0)], [side("0", "1"), side("0", "1")])

expect is_outside(
  [Interval.point(0.5), Interval.point(each(-0.1, 1.1))],
  [side("0", "1"), side("0", "1")],
)

expect not is_outside([Interval { low: each(1.0, 0.5, F64.nan()), high: 2.0 }], [side("0", "1")])
expect not is_outside([Interval.point(9.0), Interval.point(0.5)], [none, side("0", "1")])

expect is_part_of([side("1", "1"), side("0", "1")], square())
expect not is_part_of([side("0", "1"), each(side("-0.1", "1"), side("1", "1.1"))], square())
expect not is_part_of([side("0", "1")], square())

// The claims on `is_inside` and `is_outside` call this too, so they wouldn't show a slip in it.
test "bounds become a side exactly, unless they're unbounded or reversed" (a: F64, b: F64) {
  ends = [a, b, F64.max_value(), -F64.max_value(), F64.infinity(), -F64.infinity(), F64.nan()]
  for low in ends {
    for high in ends {
      found = Side.from_bounds(Interval { low, high })
      if low.is_finite() and high.is_finite() and low <= high {
        expect found == Side { low: exact_float(low), high: exact_float(high) }
      } else {
        expect found is none
      }
    }
  }
}
