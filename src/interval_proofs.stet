// Rounding keeps the order of numbers, so a rounded operation has its extremes where an exact one
// does.
part of interval

proof fn sum_is_between(left: Interval, right: Interval, x: F64, y: F64) {
  require left.has(x), right.has(y)
  claim left.low + right.low <= x + y <= left.high + right.high
  prove left.low + right.low <= x + right.low <= x + y
  prove x + y <= x + right.high <= left.high + right.high
}

proof fn multiple_is_between(range: Interval, x: F64, factor: F64) {
  require range.has(x), factor.is_finite()
  claim range.low * factor <= x * factor <= range.high * factor
    or range.high * factor <= x * factor <= range.low * factor
  claim factor * range.low <= factor * x <= factor * range.high
    or factor * range.high <= factor * x <= factor * range.low
  prove if factor >= 0.0 { range.low * factor <= x * factor <= range.high * factor }
  prove if factor <= 0.0 { range.high * factor <= x * factor <= range.low * factor }
}

proof fn product_is_between(left: Interval, right: Interval, x: F64, y: F64) {
  require left.has(x), right.has(y)

  spec a = left.low * right.low
  spec b = left.low * right.high
  spec c = left.high * right.low
  spec d = left.high * right.high
  claim min(min(a, b), min(c, d)) <= x * y <= max(max(a, b), max(c, d))
  multiple_is_between(left, x, y)
  multiple_is_between(right, y, left.low)
  multiple_is_between(right, y, left.high)
}

proof fn square_is_between(nearest: F64, x: F64, farthest: F64) {
  require 0.0 <= nearest <= x.abs() <= farthest, farthest.is_finite()
  claim nearest * nearest <= x * x <= farthest * farthest

  spec size = x.abs()
  prove nearest * nearest <= nearest * size <= size * size
  prove size * size <= size * farthest <= farthest * farthest
  prove identical(x * x, -x * -x)
  prove x * x == size * size by { cases x < 0.0 }
}
