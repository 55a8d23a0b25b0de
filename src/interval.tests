import random
import ./helpers { exact, exact_float, holds }

fn between(a: F64, b: F64) -> Interval { Interval { low: min(a, b), high: max(a, b) } }

// The extremes of each operation are at the operands' ends, or at 0 for a square.
fn expect_exact_results_inside(left: Interval, right: Interval) {
  if not (left.is_bounded() and right.is_bounded()) { return }
  for a in [exact_float(left.low), exact_float(left.high)] {
    expect holds(left.squared(), a.times(a))
    expect holds(left.divided_by(7), a.times(exact("1/7")))
    for b in [exact_float(right.low), exact_float(right.high)] {
      expect holds(left.plus(right), a.plus(b))
      expect holds(left.minus(right), a.minus(b))
      expect holds(left.times(right), a.times(b))
    }
  }

  if left.low <= 0.0 <= left.high { expect holds(left.squared(), exact("0")) }
}

test "results hold the exact ones, for any floats" (a: F64, b: F64, c: F64, d: F64) {
  expect_exact_results_inside(between(a, b), between(c, d))
}

test "results hold the exact ones, for floats of like size that use all their bits" (seed: u64) {
  var rng = random.new(seed)
  ends = List.filled_by(4, _ => (rng.float() - 0.5) * 6.1)
  expect_exact_results_inside(between(ends[0], ends[1]), between(ends[2], ends[3]))
}

test "results hold the exact ones, where they overflow or underflow" {
  sizes = [0.0, 5e-324, F64.smallest_normal(), 1e-120, 1e-162, 1.0, 1.4e154, F64.max_value()]
  for a in sizes {
    for b in sizes {
      expect_exact_results_inside(between(a, a), between(b, b))
      expect_exact_results_inside(between(-a, -a), between(-a, b))
    }
  }
}

test "widening passes the next float, on each side of every power of two" {
  for exponent in -1074..=1023 {
    power = F64(1).ldexp(exponent)
    for size in [power.nextafter(0.0), power, power.nextafter(F64.infinity())] {
      for x in [size, -size] { expect down(x) < x < up(x) }
    }
  }
}

test "widening passes the next float, at the small sizes that its claims leave out" (bits: u64) {
  for exponent in 0..=F64(1e-50).bits() >> 52 {
    size = F64.from_bits((exponent << 52) | (bits >> 12))
    for x in [size, -size] { expect down(x) < x < up(x) }
  }
}

test "a fraction that's too large or too small for a float is inside its interval" {
  number = exact(each("1e400", "-1e400", "1e-400", "-1e-400"))
  expect holds(Interval.of(number), number)
}

test "a fraction is inside its interval, which is narrow" (top: Int, bottom: u32) {
  number = exact("{top}/{Int(bottom) + 1}")
  bounds = Interval.of(number)
  expect holds(bounds, number) and bounds.is_bounded()
  expect bounds.radius() <= 1e-15 * bounds.magnitude() + 2.0 * least_widening
}

// The claims only speak of bounded operands, but a result that has overflowed is used again.
test "results hold the exact ones, where an operand has an end that's infinite or unknown" {
  numbers = [-F64.max_value(), -3.0, -1e-200, 0.0, 1e-200, 3.0, F64.max_value()]
  (x, y) = (numbers[each(0..numbers.size)], numbers[each(0..numbers.size)])
  (a, b) = (exact_float(x), exact_float(y))
  for left in intervals_around(x) {
    expect holds(left.squared(), a.times(a)) and holds(left.divided_by(7), a.times(exact("1/7")))
    for right in intervals_around(y) {
      expect holds(left.plus(right), a.plus(b)) and holds(left.minus(right), a.minus(b))
      expect holds(left.times(right), a.times(b))
    }
  }
}

fn intervals_around(x: F64) -> List<Interval> {
  [x, -F64.infinity(), F64.nan()].flat_map(low => {
    [x, F64.infinity(), F64.nan()].map(high => Interval { low, high })
  })
}

test "an unknown end is never forgotten" {
  unknown = each(Interval { low: F64.nan(), high: 1.0 }, Interval { low: 1.0, high: F64.nan() })
  for result in [unknown.plus(one), one.minus(unknown), zero.times(unknown), unknown.squared()] {
    expect not result.is_strictly_inside(Interval.within(F64.infinity()))
    expect result.magnitude().is_nan()
  }
}

expect between(-1.0, 2.0).squared().is_strictly_inside(between(-1e-100, 4.000001))
expect not between(0.0, 1.0).is_strictly_inside(each(between(0.0, 2.0), between(-1.0, 1.0)))
expect not Interval.of(exact("1e400")).is_bounded()
