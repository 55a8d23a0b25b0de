// Intervals with floats for ends. Every result is widened outward, so it holds the exact result
// for any real numbers in the operands.
//
// After an overflow, an end may be infinite or NaN. A NaN means that nothing is known about that
// end. Arithmetic passes it on, and no test here is true of it, so a test that accepts something
// must never be written as `not` of its opposite.
part interval_proofs

import ./rational { Rational }

// The least that an end is widened by. The smallest float would do, but every 0 would then become
// subnormal, and arithmetic on those is many times slower.
const least_widening = 1e-120

// Sizes below this are too near the widening for a search to resolve them.
pub const negligible = least_widening * 1e20

pub data Interval { low: F64, high: F64 }

pub const zero = Interval { low: 0.0, high: 0.0 }
pub const one = Interval { low: 1.0, high: 1.0 }

// It leaves out nothing that `inner` may hold. So only an unknown end covers an unknown end.
pub spec fn Interval.covers(self, inner: Interval) -> Bool {
  (@low.is_nan() or @low <= inner.low) and (@high.is_nan() or inner.high <= @high)
}

// It's bounded, and this float is in it.
spec fn Interval.has(self, x: F64) -> Bool {
  @low.is_finite() and @high.is_finite() and @low <= x <= @high
}

// The prover's account of rounding is too coarse for smaller sizes, so those are only tested.
spec fn is_ordinary(x: F64) -> Bool { x == 0.0 or (x.is_finite() and x.abs() >= 1e-50) }

// Each end is unknown or strictly beyond this float, and so beyond every number that rounds to it.
pub spec fn Interval.surrounds(self, rounded: F64) -> Bool {
  opaque
  if is_ordinary(rounded) {
    (@low.is_nan() or @low < rounded) and (@high.is_nan() or rounded < @high)
  }
}

// Each of these moves at least as far as the next float, since |x| × epsilon is never less than the
// gap between x and its neighbors. So it passes every real number that rounds to x.
pub inline fn up(x: F64) -> F64 {
  claim result.is_nan() or x <= result
  claim if is_ordinary(x) { x < result }

  x + (x.abs() * F64.epsilon() + least_widening)
}

pub inline fn down(x: F64) -> F64 {
  claim result.is_nan() or result <= x
  claim if is_ordinary(x) { result < x }

  x - (x.abs() * F64.epsilon() + least_widening)
}

inline fn widened(low: F64, high: F64) -> Interval {
  claim every x: F64 {
    if low <= x <= high { result.surrounds(x) }
  }

  Interval { low: down(low), high: up(high) }
}

// One widening more, on each side.
pub fn Interval.outward(self) -> Interval { Interval { low: down(@low), high: up(@high) } }

pub fn Interval.point(x: F64) -> Interval { Interval { low: x, high: x } }

pub fn Interval.within(radius: F64) -> Interval { Interval { low: -radius, high: radius } }

// Returns an interval that holds every number from `low` to `high`.
pub fn Interval.enclosing(low: Rational, high: Rational) -> Interval {
  claim if low.nearest_float() is some(x) {
    result.low.is_nan() or result.low < x or (result.low == x and not is_ordinary(x))
  } else {
    result.low == -F64.infinity()
  }

  claim if high.nearest_float() is some(x) {
    result.high.is_nan() or x < result.high or (result.high == x and not is_ordinary(x))
  } else {
    result.high == F64.infinity()
  }

  widened(low.nearest_float() else -F64.infinity(), high.nearest_float() else F64.infinity())
}

pub fn Interval.of(number: Rational) -> Interval { Interval.enclosing(number, number) }

pub inline fn Interval.negated(self) -> Interval { Interval { low: -@high, high: -@low } }

pub inline fn Interval.plus(self, other: Interval) -> Interval {
  claim every x: F64 {
    every y: F64 {
      if @has(x) and other.has(y) { result.surrounds(x + y) }
    }
  }

  prove every x: F64 {
    every y: F64 {
      if @has(x) and other.has(y) { @low + other.low <= x + y <= @high + other.high }
    }
  } by {
    sum_is_between(self, other, x, y)
  }

  widened(@low + other.low, @high + other.high)
}

pub inline fn Interval.minus(self, other: Interval) -> Interval {
  claim every x: F64 {
    every y: F64 {
      if @has(x) and other.has(y) { result.surrounds(x - y) }
    }
  }

  prove every x: F64 {
    every y: F64 {
      if @has(x) and other.has(y) { other.negated().has(-y) and identical(x - y, x + -y) }
    }
  }

  @plus(other.negated())
}

pub inline fn Interval.times(self, other: Interval) -> Interval {
  claim every x: F64 {
    every y: F64 {
      if @has(x) and other.has(y) { result.surrounds(x * y) }
    }
  }

  (a, b, c, d) = (@low * other.low, @low * other.high, @high * other.low, @high * other.high)
  prove every x: F64 {
    every y: F64 {
      if @has(x) and other.has(y) {
        min(min(a, b), min(c, d)) <= x * y <= max(max(a, b), max(c, d))
      }
    }
  } by {
    product_is_between(self, other, x, y)
  }

  widened(min(min(a, b), min(c, d)), max(max(a, b), max(c, d)))
}

// This is tighter than `times` if the interval holds 0.
pub fn Interval.squared(self) -> Interval {
  claim every x: F64 {
    if @has(x) { result.surrounds(x * x) }
  }

  nearest = max(0.0, max(@low, -@high))
  farthest = @magnitude()
  prove every x: F64 {
    if @has(x) { nearest * nearest <= x * x <= farthest * farthest }
  } by {
    square_is_between(nearest, x, farthest)
  }

  widened(nearest * nearest, farthest * farthest)
}

pub fn Interval.divided_by(self, count: u8) -> Interval {
  require count > 0

  claim every x: F64 {
    if @has(x) { result.surrounds(x / F64(count)) }
  }

  widened(@low / F64(count), @high / F64(count))
}

// The largest absolute value in the interval. This is exact.
pub fn Interval.magnitude(self) -> F64 { max(@low.abs(), @high.abs()) }

// These two are rounded, so they're only for making guesses.
pub fn Interval.middle(self) -> F64 { @low / 2.0 + @high / 2.0 }
pub fn Interval.radius(self) -> F64 { @high / 2.0 - @low / 2.0 }

pub fn Interval.is_bounded(self) -> Bool { @low.is_finite() and @high.is_finite() }

pub fn Interval.is_strictly_inside(self, outer: Interval) -> Bool {
  outer.low < @low and @high < outer.high
}

pub spec fn covers(outer: [Interval], inner: [Interval]) -> Bool {
  outer.size == inner.size and every axis, side in outer { side.covers(inner[axis]) }
}

// The smallest box that holds both boxes. This is exact.
pub fn joined(first: [Interval], second: [Interval]) -> List<Interval> {
  require first.size == second.size

  claim covers(result, second)
  claim every box: List<Interval> {
    if covers(first, box) { covers(result, box) }
  }

  List.filled_by(first.size, axis => Interval {
    low: min(first[axis].low, second[axis].low),
    high: max(first[axis].high, second[axis].high),
  })
}
