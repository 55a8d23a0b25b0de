// Intervals with floats for ends. Every result is widened outward, so it holds the exact result
// for any real numbers in the operands.
//
// After an overflow, an end may be infinite or NaN. A NaN means that nothing is known about that
// end. Arithmetic passes it on, and no test here is true of it, so a test that accepts something
// must never be written as `not` of its opposite.
import ./rational { Rational }

// The least that an end is widened by. The smallest float would do, but every 0 would then become
// subnormal, and arithmetic on those is many times slower.
const least_widening = 1e-120

// Sizes below this are too near the widening for a search to resolve them.
pub const negligible = least_widening * 1e20

pub data Interval { low: F64, high: F64 }

pub const zero = Interval { low: 0.0, high: 0.0 }
pub const one = Interval { low: 1.0, high: 1.0 }

// Each of these moves at least as far as the next float, since |x| × epsilon is never less than the
// gap between x and its neighbors. So it passes every real number that rounds to x.
pub inline fn up(x: F64) -> F64 { x + (x.abs() * F64.epsilon() + least_widening) }
pub inline fn down(x: F64) -> F64 { x - (x.abs() * F64.epsilon() + least_widening) }

inline fn widened(low: F64, high: F64) -> Interval { Interval { low: down(low), high: up(high) } }

pub fn Interval.point(x: F64) -> Interval { Interval { low: x, high: x } }

pub fn Interval.within(radius: F64) -> Interval { Interval { low: -radius, high: radius } }

// Returns an interval that holds every number from `low` to `high`.
pub fn Interval.enclosing(low: Rational, high: Rational) -> Interval {
  widened(low.nearest_float() else -F64.infinity(), high.nearest_float() else F64.infinity())
}

pub fn Interval.of(number: Rational) -> Interval { Interval.enclosing(number, number) }

pub inline fn Interval.negated(self) -> Interval { Interval { low: -@high, high: -@low } }

pub inline fn Interval.plus(self, other: Interval) -> Interval {
  widened(@low + other.low, @high + other.high)
}

pub inline fn Interval.minus(self, other: Interval) -> Interval { @plus(other.negated()) }

pub inline fn Interval.times(self, other: Interval) -> Interval {
  (a, b, c, d) = (@low * other.low, @low * other.high, @high * other.low, @high * other.high)
  widened(min(min(a, b), min(c, d)), max(max(a, b), max(c, d)))
}

// This is tighter than `times` if the interval holds 0.
pub fn Interval.squared(self) -> Interval {
  nearest = max(0.0, max(@low, -@high))
  farthest = @magnitude()
  widened(nearest * nearest, farthest * farthest)
}

pub fn Interval.divided_by(self, count: u8) -> Interval {
  require count > 0

  widened(@low / F64(count), @high / F64(count))
}

// The largest absolute value in the interval. This is exact.
pub fn Interval.magnitude(self) -> F64 { max(@low.abs(), @high.abs()) }

// These two are rounded, so they're only for making guesses.
pub fn Interval.middle(self) -> F64 { @low / 2.0 + @high / 2.0 }
pub fn Interval.radius(self) -> F64 { @high / 2.0 - @low / 2.0 }

pub fn Interval.is_bounded(self) -> Bool { @low.is_finite() and @high.is_finite() }

pub fn Interval.is_strictly_inside(self, outer: Interval) -> Bool {
  outer.low < @low and @high < outer.high
}
