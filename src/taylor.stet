// Taylor coefficients of the solutions from a box, by the usual recurrences on the field's nodes.
//
// Time is measured in steps: t runs from 0 to 1 over the step's duration. The coefficients then
// stay in a float's range, however fast or slow the equations are.
import ./field { Field }
import ./interval { Interval }

pub type Degree = u8 where it >= 1

pub const whole_step = Interval { low: 0.0, high: 1.0 }
pub const end_of_step = interval.one

// The coefficients of t^0 to t^degree. A row holds those of one node, and the first rows are the
// variables'. The other nodes' rows stop one short, since nothing needs their last.
pub type Series { dimension: Size, degree: Degree, duration: Interval, items: List<Interval> }

fn Series.of_zeros(field: Field, degree: Degree, duration: Interval) -> Series {
  items = List.filled(field.nodes.size * (Int(degree) + 1), interval.zero)
  Series { dimension: field.dimension(), degree, duration, items }
}

inline fn Series.position(self, node: Size, power: Size) -> Int {
  node * (Int(@degree) + 1) + power
}

pub inline fn Series.coefficient(self, node: Size, power: Size) -> Interval {
  @items[@position(node, power)]
}

inline fn Series.set(edit self, node: Size, power: Size, value: Interval) {
  @items[@position(node, power)] = value
}

// A node's coefficients of t^0 to t^power.
inline fn Series.row(self, node: Size, power: Size) -> [Interval] {
  @items[@position(node, 0)..@position(node, power) + 1]
}

// Each coefficient holds the true one of every solution that starts in the box.
pub fn expand(field: Field, box: [Interval], degree: Degree, duration: Interval) -> Series {
  require box.size == field.dimension()

  var series = Series.of_zeros(field, degree, duration)
  for axis, side in box { series.set(axis, 0, side) }
  for power in 0..Int(degree) {
    for at, node in field.nodes {
      value = match node {
        :variable => continue
        :constant(number) => if power == 0 { number } else { interval.zero }
        :negation(a) => series.coefficient(a, power).negated()
        :sum(a, b) => series.coefficient(a, power).plus(series.coefficient(b, power))
        :scaled(factor, a) => factor.times(series.coefficient(a, power))
        :product(a, b) => convolve(series.row(a, power), series.row(b, power))
        :square(a) => convolve_with_itself(series.row(a, power))
      }

      series.set(at, power, value)
    }

    series.integrate(field, power)
  }

  series
}

// Returns each coefficient's derivative with respect to one variable's starting value, over the
// box that this series was expanded from.
pub fn Series.derivative(self, field: Field, axis: Size) -> Series {
  var slopes = Series.of_zeros(field, @degree, @duration)
  slopes.set(axis, 0, interval.one)
  for power in 0..Int(@degree) {
    for at, node in field.nodes {
      slope = match node {
        :variable | :constant(_) => continue
        :negation(a) => slopes.coefficient(a, power).negated()
        :sum(a, b) => slopes.coefficient(a, power).plus(slopes.coefficient(b, power))
        :scaled(factor, a) => factor.times(slopes.coefficient(a, power))
        :product(a, b) => {
          first = convolve(slopes.row(a, power), @row(b, power))
          first.plus(convolve(@row(a, power), slopes.row(b, power)))
        }
        :square(a) => doubled(convolve(@row(a, power), slopes.row(a, power)))
      }

      slopes.set(at, power, slope)
    }

    slopes.integrate(field, power)
  }

  slopes
}

// If the field has the term c t^k, then x has the term duration × c t^(k+1) / (k+1).
fn Series.integrate(edit self, field: Field, power: Size) {
  for axis, node in field.derivatives {
    @set(axis, power + 1, @coefficient(node, power).times(@duration).divided_by(u8(power + 1)))
  }
}

inline fn doubled(x: Interval) -> Interval { x.plus(x) }

// The coefficient of the highest power given, in the product of two series.
fn convolve(a: [Interval], b: [Interval]) -> Interval {
  require a.size == b.size

  var sum = interval.zero
  for i, left in a { sum = sum.plus(left.times(b[b.size - 1 - i])) }
  sum
}

fn convolve_with_itself(a: [Interval]) -> Interval {
  half = a.size / 2
  pairs = doubled(convolve(a[..half], a[a.size - half..]))
  if a.size % 2 == 0 { pairs } else { pairs.plus(a[half].squared()) }
}

// Returns each variable's polynomial at these times.
pub fn Series.at(self, times: Interval) -> List<Interval> {
  List.filled_by(@dimension, axis => @horner(axis, times, interval.zero))
}

// The same, with one more term, which is the last of `next`. That makes it Taylor's formula with
// Lagrange's remainder, if `next` was expanded from a box that the solutions stay in.
pub fn Series.with_remainder_at(self, next: Series, times: Interval) -> List<Interval> {
  require next.degree == Int(@degree) + 1

  List.filled_by(@dimension, axis => @horner(axis, times, next.coefficient(axis, next.degree)))
}

fn Series.horner(self, axis: Size, times: Interval, next_coefficient: Interval) -> Interval {
  var sum = next_coefficient
  for coefficient in reverse @row(axis, @degree) { sum = sum.times(times).plus(coefficient) }
  sum
}
