// Taylor coefficients of the solutions from a box, by the usual recurrences on the field's nodes.
//
// Time is measured in steps: t runs from 0 to 1 over the step's duration. The coefficients then
// stay in a float's range, however fast or slow the equations are.
import ./field { Field, Node }
import ./interval { Interval }

pub type Degree = u8 where it >= 1

pub const whole_step = Interval { low: 0.0, high: 1.0 }
pub const end_of_step = interval.one

// The coefficients of t^0 to t^degree. A row holds those of one node, and the first rows are the
// variables'. The rows of a field's other nodes stop one short, since nothing needs their last.
pub type Series { dimension: Size, degree: Degree, duration: Interval, items: List<Interval> }

fn Series.of_zeros(nodes: [Node], dimension: Size, degree: Degree, duration: Interval) -> Series {
  items = List.filled(nodes.size * (Int(degree) + 1), interval.zero)
  Series { dimension, degree, duration, items }
}

inline fn Series.position(self, node: Size, power: Size) -> Int {
  node * (Int(@degree) + 1) + power
}

pub inline fn Series.coefficient(self, node: Size, power: Size) -> Interval {
  @items[@position(node, power)]
}

pub fn Series.last_coefficient(self, node: Size) -> Interval { @coefficient(node, @degree) }

inline fn Series.set(edit self, node: Size, power: Size, value: Interval) {
  @items[@position(node, power)] = value
}

// A node's coefficients of t^0 to t^power.
inline fn Series.row(self, node: Size, power: Size) -> [Interval] {
  @items[@position(node, 0)..@position(node, power) + 1]
}

// Each coefficient holds the true one of every solution that starts in the box.
pub fn expand(field: Field, box: [Interval], degree: Degree, duration: Interval) -> Series {
  require box.size == field.dimension()

  var series = Series.of_zeros(field.nodes, field.dimension(), degree, duration)
  for axis, side in box { series.set(axis, 0, side) }
  for power in 0..Int(degree) {
    series.evaluate(field.nodes, power)
    series.integrate(field, power)
  }

  series
}

// Returns each coefficient's derivative with respect to one variable's starting value, over the
// box that this series was expanded from. Unless it's inlined, it isn't built for the newer
// processors that its callers are, and a step takes a fifth more instructions.
pub inline fn Series.derivative(self, field: Field, axis: Size) -> Series {
  var slopes = Series.of_zeros(field.nodes, field.dimension(), @degree, @duration)
  slopes.set(axis, 0, interval.one)
  for power in 0..Int(@degree) {
    slopes.differentiate(field.nodes, self, power)
    slopes.integrate(field, power)
  }

  slopes
}

// Returns the series of other nodes, such as a condition's, along the same solutions.
pub fn Series.along(self, nodes: [Node]) -> Series {
  var series = @variables_for(nodes)
  for power in 0..=Int(@degree) { series.evaluate(nodes, power) }
  series
}

// The derivative of a series that `along` made from these nodes, given that of the solutions.
pub fn Series.derivative_along(self, nodes: [Node], of_solutions: Series) -> Series {
  require of_solutions.degree == @degree

  var slopes = of_solutions.variables_for(nodes)
  for power in 0..=Int(@degree) { slopes.differentiate(nodes, self, power) }
  slopes
}

// Returns an interval for each node, which holds its value at every point of the box.
pub fn values(nodes: [Node], box: [Interval]) -> List<Interval> {
  var series = Series.of_zeros(nodes, box.size, 1, interval.zero)
  for axis, side in box { series.set(axis, 0, side) }
  series.evaluate(nodes, 0)
  List.filled_by(nodes.size, node => series.coefficient(node, 0))
}

// A series with room for these nodes, in which only the variables' rows are filled in.
fn Series.variables_for(self, nodes: [Node]) -> Series {
  var series = Series.of_zeros(nodes, @dimension, @degree, @duration)
  for at in 0..@position(@dimension, 0) { series.items[at] = @items[at] }
  series
}

// Works out each node's coefficient of one power, from the variables' and the lower powers.
inline fn Series.evaluate(edit self, nodes: [Node], power: Size) {
  for at, node in nodes {
    value = match node {
      :variable => continue
      :constant(number) => if power == 0 { number } else { interval.zero }
      :negation(a) => @coefficient(a, power).negated()
      :sum(a, b) => @coefficient(a, power).plus(@coefficient(b, power))
      :scaled(factor, a) => factor.times(@coefficient(a, power))
      :product(a, b) => convolve(@row(a, power), @row(b, power))
      :square(a) => convolve_with_itself(@row(a, power))
    }

    @set(at, power, value)
  }
}

// The same, in a series that's the derivative of `original`.
inline fn Series.differentiate(edit self, nodes: [Node], original: Series, power: Size) {
  for at, node in nodes {
    slope = match node {
      :variable | :constant(_) => continue
      :negation(a) => @coefficient(a, power).negated()
      :sum(a, b) => @coefficient(a, power).plus(@coefficient(b, power))
      :scaled(factor, a) => factor.times(@coefficient(a, power))
      :product(a, b) => {
        first = convolve(@row(a, power), original.row(b, power))
        first.plus(convolve(original.row(a, power), @row(b, power)))
      }
      :square(a) => doubled(convolve(original.row(a, power), @row(a, power)))
    }

    @set(at, power, slope)
  }
}

// If the field has the term c t^k, then x has the term duration × c t^(k+1) / (k+1).
fn Series.integrate(edit self, field: Field, power: Size) {
  for axis, node in field.derivatives {
    @set(axis, power + 1, @coefficient(node, power).times(@duration).divided_by(u8(power + 1)))
  }
}

inline fn doubled(x: Interval) -> Interval { x.plus(x) }

// The coefficient of the highest power given, in the product of two series.
fn convolve(a: [Interval], b: [Interval]) -> Interval {
  require a.size == b.size

  var sum = interval.zero
  for i, left in a { sum = sum.plus(left.times(b[b.size - 1 - i])) }
  sum
}

fn convolve_with_itself(a: [Interval]) -> Interval {
  half = a.size / 2
  pairs = doubled(convolve(a[..half], a[a.size - half..]))
  if a.size % 2 == 0 { pairs } else { pairs.plus(a[half].squared()) }
}

// Returns each variable's polynomial at these times.
pub fn Series.at(self, times: Interval) -> List<Interval> {
  List.filled_by(@dimension, axis => @horner(axis, times, interval.zero))
}

// The same, with one more term, which is the last of `next`. That makes it Taylor's formula with
// Lagrange's remainder, if `next` was expanded from a box that the solutions stay in.
pub fn Series.with_remainder_at(self, next: Series, times: Interval) -> List<Interval> {
  require next.degree == Int(@degree) + 1

  List.filled_by(@dimension, axis => @horner(axis, times, next.last_coefficient(axis)))
}

// One row's polynomial at these times, with one more term.
pub fn Series.horner(self, node: Size, times: Interval, next_coefficient: Interval) -> Interval {
  var sum = next_coefficient
  for coefficient in reverse @row(node, @degree) { sum = sum.times(times).plus(coefficient) }
  sum
}
