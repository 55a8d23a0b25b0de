// Interval arithmetic on fractions. It's far slower than on floats, but it can tell a box that just
// touches a condition's edge from one that crosses it.
import ./field { Node }
import ./rational { Rational }
import ./region { Side }

// Longer fractions are widened to floats, or a high power would fill the memory.
const max_exact_bits = 4096

// Returns a range for each node, which holds its value at every point of the box. `numbers` has the
// exact number of each node that has one. A range is none if it's unknown, as after an overflow.
pub fn values(nodes: [Node], numbers: Map<Size, Rational>, box: [Side?]) -> List<Side?> {
  var ranges = copy box
  for at in box.size..nodes.size { ranges.push(range_of(nodes[at], at, numbers, ranges)) }
  ranges
}

fn range_of(node: Node, at: Size, numbers: Map<Size, Rational>, earlier: [Side?]) -> Side? {
  range = match node {
    :variable => panic("the box has a side for each variable")
    :constant(_) => Side.point(numbers[at])
    :negation(a) => negation(try earlier[a])
    :sum(a, b) => sum(try earlier[a], try earlier[b])
    :scaled(_, a) => scaled(try earlier[a], numbers[at])
    :product(a, b) => product(try earlier[a], try earlier[b])
    :square(a) => square(try earlier[a])
  }

  is_short = max(range.low.bit_length(), range.high.bit_length()) <= max_exact_bits
  if is_short { range } else { Side.from_bounds(range.bounds()) }
}

fn negation(range: Side) -> Side {
  Side { low: range.high.negated(), high: range.low.negated() }
}

fn sum(left: Side, right: Side) -> Side {
  Side { low: left.low.plus(right.low), high: left.high.plus(right.high) }
}

fn scaled(range: Side, factor: Rational) -> Side {
  hull(Side.point(range.low.times(factor)), Side.point(range.high.times(factor)))
}

fn product(left: Side, right: Side) -> Side {
  hull(scaled(left, right.low), scaled(left, right.high))
}

fn square(range: Side) -> Side {
  zero = Side.point(Rational.from_int(0))
  ends = hull(Side.point(range.low.times(range.low)), Side.point(range.high.times(range.high)))
  if range.contains(zero) { hull(ends, zero) } else { ends }
}

fn hull(first: Side, second: Side) -> Side {
  Side {
    low: if first.low.is_at_most(second.low) { first.low } else { second.low },
    high: if first.high.is_at_most(second.high) { second.high } else { first.high },
  }
}
