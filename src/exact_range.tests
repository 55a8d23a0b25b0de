fn span(numbers: [Int]) -> Side {
  sorted = numbers.sorted()
  Side { low: Rational.from_int(sorted[0]), high: Rational.from_int(sorted[sorted.size - 1]) }
}

fn counting(first: Int, count: Size) -> List<Int> { List.filled_by(count, at => first + at) }

test "whatever the signs, each result runs from the least value to the greatest" {
  xs = counting(each(-4..=1), each(1..=4))
  ys = counting(each(-4..=1), each(1..=4))
  expect negation(span(xs)) == span(xs.map(x => -x))
  expect square(span(xs)) == span(xs.map(x => x * x))
  expect sum(span(xs), span(ys)) == span(xs.flat_map(x => ys.map(y => x + y)))
  expect product(span(xs), span(ys)) == span(xs.flat_map(x => ys.map(y => x * y)))
}
