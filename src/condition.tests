import random
import ./helpers { condition_of, exact, holds, side }
import ./polynomials

fn refusal(text: Str) -> Text {
  _ = condition_of(text) catch scan.ParseError(error) { return "{error.column}: {error.message}" }
  "accepted"
}

// What the box with these sides in x and y, and with z at 0, does to a condition.
fn outcome(text: Str, x: (F64, F64), y: (F64, F64) = (0.0, 0.0)) -> Str {
  condition = condition_of(text)
  box = [x, y, (0.0, 0.0)].map(((low, high)) => Interval { low, high })
  excesses = condition.excesses_over(box)
  match (condition.is_kept_by(excesses), condition.is_broken_by(excesses)) {
    (true, true) => "both"
    (true, false) => "kept"
    (false, true) => "broken"
    (false, false) => "unknown"
  }
}

test "each kind of test holds on its own side" {
  (text, holding, failing) = each(
    ("x <= 1", (0.0, 0.9), (1.1, 2.0)),
    ("x >= 1", (1.1, 2.0), (0.0, 0.9)),
    ("2 >= x + 1", (0.0, 0.9), (1.1, 2.0)),
    ("x^2 in [1, 4]", (-1.9, -1.1), (-0.9, 0.9)),
    ("x in [-1, 1]", (-0.9, 0.9), (1.1, 2.0)),
  )

  expect outcome("always {text}", holding) == "kept"
  expect outcome("always {text}", failing) == "broken"
  expect outcome("never {text}", holding) == "broken"
  expect outcome("never {text}", failing) == "kept"
  expect outcome("{each("always", "never")} {text}", (-3.0, 3.0)) == "unknown"
}

test "one test that fails breaks an always, and keeps a never" {
  tests = each("x >= 1 and y <= x^2", "y <= x^2 and 1 <= 2 and x >= 1")
  (x, y, always, never_all) = each(
    ((2.0, 3.0), (0.0, 3.9), "kept", "broken"),
    ((2.0, 3.0), (0.0, 4.1), "unknown", "unknown"),
    ((0.0, 3.0), (9.1, 9.2), "broken", "kept"),
    ((0.0, 0.9), (-9.0, 9.0), "broken", "kept"),
  )

  expect outcome("always {tests}", x, y) == always and outcome("never {tests}", x, y) == never_all
}

test "a box that's unknown, or on the edge, neither keeps a condition nor breaks it" {
  x = each((F64.nan(), F64.nan()), (-F64.infinity(), F64.infinity()), (1.0, 1.0))
  text = "{each("always", "never")} {each("x <= 1", "x^2 >= 1", "x*x^2 in [1, 2]")}"
  expect outcome(text, x) == "unknown"
}

test "the excesses of random tests are those of the exact polynomials" (seed: u64) {
  var rng = random.new(seed)
  (p, left) = polynomials.random_expression(edit rng, rng.below(3))
  (q, right) = polynomials.random_expression(edit rng, rng.below(3))
  point = List.filled_by(3, _ => exact("{rng.below(19) - 9}/9"))
  (a, b) = (left.at(point), right.at(point))
  condition = condition_of("always {p} <= {q} and {p} >= {q} and {p} in [-1/3, 2]")
  excesses = condition.excesses_over(point.map(x => Interval.of(x)))
  expect excesses.size == 4
  for at, wanted in [a.minus(b), b.minus(a), exact("-1/3").minus(a), a.minus(exact("2"))] {
    expect holds(excesses[at], wanted) and excesses[at].radius() < 1e-12
  }
}

// Nothing is known about y and z.
fn is_broken_between(text: Str, low: Str, high: Str) -> Bool {
  condition_of(text).is_broken_in_exact([side(low, high), none, none])
}

test "an exact box that touches the edge breaks a never, but not an always" {
  (left, edge) = each(("x", "0.1"), ("x/3", "1/30"), ("x^3 + 1", "1.001"))
  (above, below) = ("0.1000000000000000000000001", "0.0999999999999999999999999")
  expect is_broken_between("never {left} >= {edge}", "0.1", "2")
  expect not is_broken_between("never {left} >= {edge}", below, "2")
  expect not is_broken_between("always {left} <= {edge}", "0.1", "2")
  expect is_broken_between("always {left} <= {edge}", above, "2")
}

expect is_broken_between("never x^2 in [0, 4]", "-2", "1")
expect not is_broken_between("never x^2 in [0.5, 4]", "-2", "1")
expect is_broken_between("always y <= 0 and x <= 0", "1", "2")
expect not is_broken_between("never y <= 0 and x >= 0", "1", "2")

// These powers are too long to work out exactly.
expect is_broken_between("never x^999999999999999999 <= 0.1", "0.8", "0.9")
expect not is_broken_between("never x^999999999999999999 <= 0.1", "0.8", "1.1")

test "exact ranges hold a random polynomial's values, and at a point nothing else" (seed: u64) {
  var rng = random.new(seed)
  (text, polynomial) = polynomials.random_expression(edit rng, rng.below(4))
  condition = condition_of("always {text} <= 0")
  ninths = List.filled_by(3, _ => List.filled_by(3, _ => rng.below(37) - 18).sorted())
  point = ninths.map(choices => exact("{choices[rng.below(3)]}/9"))
  value = Side { low: polynomial.at(point), high: polynomial.at(point) }

  box: List<Side?> = ninths.map(choices => some(side("{choices[0]}/9", "{choices[2]}/9")))
  ranges = exact_range.values(condition.nodes, condition.numbers, box)
  expect ranges[condition.excesses[0]] is some(range) and range.contains(value)

  alone: List<Side?> = point.map(x => some(Side { low: x, high: x }))
  expect exact_range.values(condition.nodes, condition.numbers, alone)[condition.excesses[0]]
    == value
}

test "a window includes both its ends, and nothing beyond them" {
  condition = condition_of("never x <= 0 during [1/3, 2]")
  expect condition.times_in(exact("0"), exact("9")) == side("1/3", "2")
  expect condition.times_in(exact("1"), exact("1.5")) == side("1", "1.5")
  expect condition.times_in(exact("0"), exact("1/3")) == side("1/3", "1/3")
  expect condition.times_in(exact("2"), exact("3")) == side("2", "2")
  expect not condition.applies_at(exact(each("0.333333333333333333333", "2.000000000000000000001")))
}

expect condition_of("always x <= 0").times_in(exact("0"), exact("9")) == side("0", "9")
expect condition_of("always x <= 0 during [0, 0]").applies_at(exact("0"))

expect refusal(each("always x", "always x < 1", "always x = 1", "always x inside [0, 1]"))
  .ends_with(": expected <=, >= or in")

expect refusal("always w <= 1") == "8: w has no equation"
expect refusal("always x in [2, 1]") == "13: the range is empty"
expect refusal("always x in [0, y]") == "17: expected a number"
expect refusal("always x <= 1 and") == "18: expected a number, a variable or ("
expect refusal("always x <= 1 during [2, 1]") == "22: the window is empty"
expect refusal("always x <= 1 during [-1e-40, 1]") == "22: the window starts before time 0"

test "nothing else may follow a test or a window" {
  rest = each("<= 2", "andy <= 1", "or y <= 1", "during", "during [0, 1] and y <= 1", "during 1")
  expect refusal("never x <= 1 {rest}") != "accepted"
}
