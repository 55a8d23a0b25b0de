import ./helpers { exact, exact_float, problem_of, side, tube_for }
import ./numeral { all_digits }
import ./region { Region, Side }
import ./rounding { Finding, uniform }

// Reads "  x in [1, 2]" as someone who quotes it would: as exact decimals.
fn printed_side(line: Str, variable: Str) -> Side {
  range = line.strip_prefix("  {variable} in [")?.strip_suffix("]") else panic("{line}")
  (low, some(high)) = range.cut_text(", ") else panic("{line}")
  side(low, high)
}

fn full_lines(variables: [Text], box: [Interval]) -> Text {
  box_lines(variables, box, uniform(box, all_digits))
}

fn expect_true_bounds(box: [Interval]) {
  variables = List.filled_by(box.size, axis => "x{axis}")
  text = full_lines(variables, box)
  expect text.lines().size == box.size
  for axis, line in text.lines() {
    (low, high) = (exact_float(box[axis].low), exact_float(box[axis].high))
    slack = exact_float(box[axis].magnitude() * 1e-15 + 1e-119)
    printed = printed_side(line, variables[axis])
    expect printed.contains(Side { low, high })
    expect Side { low: low.minus(slack), high: high.plus(slack) }.contains(printed)
  }
}

test "the printed decimals hold the box, and little more" (bits: [u64; 3], numbers: [F64; 3]) {
  box = List.filled_by(3, axis => {
    (a, b) = (F64.from_bits(bits[axis]), numbers[axis])
    Interval { low: min(a, b), high: max(a, b) }
  })

  // The other sides don't print as decimals.
  expect_true_bounds(box.filter(bounds => bounds.magnitude() < F64.max_value()))
}

test "a shortened side holds the full one" (bits: u64, number: F64, digits: [Digits; 2]) {
  other = F64.from_bits(bits)
  box = [Interval { low: min(number, other), high: max(number, other) }]
  if not (box[0].magnitude() < F64.max_value()) { return }
  shortened = printed_side(box_lines(["x"], box, [digits]).trim_end(), "x")
  expect shortened.contains(printed_side(full_lines(["x"], box).trim_end(), "x"))
}

// The float that prints as 0.1 is above a tenth, and the one that prints as 0.3 is below 3/10.
test "a float isn't printed as the decimal that it's nearest to" {
  x = each(0.1, 0.3, 1e23, 5e-324, 0.0, 1.0)
  expect_true_bounds([Interval.point(x), Interval.point(-x)])
}

expect full_lines(["x"], [Interval.within(each(F64.max_value(), F64.infinity()))])
  == "  x in [-Infinity, Infinity]\n"

// The solutions end at (x + 1/2, y - 1).
fn drift(target: Str) -> Ledger {
  start = "start x in [0, 1]; start y in [4, 5]"
  Ledger.new(problem_of("x' = 1; y' = -2; {start}; target y in [{target}]; time 1/2"), 8)
}

fn settle_next(edit ledger: Ledger) {
  piece = ledger.waiting[0]
  tube = tube_for(ledger.problem, 8, piece)
  ledger.settle(piece, tube)
}

fn is_just_around(printed: Side, reached: Side) -> Bool {
  slack = exact("1e-13")
  printed.contains(reached)
    and Side { low: reached.low.minus(slack), high: reached.high.plus(slack) }.contains(printed)
}

test "a summary counts all the pieces, and a proof's bounds hold all their solutions" {
  var ledger = drift("2, 5")
  ledger.split(1, exact("4.25"))
  ledger.split(0, exact("0.5"))
  settle_next(edit ledger)
  expect summary(ledger, all_digits).lines() == [
    "undecided: the claim may be true or false",
    "verified 1 piece in 1 step, with 2 pieces left open",
  ]

  settle_next(edit ledger)
  settle_next(edit ledger)
  text = summary(ledger, all_digits)
  [verdict, counts, x, y] = text.lines() else panic("{text}")
  expect verdict == "proved: every trajectory from the starting box is in the target at time 0.5"
  expect counts == "verified 3 pieces in 3 steps, ending in"
  expect is_just_around(printed_side(x, "x"), side("0.5", "1.5"))
  expect is_just_around(printed_side(y, "y"), side("3", "4"))
}

test "a counterexample's start is printed exactly, and its end holds its solutions" {
  var ledger = drift("2, 3.25")
  part: Region = [side("0", "1/3"), side("4.5", "5")]
  tube = tube_for(ledger.problem, 8, part)
  ledger.refute(part, tube)
  text = summary(ledger, all_digits)
  (start, some(end)) = text.cut_text("and ends in\n") else panic("{text}")
  expect start.lines() == [
    "disproved: a trajectory is outside the target at time 0.5",
    "it starts in",
    "  x in [0, 1/3]",
    "  y in [4.5, 5]",
  ]

  [x, y] = end.lines() else panic("{text}")
  expect is_just_around(printed_side(x, "x"), side("1/2", "5/6"))
  expect is_just_around(printed_side(y, "y"), side("3.5", "4"))
}

test "a breach is reported with its condition's line, its exact time and its box" {
  text = "x' = 1; start x in [0, 1]; always x <= 5; # x passes 1.2; always x <= 1.2; time 1"
  var ledger = Ledger.new(problem_of(text), 8)
  part: Region = [side("0.9", "1")]
  tube = tube_for(problem_of("x' = 1; start x in [0, 1]; always x <= 5; time 1/3"), 8, part)
  ledger.refute_by_breach(part, tube)
  printed = summary(ledger, all_digits)
  expect printed.lines()[..4] == [
    "disproved: a trajectory breaks the condition on line 5 at time 1/3",
    "it starts in",
    "  x in [0.9, 1]",
    "and is then in",
  ]

  expect printed.lines() is [_, _, _, _, x]
    and is_just_around(printed_side(x, "x"), side("37/30", "4/3"))
}

// The edge is put at each of the floats that are just below the box, in turn.
test "a box that breaks a condition still does as it's printed" (x: F64) {
  if not (x.abs() < 1e300) { return }
  var edge = x
  for _ in 0..12 {
    edge = interval.down(edge)
    if helpers.condition_of("always x <= {edge}").is_broken_in([Interval.point(x); 3]) {
      printed = printed_side(full_lines(["x"], [Interval.point(x)]).trim_end(), "x")
      expect exact("{edge}").is_below(printed.low)
      return
    }
  }

  panic("a few floats are margin enough")
}

// The lines for a breach at this point, with z at 0.123456.
fn breach_lines(text: Str, x: F64, y: F64, digits: Digits) -> List<Text> {
  (broken, box) = (helpers.condition_of(text), [x, y, 0.123456].map(Interval.point))
  expect broken.is_broken_in(box)
  lines = box_lines(["x", "y", "z"], box, precision_to_bear_out(:breaks(broken), box, digits))
  lines.lines().map(line => "{line}")
}

test "only the ends that a breach needs get more digits" {
  (text, x, y) = each(
    ("always x <= 6", "6.1, 6.2", "-2.6, -2.5"),
    ("always x <= 6.1", "6.1005, 6.2", "-2.6, -2.5"),
    ("never x >= 6.1", "6.1, 6.2", "-2.6, -2.5"),
    ("never x in [6.1, 6.2]", "6.1, 6.2", "-2.6, -2.5"),
    ("never x in [6.1001, 6.15]", "6.1005, 6.11", "-2.6, -2.5"),
    ("always x <= 6.1 and y >= 0", "6.1, 6.2", "-2.6, -2.5"),
    ("never x <= 6.101 and y <= -2.51", "6.1, 6.101", "-2.6, -2.54"),
    ("always x + y <= 3.555", "6.1, 6.2", "-2.544, -2.5"),
    ("always y^2 <= 6.25", "6.1, 6.2", "-2.6, -2.54"),
  )

  expect breach_lines(text, 6.100543, -2.54321, 2)
    == ["  x in [{x}]", "  y in [{y}]", "  z in [0.12, 0.13]"]
}

expect breach_lines("always x <= 6", 6.15, F64.max_value(), 2)[..2]
  == ["  x in [6.1, 6.2]", "  y in [1.7e+308, Infinity]"]

test "however near the edge, a shortened box breaks the condition" (x: F64, digits: Digits) {
  if not (x.abs() < 1e300) { return }
  for places in 0..=14 {
    margin = x.abs() * F64(10).powi(-places) + 1e-110
    (low, high) = ("{x - margin}", "{x + margin}")
    above = printed_side(breach_lines("always x <= {low}", x, 0.0, digits)[0], "x")
    between = printed_side(breach_lines("never x in [{low}, {high}]", x, 0.0, digits)[0], "x")
    expect exact(low).is_below(above.low) and side(low, high).contains(between)
  }
}

// The lines for the point (x, y), which is inside the target or outside it.
fn target_lines(target: List<Side?>, x: F64, y: F64, digits: Digits) -> List<Text> {
  box = [x, y].map(Interval.point)
  is_inside = region.is_inside(box, target)
  expect is_inside or region.is_outside(box, target)
  finding: Finding = if is_inside { :inside(target) } else { :outside(target) }
  box_lines(["x", "y"], box, precision_to_bear_out(finding, box, digits))
    .lines()
    .map(line => "{line}")
}

test "only the ends that a target's verdict needs get more digits" {
  (target, x, y) = each(
    ("target x in [6.1, 6.2]", "6.1, 6.2", "-2.6, -2.5"),
    ("target x in [6.1001, 6.15]", "6.1005, 6.11", "-2.6, -2.5"),
    ("target x in [0, 7]; target y in [-2.544, 0]", "6.1, 6.2", "-2.544, -2.5"),
    ("target x in [0, 6]", "6.1, 6.2", "-2.6, -2.5"),
    ("target x in [0, 6.1]", "6.1005, 6.2", "-2.6, -2.5"),
    ("target x in [6.11, 7]", "6.1, 6.101", "-2.6, -2.5"),
    ("target x in [0, 6.1]; target y in [0, 1]", "6.1, 6.2", "-2.6, -2.5"),
    ("target x in [6.2, 7]; target y in [-2.5, 1]", "6.1, 6.2", "-2.6, -2.54"),
  )

  problem = problem_of("x' = 0; y' = 0; start x in [0, 0]; start y in [0, 0]; {target}; time 1")
  expect target_lines(problem.target, 6.100543, -2.54321, 2) == ["  x in [{x}]", "  y in [{y}]"]
}

expect target_lines([side("6", "7"), none], 6.15, F64.max_value(), 2)
  == ["  x in [6.1, 6.2]", "  y in [1.7e+308, Infinity]"]

test "however near the edge, a shortened box bears out a target's verdict" (
  x: F64,
  digits: Digits,
) {
  if not (x.abs() < 1e300) { return }
  for places in 0..=14 {
    margin = x.abs() * F64(10).powi(-places) + 1e-110
    (low, high) = ("{x - margin}", "{x + margin}")
    [inside, above, below] = [side(low, high), side("-1e301", low), side(high, "1e301")].map(
      target => printed_side(target_lines([target, none], x, 0.0, digits)[0], "x")
    ) else panic("there are three targets")
    expect side(low, high).contains(inside)
    expect exact(low).is_below(above.low) and below.high.is_below(exact(high))
  }
}

// Printing widens the box past the edge, which is at 0.25 or just above it.
test "a box is printed in full if no number of digits bears its verdict out" (digits: Digits) {
  target = each(side("0", "0.25"), side("0.25000000000000000001", "1"))
  full = full_lines(["x", "y"], [0.25, 1.0 / 3.0].map(Interval.point))
  expect target_lines([target, none], 0.25, 1.0 / 3.0, digits).join("\n") == full.trim_end()
}

expect explanation(:too_close).contains("cross the target's edge: it may end too near")
expect explanation(:stalled(exact("2/3"))).contains("can't be followed past time 2/3:")

expect explanation(each(Obstacle.near_edge(6), Obstacle.out_of_budget_for(6)))
  .contains("on line 6:")
