// An `always` or `never` line: what it says, and whether some bounds keep it or break it.
import scan { Scanner }
import ./exact_range
import ./expression { Builder, eat_word, read_range, token_start }
import ./field { Node }
import ./interval { Interval }
import ./rational { Rational, at_most }
import ./region { Side }
import ./taylor

pub type Kind = always | never_all

// An excess is a polynomial that's at most 0 just where its test holds. P <= Q has P - Q, and
// P in [a, b] has both a - P and P - b.
pub data Condition {
  line: Size,
  kind: Kind,
  nodes: List<Node>,             // These begin with the variables, as a field's do.
  numbers: Map<Size, Rational>,  // the exact constant or factor of a node
  excesses: List<Size>,          // the node of each
  window: Side?,                 // With none, it's about the whole of the problem's time.
}

pub spec fn Condition.is_about(self, time: Rational) -> Bool {
  if @window is some(window) { window.has(time) }
}

// What the line claims of an instant at which the excesses have these values.
spec fn Condition.allows(self, values: [F64]) -> Bool {
  (every value in values { value <= 0.0 }) == (@kind == :always)
}

// An end that's NaN is unknown, and so leaves out no value.
spec fn are_within(values: [F64], bounds: [Interval]) -> Bool {
  values.size == bounds.size and every at, value in values {
    not value.is_nan() and not (value < bounds[at].low) and not (bounds[at].high < value)
  }
}

pub spec fn Condition.allows_all(self, bounds: [Interval]) -> Bool {
  opaque
  bounds.size == @excesses.size and every values: List<F64> {
    if are_within(values, bounds) { @allows(values) }
  }
}

pub spec fn Condition.allows_none(self, bounds: [Interval]) -> Bool {
  opaque
  bounds.size == @excesses.size and every values: List<F64> {
    if are_within(values, bounds) { not @allows(values) }
  }
}

// No value that the excesses may have is allowed, over the box with two widenings to spare.
pub spec fn Condition.rules_out(self, box: [Interval]) -> Bool {
  @allows_none(@excesses_over(with_room(box)))
}

// Reads what follows the line's first word.
pub fn read_condition(edit input: Scanner, line: Size, kind: Kind, variables: [Text]) -> Condition {
  var builder = Builder.new(variables)
  var excesses = builder.read_test(edit input)
  while eat_word(edit input, "and") { excesses.append(builder.read_test(edit input)) }
  window: Side? = if eat_word(edit input, "during") { read_window(edit input) } else { none }
  Condition { line, kind, nodes: builder.nodes, numbers: builder.numbers, excesses, window }
}

fn read_window(edit input: Scanner) -> Side {
  start = token_start(edit input)
  window = read_range(edit input) else fail input.error_at(start, "the window is empty")
  if window.low.is_below(Rational.from_int(0)) {
    fail input.error_at(start, "the window starts before time 0")
  }

  window
}

// Returns the times from `from` to `to` that the condition is about, or none if there are none.
pub fn Condition.times_in(self, from: Rational, to: Rational) -> Side? {
  claim every time: Rational {
    (result is some(times) and times.has(time))
      == (at_most(from, time) and at_most(time, to) and @is_about(time))
  }

  var low = from, high = to
  if @window is some(window) {
    if low.is_below(window.low) { low = window.low }
    if window.high.is_below(high) { high = window.high }
  }

  if low.is_at_most(high) { Side { low, high } } else { none }
}

pub fn Condition.applies_at(self, time: Rational) -> Bool {
  claim result == @is_about(time)

  window = @window else return true
  window.low.is_at_most(time) and time.is_at_most(window.high)
}

// Bounds each excess at all the points of a box.
pub fn Condition.excesses_over(self, box: [Interval]) -> List<Interval> {
  claim result.size == @excesses.size

  values = taylor.values(@nodes, box)
  @excesses.map(node => values[node])
}

// Whether it's kept, whatever values the excesses have within these bounds.
pub fn Condition.is_kept_by(self, excesses: [Interval]) -> Bool {
  require excesses.size == @excesses.size

  claim if result { @allows_all(excesses) }

  match @kind {
    :always => all_hold(excesses)
    :never_all => one_fails(excesses)
  }
}

// Whether it's broken, whatever values they have.
pub fn Condition.is_broken_by(self, excesses: [Interval]) -> Bool {
  require excesses.size == @excesses.size

  claim if result { @allows_none(excesses) }

  match @kind {
    :always => one_fails(excesses)
    :never_all => all_hold(excesses)
  }
}

// Whether every point of the box breaks it.
pub fn Condition.is_broken_in(self, box: [Interval]) -> Bool {
  claim if result { @rules_out(box) }

  @is_broken_by(@excesses_over(with_room(box)))
}

// The same for a box with exact corners, which may touch the condition's edge. A side is none if
// it isn't bounded.
pub fn Condition.is_broken_in_exact(self, box: [Side?]) -> Bool {
  ranges = exact_range.values(@nodes, @numbers, box)
  zero = Rational.from_int(0)
  match @kind {
    :always => @excesses.any(node => ranges[node] is some(excess) and zero.is_below(excess.low))
    :never_all =>
      @excesses.all(node => ranges[node] is some(excess) and excess.high.is_at_most(zero))
  }
}

// The box in a report has to break the condition too. It's widened once for printing, and may then
// be written as decimals that are a little wider again.
fn with_room(box: [Interval]) -> List<Interval> {
  claim result.size == box.size and every axis, side in box { result[axis].covers(side.outward()) }

  box.map(side => side.outward().outward())
}

// Returns the line of the first condition that the whole box breaks, if it's reached at this time.
pub fn broken_line(conditions: [Condition], time: Rational, box: [Interval]) -> Size? {
  claim if result is some(line) {
    any broken in conditions {
      broken.line == line and broken.is_about(time) and broken.rules_out(box)
    }
  }

  for condition in conditions {
    if condition.applies_at(time) and condition.is_broken_in(box) { return condition.line }
  }

  none
}

fn all_hold(excesses: [Interval]) -> Bool { excesses.all(excess => excess.high <= 0.0) }
fn one_fails(excesses: [Interval]) -> Bool { excesses.any(excess => excess.low > 0.0) }
