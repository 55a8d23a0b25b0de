// An `always` or `never` line: what it says, and whether some bounds keep it or break it.
import scan { Scanner }
import ./expression { Builder, eat_word, read_range, token_start }
import ./field { Node }
import ./interval { Interval }
import ./rational { Rational }
import ./region { Side }
import ./taylor

pub type Kind = always | never_all

// An excess is a polynomial that's at most 0 just where its test holds. P <= Q has P - Q, and
// P in [a, b] has both a - P and P - b.
pub data Condition {
  line: Size,
  kind: Kind,
  nodes: List<Node>,     // These begin with the variables, as a field's do.
  excesses: List<Size>,  // the node of each
  window: Side?,         // With none, it's about the whole of the problem's time.
}

// Reads what follows the line's first word.
pub fn read_condition(edit input: Scanner, line: Size, kind: Kind, variables: [Text]) -> Condition {
  var builder = Builder.new(variables)
  var excesses = builder.read_test(edit input)
  while eat_word(edit input, "and") { excesses.append(builder.read_test(edit input)) }
  window: Side? = if eat_word(edit input, "during") { read_window(edit input) } else { none }
  Condition { line, kind, nodes: builder.nodes, excesses, window }
}

fn read_window(edit input: Scanner) -> Side {
  start = token_start(edit input)
  window = read_range(edit input) else fail input.error_at(start, "the window is empty")
  if window.low.is_below(Rational.from_int(0)) {
    fail input.error_at(start, "the window starts before time 0")
  }

  window
}

// Returns the times from `from` to `to` that the condition is about, or none if there are none.
pub fn Condition.times_in(self, from: Rational, to: Rational) -> Side? {
  var low = from, high = to
  if @window is some(window) {
    if low.is_below(window.low) { low = window.low }
    if window.high.is_below(high) { high = window.high }
  }

  if low.is_at_most(high) { Side { low, high } } else { none }
}

pub fn Condition.applies_at(self, time: Rational) -> Bool { @times_in(time, time) is not none }

// Bounds each excess at all the points of a box.
pub fn Condition.excesses_over(self, box: [Interval]) -> List<Interval> {
  values = taylor.values(@nodes, box)
  @excesses.map(node => values[node])
}

// Whether it's kept, whatever values the excesses have within these bounds.
pub fn Condition.is_kept_by(self, excesses: [Interval]) -> Bool {
  match @kind {
    :always => all_hold(excesses)
    :never_all => one_fails(excesses)
  }
}

// Whether it's broken, whatever values they have.
pub fn Condition.is_broken_by(self, excesses: [Interval]) -> Bool {
  match @kind {
    :always => one_fails(excesses)
    :never_all => all_hold(excesses)
  }
}

// Whether every point of the box breaks it. That has to be true of the box in a report too, which
// is widened once for printing, and may then be written as decimals that are a little wider again.
pub fn Condition.is_broken_in(self, box: [Interval]) -> Bool {
  @is_broken_by(@excesses_over(box.map(side => side.outward().outward())))
}

// Returns the line of the first condition that the whole box breaks, if it's reached at this time.
pub fn broken_line(conditions: [Condition], time: Rational, box: [Interval]) -> Size? {
  for condition in conditions {
    if condition.applies_at(time) and condition.is_broken_in(box) { return condition.line }
  }

  none
}

fn all_hold(excesses: [Interval]) -> Bool { excesses.all(excess => excess.high <= 0.0) }
fn one_fails(excesses: [Interval]) -> Bool { excesses.any(excess => excess.low > 0.0) }
