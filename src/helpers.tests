import scan
import ./condition { Condition, Kind }
import ./field { Field }
import ./follow
import ./interval { Interval }
import ./problem { Problem }
import ./rational { Rational }
import ./region { Region, Side }
import ./step { Order }
import ./tube { Tube }

pub fn exact(text: Str) -> Rational { Rational.parse(text) else panic("{text} isn't a number") }

pub fn exact_float(x: F64) -> Rational { Rational.from_float(x) else panic("{x} isn't finite") }

// Compares exactly. An end that's NaN says nothing, so it leaves out no number.
pub fn holds(bounds: Interval, number: Rational) -> Bool {
  is_above_low = if bounds.low.is_finite() {
    exact_float(bounds.low).is_at_most(number)
  } else {
    bounds.low != F64.infinity()
  }

  is_below_high = if bounds.high.is_finite() {
    number.is_at_most(exact_float(bounds.high))
  } else {
    bounds.high != -F64.infinity()
  }

  is_above_low and is_below_high
}

pub fn side(low: Str, high: Str) -> Side { Side { low: exact(low), high: exact(high) } }

// Takes semicolons in place of line breaks.
pub fn problem_of(text: Str) -> Problem { problem.parse(text.replace(";", "\n")) }

pub fn field_in_xyz(equations: Str) -> Field {
  boxes = "start x in [0, 0]; start y in [0, 0]; start z in [0, 0]; target x in [0, 0]"
  problem_of("{equations}; {boxes}; time 1").field
}

// Reads an `always` or `never` line about x, y and z.
pub fn condition_of(text: Str) -> Condition {
  var input = scan.new(text)
  kind: Kind = if input.eat("always") { :always } else { :never_all }
  _ = input.eat("never")
  parsed = condition.read_condition(edit input, 1, kind, ["x", "y", "z"])
  input.expect_end()
  parsed
}

// A good tube, which takes the piece to the problem's time.
pub fn tube_for(problem: Problem, order: Order, piece: Region) -> Tube {
  var budget: Size = 1000
  follow.follow(problem, order, piece, none, edit budget).tube
}
