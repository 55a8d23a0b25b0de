// Chooses the digits of a report's box, and rounds its ends outward to them.
import ./condition { Condition }
import ./interval { Interval }
import ./ledger { Counterexample }
import ./numeral { Digits, all_digits, rounded_text }
import ./problem { Problem }
import ./rational { Rational }
import ./region { Side }

// The digits that each side's lower and upper end are printed with.
pub type Precision = List<[Digits; 2]>

// What a report says of every point in its last box.
pub type Finding = inside(List<Side?>) | outside(List<Side?>) | breaks(Condition)

pub fn uniform(box: [Interval], digits: Digits) -> Precision {
  List.filled(box.size, [digits, digits])
}

// The precision that bears out a counterexample's own fault: its breach, or that it misses the
// target.
pub fn counterexample_precision(
  found: Counterexample,
  problem: Problem,
  digits: Digits,
) -> Precision {
  claim result == uniform(found.end, all_digits)
    or if found.breach is some(breach) {
      any broken in problem.conditions {
        broken.line == breach.line and holds_as_printed(:breaks(broken), found.end, result)
      }
    } else {
      holds_as_printed(:outside(problem.target), found.end, result)
    }

  claim if found.breach is none
      and holds_as_printed(:outside(problem.target), found.end, uniform(found.end, digits)) {
    result == uniform(found.end, digits)
  }

  breach =
    found.breach else return precision_to_bear_out(:outside(problem.target), found.end, digits)
  broken = problem.conditions.first_where(condition => condition.line == breach.line)
    else panic("a breach has a condition")
  precision_to_bear_out(:breaks(broken), found.end, digits)
}

// A finding has to be true of every point of the printed box, but rounding outward may take in
// points that it's false of. So an end gets more digits than were asked for if it needs them.
pub fn precision_to_bear_out(finding: Finding, box: [Interval], asked: Digits) -> Precision {
  // With all its digits, it's the box that the checker has tested, as nearly as it can be printed.
  claim result == uniform(box, all_digits) or holds_as_printed(finding, box, result)

  claim if holds_as_printed(finding, box, uniform(box, asked)) { result == uniform(box, asked) }
  claim every digits in result { asked <= digits[0] and asked <= digits[1] }

  var enough = asked
  while enough < all_digits and not holds_as_printed(finding, box, uniform(box, enough)) {
    enough += 1
  }

  var precision = uniform(box, enough)
  for axis in 0..box.size {
    for end in 0..2 {
      for fewer in asked..enough {
        var shorter = precision
        shorter[axis][end] = fewer
        if holds_as_printed(finding, box, shorter) {
          precision = shorter
          break
        }
      }
    }
  }

  precision
}

fn holds_as_printed(finding: Finding, box: [Interval], precision: Precision) -> Bool {
  printed = List.filled_by(box.size, axis => read_back(box[axis], precision[axis]))
  match finding {
    :inside(target) => region.is_inside_exact(printed, target)
    :outside(target) => region.is_outside_exact(printed, target)
    :breaks(condition) => condition.is_broken_in_exact(printed)
  }
}

// The side as a reader takes it, or none if it isn't bounded.
fn read_back(side: Interval, digits: [Digits; 2]) -> Side? {
  (low, high) = printed_ends(side, digits)
  Side { low: try Rational.parse(low), high: try Rational.parse(high) }
}

pub fn printed_ends(side: Interval, digits: [Digits; 2]) -> (Text, Text) {
  bounds = printed_bounds(side)
  (rounded_text(bounds.low, digits[0], :down), rounded_text(bounds.high, digits[1], :up))
}

// A float is printed as a nearby decimal, so each end is widened once more to stay a true bound.
fn printed_bounds(side: Interval) -> Interval {
  claim result.covers(side)
  claim if side.low <= side.high { result.surrounds(side.low) and result.surrounds(side.high) }

  side.outward()
}
