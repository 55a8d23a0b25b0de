// What's printed about a checked certificate.
import ./condition { Condition }
import ./interval { Interval }
import ./ledger { Counterexample, Ledger, Verdict }
import ./numeral { Digits, all_digits, rounded_text }
import ./obstacle { Obstacle }
import ./problem { Problem }
import ./rational { Rational }
import ./region { Side }

// The digits that each side's lower and upper end are printed with.
type Precision = List<[Digits; 2]>

// What a report says of every point in its last box.
type Finding = inside(List<Side?>) | outside(List<Side?>) | breaks(Condition)

pub table exit_code(verdict: Verdict) -> u8 {
  :proved    => 0
  :undecided => 1
  :disproved => 3
}

pub fn summary(ledger: Ledger, digits: Digits) -> Text {
  // The first word is the verdict.
  claim result.starts_with(match ledger.verdict() {
    :proved => "proved: "
    :disproved => "disproved: "
    :undecided => "undecided: "
  })

  // The box that's printed is the one that the ledger's claims are about.
  claim if ledger.verdict() == :proved {
    ledger.ends is some(ends)
      and result.ends_with(
        box_lines(
          ledger.problem.variables,
          ends,
          precision_to_show(:inside(ledger.problem.target), ends, digits),
        )
      )
  }

  claim if ledger.counterexample is some(found) {
    precision = precision_for(found, ledger.problem, digits)
    result.ends_with(box_lines(ledger.problem.variables, found.end, precision))
  }

  // A breach is printed with its own line and time.
  claim if ledger.counterexample?.breach is some(breach) {
    result.starts_with(
      "disproved: a trajectory breaks the condition on line {breach.line} at time {breach.time}\n"
    )
  }

  pieces = "{ledger.piece_count.with_noun("piece", "pieces")} in {ledger.step_count.with_noun("step", "steps")}"
  match ledger.verdict() {
    :proved => {
      ends = ledger.ends else panic("a proof has a piece")
      precision = precision_to_show(:inside(ledger.problem.target), ends, digits)
      "proved: every trajectory from the starting box {claim_of(ledger.problem)}\n"
        + "verified {pieces}, ending in\n"
        + box_lines(ledger.problem.variables, ends, precision)
    }
    :disproved => {
      found = ledger.counterexample else panic("a disproof has a counterexample")
      var text = "disproved: a trajectory {fault_of(found, ledger.problem)}\nit starts in\n"
      for axis, side in found.start {
        text.add("  {ledger.problem.variables[axis]} in [{side.low}, {side.high}]\n")
      }

      text.add(if found.breach is none { "and ends in\n" } else { "and is then in\n" })
      precision = precision_for(found, ledger.problem, digits)
      text + box_lines(ledger.problem.variables, found.end, precision)
    }
    :undecided => {
      "undecided: the claim may be true or false\n"
        + "verified {pieces}, with {ledger.waiting.size.with_noun("piece", "pieces")} left open\n"
    }
  }
}

fn claim_of(problem: Problem) -> Text {
  if problem.conditions.is_empty() { return "is in the target at time {problem.time}" }
  ending = if problem.has_target() { ", and is then in the target" } else { "" }
  "keeps the conditions up to time {problem.time}{ending}"
}

fn fault_of(found: Counterexample, problem: Problem) -> Text {
  breach = found.breach else return "is outside the target at time {problem.time}"
  "breaks the condition on line {breach.line} at time {breach.time}"
}

pub fn explanation(obstacle: Obstacle) -> Text {
  match obstacle {
    :out_of_budget => "the budget ran out, and a larger --budget may decide it\n"
    :too_close => "a trajectory's bounds cross the target's edge: it may end too near the edge, or have outgrown its precision\n"
    :near_edge(line) => "a trajectory's bounds cross the edge of the condition on line {line}: it may pass too near the edge, or have outgrown its precision\n"
    :out_of_budget_for(line) => "the budget ran out on the condition on line {line}: a larger --budget may decide it, unless a trajectory touches its edge\n"
    :stalled(time) => "a trajectory can't be followed past time {time}: it may blow up there, or have outgrown its precision\n"
  }
}

fn uniform(box: [Interval], digits: Digits) -> Precision { List.filled(box.size, [digits, digits]) }

fn precision_for(found: Counterexample, problem: Problem, digits: Digits) -> Precision {
  claim result == uniform(found.end, all_digits)
    or if found.breach is some(breach) {
      any broken in problem.conditions {
        broken.line == breach.line and holds_as_printed(:breaks(broken), found.end, result)
      }
    } else {
      holds_as_printed(:outside(problem.target), found.end, result)
    }

  claim if found.breach is none
      and holds_as_printed(:outside(problem.target), found.end, uniform(found.end, digits)) {
    result == uniform(found.end, digits)
  }

  breach = found.breach else return precision_to_show(:outside(problem.target), found.end, digits)
  broken = problem.conditions.first_where(condition => condition.line == breach.line)
    else panic("a breach has a condition")
  precision_to_show(:breaks(broken), found.end, digits)
}

// A finding has to be true of every point of the printed box, but rounding outward may take in
// points that it's false of. So an end gets more digits than were asked for if it needs them.
fn precision_to_show(finding: Finding, box: [Interval], asked: Digits) -> Precision {
  // With all its digits, it's the box that the checker has tested, as nearly as it can be printed.
  claim result == uniform(box, all_digits) or holds_as_printed(finding, box, result)

  claim if holds_as_printed(finding, box, uniform(box, asked)) { result == uniform(box, asked) }
  claim every digits in result { asked <= digits[0] and asked <= digits[1] }

  var enough = asked
  while enough < all_digits and not holds_as_printed(finding, box, uniform(box, enough)) {
    enough += 1
  }

  var precision = uniform(box, enough)
  for axis in 0..box.size {
    for end in 0..2 {
      for fewer in asked..enough {
        var shorter = precision
        shorter[axis][end] = fewer
        if holds_as_printed(finding, box, shorter) {
          precision = shorter
          break
        }
      }
    }
  }

  precision
}

fn holds_as_printed(finding: Finding, box: [Interval], precision: Precision) -> Bool {
  printed = List.filled_by(box.size, axis => read_back(box[axis], precision[axis]))
  match finding {
    :inside(target) => region.is_inside_exact(printed, target)
    :outside(target) => region.is_outside_exact(printed, target)
    :breaks(condition) => condition.is_broken_in_exact(printed)
  }
}

// The side as a reader takes it, or none if it isn't bounded.
fn read_back(side: Interval, digits: [Digits; 2]) -> Side? {
  (low, high) = printed_ends(side, digits)
  Side { low: try Rational.parse(low), high: try Rational.parse(high) }
}

fn box_lines(variables: [Text], box: [Interval], precision: Precision) -> Text {
  var lines = ""
  for axis, side in box {
    (low, high) = printed_ends(side, precision[axis])
    lines.add("  {variables[axis]} in [{low}, {high}]\n")
  }

  lines
}

fn printed_ends(side: Interval, digits: [Digits; 2]) -> (Text, Text) {
  bounds = printed_bounds(side)
  (rounded_text(bounds.low, digits[0], :down), rounded_text(bounds.high, digits[1], :up))
}

// A float is printed as a nearby decimal, so each end is widened once more to stay a true bound.
fn printed_bounds(side: Interval) -> Interval {
  claim result.covers(side)
  claim if side.low <= side.high { result.surrounds(side.low) and result.surrounds(side.high) }

  side.outward()
}
