// The wording of what's printed about a checked certificate. rounding.stet chooses its digits.
import ./interval { Interval }
import ./ledger { Counterexample, Ledger, Verdict }
import ./numeral { Digits }
import ./obstacle { Obstacle }
import ./problem { Problem }
import ./rounding { Precision, counterexample_precision, precision_to_bear_out, printed_ends }

pub table exit_code(verdict: Verdict) -> u8 {
  :proved    => 0
  :undecided => 1
  :disproved => 3
}

pub fn summary(ledger: Ledger, digits: Digits) -> Text {
  // The first word is the verdict.
  claim result.starts_with(match ledger.verdict() {
    :proved => "proved: "
    :disproved => "disproved: "
    :undecided => "undecided: "
  })

  // The box that's printed is the one that the ledger's claims are about.
  claim if ledger.verdict() == :proved {
    ledger.ends is some(ends)
      and result.ends_with(
        box_lines(
          ledger.problem.variables,
          ends,
          precision_to_bear_out(:inside(ledger.problem.target), ends, digits),
        )
      )
  }

  claim if ledger.counterexample is some(found) {
    precision = counterexample_precision(found, ledger.problem, digits)
    result.ends_with(box_lines(ledger.problem.variables, found.end, precision))
  }

  // A breach is printed with its own line and time.
  claim if ledger.counterexample?.breach is some(breach) {
    result.starts_with(
      "disproved: a trajectory breaks the condition on line {breach.line} at time {breach.time}\n"
    )
  }

  pieces = "{ledger.piece_count.with_noun("piece", "pieces")} in {ledger.step_count.with_noun("step", "steps")}"
  match ledger.verdict() {
    :proved => {
      ends = ledger.ends else panic("a proof has a piece")
      precision = precision_to_bear_out(:inside(ledger.problem.target), ends, digits)
      "proved: every trajectory from the starting box {claim_of(ledger.problem)}\n"
        + "verified {pieces}, ending in\n"
        + box_lines(ledger.problem.variables, ends, precision)
    }
    :disproved => {
      found = ledger.counterexample else panic("a disproof has a counterexample")
      var text = "disproved: a trajectory {fault_of(found, ledger.problem)}\nit starts in\n"
      for axis, side in found.start {
        text.add("  {ledger.problem.variables[axis]} in [{side.low}, {side.high}]\n")
      }

      text.add(if found.breach is none { "and ends in\n" } else { "and is then in\n" })
      precision = counterexample_precision(found, ledger.problem, digits)
      text + box_lines(ledger.problem.variables, found.end, precision)
    }
    :undecided => {
      "undecided: the claim may be true or false\n"
        + "verified {pieces}, with {ledger.waiting.size.with_noun("piece", "pieces")} left open\n"
    }
  }
}

fn claim_of(problem: Problem) -> Text {
  if problem.conditions.is_empty() { return "is in the target at time {problem.time}" }
  ending = if problem.has_target() { ", and is then in the target" } else { "" }
  "keeps the conditions up to time {problem.time}{ending}"
}

fn fault_of(found: Counterexample, problem: Problem) -> Text {
  breach = found.breach else return "is outside the target at time {problem.time}"
  "breaks the condition on line {breach.line} at time {breach.time}"
}

pub fn explanation(obstacle: Obstacle) -> Text {
  match obstacle {
    :out_of_budget => "the budget ran out, and a larger --budget may decide it\n"
    :too_close => "a trajectory's bounds cross the target's edge: it may end too near the edge, or have outgrown its precision\n"
    :near_edge(line) => "a trajectory's bounds cross the edge of the condition on line {line}: it may pass too near the edge, or have outgrown its precision\n"
    :out_of_budget_for(line) => "the budget ran out on the condition on line {line}: a larger --budget may decide it, unless a trajectory touches its edge\n"
    :stalled(time) => "a trajectory can't be followed past time {time}: it may blow up there, or have outgrown its precision\n"
  }
}

fn box_lines(variables: [Text], box: [Interval], precision: Precision) -> Text {
  var lines = ""
  for axis, side in box {
    (low, high) = printed_ends(side, precision[axis])
    lines.add("  {variables[axis]} in [{low}, {high}]\n")
  }

  lines
}
