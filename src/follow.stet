// Builds one piece's tube, a step at a time, for as long as that's worth doing.
import ./interval { Interval }
import ./problem { Problem }
import ./region { Region }
import ./step { Order }
import ./stepper
import ./tube { Tube }
import ./zonotope { Zonotope }

pub type Ending = arrived | loose | stalled | out_of_budget

pub data Attempt {
  tube: Tube,
  ending: Ending,
  bends: List<F64>,  // how much error each axis of the piece added, over all the steps
}

// A box that the solutions are in at the problem's time, if the attempt got that far.
pub fn Attempt.end_box(self) -> List<Interval>? {
  if @ending == :arrived { @tube.last_set().hull() } else { none }
}

// The largest in any variable, after any step.
pub fn Attempt.largest_error(self) -> F64 {
  require not @tube.steps.is_empty()

  largest(@tube.steps.flat_map(step => step.end.error_spread()))
}

// Each step that's tried takes one from the budget. The bounds count as loose once their errors
// are above `tolerable_error`, and outweigh the piece's own image.
pub fn follow(
  problem: Problem,
  order: Order,
  piece: Region,
  tolerable_error: F64,
  edit budget: Size,
) -> Attempt {
  claim result.tube.steps.size <= old budget - budget

  var tube = Tube.around(piece), bends = List.filled(piece.size, 0.0), length = F64.infinity()
  var ranges = tube.last_set().hull()
  loop {
    time = tube.last_time()
    set = tube.last_set()
    if time == problem.time { return Attempt { tube, ending: :arrived, bends } }
    if is_loose(set, tolerable_error) { return Attempt { tube, ending: :loose, bends } }
    if budget == 0 { return Attempt { tube, ending: :out_of_budget, bends } }

    budget -= 1
    proposal = stepper.propose(problem.field, order, set, time, problem.time, length, ranges)
      else return Attempt { tube, ending: :stalled, bends }
    for axis, bend in proposal.bends { bends[axis] += bend }
    length = proposal.next_length
    ranges = proposal.ranges
    tube.steps.push(proposal.step)
  }
}

fn is_loose(set: Zonotope, tolerable_error: F64) -> Bool {
  largest(set.error_spread()) > max(largest(set.linear_spread()), tolerable_error)
}

fn largest(spread: [Interval]) -> F64 {
  spread.map(side => side.magnitude()).max() else panic("there's a variable")
}
