// Builds one piece's tube, a step at a time, for as long as that's worth doing.
import ./condition { broken_line }
import ./interval { Interval }
import ./lookout { Doubt }
import ./problem { Problem }
import ./region { Region, Side }
import ./step { Order }
import ./stepper { Proposal }
import ./tube { Tube }
import ./zonotope { Zonotope }

// A piece may have this many times the errors of a single point, which no splitting can remove.
const point_error_factor = 10.0

// A piece that takes this many times a point's steps is slowed by its own growing bounds. Only this
// shows that a variable with no target has run away, since its errors may be of any size.
const point_step_factor = 4

// A point at rest takes a single step, which says little about the pieces around it.
const least_step_limit = 30

// Errors below this share of the range that their variable has covered may well shrink again.
const harmless_share = 0.125

pub type Ending =
  | arrived
  | broken  // Its last set wholly breaks a condition.
  | loose   // Its own bounds grew too wide.
  | slow    // It was in doubt, and took too many steps.
  | stalled
  | out_of_budget

pub data Attempt {
  tube: Tube,
  ending: Ending,
  bends: List<F64>,        // how much error each axis of the piece added, over all the steps
  ranges: List<Interval>,  // what each variable has covered
  doubts: List<Doubt>,     // where the steps don't show a condition
  slowed_by: Size?,        // the line of the last condition that shortened a step
}

// A box that the solutions are in at the problem's time, if the attempt got that far.
pub fn Attempt.end_box(self) -> List<Interval>? {
  if @ending == :arrived { @tube.last_set().hull() } else { none }
}

pub fn Attempt.shows_claim(self, problem: Problem) -> Bool {
  @end_box() is some(end) and region.is_inside(end, problem.target) and @doubts.is_empty()
}

// The line of a condition that the attempt breaks, or else of the first that it doesn't show.
pub fn Attempt.line_in_doubt(self, problem: Problem) -> Size? {
  broken_at_end(problem, @tube)
    else @doubts.first().map(doubt => problem.conditions[doubt.condition].line)
}

// How much each axis of the piece is to blame for the doubts. They don't count if the attempt was
// ended by its errors.
pub fn Attempt.blame(self, problem: Problem) -> List<F64> {
  var total = List.filled(@bends.size, 0.0)
  if @ending is not :arrived | :slow { return total }
  for doubt in @doubts {
    set = @tube.set_after(doubt.step_count)
    for axis, share in lookout.blame(
      problem.field,
      problem.conditions[doubt.condition],
      set,
      @bends,
    ) {
      total[axis] += share
    }
  }

  total
}

fn broken_at_end(problem: Problem, tube: Tube) -> Size? {
  if problem.conditions.is_empty() { return none }
  broken_line(problem.conditions, tube.last_time(), tube.last_set().hull())
}

// What a piece may come to before it's given up.
pub data Tolerance {
  target_radii: List<F64>,  // for each variable, in its own units
  errors: List<F64>,        // what the points that were followed have made room for
  steps: Size?,             // There's no limit until a point has been followed.
}

pub fn Tolerance.for_target(target: [Side?]) -> Tolerance {
  Tolerance {
    target_radii: target.map(side => side?.bounds().radius() else F64.infinity()),
    errors: List.filled(target.size, 0.0),
    steps: none,
  }
}

// Makes room for what a single point needed, and for the ranges that it covered.
pub fn Tolerance.allow_for(edit self, point: Attempt) {
  @steps = max(@steps else least_step_limit, point_step_factor * point.tube.steps.size)

  // A piece's own ranges aren't enough: that of y' = x^2 from 0 shrinks as fast as its errors do.
  for axis, range in point.ranges {
    @errors[axis] = max(@errors[axis], harmless_share * range.radius())
  }

  for step in point.tube.steps {
    for axis, error in step.end.error_spread() {
      @errors[axis] = max(@errors[axis], point_error_factor * error.magnitude())
    }
  }
}

// Errors are harmless, too, while the piece's own image outweighs them. A piece that's in doubt
// will be split whatever its target, so it only goes on while its bounds may still point to a
// breach.
fn Tolerance.allows_errors(self, set: Zonotope, ranges: [Interval], is_in_doubt: Bool) -> Bool {
  linear = set.linear_spread()
  for axis, error in set.error_spread() {
    harmless = max(linear[axis].magnitude(), harmless_share * ranges[axis].radius())
    room = if is_in_doubt { 0.0 } else { @target_radii[axis] }
    if error.magnitude() > max(max(room, @errors[axis]), harmless) { return false }
  }

  true
}

fn Tolerance.allows_steps(self, count: Size) -> Bool { count < (@steps else return true) }

// Each step that's tried takes one from the budget. With no tolerance, the bounds never count as
// loose.
pub fn follow(
  problem: Problem,
  order: Order,
  piece: Region,
  tolerance: read Tolerance?,
  edit budget: Size,
) -> Attempt {
  claim result.tube.steps.size <= old budget - budget

  var tube = Tube.around(piece), bends = List.filled(piece.size, 0.0), length = F64.infinity()
  var ranges = tube.last_set().hull(), doubts = List<Doubt>(), slowed_by: Size? = none
  var longest_count: Size = 0
  loop {
    is_in_doubt = not doubts.is_empty()
    if ending_of(problem, tube, ranges, is_in_doubt, longest_count, tolerance, budget)
        is some(ending) {
      return Attempt { tube, ending, bends, ranges, doubts, slowed_by }
    }

    budget -= 1
    (proposal, new_doubts) = next_step(problem, order, tube, length, ranges, edit slowed_by)
      else return Attempt { tube, ending: :stalled, bends, ranges, doubts, slowed_by }
    for axis, bend in proposal.bends { bends[axis] += bend }
    if proposal.is_longest { longest_count += 1 }
    length = proposal.next_length
    ranges = proposal.ranges
    doubts.extend(new_doubts)
    tube.steps.push(proposal.step)
  }
}

// Returns none if the tube should get another step. `longest_count` is how many of its steps were
// as long as its own bounds allow. The rest were kept short by a condition, perhaps in every piece,
// so they only count against one that will be split for a doubt anyway.
fn ending_of(
  problem: Problem,
  tube: Tube,
  ranges: [Interval],
  is_in_doubt: Bool,
  longest_count: Size,
  tolerance: read Tolerance?,
  budget: Size,
) -> Ending? {
  if broken_at_end(problem, tube) is not none { return :broken }
  if tube.last_time() == problem.time { return :arrived }
  if tolerance is some(limits) {
    if not limits.allows_errors(tube.last_set(), ranges, is_in_doubt) { return :loose }
    if not limits.allows_steps(longest_count) { return :loose }
    if is_in_doubt and not limits.allows_steps(tube.steps.size) { return :slow }
  }

  if budget == 0 { :out_of_budget } else { none }
}

// Halves the step for as long as a condition needs that. A step can't pass over a breach, so this
// closes in on one, however brief it is.
fn next_step(
  problem: Problem,
  order: Order,
  tube: Tube,
  take length: F64,
  ranges: [Interval],
  edit slowed_by: Size?,
) -> (Proposal, List<Doubt>)? {
  (set, time) = (tube.last_set(), tube.last_time())
  stop = lookout.next_stop(problem, time)
  var longest: (Proposal, List<Doubt>)? = none
  while stepper.propose(problem.field, order, set, time, stop, length, ranges) is some(proposal) {
    step = proposal.step
    review = lookout.review(problem, order, tube, step)
    if review.too_long_for is none
        or broken_line(problem.conditions, step.to, step.end.hull()) is not none {
      // A step that a window cut short says nothing about the next one's length.
      next_length = max(proposal.next_length, if step.to == stop { length } else { 0.0 })
      return (Proposal { ..proposal, next_length }, review.doubts)
    }

    slowed_by = review.too_long_for
    length = min(length, Interval.of(step.to.minus(time)).high) / 2.0
    if longest is none { longest = (proposal, review.doubts) }
  }

  // Even the shortest step didn't help.
  longest
}
