// Builds one piece's tube, a step at a time, for as long as that's worth doing.
import ./condition { broken_line }
import ./interval { Interval }
import ./lookout { Doubt }
import ./problem { ConditionId, Problem }
import ./region { Region, Side }
import ./step { Order }
import ./stepper { Proposal }
import ./tube { Tube }

// A piece may have this many times the errors of a single point, which no splitting can remove.
const point_error_factor = 10.0

// A piece that takes this many times a point's steps is slowed by its own growing bounds. Only this
// shows that a variable with no target has run away, since its errors may be of any size.
const point_step_factor = 4

// A point at rest takes a single step, which says little about the pieces around it.
const least_step_limit = 30

// Errors below this share of the range that their variable has covered may well shrink again.
const harmless_share = 0.125

pub type Ending =
  | arrived
  | broken            // Its last set wholly breaks a condition.
  | loose             // Its errors grew too large.
  | slowed_by_bounds  // Its own bounds made it take too many steps.
  | slowed_in_doubt   // It was in doubt, and took too many steps of any kind.
  | stalled           // Not even the shortest step had an enclosure.
  | out_of_budget

// How far a piece has been followed, and what was learned on the way.
pub data Attempt {
  tube: Tube,
  ending: Ending = :out_of_budget,    // Until something else ends it, all that it lacks is steps.
  bends: List<F64>,                   // how much error each axis of the piece added, in all
  ranges: List<Interval>,             // what each variable has covered
  doubts: List<Doubt> = [],           // where the steps don't show a condition
  slowed_by: ConditionId? = none,     // the last condition that shortened a step
  steps_limited_by_bounds: Size = 0,  // how many steps were as long as its own bounds allow
  next_length: F64 = F64.infinity(),  // the length to try first for the next step
}

fn Attempt.new(piece: Region) -> Attempt {
  tube = Tube.around(piece)
  ranges = tube.last_set().hull()
  Attempt { tube, bends: List.filled(piece.size, 0.0), ranges }
}

// A box that the solutions are in at the problem's time, if the attempt got that far.
pub fn Attempt.end_box(self) -> List<Interval>? {
  if @ending == :arrived { @tube.last_set().hull() } else { none }
}

pub fn Attempt.shows_claim(self, problem: Problem) -> Bool {
  @end_box() is some(end) and region.is_inside(end, problem.target) and @doubts.is_empty()
}

// The line of a condition that the attempt breaks, or else of the first that it doesn't show.
pub fn Attempt.line_in_doubt(self, problem: Problem) -> Size? {
  broken_at_end(problem, @tube)
    else @doubts.first().map(doubt => problem.conditions[doubt.condition].line)
}

// The doubts of an attempt whose own bounds ran away say little about the conditions.
pub fn Attempt.has_reliable_doubts(self) -> Bool { @ending is :arrived | :slowed_in_doubt }

// How much each axis of the piece is to blame for the doubts.
pub fn Attempt.blame(self, problem: Problem) -> List<F64> {
  var total = List.filled(@bends.size, 0.0)
  if not @has_reliable_doubts() { return total }
  for doubt in @doubts {
    set = @tube.set_after(doubt.step_count)
    for axis, share in lookout.blame(
      problem.field,
      problem.conditions[doubt.condition],
      set,
      @bends,
    ) {
      total[axis] += share
    }
  }

  total
}

fn broken_at_end(problem: Problem, tube: Tube) -> Size? {
  if problem.conditions.is_empty() { return none }
  broken_line(problem.conditions, tube.last_time(), tube.last_set().hull())
}

// What a piece may come to before it's given up.
pub data Tolerance {
  target_radii: List<F64>,  // for each variable, in its own units
  errors: List<F64>,        // what the points that were followed have made room for
  steps: Size?,             // There's no limit until a point has been followed.
}

pub fn Tolerance.for_target(target: [Side?]) -> Tolerance {
  Tolerance {
    target_radii: target.map(side => side?.bounds().radius() else F64.infinity()),
    errors: List.filled(target.size, 0.0),
    steps: none,
  }
}

// Makes room for what a single point needed, and for the ranges that it covered.
pub fn Tolerance.allow_for(edit self, point: Attempt) {
  @steps = max(@steps else least_step_limit, point_step_factor * point.tube.steps.size)

  // A piece's own ranges aren't enough: that of y' = x^2 from 0 shrinks as fast as its errors do.
  for axis, range in point.ranges {
    @errors[axis] = max(@errors[axis], harmless_share * range.radius())
  }

  for step in point.tube.steps {
    for axis, error in step.end.error_spread() {
      @errors[axis] = max(@errors[axis], point_error_factor * error.magnitude())
    }
  }
}

// Errors are harmless, too, while the piece's own image outweighs them. A piece that's in doubt
// will be split whatever its target, so it only goes on while its bounds may still point to a
// breach.
fn Tolerance.allows_errors(self, attempt: Attempt) -> Bool {
  set = attempt.tube.last_set()
  linear = set.linear_spread()
  for axis, error in set.error_spread() {
    harmless = max(linear[axis].magnitude(), harmless_share * attempt.ranges[axis].radius())
    room = if attempt.doubts.is_empty() { @target_radii[axis] } else { 0.0 }
    if error.magnitude() > max(max(room, @errors[axis]), harmless) { return false }
  }

  true
}

fn Tolerance.allows_steps(self, count: Size) -> Bool { count < (@steps else return true) }

// A condition may keep the steps short in every piece, so those steps only count against one that
// will be split for a doubt anyway.
fn Tolerance.reason_to_give_up(self, attempt: Attempt) -> Ending? {
  if not @allows_errors(attempt) { return :loose }
  if not @allows_steps(attempt.steps_limited_by_bounds) { return :slowed_by_bounds }
  if attempt.doubts.is_empty() or @allows_steps(attempt.tube.steps.size) { return none }
  :slowed_in_doubt
}

// Each step that's tried takes one from the budget. With no tolerance, the piece is never given up.
pub fn follow(
  problem: Problem,
  order: Order,
  piece: Region,
  tolerance: read Tolerance?,
  edit budget: Size,
) -> Attempt {
  claim result.tube.steps.size <= old budget - budget

  var attempt = Attempt.new(piece)
  loop {
    if attempt.reason_to_stop(problem, tolerance) is some(ending) {
      return Attempt { ..attempt, ending }
    }

    if budget == 0 { return attempt }
    budget -= 1
    (proposal, doubts) = attempt.next_step(problem, order)
      else return Attempt { ..attempt, ending: :stalled }
    attempt.add(proposal, doubts)
  }
}

fn Attempt.reason_to_stop(self, problem: Problem, tolerance: read Tolerance?) -> Ending? {
  if broken_at_end(problem, @tube) is not none { return :broken }
  if @tube.last_time() == problem.time { return :arrived }
  (try tolerance).reason_to_give_up(self)
}

// Halves the step for as long as a condition needs that. A step can't pass over a breach, so this
// closes in on one, however brief it is.
fn Attempt.next_step(edit self, problem: Problem, order: Order) -> (Proposal, List<Doubt>)? {
  (set, time) = (@tube.last_set(), @tube.last_time())
  stop = lookout.next_stop(problem, time)
  var length = @next_length, first_try: (Proposal, List<Doubt>)? = none
  while stepper.propose(problem.field, order, set, time, stop, length, @ranges) is some(proposal) {
    step = proposal.step
    review = lookout.review(problem, order, @tube, step)
    if review.too_long_for is none
        or broken_line(problem.conditions, step.to, step.end.hull()) is not none {
      // A step that a window cut short says nothing about the next one's length.
      next_length = max(proposal.next_length, if step.to == stop { length } else { 0.0 })
      return (Proposal { ..proposal, next_length }, review.doubts)
    }

    @slowed_by = review.too_long_for
    length = min(length, Interval.of(step.to.minus(time)).high) / 2.0
    if first_try is none { first_try = (proposal, review.doubts) }
  }

  // Even the shortest step didn't help.
  first_try
}

fn Attempt.add(edit self, take proposal: Proposal, doubts: [Doubt]) {
  for axis, bend in proposal.bends { @bends[axis] += bend }
  if proposal.is_limited_by_bounds { @steps_limited_by_bounds += 1 }
  @next_length = proposal.next_length
  @ranges = proposal.ranges
  @doubts.extend(doubts)
  @tube.steps.push(proposal.step)
}
