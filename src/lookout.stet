// Watches the conditions as a piece is followed, and says when a step should be shorter. This only
// guides the search. `passage.unshown_line` decides what a step shows.
import ./condition { Condition }
import ./field { Field }
import ./instant { Instant }
import ./interval { Interval }
import ./passage { Passage, is_clear_of }
import ./problem { ConditionId, Problem }
import ./rational { Rational }
import ./step { Order, Step }
import ./tube { Tube }
import ./zonotope { Zonotope }

// Once a step's bounds are this near to those of its ends, a smaller piece does more than a shorter
// step would. Without a limit, the steps would never get past a peak that touches the edge.
const least_gain = 1.0 / 256.0

// A step may hide a breach that's this many times the radius of the bounds at its ends. Above 2, a
// short enough step gets away from any set that doesn't wholly break the condition.
const hidden_radii = 3.0

// A condition that a step doesn't show.
pub data Doubt {
  condition: ConditionId,
  step_count: Size,  // The set that's most in doubt comes after this many steps.
}

pub data Review {
  doubts: List<Doubt> = [],
  too_long_for: ConditionId? = none,  // a condition that needs a shorter step
}

// Steps stop at each end of a window, so that even a single instant is looked at.
pub fn next_stop(problem: Problem, time: Rational) -> Rational {
  var stop = problem.time
  for condition in problem.conditions {
    window = condition.window else continue
    edge = if time.is_below(window.low) { window.low } else { window.high }
    if time.is_below(edge) and edge.is_below(stop) { stop = edge }
  }

  stop
}

// Judges a step that would follow the tube's last.
pub fn review(problem: Problem, order: Order, tube: Tube, step: Step) -> Review {
  if problem.conditions.all(condition => is_clear_of(condition, step)) { return Review {} }

  start = tube.last_set()
  passage = Passage.of_step(problem.field, order, start, step)
  var found = Review {}
  for id: ConditionId, condition in problem.conditions {
    if is_clear_of(condition, step) { continue }
    over_step = passage.excesses(condition, step)
    if condition.is_kept_by(over_step) { continue }

    // Shorter steps tend to the bounds at the start, so only those need the step's own degree.
    first = Instant.new(problem.field, condition, start, step.from, degree: order)
    last = Instant.new(problem.field, condition, step.end, step.to)
    if needs_shortening(condition, over_step, first, last) { found.too_long_for = id }
    steps_more = if first.is_in_doubt and not last.is_in_doubt { 0 } else { 1 }
    found.doubts.push(Doubt { condition: id, step_count: tube.steps.size + steps_more })
  }

  found
}

// While both its ends keep the condition, a shorter step may show it. Otherwise none can, but the
// step mustn't pass over an instant at which it's clearly broken.
fn needs_shortening(
  condition: Condition,
  over_step: [Interval],
  first: Instant,
  last: Instant,
) -> Bool {
  if not first.over_set.all(excess => excess.is_bounded()) { return false }
  if first.is_in_doubt or last.is_in_doubt {
    forgiven = List.filled_by(over_step.size, test => {
      slack = hidden_radii * max(first.uncertainty(test), last.uncertainty(test))
      over_step[test].plus(Interval.point(if condition.kind == :always { -slack } else { slack }))
    })

    return not condition.is_kept_by(forgiven)
  }

  for test, excess in over_step {
    at_ends = max(first.over_set[test].radius(), last.over_set[test].radius())
    if is_undecided(excess) and not (excess.radius() <= (1.0 + least_gain) * at_ends) {
      return true
    }
  }

  false
}

fn is_undecided(excess: Interval) -> Bool { not (excess.high <= 0.0 or excess.low > 0.0) }

// How much each axis of a piece does to keep a set in doubt. An axis gets its own share of each
// undecided excess's width, and a share of the errors by the `bends` that it has added.
pub fn blame(field: Field, condition: Condition, set: Zonotope, bends: [F64]) -> List<F64> {
  var estimates = instant.estimates(field, condition, set)

  // A doubt about the times between two sets may leave nothing undecided at either.
  if estimates.any(estimate => is_undecided(estimate.bounds())) {
    estimates.retain(estimate => is_undecided(estimate.bounds()))
  }

  // A slope of 0 is widened too, and is then multiplied by an axis's own numbers, in whatever
  // units.
  least_width = interval.negligible * (1.0 + set.hull().sum(side => side.radius()))
  all_bends = bends.sum() + interval.negligible
  List.filled_by(bends.size, axis => estimates.sum(estimate => {
    from_errors = estimate.error.magnitude() * (bends[axis] / all_bends)
    width = estimate.linear[axis].magnitude() + from_errors
    share = width / estimate.bounds().radius()
    if width > least_width and share.is_finite() { share } else { 0.0 }
  }))
}
