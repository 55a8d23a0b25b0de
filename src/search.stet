// Looks for a certificate: follows each piece, and halves those that may break a condition or miss
// the target. The widest pieces go first, which is the order that the ledger expects.
import ./certificate { Conclusion, Header, Piece, Record }
import ./follow { Attempt, Tolerance }
import ./ledger { Verdict }
import ./lookout { Doubt }
import ./obstacle { Diagnosis, Obstacle }
import ./problem { Problem }
import ./region { Region }
import ./splitting
import ./step { Order }
import ./suspect { Picker }

type Outcome = proved | disproved | undecided(Obstacle)

type Search {
  problem: Problem,
  order: Order,
  budget: Size,
  tolerance: Tolerance,
  waiting: Deque<Region> = Deque(),
  picker: Picker = Picker.new(),
  diagnosis: Diagnosis = Diagnosis.new(),
  // whether a point has touched a condition's edge, which rules out a proof
  has_touch: Bool = false,
  is_partial: Bool = false,  // With some conditions left out, its pieces prove nothing.
}

fn Search.new(problem: Problem, order: Order, budget: Size) -> Search {
  Search { problem, order, budget, tolerance: Tolerance.for_target(problem.target) }
}

// Passes the certificate's records to `emit`, and tries no more than `budget` steps.
pub fn search<E>(
  problem: Problem,
  order: Order,
  budget: Size,
  emit: fn(Record) fails E,
) -> Obstacle? {
  // A problem with no conditions needs nothing from format 3, so older checkers can read its proof.
  format = if problem.conditions.is_empty() { 2 } else { 3 }
  emit(:header(Header { format, variables: problem.variables, order }))
  var state = Search.new(problem, order, budget)
  outcome = state.run(emit)
  verdict: Verdict = match outcome {
    :proved => :proved
    :disproved => :disproved
    :undecided(_) => :undecided
  }

  emit(:verdict(Conclusion { verdict }))
  if outcome is :undecided(obstacle) { obstacle } else { none }
}

fn Search.run<E>(edit self, emit: fn(Record) fails E) -> Outcome {
  @waiting.push_back(@problem.start)
  while @waiting.pop_front() is some(piece) {
    axes = splitting.probe_axes(@problem, @order, piece, edit @budget)
    tolerance: read Tolerance? = if axes.is_empty() { none } else { @tolerance }
    attempt = follow.follow(@problem, @order, piece, tolerance, edit @budget)
    if attempt.ending == :out_of_budget { return @undecided(attempt) }
    if attempt.shows_claim(@problem) {
      if @is_partial { continue }
      emit(:piece(Piece.of(piece, attempt.tube)))
      for step in attempt.tube.steps { emit(:step(step)) }
      continue
    }

    @diagnosis.note_failed_piece(@problem, attempt)
    for point in @picker.points_in(@problem, piece, axes, attempt) {
      if @try_point(point, emit) is some(outcome) { return outcome }
    }

    split = splitting.choose(@problem, piece, axes, attempt) else return @undecided(attempt)
    (lower, upper) = region.cut(piece, split.axis, split.at) else panic("that side has some width")
    if not @is_partial { emit(:split(split)) }
    @waiting.push_back(lower)
    @waiting.push_back(upper)
  }

  :proved
}

// Returns an outcome if this point ends the search. No piece can go where a point in it can't.
fn Search.try_point<E>(edit self, point: Region, emit: fn(Record) fails E) -> Outcome? {
  attempt = follow.follow(@problem, @order, point, none, edit @budget)
  if attempt.ending == :stalled and not @problem.conditions.is_empty() {
    // Another point may still break a condition before it blows up.
    @diagnosis.note_stalled_point(attempt)
    return none
  }

  if attempt.ending == :broken {
    emit(:breach(Piece.of(point, attempt.tube)))
  } else {
    end = attempt.end_box() else return @undecided(attempt)
    @tolerance.allow_for(attempt)
    if not region.is_outside(end, @problem.target) { return @search_past(attempt.doubts, emit) }
    emit(:counterexample(Piece.of(point, attempt.tube)))
  }

  for step in attempt.tube.steps { emit(:step(step)) }
  :disproved
}

// No split settles a doubt that a single point has, so the pieces along that edge could take the
// whole budget. The first time, half of what's left goes to a search without those conditions.
fn Search.search_past<E>(edit self, touches: [Doubt], emit: fn(Record) fails E) -> Outcome? {
  if touches.is_empty() or @has_touch { return none }
  @has_touch = true
  lines = touches.map(touch => @problem.conditions[touch.condition].line)
  conditions = @problem.conditions.filter(condition => not lines.has(condition.line))
  if conditions.is_empty() and not @problem.has_target() { return none }

  share = @budget / 2
  var partial = Search.new(Problem { ..@problem, conditions }, @order, share)
  partial.is_partial = true
  outcome = partial.run(emit)
  @budget -= share - partial.budget
  if outcome is :disproved { outcome } else { none }
}

// The outcome of a search that can go no further than this attempt.
fn Search.undecided(self, attempt: Attempt) -> Outcome {
  :undecided(@diagnosis.obstacle_after(@problem, attempt))
}
