// Looks for a certificate: follows each piece, and halves those that may break a condition or miss
// the target. The widest pieces go first, which is the order that the ledger expects.
//
// Its other rules each have a module. follow.stet says when a piece is given up, suspect.stet which
// of its points to try, splitting.stet where to halve it, and obstacle.stet why a search failed.
import ./certificate { Conclusion, Header, Piece, Record, Split }
import ./follow { Attempt, Tolerance }
import ./lookout { Doubt }
import ./obstacle { Diagnosis, Obstacle }
import ./problem { Problem }
import ./region { Region }
import ./splitting
import ./step { Order }
import ./suspect { Picker }
import ./tube { Tube }

// What came of one piece. The last two end the search.
type Outcome = shown(Tube) | split(Split) | disproved(Disproof) | undecided(Obstacle)

// A starting point that breaks a condition, or else misses the target.
type Disproof { point: Region, tube: Tube, is_breach: Bool }

type Search {
  problem: Problem,
  order: Order,
  budget: Size,
  waiting: Deque<Region>,
  tolerance: Tolerance,
  picker: Picker = Picker.new(),
  diagnosis: Diagnosis = Diagnosis.new(),
  detour: Detour = Detour {},
}

fn Search.new(problem: Problem, order: Order, budget: Size) -> Search {
  var waiting = Deque<Region>()
  waiting.push_back(problem.start)
  Search { problem, order, budget, waiting, tolerance: Tolerance.for_target(problem.target) }
}

// Passes the certificate's records to `emit`, and tries no more than `budget` steps.
pub fn search<E>(
  problem: Problem,
  order: Order,
  budget: Size,
  emit: fn(Record) fails E,
) -> Obstacle? {
  // A problem with no conditions needs nothing from format 3, so older checkers can read its proof.
  format = if problem.conditions.is_empty() { 2 } else { 3 }
  emit(:header(Header { format, variables: problem.variables, order }))

  var state = Search.new(problem, order, budget)
  while state.waiting.pop_front() is some(piece) {
    match state.try_piece(piece) {
      :shown(tube) => emit_tube(:piece(Piece.of(piece, tube)), tube, emit)
      :split(split) => emit(:split(split))
      :disproved(disproof) => {
        emit_tube(disproof.opening(), disproof.tube, emit)
        emit(:verdict(Conclusion { verdict: :disproved }))
        return none
      }
      :undecided(obstacle) => {
        emit(:verdict(Conclusion { verdict: :undecided }))
        return obstacle
      }
    }
  }

  emit(:verdict(Conclusion { verdict: :proved }))
  none
}

fn emit_tube<E>(opening: Record, tube: Tube, emit: fn(Record) fails E) {
  emit(opening)
  for step in tube.steps { emit(:step(step)) }
}

fn Disproof.opening(self) -> Record {
  piece = Piece.of(@point, @tube)
  if @is_breach { :breach(piece) } else { :counterexample(piece) }
}

// Follows the piece. If that doesn't show the claim, it tries some of the piece's points, and then
// leaves its two halves waiting.
fn Search.try_piece(edit self, piece: Region) -> Outcome {
  axes = splitting.probe_axes(@problem, @order, piece, edit @budget)
  tolerance: read Tolerance? = if axes.is_empty() { none } else { @tolerance }
  attempt = follow.follow(@problem, @order, piece, tolerance, edit @budget)
  if attempt.ending == :out_of_budget { return @give_up(attempt) }
  if attempt.shows_claim(@problem) { return :shown(attempt.tube) }

  @diagnosis.note_failed_piece(@problem, attempt)
  for point in @picker.points_in(@problem, piece, axes, attempt) {
    if @try_point(point) is some(outcome) { return outcome }
  }

  split = splitting.choose(@problem, piece, axes, attempt) else return @give_up(attempt)
  (lower, upper) = region.cut(piece, split.axis, split.at) else panic("that side has some width")
  @waiting.push_back(lower)
  @waiting.push_back(upper)
  :split(split)
}

// Returns an outcome if this point ends the search. No piece can go where a point in it can't.
fn Search.try_point(edit self, point: Region) -> Outcome? {
  attempt = follow.follow(@problem, @order, point, none, edit @budget)
  if attempt.ending == :broken {
    return :disproved(Disproof { point, tube: attempt.tube, is_breach: true })
  }

  if attempt.ending == :stalled and not @problem.conditions.is_empty() {
    // Another point may still break a condition before it blows up.
    @diagnosis.note_stalled_point(attempt)
    return none
  }

  end = attempt.end_box() else return @give_up(attempt)
  if region.is_outside(end, @problem.target) {
    return :disproved(Disproof { point, tube: attempt.tube, is_breach: false })
  }

  @tolerance.allow_for(attempt)
  :disproved(try @detour.search_past(attempt.doubts, @problem, @order, edit @budget))
}

fn Search.give_up(self, last: Attempt) -> Outcome {
  :undecided(@diagnosis.obstacle_after(@problem, last))
}

// No split settles a doubt that a single point has, so the pieces along the edge that it touches
// could take the whole budget. The first time, half of what's left goes to a search without those
// conditions.
type Detour { is_taken: Bool = false }

fn Detour.search_past(
  edit self,
  touches: [Doubt],
  problem: Problem,
  order: Order,
  edit budget: Size,
) -> Disproof? {
  if touches.is_empty() or @is_taken { return none }
  @is_taken = true
  lines = touches.map(touch => problem.conditions[touch.condition].line)
  conditions = problem.conditions.filter(condition => not lines.has(condition.line))
  if conditions.is_empty() and not problem.has_target() { return none }

  share = budget / 2
  var rest = Search.new(Problem { ..problem, conditions }, order, share)
  found = rest.find_disproof()
  budget -= share - rest.budget
  found
}

// What disproves a part of a claim disproves all of it, but the pieces that show a part are no use.
fn Search.find_disproof(edit self) -> Disproof? {
  while @waiting.pop_front() is some(piece) {
    match @try_piece(piece) {
      :shown(_) | :split(_) => {}
      :disproved(disproof) => return disproof
      :undecided(_) => return none
    }
  }

  none
}
