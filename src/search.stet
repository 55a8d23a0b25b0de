// Looks for a certificate: follows each piece, and halves those that don't end inside the target.
// The widest pieces go first, which is the order that the ledger expects.
import ./certificate { Conclusion, Header, Piece, Record, Split }
import ./follow { Attempt }
import ./interval
import ./ledger { Verdict }
import ./problem { Problem }
import ./rational { Rational }
import ./region { Region }
import ./step { Order }

// Why a search ended undecided.
pub type Obstacle =
  | out_of_budget
  | stalled(Rational)  // A piece that's too small to split couldn't be followed past this time.
  | too_close          // Such a piece ended neither inside the target nor outside it.

// A side that's this share of its starting size, or of its own numbers, is as fine as floats go.
const finest_share = 1e-14

// Passes the certificate's records to `emit`, and tries no more than `budget` steps.
pub fn search<E>(
  problem: Problem,
  order: Order,
  budget: Size,
  emit: fn(Record) fails E,
) -> Obstacle? {
  emit(:header(Header { format: certificate.format_version, variables: problem.variables, order }))
  obstacle = work_through_pieces(problem, order, budget, emit)
  verdict: Verdict = if obstacle is none { :proved } else { :undecided }
  emit(:verdict(Conclusion { verdict }))
  obstacle
}

fn work_through_pieces<E>(
  problem: Problem,
  order: Order,
  take budget: Size,
  emit: fn(Record) fails E,
) -> Obstacle? {
  var waiting = Deque<Region>()
  waiting.push_back(problem.start)
  while waiting.pop_front() is some(piece) {
    axes = splittable_axes(piece, problem.start)
    tolerable_error = if axes.is_empty() { F64.infinity() } else { target_radius(problem) }
    attempt = follow.follow(problem, order, piece, tolerable_error, edit budget)
    if attempt.ending == :out_of_budget { return :out_of_budget }
    if attempt.ending == :arrived
        and region.is_inside(attempt.tube.last_set().hull(), problem.target) {
      emit(:piece(Piece.of(piece, attempt.tube)))
      for step in attempt.tube.steps { emit(:step(step)) }
      continue
    }

    axis = axis_to_split(axes, piece, attempt) else return obstacle_of(attempt)
    at = piece[axis].low.midpoint(piece[axis].high)
    (lower, upper) = region.cut(piece, axis, at) else panic("a splittable side has some width")
    emit(:split(Split { axis, at }))
    waiting.push_back(lower)
    waiting.push_back(upper)
  }

  none
}

// That of its narrowest side.
fn target_radius(problem: Problem) -> F64 {
  problem.target.filter_map(side => side?.bounds().radius()).min() else panic("there's a target")
}

fn splittable_axes(piece: Region, start: Region) -> List<Size> {
  var axes = List<Size>()
  for axis, side in piece {
    bounds = side.bounds()
    scale = max(bounds.magnitude(), start[axis].bounds().radius())
    if bounds.radius() > finest_share * scale + interval.negligible { axes.push(axis) }
  }

  axes
}

// Takes the axis that added the most error. If no step was taken, that's the widest.
fn axis_to_split(axes: [Size], piece: Region, attempt: Attempt) -> Size? {
  axes.max_by(axis => (attempt.bends[axis], piece[axis].bounds().radius()))
}

fn obstacle_of(attempt: Attempt) -> Obstacle {
  if attempt.ending == :arrived { :too_close } else { :stalled(attempt.tube.last_time()) }
}
