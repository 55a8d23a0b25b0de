// How finely a piece may be split, and where.
import ./certificate { Split }
import ./follow { Attempt }
import ./interval
import ./problem { Problem }
import ./rational { Rational }
import ./region { Region, Side }
import ./step { Order }

// A side that's this share of its own numbers is as fine as floats go.
const finest_share = 1e-14

// Finds the axes that the piece may be split along, which may take a trial out of `budget`.
//
// Near 0, floats resolve far less than `finest_share` of a starting side. But if a solution touches
// an edge there, all the pieces that are so fine may fail by their rounding alone, and would double
// until the budget was gone. So they're only split if their part that's nearest to 0 passes.
pub fn probe_axes(problem: Problem, order: Order, piece: Region, edit budget: Size) -> List<Size> {
  (axes, coarse_axes) = resolved_axes(piece, problem.start)
  if axes == coarse_axes { return axes }
  trial = follow.follow(problem, order, nearest_to_zero(piece, axes), none, edit budget)
  if trial.shows_claim(problem) { axes } else { coarse_axes }
}

// The axes whose sides floats can still halve, and those of them that are still more than
// `finest_share` of their starting sides.
fn resolved_axes(piece: Region, start: Region) -> (List<Size>, List<Size>) {
  var axes = List<Size>(), coarse_axes = List<Size>()
  for axis, side in piece {
    bounds = side.bounds()
    if not is_resolved(bounds.radius(), bounds.magnitude()) { continue }
    axes.push(axis)
    if is_resolved(bounds.radius(), start[axis].bounds().radius()) { coarse_axes.push(axis) }
  }

  (axes, coarse_axes)
}

fn is_resolved(radius: F64, scale: F64) -> Bool {
  radius > finest_share * scale + interval.negligible
}

// What's left of the piece if these axes are split without end, toward 0.
fn nearest_to_zero(take piece: Region, axes: [Size]) -> Region {
  zero = Rational.from_int(0)
  for axis in axes {
    side = piece[axis]
    at_least_low = if zero.is_below(side.low) { side.low } else { zero }
    nearest = if side.high.is_below(at_least_low) { side.high } else { at_least_low }
    piece[axis] = Side.point(nearest)
  }

  piece
}

// Halves the axis that's most to blame for the doubts, or if none is, for the errors. If no step
// was taken, that's the one that has the largest share of its starting side. Returns none if there
// are no axes.
pub fn choose(problem: Problem, piece: Region, axes: [Size], attempt: Attempt) -> Split? {
  blame = attempt.blame(problem)
  worst = try axes.max_by(axis => {
    share = piece[axis].bounds().radius() / problem.start[axis].bounds().radius()
    (blame[axis], attempt.bends[axis], share)
  })

  Split { axis: worst, at: piece[worst].low.midpoint(piece[worst].high) }
}
