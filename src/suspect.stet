// Picks single starting points that may break the claim. Following one costs little, where
// splitting its piece until a part is wholly outside the target could take the whole budget.
import ./condition { Condition }
import ./field { Field }
import ./follow { Attempt }
import ./instant
import ./matrix
import ./problem { Problem }
import ./rational { Rational }
import ./region { Region, Side }
import ./zonotope { Zonotope }

// A look into one doubt costs about as much as a step, and a piece may have one for every step.
const most_doubts = 8

// A point is placed to within this share of its piece.
const finest_move = 1e-9

// At each length of move, a point goes through its axes no more than this many times.
const most_passes = 4

// Counts the failed pieces that it has been asked about, so that it can vary its picks.
pub type Picker {
  piece_count: Size = 0,
  unfinished_count: Size = 0,  // how many of them didn't get as far as the problem's time
}

pub fn Picker.new() -> Picker { Picker {} }

// The points to try in a piece whose attempt failed. `axes` are those that it may be split along.
pub fn Picker.points_in(
  edit self,
  problem: Problem,
  piece: Region,
  axes: [Size],
  attempt: Attempt,
) -> List<Region> {
  if attempt.ending == :broken { return [middle(piece)] }

  var points = List<Region>()
  @piece_count += 1
  if near_breach(problem, piece, axes, attempt, @piece_count) is some(found)
      and (found.is_likely or attempt.has_reliable_doubts()) {
    points.push(found.point)
  }

  if attempt.ending == :arrived {
    if stray_corner(piece, attempt.tube.last_set(), problem.target) is some(stray) {
      points.push(stray)
    }

    return points
  }

  // Most unfinished pieces are just too wide, so only the 1st, 2nd, 4th, 8th and so on are looked
  // into.
  @unfinished_count += 1
  if (@unfinished_count & (@unfinished_count - 1)) == 0 { points.push(middle(piece)) }
  points
}

// `is_likely` if the piece's own bounds say that the point breaks a condition.
data Suspect { point: Region, is_likely: Bool }

// The point that comes nearest to breaking a condition where the attempt left one in doubt. It only
// moves along `axes`. Each turn looks into other doubts, so one that leads nowhere can't hide the
// rest.
fn near_breach(
  problem: Problem,
  piece: Region,
  axes: [Size],
  attempt: Attempt,
  turn: Size,
) -> Suspect? {
  var nearest: List<F64>? = none
  count = attempt.doubts.size
  looks = min(count, most_doubts)
  for look in 0..looks {
    doubt = attempt.doubts[(turn + look * count / looks) % count]
    set = attempt.tube.set_after(doubt.step_count)
    (place, is_likely) = approach(problem.field, problem.conditions[doubt.condition], set, axes)
    if is_likely { return Suspect { point: point_in(piece, place), is_likely } }
    if look == 0 { nearest = place }
  }

  Suspect { point: point_in(piece, try nearest), is_likely: false }
}

// Moves through the set's linear part toward a breach, by ever shorter moves from its center.
// Returns the place that's reached, from -1 to 1 in each axis, and whether the condition is broken
// there.
fn approach(field: Field, condition: Condition, set: Zonotope, axes: [Size]) -> (List<F64>, Bool) {
  scales = instant.estimates(field, condition, set).map(excess => excess.bounds().radius())
  var place = List.filled(set.center.size, 0.0), move = 1.0
  while move > finest_move {
    var best = nearness(condition, position(set, place), scales, move)
    for _ in 0..most_passes {
      before = best
      for axis in axes {
        for moved in [place[axis] - move, place[axis] + move] {
          if moved.abs() > 1.0 { continue }
          last = replace(edit place[axis], moved)
          found = nearness(condition, position(set, place), scales, move)
          if found > best { best = found } else { place[axis] = last }
        }
      }

      if not (best > before) { break }
    }

    if condition.is_broken_in(part_around(set, place, axes).hull()) { return (place, true) }
    move /= 2.0
  }

  (place, false)
}

// This grows toward a breach. Each excess counts in its own scale, so that units don't matter.
// Their maximum is smoothed, since moves along the axes would get stuck where two of them are
// equal.
fn nearness(condition: Condition, position: [F64], scales: [F64], smoothing: F64) -> F64 {
  excesses = condition.excesses_over(matrix.points(position))
  shares = List.filled_by(scales.size, test => excesses[test].middle() / scales[test])
  largest = shares.max() else panic("a condition has a test")
  smoothed = largest + smoothing * shares.sum(share => ((share - largest) / smoothing).exp()).ln()
  if condition.kind == :always { smoothed } else { -smoothed }
}

fn position(set: Zonotope, place: [F64]) -> List<F64> {
  var reached = set.center
  for variable, row in set.linear {
    for axis, slope in row { reached[variable] += slope * place[axis] }
  }

  reached
}

// It keeps a little width, since a set reaches just beyond its piece, and so past an edge that's
// touched.
fn part_around(set: Zonotope, place: [F64], axes: [Size]) -> Zonotope {
  var part = Zonotope { ..set, center: position(set, place) }
  for edit row in part.linear {
    for axis in axes { row[axis] *= finest_move }
  }

  part
}

fn point_in(piece: Region, place: [F64]) -> Region {
  List.filled_by(piece.size, axis => {
    side = piece[axis]
    share = Rational.from_float((place[axis] + 1.0) / 2.0) else panic("it's from 0 to 1")
    Side.point(side.low.plus(side.high.minus(side.low).times(share)))
  })
}

// The corner of the piece that the linear part of its end set takes out of the target, if any.
fn stray_corner(piece: Region, end: Zonotope, target: [Side?]) -> Region? {
  for axis, side in target {
    wanted = side?.bounds() else continue
    slopes = end.linear[axis]
    reach = slopes.sum(slope => slope.abs())
    if end.center[axis] + reach > wanted.high { return corner(piece, slopes, 1.0) }
    if end.center[axis] - reach < wanted.low { return corner(piece, slopes, -1.0) }
  }

  none
}

fn middle(piece: Region) -> Region { piece.map(side => Side.point(side.low.midpoint(side.high))) }

fn corner(piece: Region, slopes: [F64], direction: F64) -> Region {
  List.filled_by(piece.size, axis => {
    Side.point(if slopes[axis] * direction > 0.0 { piece[axis].high } else { piece[axis].low })
  })
}
