// Chooses each step's length, enclosure and end set. These are all guesses, which `step.flaw`
// judges, so a mistake here can lose a proof but can't make a false one.
import big { Integer }
import ./field { Field }
import ./interval { Interval, negligible }
import ./matrix { Floats }
import ./rational { Rational }
import ./step { Expansion, Image, Order, Step }
import ./taylor
import ./zonotope { Zonotope }

// A step's remainder may add this much of the set's own width. Smaller pieces so get more accuracy.
const remainder_share = 1e-8

// A step keeps to about this share of the series' radius of convergence. At a high order, a longer
// one would still have a small remainder, but its Jacobian would be far too wide.
const convergence_share: F64 = 0.2

// No budget would reach the end with steps that are this share of the time that's left.
const least_progress = 1e-60

// A larger weight would make the least widening count in the frame's inverse.
const max_weight = 1.0 / negligible

pub data Proposal {
  step: Step,
  ranges: List<Interval>,      // what each variable has covered, with this step
  next_length: F64,            // the length to try first for the step after it
  is_limited_by_bounds: Bool,  // whether the set's own bounds rule out a much longer step
  bends: List<F64>,            // how much error each axis of the piece added
}

// Returns a step toward `until`, or none if even the shortest has no enclosure. `ranges` has what
// each variable has covered since time 0, which is the measure of its errors.
pub fn propose(
  field: Field,
  order: Order,
  set: Zonotope,
  from: Rational,
  until: Rational,
  first_length: F64,
  ranges: [Interval],
) -> Proposal? {
  remaining = Interval.of(until.minus(from)).high
  var length = min(first_length, remaining)
  while length > remaining * least_progress {
    to = time_after(from, length, until)
    duration = Interval.of(to.minus(from))
    expansion = Expansion.new(field, order, set, duration)
    enclosure = expansion.over_hull.at(taylor.whole_step).map(padded)
    enclosed = expansion.enclose(field, enclosure) else {
      length /= 2.0
      continue
    }

    allowed = duration.high * accurate_stretch(order, set, enclosed.remainder)
    if allowed < length {
      length = max(0.9 * allowed, length / 2.0)
      continue
    }

    image = expansion.image(field, enclosed)
    new_ranges = interval.joined(ranges, enclosure)
    weights = weights_for(new_ranges)
    end = try zonotope_around(image, weights)
    (accurate, grown) = (0.9 * allowed, 1.5 * length)
    return Proposal {
      step: Step { from, to, enclosure, end, weights },
      ranges: new_ranges,
      next_length: min(accurate, grown),
      is_limited_by_bounds: length < min(first_length, remaining) or accurate < grown,
      bends: bends_of(image, end.hull()),
    }
  }

  none
}

// Lengths have two significant digits, so that the times are short decimals.
fn time_after(from: Rational, length: F64, until: Rational) -> Rational {
  if length >= Interval.of(until.minus(from)).low { return until }
  exponent = (length.log10().floor().to_int() else panic("a length is positive and finite")) - 1
  digits =
    Integer.from_float((length / F64(10).powi(exponent)).floor()) else panic("it's about 10 to 99")
  to = from.plus(Rational.scientific(digits, 10, exponent))
  if to.is_below(until) { to } else { until }
}

// Leaves room for the remainder and for rounding.
fn padded(side: Interval) -> Interval {
  side.plus(Interval.within(side.radius() / 32.0 + side.magnitude() * 1e-14 + negligible))
}

// How many times as long the step could be, with a remainder that's small enough in every variable.
fn accurate_stretch(order: Order, set: Zonotope, remainder: taylor.Series) -> F64 {
  // A low order would take far too many steps to reach the accuracy of a float.
  accuracy = max(1e-16, F64(0.1).powi(order))

  // The enclosure won't do for a variable's size. Beside one that stays at 0, it can be as small as
  // the widening in the remainder, which no shorter step removes. These take in that one's padding.
  sizes = remainder.at(taylor.whole_step)
  var stretch = F64.infinity()
  for axis, side in set.hull() {
    size = sizes[axis].magnitude()
    wanted = accuracy * size + remainder_share * side.radius()
    tolerance = min(wanted, convergence_share.powi(order + 1) * size) + negligible
    coefficient = remainder.coefficient(axis, order + 1).magnitude()
    stretch = min(stretch, (tolerance / coefficient).pow(1.0 / F64(order + 1)))
  }

  stretch
}

// An error counts as its share of its variable's width, so that the units don't matter.
fn bends_of(image: Image, hull: [Interval]) -> List<F64> {
  var bends = List.filled(hull.size, 0.0)
  for variable, row in image.linear {
    width = hull[variable].radius() + negligible
    for axis, entry in row { bends[axis] += entry.radius() / width }
  }

  bends
}

// These make every range as wide as the widest, so the frame is the same in any units. The set's
// own widths would do that too, but they change so fast that each new frame would add errors.
fn weights_for(ranges: [Interval]) -> List<F64> {
  widest = ranges.map(range => range.radius()).max() else panic("there's a variable")
  ranges.map(range => min(widest / range.radius(), max_weight))
}

// Returns none if the numbers have overflowed.
fn zonotope_around(image: Image, weights: List<F64>) -> Zonotope? {
  center = image.center.map(side => side.middle())
  linear = middles(image.linear)
  directions = scaled_rows(middles(image.frame), weights)
  orthogonal = frame_along(directions, errors_to_follow(image))
  frame = scaled_rows(orthogonal, weights.map(weight => 1.0 / weight))
  set = Zonotope {
    center,
    linear,
    frame,
    errors: try image.errors_around(center, linear, frame, weights),
  }

  if set.hull().all(side => side.is_bounded()) { set } else { none }
}

// The errors along each column of the old frame. A piece's first set has none, and its columns are
// the axes, so the errors that the step adds to each variable stand in. A tie would be settled by
// the order of the equations, and later frames would keep to that choice.
fn errors_to_follow(image: Image) -> List<F64> {
  carried = image.error_box.map(side => side.high)
  if carried.any(error => error > 0.0) { return carried }
  List.filled_by(carried.size, axis => {
    image.center[axis].radius() + image.linear[axis].sum(entry => entry.radius())
  })
}

fn middles(rows: matrix.Matrix) -> Floats { rows.map(row => row.map(entry => entry.middle())) }

fn scaled_rows(rows: Floats, factors: [F64]) -> Floats {
  List.filled_by(rows.size, i => rows[i].map(entry => entry * factors[i]))
}

// Returns the Q of a QR decomposition by Givens rotations. The columns are taken longest first,
// so that the frame follows the direction in which the errors are largest.
fn frame_along(directions: Floats, errors: [F64]) -> Floats {
  size = errors.size
  var columns = List.filled_by(size, j => j)
  columns.sort_by(j => -errors[j] * directions.sum(row => row[j].abs()))

  var upper = directions.map(row => columns.map(j => row[j])), turned = matrix.identity(size)
  for j in 0..size {
    for i in j + 1..size {
      norm = upper[j][j].hypot(upper[i][j])
      if norm < negligible { continue }
      (cosine, sine) = (upper[j][j] / norm, upper[i][j] / norm)
      rotate_rows(edit upper, j, i, cosine, sine)
      rotate_rows(edit turned, j, i, cosine, sine)
    }
  }

  List.filled_by(size, i => turned.map(row => row[i]))
}

fn rotate_rows(edit rows: Floats, first: Size, second: Size, cosine: F64, sine: F64) {
  for k in 0..rows.size {
    (a, b) = (rows[first][k], rows[second][k])
    rows[first][k] = cosine * a + sine * b
    rows[second][k] = cosine * b - sine * a
  }
}
