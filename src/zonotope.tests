import random
import ./fractions
import ./helpers { exact, exact_float, holds, side }

test "the hull reaches the farthest corners, and hardly any further" {
  set = Zonotope {
    center: [10.0, -10.0],
    linear: [[1.0, -2.0], [0.0, 0.5]],
    frame: [[0.0, -1.0], [1.0, 0.0]],
    errors: [0.25, 4.0],
  }

  [x, y] = set.hull() else panic("there are two sides")
  expect holds(x, exact("3")) and holds(x, exact("17")) and x.radius() < 7.000001
  expect holds(y, exact("-10.75")) and holds(y, exact("-9.25")) and y.radius() < 0.750001
  expect set.has_dimension(2) and not set.has_dimension(each(1, 3))
}

test "a radius reaches both ends, from any center" (low: i32, width: u16, center: F64) {
  if not (center.abs() < 1e300) { return }
  covered = side("{low}/7", "{Int(low) + width}/7")
  reach = Interval.within(radius_to_cover(covered, center))
  for end in [covered.low, covered.high] { expect holds(reach, end.minus(exact_float(center))) }
}

test "each side of a hull just holds the exact corners that are farthest along it" (seed: u64) {
  var rng = random.new(seed)
  size = 1 + rng.below(5)
  set = Zonotope {
    center: fractions.random_floats(edit rng, size, 3.0),
    linear: fractions.random_square(edit rng, size, 1.0),
    frame: fractions.random_square(edit rng, size, 1.0),
    errors: List.filled_by(size, _ => rng.float()),
  }

  hull = set.hull()
  for axis, center in fractions.of(set.center) {
    var reach = exact("0")
    for j, error in fractions.of(set.errors) {
      reach = reach.plus(exact_float(set.linear[axis][j].abs()))
      reach = reach.plus(exact_float(set.frame[axis][j].abs()).times(error))
    }

    beyond = reach.plus(exact("1e-13"))
    expect holds(hull[axis], center.plus(reach)) and not holds(hull[axis], center.plus(beyond))
    expect holds(hull[axis], center.minus(reach)) and not holds(hull[axis], center.minus(beyond))
  }
}
