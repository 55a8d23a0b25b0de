import random
import ./fractions { Vector }
import ./helpers { exact, field_in_xyz, holds, problem_of }
import ./random_sets { linear_part, random_corner, random_set, random_size }

// The first tests are about x' = x², whose solution x0 / (1 - x0 t) blows up at time 1 / x0.
fn flaw_from(start: Zonotope, step: Step, order: Order = 12) -> Flaw? {
  flaw(
    problem_of("x' = x^2; start x in [0, 0]; target x in [0, 0]; time 1").field,
    order,
    start,
    step,
  )
}

fn near_one() -> Zonotope { Zonotope.of_box([1.0], [0.01]) }

// At time 0.1, the solutions from 0.99 to 1.01 are from 1.09878 to 1.12347.
fn good_step() -> Step {
  Step {
    from: exact("0"),
    to: exact("0.1"),
    enclosure: [Interval { low: 0.98, high: 1.13 }],
    end: Zonotope { center: [1.1111], linear: [[0.01234]], frame: [[1.0]], errors: [0.0001] },
  }
}

fn with_end(end: Zonotope) -> Step { Step { ..good_step(), end } }

expect flaw_from(near_one(), good_step()) is none
expect flaw_from(near_one(), Step { ..good_step(), from: exact("7"), to: exact("7.1") }) is none
expect flaw_from(near_one(), Step { ..good_step(), to: exact(each("0", "-0.1")) }) == :not_forward
expect flaw_from(near_one(), Step { ..good_step(), enclosure: [] }) == :wrong_size
expect flaw_from(near_one(), with_end(Zonotope { ..good_step().end, linear: [[]] })) == :wrong_size

test "an enclosure that misses the first or last moment, or isn't bounded, is refused" {
  (low, high) =
    each((0.991, 1.13), (0.98, 1.123), (1.13, 0.98), (F64.nan(), 1.13), (0.0, F64.infinity()))
  expect flaw_from(near_one(), Step { ..good_step(), enclosure: [Interval { low, high }] })
    == :not_enclosed
}

test "no enclosure lets a step pass over a blow-up" (high: F64, order: Order) {
  step = Step { ..good_step(), to: exact("1.5"), enclosure: [Interval { low: 0.5, high }] }
  expect flaw_from(near_one(), step, order) == :not_enclosed
}

test "an end set that misses a solution is refused" {
  good = good_step().end
  end = each(
    Zonotope { ..good, center: [1.1112] },
    Zonotope { ..good, center: [F64.nan()] },
    Zonotope { ..good, linear: [[0.0122]] },
    Zonotope { ..good, errors: [0.00001] },
    Zonotope { ..good, errors: [-1.0] },
    Zonotope { ..good, errors: [F64.nan()] },
  )

  expect flaw_from(near_one(), with_end(end)) == :end_too_small
}

test "the errors that a step starts with are carried along" {
  start = Zonotope { ..near_one(), errors: [0.001] }
  expect flaw_from(start, with_end(Zonotope { ..good_step().end, errors: [0.0012] }))
    == :end_too_small
  expect flaw_from(start, with_end(Zonotope { ..good_step().end, errors: [0.0014] })) is none
}

// The polynomial of order 4 gives 1.1111 exactly, where the solution is 1.11111….
test "the remainder is counted" {
  start = Zonotope.of_box([1.0], [0.0])
  end = Zonotope { center: [1.1111], linear: [[0.0]], frame: [[1.0]], errors: [0.000011] }
  expect flaw_from(start, with_end(end), 4) == :end_too_small
  expect flaw_from(start, with_end(Zonotope { ..end, errors: [0.00003] }), 4) is none
}

expect flaw_from(near_one(), with_end(Zonotope { ..good_step().end, frame: [[each(0.0, 9.0)]] }))
  == :skewed_frame

// In a time of 1, these equations take (x, y, z) to (x + y + z/2, y + z, z).
fn shear_flaw(step: Step) -> Flaw? {
  start = Zonotope {
    center: [1.0, 2.0, 3.0],
    linear: [[0.125, 0.25, 0.0], [0.0, 0.125, -0.25], [0.5, 0.0, 0.125]],
    frame: [[0.0, 1.0, 0.0], [0.0, 0.0, 1.0], [1.0, 0.0, 0.0]],
    errors: [0.001, 0.002, 0.004],
  }

  flaw(field_in_xyz("x' = y; y' = z; z' = 0"), 4, start, step)
}

// This was worked out by hand. Each bound has 1e-12 to spare.
fn shear_step() -> Step {
  Step {
    from: exact("0"),
    to: exact("1"),
    enclosure: [(0.623, 5.569), (1.621, 6.005), (2.374, 3.626)].map(((low, high)) => {
      Interval { low: low - 1e-12, high: high + 1e-12 }
    }),
    end: Zonotope {
      center: [4.5, 5.0, 3.0],
      linear: [[0.375, 0.375, -0.1875], [0.5, 0.125, -0.125], [0.5, 0.0, 0.125]],
      frame: [[0.0, 0.0, -1.0], [1.0, 0.0, 0.0], [0.0, 1.0, 0.0]],
      errors: [0.005, 0.001, 0.0065].map(error => error + 1e-12),
    },
  }
}

expect shear_flaw(shear_step()) is none

test "an enclosure that's wrong in any one variable is refused" {
  var step = shear_step()
  edit side = step.enclosure[each(0..3)]
  side = each(
    Interval { ..side, low: side.low + 2e-12 },
    Interval { ..side, high: side.high - 2e-12 },
    Interval { ..side, low: -F64.infinity() },
    Interval { ..side, high: F64.infinity() },
    Interval { ..side, low: F64.nan() },
    Interval { ..side, high: F64.nan() },
  )

  expect shear_flaw(step) == :not_enclosed
}

test "errors that are too small in any one direction are refused" {
  var step = shear_step()
  edit error = step.end.errors[each(0..3)]
  error = each(error - 2e-12, -error, F64.nan())
  expect shear_flaw(step) == :end_too_small
}

test "a center that's wrong in any one variable is refused" {
  var step = shear_step()
  step.end.center[each(0..3)] += each(2e-12, -2e-12, F64.nan())
  expect shear_flaw(step) == :end_too_small
}

test "a linear part that's wrong in any one entry is refused" {
  var step = shear_step()
  step.end.linear[each(0..3)][each(0..3)] += each(2e-12, -2e-12, F64.nan())
  expect shear_flaw(step) == :end_too_small
}

test "a frame that's wrong in any one entry is refused" {
  (change, expected) = each(
    (1e-8, Flaw.end_too_small),
    (-1e-8, Flaw.end_too_small),
    (0.6, Flaw.skewed_frame),
    (F64.nan(), Flaw.skewed_frame),
  )

  var step = shear_step()
  step.end.frame[each(0..3)][each(0..3)] += change
  expect shear_flaw(step) == expected
}

test "a transposed matrix is refused" {
  var step = shear_step()
  edit rows = if each(true, false) { step.end.linear } else { step.end.frame }
  rows = List.filled_by(3, j => rows.map(row => row[j]))
  expect shear_flaw(step) == :end_too_small
}

// The same set, in a frame that's only orthogonal with its weights.
fn weighted_shear_step() -> Step {
  var step = shear_step()
  step.end.frame = [[0.0, 0.0, -0.25], [1.0, 0.0, 0.0], [0.0, 4.0, 0.0]]
  step.end.errors[1] /= 4.0
  step.end.errors[2] *= 4.0
  Step { ..step, weights: [4.0, 1.0, 0.25] }
}

expect shear_flaw(weighted_shear_step()) is none
expect shear_flaw(Step { ..weighted_shear_step(), weights: none }) == :skewed_frame

test "a weight that's wrong in any one variable is refused" {
  (factor, expected) = each(
    (1.0 + 1e-8, Flaw.end_too_small),
    (1.0 - 1e-8, Flaw.end_too_small),
    (1e300, Flaw.skewed_frame),
    (1e-320, Flaw.skewed_frame),
    (0.0, Flaw.bad_weights),
    (-1.0, Flaw.bad_weights),
    (F64.infinity(), Flaw.bad_weights),
    (F64.nan(), Flaw.bad_weights),
  )

  var step = weighted_shear_step()
  if edit step.weights is some(weights) { weights[each(0..3)] *= factor }
  expect shear_flaw(step) == expected
}

test "with weights too, errors that are too small in any one direction are refused" {
  var step = weighted_shear_step()
  step.end.errors[each(0..3)] *= 1.0 - 1e-8
  expect shear_flaw(step) == :end_too_small
}

fn resize<T: Copy>(edit items: List<T>, size: Size) {
  items = List.filled_by(size, i => copy items[i % items.size])
}

test "a step with any one list too short or too long is refused" {
  var step = shear_step()
  size = each(2, 4)
  match each(0..7) {
    0 => resize(edit step.enclosure, size)
    1 => resize(edit step.end.center, size)
    2 => resize(edit step.end.errors, size)
    3 => resize(edit step.end.linear, size)
    4 => resize(edit step.end.frame, size)
    5 => resize(edit step.end.linear[each(0..3)], size)
    else => resize(edit step.end.frame[each(0..3)], size)
  }

  expect shear_flaw(step) == :wrong_size
}

// One variable is t and another is t⁵, all of which is left to the remainder at order 4.
test "the remainder is counted in any one variable, for the enclosure and for the end set" {
  (equations, axis, center) = each(
    ("x' = 5*y^4; y' = 1; z' = 0", 0, [0.0, 1.0, 0.0]),
    ("x' = 0; y' = 5*z^4; z' = 1", 1, [0.0, 0.0, 1.0]),
    ("x' = 1; y' = 0; z' = 5*x^4", 2, [1.0, 0.0, 0.0]),
  )

  field = field_in_xyz(equations)
  origin = Zonotope.of_box([0.0; 3], [0.0; 3])
  var step = Step {
    from: exact("0"),
    to: exact("1"),
    enclosure: List.filled(3, Interval.within(1.001)),
    end: Zonotope { ..origin, center: copy center[..], errors: [1e-9, 1e-9, 1e-9] },
  }

  expect flaw(field, 4, origin, step) == :end_too_small
  step.end.center[axis] = 1.0
  expect flaw(field, 4, origin, step) is none
  step.enclosure[axis].high = 0.999
  expect flaw(field, 4, origin, step) == :not_enclosed
}

const coupled = "x' = x*y; y' = -y^2; z' = 3*x^2 - 1/3"

// With g = 1 + y t, it's (x g, y / g, z + x² t (1 + g + g²) - t/3).
fn coupled_solution(start: Vector, time: Rational) -> Vector {
  [x, y, z] = start else panic("there are three variables")
  growth = exact("1").plus(y.times(time))
  rate = x.times(x).times(exact("1").plus(growth).plus(growth.times(growth))).minus(exact("1/3"))
  [
    x.times(growth),
    y.times(growth.reciprocal() else panic("it's near 1")),
    z.plus(rate.times(time)),
  ]
}

// The search only writes frames that are orthogonal to 15 digits, and the best center and linear
// part. Someone else's certificate needn't.
test "whatever its shape, an end set that's accepted holds the exact solutions" (seed: u64) {
  var rng = random.new(seed)
  field = field_in_xyz(coupled)
  order = Order(4 + rng.below(12))
  time = exact("{1 + rng.below(7)}/70")
  start = random_set(edit rng)
  expansion = Expansion.new(field, order, start, Interval.of(time))
  enclosure =
    expansion.over_hull.at(taylor.whole_step).map(side => side.plus(Interval.within(1e-3)))
  image =
    expansion.image(field, expansion.enclose(field, enclosure) else panic("the step is short"))
  (center_miss, linear_miss) = (random_size(edit rng), random_size(edit rng))
  center = image.center.map(side => side.middle() + center_miss * rng.float())
  linear = image.linear.map(row => row.map(entry => entry.middle() + linear_miss * rng.float()))
  weights: List<F64>? =
    each(none, some(fractions.random_weights(edit rng, 3, [1, 25][rng.below(2)])))
  turn = fractions.random_frame(edit rng, 3, random_size(edit rng))
  frame = fractions.unweighted(turn, weights else [1.0, 1.0, 1.0])
  errors =
    image.errors_around(center, linear, frame, weights) else panic("the frame is near enough")
  end = Zonotope { center, linear, frame, errors }
  expect flaw(field, order, start, Step { from: exact("0"), to: time, enclosure, end, weights })
    is none

  inverse = fractions.inverse(fractions.of_rows(frame))
  for _ in 0..6 {
    (point, u) = random_corner(edit rng, start)
    reached = coupled_solution(point, time)
    for axis, offset in fractions.apply(inverse, fractions.subtract(reached, linear_part(end, u))) {
      expect holds(Interval.within(errors[axis]), offset)
    }
  }
}
