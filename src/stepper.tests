import ./helpers { exact, holds, problem_of }

// Steps to the problem's time, and checks each step. Returns none if the steps stop short.
fn end_of(text: Str, take set: Zonotope, order: Order = 16) -> List<Interval>? {
  problem = problem_of("{text}; target x in [0, 0]")
  var time = exact("0"), length = F64.infinity(), ranges = set.hull()
  while time != problem.time {
    proposal = try propose(problem.field, order, set, time, problem.time, length, ranges)
    expect step.flaw(problem.field, order, set, proposal.step) is none
    (set, time, length) = (proposal.step.end, proposal.step.to, proposal.next_length)
    ranges = proposal.ranges
  }

  set.hull()
}

test "e is enclosed to 13 places" {
  [x] = end_of("x' = x; start x in [1, 1]; time 1", Zonotope.of_box([1.0], [0.0]))
    else panic("it ends")
  expect holds(x, exact("2.718281828459045235360287471")) and x.radius() < 1e-13
}

// The solution is x0 / (1 + x0 t).
test "the exact solutions are enclosed at every order" (order: Order, sevenths: u8) {
  time = exact("{Int(sevenths) + 1}/7")
  ends =
    end_of("x' = -x^2; start x in [0, 0]; time {time}", Zonotope.of_box([1.0], [0.0625]), order)
  [x] = ends else panic("it ends")
  for inverse_start in [exact("16/15"), exact("1"), exact("16/17")] {
    expect holds(x, inverse_start.plus(time).reciprocal() else panic("it's positive"))
  }
}

// Plain boxes would grow 535 times with each turn.
test "a box doesn't grow in a hundred turns of a rotation" {
  text = "x' = y; y' = -x; start x in [0, 0]; start y in [0, 0]; time 628.31853071795864769"
  [x, y] = end_of(text, Zonotope.of_box([1.0, 0.0], [0.125, 0.125])) else panic("it ends")
  expect holds(x, exact("1.1249999")) and holds(y, exact("-0.1249999"))
  expect x.radius() < 0.12501 and y.radius() < 0.12501
}

test "the steps stop short of a blow-up" {
  expect end_of(
    "x' = x^2; start x in [1, 1]; time {each("1", "2", "1e300")}",
    Zonotope.of_box([1.0], [0.0]),
  ) is none
}

test "a very long or very short time needs no more than a step" {
  time = each("1e-400", "1e-100", "1e4")
  expect end_of("x' = 0; start x in [1, 1]; time {time}", Zonotope.of_box([1.0], [0.0])) is not none
}

test "a frame is orthogonal, even from dependent columns" (entries: [i8; 9], errors: [u8; 3]) {
  directions = List.filled_by(3, i => List.filled_by(3, j => F64(entries[3 * i + j])))
  frame = matrix.exact(frame_along(directions, errors.map(error => F64(error))))
  defect = matrix.difference(
    matrix.product(matrix.transposed(frame), frame),
    matrix.exact(matrix.identity(3)),
  )
  expect matrix.spread(defect).all(sum => sum.magnitude() < 1e-13)
}

expect frame_along([[1.0, 3.0], [0.0, 4.0]], [1.0, 1.0]).map(row => row[0]) == [0.6, 0.8]

// Steps that were only limited by their remainder once made this box blow up.
expect end_of("x' = -x^2; start x in [0, 0]; time 229/7", Zonotope.of_box([1.0], [0.0625]), 40)
  is not none

test "the unit of time doesn't matter" {
  unit = each("1e-50", "1e-20", "1e17", "1e50")
  text = "x' = -x / {unit}; start x in [1, 1]; time {unit}"
  [x] = end_of(text, Zonotope.of_box([1.0], [0.0])) else panic("it ends")
  expect holds(x, exact("0.367879441171442321595523770")) and x.radius() < 1e-13
}

test "an image that has overflowed in any one entry gets no end set" {
  unit = matrix.exact(matrix.identity(2))
  origin = matrix.points([0.0, 0.0])
  var image = Image { center: origin, linear: unit, frame: unit, error_box: origin }
  expect zonotope_around(image, [1.0, 1.0]) is not none
  image.linear[each(0, 1)][each(0, 1)].high = F64.infinity()
  expect zonotope_around(image, [1.0, 1.0]) is none
}

// With y in units of 1, this is a rotation, and the box comes back to where it started.
test "a box doesn't grow in ten turns of a rotation, whatever one variable's units are" {
  power = each(-80, -20, -1, 1, 20, 80)
  unit = F64(10).powi(power)
  equations = "x' = y / 1e{power}; y' = -1e{power} * x"
  text = "{equations}; start x in [0, 0]; start y in [0, 0]; time 62.831853071795864769"
  [x, y] = end_of(text, Zonotope.of_box([1.0, 0.0], [1e-9, 1e-9 * unit])) else panic("it ends")
  expect holds(x, exact("1.000000000999")) and holds(y, exact("-0.999e{power - 9}"))
  expect x.radius() < 1.001e-9 and y.radius() < 1.001e-9 * unit
}

test "a variable that stays at 0 doesn't stop one that's near the largest float" {
  text = "x' = x; y' = 0; start x in [1, 1]; start y in [0, 0]; time 690"
  [x, y] = end_of(text, Zonotope.of_box([1.0, 0.0], [0.0, 0.0])) else panic("it ends")
  expect x.radius() < 1e-9 * x.low and holds(y, exact("0"))
}
