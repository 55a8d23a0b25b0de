import ./helpers { exact, holds, problem_of, side, tube_for }

// The solution is x0 / (1 + x0 t).
fn sample() -> Problem {
  problem_of("x' = -x^2; start x in [1, 1.01]; target x in [0, 1]; time 3")
}

fn good_tube() -> Tube { tube_for(sample(), 16, sample().start) }

fn verified(tube: Tube) -> List<Interval> { tube.verify(sample(), 16, sample().start) }

test "a whole tube gives a tight box around the solutions" {
  [x] = verified(good_tube()) else panic("there's one variable")
  expect holds(x, exact("1/4")) and holds(x, exact("101/403")) and x.radius() < 0.00035
}

test "a tube doesn't serve for a larger piece, another time or other equations" {
  tube = good_tube()
  expect tube.verify(sample(), 16, [
    each(side("0.999", "1.01"), side("1", "1.011")),
  ]) fails :misses_piece
  expect tube.verify(
    Problem { ..sample(), time: exact(each("2.9", "3.1")) },
    16,
    sample().start,
  ) fails :wrong_end_time

  other = problem_of("x' = -1.001 * x^2; start x in [1, 1.01]; target x in [0, 1]; time 3")
  expect tube.verify(other, 16, other.start) fails :bad_step(0, :end_too_small)
}

test "no step can be left out or repeated" {
  var tube = good_tube(), repeated = good_tube()
  at = each(0..tube.steps.size)
  repeated.steps.insert(at, tube.steps.remove(at))
  expected = if at == tube.steps.size { Flaw.wrong_end_time } else { Flaw.gap(at) }
  expect flaw_of(tube) == expected
  expect flaw_of(repeated) == Flaw.gap(at + 1)
}

test "a gap or an overlap is found, though it's far too small for a float to show" {
  var tube = good_tube()
  at = each(0..tube.steps.size)
  tube.steps[at].from = tube.steps[at].from.plus(exact(each("1e-40", "-1e-40")))
  expect flaw_of(tube) == Flaw.gap(at)
}

test "every step is verified" {
  var tube = good_tube()
  at = each(0..tube.steps.size)
  tube.steps[at].end.errors[0] *= 0.99
  expect flaw_of(tube) == Flaw.bad_step(at, :end_too_small)
}

expect flaw_of(Tube { ..good_tube(), steps: [] }) == Flaw.wrong_end_time
expect flaw_of(Tube { ..good_tube(), radius: [] }) == Flaw.misses_piece
expect flaw_of(Tube { ..good_tube(), radius: [F64.nan()] }) == Flaw.misses_piece

fn flaw_of(tube: Tube, problem: Problem = sample()) -> Flaw? {
  _ = tube.verify(problem, 16, problem.start) catch Flaw(flaw) { return flaw }
  none
}

// Each variable moves another, and the sides have unlike widths.
fn coupled() -> Problem {
  start = "start x in [1, 1.01]; start y in [1/3, 0.3334]; start z in [-2, -1.999]"
  problem_of("x' = y*z; y' = -x; z' = x - y^2; {start}; target x in [-9, 9]; time 1")
}

fn coupled_tube() -> Tube { tube_for(coupled(), 16, coupled().start) }

expect flaw_of(coupled_tube(), coupled()) is none and coupled_tube().steps.size > 2

test "a first set that misses the piece in any one variable is refused" {
  var tube = coupled_tube()
  axis = each(0..3)
  if each(true, false) {
    tube.center[axis] += each(1e-14, -1e-14, F64.nan())
  } else {
    tube.radius[axis] *= each(1.0 - 1e-9, -1.0, F64.nan())
  }

  expect flaw_of(tube, coupled()) == Flaw.misses_piece
}

test "a first set with a variable too few or too many is refused" {
  var tube = coupled_tube()
  edit numbers = if each(true, false) { tube.center } else { tube.radius }
  if each(true, false) { numbers.truncate(2) } else { numbers.push(1.0) }
  expect flaw_of(tube, coupled()) == Flaw.misses_piece
}

test "each step starts from the whole of the set before it, in every variable" {
  var tube = coupled_tube()
  (at, axis) = (each(0..tube.steps.size), each(0..3))
  if at == 0 { tube.radius[axis] += 1e-9 } else { tube.steps[at - 1].end.errors[axis] += 1e-9 }
  expect flaw_of(tube, coupled()) == Flaw.bad_step(at, :end_too_small)
}
