import ./helpers { exact, problem_of }

// These tests are about x' = x², whose solution x0 / (1 - x0 t) blows up at time 1 / x0.
fn flaw_from(start: Zonotope, step: Step, order: Order = 12) -> Flaw? {
  flaw(
    problem_of("x' = x^2; start x in [0, 0]; target x in [0, 0]; time 1").field,
    order,
    start,
    step,
  )
}

fn near_one() -> Zonotope { Zonotope.of_box([1.0], [0.01]) }

// At time 0.1, the solutions from 0.99 to 1.01 are from 1.09878 to 1.12347.
fn good_step() -> Step {
  Step {
    from: exact("0"),
    to: exact("0.1"),
    enclosure: [Interval { low: 0.98, high: 1.13 }],
    end: Zonotope { center: [1.1111], linear: [[0.01234]], frame: [[1.0]], errors: [0.0001] },
  }
}

fn with_end(end: Zonotope) -> Step { Step { ..good_step(), end } }

expect flaw_from(near_one(), good_step()) is none
expect flaw_from(near_one(), Step { ..good_step(), from: exact("7"), to: exact("7.1") }) is none
expect flaw_from(near_one(), Step { ..good_step(), to: exact(each("0", "-0.1")) }) == :not_forward
expect flaw_from(near_one(), Step { ..good_step(), enclosure: [] }) == :wrong_size
expect flaw_from(near_one(), with_end(Zonotope { ..good_step().end, linear: [[]] })) == :wrong_size

test "an enclosure that misses the first or last moment, or isn't bounded, is refused" {
  (low, high) =
    each((0.991, 1.13), (0.98, 1.123), (1.13, 0.98), (F64.nan(), 1.13), (0.0, F64.infinity()))
  expect flaw_from(near_one(), Step { ..good_step(), enclosure: [Interval { low, high }] })
    == :not_enclosed
}

test "no enclosure lets a step pass over a blow-up" (high: F64, order: Order) {
  step = Step { ..good_step(), to: exact("1.5"), enclosure: [Interval { low: 0.5, high }] }
  expect flaw_from(near_one(), step, order) == :not_enclosed
}

test "an end set that misses a solution is refused" {
  good = good_step().end
  end = each(
    Zonotope { ..good, center: [1.1112] },
    Zonotope { ..good, center: [F64.nan()] },
    Zonotope { ..good, linear: [[0.0122]] },
    Zonotope { ..good, errors: [0.00001] },
    Zonotope { ..good, errors: [-1.0] },
    Zonotope { ..good, errors: [F64.nan()] },
  )

  expect flaw_from(near_one(), with_end(end)) == :end_too_small
}

test "the errors that a step starts with are carried along" {
  start = Zonotope { ..near_one(), errors: [0.001] }
  expect flaw_from(start, with_end(Zonotope { ..good_step().end, errors: [0.0012] }))
    == :end_too_small
  expect flaw_from(start, with_end(Zonotope { ..good_step().end, errors: [0.0014] })) is none
}

// The polynomial of order 4 gives 1.1111 exactly, where the solution is 1.11111….
test "the remainder is counted" {
  start = Zonotope.of_box([1.0], [0.0])
  end = Zonotope { center: [1.1111], linear: [[0.0]], frame: [[1.0]], errors: [0.000011] }
  expect flaw_from(start, with_end(end), 4) == :end_too_small
  expect flaw_from(start, with_end(Zonotope { ..end, errors: [0.00003] }), 4) is none
}

expect flaw_from(near_one(), with_end(Zonotope { ..good_step().end, frame: [[each(0.0, 9.0)]] }))
  == :skewed_frame
