import ./helpers { exact, problem_of }

// Returns the attempt, and how much of the budget is left.
fn attempt(text: Str, take budget: Size = 10_000) -> (Attempt, Size) {
  problem = problem_of(text)
  result = follow(problem, 16, problem.start, Tolerance.for_target(problem.target), edit budget)
  (result, budget)
}

const decay = "x' = -x; start x in [1, 2]; target x in [0, 1]; time 10"

test "each step is paid for" (budget: u8) {
  needed = attempt(decay).0.tube.steps.size
  (result, left) = attempt(decay, budget)
  expect result.ending == if budget >= needed { Ending.arrived } else { Ending.out_of_budget }
  expect result.tube.steps.size == min(needed, budget) and left == max(budget - needed, 0)
}

test "a box that's too wide is given up as loose" {
  (result, _) = attempt("x' = -x^3; start x in [-2, 2]; target x in [-1, 1]; time 10")
  expect result.ending == :loose
}

test "a piece that can't take one step is still paid for" {
  (result, left) = attempt("x' = x^2; start x in [1e200, 1e200]; target x in [0, 1]; time 1", 5)
  expect result.ending == :stalled and left == 4
}

test "an axis that only moves linearly is hardly blamed, however wide it is" {
  text = "x' = -x^2; y' = 1; start x in [1, 1.1]; start y in [0, 1000]; target x in [0, 1]; time 1"
  (result, _) = attempt(text)
  expect result.bends[0] > 1000.0 * result.bends[1]
}

// These excesses are exactly 0, and their bounds are nothing but widening, however short the step.
test "a step isn't shortened for a condition that stays on its edge" {
  test = each("1 <= 1", "x >= 0", "1e40*x*y >= 0", "y^2/1e-60 in [0, 1]")
  text = "x' = 0; y' = 0; start x in [0, 0]; start y in [0, 0]; always {test}; time 1"
  (result, _) = attempt(text)
  expect result.ending == :arrived and result.slowed_by is none and result.doubts.size == 1
}

test "a piece that's in doubt is given up once its bounds run away, though it has no target" {
  (result, _) = attempt("x' = -x^3; start x in [-2, 2]; always x <= 2.1; time 10")
  expect result.ending == :loose and result.tube.steps.size < 30
}

test "a piece that takes too many steps ends by what kept them short" {
  (text, ending) = each(
    ("x' = -x; start x in [1, 2]; target x in [0, 1]; time 100", Ending.slowed_by_bounds),
    (
      "x' = 1; start x in [0, 1]; never x in [0.5, 0.6] during [0, 0.1]; time 1",
      Ending.slowed_in_doubt,
    ),
  )

  problem = problem_of(text)
  tolerance = Tolerance { ..Tolerance.for_target(problem.target), steps: 1 }
  var budget: Size = 100
  expect follow(problem, 16, problem.start, tolerance, edit budget).ending == ending
}
