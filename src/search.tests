import ./checker { Checker }
import ./helpers { exact, holds, problem_of }
import ./ledger { Ledger }

// Searches, and has the checker read all that the search writes.
fn run(text: Str, budget: Size = 20_000, order: Order = 16) -> (Ledger, Obstacle?) {
  problem = problem_of(text)
  var checker = Checker.new(problem)
  obstacle = search(problem, order, budget, record => checker.read_line(record.line()))
  (checker.finish(), obstacle)
}

// The solution is x0 / (1 + x0 t), so the box ends as [1/3, 4/5].
const crowding = "x' = -x^2; start x in [1/2, 4]; target x in [0.333, 0.801]; time 1"

test "a wide box is split until its pieces fit" {
  (ledger, obstacle) = run(crowding)
  expect ledger.verdict() == :proved and obstacle is none and ledger.piece_count > 1
  expect ledger.ends is some([x]) and holds(x, exact("1/3")) and holds(x, exact("4/5"))
}

test "a true claim is undecided with every budget that's too small, and proved with the next" {
  for budget in 0..200 {
    (ledger, obstacle) = run(crowding, budget)
    expect ledger.step_count <= budget
    if ledger.verdict() == :proved { return }
    expect ledger.verdict() == :undecided and obstacle == Obstacle.out_of_budget
  }

  panic("200 steps should be enough")
}

test "an axis that doesn't matter isn't split" {
  (alone, _) = run(crowding)
  (ledger, _) = run("{crowding}; y' = 1; start y in [0, 1000]")
  expect ledger.verdict() == :proved and ledger.piece_count <= 2 * alone.piece_count
}

test "a solution that ends on the target's edge is too close to call" {
  (ledger, obstacle) = run("x' = 1; start x in [{each("0", "1")}, 1]; target x in [0, 2]; time 1")
  expect ledger.verdict() == :undecided and obstacle == Obstacle.too_close
}

test "a solution that blows up is undecided" {
  (ledger, obstacle) = run("x' = x^2; start x in [1, 1]; target x in [-1e300, 1e300]; time 2")
  expect ledger.verdict() == :undecided
  expect obstacle is some(:stalled(time))
    and exact("0.999").is_below(time)
    and time.is_below(exact("1"))
}
