// The reason that the search gives for leaving a claim undecided.
import ./helpers { exact }
import ./obstacle { Obstacle }
import ./search_helpers { ball, orbit, run }

test "a solution that ends on the target's edge is too close to call" {
  (ledger, obstacle) = run("x' = 1; start x in [{each("0", "1")}, 1]; target x in [0, 2]; time 1")
  expect ledger.verdict() == :undecided and obstacle == Obstacle.too_close
}

test "a condition whose edge is only touched is named, and one with a margin isn't" {
  text = each(
    "{ball}; always h <= 6.11; always h <= 6.1005",
    "{ball}; always h <= 6.11; always v <= 10.1",
    "x' = 0; y' = 1; start x in [0, 0]; start y in [0, 0]; time 9; always y <= 10; always x >= 0",
  )

  expect run("{text}; target {text[..1]} in [-9, 9]").1 == Obstacle.near_edge(7)
}

// The solution from x0 blows up at time 1 / x0.
test "a solution that blows up is undecided" {
  low = exact(each("1", "0.999999999"))
  (ledger, obstacle) = run("x' = x^2; start x in [{low}, 1]; target x in [-1e300, 1e300]; time 2")
  expect ledger.verdict() == :undecided
  expect obstacle is some(:stalled(time))
    and exact("0.999").is_below(time)
    and time.times(low).is_below(exact("1"))
}

test "a blow-up in a part of the box is reported, before the budget is gone" {
  (_, obstacle) = run("x' = x^2; start x in [0, 0.6]; target x in [-1, 1e300]; time 2")
  expect obstacle is some(:stalled(_))
}

test "a rate near the largest float stalls the search at its start" {
  text = "x' = 1e308 * y; y' = 0; start x in [0, 0]; start y in [0, 0]; target y in [-1, 1]; time 7"
  (ledger, obstacle) = run(text)
  expect ledger.verdict() == :undecided and obstacle == Obstacle.stalled(exact("0"))
}

// Every trajectory passes v = 0, but no box of any width is wholly there.
expect run("{ball}; always h <= 6.11; never v in [0, 0]", budget: 2000).1
  == Obstacle.out_of_budget_for(7)

// The whole of one side of the box touches the edge.
const brushing = "x' = 1; y' = y^2; start x in [0, 1]; start y in [0, 0.5]; time 1"

test "a budget that runs out is put down to a condition only if that's where it went" {
  budget = each(1000..1010)
  expect run("{brushing}; always y <= 1.01; always x <= 2", budget).1
    == Obstacle.out_of_budget_for(7)
  expect run("{brushing}; always y <= 1.01; target x in [0, 2]", budget).1 == Obstacle.out_of_budget
}

test "so is one that runs out on the first piece" {
  expect run("{ball}; always h <= 6.11", budget: 1).1 == Obstacle.out_of_budget_for(6)
  expect run("{orbit}; always x <= 9", budget: 1).1 == Obstacle.out_of_budget
}
