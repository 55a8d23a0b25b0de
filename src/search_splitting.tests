// When the search gives a piece up, which axis it then splits, and how narrow a piece may get.
import ./obstacle { Obstacle }
import ./search_helpers { crowding, pick, rising, run }

// The rounding errors in t are larger than the target, and no split can make them smaller.
test "adding a clock doesn't lose the proof for a narrow target" {
  text = "x' = -x; t' = 1; start x in [1, 2]; start t in [0, 0]; target x in [0, 1e-15]; time 40"
  expect run(text, budget: 300).0.verdict() == :proved
}

test "errors that shrink again aren't held to a narrow target on the way" {
  text = each(
    "x' = -2*x; y' = -x*y - y^3; start x in [-1.5, -0.5]; start y in [0.4, 0.6]; time 14",
    "x' = y^2 - x; y' = -y; start x in [0, 0]; start y in [-1, 1]; time 30",
  )

  expect run("{text}; target x in [-1e-11, 1e-11]", budget: 2000).0.verdict() == :proved
}

// The bounds on y run away in wide pieces, which would each take hundreds of steps to stall.
test "a variable with no target doesn't use up the budget on pieces that are too wide" {
  text = "x' = 1; y' = -y^3; start x in [0, 0]; start y in [-2, 2]; target x in [0, 11]; time 10"
  expect run(text, budget: 3000).0.verdict() == :proved
}

// The middle of the box is at rest, and takes one step.
test "a piece isn't given up for good because a point took far fewer steps" {
  text =
    "x' = y; y' = -x - x^3; start x in [-0.5, 0.5]; start y in [0, 0]; target x in [-1, 1]; time 20"
  expect run(text, budget: 5000).0.verdict() == :proved
}

test "an axis that doesn't matter isn't split" {
  (alone, _) = run(crowding)
  (ledger, _) = run("{crowding}; y' = 1; start y in [0, 1000]")
  expect ledger.verdict() == :proved and ledger.piece_count <= 2 * alone.piece_count
}

// The solutions are straight lines, so their errors say nothing about which axis to split.
test "a piece is split along the axes that a condition depends on" {
  condition = each("never x3 >= 0.6 and x3 <= 0.59", "always (x4 - x5)^2 - (x4 - x5) <= 0.01")
  text = "{rising(5)}; x5' = 1; start x5 in [0, 0]; {condition} during [0, 0]"
  expect run(text, budget: 200).0.verdict() == :proved
}

test "a piece is split along an axis that only reaches a condition through its errors" {
  text = "x' = 0; y' = x^2; start x in [-1, 1]; start y in [0, 0.1]; always y >= -0.01; time 1"
  expect run(text, budget: 400).0.verdict() == :proved
}

test "the logistic equation is proved from a box that begins at its unstable point" {
  set_time_limit(120s)
  wanted = each("target x in [-1, 2]", "always x <= 2")
  expect run("x' = x*(1 - x); start x in [0, 1]; time 40; {wanted}").0.verdict() == :proved
}

// Each is true, but can only be shown in pieces near 0 that are about 10^-power of the starting
// box.
fn narrow_claim(kind: u8, power: Int) -> Text {
  (tiny, huge) = ("1e-{power + 15}", "1e{power + 15}")
  claims = [
    "x' = x*(1 + x); start x in [-1, 0]; target x in [-2, 1]; time {power} * 2.3",
    "x' = 0; start x in [0, 1]; target x in [-{tiny}, 2]; time 1",
    "x' = 0; start x in [-{tiny}, 1]; target x in [-2 * {tiny}, 2]; time 1",
    "x' = x; start x in [-{huge}, 0]; always x <= 1 during [1, 1]; time 1",
    "x' = 0; y' = x; start x in [0, 1]; start y in [0, 0]; never y <= -{tiny} during [1, 1]; time 1",
  ]

  pick(claims, kind)
}

test "a piece near 0 gets as narrow as it needs to, however wide the starting box is" (
  kind: u8,
  power: u8,
) {
  set_time_limit(120s)
  expect run(narrow_claim(kind, 15 + Int(power % 4))).0.verdict() == :proved
}

// Floats are fine enough there for 300 more splits, but none of them would help.
test "a solution from 0 that touches an edge is soon too close to call" {
  text = each(
    "x' = 1; target x in [1, 3]",
    "x' = -x; target x in [0, 3]",
    "x' = 0; y' = 0; z' = y - x; start y in [0, 1]; start z in [0, 0]; target z in [-2, 1]",
  )

  expect run("{text}; start x in [0, 1]; time 1", budget: 300).1 == Obstacle.too_close
}
