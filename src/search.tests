import random
import ./helpers { exact, holds, side }
import ./rational { Rational }
import ./region { Side }
import ./search_helpers { ball, crowded, crowding, orbit, pick, rising, run }

test "a wide box is split until its pieces fit" {
  (ledger, obstacle) = run(crowding)
  expect ledger.verdict() == :proved and obstacle is none and ledger.piece_count > 1
  expect ledger.ends is some([x]) and holds(x, exact("1/3")) and holds(x, exact("4/5"))
}

test "a true claim is undecided with every budget that's too small, and proved with the next" {
  for budget in 0..200 {
    (ledger, obstacle) = run(crowding, budget)
    expect ledger.step_count <= budget
    if ledger.verdict() == :proved { return }
    expect ledger.verdict() == :undecided and obstacle == Obstacle.out_of_budget
  }

  panic("200 steps should be enough")
}

test "an axis that doesn't matter isn't split" {
  (alone, _) = run(crowding)
  (ledger, _) = run("{crowding}; y' = 1; start y in [0, 1000]")
  expect ledger.verdict() == :proved and ledger.piece_count <= 2 * alone.piece_count
}

// The rounding errors in t are larger than the target, and no split can make them smaller.
test "adding a clock doesn't lose the proof for a narrow target" {
  text = "x' = -x; t' = 1; start x in [1, 2]; start t in [0, 0]; target x in [0, 1e-15]; time 40"
  expect run(text, budget: 300).0.verdict() == :proved
}

// The bounds on y run away in wide pieces, which would each take hundreds of steps to stall.
test "a variable with no target doesn't use up the budget on pieces that are too wide" {
  text = "x' = 1; y' = -y^3; start x in [0, 0]; start y in [-2, 2]; target x in [0, 11]; time 10"
  expect run(text, budget: 3000).0.verdict() == :proved
}

// The middle of the box is at rest, and takes one step.
test "a piece isn't given up for good because a point took far fewer steps" {
  text =
    "x' = y; y' = -x - x^3; start x in [-0.5, 0.5]; start y in [0, 0]; target x in [-1, 1]; time 20"
  expect run(text, budget: 5000).0.verdict() == :proved
}

test "errors that shrink again aren't held to a narrow target on the way" {
  text = each(
    "x' = -2*x; y' = -x*y - y^3; start x in [-1.5, -0.5]; start y in [0.4, 0.6]; time 14",
    "x' = y^2 - x; y' = -y; start x in [0, 0]; start y in [-1, 1]; time 30",
  )

  expect run("{text}; target x in [-1e-11, 1e-11]", budget: 2000).0.verdict() == :proved
}

test "a solution that ends on the target's edge is too close to call" {
  (ledger, obstacle) = run("x' = 1; start x in [{each("0", "1")}, 1]; target x in [0, 2]; time 1")
  expect ledger.verdict() == :undecided and obstacle == Obstacle.too_close
}

test "the logistic equation is proved from a box that begins at its unstable point" {
  set_time_limit(120s)
  wanted = each("target x in [-1, 2]", "always x <= 2")
  expect run("x' = x*(1 - x); start x in [0, 1]; time 40; {wanted}").0.verdict() == :proved
}

// Each is true, but can only be shown in pieces near 0 that are about 10^-power of the starting
// box.
fn narrow_claim(kind: u8, power: Int) -> Text {
  (tiny, huge) = ("1e-{power + 15}", "1e{power + 15}")
  claims = [
    "x' = x*(1 + x); start x in [-1, 0]; target x in [-2, 1]; time {power} * 2.3",
    "x' = 0; start x in [0, 1]; target x in [-{tiny}, 2]; time 1",
    "x' = 0; start x in [-{tiny}, 1]; target x in [-2 * {tiny}, 2]; time 1",
    "x' = x; start x in [-{huge}, 0]; always x <= 1 during [1, 1]; time 1",
    "x' = 0; y' = x; start x in [0, 1]; start y in [0, 0]; never y <= -{tiny} during [1, 1]; time 1",
  ]

  pick(claims, kind)
}

test "a piece near 0 gets as narrow as it needs to, however wide the starting box is" (
  kind: u8,
  power: u8,
) {
  set_time_limit(120s)
  expect run(narrow_claim(kind, 15 + Int(power % 4))).0.verdict() == :proved
}

// Floats are fine enough there for 300 more splits, but none of them would help.
test "a solution from 0 that touches an edge is soon too close to call" {
  text = each(
    "x' = 1; target x in [1, 3]",
    "x' = -x; target x in [0, 3]",
    "x' = 0; y' = 0; z' = y - x; start y in [0, 1]; start z in [0, 0]; target z in [-2, 1]",
  )

  expect run("{text}; start x in [0, 1]; time 1", budget: 300).1 == Obstacle.too_close
}

// The solution from x0 blows up at time 1 / x0.
test "a solution that blows up is undecided" {
  low = exact(each("1", "0.999999999"))
  (ledger, obstacle) = run("x' = x^2; start x in [{low}, 1]; target x in [-1e300, 1e300]; time 2")
  expect ledger.verdict() == :undecided
  expect obstacle is some(:stalled(time))
    and exact("0.999").is_below(time)
    and time.times(low).is_below(exact("1"))
}

test "a claim that fails only at a corner, and barely, is disproved there" {
  (target, corner) = each(("0.333, 0.799999999", "4"), ("0.333333334, 0.801", "1/2"))
  (ledger, obstacle) = run(crowding.replace("0.333, 0.801", target))
  expect ledger.verdict() == :disproved and obstacle is none
  expect ledger.counterexample?.start == [side(corner, corner)]
}

// y ends as x², which is only below the target for x near 0.
test "a claim that fails only in the box's interior is disproved" {
  (ledger, _) =
    run("x' = 0; y' = x^2; start x in [-1, 2]; start y in [0, 0]; target y in [1e-6, 5]; time 1")
  expect ledger.verdict() == :disproved
}

test "a blow-up in a part of the box is reported, before the budget is gone" {
  (_, obstacle) = run("x' = x^2; start x in [0, 0.6]; target x in [-1, 1e300]; time 2")
  expect obstacle is some(:stalled(_))
}

// x' = -x² takes [a, b] to [a / (1 + a t), b / (1 + b t)], so the truth is known exactly.
test "the verdict is the truth, unless a solution ends on the target's edge" (
  start: (u8, u8),
  target: (u8, u8),
  quarters: u8,
) {
  (a, b) = (exact("{min(start.0, start.1)}/64"), exact("{max(start.0, start.1)}/64"))
  wanted = side("{Int(min(target.0, target.1)) - 1}/256", "{max(target.0, target.1)}/256")
  time = exact("{quarters % 16 + 1}/4")
  (low, high) = (crowded(a, time), crowded(b, time))
  is_true = wanted.contains(Side { low, high })
  is_on_edge = [low, high].any(end => end == wanted.low or end == wanted.high)

  (ledger, _) =
    run("x' = -x^2; start x in [{a}, {b}]; target x in [{wanted.low}, {wanted.high}]; time {time}")
  match ledger.verdict() {
    :proved => expect is_true
    :disproved => expect not is_true
    :undecided => expect is_on_edge
  }
}

test "a rate near the largest float stalls the search at its start" {
  text = "x' = 1e308 * y; y' = 0; start x in [0, 0]; start y in [0, 0]; target y in [-1, 1]; time 7"
  (ledger, obstacle) = run(text)
  expect ledger.verdict() == :undecided and obstacle == Obstacle.stalled(exact("0"))
}

const extremes = ["0", "1e-400", "1e-130", "1e-9", "1/3", "1", "7", "1e20", "1e154", "1.79e308"]

fn extreme(edit rng: random.Rng) -> Rational {
  size = exact(extremes[rng.below(extremes.size)])
  if rng.below(2) == 0 { size } else { size.negated() }
}

fn extreme_range(edit rng: random.Rng) -> Text {
  (a, b) = (extreme(edit rng), extreme(edit rng))
  if a.is_below(b) { "[{a}, {b}]" } else if rng.below(2) == 0 { "[{b}, {a}]" } else { "[{a}, {a}]" }
}

fn extreme_time(edit rng: random.Rng) -> Text { extremes[1 + rng.below(extremes.size - 1)] }

const terms = ["1", "x", "y", "x*y", "y^2"]

// Adds extreme equations and starts in x and y, and searches. The checker has to accept the result.
fn expect_sound_search(edit rng: random.Rng, take text: Text) {
  for name in ["x", "y"] {
    text.add("; {name}' = {extreme(edit rng)} * {terms[rng.below(terms.size)]}")
    text.add("; start {name} in {extreme_range(edit rng)}")
  }

  (ledger, obstacle) = run(text, budget: 30, order: Order(4 + rng.below(8)))
  expect (ledger.verdict() == :undecided) == (obstacle is not none)
  expect ledger.step_count <= 30
}

test "numbers that overflow or underflow still give a certificate that checks" (seed: u64) {
  var rng = random.new(seed)
  text = "time {extreme_time(edit rng)}; target x in {extreme_range(edit rng)}"
  expect_sound_search(edit rng, text)
}

test "a condition whose edge is only touched is named, and one with a margin isn't" {
  text = each(
    "{ball}; always h <= 6.11; always h <= 6.1005",
    "{ball}; always h <= 6.11; always v <= 10.1",
    "x' = 0; y' = 1; start x in [0, 0]; start y in [0, 0]; time 9; always y <= 10; always x >= 0",
  )

  expect run("{text}; target {text[..1]} in [-9, 9]").1 == Obstacle.near_edge(7)
}

// Every trajectory passes v = 0, but no box of any width is wholly there.
expect run("{ball}; always h <= 6.11; never v in [0, 0]", budget: 2000).1
  == Obstacle.out_of_budget_for(7)

// The whole of one side of the box touches the edge.
const brushing = "x' = 1; y' = y^2; start x in [0, 1]; start y in [0, 0.5]; time 1"

test "a budget that runs out is put down to a condition only if that's where it went" {
  budget = each(1000..1010)
  expect run("{brushing}; always y <= 1.01; always x <= 2", budget).1
    == Obstacle.out_of_budget_for(7)
  expect run("{brushing}; always y <= 1.01; target x in [0, 2]", budget).1 == Obstacle.out_of_budget
}

test "so is one that runs out on the first piece" {
  expect run("{ball}; always h <= 6.11", budget: 1).1 == Obstacle.out_of_budget_for(6)
  expect run("{orbit}; always x <= 9", budget: 1).1 == Obstacle.out_of_budget
}

// The solutions are straight lines, so their errors say nothing about which axis to split.
test "a piece is split along the axes that a condition depends on" {
  condition = each("never x3 >= 0.6 and x3 <= 0.59", "always (x4 - x5)^2 - (x4 - x5) <= 0.01")
  text = "{rising(5)}; x5' = 1; start x5 in [0, 0]; {condition} during [0, 0]"
  expect run(text, budget: 200).0.verdict() == :proved
}

test "a piece is split along an axis that only reaches a condition through its errors" {
  text = "x' = 0; y' = x^2; start x in [-1, 1]; start y in [0, 0.1]; always y >= -0.01; time 1"
  expect run(text, budget: 400).0.verdict() == :proved
}

test "a condition that overflows or underflows still gives a certificate that checks" (seed: u64) {
  var rng = random.new(seed)
  time = extreme_time(edit rng)
  var text = "time {time}; {["always", "never"][rng.below(2)]} {terms[rng.below(terms.size)]}"
  text.add(" >= {extreme(edit rng)} * x and y in {extreme_range(edit rng)}")
  text.add(["", " during [0, 1e-400]", " during [{time} / 3, {time} / 3]"][rng.below(3)])
  expect_sound_search(edit rng, text)
}
