// The search gives the true verdict within its budget, and a certificate that checks. The tests of
// its other rules are in the search_*.tests files.
import random
import ./helpers { exact, holds, side }
import ./rational { Rational }
import ./region { Side }
import ./search_helpers { crowded, crowding, run }

test "a wide box is split until its pieces fit" {
  (ledger, obstacle) = run(crowding)
  expect ledger.verdict() == :proved and obstacle is none and ledger.piece_count > 1
  expect ledger.ends is some([x]) and holds(x, exact("1/3")) and holds(x, exact("4/5"))
}

test "a true claim is undecided with every budget that's too small, and proved with the next" {
  for budget in 0..200 {
    (ledger, obstacle) = run(crowding, budget)
    expect ledger.step_count <= budget
    if ledger.verdict() == :proved { return }
    expect ledger.verdict() == :undecided and obstacle == Obstacle.out_of_budget
  }

  panic("200 steps should be enough")
}

test "a claim that fails only at a corner, and barely, is disproved there" {
  (target, corner) = each(("0.333, 0.799999999", "4"), ("0.333333334, 0.801", "1/2"))
  (ledger, obstacle) = run(crowding.replace("0.333, 0.801", target))
  expect ledger.verdict() == :disproved and obstacle is none
  expect ledger.counterexample?.start == [side(corner, corner)]
}

// y ends as x², which is only below the target for x near 0.
test "a claim that fails only in the box's interior is disproved" {
  (ledger, _) =
    run("x' = 0; y' = x^2; start x in [-1, 2]; start y in [0, 0]; target y in [1e-6, 5]; time 1")
  expect ledger.verdict() == :disproved
}

// x' = -x² takes [a, b] to [a / (1 + a t), b / (1 + b t)], so the truth is known exactly.
test "the verdict is the truth, unless a solution ends on the target's edge" (
  start: (u8, u8),
  target: (u8, u8),
  quarters: u8,
) {
  (a, b) = (exact("{min(start.0, start.1)}/64"), exact("{max(start.0, start.1)}/64"))
  wanted = side("{Int(min(target.0, target.1)) - 1}/256", "{max(target.0, target.1)}/256")
  time = exact("{quarters % 16 + 1}/4")
  (low, high) = (crowded(a, time), crowded(b, time))
  is_true = wanted.contains(Side { low, high })
  is_on_edge = [low, high].any(end => end == wanted.low or end == wanted.high)

  (ledger, _) =
    run("x' = -x^2; start x in [{a}, {b}]; target x in [{wanted.low}, {wanted.high}]; time {time}")
  match ledger.verdict() {
    :proved => expect is_true
    :disproved => expect not is_true
    :undecided => expect is_on_edge
  }
}

const extremes = ["0", "1e-400", "1e-130", "1e-9", "1/3", "1", "7", "1e20", "1e154", "1.79e308"]

fn extreme(edit rng: random.Rng) -> Rational {
  size = exact(extremes[rng.below(extremes.size)])
  if rng.below(2) == 0 { size } else { size.negated() }
}

fn extreme_range(edit rng: random.Rng) -> Text {
  (a, b) = (extreme(edit rng), extreme(edit rng))
  if a.is_below(b) { "[{a}, {b}]" } else if rng.below(2) == 0 { "[{b}, {a}]" } else { "[{a}, {a}]" }
}

fn extreme_time(edit rng: random.Rng) -> Text { extremes[1 + rng.below(extremes.size - 1)] }

const terms = ["1", "x", "y", "x*y", "y^2"]

// Adds extreme equations and starts in x and y, and searches. The checker has to accept the result.
fn expect_sound_search(edit rng: random.Rng, take text: Text) {
  for name in ["x", "y"] {
    text.add("; {name}' = {extreme(edit rng)} * {terms[rng.below(terms.size)]}")
    text.add("; start {name} in {extreme_range(edit rng)}")
  }

  (ledger, obstacle) = run(text, budget: 30, order: Order(4 + rng.below(8)))
  expect (ledger.verdict() == :undecided) == (obstacle is not none)
  expect ledger.step_count <= 30
}

test "numbers that overflow or underflow still give a certificate that checks" (seed: u64) {
  var rng = random.new(seed)
  text = "time {extreme_time(edit rng)}; target x in {extreme_range(edit rng)}"
  expect_sound_search(edit rng, text)
}

test "a condition that overflows or underflows still gives a certificate that checks" (seed: u64) {
  var rng = random.new(seed)
  time = extreme_time(edit rng)
  var text = "time {time}; {["always", "never"][rng.below(2)]} {terms[rng.below(terms.size)]}"
  text.add(" >= {extreme(edit rng)} * x and y in {extreme_range(edit rng)}")
  text.add(["", " during [0, 1e-400]", " during [{time} / 3, {time} / 3]"][rng.below(3)])
  expect_sound_search(edit rng, text)
}
