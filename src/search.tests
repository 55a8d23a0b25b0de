import random
import ./helpers { exact, holds, side }
import ./ledger { Verdict }
import ./rational { Rational }
import ./region { Side }
import ./search_helpers {
  Power, ball, bowl, breach_in, crowded, crowding, from_ground, from_ground_in, orbit, pick, rising,
  run, swelling,
}

test "a wide box is split until its pieces fit" {
  (ledger, obstacle) = run(crowding)
  expect ledger.verdict() == :proved and obstacle is none and ledger.piece_count > 1
  expect ledger.ends is some([x]) and holds(x, exact("1/3")) and holds(x, exact("4/5"))
}

test "a true claim is undecided with every budget that's too small, and proved with the next" {
  for budget in 0..200 {
    (ledger, obstacle) = run(crowding, budget)
    expect ledger.step_count <= budget
    if ledger.verdict() == :proved { return }
    expect ledger.verdict() == :undecided and obstacle == Obstacle.out_of_budget
  }

  panic("200 steps should be enough")
}

test "an axis that doesn't matter isn't split" {
  (alone, _) = run(crowding)
  (ledger, _) = run("{crowding}; y' = 1; start y in [0, 1000]")
  expect ledger.verdict() == :proved and ledger.piece_count <= 2 * alone.piece_count
}

// The rounding errors in t are larger than the target, and no split can make them smaller.
test "adding a clock doesn't lose the proof for a narrow target" {
  text = "x' = -x; t' = 1; start x in [1, 2]; start t in [0, 0]; target x in [0, 1e-15]; time 40"
  expect run(text, budget: 300).0.verdict() == :proved
}

// The bounds on y run away in wide pieces, which would each take hundreds of steps to stall.
test "a variable with no target doesn't use up the budget on pieces that are too wide" {
  text = "x' = 1; y' = -y^3; start x in [0, 0]; start y in [-2, 2]; target x in [0, 11]; time 10"
  expect run(text, budget: 3000).0.verdict() == :proved
}

// The middle of the box is at rest, and takes one step.
test "a piece isn't given up for good because a point took far fewer steps" {
  text =
    "x' = y; y' = -x - x^3; start x in [-0.5, 0.5]; start y in [0, 0]; target x in [-1, 1]; time 20"
  expect run(text, budget: 5000).0.verdict() == :proved
}

test "errors that shrink again aren't held to a narrow target on the way" {
  text = each(
    "x' = -2*x; y' = -x*y - y^3; start x in [-1.5, -0.5]; start y in [0.4, 0.6]; time 14",
    "x' = y^2 - x; y' = -y; start x in [0, 0]; start y in [-1, 1]; time 30",
  )

  expect run("{text}; target x in [-1e-11, 1e-11]", budget: 2000).0.verdict() == :proved
}

test "a solution that ends on the target's edge is too close to call" {
  (ledger, obstacle) = run("x' = 1; start x in [{each("0", "1")}, 1]; target x in [0, 2]; time 1")
  expect ledger.verdict() == :undecided and obstacle == Obstacle.too_close
}

test "the logistic equation is proved from a box that begins at its unstable point" {
  set_time_limit(120s)
  wanted = each("target x in [-1, 2]", "always x <= 2")
  expect run("x' = x*(1 - x); start x in [0, 1]; time 40; {wanted}").0.verdict() == :proved
}

// Each is true, but can only be shown in pieces near 0 that are about 10^-power of the starting
// box.
fn narrow_claim(kind: u8, power: Int) -> Text {
  (tiny, huge) = ("1e-{power + 15}", "1e{power + 15}")
  claims = [
    "x' = x*(1 + x); start x in [-1, 0]; target x in [-2, 1]; time {power} * 2.3",
    "x' = 0; start x in [0, 1]; target x in [-{tiny}, 2]; time 1",
    "x' = 0; start x in [-{tiny}, 1]; target x in [-2 * {tiny}, 2]; time 1",
    "x' = x; start x in [-{huge}, 0]; always x <= 1 during [1, 1]; time 1",
    "x' = 0; y' = x; start x in [0, 1]; start y in [0, 0]; never y <= -{tiny} during [1, 1]; time 1",
  ]

  pick(claims, kind)
}

test "a piece near 0 gets as narrow as it needs to, however wide the starting box is" (
  kind: u8,
  power: u8,
) {
  set_time_limit(120s)
  expect run(narrow_claim(kind, 15 + Int(power % 4))).0.verdict() == :proved
}

// Floats are fine enough there for 300 more splits, but none of them would help.
test "a solution from 0 that touches an edge is soon too close to call" {
  text = each(
    "x' = 1; target x in [1, 3]",
    "x' = -x; target x in [0, 3]",
    "x' = 0; y' = 0; z' = y - x; start y in [0, 1]; start z in [0, 0]; target z in [-2, 1]",
  )

  expect run("{text}; start x in [0, 1]; time 1", budget: 300).1 == Obstacle.too_close
}

// The solution from x0 blows up at time 1 / x0.
test "a solution that blows up is undecided" {
  low = exact(each("1", "0.999999999"))
  (ledger, obstacle) = run("x' = x^2; start x in [{low}, 1]; target x in [-1e300, 1e300]; time 2")
  expect ledger.verdict() == :undecided
  expect obstacle is some(:stalled(time))
    and exact("0.999").is_below(time)
    and time.times(low).is_below(exact("1"))
}

test "a claim that fails only at a corner, and barely, is disproved there" {
  (target, corner) = each(("0.333, 0.799999999", "4"), ("0.333333334, 0.801", "1/2"))
  (ledger, obstacle) = run(crowding.replace("0.333, 0.801", target))
  expect ledger.verdict() == :disproved and obstacle is none
  expect ledger.counterexample?.start == [side(corner, corner)]
}

// y ends as x², which is only below the target for x near 0.
test "a claim that fails only in the box's interior is disproved" {
  (ledger, _) =
    run("x' = 0; y' = x^2; start x in [-1, 2]; start y in [0, 0]; target y in [1e-6, 5]; time 1")
  expect ledger.verdict() == :disproved
}

test "a blow-up in a part of the box is reported, before the budget is gone" {
  (_, obstacle) = run("x' = x^2; start x in [0, 0.6]; target x in [-1, 1e300]; time 2")
  expect obstacle is some(:stalled(_))
}

// x' = -x² takes [a, b] to [a / (1 + a t), b / (1 + b t)], so the truth is known exactly.
test "the verdict is the truth, unless a solution ends on the target's edge" (
  start: (u8, u8),
  target: (u8, u8),
  quarters: u8,
) {
  (a, b) = (exact("{min(start.0, start.1)}/64"), exact("{max(start.0, start.1)}/64"))
  wanted = side("{Int(min(target.0, target.1)) - 1}/256", "{max(target.0, target.1)}/256")
  time = exact("{quarters % 16 + 1}/4")
  (low, high) = (crowded(a, time), crowded(b, time))
  is_true = wanted.contains(Side { low, high })
  is_on_edge = [low, high].any(end => end == wanted.low or end == wanted.high)

  (ledger, _) =
    run("x' = -x^2; start x in [{a}, {b}]; target x in [{wanted.low}, {wanted.high}]; time {time}")
  match ledger.verdict() {
    :proved => expect is_true
    :disproved => expect not is_true
    :undecided => expect is_on_edge
  }
}

test "a rate near the largest float stalls the search at its start" {
  text = "x' = 1e308 * y; y' = 0; start x in [0, 0]; start y in [0, 0]; target y in [-1, 1]; time 7"
  (ledger, obstacle) = run(text)
  expect ledger.verdict() == :undecided and obstacle == Obstacle.stalled(exact("0"))
}

const extremes = ["0", "1e-400", "1e-130", "1e-9", "1/3", "1", "7", "1e20", "1e154", "1.79e308"]

fn extreme(edit rng: random.Rng) -> Rational {
  size = exact(extremes[rng.below(extremes.size)])
  if rng.below(2) == 0 { size } else { size.negated() }
}

fn extreme_range(edit rng: random.Rng) -> Text {
  (a, b) = (extreme(edit rng), extreme(edit rng))
  if a.is_below(b) { "[{a}, {b}]" } else if rng.below(2) == 0 { "[{b}, {a}]" } else { "[{a}, {a}]" }
}

fn extreme_time(edit rng: random.Rng) -> Text { extremes[1 + rng.below(extremes.size - 1)] }

const terms = ["1", "x", "y", "x*y", "y^2"]

// Adds extreme equations and starts in x and y, and searches. The checker has to accept the result.
fn expect_sound_search(edit rng: random.Rng, take text: Text) {
  for name in ["x", "y"] {
    text.add("; {name}' = {extreme(edit rng)} * {terms[rng.below(terms.size)]}")
    text.add("; start {name} in {extreme_range(edit rng)}")
  }

  (ledger, obstacle) = run(text, budget: 30, order: Order(4 + rng.below(8)))
  expect (ledger.verdict() == :undecided) == (obstacle is not none)
  expect ledger.step_count <= 30
}

test "numbers that overflow or underflow still give a certificate that checks" (seed: u64) {
  var rng = random.new(seed)
  text = "time {extreme_time(edit rng)}; target x in {extreme_range(edit rng)}"
  expect_sound_search(edit rng, text)
}

const orbit_conditions = """
  always x^2 + y^2 in [0.95, 1.05]
  never x in [-0.65, 0.65] and y in [-0.65, 0.65]
  always x <= -0.5 during [2.2, 4]
  always y <= -0.98 and x >= -0.02 during [1.57, 1.57]
  """

test "true conditions are proved" {
  text = each(
    "{ball}; always h <= 6.11",
    "{orbit}; {orbit_conditions}",
    "x' = y; y' = (1 - x^2)*y - x; start x in [1.25, 1.55]; start y in [2.35, 2.45]; "
      + "always y <= 2.75; target x in [1.75, 1.95]; time 7",
  )

  expect run(text).0.verdict() == :proved
}

test "a ball that starts just above its floor doesn't lose another variable's target" {
  (top, verdict) = each(("1.1", Verdict.proved), ("0.9", Verdict.disproved))
  text = "{from_ground}; {swelling}; target x in [-0.7, {top}]; always h >= -1e-9"
  expect run(text, budget: 1000).0.verdict() == verdict
}

// These are true, and a wide piece needs far shorter steps for them than a point does.
fn slowing_condition(kind: u8, power: u8) -> Text {
  floor = "{from_ground}; always h >= -1e-{3 + power % 12}"
  match kind % 4 {
    0 => floor
    1 => "{floor}; always h <= 5.101"
    2 => "{floor}; p' = 0; start p in [0, 1]; always p^2 - p <= 0.1"
    else => "h' = -h; start h in [1e-{1 + power % 4}, 1]; always h >= 0"
  }
}

const claims_to_split = [
  "{swelling}; target x in [-0.7, 1.1]",
  "{swelling}; target x in [-0.7, 0.9]",
  "{swelling}; always x <= 1.1",
  "{swelling}; always x <= 0.9",
  "x' = -x^3; start x in [-1, 1]; target x in [-0.6, 0.6]; time 1",
]

test "a true condition on other variables doesn't change a verdict, however short its steps are" (
  which_claim: u8,
  which_condition: u8,
  power: u8,
) {
  set_time_limit(120s)
  text = pick(claims_to_split, which_claim)
  alone = run(text, budget: 500).0.verdict()
  expect alone != :undecided
  condition = slowing_condition(which_condition, power)
  expect run("{text}; {condition}", budget: 5000).0.verdict() == alone
}

test "a peak that's barely too high is found" {
  ([_, v], t) = breach_in("{ball}; always h <= 6.1; target h in [0, 2]", 6) else panic("h and v")
  expect exact("5.1").is_below(t.times(v.minus(exact("5").times(t))))
}

test "a breach is found, however brief it is" {
  (top, time) = (each("0.500001", "0.500000000001"), each("1", "1e9"))
  ([x], t) = breach_in("x' = 1; start x in [0, 0.1]; never x in [0.5, {top}]; time {time}", 3)
    else panic("there's one variable")
  expect side("0.5", top).contains(Side { low: x.plus(t), high: x.plus(t) })
}

test "a breach counts though its trajectory blows up later" {
  (_, t) = breach_in("x' = x^2; start x in [1, 1]; always x <= 10; time 2", 3)
  expect exact("0.9").is_below(t) and t.is_below(exact("1"))
}

test "a window may be a single instant, even the first or the last" {
  time = each("0", "1e-70", "1/3", "1")
  drift = "x' = 1; start x in [0, 0]; time 1"
  test = "x in [{time} - 1e-9, {time} + 1e-9] during [{time}, {time}]"
  expect breach_in("{drift}; never {test}", 4).1 == exact(time)
  expect run("{drift}; always {test}", budget: 2).0.verdict() == :proved
}

test "a condition whose edge is only touched is named, and one with a margin isn't" {
  text = each(
    "{ball}; always h <= 6.11; always h <= 6.1005",
    "{ball}; always h <= 6.11; always v <= 10.1",
    "x' = 0; y' = 1; start x in [0, 0]; start y in [0, 0]; time 9; always y <= 10; always x >= 0",
  )

  expect run("{text}; target {text[..1]} in [-9, 9]").1 == Obstacle.near_edge(7)
}

// Every trajectory passes v = 0, but no box of any width is wholly there.
expect run("{ball}; always h <= 6.11; never v in [0, 0]", budget: 2000).1
  == Obstacle.out_of_budget_for(7)

// The whole of one side of the box touches the edge.
const brushing = "x' = 1; y' = y^2; start x in [0, 1]; start y in [0, 0.5]; time 1"

test "a budget that runs out is put down to a condition only if that's where it went" {
  budget = each(1000..1010)
  expect run("{brushing}; always y <= 1.01; always x <= 2", budget).1
    == Obstacle.out_of_budget_for(7)
  expect run("{brushing}; always y <= 1.01; target x in [0, 2]", budget).1 == Obstacle.out_of_budget
}

test "so is one that runs out on the first piece" {
  expect run("{ball}; always h <= 6.11", budget: 1).1 == Obstacle.out_of_budget_for(6)
  expect run("{orbit}; always x <= 9", budget: 1).1 == Obstacle.out_of_budget
}

test "a trajectory that blows up isn't proved to keep a condition, even one whose window is over" {
  text =
    "x' = x^2; start x in [{each("1", "0.9")}, 1]; always x >= 0 during [0, {each("0.5", "2")}]"
  expect run("{text}; time 2", budget: 3000).1 is some(:stalled(_))
}

test "a point that blows up doesn't hide another's breach" {
  (start, _) =
    breach_in("x' = x^2; start x in [-1, 3]; always x >= -0.1 during [1.5, 2]; time 2", 3, 20_000)
  expect start[0].is_below(exact("-0.1"))
}

test "touching an edge doesn't hide a clear breach, or a missed target" {
  expect exact("1.98").is_below(breach_in("{from_ground}; time 2; always h >= 0", 6).1)
  expect run("{ball}; always h <= 6.1005; target v in [-10, 0]").0.verdict() == :disproved
}

test "a ball that starts on its floor doesn't hide a missed target, in any units" {
  thrown = from_ground_in("e{each(-12..=12)}")
  text = "{thrown}; {bowl}; target y in [0.01, 5]; always h >= 0"
  expect run(text, budget: 60).0.verdict() == :disproved
}

// Its test is touched at time 0, whatever the speed is. Heights and speeds have their own units.
fn launch(kind: u8, height: Str, speed: Str) -> (Text, Text) {
  (rate, floor) = [("-10", "0"), ("-10", "1"), ("0", "0"), ("-v / {speed}", "0")][kind % 4]
  equations = "h' = v / {speed} * {height}; v' = {rate} * {speed}"
  start = "start h in [{floor} * {height}, {floor} * {height}]; start v in [9.9 * {speed}, 10.1 * {speed}]"
  ("{equations}; {start}", "h / {height} >= {floor}")
}

test "beside a touched edge, the same counterexample is found in any units" (
  height_power: Power,
  speed_power: Power,
  which_launch: u8,
  which_claim: u8,
) {
  units = [("1", "1"), ("1e{height_power * 3 / 4}", "1e{speed_power * 3 / 4}")]
  starts = units.map(((height, speed)) => {
    (thrown, touched) = launch(which_launch, height, speed)
    claims = [
      "target y in [0.001, 5]; always {touched}",
      "always y >= 0.001 during [1, 1]; always {touched}",
      "t' = 1; start t in [0, 0]; always {touched} and y + 1 - t >= 0.001",
    ]

    text = "{bowl}; {thrown}; {pick(claims, which_claim)}"
    found = run(text, budget: 300).0.counterexample else panic("it isn't disproved")
    copy found.start[0]
  })

  expect starts[0] == starts[1]
}

test "a square that touches 0 doesn't hide a missed target" {
  text = "{swelling}; v' = -1; start v in [0.2, 0.3]; target x in [-1, 0.95]; always v^2 >= 0"
  expect run(text, budget: 1000).0.verdict() == :disproved
}

// Each is true or just fails to be, so no piece along its edge ever shows it or breaks it.
const touched_conditions = [
  "v' = -1; start v in [0.2, 0.3]; always v^2 >= 0",
  "v' = -1; start v in [0.2, 0.3]; never v in [0, 0]",
  "v' = 0; start v in [0, 1]; always v >= 0",
  "{from_ground}; always h >= 0",
  "{from_ground}; always h >= -1e-9; always v <= 10.1",
  "u' = 0; v' = 0; start u in [0, 1]; start v in [0, 1]; always u*v >= 0",
  "u' = -1; v' = -1; start u in [0.5, 0.6]; start v in [0.2, 0.3]; always u^2 >= 0; never v in [0, 0]",
]

test "a touched condition doesn't hide a counterexample, however many splits that takes to find" (
  power: u8,
  which_claim: u8,
  which_condition: u8,
) {
  set_time_limit(120s)
  margin = "1e-{1 + power % 8}"
  false_claims = [
    "{swelling}; target x in [-1, 1 - {margin}]",
    "{swelling}; always x <= 1 - {margin}",
    "{bowl}; target y in [{margin}, 5]",
    "{bowl}; never y <= {margin} during [1, 1]",
  ]

  text = pick(false_claims, which_claim)
  touched = pick(touched_conditions, which_condition)
  expect run(text, budget: 500).0.verdict() == :disproved
  expect run("{text}; {touched}", budget: 8000).0.verdict() == :disproved
}

// Every trajectory ends on the target's edge, so a search for it alone would take any budget.
test "a condition that's touched can still be found broken, whatever the rest of the claim costs" {
  text =
    "{bowl}; t' = 1; start t in [0, 0]; target t in [0, 1]; always y + 1 - t >= 0.001 and t >= 0"
  expect run(text, budget: 2000).0.counterexample?.breach is not none
}

test "a breach that few starting points make is found, without splitting down to them" {
  condition = each(
    "always x0 + x1 + x2 + x3 + x4 <= 24.99",
    "never x0 - x1 in [0.3, 0.300001]",
    "never x0 in [3.03, 3.04] and x1 in [3.13, 3.14] and x2 in [3.23, 3.24] and x3 in [3.33, 3.34]",
    "never (x0 - 3)^2 + (x1 - 3.3)^2 <= 1e-8",
    "always x0 >= 0; always x0 + x1 + x2 + x3 + x4 <= 24.99",
  )

  expect run("{rising(5)}; {condition}", budget: 500).0.counterexample?.breach is not none
}

// The solutions are straight lines, so their errors say nothing about which axis to split.
test "a piece is split along the axes that a condition depends on" {
  condition = each("never x3 >= 0.6 and x3 <= 0.59", "always (x4 - x5)^2 - (x4 - x5) <= 0.01")
  text = "{rising(5)}; x5' = 1; start x5 in [0, 0]; {condition} during [0, 0]"
  expect run(text, budget: 200).0.verdict() == :proved
}

test "a piece is split along an axis that only reaches a condition through its errors" {
  text = "x' = 0; y' = x^2; start x in [-1, 1]; start y in [0, 0.1]; always y >= -0.01; time 1"
  expect run(text, budget: 400).0.verdict() == :proved
}

// x' = -x² only falls, so the values that it takes in a window are known exactly.
test "the verdict on a condition is the truth, unless a solution touches its edge" (
  start: (u8, u8),
  range: (u8, u8),
  window: (u8, u8),
  is_always: Bool,
) {
  (a, b) = (exact("{min(start.0, start.1)}/64"), exact("{max(start.0, start.1)}/64"))
  wanted = side("{Int(min(range.0, range.1)) - 1}/100", "{max(range.0, range.1)}/100")
  times = side("{min(window.0, window.1)}/85", "{max(window.0, window.1)}/85")
  taken = Side { low: crowded(a, times.high), high: crowded(b, times.low) }
  is_true = if is_always { wanted.contains(taken) } else { wanted.is_apart_from(taken) }
  is_on_edge = [taken.low, taken.high].any(end => end == wanted.low or end == wanted.high)

  kind = if is_always { "always" } else { "never" }
  condition = "{kind} x in [{wanted.low}, {wanted.high}] during [{times.low}, {times.high}]"
  (ledger, _) = run("x' = -x^2; start x in [{a}, {b}]; {condition}; time 3")
  match ledger.verdict() {
    :proved => expect is_true
    :undecided => expect is_on_edge
    :disproved => {
      found = ledger.counterexample else panic("a disproof has a counterexample")
      time = found.breach?.time else panic("there's no target")
      reached = crowded(found.start[0].low, time)
      expect times.contains(Side { low: time, high: time }) and holds(found.end[0], reached)
      expect wanted.contains(Side { low: reached, high: reached }) != is_always
    }
  }
}

test "a condition that overflows or underflows still gives a certificate that checks" (seed: u64) {
  var rng = random.new(seed)
  time = extreme_time(edit rng)
  var text = "time {time}; {["always", "never"][rng.below(2)]} {terms[rng.below(terms.size)]}"
  text.add(" >= {extreme(edit rng)} * x and y in {extreme_range(edit rng)}")
  text.add(["", " during [0, 1e-400]", " during [{time} / 3, {time} / 3]"][rng.below(3)])
  expect_sound_search(edit rng, text)
}
