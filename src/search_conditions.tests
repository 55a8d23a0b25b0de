// The search proves a condition that's kept, and finds a trajectory that breaks one that isn't.
import ./helpers { exact, holds, side }
import ./ledger { Verdict }
import ./region { Side }
import ./search_helpers {
  ball, breach_in, crowded, from_ground, orbit, pick, rising, run, swelling,
}

const orbit_conditions = """
  always x^2 + y^2 in [0.95, 1.05]
  never x in [-0.65, 0.65] and y in [-0.65, 0.65]
  always x <= -0.5 during [2.2, 4]
  always y <= -0.98 and x >= -0.02 during [1.57, 1.57]
  """

test "true conditions are proved" {
  text = each(
    "{ball}; always h <= 6.11",
    "{orbit}; {orbit_conditions}",
    "x' = y; y' = (1 - x^2)*y - x; start x in [1.25, 1.55]; start y in [2.35, 2.45]; "
      + "always y <= 2.75; target x in [1.75, 1.95]; time 7",
  )

  expect run(text).0.verdict() == :proved
}

// x' = -x² only falls, so the values that it takes in a window are known exactly.
test "the verdict on a condition is the truth, unless a solution touches its edge" (
  start: (u8, u8),
  range: (u8, u8),
  window: (u8, u8),
  is_always: Bool,
) {
  (a, b) = (exact("{min(start.0, start.1)}/64"), exact("{max(start.0, start.1)}/64"))
  wanted = side("{Int(min(range.0, range.1)) - 1}/100", "{max(range.0, range.1)}/100")
  times = side("{min(window.0, window.1)}/85", "{max(window.0, window.1)}/85")
  taken = Side { low: crowded(a, times.high), high: crowded(b, times.low) }
  is_true = if is_always { wanted.contains(taken) } else { wanted.is_apart_from(taken) }
  is_on_edge = [taken.low, taken.high].any(end => end == wanted.low or end == wanted.high)

  kind = if is_always { "always" } else { "never" }
  condition = "{kind} x in [{wanted.low}, {wanted.high}] during [{times.low}, {times.high}]"
  (ledger, _) = run("x' = -x^2; start x in [{a}, {b}]; {condition}; time 3")
  match ledger.verdict() {
    :proved => expect is_true
    :undecided => expect is_on_edge
    :disproved => {
      found = ledger.counterexample else panic("a disproof has a counterexample")
      time = found.breach?.time else panic("there's no target")
      reached = crowded(found.start[0].low, time)
      expect times.contains(Side { low: time, high: time }) and holds(found.end[0], reached)
      expect wanted.contains(Side { low: reached, high: reached }) != is_always
    }
  }
}

test "a peak that's barely too high is found" {
  ([_, v], t) = breach_in("{ball}; always h <= 6.1; target h in [0, 2]", 6) else panic("h and v")
  expect exact("5.1").is_below(t.times(v.minus(exact("5").times(t))))
}

test "a breach is found, however brief it is" {
  (top, time) = (each("0.500001", "0.500000000001"), each("1", "1e9"))
  ([x], t) = breach_in("x' = 1; start x in [0, 0.1]; never x in [0.5, {top}]; time {time}", 3)
    else panic("there's one variable")
  expect side("0.5", top).contains(Side { low: x.plus(t), high: x.plus(t) })
}

test "a breach that few starting points make is found, without splitting down to them" {
  condition = each(
    "always x0 + x1 + x2 + x3 + x4 <= 24.99",
    "never x0 - x1 in [0.3, 0.300001]",
    "never x0 in [3.03, 3.04] and x1 in [3.13, 3.14] and x2 in [3.23, 3.24] and x3 in [3.33, 3.34]",
    "never (x0 - 3)^2 + (x1 - 3.3)^2 <= 1e-8",
    "always x0 >= 0; always x0 + x1 + x2 + x3 + x4 <= 24.99",
  )

  expect run("{rising(5)}; {condition}", budget: 500).0.counterexample?.breach is not none
}

test "a window may be a single instant, even the first or the last" {
  time = each("0", "1e-70", "1/3", "1")
  drift = "x' = 1; start x in [0, 0]; time 1"
  test = "x in [{time} - 1e-9, {time} + 1e-9] during [{time}, {time}]"
  expect breach_in("{drift}; never {test}", 4).1 == exact(time)
  expect run("{drift}; always {test}", budget: 2).0.verdict() == :proved
}

test "a breach counts though its trajectory blows up later" {
  (_, t) = breach_in("x' = x^2; start x in [1, 1]; always x <= 10; time 2", 3)
  expect exact("0.9").is_below(t) and t.is_below(exact("1"))
}

test "a point that blows up doesn't hide another's breach" {
  (start, _) =
    breach_in("x' = x^2; start x in [-1, 3]; always x >= -0.1 during [1.5, 2]; time 2", 3, 20_000)
  expect start[0].is_below(exact("-0.1"))
}

test "a trajectory that blows up isn't proved to keep a condition, even one whose window is over" {
  text =
    "x' = x^2; start x in [{each("1", "0.9")}, 1]; always x >= 0 during [0, {each("0.5", "2")}]"
  expect run("{text}; time 2", budget: 3000).1 is some(:stalled(_))
}

test "a ball that starts just above its floor doesn't lose another variable's target" {
  (top, verdict) = each(("1.1", Verdict.proved), ("0.9", Verdict.disproved))
  text = "{from_ground}; {swelling}; target x in [-0.7, {top}]; always h >= -1e-9"
  expect run(text, budget: 1000).0.verdict() == verdict
}

// These are true, and a wide piece needs far shorter steps for them than a point does.
fn slowing_condition(kind: u8, power: u8) -> Text {
  floor = "{from_ground}; always h >= -1e-{3 + power % 12}"
  match kind % 4 {
    0 => floor
    1 => "{floor}; always h <= 5.101"
    2 => "{floor}; p' = 0; start p in [0, 1]; always p^2 - p <= 0.1"
    else => "h' = -h; start h in [1e-{1 + power % 4}, 1]; always h >= 0"
  }
}

const claims_to_split = [
  "{swelling}; target x in [-0.7, 1.1]",
  "{swelling}; target x in [-0.7, 0.9]",
  "{swelling}; always x <= 1.1",
  "{swelling}; always x <= 0.9",
  "x' = -x^3; start x in [-1, 1]; target x in [-0.6, 0.6]; time 1",
]

test "a true condition on other variables doesn't change a verdict, however short its steps are" (
  which_claim: u8,
  which_condition: u8,
  power: u8,
) {
  set_time_limit(120s)
  text = pick(claims_to_split, which_claim)
  alone = run(text, budget: 500).0.verdict()
  expect alone != :undecided
  condition = slowing_condition(which_condition, power)
  expect run("{text}; {condition}", budget: 5000).0.verdict() == alone
}
