// A trajectory that only touches a condition's edge doesn't hide one that clearly breaks the claim.
import ./helpers { exact }
import ./search_helpers {
  Power, ball, bowl, breach_in, from_ground, from_ground_in, pick, run, swelling,
}

test "touching an edge doesn't hide a clear breach, or a missed target" {
  expect exact("1.98").is_below(breach_in("{from_ground}; time 2; always h >= 0", 6).1)
  expect run("{ball}; always h <= 6.1005; target v in [-10, 0]").0.verdict() == :disproved
}

test "a square that touches 0 doesn't hide a missed target" {
  text = "{swelling}; v' = -1; start v in [0.2, 0.3]; target x in [-1, 0.95]; always v^2 >= 0"
  expect run(text, budget: 1000).0.verdict() == :disproved
}

test "a ball that starts on its floor doesn't hide a missed target, in any units" {
  thrown = from_ground_in("e{each(-12..=12)}")
  text = "{thrown}; {bowl}; target y in [0.01, 5]; always h >= 0"
  expect run(text, budget: 60).0.verdict() == :disproved
}

// Its test is touched at time 0, whatever the speed is. Heights and speeds have their own units.
fn launch(kind: u8, height: Str, speed: Str) -> (Text, Text) {
  (rate, floor) = [("-10", "0"), ("-10", "1"), ("0", "0"), ("-v / {speed}", "0")][kind % 4]
  equations = "h' = v / {speed} * {height}; v' = {rate} * {speed}"
  start = "start h in [{floor} * {height}, {floor} * {height}]; start v in [9.9 * {speed}, 10.1 * {speed}]"
  ("{equations}; {start}", "h / {height} >= {floor}")
}

test "beside a touched edge, the same counterexample is found in any units" (
  height_power: Power,
  speed_power: Power,
  which_launch: u8,
  which_claim: u8,
) {
  units = [("1", "1"), ("1e{height_power * 3 / 4}", "1e{speed_power * 3 / 4}")]
  starts = units.map(((height, speed)) => {
    (thrown, touched) = launch(which_launch, height, speed)
    claims = [
      "target y in [0.001, 5]; always {touched}",
      "always y >= 0.001 during [1, 1]; always {touched}",
      "t' = 1; start t in [0, 0]; always {touched} and y + 1 - t >= 0.001",
    ]

    text = "{bowl}; {thrown}; {pick(claims, which_claim)}"
    found = run(text, budget: 300).0.counterexample else panic("it isn't disproved")
    copy found.start[0]
  })

  expect starts[0] == starts[1]
}

// Each is true or just fails to be, so no piece along its edge ever shows it or breaks it.
const touched_conditions = [
  "v' = -1; start v in [0.2, 0.3]; always v^2 >= 0",
  "v' = -1; start v in [0.2, 0.3]; never v in [0, 0]",
  "v' = 0; start v in [0, 1]; always v >= 0",
  "{from_ground}; always h >= 0",
  "{from_ground}; always h >= -1e-9; always v <= 10.1",
  "u' = 0; v' = 0; start u in [0, 1]; start v in [0, 1]; always u*v >= 0",
  "u' = -1; v' = -1; start u in [0.5, 0.6]; start v in [0.2, 0.3]; always u^2 >= 0; never v in [0, 0]",
]

test "a touched condition doesn't hide a counterexample, however many splits that takes to find" (
  power: u8,
  which_claim: u8,
  which_condition: u8,
) {
  set_time_limit(120s)
  margin = "1e-{1 + power % 8}"
  false_claims = [
    "{swelling}; target x in [-1, 1 - {margin}]",
    "{swelling}; always x <= 1 - {margin}",
    "{bowl}; target y in [{margin}, 5]",
    "{bowl}; never y <= {margin} during [1, 1]",
  ]

  text = pick(false_claims, which_claim)
  touched = pick(touched_conditions, which_condition)
  expect run(text, budget: 500).0.verdict() == :disproved
  expect run("{text}; {touched}", budget: 8000).0.verdict() == :disproved
}

// Every trajectory ends on the target's edge, so a search for it alone would take any budget.
test "a condition that's touched can still be found broken, whatever the rest of the claim costs" {
  text =
    "{bowl}; t' = 1; start t in [0, 0]; target t in [0, 1]; always y + 1 - t >= 0.001 and t >= 0"
  expect run(text, budget: 2000).0.counterexample?.breach is not none
}
