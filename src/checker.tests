import tasks
import ./helpers { problem_of }

const drift = "x' = 1; start x in [0, 1]; target x in [0.5, 2.5]; time 1"

fn step_line(from: Str, to: Str, center: Str, error: Str) -> Text {
  times = `{"type":"step","from":"` + from + `","to":"` + to + `",`
  end = `"end":{"center":[`
    + center
    + `],"linear":[[0.26]],"frame":[[1]],"errors":[`
    + error
    + "]}}"
  times + `"enclosure":[{"low":-1,"high":3}],` + end
}

// This was written by hand.
fn sample() -> List<Text> {
  [
    `{"type":"header","format":1,"variables":["x"],"order":4}`,
    `{"type":"split","axis":0,"at":"1/2"}`,
    `{"type":"piece","box":[{"low":"0","high":"0.5"}],"center":[0.25],"radius":[0.26]}`,
    step_line("0", "0.5", "0.75", "0.001"),
    step_line("0.5", "1", "1.25", "0.002"),
    `{"type":"piece","box":[{"low":"0.5","high":"1"}],"center":[0.75],"radius":[0.26]}`,
    step_line("0", "1", "1.75", "0.001"),
    `{"type":"verdict","verdict":"proved"}`,
  ]
}

fn outcome(lines: [Text], problem_text: Str = drift) -> Text {
  var checker = Checker.new(problem_of(problem_text))
  {
    for line in lines { checker.read_line(line) }
    copy checker.finish().verdict().name
  } catch rejected {
    "{rejected.line}: {rejected.message}"
  }
}

fn edited(line: Int, before: Str, after: Str) -> Text {
  var lines = sample()
  expect lines[line - 1].contains(before)
  lines[line - 1] = lines[line - 1].replace(before, after)
  outcome(lines)
}

fn ending_with(count: Size, verdict: Str) -> Text {
  outcome(sample()[..count] + [`{"type":"verdict","verdict":"` + verdict + `"}`])
}

expect outcome(sample()) == "proved"
expect ending_with(each(1, 2, 5), "undecided") == "undecided"
expect ending_with(5, "proved") == "6: the verdict is proved, but the lines above it show undecided"
expect ending_with(4, "undecided") == "3: the piece's steps don't end at the problem's time"
expect outcome([]) == "1: the certificate ends without a verdict"
expect outcome(sample()[..7]) == "8: the certificate ends without a verdict"
expect outcome(sample() + sample()) == "9: nothing may follow the verdict"
expect outcome(sample()[1..]) == "1: expected the header"
expect outcome(sample()[..1] + sample()) == "2: there's a second header"
expect outcome(sample()[..2] + sample()[3..]) == "3: the step belongs to no piece"
expect outcome(sample()[..7] + sample()[5..]) == "8: the starting box is already covered"

expect edited(1, ":1,", ":2,") == "1: format 2 isn't known"
expect edited(1, `"x"`, `"y"`) == "1: the variables aren't the problem's, in the same order"
expect edited(2, "1/2", "1") == "2: the split isn't strictly inside the piece that's next"
expect edited(2, "1/2", "0.51") == "3: this isn't the piece that's next"
expect edited(3, "0.26", "0.24") == "3: the center and the radius don't cover the piece"
expect edited(5, `"0.5"`, `"0.51"`) == "5: the step doesn't start at the time that has been reached"
expect edited(7, `"high":3`, `"high":2`) == "7: the solutions may leave the step's enclosure"
expect edited(7, "1.75", "1.752") == "7: the solutions may miss the step's end set"
expect edited(7, "0.001", "0.5") == "6: the piece doesn't end inside the target"
expect edited(7, "0.001", each("1e999", `"NaN"`, "null")).starts_with("7: \"end.errors[0]\"")

test "the problem decides what's claimed, and the certificate doesn't" {
  expect outcome(sample(), drift.replace("2.5", "1.9"))
    == "6: the piece doesn't end inside the target"
  expect outcome(sample(), drift.replace("[0, 1]", "[0, 1.001]"))
    == "6: this isn't the piece that's next"
  expect outcome(sample(), drift.replace("= 1", "= 1.1"))
    == "4: the solutions may miss the step's end set"
}

test "no line can be left out" {
  var lines = sample()
  _ = lines.remove(each(0..lines.size))
  expect outcome(lines).contains(": ")
}

// The solution from 1 ends at 2, so nothing can prove this target.
test "no shuffled or damaged certificate proves a false claim" (
  picks: List<u8>,
  position: u16,
  byte: u8,
) {
  false_claim = drift.replace("2.5", "1.999")
  expect outcome(sample()[..1] + picks.map(pick => sample()[pick % 8]), false_claim) != "proved"

  var damaged = sample().join("\n").into_bytes()
  damaged[Int(position) % damaged.size] = byte
  expect outcome(damaged.utf8_lossy().lines().map(line => copy line), false_claim) != "proved"
}

test "a float is written so that it reads back exactly" (bits: u64, number: F64) {
  numbers = [F64.from_bits(bits), number].filter(x => x.is_finite())
  record = certificate.Record.piece(certificate.Piece { box: [], center: numbers, radius: [] })
  expect certificate.read_record(record.line()) == record
}

test "a counterexample disproves only a claim that it breaks" {
  lines = [
    sample()[0],
    sample()[5].replace("piece", "counterexample"),
    sample()[6],
    `{"type":"verdict","verdict":"disproved"}`,
  ]

  expect outcome(lines, drift.replace("2.5", "1.4")) == "disproved"
  expect outcome(lines) == "2: the counterexample doesn't end outside the target"
  expect outcome(lines, drift.replace("[0, 1]", "[0, 0.9]"))
    == "2: the counterexample isn't inside the starting box"
}

expect ending_with(1, "disproved")
  == "2: the verdict is disproved, but the lines above it show undecided"
