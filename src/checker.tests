import tasks
import ./certificate { Conclusion, Record, Split }
import ./helpers { exact, problem_of, side }
import ./interval { Interval }
import ./matrix
import ./region { Side }
import ./step { Step }
import ./zonotope { Zonotope }

const drift = "x' = 1; start x in [0, 1]; target x in [0.5, 2.5]; time 1"

fn step_line(from: Str, to: Str, center: Str, error: Str) -> Text {
  times = `{"type":"step","from":"` + from + `","to":"` + to + `",`
  end = `"end":{"center":[`
    + center
    + `],"linear":[[0.26]],"frame":[[1]],"errors":[`
    + error
    + "]}}"
  times + `"enclosure":[{"low":-1,"high":3}],` + end
}

// This was written by hand.
fn sample() -> List<Text> {
  [
    `{"type":"header","format":1,"variables":["x"],"order":4}`,
    `{"type":"split","axis":0,"at":"1/2"}`,
    `{"type":"piece","box":[{"low":"0","high":"0.5"}],"center":[0.25],"radius":[0.26]}`,
    step_line("0", "0.5", "0.75", "0.001"),
    step_line("0.5", "1", "1.25", "0.002"),
    `{"type":"piece","box":[{"low":"0.5","high":"1"}],"center":[0.75],"radius":[0.26]}`,
    step_line("0", "1", "1.75", "0.001"),
    `{"type":"verdict","verdict":"proved"}`,
  ]
}

fn outcome(lines: [Text], problem_text: Str = drift) -> Text {
  var checker = Checker.new(problem_of(problem_text))
  {
    for line in lines { checker.read_line(line) }
    copy checker.finish().verdict().name
  } catch rejected {
    "{rejected.line}: {rejected.message}"
  }
}

fn edited(line: Int, before: Str, after: Str) -> Text {
  var lines = sample()
  expect lines[line - 1].contains(before)
  lines[line - 1] = lines[line - 1].replace(before, after)
  outcome(lines)
}

fn ending_with(count: Size, verdict: Str) -> Text {
  outcome(sample()[..count] + [`{"type":"verdict","verdict":"` + verdict + `"}`])
}

expect outcome(sample()) == "proved"
expect ending_with(each(1, 2, 5), "undecided") == "undecided"
expect ending_with(5, "proved") == "6: the verdict is proved, but the lines above it show undecided"
expect ending_with(4, "undecided") == "3: the piece's steps don't end at the problem's time"
expect outcome([]) == "1: the certificate ends without a verdict"
expect outcome(sample()[..7]) == "8: the certificate ends without a verdict"
expect outcome(sample() + sample()) == "9: nothing may follow the verdict"
expect outcome(sample()[1..]) == "1: expected the header"
expect outcome(sample()[..1] + sample()) == "2: there's a second header"
expect outcome(sample()[..2] + sample()[3..]) == "3: the step belongs to no piece"
expect outcome(sample()[..7] + sample()[5..]) == "8: the starting box is already covered"

expect edited(1, ":1,", ":4,") == "1: format 4 isn't known"
expect edited(1, ":1,", ":0,") == "1: format 0 isn't known"
expect edited(1, `"x"`, `"y"`) == "1: the variables aren't the problem's, in the same order"
expect edited(2, "1/2", "1") == "2: the split isn't strictly inside the piece that's next"
expect edited(2, "1/2", "0.51") == "3: this isn't the piece that's next"
expect edited(3, "0.26", "0.24") == "3: the center and the radius don't cover the piece"
expect edited(5, `"0.5"`, `"0.51"`) == "5: the step doesn't start at the time that has been reached"
expect edited(7, `"high":3`, `"high":2`) == "7: the solutions may leave the step's enclosure"
expect edited(7, "1.75", "1.752") == "7: the solutions may miss the step's end set"
expect edited(7, "0.001", "0.5") == "6: the piece doesn't end inside the target"
expect edited(7, "0.001", each("1e999", `"NaN"`, "null")).starts_with("7: \"end.errors[0]\"")

// The sample in format 2, with these weights on its second step.
fn weighted(weights: Str) -> Text {
  var lines = sample().map(line => line.replace("]}}", `]},"weights":[1]}`))
  lines[0] = lines[0].replace(":1,", ":2,")
  lines[4] = lines[4].replace(`"weights":[1]`, `"weights":` + weights)
  outcome(lines)
}

expect weighted("[1]") == "proved"
expect weighted("[2]") == "5: the step's frame isn't close enough to orthogonal"

expect weighted(each("[0]", "[-0.0]", "[-1]", "[1e-400]", "[]", "[1,1]"))
  == "5: the step's weights aren't a positive number for each variable"

expect weighted(each("[1e999]", `["NaN"]`, "[null]", "null", "1")).starts_with("5: \"weights")

test "a step in the other format than its header's is rejected" {
  message = "a step has weights in formats 2 and 3, and none in format 1"
  expect edited(1, ":1,", ":2,") == "4: {message}"
  expect edited(5, "]}}", `]},"weights":[1]}`) == "5: {message}"
  expect edited(5, "]}}", `]},"weights":null}`).starts_with("5: \"weights")
}

test "the problem decides what's claimed, and the certificate doesn't" {
  expect outcome(sample(), drift.replace("2.5", "1.9"))
    == "6: the piece doesn't end inside the target"
  expect outcome(sample(), drift.replace("[0, 1]", "[0, 1.001]"))
    == "6: this isn't the piece that's next"
  expect outcome(sample(), drift.replace("= 1", "= 1.1"))
    == "4: the solutions may miss the step's end set"
}

test "every piece has to show every condition, in the step that meets its window" {
  (condition, line) = each(
    ("always x <= 1.9", 7),
    ("never x in [1e-9, 2e-9]", 4),
    ("always x <= 1.4 during [0.95, 0.95]", 5),
    ("always x >= 0.1 during [0, 0]", 4),
    ("never x >= 1.99 during [1, 1]", 7),
  )

  expect outcome(sample(), "{drift}; always x >= -0.02; {condition}")
    == "{line}: the step may break the condition on line 6 of the problem"
}

test "a certificate in an old format serves for conditions that it shows" {
  condition = each("always x in [-0.02, 2.02]", "never x <= 0.7 during [0.75, 1]")
  expect outcome(sample(), "{drift}; {condition}") == "proved"
}

test "no line can be left out" {
  var lines = sample()
  _ = lines.remove(each(0..lines.size))
  expect outcome(lines).contains(": ")
}

// The solution from 1 ends at 2, so nothing can prove this target.
test "no shuffled or damaged certificate proves a false claim" (
  picks: List<u8>,
  position: u16,
  byte: u8,
) {
  false_claim = drift.replace("2.5", "1.999")
  expect outcome(sample()[..1] + picks.map(pick => sample()[pick % 8]), false_claim) != "proved"

  var damaged = sample().join("\n").into_bytes()
  damaged[Int(position) % damaged.size] = byte
  expect outcome(damaged.utf8_lossy().lines().map(line => copy line), false_claim) != "proved"
}

test "a float is written so that it reads back exactly" (bits: u64, number: F64) {
  numbers = [F64.from_bits(bits), number].filter(x => x.is_finite())
  record = certificate.Record.piece(certificate.Piece { box: [], center: numbers, radius: [] })
  expect certificate.read_record(record.line()) == record
}

test "a counterexample disproves only a claim that it breaks" {
  lines = [
    sample()[0],
    sample()[5].replace("piece", "counterexample"),
    sample()[6],
    `{"type":"verdict","verdict":"disproved"}`,
  ]

  expect outcome(lines, drift.replace("2.5", "1.4")) == "disproved"
  expect outcome(lines) == "2: the counterexample doesn't end outside the target"
  expect outcome(lines, drift.replace("[0, 1]", "[0, 0.9]"))
    == "2: the counterexample isn't inside the starting box"
}

// The solutions from [0, 1/2], which are in [0.489, 1.011] after one step, as a breach.
fn breach_after(step_count: Size) -> List<Text> {
  [sample()[0].replace(":1,", ":3,"), sample()[2].replace("piece", "breach")]
    + sample()[3..3 + step_count].map(line => line.replace("]}}", `]},"weights":[1]}`))
    + [`{"type":"verdict","verdict":"disproved"}`]
}

test "a breach may stop at any instant of a window, even the first" {
  (step_count, condition) = each(
    (0, "never x <= 0.52"),
    (0, "always x >= 0.52 during [0, 0]"),
    (1, "never x in [0.48, 1.02] during {each("[0, 1/2]", "[1/2, 1/2]", "[1/2, 1]")}"),
    (2, "always x >= 0 and x^2 <= 0.9"),
  )

  expect outcome(breach_after(step_count), "{drift}; always x <= 9; {condition}") == "disproved"
}

test "a breach is rejected unless its whole box breaks a condition, in that one's window" {
  condition = each(
    "",
    "never x in [0.49, 1.02]",
    "never x in [0.48, 1.02] and x <= 1.01",
    "always x <= 0.49",
    "always x <= 0 during [0, 0.5 - 1e-40]",
    "always x <= 0 during [0.5 + 1e-40, 1]",
  )

  expect outcome(breach_after(1), "{drift}; {condition}")
    == "2: the breach doesn't end in a box that wholly breaks a condition"
}

test "a breach has to start in the box, be verified, stop in time and be in format 3" {
  (lines, text) = (breach_after(2), "{drift}; always x <= 0")
  expect outcome(lines, text.replace("[0, 1]", "[0.001, 1]"))
    == "2: the counterexample isn't inside the starting box"
  expect outcome(lines, text.replace("= 1", "= 1.1"))
    == "3: the solutions may miss the step's end set"
  expect outcome(lines[..2] + lines[3..], text)
    == "3: the step doesn't start at the time that has been reached"
  expect outcome(breach_after(0).map(line => line.replace("0.26", "0.2")), text)
    == "2: the center and the radius don't cover the piece"
  expect outcome(lines, text.replace("time 1", "time 0.999"))
    == "2: the breach's steps go past the problem's time"
  expect outcome(lines.map(line => line.replace(":3,", each(":1,", ":2,"))), text)
    == "2: only format 3 has a breach"
}

expect ending_with(1, "disproved")
  == "2: the verdict is disproved, but the lines above it show undecided"

// In a time of 1, these equations take (x, y, z) to (x + y + z/2, y + z, z).
const shear = """
  x' = y; y' = z; z' = 0
  start x in [0, 2]; start y in [1, 2]; start z in [0, 8]
  target x in [0, 23]; target y in [0, 19]; target z in [-1, 9]
  time 2
  """

// This was worked out by hand, for the piece whose z is within 2 of `middle`. Each radius has 0.002
// to spare, each error 0.001, and each end of an enclosure from 0.05 to 0.1.
fn shear_piece(middle: Int) -> List<Record> {
  z = F64(middle)
  box: Region = [side("0", "2"), side("1", "2"), side("{middle - 2}", "{middle + 2}")]
  first = Step {
    from: exact("0"),
    to: exact("1"),
    enclosure: padded([(0.0, 5.0 + z / 2.0), (1.0, 4.0 + z), (z - 2.0, z + 2.0)]),
    end: Zonotope {
      center: [2.5 + z / 2.0, 1.5 + z, z],
      linear: [[1.002, 0.502, 1.001], [0.0, 0.502, 2.002], [0.0, 0.0, 2.002]],
      frame: matrix.identity(3),
      errors: [0.001, 0.001, 0.001],
    },
  }

  second = Step {
    from: exact("1"),
    to: exact("2"),
    enclosure: padded([(z / 2.0, 10.0 + 2.0 * z), (z - 1.0, 6.0 + 2.0 * z), (z - 2.0, z + 2.0)]),
    end: Zonotope {
      center: [4.0 + 2.0 * z, 1.5 + 2.0 * z, z],
      linear: [[1.002, 1.004, 4.004], [0.0, 0.502, 4.004], [0.0, 0.0, 2.002]],
      frame: [[0.0, 1.0, 0.0], [0.0, 0.0, -1.0], [1.0, 0.0, 0.0]],
      errors: [0.002, 0.0035, 0.003],
    },
  }

  piece = Piece { box, center: [1.0, 1.5, z], radius: [1.002, 0.502, 2.002] }
  [:piece(piece), :step(first), :step(second)]
}

fn padded(ranges: [(F64, F64)]) -> List<Interval> {
  ranges.map(((low, high)) => Interval { low: low - 0.1, high: high + 0.1 })
}

fn shear_proof() -> List<Record> {
  opening: List<Record> = [
    :header(Header { format: 1, variables: ["x", "y", "z"], order: 4 }),
    :split(Split { axis: 2, at: exact("4") }),
  ]

  opening + shear_piece(2) + shear_piece(6) + [Record.verdict(Conclusion { verdict: :proved })]
}

fn shear_outcome(records: [Record], problem_text: Str = shear) -> Text {
  outcome(records.map(record => record.line()), problem_text)
}

fn expect_piece_rejected(message: Str, change: fn(edit Piece)) {
  var records = shear_proof()
  line = each(3, 6)
  if edit records[line - 1] is :piece(piece) { change(edit piece) }
  expect shear_outcome(records) == "{line}: {message}"
}

fn expect_step_rejected(flaw: step.Flaw, change: fn(edit Step)) {
  var records = shear_proof()
  line = each(4, 5, 7, 8)
  if edit records[line - 1] is :step(found) { change(edit found) }
  expect shear_outcome(records) == "{line}: {flaw.message}"
}

expect shear_outcome(shear_proof()) == "proved"

test "a piece whose box is short in any one variable is rejected" {
  expect_piece_rejected("this isn't the piece that's next", (edit piece) => {
    edit cut = piece.box[each(0..3)]
    cut = each(
      Side { ..cut, low: cut.low.plus(exact("1e-40")) },
      Side { ..cut, high: cut.high.minus(exact("1e-40")) },
    )
  })
}

test "a piece whose center or radius is wrong in any one variable is rejected" {
  expect_piece_rejected("the center and the radius don't cover the piece", (edit piece) => {
    axis = each(0..3)
    (shift, loss) = each((0.003, 0.0), (-0.003, 0.0), (0.0, 0.003))
    piece.center[axis] += shift
    piece.radius[axis] -= loss
  })
}

test "an enclosure that's wrong at any one end is rejected on its line" {
  expect_step_rejected(:not_enclosed, (edit found) => {
    edit bounds = found.enclosure[each(0..3)]
    if each(true, false) { bounds.low += 0.1 } else { bounds.high -= 0.1 }
  })
}

test "an end set that's wrong in any one number is rejected on its line" {
  expect_step_rejected(:end_too_small, (edit found) => {
    axis = each(0..3)
    match each(0..3) {
      0 => found.end.errors[axis] -= 0.0011
      1 => found.end.center[axis] += each(0.0011, -0.0011)
      else => found.end.linear[axis][each(0..3)] += each(0.0011, -0.0011)
    }
  })
}

test "a frame that's skewed in any one entry is rejected on its line" {
  expect_step_rejected(
    :skewed_frame,
    (edit found) => found.end.frame[each(0..3)][each(0..3)] += 0.6,
  )
}

test "a target that's missed in any one variable, on either side, isn't proved" {
  (target, narrower, line) = each(
    ("[0, 23]", "[2, 23]", 3),
    ("[0, 23]", "[0, 22]", 6),
    ("[0, 19]", "[1, 19]", 3),
    ("[0, 19]", "[0, 18]", 6),
    ("[-1, 9]", "[0, 9]", 3),
    ("[-1, 9]", "[-1, 8]", 6),
  )

  expect shear_outcome(shear_proof(), shear.replace(target, narrower))
    == "{line}: the piece doesn't end inside the target"
}

test "a proof doesn't serve if any one equation differs" {
  equation = each("x' = y", "y' = z", "z' = 0")
  expect shear_outcome(
    shear_proof(),
    shear.replace(equation, "{equation} + {each("x", "y", "z")}/500"),
  ) == "4: the solutions may miss the step's end set"
}

test "a split along another axis, or the variables in another order, is rejected" {
  var split = shear_proof(), renamed = shear_proof()
  split[1] = :split(Split { axis: each(0, 1, 3), at: exact("4") })
  expect shear_outcome(split) == "2: the split isn't strictly inside the piece that's next"
  renamed[0] = :header(Header { format: 1, variables: ["x", "z", "y"], order: 4 })
  expect shear_outcome(renamed) == "1: the variables aren't the problem's, in the same order"
}

// Another checker might read such a line differently.
test "a field that's unknown or repeated is rejected" {
  expect edited(2, `"axis"`, each(`"also":1,"axis"`, `"at":"1/2","axis"`)).starts_with("2: ")
}
