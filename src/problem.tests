import ./helpers { exact, problem_of, side }

const sample = """
  # The lines may come in any order.
  start y in [-1/3, 1/3]
  x' = y   # velocity

  y' = (1 - x^2)*y - x
  start x in [2, 2]
  target y in [0, 1 + 1e-3]
  never x^2 >= y and y in [0, 1] during [1, 22/7]
  time 22/7
  """

fn refusal(text: Str) -> Text {
  _ = problem_of(text) catch error { return error.message }
  "accepted"
}

test "a problem is read, with the variables in the order of their equations" {
  parsed = parse(each(sample, "\u{feff}{sample.replace("\n", "\r\n")}"))
  expect parsed.variables == ["x", "y"]
  expect parsed.start == [side("2", "2"), side("-1/3", "1/3")]
  expect parsed.target == [none, side("0", "1.001")]
  expect parsed.time == exact("22/7")
  expect parsed.field.derivatives == [1, parsed.field.nodes.size - 1]
}

expect refusal("time' = 1; start time in [0, 0]; target time in [0, 2]; time 1") == "accepted"
expect refusal("") == "there are no equations"
expect refusal("x' = x; target x in [0, 1]; time 1") == "x has no start"
expect refusal("x' = x; start x in [0, 1]; time 1") == "there's no target or condition"
expect refusal("x' = x; start x in [0, 1]; target x in [0, 1]") == "there's no time"
expect refusal("x' = x;x' = 1") == "line 2, column 1: x already has an equation"
expect refusal("x' = x;start y in [0, 1]") == "line 2, column 7: y has no equation"
expect refusal("x' = x;start x in [1, 0]") == "line 2, column 7: the range of x is empty"

expect refusal("x' = x;target x in [0, 1];target x in [0, 2]")
  == "line 3, column 8: this range of x is given twice"

expect refusal(each("time 0", "time -1")) == "line 1, column 1: the time must be above 0"
expect refusal("time 1;time 1") == "line 2, column 1: the time is given twice"

expect refusal("x = 1")
  == "line 1, column 1: expected an equation, start, target, always, never or time"

expect refusal("x' = 2 x").starts_with("line 1, column 8: ")
expect refusal("x' = {"(".repeat(2000)}") == "line 1: the parentheses are nested too deeply"

test "conditions may come anywhere, be repeated and stand in for a target" {
  parsed = problem_of("always x <= 1;x' = 1;;always x <= 1;start x in [0, 0];time 1;never x >= 2")
  expect parsed.conditions.map(found => (found.line, found.kind))
    == [(1, condition.Kind.always), (4, condition.Kind.always), (7, condition.Kind.never_all)]
  expect not parsed.has_target()
}

test "a condition adds nothing to the equations" {
  expect parse(sample).field == parse(sample.replace("never", "# never")).field
}

test "a variable may be called by any word of a condition" {
  name = each("always", "never", "and", "during", "in")
  plain = "x' = -x; start x in [0, 1]; target x in [0, 1]; time 1"
  text = "{plain}; always x <= x and x in [0, 1] during [0, 1]; never x >= 2*x"
  expect Problem { ..problem_of(text.replace("x", name)), variables: ["x"] } == problem_of(text)
}

expect refusal("x' = 1;start x in [0, 0];always x <= 5 during [0.5, 1 + 1e-40];time 1")
  == "line 3: the window ends after time 1"

expect refusal("x' = 1;never x > 5") == "line 2, column 9: expected <=, >= or in"
expect refusal("x' = 1;always") == "line 2, column 7: expected a number, a variable or ("

test "a damaged problem is read or refused, without a panic" (position: u16, byte: u8?) {
  var damaged = copy sample.bytes
  at = Int(position) % damaged.size
  if byte is some(replacement) { damaged[at] = replacement } else { damaged.truncate(at) }
  _ = refusal(damaged.utf8_lossy())
}

// Unicode's controls, its line and paragraph separators, and what overrides the text's direction.
fn can_change_layout(code: u32) -> Bool {
  code is 0..=8 | 0xb..=0x1f | 0x7f..=0x9f | 0x2028..=0x202e | 0x2066..=0x2069
}

test "nothing can make a problem look different to its reader, wherever it's put" (position: u16) {
  text = "{sample} # the end".replace("\n", "\r\n")
  at = Int(position) % (text.size + 1)
  line = text[..at].count("\n") + 1
  for code in 0..0x2100 {
    if not can_change_layout(u32(code)) { continue }
    hidden = Char.of(u32(code)) else panic("it's no surrogate")
    message = refusal("{text[..at]}{hidden}{text[at..]}")
    expect message.starts_with("line {line}, ")
  }
}

// The first line isn't blamed for the equation that the character hides.
expect refusal("start x in [0, 1];x\u{7f}' = 1")
  == "line 2, column 2: the control character U+007F isn't allowed"

test "tabs, and comments in any script, don't change a problem" {
  expect parse(
    sample.replace("velocity", "Poincaré ẋ ≤ π, скорость, 速度, מהירות").replace(" ", "\t")
  ) == parse(sample)
}
