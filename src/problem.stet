// A problem file: the equations, the starting box, the target, the conditions and the time.
import scan { Scanner }
import ./condition { Condition, read_condition }
import ./expression { Builder, read_constant, read_name, read_range, token_start }
import ./field { Field }
import ./rational { Rational }
import ./region { Region, Side }

// The claim is that every solution from `start` keeps the conditions, and is in `target` at `time`.
pub data Problem {
  variables: List<Text>,
  field: Field,
  start: Region,
  target: List<Side?>,  // A variable with no side may end anywhere.
  conditions: List<Condition>,
  time: Rational,
}

// The search knows a condition by this. Only what's reported to a user gives its line.
pub type ConditionId = index of Problem.conditions

pub fn Problem.has_target(self) -> Bool { @target.any(side => side is not none) }

pub data ProblemError { message: Text }

// The parts that have been read so far, by variable.
type Draft {
  variables: List<Text>,
  builder: Builder,
  derivatives: List<Size?>,
  start: List<Side?>,
  target: List<Side?>,
  conditions: List<Condition> = [],
  time: Rational? = none,
}

pub fn parse(text: Str) -> Problem {
  lines = text.trim_prefix("\u{feff}").lines()
  refuse_controls(lines)
  var draft = Draft.new(declared_variables(lines))
  for index, line in lines {
    var input = scanner_for(line)
    draft.read_statement(edit input, index + 1) catch error {
      message = match error {
        scan.ParseError(found) => "line {index + 1}, column {found.column}: {found.message}"
        TooDeep(_) => "line {index + 1}: the parentheses are nested too deeply"
      }

      fail ProblemError { message }
    }
  }

  draft.finish()
}

// Even in a comment, one of these could show a reader a claim other than the one that's decided.
fn refuse_controls(lines: [Str]) {
  for index, line in lines {
    chars = line.char_list()
    at = chars.find_where(char => char.is_unsafe_to_print() and char != '\t') else continue
    place = "line {index + 1}, column {at + 1}"
    code = Int(chars[at]).hex(4).upper_ascii()
    fail ProblemError { message: "{place}: the control character U+{code} isn't allowed" }
  }
}

fn scanner_for(line: Str) -> Scanner { scan.new(line, scan.Comments { line: "#" }) }

// An equation declares its variable, which the lines above it may use too.
fn declared_variables(lines: [Str]) -> List<Text> {
  var variables = List<Text>()
  for line in lines {
    var input = scanner_for(line)
    if read_name(edit input) is some(name) and input.eat_token("'") {
      _ = variables.push_unique(name)
    }
  }

  variables
}

fn Draft.new(variables: [Text]) -> Draft {
  Draft {
    variables: copy variables,
    builder: Builder.new(variables),
    derivatives: List.filled(variables.size, none),
    start: List.filled(variables.size, none),
    target: List.filled(variables.size, none),
  }
}

fn Draft.read_statement(edit self, edit input: Scanner, line: Size) {
  if input.skip_to_token() is none { return }
  start = input.offset()
  word = read_name(edit input) else ""
  if @variables.find(word) is some(axis) and input.eat_token("'") {
    if @derivatives[axis] is not none {
      fail input.error_at(start, "{word} already has an equation")
    }

    input.expect_token("=")
    @derivatives[axis] = @builder.read_polynomial(edit input)
  } else if word == "start" {
    read_side(edit input, @variables, edit @start)
  } else if word == "target" {
    read_side(edit input, @variables, edit @target)
  } else if word == "always" {
    @conditions.push(read_condition(edit input, line, :always, @variables))
  } else if word == "never" {
    @conditions.push(read_condition(edit input, line, :never_all, @variables))
  } else if word == "time" {
    if @time is not none { fail input.error_at(start, "the time is given twice") }
    time = read_constant(edit input)
    if time.is_at_most(Rational.from_int(0)) {
      fail input.error_at(start, "the time must be above 0")
    }

    @time = time
  } else {
    fail input.error_at(start, "expected an equation, start, target, always, never or time")
  }

  input.expect_end()
}

// Reads "x in [1, 2]".
fn read_side(edit input: Scanner, variables: [Text], edit sides: [Side?]) {
  start = token_start(edit input)
  name = read_name(edit input) else fail input.error("expected a variable")
  axis = variables.find(name) else fail input.error_at(start, "{name} has no equation")
  if sides[axis] is not none {
    fail input.error_at(start, "this range of {name} is given twice")
  }

  input.expect_token("in")
  sides[axis] =
    read_range(edit input) else fail input.error_at(start, "the range of {name} is empty")
}

fn Draft.finish(self) -> Problem {
  if @variables.is_empty() { fail ProblemError { message: "there are no equations" } }
  var start = List<Side>()
  for axis, side in @start {
    start.push(side else fail ProblemError { message: "{@variables[axis]} has no start" })
  }

  if @target.all(side => side is none) and @conditions.is_empty() {
    fail ProblemError { message: "there's no target or condition" }
  }

  time = @time else fail ProblemError { message: "there's no time" }
  for condition in @conditions {
    if condition.window is some(window) and time.is_below(window.high) {
      fail ProblemError { message: "line {condition.line}: the window ends after time {time}" }
    }
  }

  derivatives = @derivatives.map(node => node else panic("an equation declared each variable"))
  field = Field { nodes: @builder.nodes, derivatives }
  Problem { variables: @variables, field, start, target: @target, conditions: @conditions, time }
}
