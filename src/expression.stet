// Reads a polynomial with rational coefficients. It isn't multiplied out, since the form that its
// author chose usually gives tighter intervals. Parts that have no variable are worked out exactly.
import scan { Scanner }
import ./field { Node }
import ./interval { Interval }
import ./rational { Rational }
import ./region { Side }

// Without a limit, a few nested powers would fill the memory. This is over 1,200 digits.
const max_constant_bits = 4096

const digits = ascii_set("0123456789")
const name_characters = ascii_set_where(c => c.is_letter() or c.is_digit() or c == '_')

// What a part of an expression comes to.
type Term = constant(Rational) | node(Size)

// Collects the nodes of all the equations, or of one condition.
pub type Builder {
  variables: List<Text>,
  pub readonly nodes: List<Node>,
  pub readonly numbers: Map<Size, Rational> = Map(),  // the exact constant or factor of a node
}

pub fn Builder.new(variables: [Text]) -> Builder {
  Builder { variables: copy variables, nodes: variables.map(_ => Node.variable) }
}

// Reads a polynomial, and returns the position of its node.
pub fn Builder.read_polynomial(edit self, edit input: Scanner) -> Size {
  term = @read_sum(edit input)
  @node_for(term)
}

// Reads "P <= Q", "P >= Q" or "P in [a, b]". Returns the positions of one or two nodes, which are
// all at most 0 just where the test holds.
pub fn Builder.read_test(edit self, edit input: Scanner) -> List<Size> {
  left = @read_sum(edit input)
  if eat_word(edit input, "in") {
    start = token_start(edit input)
    range = read_range(edit input) else fail input.error_at(start, "the range is empty")
    below = @difference(:constant(range.low), left)
    above = @difference(left, :constant(range.high))
    return [below, above]
  }

  is_at_most = input.eat_token("<=")
  if not is_at_most and not input.eat_token(">=") { fail input.error("expected <=, >= or in") }
  right = @read_sum(edit input)
  [if is_at_most { @difference(left, right) } else { @difference(right, left) }]
}

// Reads "[1, 2]". Returns none if the ends are the wrong way round.
pub fn read_range(edit input: Scanner) -> Side? {
  input.expect_token("[")
  low = read_constant(edit input)
  input.expect_token(",")
  high = read_constant(edit input)
  input.expect_token("]")
  if high.is_below(low) { none } else { Side { low, high } }
}

pub fn read_constant(edit input: Scanner) -> Rational {
  var builder = Builder.new([])
  :constant(value) = builder.read_sum(edit input) else panic("there are no variables")
  value
}

// Returns none if no name comes next.
pub fn read_name(edit input: Scanner) -> Text? {
  first = try input.skip_to_token()
  if first.is_digit() or not name_characters.has(first) { return none }
  input.eat_while(name_characters)
}

pub fn eat_word(edit input: Scanner, word: Str) -> Bool { input.eat_keyword(word, name_characters) }

pub fn token_start(edit input: Scanner) -> Size {
  _ = input.skip_to_token()
  input.offset()
}

fn Builder.read_sum(edit self, edit input: Scanner) -> Term {
  max_depth 1000

  var sum = @read_product(edit input)
  loop {
    is_subtracted = input.eat_token("-")
    if not is_subtracted and not input.eat_token("+") { return sum }
    var next = @read_product(edit input)
    if is_subtracted { next = @negate(next) }
    sum = checked(@add(sum, next), input)
  }
}

fn Builder.read_product(edit self, edit input: Scanner) -> Term {
  var product = @read_factor(edit input)
  loop {
    is_divided = input.eat_token("/")
    if not is_divided and not input.eat_token("*") { return product }
    start = token_start(edit input)
    var next = @read_factor(edit input)
    if is_divided {
      :constant(divisor) =
        next else fail input.error_at(start, "a polynomial can only be divided by a number")
      next = :constant(divisor.reciprocal() else fail input.error_at(start, "division by zero"))
    }

    product = checked(@multiply(product, next), input)
  }
}

// A sign applies after a power, so -x^2 is -(x^2).
fn Builder.read_factor(edit self, edit input: Scanner) -> Term {
  is_negated = input.eat_token("-")
  if not is_negated { _ = input.eat_token("+") }
  var factor = @read_atom(edit input)
  if input.eat_token("^") {
    start = token_start(edit input)
    exponent = input.eat_while(digits).to_int()
      else fail input.error_at(start, "expected a whole exponent, 0 or more")
    factor = @raise(factor, exponent, input)
  }

  if is_negated { @negate(factor) } else { factor }
}

fn Builder.read_atom(edit self, edit input: Scanner) -> Term {
  if input.eat_token("(") {
    inner = @read_sum(edit input)
    input.expect_token(")")
    return inner
  }

  start = token_start(edit input)
  if read_name(edit input) is some(name) {
    if @variables.is_empty() { fail input.error_at(start, "expected a number") }
    return :node(@variables.find(name) else fail input.error_at(start, "{name} has no equation"))
  }

  input.skip_while(digits)
  if input.eat(".") { input.skip_while(digits) }
  if input.offset() == start { fail input.error("expected a number, a variable or (") }
  if input.eat("e") or input.eat("E") {
    _ = input.eat("-") or input.eat("+")
    input.skip_while(digits)
  }

  number = Rational.parse(input.text_since(start))
    else fail input.error_at(start, "this number is malformed or too long")
  checked(:constant(number), input)
}

// Every constant goes through here as it's made.
fn checked(take term: Term, input: Scanner) -> Term {
  if term is :constant(value) {
    if value.bit_length() > max_constant_bits {
      fail input.error("a number here takes over {max_constant_bits} bits to hold exactly")
    }

    if not Interval.of(value).is_bounded() {
      fail input.error("a number here is too large for floating point")
    }
  }

  term
}

fn Builder.push(edit self, node: Node) -> Size {
  @nodes.push(node)
  @nodes.size - 1
}

fn Builder.push_with_number(edit self, node: Node, number: Rational) -> Size {
  @numbers[@nodes.size] = number
  @push(node)
}

fn Builder.node_for(edit self, term: Term) -> Size {
  match term {
    :constant(value) => @push_with_number(:constant(Interval.of(value)), value)
    :node(position) => position
  }
}

fn Builder.negate(edit self, term: Term) -> Term {
  match term {
    :constant(value) => :constant(value.negated())
    :node(position) => :node(@push(:negation(position)))
  }
}

fn Builder.add(edit self, left: Term, right: Term) -> Term {
  if left is :constant(a) and right is :constant(b) { return :constant(a.plus(b)) }
  first = @node_for(left)
  second = @node_for(right)
  :node(@push(:sum(first, second)))
}

fn Builder.difference(edit self, left: Term, right: Term) -> Size {
  negated = @negate(right)
  term = @add(left, negated)
  @node_for(term)
}

fn Builder.multiply(edit self, left: Term, right: Term) -> Term {
  match (left, right) {
    (:constant(a), :constant(b)) => :constant(a.times(b))
    (:constant(factor), :node(a)) | (:node(a), :constant(factor)) =>
      :node(@push_with_number(:scaled(Interval.of(factor), a), factor))
    (:node(a), :node(b)) => :node(@push(if a == b { :square(a) } else { :product(a, b) }))
  }
}

fn Builder.raise(edit self, base: Term, exponent: Int, input: Scanner) -> Term {
  if exponent == 0 { return :constant(Rational.from_int(1)) }
  if exponent == 1 { return copy base }
  half = @raise(base, exponent / 2, input)
  square = checked(@multiply(half, half), input)
  if exponent % 2 == 0 { square } else { checked(@multiply(square, base), input) }
}
