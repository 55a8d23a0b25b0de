import ./helpers { exact, holds }

fn constant(text: Str) -> Rational {
  var input = scan.new(text)
  value = read_constant(edit input)
  input.expect_end()
  value
}

// Returns the nodes that follow those of x and y, which are at 0 and 1.
fn nodes(text: Str) -> List<Node> {
  var input = scan.new(text), builder = Builder.new(["x", "y"])
  _ = builder.read_polynomial(edit input)
  input.expect_end()
  copy builder.nodes[2..]
}

fn refusal(text: Str) -> Text {
  _ = nodes(text) catch scan.ParseError(error) { return "{error.column}: {error.message}" }
  "accepted"
}

expect constant("1 - 2 - 3") == exact("-4")
expect constant("1 + 2 * 3^2") == exact("19")
expect constant("12 / 2 / 3 * 5") == exact("10")
expect constant("-2^2") == exact("-4")
expect constant("(-2)^5 * -1") == exact("32")
expect constant("8/3^2") == exact("8/9")
expect constant("0.1 + 2e-1 + 7^0") == exact("1.3")
expect constant("x") fails scan.ParseError { message: "expected a number", .. }

expect nodes("x - y") == [:negation(1), :sum(0, 2)]
expect nodes("x * x") == [:square(0)]
expect nodes("y^5") == [:square(1), :square(2), :product(3, 1)]
expect nodes("x / (1 + 2)") == [:scaled(Interval.of(exact("1/3")), 0)]
expect nodes("2 * 3") == [:constant(Interval.of(exact("6")))]

expect refusal("x + z") == "5: z has no equation"
expect refusal("1 / x") == "5: a polynomial can only be divided by a number"
expect refusal("x / (1 - 1)") == "5: division by zero"
expect refusal("x^-1") == "3: expected a whole exponent, 0 or more"
expect refusal("x +") == "4: expected a number, a variable or ("
expect refusal("1e * x") == "1: this number is malformed or too long"
expect refusal("1e400") == "6: a number here is too large for floating point"
expect refusal("0.5^999999999") == "14: a number here takes over 4096 bits to hold exactly"
expect nodes(each("2x", "x y", "x^0.5", "x^2^3", "(x")) fails scan.ParseError { .. }
expect nodes("(".repeat(2000)) fails TooDeep {}

test "a constant that no float equals is kept inside an interval" (top: Int, bottom: u32) {
  text = "{top}/{Int(bottom) + 1}"
  expect nodes(text) is [:constant(bounds)] and holds(bounds, exact(text))
  expect nodes("{text} * y") is [:scaled(factor, 1)] and holds(factor, exact(text))
}
