import random
import scan
import ./expression { Builder }
import ./helpers { exact, field_in_xyz, holds, problem_of }
import ./polynomials
import ./rational { Rational }

// The equations have to include one for x, and may have one for y.
fn field_of(equations: Str) -> Field {
  y_start = if equations.contains("y'") { "start y in [0, 0]" } else { "" }
  problem_of("{equations}; start x in [0, 0]; {y_start}; target x in [0, 0]; time 1").field
}

fn expect_tight(bounds: Interval, number: Rational) {
  expect holds(bounds, number)
  expect bounds.radius() <= 1e-12 * max(bounds.magnitude(), 1.0)
}

fn expect_coefficients(series: Series, axis: Size, expected: Str) {
  for power, text in expected.words().list() {
    expect_tight(series.coefficient(axis, power), exact(text))
  }
}

test "the series of sine and cosine" {
  series = expand(field_of("x' = y; y' = -x"), [interval.zero, interval.one], 5, interval.one)
  expect_coefficients(series, 0, "0 1 0 -1/6 0 1/120")
  expect_coefficients(series, 1, "1 0 -1/2 0 1/24 0")
}

test "the series of the tangent" {
  series = expand(field_of("x' = 1 + x^2"), [interval.zero], 7, interval.one)
  expect_coefficients(series, 0, "0 1 0 1/3 0 2/15 0 17/315")
}

// The solution is x0 / (1 - x0 t), so its coefficients are the powers of x0.
test "a box's series and its derivative hold those of each point" (hundredths: i8) {
  field = field_of(each("x' = x^2", "x' = (x + 1) * (x - 1) + 1", "x' = (2*x) * x / 2"))
  start = exact("{hundredths}/100")
  series =
    expand(field, [Interval.of(start).plus(Interval { low: -0.1, high: 0.0 })], 8, interval.one)
  slopes = series.derivative(field, 0)
  var power_of_start = exact("1")
  for power in 0..=8 {
    expect holds(slopes.coefficient(0, power), power_of_start.times(exact("{power + 1}")))
    power_of_start = power_of_start.times(start)
    expect holds(series.coefficient(0, power), power_of_start)
  }
}

// The solution is x0 e^(y t).
test "derivatives with respect to each of two variables" {
  field = field_of("x' = x * y; y' = 0")
  series = expand(field, [Interval.point(3.0), Interval.point(2.0)], 4, interval.one)
  expect_coefficients(series.derivative(field, 0), 0, "1 2 2 4/3 2/3")
  expect_coefficients(series.derivative(field, 1), 0, "0 3 6 6 4")
  expect_coefficients(series.derivative(field, 0), 1, "0 0 0 0 0")
  expect_coefficients(series.derivative(field, 1), 1, "1 0 0 0 0")
}

test "a polynomial is evaluated with and without its remainder" {
  field = field_of("x' = x")
  series = expand(field, [interval.one], 2, interval.one)
  half = Interval.point(0.5)
  expect_tight(series.at(half)[0], exact("1.625"))
  expect_tight(
    series.with_remainder_at(expand(field, [Interval.point(6.0)], 3, interval.one), half)[0],
    exact("1.75"),
  )
}

test "the coefficients are scaled by the duration, which keeps them in range" {
  (rate, duration) = each(("1e100", "1e-100"), ("1e-100", "1e100"))
  field = field_of("x' = {rate} * x")
  series = expand(field, [interval.one], 5, Interval.of(exact(duration)))
  expect_coefficients(series, 0, "1 1 1/2 1/6 1/24 1/120")
  expect_coefficients(series.derivative(field, 0), 0, "1 1 1/2 1/6 1/24 1/120")
}

// The k-th coefficient is the k-th rate of change along the solutions, times duration^k / k!.
test "random equations have the coefficients that differentiating them gives" (seed: u64) {
  var rng = random.new(seed)
  written = List.filled_by(3, _ => polynomials.random_expression(edit rng, 2))
  equations = written.map(each_one => each_one.1)
  field = field_in_xyz("x' = {written[0].0}; y' = {written[1].0}; z' = {written[2].0}")
  point = List.filled_by(3, _ => exact("{rng.below(19) - 9}/9"))
  series = expand(field, point.map(x => Interval.of(x)), 4, Interval.of(exact("1/3")))
  slopes = List.filled_by(3, axis => series.derivative(field, axis))
  for axis in 0..3 {
    var rate = polynomials.variable(axis), scale = exact("1")
    for power in 1..=4 {
      rate = rate.rate_along(equations)
      scale = scale.times(exact("1/{3 * power}"))
      expect_tight(series.coefficient(axis, power), rate.at(point).times(scale))
      for along, slope in slopes {
        expect_tight(slope.coefficient(axis, power), rate.derivative(along).at(point).times(scale))
      }
    }
  }
}

test "so has another polynomial along their solutions" (seed: u64) {
  var rng = random.new(seed)
  written = List.filled_by(4, _ => polynomials.random_expression(edit rng, 2))
  equations = written[..3].map(each_one => each_one.1)
  field = field_in_xyz("x' = {written[0].0}; y' = {written[1].0}; z' = {written[2].0}")
  var input = scan.new(written[3].0), builder = Builder.new(["x", "y", "z"])
  node = builder.read_polynomial(edit input)

  point = List.filled_by(3, _ => exact("{rng.below(19) - 9}/9"))
  box = point.map(x => Interval.of(x))
  solutions = expand(field, box, 3, Interval.of(exact("1/3")))
  series = solutions.along(builder.nodes)
  var rate = written[3].1, scale = exact("1")
  expect_tight(values(builder.nodes, box)[node], rate.at(point))
  for power in 0..=3 {
    expect_tight(series.coefficient(node, power), rate.at(point).times(scale))
    for axis in 0..3 {
      slopes = series.derivative_along(builder.nodes, solutions.derivative(field, axis))
      expect_tight(slopes.coefficient(node, power), rate.derivative(axis).at(point).times(scale))
    }

    rate = rate.rate_along(equations)
    scale = scale.times(exact("1/{3 * (power + 1)}"))
  }
}

// A real problem's constants are so narrow that later widening would hide the loss of their width.
// The solution of x' = a x + b from 0 begins with b t + a b t² / 2.
test "the whole of a constant's interval counts, and the whole of the duration's" {
  wide = Interval { low: 1.0, high: 2.0 }
  field = Field {
    nodes: [:variable, :scaled(wide, 0), :constant(wide), :sum(1, 2)],
    derivatives: [3],
  }

  series = expand(field, [interval.zero], 2, wide)
  slopes = series.derivative(field, 0)
  (a, b, duration) = (each(1, 2), each(1, 2), each(1, 2))
  expect holds(series.coefficient(0, 1), exact("{b * duration}"))
  expect holds(series.coefficient(0, 2), exact("{a * b * duration * duration}/2"))
  expect holds(slopes.coefficient(0, 1), exact("{a * duration}"))
}
