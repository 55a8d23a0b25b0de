// Polynomials in x, y and z that are multiplied out exactly. They're a slow model of the equations,
// which shares nothing with the parser or with the recurrences in taylor.stet.
import random { Rng }
import ./helpers { exact }
import ./rational { Rational }

// Each term's coefficient, by its powers of the variables.
pub type Polynomial { terms: Map<[Int; 3], Rational> = Map() }

fn Polynomial.add_term(edit self, powers: [Int; 3], coefficient: Rational) {
  edit sum = @terms.get_or_insert(powers, Rational.from_int(0))
  sum = sum.plus(coefficient)
}

fn constant(text: Str) -> Polynomial {
  var result = Polynomial {}
  result.add_term([0, 0, 0], exact(text))
  result
}

pub fn variable(axis: Size) -> Polynomial {
  var result = Polynomial {}, powers = [0, 0, 0]
  powers[axis] = 1
  result.add_term(powers, exact("1"))
  result
}

fn Polynomial.plus(self, other: Polynomial) -> Polynomial {
  var result = self
  for powers, coefficient in other.terms { result.add_term(powers, coefficient) }
  result
}

fn Polynomial.times(self, other: Polynomial) -> Polynomial {
  var result = Polynomial {}
  for p, a in @terms {
    for q, b in other.terms {
      result.add_term([p[0] + q[0], p[1] + q[1], p[2] + q[2]], a.times(b))
    }
  }

  result
}

pub fn Polynomial.derivative(self, axis: Size) -> Polynomial {
  var result = Polynomial {}
  for powers, coefficient in @terms {
    if powers[axis] == 0 { continue }
    var lowered = powers
    lowered[axis] -= 1
    result.add_term(lowered, coefficient.times(Rational.from_int(powers[axis])))
  }

  result
}

// Its rate of change along the solutions of these equations.
pub fn Polynomial.rate_along(self, equations: [Polynomial]) -> Polynomial {
  var result = Polynomial {}
  for axis, equation in equations { result = result.plus(@derivative(axis).times(equation)) }
  result
}

pub fn Polynomial.at(self, point: [Rational]) -> Rational {
  var sum = exact("0")
  for powers, coefficient in @terms {
    var term = coefficient
    for axis, power in powers {
      for _ in 0..power { term = term.times(point[axis]) }
    }

    sum = sum.plus(term)
  }

  sum
}

// Returns an expression as a problem file would have it, and what it means.
pub fn random_expression(edit rng: Rng, depth: Size) -> (Text, Polynomial) {
  if depth == 0 {
    axis = rng.below(4)
    if axis < 3 { return (["x", "y", "z"][axis], variable(axis)) }
    number = "{rng.below(19) - 9}/7"
    return ("({number})", constant(number))
  }

  (a, left) = random_expression(edit rng, depth - 1)
  (b, right) = random_expression(edit rng, rng.below(depth))
  match rng.below(5) {
    0 => ("({a} + {b})", left.plus(right))
    1 => ("({a} - {b}/3)", left.plus(right.times(constant("-1/3"))))
    2 => ("(-{b} + 0.1*{a})", right.times(constant("-1")).plus(left.times(constant("1/10"))))
    3 => ("({a}*{b})", left.times(right))
    else => {
      exponent = rng.below(4)
      var power = constant("1")
      for _ in 0..exponent { power = power.times(right) }
      ("({a} - {b}^{exponent})", left.plus(power.times(constant("-1"))))
    }
  }
}
