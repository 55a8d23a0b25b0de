import ./helpers { exact_float, holds }

test "a product goes by rows and then columns" {
  left = exact([[1.0, 2.0], [3.0, 4.0]])
  result = product(left, exact([[0.0, 1.0], [10.0, 0.0]]))
  expect holds(result[0][0], helpers.exact("20")) and holds(result[0][1], helpers.exact("1"))
  expect holds(result[1][0], helpers.exact("40")) and holds(result[1][1], helpers.exact("3"))
  expect result.all(row => row.all(entry => entry.radius() < 1e-12))
}

test "the inverse of a rough rotation holds the exact one" (degrees: u8, noise: [i8; 4]) {
  (sine, cosine) = (F64(degrees).to_radians().sin(), F64(degrees).to_radians().cos())
  rotation = [cosine, -sine, sine, cosine]
  entries = List.filled_by(4, i => rotation[i] + F64(noise[i]) / 2000.0)
  inverse =
    inverse_of_orthogonal([copy entries[..2], copy entries[2..]]) else panic("it's near enough")

  [a, b, c, d] = entries.map(entry => exact_float(entry)) else panic("there are four")
  scale = a.times(d).minus(b.times(c)).reciprocal() else panic("it's invertible")
  expect holds(inverse[0][0], d.times(scale)) and holds(inverse[0][1], b.negated().times(scale))
  expect holds(inverse[1][0], c.negated().times(scale)) and holds(inverse[1][1], a.times(scale))
}

expect inverse_of_orthogonal([[1.0, 1.0], [1.0, 1.0]]) is none
expect inverse_of_orthogonal(diagonal([each(0.0, 2.0, F64.nan(), F64.infinity()), 1.0])) is none
