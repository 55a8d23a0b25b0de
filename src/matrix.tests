import random
import ./fractions
import ./helpers { exact_float, holds }

test "a product goes by rows and then columns" {
  left = exact([[1.0, 2.0], [3.0, 4.0]])
  result = product(left, exact([[0.0, 1.0], [10.0, 0.0]]))
  expect holds(result[0][0], helpers.exact("20")) and holds(result[0][1], helpers.exact("1"))
  expect holds(result[1][0], helpers.exact("40")) and holds(result[1][1], helpers.exact("3"))
  expect result.all(row => row.all(entry => entry.radius() < 1e-12))
}

test "the inverse of a rough rotation holds the exact one" (degrees: u8, noise: [i8; 4]) {
  (sine, cosine) = (F64(degrees).to_radians().sin(), F64(degrees).to_radians().cos())
  rotation = [cosine, -sine, sine, cosine]
  entries = List.filled_by(4, i => rotation[i] + F64(noise[i]) / 2000.0)
  inverse =
    inverse_of_frame([copy entries[..2], copy entries[2..]], none) else panic("it's near enough")

  [a, b, c, d] = entries.map(entry => exact_float(entry)) else panic("there are four")
  scale = a.times(d).minus(b.times(c)).reciprocal() else panic("it's invertible")
  expect holds(inverse[0][0], d.times(scale)) and holds(inverse[0][1], b.negated().times(scale))
  expect holds(inverse[1][0], c.negated().times(scale)) and holds(inverse[1][1], a.times(scale))
}

expect inverse_of_frame([[1.0, 1.0], [1.0, 1.0]], none) is none
expect inverse_of_frame(diagonal([each(0.0, 2.0, F64.nan(), F64.infinity()), 1.0]), none) is none

type Dimension = u8 where 1 <= it <= 5

test "in any dimension, results hold those of any matrices in the operands" (
  size: Dimension,
  seed: u64,
) {
  var rng = random.new(seed)
  [a, b, far] = List.filled_by(3, _ => fractions.random_square(edit rng, size, 3.0))
    else panic("there are three")
  (left, right) =
    each((exact(a), exact(b)), (spanning(a, far), exact(b)), (exact(a), spanning(b, far)))
  (exact_a, exact_b) = (fractions.of_rows(a), fractions.of_rows(b))
  (products, differences) = (product(left, right), difference(left, right))
  for j in 0..Int(size) {
    column = fractions.apply(exact_a, exact_b.map(row => row[j]))
    expect_holds(products.map(row => row[j]), column)
    expect_holds(differences[j], fractions.subtract(exact_a[j], exact_b[j]))
    expect_holds(add(left[j], right[j]), fractions.add(exact_a[j], exact_b[j]))
    expect_holds(apply(left, right[j]), fractions.apply(exact_a, exact_b[j]))
    for way in [1.0, -1.0] {
      farthest = fractions.of(a[j].map(entry => entry.sign() * way))
      expect_holds(spread(left), fractions.apply(exact_a, farthest))
    }
  }
}

// Each entry has an end from each matrix.
fn spanning(first: Floats, second: Floats) -> Matrix {
  List.filled_by(first.size, i => List.filled_by(first.size, j => {
    Interval { low: min(first[i][j], second[i][j]), high: max(first[i][j], second[i][j]) }
  }))
}

fn expect_holds(bounds: [Interval], numbers: fractions.Vector) {
  expect bounds.size == numbers.size
  for i, number in numbers { expect holds(bounds[i], number) }
}

fn expect_holds_inverse(inverse: Matrix, rows: Floats) {
  for i, row in fractions.inverse(fractions.of_rows(rows)) { expect_holds(inverse[i], row) }
}

test "in any dimension, an inverse holds the exact one" (size: Dimension, seed: u64) {
  var rng = random.new(seed)
  for noise in [0.0, 0.01, 0.1, 0.3] {
    rows = fractions.random_frame(edit rng, size, noise)
    if inverse_of_frame(rows, none) is some(inverse) {
      expect_holds_inverse(inverse, rows)
    } else {
      expect noise > 0.01
    }
  }
}

// The bound on the series is tightest for a column whose length is just over the root of 1/2.
test "a frame is inverted up to a defect of one half, in any one column, and no further" {
  var rows = identity(3)
  axis = each(0..3)
  (within, beyond) = each((0.7072, 0.7071), (1.2247, 1.2248))
  rows[axis][axis] = within
  expect_holds_inverse(inverse_of_frame(rows, none) else panic("it's near enough"), rows)
  rows[axis][axis] = beyond
  expect inverse_of_frame(rows, none) is none
}

test "an inverse holds the exact one, however far apart the weights are" (
  size: Dimension,
  seed: u64,
) {
  var rng = random.new(seed)
  weights = fractions.random_weights(edit rng, size, each(3, 150))
  rows = fractions.unweighted(fractions.random_frame(edit rng, size, each(0.0, 0.01)), weights)
  expect_holds_inverse(inverse_of_frame(rows, weights) else panic("it's near enough"), rows)
}

test "a frame isn't inverted with weights that don't make it orthogonal" {
  rows: Floats = [[0.6, -0.8], [8e-21, 6e-21]]
  var weights: List<F64> = [1.0, 1e20]
  expect inverse_of_frame(rows, weights) is not none
  weights[each(0, 1)] *= each(0.0, 0.5, 2.0, 1e288, F64.infinity(), F64.nan())
  expect inverse_of_frame(rows, weights) is none
}
