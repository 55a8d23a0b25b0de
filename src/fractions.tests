// Vectors and matrices of exact fractions, for tests to compare with. This shares no code with
// matrix.stet.
import random { Rng }
import ./helpers { exact, exact_float }
import ./rational { Rational }

pub type Vector = List<Rational>

pub fn of(numbers: [F64]) -> Vector { numbers.map(x => exact_float(x)) }

pub fn of_rows(rows: [List<F64>]) -> List<Vector> { rows.map(row => of(row)) }

pub fn add(left: Vector, right: Vector) -> Vector {
  List.filled_by(left.size, i => left[i].plus(right[i]))
}

pub fn subtract(left: Vector, right: Vector) -> Vector { add(left, right.map(x => x.negated())) }

pub fn apply(rows: [Vector], vector: Vector) -> Vector {
  rows.map(row => {
    var sum = exact("0")
    for j, entry in row { sum = sum.plus(entry.times(vector[j])) }
    sum
  })
}

// Gauss-Jordan elimination.
pub fn inverse(square: [Vector]) -> List<Vector> {
  size = square.size
  var rows = List.filled_by(size, i => {
    square[i] + List.filled_by(size, j => Rational.from_int(if i == j { 1 } else { 0 }))
  })

  for j in 0..size {
    below = rows[j..].find_where(row => row[j] != exact("0")) else panic("it has no inverse")
    rows.swap(j, j + below)
    scale = rows[j][j].reciprocal() else panic("the pivot isn't 0")
    pivot = rows[j].map(x => x.times(scale))
    rows = rows.map(row => subtract(row, pivot.map(x => x.times(row[j]))))
    rows[j] = pivot
  }

  rows.map(row => copy row[size..])
}

// Numbers from -limit to limit that use all their bits.
pub fn random_floats(edit rng: Rng, size: Size, limit: F64) -> List<F64> {
  List.filled_by(size, _ => (2.0 * rng.float() - 1.0) * limit)
}

pub fn random_square(edit rng: Rng, size: Size, limit: F64) -> List<List<F64>> {
  List.filled_by(size, _ => random_floats(edit rng, size, limit))
}

// A corner of the box from -1 to 1.
pub fn random_signs(edit rng: Rng, size: Size) -> List<F64> {
  List.filled_by(size, _ => if rng.below(2) == 0 { -1.0 } else { 1.0 })
}

// An orthogonal matrix, with up to `noise` added to each entry. It's a reflection whose rows are
// shuffled, so that it seldom equals its transpose.
pub fn random_frame(edit rng: Rng, size: Size, noise: F64) -> List<List<F64>> {
  normal = random_floats(edit rng, size, 1.0)
  scale = 2.0 / normal.sum(x => x * x)
  var rows = random_square(edit rng, size, noise)
  for i in 0..size {
    rows[i][i] += 1.0
    for j in 0..size { rows[i][j] -= scale * normal[i] * normal[j] }
  }

  rng.shuffle(edit rows)
  rows
}

// Positive numbers, up to this many powers of ten on either side of 1.
pub fn random_weights(edit rng: Rng, size: Size, powers: Size) -> List<F64> {
  random_floats(edit rng, size, F64(powers)).map(power => F64(10).pow(power))
}

// The matrix that these weights turn into `rows`.
pub fn unweighted(rows: [List<F64>], weights: [F64]) -> List<List<F64>> {
  List.filled_by(rows.size, i => rows[i].map(entry => entry / weights[i]))
}
