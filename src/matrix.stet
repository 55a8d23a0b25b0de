// Square matrices, as lists of rows.
import ./interval { Interval }

pub type Floats = List<List<F64>>
pub type Matrix = List<List<Interval>>

pub fn diagonal(entries: [F64]) -> Floats {
  List.filled_by(entries.size, i => List.filled_by(entries.size, j => if i == j {
    entries[i]
  } else {
    0.0
  }))
}

pub fn identity(size: Size) -> Floats { diagonal(List.filled(size, 1.0)) }

pub fn is_square(rows: Floats, size: Size) -> Bool {
  rows.size == size and rows.all(row => row.size == size)
}

pub fn points(numbers: [F64]) -> List<Interval> { numbers.map(x => Interval.point(x)) }

pub fn exact(rows: Floats) -> Matrix { rows.map(row => points(row)) }

pub fn transposed(rows: Matrix) -> Matrix {
  List.filled_by(rows.size, j => rows.map(row => row[j]))
}

pub fn add(left: [Interval], right: [Interval]) -> List<Interval> {
  require left.size == right.size

  List.filled_by(left.size, i => left[i].plus(right[i]))
}

pub fn subtract(left: [Interval], right: [Interval]) -> List<Interval> {
  require left.size == right.size

  List.filled_by(left.size, i => left[i].minus(right[i]))
}

pub fn difference(left: Matrix, right: Matrix) -> Matrix {
  require left.size == right.size

  List.filled_by(left.size, i => subtract(left[i], right[i]))
}

pub fn dot(left: [Interval], right: [Interval]) -> Interval {
  require left.size == right.size

  var sum = interval.zero
  for i, entry in left { sum = sum.plus(entry.times(right[i])) }
  sum
}

pub fn apply(rows: Matrix, vector: [Interval]) -> List<Interval> {
  rows.map(row => dot(row, vector))
}

// The box that holds `rows` × u, for every u whose entries are all from -1 to 1.
pub fn spread(rows: Matrix) -> List<Interval> {
  apply(rows, List.filled(rows.size, Interval.within(1.0)))
}

pub fn product(left: Matrix, right: Matrix) -> Matrix {
  columns = transposed(right)
  left.map(row => apply(columns, row))
}

// Encloses the inverse of a matrix B, or returns none unless it's nearly orthogonal once each row
// has been multiplied by its weight, if there are any. With W = diag(weights), B⁻¹ = (W B)⁻¹ W.
pub fn inverse_of_frame(rows: Floats, weights: List<F64>?) -> Matrix? {
  claim if result is some(inverse) { inverse.size == rows.size }

  // Multiplying by 1 would widen the result, and certificates in format 1 have no slack for that.
  factors = points(weights else return inverse_of_orthogonal(exact(rows)))
  weighted = List.filled_by(rows.size, i => points(rows[i]).map(entry => entry.times(factors[i])))
  inverse = try inverse_of_orthogonal(weighted)
  inverse.map(row => List.filled_by(row.size, j => row[j].times(factors[j])))
}

// Encloses the inverse of a matrix B that's nearly orthogonal, or returns none if it isn't.
//
// Let D = I - BᵀB, and let d be the largest sum of magnitudes in a row of D. If d < 1/2, then B has
// the inverse (I + D + D² + …) Bᵀ, and no entry of D + D² + … is larger than d / (1 - d) < 2d.
fn inverse_of_orthogonal(frame: Matrix) -> Matrix? {
  claim if result is some(inverse) { inverse.size == frame.size }

  transpose = transposed(frame)
  unit = exact(identity(frame.size))
  var defect = 0.0
  for sum in spread(difference(unit, product(transpose, frame))) {
    defect = max(defect, sum.magnitude())
  }

  if not (defect < 0.5) { return none }

  tail = Interval.within(interval.up(2.0 * defect))
  product(unit.map(row => row.map(entry => entry.plus(tail))), transpose)
}
