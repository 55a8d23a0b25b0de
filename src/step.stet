// One validated Taylor step. This is the mathematics that a certificate rests on.
import json { Json }
import ./field { Field }
import ./interval { Interval }
import ./matrix { Floats, Matrix }
import ./rational { Rational, at_most }
import ./taylor { Series }
import ./zonotope { Zonotope }

// The degree of the Taylor polynomials. Higher ones gain nothing in 53 bits.
pub type Order = u8 where 4 <= it <= 60

// Says that the solutions exist from one time to the other, stay inside the enclosure, and end in
// `end`. They start in the set that the step before it ended in.
pub data Step {
  from: Rational,
  to: Rational,
  enclosure: List<Interval>,
  end: Zonotope,
  weights: List<F64>? = none,  // These make the end's frame orthogonal. Format 1 has none.
}

pub Step is Json { null_is_none = false }

pub table Flaw  | message: Str {
  wrong_size    | "the step's sizes don't match the number of variables"
  not_forward   | "the step doesn't go forward in time"
  bad_weights   | "the step's weights aren't a positive number for each variable"
  not_enclosed  | "the solutions may leave the step's enclosure"
  skewed_frame  | "the step's frame isn't close enough to orthogonal"
  end_too_small | "the solutions may miss the step's end set"
}

// Returns why the step can't be accepted from this set, or none if it's verified.
pub fn flaw(field: Field, order: Order, start: Zonotope, step: Step) -> Flaw? {
  claim if result is none { not at_most(step.to, step.from) }

  // An accepted step leaves no variable out.
  claim if result is none {
    step.enclosure.size == field.dimension() and step.end.has_dimension(field.dimension())
  }

  claim if result is none and step.weights is some(weights) {
    weights.size == field.dimension() and every weight in weights { 0.0 < weight < F64.infinity() }
  }

  // Its enclosure is verified, and its end set holds the image of the set that it starts from.
  claim if result is none {
    expansion = Expansion.new(field, order, start, Interval.of(step.to.minus(step.from)))
    expansion.enclose(field, step.enclosure) is some(enclosed)
      and expansion.image(field, enclosed).fits_in(step.end, step.weights)
  }

  size = field.dimension()
  if step.enclosure.size != size or not step.end.has_dimension(size) { return :wrong_size }
  if not step.from.is_below(step.to) { return :not_forward }
  if step.weights is some(weights)
      and not (weights.size == size
        and weights.all(weight => weight.is_finite() and weight > 0.0)) {
    return :bad_weights
  }

  expansion = Expansion.new(field, order, start, Interval.of(step.to.minus(step.from)))
  enclosed = expansion.enclose(field, step.enclosure) else return :not_enclosed
  image = expansion.image(field, enclosed)
  needed = image.errors_around(step.end.center, step.end.linear, step.end.frame, step.weights)
    else return :skewed_frame
  for axis, error in needed {
    if not (error <= step.end.errors[axis]) { return :end_too_small }
  }

  none
}

// The Taylor series of the solutions from a set, for a step of one duration.
pub type Expansion {
  set: Zonotope,
  order: Order,
  duration: Interval,
  pub readonly over_hull: Series,
}

pub fn Expansion.new(field: Field, order: Order, set: Zonotope, duration: Interval) -> Expansion {
  Expansion { set, order, duration, over_hull: taylor.expand(field, set.hull(), order, duration) }
}

// Only `enclose` makes one, so there's no way to a step's result without a verified enclosure.
pub check Enclosed { pub remainder: Series }

// Verifies that all the solutions exist for the whole duration, and stay inside the enclosure.
//
// Up to the first time that a solution touched the enclosure's boundary, Taylor's formula would
// hold with its remainder taken over the enclosure. So if that formula is strictly inside at all
// times, there's no such first time. A solution that stays bounded can't cease to exist.
pub fn Expansion.enclose(self, field: Field, enclosure: [Interval]) -> Enclosed? {
  claim if result is some(enclosed) {
    formula = @over_hull.with_remainder_at(enclosed.remainder, Interval { low: 0.0, high: 1.0 })
    every axis, side in enclosure {
      side.low.is_finite()
        and side.high.is_finite()
        and side.low < formula[axis].low
        and formula[axis].high < side.high
    }
  }

  claim if result is some(enclosed) {
    identical(enclosed.remainder, taylor.expand(field, enclosure, @order + 1, @duration))
  }

  remainder = taylor.expand(field, enclosure, @order + 1, @duration)
  swept = @swept(remainder)
  for axis, side in enclosure {
    if not (side.is_bounded() and swept[axis].is_strictly_inside(side)) { return none }
  }

  Enclosed { remainder }
}

// Taylor's formula with this remainder, over all the set and all the step's times.
fn Expansion.swept(self, remainder: Series) -> List<Interval> {
  @over_hull.with_remainder_at(remainder, taylor.whole_step)
}

// Where a zonotope's points go. It reads as a Zonotope does, but with some value from each
// interval.
pub data Image { center: List<Interval>, linear: Matrix, frame: Matrix, error_box: List<Interval> }

// By the mean value theorem, the Taylor polynomial at a point x is its value at the center c, plus
// J (x - c) for some J in its Jacobian over the hull.
pub fn Expansion.image(self, field: Field, enclosed: Enclosed) -> Image {
  columns = List.filled_by(
    field.dimension(),
    axis => @over_hull.derivative(field, axis).at(taylor.end_of_step),
  )
  jacobian = matrix.transposed(columns)
  at_center = taylor.expand(field, matrix.points(@set.center), @order, @duration)
  Image {
    center: at_center.with_remainder_at(enclosed.remainder, taylor.end_of_step),
    linear: matrix.product(jacobian, matrix.exact(@set.linear)),
    frame: matrix.product(jacobian, matrix.exact(@set.frame)),
    error_box: @set.error_box(),
  }
}

// Test 4 of CERTIFICATE.md, for every variable. It mustn't call `errors_around`, or a slip there
// would change the claims too.
spec fn Image.fits_in(self, end: Zonotope, weights: List<F64>?) -> Bool {
  @offsets(end.center, end.linear, end.frame, weights) is some(offsets)
    and offsets.size == end.errors.size
    and every axis, error in end.errors {
      -error <= offsets[axis].low and offsets[axis].high <= error
    }
}

// V (z - c' + (J C - C') U) + (V (J B)) R, as that page writes it.
spec fn Image.offsets(
  self,
  center: [F64],
  linear: Floats,
  frame: Floats,
  weights: List<F64>?,
) -> List<Interval>? {
  inverse = try matrix.inverse_of_frame(frame, weights)
  moved = matrix.add(
    matrix.subtract(@center, matrix.points(center)),
    matrix.spread(matrix.difference(@linear, matrix.exact(linear))),
  )

  matrix.add(
    matrix.apply(inverse, moved),
    matrix.apply(matrix.product(inverse, @frame), @error_box),
  )
}

// Returns errors that are enough for a zonotope with these other parts to hold the image, or none
// if the frame can't be inverted.
pub fn Image.errors_around(
  self,
  center: [F64],
  linear: Floats,
  frame: Floats,
  weights: List<F64>?,
) -> List<F64>? {
  claim if result is some(errors) {
    errors.size == frame.size
      and @offsets(center, linear, frame, weights) is some(offsets)
      and offsets.size == errors.size
      and every axis, error in errors {
        identical(error, max(offsets[axis].low.abs(), offsets[axis].high.abs()))
      }
  }

  inverse = try matrix.inverse_of_frame(frame, weights)
  shift = matrix.subtract(@center, matrix.points(center))
  bend = matrix.spread(matrix.difference(@linear, matrix.exact(linear)))
  added = matrix.apply(inverse, matrix.add(shift, bend))

  // The matrices are multiplied first, so that the old errors aren't wrapped in a box on the way.
  carried = matrix.apply(matrix.product(inverse, @frame), @error_box)
  matrix.add(added, carried).map(side => side.magnitude())
}
