// Bounds a condition's polynomials at all the instants of a step. This is test 5 of CERTIFICATE.md.
import ./condition { Condition }
import ./field { Field }
import ./interval { Interval }
import ./matrix
import ./rational { Rational, at_most }
import ./region { Side }
import ./step { Order, Step }
import ./taylor { Degree, Series }
import ./zonotope { Zonotope }

// If the step has an instant in the condition's window, then one of its two bounds on the excesses
// has only values that the condition allows.
pub spec fn shows(
  field: Field,
  order: Order,
  start: Zonotope,
  step: Step,
  condition: Condition,
) -> Bool {
  every time: Rational {
    if at_most(step.from, time) and at_most(time, step.to) and condition.is_about(time) {
      condition.allows_all(condition.excesses_over(step.enclosure))
        or condition.allows_all(
          Passage.of_step(field, order, start, step).excesses(condition, step)
        )
    }
  }
}

// Returns the line of a condition that a verified step doesn't show to be kept, if there is one.
pub fn unshown_line(
  field: Field,
  order: Order,
  start: Zonotope,
  step: Step,
  conditions: [Condition],
) -> Size? {
  claim if result is none {
    every condition in conditions { shows(field, order, start, step, condition) }
  }

  if conditions.all(condition => is_clear_of(condition, step)) { return none }

  passage = Passage.of_step(field, order, start, step)
  for condition in conditions {
    if not is_clear_of(condition, step)
        and not condition.is_kept_by(passage.excesses(condition, step)) {
      return condition.line
    }
  }

  none
}

// Most steps are outside a condition's window or far from its edge, and need no closer look.
pub fn is_clear_of(condition: Condition, step: Step) -> Bool {
  condition.times_in(step.from, step.to) is none
    or condition.is_kept_by(condition.excesses_over(step.enclosure))
}

// The series of the solutions from a set, which all the conditions share.
pub type Passage {
  set: Zonotope,
  at_center: Series,
  over_hull: Series,
  slopes: List<Series>,  // the derivative of `over_hull`, along each axis
  remainder: Series,
}

// The solutions have to stay in the enclosure for the whole duration.
pub fn Passage.new(
  field: Field,
  degree: Degree,
  set: Zonotope,
  enclosure: [Interval],
  duration: Interval,
) -> Passage {
  over_hull = taylor.expand(field, set.hull(), degree, duration)
  slopes = List.filled_by(field.dimension(), axis => over_hull.derivative(field, axis))
  at_center = taylor.expand(field, matrix.points(set.center), degree, duration)
  remainder = taylor.expand(field, enclosure, degree + 1, duration)
  Passage { set, at_center, over_hull, slopes, remainder }
}

pub fn Passage.of_step(field: Field, order: Order, start: Zonotope, step: Step) -> Passage {
  Passage.new(field, order, start, step.enclosure, Interval.of(step.to.minus(step.from)))
}

// Bounds each excess at the step's times that are in the condition's window. There have to be some.
pub fn Passage.excesses(self, condition: Condition, step: Step) -> List<Interval> {
  times = condition.times_in(step.from, step.to) else panic("the step meets the window")
  @estimates(condition, shares_of_step(times, step)).map(estimate => estimate.bounds())
}

// The same times, on a scale where the step runs from 0 to 1.
fn shares_of_step(times: Side, step: Step) -> Interval {
  scale = step.to.minus(step.from).reciprocal() else panic("a step takes some time")
  Interval.enclosing(
    times.low.minus(step.from).times(scale),
    times.high.minus(step.from).times(scale),
  )
}

// An excess's values, in the same three parts as a Zonotope's points.
pub data Estimate { center: Interval, linear: List<Interval>, error: Interval }

pub fn Estimate.bounds(self) -> Interval {
  var sum = @center.plus(@error)
  for slope in @linear { sum = sum.plus(slope.times(Interval.within(1.0))) }
  sum
}

// An excess has a Taylor series of its own along each solution, so the mean value theorem bounds it
// as it does a step's image. One that hardly changes, such as an energy, then gets tight bounds
// however far the solutions move.
pub fn Passage.estimates(self, condition: Condition, times: Interval) -> List<Estimate> {
  at_center = @at_center.along(condition.nodes)
  over_hull = @over_hull.along(condition.nodes)
  slopes = @slopes.map(of_solutions => over_hull.derivative_along(condition.nodes, of_solutions))
  remainder = @remainder.along(condition.nodes)
  linear_columns = matrix.transposed(matrix.exact(@set.linear))
  frame_columns = matrix.transposed(matrix.exact(@set.frame))
  condition.excesses.map(node => {
    gradient = slopes.map(series => series.horner(node, times, interval.zero))
    Estimate {
      center: at_center.horner(node, times, remainder.last_coefficient(node)),
      linear: matrix.apply(linear_columns, gradient),
      error: matrix.dot(matrix.apply(frame_columns, gradient), @set.error_box()),
    }
  })
}
