// Bounds a condition's polynomials at a single instant, as a step that takes no time would. This
// only guides the search.
import ./condition { Condition }
import ./field { Field }
import ./interval { Interval }
import ./passage { Estimate, Passage }
import ./rational { Rational }
import ./taylor { Degree }
import ./zonotope { Zonotope }

// When no time passes, each term after the first adds nothing but widening. So the lowest degree
// will do, and costs least.
const lowest_degree: Degree = 1

// Each excess, over the set that the solutions are in. This is what ever shorter steps of this
// degree come to, with all their widening.
pub fn estimates(
  field: Field,
  condition: Condition,
  set: Zonotope,
  degree: Degree = lowest_degree,
) -> List<Estimate> {
  Passage.new(field, degree, set, set.hull(), interval.zero).estimates(condition, taylor.whole_step)
}

// A condition's excesses at one end of a step, bounded over the set itself and over its hull.
pub data Instant { over_set: List<Interval>, over_hull: List<Interval>, is_in_doubt: Bool }

pub fn Instant.new(
  field: Field,
  condition: Condition,
  set: Zonotope,
  time: Rational,
  degree: Degree = lowest_degree,
) -> Instant {
  over_set = estimates(field, condition, set, degree).map(estimate => estimate.bounds())
  over_hull = condition.excesses_over(set.hull())
  is_kept = condition.is_kept_by(over_set) or condition.is_kept_by(over_hull)
  Instant { over_set, over_hull, is_in_doubt: condition.applies_at(time) and not is_kept }
}

pub fn Instant.uncertainty(self, test: Size) -> F64 {
  @over_set[test].radius() + @over_hull[test].radius()
}
