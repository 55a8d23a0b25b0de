// Closed boxes with exact corners: the starting box, its pieces and the target.
import ./interval { Interval }
import ./rational { Rational }

pub data Side { low: Rational, high: Rational }
  where low.is_at_most(high), "has its ends the wrong way round"

// There's one side for each variable.
pub type Region = List<Side>

pub fn Side.bounds(self) -> Interval { Interval.enclosing(@low, @high) }

pub fn Side.contains(self, inner: Side) -> Bool {
  @low.is_at_most(inner.low) and inner.high.is_at_most(@high)
}

pub fn Side.is_apart_from(self, other: Side) -> Bool {
  @high.is_below(other.low) or other.high.is_below(@low)
}

// Returns the same interval exactly, or none if it isn't bounded.
pub fn Side.from_bounds(bounds: Interval) -> Side? {
  low = try Rational.from_float(bounds.low)
  high = try Rational.from_float(bounds.high)
  if low.is_at_most(high) { Side { low, high } } else { none }
}

// Returns the lower part and the upper one, or none unless the cut is strictly inside the region.
pub fn cut(region: Region, axis: Size, at: Rational) -> (Region, Region)? {
  side = try region.get(axis)
  if not (side.low.is_below(at) and at.is_below(side.high)) { return none }

  var lower = region, upper = region
  lower[axis] = Side { low: side.low, high: at }
  upper[axis] = Side { low: at, high: side.high }
  (lower, upper)
}

// Whether a box of floats is wholly inside the target. The comparison is exact.
pub fn is_inside(box: [Interval], target: [Side?]) -> Bool {
  require box.size == target.size

  for axis, wanted in target {
    if wanted is some(outer)
        and not (Side.from_bounds(box[axis]) is some(inner) and outer.contains(inner)) {
      return false
    }
  }

  true
}

// Whether a box of floats has no point in the target. The comparison is exact.
pub fn is_outside(box: [Interval], target: [Side?]) -> Bool {
  require box.size == target.size

  for axis, wanted in target {
    if wanted is some(side)
        and Side.from_bounds(box[axis]) is some(other)
        and side.is_apart_from(other) {
      return true
    }
  }

  false
}

pub fn is_part_of(part: Region, whole: Region) -> Bool {
  if part.size != whole.size { return false }
  for axis, side in whole {
    if not side.contains(part[axis]) { return false }
  }

  true
}
