// Closed boxes with exact corners: the starting box, its pieces and the target.
import ./interval { Interval }
import ./rational { Rational, at_most }

pub data Side { low: Rational, high: Rational }
  where low.is_at_most(high), "has its ends the wrong way round"

// There's one side for each variable.
pub type Region = List<Side>

pub spec fn Side.has(self, x: Rational) -> Bool { at_most(@low, x) and at_most(x, @high) }

// Claims speak of rational points. Closed boxes that cover those of a box cover all its real ones.
pub spec fn has_point(region: [Side], point: [Rational]) -> Bool {
  point.size == region.size and every axis in 0..region.size { region[axis].has(point[axis]) }
}

pub fn Side.point(at: Rational) -> Side { Side { low: at, high: at } }

pub fn Side.bounds(self) -> Interval { Interval.enclosing(@low, @high) }

pub fn Side.contains(self, inner: Side) -> Bool {
  claim if result {
    every x: Rational {
      if inner.has(x) { @has(x) }
    }
  }

  @low.is_at_most(inner.low) and inner.high.is_at_most(@high)
}

pub fn Side.is_apart_from(self, other: Side) -> Bool {
  claim if result {
    every x: Rational { not (@has(x) and other.has(x)) }
  }

  @high.is_below(other.low) or other.high.is_below(@low)
}

// Returns the same interval exactly, or none if it isn't bounded.
pub fn Side.from_bounds(bounds: Interval) -> Side? {
  low = try Rational.from_float(bounds.low)
  high = try Rational.from_float(bounds.high)
  if low.is_at_most(high) { Side { low, high } } else { none }
}

// Returns the lower part and the upper one, or none unless the cut is strictly inside the region.
pub fn cut(region: Region, axis: Size, at: Rational) -> (Region, Region)? {
  // The parts have the region's points between them, and no others. They share only the cut.
  claim if result is some((lower, upper)) {
    every point: List<Rational> {
      has_point(region, point) == (has_point(lower, point) or has_point(upper, point))
    }
  }

  claim if result is some((lower, upper)) {
    every point: List<Rational> {
      if has_point(lower, point) and has_point(upper, point) {
        at_most(point[axis], at) and at_most(at, point[axis])
      }
    }
  }

  side = try region.get(axis)
  if not (side.low.is_below(at) and at.is_below(side.high)) { return none }

  var lower = region, upper = region
  lower[axis] = Side { low: side.low, high: at }
  upper[axis] = Side { low: at, high: side.high }
  (lower, upper)
}

pub spec fn lies_inside(box: [Interval], target: [Side?]) -> Bool {
  box.size == target.size and every axis in 0..target.size {
    if target[axis] is some(wanted) {
      Side.from_bounds(box[axis]) is some(side)
        and at_most(wanted.low, side.low)
        and at_most(side.high, wanted.high)
    }
  }
}

pub spec fn lies_outside(box: [Interval], target: [Side?]) -> Bool {
  box.size == target.size and any axis in 0..target.size {
    target[axis] is some(wanted)
      and Side.from_bounds(box[axis]) is some(side)
      and not (at_most(wanted.low, side.high) and at_most(side.low, wanted.high))
  }
}

// Whether a box of floats is wholly inside the target. The comparison is exact.
pub fn is_inside(box: [Interval], target: [Side?]) -> Bool {
  require box.size == target.size

  claim if result { lies_inside(box, target) }

  has_all_sides_inside(target, axis => Side.from_bounds(box[axis]))
}

// Whether a box of floats has no point in the target. The comparison is exact.
pub fn is_outside(box: [Interval], target: [Side?]) -> Bool {
  require box.size == target.size

  claim if result { lies_outside(box, target) }

  has_a_side_outside(target, axis => Side.from_bounds(box[axis]))
}

// The same two tests, for a box with exact corners. A side is none if it isn't bounded.
pub fn is_inside_exact(box: [Side?], target: [Side?]) -> Bool {
  require box.size == target.size

  claim result == every axis in 0..target.size {
    if target[axis] is some(wanted) {
      box[axis] is some(side) and at_most(wanted.low, side.low) and at_most(side.high, wanted.high)
    }
  }

  has_all_sides_inside(target, axis => box[axis])
}

pub fn is_outside_exact(box: [Side?], target: [Side?]) -> Bool {
  require box.size == target.size

  claim result == any axis in 0..target.size {
    target[axis] is some(wanted)
      and box[axis] is some(side)
      and not (at_most(wanted.low, side.high) and at_most(side.low, wanted.high))
  }

  has_a_side_outside(target, axis => box[axis])
}

// These two ask for a box's sides one at a time, since making one exact is slow.
inline fn has_all_sides_inside(target: [Side?], side_at: fn(Size) -> Side?) -> Bool {
  for axis, wanted in target {
    if wanted is some(outer) and not (side_at(axis) is some(inner) and outer.contains(inner)) {
      return false
    }
  }

  true
}

inline fn has_a_side_outside(target: [Side?], side_at: fn(Size) -> Side?) -> Bool {
  for axis, wanted in target {
    if wanted is some(side) and side_at(axis) is some(other) and side.is_apart_from(other) {
      return true
    }
  }

  false
}

pub fn is_part_of(part: Region, whole: Region) -> Bool {
  claim if result {
    every point: List<Rational> {
      if has_point(part, point) { has_point(whole, point) }
    }
  }

  if part.size != whole.size { return false }
  for axis, side in whole {
    if not side.contains(part[axis]) { return false }
  }

  true
}
