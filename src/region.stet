// Closed boxes with exact corners: the starting box, its pieces and the target.
import ./interval { Interval }
import ./rational { Rational }

pub data Side { low: Rational, high: Rational }
  where low.is_at_most(high), "has its ends the wrong way round"

// There's one side for each variable.
pub type Region = List<Side>

pub fn Side.bounds(self) -> Interval { Interval.enclosing(@low, @high) }

pub fn Side.contains(self, inner: Side) -> Bool {
  @low.is_at_most(inner.low) and inner.high.is_at_most(@high)
}

pub fn Side.is_apart_from(self, other: Side) -> Bool {
  @high.is_below(other.low) or other.high.is_below(@low)
}
