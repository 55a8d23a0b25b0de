// The shape that a piece's solutions are kept in between steps. A plain box would have to grow at
// every step just to hold its own rotated image, so this one turns with the flow (Lohner's method).
import ./interval { Interval }
import ./matrix { Floats }
import ./region { Side }

// The points center + linear × u + frame × r, where |u[i]| <= 1 and |r[i]| <= errors[i].
// `linear` carries the starting piece along, and `frame` gives the directions of all that's
// nonlinear, truncated or rounded.
pub data Zonotope { center: List<F64>, linear: Floats, frame: Floats, errors: List<F64> }

pub fn Zonotope.of_box(center: [F64], radius: [F64]) -> Zonotope {
  // Each variable has its own center and radius, and nothing else moves it.
  claim identical(result.center[..], center) and result.errors.all(error => error == 0.0)
  claim result.linear.size == radius.size and every i, row in result.linear {
    row.size == radius.size and every j, entry in row {
      identical(entry, if i == j { radius[i] } else { 0.0 })
    }
  }

  Zonotope {
    center: copy center,
    linear: matrix.diagonal(radius),
    frame: matrix.identity(center.size),
    errors: List.filled(center.size, 0.0),
  }
}

pub fn Zonotope.has_dimension(self, size: Size) -> Bool {
  claim if result {
    @center.size == size and @errors.size == size and every rows in [@linear, @frame] {
      rows.size == size and every row in rows { row.size == size }
    }
  }

  @center.size == size
    and @errors.size == size
    and matrix.is_square(@linear, size)
    and matrix.is_square(@frame, size)
}

pub fn Zonotope.error_box(self) -> List<Interval> { @errors.map(error => Interval.within(error)) }

pub fn Zonotope.linear_spread(self) -> List<Interval> { matrix.spread(matrix.exact(@linear)) }

pub fn Zonotope.error_spread(self) -> List<Interval> {
  matrix.apply(matrix.exact(@frame), @error_box())
}

// A box that holds all the points.
pub fn Zonotope.hull(self) -> List<Interval> {
  matrix.add(matrix.points(@center), matrix.add(@linear_spread(), @error_spread()))
}

// Both ends of the side are within the radius of the center, with the distances rounded outward.
pub spec fn reaches_ends(center: F64, radius: F64, side: Side) -> Bool {
  opaque
  offsets = Interval.enclosing(side.low, side.high).minus(Interval.point(center))
  -radius <= offsets.low and offsets.high <= radius
}

// A radius that's enough to reach both ends of the side from `center`.
pub fn radius_to_cover(side: Side, center: F64) -> F64 {
  claim every radius: F64 {
    if result <= radius { reaches_ends(center, radius, side) }
  }

  side.bounds().minus(Interval.point(center)).magnitude()
}
