// Picks single starting points that may break the claim. Following one costs little, where
// splitting its piece until a part is wholly outside the target could take the whole budget.
import ./rational { Rational }
import ./region { Region, Side }
import ./zonotope { Zonotope }

// The corner of the piece that the linear part of its end set takes out of the target, if any.
pub fn stray_corner(piece: Region, end: Zonotope, target: [Side?]) -> Region? {
  for axis, side in target {
    wanted = side?.bounds() else continue
    slopes = end.linear[axis]
    reach = slopes.sum(slope => slope.abs())
    if end.center[axis] + reach > wanted.high { return corner(piece, slopes, 1.0) }
    if end.center[axis] - reach < wanted.low { return corner(piece, slopes, -1.0) }
  }

  none
}

pub fn middle(piece: Region) -> Region { piece.map(side => point(side.low.midpoint(side.high))) }

fn corner(piece: Region, slopes: [F64], direction: F64) -> Region {
  List.filled_by(piece.size, axis => {
    point(if slopes[axis] * direction > 0.0 { piece[axis].high } else { piece[axis].low })
  })
}

fn point(at: Rational) -> Side { Side { low: at, high: at } }
