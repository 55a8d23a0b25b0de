// Random starting sets in three variables, and their exact points.
import random { Rng }
import ./fractions { Vector }
import ./zonotope { Zonotope }

// The sizes are far apart, so that each source of error is sometimes the only one that counts.
pub fn random_size(edit rng: Rng) -> F64 { [0.0, 1e-9, 1e-4, 0.03][rng.below(4)] }

pub fn random_set(edit rng: Rng) -> Zonotope {
  Zonotope {
    center: fractions.random_floats(edit rng, 3, 1.0),
    linear: fractions.random_square(edit rng, 3, random_size(edit rng)),
    frame: fractions.random_frame(edit rng, 3, random_size(edit rng)),
    errors: List.filled_by(3, _ => random_size(edit rng)),
  }
}

// Returns the point c + C u + B r, and its u. Each entry of u and r is at an end of its range.
pub fn random_corner(edit rng: Rng, set: Zonotope) -> (Vector, Vector) {
  u = fractions.of(fractions.random_signs(edit rng, 3))
  signs = fractions.random_signs(edit rng, 3)
  r = fractions.of(List.filled_by(3, axis => signs[axis] * set.errors[axis]))
  (fractions.add(linear_part(set, u), fractions.apply(fractions.of_rows(set.frame), r)), u)
}

// c + C u, exactly.
pub fn linear_part(set: Zonotope, u: Vector) -> Vector {
  fractions.add(fractions.of(set.center), fractions.apply(fractions.of_rows(set.linear), u))
}
