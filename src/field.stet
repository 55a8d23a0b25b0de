// The right-hand sides of the equations, as a list of operations that each use earlier results.
import ./interval { Interval }

// A Size here is the position of an earlier node.
pub type Node =
  | variable
  | constant(Interval)
  | negation(Size)
  | sum(Size, Size)
  | scaled(Interval, Size)
  | product(Size, Size)
  | square(Size)

// The first nodes are the variables, in order. `derivatives` has the node for each one's
// derivative.
pub data Field { nodes: List<Node>, derivatives: List<Size> }

pub fn Field.dimension(self) -> Size { @derivatives.size }
