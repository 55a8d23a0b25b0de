# The certificate
This page has all that's needed to write a checker. test/second_checker.py makes these checks in
Python, for the tests. It reads a problem with `eval`, so don't give it one from someone else.

A certificate is checked against a problem file, which alone says what's claimed. It has one JSON
object on each line. A string such as `"0.25"` or `"8/3"` is an exact rational. A JSON number in a
center, a radius, an enclosure, a set or the weights stands for the nearest IEEE 754 double, which
has to be finite. Vectors are in the order of the problem's equations, and matrices are lists of rows.

A record has just the fields that are named here. Every box, enclosure, vector, matrix and row has
one entry for each variable. Check that first, or a short list would leave a variable untested.

There are two formats, and a checker accepts both. They differ only in test 3 below, and in the
`weights` that it uses: every step of format 2 has them, and no step of format 1 does. The program
writes format 2.

## Records
The checker keeps a queue of waiting pieces, which at first holds the starting box.

| `type` | Other fields | What's checked |
|-|-|-|
| `header` | `format` (1 or 2), `variables`, `order` | It's the first line, the variables are the problem's, and the order is from 4 to 60. |
| `split` | `axis` (from 0), `at` | The cut is strictly inside the first waiting piece. That leaves the queue, and its lower and then its upper part join the back. |
| `piece` | `box`, `center`, `radius` | `box` is the first waiting piece, and its steps end inside the target. It leaves the queue. |
| `counterexample` | `box`, `center`, `radius` | `box` is inside the starting box, and its steps end wholly outside the target. |
| `step` | `from`, `to`, `enclosure`, `end`, and in format 2 `weights` | It belongs to the piece or counterexample above it, and passes the tests below. |
| `verdict` | `verdict` | It's the last line. It's `disproved` if there was a counterexample, or else `proved` if the queue is empty, or else `undecided`. |

A box and an enclosure are lists of `{"low": …, "high": …}`, with low ≤ high. A piece's steps follow
it directly. The first is from 0, each other is from where the last one ended, and the last is to
the problem's time. Each has from < to.

## Sets
A step's `end` has a `center` c, matrices `linear` C and `frame` B, and `errors` e. It's the set

    { c + C u + B r : u ∈ U, r ∈ R },  where U = [-1, 1]ⁿ and R = [-e, e],

whose hull is X = c + C U + B R in interval arithmetic. It holds the piece's solutions at time `to`,
and it's the last step's hull that is compared with the target. The first step starts from
c = `center`, C = diag(`radius`), B = I and e = 0, which has to contain the piece's box.

## A step
Let the step go from (c, C, B, e), with hull X, to (c', C', B', e'). Let h = to - from, E be its
enclosure and p the order. Write aₖ(x) for hᵏ times the k-th Taylor coefficient of the solution from x.

1. **The enclosure.** E is bounded, and

       a₀(X) + [0, 1] (a₁(X) + … + [0, 1] (aₚ(X) + [0, 1] aₚ₊₁(E)))

   is in its interior. Until a solution first touched E's boundary, this would be its Taylor
   formula with Lagrange's remainder. So none does, and they all exist and stay in E for the step.

2. **The image.** Let z = a₀(c) + … + aₚ(c) + aₚ₊₁(E), and J = Da₀(X) + … + Daₚ(X). By the mean
   value theorem, the solution from c + C u + B r ends in z + (J C) u + (J B) r.

3. **The inverse.** In format 2, `weights` is a vector of numbers above 0, and W = diag(`weights`).
   In format 1, W = I. With Q = W B', the row-sum norm d of I - QᵀQ is below 1/2. By the Neumann
   series, B'⁻¹ = Q⁻¹ W is in V = ((I + [-2d, 2d]) Qᵀ) W, where that interval is added to every entry.
   This holds for any weights, so it doesn't matter how they were chosen. They're no part of the set,
   which is in the problem's own units.

4. **The end set.** V (z - c' + (J C - C') U) + (V (J B)) R is inside [-e', e'].

The program's certificates leave little slack. A checker with more precision accepts them if it
keeps these groupings, and evaluates each polynomial as it's written, with powers by repeated
squaring and with squares that are never negative. `x*x` counts as a square, and a part that has no
variable is worked out exactly.
