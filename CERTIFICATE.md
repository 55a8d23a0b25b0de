# The certificate
This page has all that's needed to write a checker. test/second_checker.py makes these checks in
Python, for the tests. It reads a problem with `eval`, so don't give it one from someone else.

A certificate is checked against a problem file, which alone says what's claimed. It has one JSON
object on each line. A string such as `"0.25"` or `"8/3"` is an exact rational. A JSON number in a
center, a radius, an enclosure, a set or the weights stands for the nearest IEEE 754 double, which
has to be finite. Vectors are in the order of the problem's equations, and matrices are lists of rows.

A record has just the fields that are named here. Every box, enclosure, vector, matrix and row has
one entry for each variable. Check that first, or a short list would leave a variable untested.

There are three formats, and a checker accepts them all. Format 2 adds the `weights` that test 3 below
uses: every step of formats 2 and 3 has them, and no step of format 1 does. Format 3 adds the `breach`
record, which no other may have. The program writes format 3 for a problem with conditions, and
otherwise format 2. A piece has to show the problem's conditions in every format.

## Records
The checker keeps a queue of waiting pieces, which at first holds the starting box.

| `type` | Other fields | What's checked |
|-|-|-|
| `header` | `format` (1, 2 or 3), `variables`, `order` | It's the first line, the variables are the problem's, and the order is from 4 to 60. |
| `split` | `axis` (from 0), `at` | The cut is strictly inside the first waiting piece. That leaves the queue, and its lower and then its upper part join the back. |
| `piece` | `box`, `center`, `radius` | `box` is the first waiting piece, and its steps pass test 5 for every condition, and end inside any target. It leaves the queue. |
| `counterexample` | `box`, `center`, `radius` | `box` is inside the starting box, and its steps end wholly outside the target. |
| `breach` | `box`, `center`, `radius` | `box` is inside the starting box, and its steps end in a set that breaks a condition. |
| `step` | `from`, `to`, `enclosure`, `end`, and from format 2 on `weights` | It belongs to the piece, counterexample or breach above it, and passes tests 1 to 4. |
| `verdict` | `verdict` | It's the last line. It's `disproved` if there was a counterexample or a breach, or else `proved` if the queue is empty, or else `undecided`. |

A box and an enclosure are lists of `{"low": …, "high": …}`, with low ≤ high. A piece's steps follow
it directly. The first is from 0, each other is from where the last one ended, and the last is to
the problem's time. Each has from < to. The same goes for a counterexample. A breach's steps may stop
earlier, and it has none if it's at time 0.

## Sets
A step's `end` has a `center` c, matrices `linear` C and `frame` B, and `errors` e. It's the set

    { c + C u + B r : u ∈ U, r ∈ R },  where U = [-1, 1]ⁿ and R = [-e, e],

whose hull is X = c + C U + B R in interval arithmetic. It holds the piece's solutions at time `to`,
and it's the last step's hull that is compared with the target. The first step starts from
c = `center`, C = diag(`radius`), B = I and e = 0, which has to contain the piece's box.

## Conditions
A condition is a list of *excesses*, which are polynomials that are all at most 0 just where its tests
all hold. `P <= Q` has P - Q, `P >= Q` has Q - P, and `P in [a, b]` has both a - P and P - b. Its
window is the one after `during`, or else from 0 to the problem's time, with both ends included.
Given an interval for each excess:

| | `always` | `never` |
|-|-|-|
| Every upper end is at most 0 | kept | broken |
| Some lower end is above 0 | broken | kept |

A breach needs a condition whose window has the time that its steps reach, and that's broken by the
excesses over its last hull. With no steps, that's the hull of the first set. The program reports the
first such condition. It widens the hull by a few floats beforehand, so that the box breaks the
condition as it's printed, too.

## A step
Let the step go from (c, C, B, e), with hull X, to (c', C', B', e'). Let h = to - from, E be its
enclosure and p the order. Write aₖ(x) for hᵏ times the k-th Taylor coefficient of the solution from x.

1. **The enclosure.** E is bounded, and

       a₀(X) + [0, 1] (a₁(X) + … + [0, 1] (aₚ(X) + [0, 1] aₚ₊₁(E)))

   is in its interior. Until a solution first touched E's boundary, this would be its Taylor
   formula with Lagrange's remainder. So none does, and they all exist and stay in E for the step.

2. **The image.** Let z = a₀(c) + … + aₚ(c) + aₚ₊₁(E), and J = Da₀(X) + … + Daₚ(X). By the mean
   value theorem, the solution from c + C u + B r ends in z + (J C) u + (J B) r.

3. **The inverse.** In formats 2 and 3, `weights` is a vector of numbers above 0, and W = diag(`weights`).
   In format 1, W = I. With Q = W B', the row-sum norm d of I - QᵀQ is below 1/2. By the Neumann
   series, B'⁻¹ = Q⁻¹ W is in V = ((I + [-2d, 2d]) Qᵀ) W, where that interval is added to every entry.
   This holds for any weights, so it doesn't matter how they were chosen. They're no part of the set,
   which is in the problem's own units.

4. **The end set.** V (z - c' + (J C - C') U) + (V (J B)) R is inside [-e', e'].

5. **The conditions,** for a step of a `piece`. A condition passes if its window has no time in
   [from, to], or if it's kept by its excesses over E. Otherwise let T be the times that both have,
   mapped by t ↦ (t - from) / h into [0, 1]. They may be a single instant. For an excess g, write
   gₖ(x) for hᵏ times the k-th Taylor coefficient of g along the solution from x, and let

       y = g₀(c) + T (g₁(c) + … + T (gₚ(c) + T gₚ₊₁(E)))
       G = Dg₀(X) + T (Dg₁(X) + … + T Dgₚ(X))

   As in test 2, g is in y + (G C) U + (G B) R along all the solutions, at all those times. The
   condition has to be kept by these intervals.

The program's certificates leave little slack. A checker with more precision accepts them if it
keeps these groupings, and evaluates each polynomial as it's written, with powers by repeated
squaring and with squares that are never negative. `x*x` counts as a square, and a part that has no
variable is worked out exactly.
