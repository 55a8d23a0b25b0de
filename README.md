# reach

reach proves claims about the solutions of polynomial differential equations. You give it the equations, a box
of starting points and a time. You can claim that every trajectory from that box is in a target box at that
time, that it keeps some conditions on the way, or both. reach answers "proved", "disproved" or "undecided",
and writes a certificate that a collaborator can check without repeating the search.

It takes interval Taylor steps by Lohner's method, and widens every floating-point result outward. Where the
bounds grow loose, it halves the starting box into pieces, and follows each of them.

## A first proof
Run `stet build`, which writes the program to tmp/main. This problem claims that Van der Pol's oscillator takes
every point of one box into another at time 7:

    $ cat examples/van-der-pol.txt
    # Van der Pol's oscillator, followed for a little over one period.
    x' = y
    y' = (1 - x^2)*y - x

    start x in [1.25, 1.55]
    start y in [2.35, 2.45]

    target x in [1.75, 1.95]
    target y in [0.75, 1.35]

    time 7

`prove` decides the claim, and saves the certificate at `--out`. Its report ends with a box that holds every
trajectory at time 7:

    $ tmp/main prove examples/van-der-pol.txt --out tmp/proof.jsonl
    proved: every trajectory from the starting box is in the target at time 7
    verified 62 pieces in 3,462 steps, ending in
      x in [1.7722080176741033, 1.9364837629961364]
      y in [0.7789858923630868, 1.3329424216821393]

Anyone who has the problem and the certificate can run `check`. It verifies each step against the problem, and
prints the same report:

    $ tmp/main check examples/van-der-pol.txt tmp/proof.jsonl
    proved: every trajectory from the starting box is in the target at time 7
    verified 62 pieces in 3,462 steps, ending in
      x in [1.7722080176741033, 1.9364837629961364]
      y in [0.7789858923630868, 1.3329424216821393]

## Writing a problem
A problem needs a `time`, and an equation and a `start` for each variable. It also needs a target, a condition
or both. Its lines may come in any order, and `#` begins a comment.

Expressions have `+`, `-`, `*`, parentheses, `^` with a whole exponent, and `/` by a number. Numbers such as
`0.1`, `1e-9` and `8/3` are exact. If the equations depend on time, add `t' = 1`. For an uncertain parameter,
add `p' = 0`, with its range as its start.

A trajectory has to be in the target at exactly the problem's time, so passing through it earlier doesn't
count. A variable that has no `target` may end anywhere.

You can write each variable in any units, and the boxes in reports and certificates are in the same ones. The
search measures a variable's errors against the range of values that it has covered since the start of the
piece, and never against another variable's numbers. So a change of units leaves the verdict and the number of
steps as they were, apart from rounding and the [limits](#limits) below. The order of the equations only
settles the search's ties.

### Conditions
A condition says what holds on the way. A problem may have any number of lines such as these:

    always y <= 2.75
    always x^2 + y^2 >= 1/4 during [1, 2.5]
    never x in [1, 2] and y >= x^2

A test is `P <= Q`, `P >= Q` or `P in [a, b]`, where P and Q are polynomials. `always` claims that all its
tests hold at every instant, and `never` that there's no instant at which they all do. The instants are from 0
to the problem's time, or those of the window after `during`, with both ends included. A window has to be
within the problem's time, and may be a single instant. There are more examples in examples/orbit.txt.

When a claim is disproved, the report gives a starting point that breaks it. This one would be proved with
`always h <= 6.11`:

    $ cat examples/ball.txt
    # This claim is false: a ball that's thrown upward at 10.1 peaks at 6.1005.
    h' = v
    v' = -10

    start h in [1, 1]
    start v in [9.9, 10.1]

    always h <= 6.1

    time 2
    $ tmp/main prove examples/ball.txt --out tmp/ball.jsonl
    disproved: a trajectory breaks the condition on line 8 at time 1.01
    it starts in
      h in [1, 1]
      v in [10.1, 10.1]
    and is then in
      h in [6.100499999999968, 6.1005000000000305]
      v in [-4.129484663061102e-14, 4.0406668210910895e-14]

What that trajectory does afterward doesn't matter. But a proof follows every trajectory to the problem's
time, even once the windows are over.

## Proving and checking
| Exit code | Meaning |
|-|-|
| 0 | The claim is proved. Every piece of the starting box keeps the conditions, and ends inside any target. |
| 1 | The claim is undecided. The budget ran out, or a trajectory blew up, outgrew its precision or came too near the edge of the target or a condition. The last line from `prove` says which. |
| 2 | The command line, the problem or a file couldn't be used. |
| 3 | The claim is disproved. The certificate has a starting point that breaks a condition, or ends outside the target. |
| 4 | The certificate is rejected, and the message names the line. |

`prove` has two options for its search. `--budget STEPS` is the most steps to try over all the pieces, and is
200,000 by default. `--order N` is the degree of the Taylor polynomials, from 4 to 60, and is 16 by default.
With two or three variables, the default budget usually lasts 3 to 10 seconds, or about twice that near a
condition's edge, and a certificate takes 500 to 850 bytes a step.

`prove` saves its certificate whole or not at all, and refuses an `--out` that names the problem. It writes
format 3 for a problem with conditions, and otherwise format 2. `check` also reads format 1.
[CERTIFICATE.md](CERTIFICATE.md) gives the formats and the mathematics, so that you can write your own checker.

### Bounds to quote
Both commands take `--digits N`, from 1 to 17. The box that ends a proved or a disproved report is then printed
with N significant digits. Lower ends are rounded down and upper ends up, so they're still true bounds:

    $ tmp/main check examples/van-der-pol.txt tmp/proof.jsonl --digits 3
    proved: every trajectory from the starting box is in the target at time 7
    verified 62 pieces in 3,462 steps, ending in
      x in [1.77, 1.94]
      y in [0.778, 1.34]

The rest of the report, the exit code and the certificate don't change.

A shortened box bears out its verdict when it's read as exact decimals, so an end gets more than N digits if
that needs them. If no number of digits will do, the box is printed in full.
- A proof's box is inside the target, edges included.
- A box that's reported as outside the target shares no point with it.
- Every point of a box that's reported as breaking a condition still breaks it. With `--digits 2`, the ball
  above is in `h in [6.1004, 6.2]`, since 6.1 keeps `always h <= 6.1`.

## Limits
No search suits every problem. These limits can cost time or leave a claim undecided, but none of them can
make a verdict wrong.

### Edges
- **A trajectory that only touches an edge may leave the claim undecided,** since every bound is widened.
  Boxes are closed, but a solution that ends exactly on the target's edge is never proved to be inside, even
  in a variable that doesn't change. A condition can be touched even at time 0, and the report's last line
  then names it. So from `start h in [0, 0]`, write `always h >= -1e-9`, or a window that starts later.
- **A disproof needs a whole box that breaks the condition.** So `never v in [0, 0]` is undecided for the ball,
  though v passes through 0. Give the range some width.
- **A touched edge can hide a counterexample.** Once a point is found to touch a condition's edge, no proof is
  possible, so up to half of the budget that's left goes to the claim without that line. That doesn't help if
  the breach is of the same line, so give each test of an `always` a line of its own. Nor does it help if no
  point that's tried touches the edge, or if the edge is the target's.

### The budget
- **The number of pieces grows quickly** with the starting box's width and dimension.
- **Steps are shorter near a condition's edge,** so a long run may need several times the default budget.
- **Every variable's errors cost splits,** even if the claim doesn't depend on it. With `p' = 0` from [-1, 1]
  and `q' = p^2` from 0 beside it, the Van der Pol problem above needs over ten times the default budget. So
  leave out the variables that you don't need.
- **A low `--order` can lose a proof, though the report advises a larger budget.** From [1, 1.001], `x' = x` is
  proved in one step to be in [2.7182, 2.7211] at time 1. With `--order 4`, that's undecided.

### Points that can't be followed
The search tries single points as counterexamples, and one of them may blow up or outgrow its precision.
- **With no conditions, the search stops at the first such point,** though another might disprove the claim.
  That point may be an unstable point of rest in the middle of the box. From [0, 1], half of the solutions of
  `x' = 10*x*(1 - x)*(x - 0.5)` miss [0.9, 1.1] at time 15, but the claim is undecided. From [0, 0.99], it's
  disproved at once.
- **With conditions, such a point may cost minutes,** since the search goes on looking for a breach, and may use
  the whole budget. That happens to `always x >= 0` for `x' = -x^7` from [1e10, 2e10].

### Very small and very large numbers
- **A piece is no narrower than about 1e-14 of its own numbers, or 1e-100.** That limits how long a box can be
  followed from an unstable point, and one at 0 is best. From [0, 1], `x' = x*(1 - x)` is proved to be in
  [-1, 2] at time 200, but not 250. `x' = -x*(1 - x)` is unstable at 1, and is proved at time 30, but not 40.
- **The range that a variable is measured against never shrinks.** After one large swing, its finer motion may
  take more pieces than well-chosen units would.
- **A clock can lose a proof about a tiny value.** For `x' = -x` from [1, 2], `always x >= 0` is proved to
  time 70. With `t' = 1` beside it, that's undecided.
- **Each variable's range should be above about 1e-90,** and within a factor of about 1e90 of the others. That
  goes for the values of a condition's polynomials too, and x^2 is far smaller than a small x.
- **A variable that stays at exactly 0 has no range.** A constant above about 1e20 beside it can make the steps
  very short, as in `x' = 1e24*y^2` from y = 0.

### Files and reports
- **An undecided run replaces a proof at the same `--out`,** since every run saves its certificate there.
- **Even a blank line after the verdict gets a certificate rejected.**
- **A box that's printed in full is widened by a float or two,** so one that's that near the target's edge may
  cross it.
- **`--digits` may give a breach more digits than it needs,** since it tests the condition by interval
  arithmetic on the printed decimals. That can happen if a variable occurs twice in a test, or with a very high
  power or an infinite end. With thousands of terms or hundreds of variables, choosing the digits can take
  seconds.

## What is proved, and what is only tested
The program's own proofs, which `stet prove` verifies, are about the checker. It gives the verdict for both
commands. They show that a verdict rests on the tests in CERTIFICATE.md, with no piece, step or variable left
out. **They don't show that the true solution is in the boxes.** That's argued on that page, and only tested.

### Proved
These rules are proved for the runs that give a verdict, in every format, with the gaps that are listed after.
- The pieces, finished or still open, cover the starting box exactly, however it's split.
- The verdict is "proved" only if every starting point is in a piece whose steps were all accepted,
  and whose last box is inside the target.
- It's "disproved" only with a counterexample that starts in the starting box, whose steps were all
  accepted, and whose last box is outside the target or breaks a condition. Without one, an open
  piece means "undecided".
- No certificate can change the problem that the verdict is about. The report's first word and the exit
  code are that verdict's.
- A piece's steps run forward from time 0 to the problem's time, with no gap and no overlap.
- A piece's first set passed the test that it holds the piece. Each step is checked from the set that
  the last one ended in.
- An accepted step passed two tests, in every variable: Taylor's formula is strictly inside its
  bounded enclosure, and its end set holds the image of the set that it started from. If it has weights,
  there's a finite one above 0 for each variable.
- A piece counts only if, at every step that shares an instant with a condition's window, every value in
  the bounds on the condition's polynomials keeps the condition.
- A condition is reported as broken only if every value in those bounds over the last box breaks it. The
  report gives that condition's line, and the exact time that the steps reach, which is in its window.
- With `--digits N`, a box is printed in full, or else passed a test that it's still inside the target,
  outside it or breaking that condition, as the report says.
- The box that's reported for a proof holds every piece's last box. For a disproof, it's the
  counterexample's last box.
- Widening a box for printing never shrinks it. Rounding a decimal down never raises it, rounding it up
  never lowers it, and each leaves at most N digits.
- An interval sum, difference, product, square or division by a count is widened outward: each end is
  strictly beyond the rounded result for any floats in the operands, or else is marked as unknown.
- Adding, subtracting, multiplying, inverting and ordering fractions is exact. That reducing one
  leaves no remainder is checked on every call.

### The gaps in those proofs
Those rules rely on these jobs, which are only tested:
- **Reading the files:** that the equations, boxes, conditions and time are the ones that you wrote, and
  that a malformed certificate is rejected, such as one whose weights don't suit its format.
- **Working out the bounds that are tested:** Taylor's formula, the image, the frame's inverse, a set's
  box, and the bounds on a condition's polynomials, also over a shortened box.
- **Converting fractions** from and to text and floats, as when a last box is compared with the target.
- **Widening at the extremes:** unbounded operands, and results that overflow or have a size between 0
  and 1e-50.
- **Printing the numbers:** that a counterexample's starting point is the verified one, that each end of
  a box is widened and rounded the right way, to neither too few digits nor too many, and that a shortened
  box is tested just as it's printed.

A checker that rejected everything would meet the rules too. That it accepts a good certificate, and
that the bounds are tight, is only tested.

### Checked on every run
`prove` passes each line that it writes through the checker, and panics
if one is rejected. So a fault in the search can't make a false verdict or a bad certificate.

### Only tested
`stet test --scripts` runs these tests.

| What | Against |
|-|-|
| The true solution is in the boxes | Closed-form solutions, also with skewed and off-center end sets, and solutions to 50 digits, also in units up to 1e150 apart |
| Reading equations, and their Taylor coefficients and Jacobians | Random polynomials that are differentiated exactly |
| A condition's bounds hold at each instant of a step | Random polynomials along closed-form solutions, and breaches between a step's ends or at a window's |
| A verdict on a condition is true, and so is the report of a breach | Closed-form solutions, and solutions to 50 digits |
| No control character hides a part of a problem | Each one, at random places in a sample |
| Matrices, inverses, a set's box, conversions and the rest of the rounding | Exact fractions, in up to five variables |
| A wrong certificate is rejected, and a good one accepted | Certificates in three variables with each number changed in turn, ones with a part missing or added or a meaningless weight, and a second checker in Python, in every format. Both checkers also have to reject a condition at the same limit, as it's tightened |
| A certificate in format 1 still checks | Five that were written before format 2, and one's whole report |
| The printed decimals are true bounds | Exact fractions, and the second checker's boxes |
| `--digits` rounds each end to its neighbor, alike in both modes, and changes nothing else | Exact fractions, and Python's rounding for every N |
| A shortened box bears out its verdict | Edges at all distances from the box, ones that it just touches, and random polynomials |
| The search finds a proof or a counterexample, within its budget | Problems whose answer is known |
| The equations' order doesn't change the verdict or its cost | Springs with a third variable, in all six orders |
| A condition on other variables doesn't lose a verdict | True ones that shorten the steps, and touched ones beside a false claim, also in units from 1e-15 to 1e15 |
| A piece near 0 gets narrow enough | Claims that need 1e-15 to 1e-18 of the starting box |
| Units don't change the verdict or its cost | Six small problems with every variable in units from 1e-20 to 1e20, and three larger ones with each in turn from 1e-12 to 1e12. Six with conditions, with each in turn from 1e-80 to 1e80 |
| A certificate is saved whole or not at all | Simulated crashes and failing disks |
