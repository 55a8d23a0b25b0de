# reach

Proves that every solution of a polynomial differential equation that starts in one box is in
another at a given time, or keeps some conditions on the way, and writes a certificate that others can
recheck. It takes interval Taylor steps by Lohner's method, widens every floating-point result
outward, and halves the starting box where the bounds grow loose.

## Running it
Build it with `stet build`, which writes tmp/main. Then:

    $ tmp/main prove examples/lorenz.txt --out tmp/lorenz.jsonl
    proved: every trajectory from the starting box is in the target at time 2
    verified 1 piece in 67 steps, ending in
      x in [3.4204281688450995, 3.459014760034582]
      y in [5.2760320898505935, 5.333673078940366]
      z in [15.60606092537089, 15.642509152662683]
    $ tmp/main check examples/lorenz.txt tmp/lorenz.jsonl

`check` verifies each step against the problem file, and prints the same report.
[CERTIFICATE.md](CERTIFICATE.md) gives the format and the mathematics, for writing your own checker.
`prove` writes format 3 for a problem with conditions, and otherwise format 2. `check` also reads
format 1.

| Exit code | Meaning |
|-|-|
| 0 | proved: every piece of the starting box keeps the conditions, and ends inside any target |
| 1 | undecided: the budget ran out, or a trajectory blew up, outgrew its precision or came too near the edge of the target or a condition |
| 2 | the command line, the problem or a file couldn't be used |
| 3 | disproved: the certificate has a starting point that breaks a condition, or ends outside the target |
| 4 | the certificate is rejected, and the message names the line |

`prove` takes `--budget STEPS`, the most steps to try over all the pieces (200,000 by default), and
`--order N`, the degree of the Taylor polynomials (4 to 60, and 16 by default). With two or three
variables, the default budget usually lasts 3 to 10 seconds, or about twice that near a condition's
edge, and a certificate takes 500 to 850 bytes a step.
The number of pieces grows quickly with the box's width and dimension.

## A problem file

    # Van der Pol's oscillator
    x' = y
    y' = (1 - x^2)*y - x
    start x in [1.25, 1.55]
    start y in [2.35, 2.45]
    target x in [1.75, 1.95]
    time 7

Expressions have `+`, `-`, `*`, parentheses, `^` with a whole exponent, and `/` by a number. Numbers
such as `0.1`, `1e-9` and `8/3` are exact. Each variable needs an equation and a `start`. One with
no `target` may end anywhere. For equations that depend on time, add `t' = 1`, and for an uncertain
parameter, add `p' = 0` with its range as its start.

## Conditions
A problem needs a target, or any number of lines such as these, or both:

    always y <= 2.75
    always x^2 + y^2 >= 1/4 during [1, 2.5]
    never x in [1, 2] and y >= x^2

A test is `P <= Q`, `P >= Q` or `P in [a, b]`, where P and Q are polynomials. `always` claims that all
its tests hold at every instant, and `never` that there's no instant at which they all do. The instants
are from 0 to the problem's time, or those of the window after `during`, with both ends included. A
window has to be within the problem's time, and may be a single instant. examples/orbit.txt has more.

A ball that's thrown upward peaks at up to 6.1005, so `always h <= 6.11` is proved, and this isn't:

    $ cat ball.txt
    h' = v
    v' = -10
    start h in [1, 1]
    start v in [9.9, 10.1]
    time 2
    always h <= 6.1
    $ tmp/main prove ball.txt --out tmp/ball.jsonl
    disproved: a trajectory breaks the condition on line 6 at time 1.01
    it starts in
      h in [1, 1]
      v in [10.1, 10.1]
    and is then in
      h in [6.100499999999968, 6.1005000000000305]
      v in [-4.129484663061102e-14, 4.0406668210910895e-14]

What that trajectory does afterward doesn't matter. But a proof follows every trajectory to the
problem's time, even once the windows are over. There are these limits:
- **A trajectory that only touches a condition's edge, even at time 0, may leave the claim undecided,**
  since every bound is widened. So from `start h in [0, 0]`, write `always h >= -1e-9`, or give it a
  window that starts later. The report's last line names the condition's line.
- A disproof needs a whole box that breaks the condition. So `never v in [0, 0]` is undecided, though
  v passes through 0. Give the range some width.
- Steps are shorter near a condition's edge, so a long run may need several times the budget.

## Bounds to quote
`prove` and `check` take `--digits N`, from 1 to 17. The box that ends a proved or a disproved report
is then printed with N significant digits. Lower ends are rounded down and upper ends up, so they're still
true bounds:

    $ tmp/main check examples/lorenz.txt tmp/lorenz.jsonl --digits 4
    proved: every trajectory from the starting box is in the target at time 2
    verified 1 piece in 67 steps, ending in
      x in [3.42, 3.46]
      y in [5.276, 5.334]
      z in [15.6, 15.65]

The rest of the report, the exit code and the certificate don't change.

**A shortened box bears out its verdict,** read as exact decimals, so an end gets more than N digits if
that needs them:
- A proof's box is inside the target, edges included.
- A box that's reported as outside the target shares no point with it.
- Every point of a box that's reported as breaking a condition still breaks it. With `--digits 2`, the
  ball above is in `h in [6.1004, 6.2]`, since 6.1 keeps `always h <= 6.1`.

If no number of digits will do, the box is printed in full. Printing widens it by a float or two, so one
that's that near the target's edge may then cross it.

A condition is tested by interval arithmetic on the printed decimals. That may ask for more digits than are
needed if a variable occurs twice in a test, or with a very high power or an infinite end. With a condition
of thousands of terms, or hundreds of variables, choosing the digits can take seconds.

## What the search may miss
The search halves the widest pieces first, and tries single points as counterexamples. The order of the
equations only settles its ties. No search suits every problem, and these limits can leave a claim undecided,
but can't make a verdict wrong:
- **Every variable's errors cost splits,** even if the claim doesn't depend on it. With `p' = 0` from [-1, 1]
  and `q' = p^2` from 0 beside it, the Van der Pol problem above needs over ten times the default budget. So
  leave out the variables that you don't need.
- **A piece is no narrower than about 1e-14 of its own numbers, or 1e-100.** That limits how long a box can be
  followed from an unstable point, and one at 0 is best. From [0, 1], `x' = x*(1 - x)` is proved to be in
  [-1, 2] at time 200, but not 250. `x' = -x*(1 - x)` is unstable at 1, and is proved at time 30, but not 40.
- **A touched edge can still hide a counterexample.** Once a point is found to touch a condition's edge, no
  proof is possible, so up to half of the budget that's left goes to the claim without that line. That
  doesn't help if the breach is of the same line, so give each test of an `always` a line of its own. Nor
  does it if no point that's tried touches the edge, or if the edge is the target's.
- With no conditions, the search stops at the first point that it can't follow to the end.

## Units
Write each variable in any units. **The search measures a variable's errors against the range of
values that it has covered so far,** from the start of the piece, and never against another
variable's numbers. So a change of units leaves the verdict and the number of steps as they were, but
for rounding. The boxes in reports and certificates are in the problem's own units.

The rule has these limits, which can cost pieces or leave a claim undecided, but can't make a verdict
wrong:
- A range never shrinks. A variable that has made one large swing is still measured by it afterward,
  so its later, finer motion may take more pieces than well-chosen units would.
- Each range should be above about 1e-90, and within a factor of about 1e90 of the others. That goes
  for the values of a condition's polynomials too, and x^2 is far smaller than a small x.
- A variable that stays at exactly 0 has no range. A constant above about 1e20 beside it can make the
  steps very short, as in `x' = 1e24*y^2` from y = 0.

## How sure it is
The proofs are about the checker, which gives the verdict in both modes. They show that a verdict rests
on the tests in CERTIFICATE.md, with no piece, step or variable left out. **They don't show that the true
solution is in the boxes.** That's argued on that page, and only tested.

**Proved,** for the runs that give a verdict, in every format, and with the gaps that are listed after:
- The pieces, finished or still open, cover the starting box exactly, however it's split.
- The verdict is "proved" only if every starting point is in a piece whose steps were all accepted,
  and whose last box is inside the target.
- It's "disproved" only with a counterexample that starts in the starting box, whose steps were all
  accepted, and whose last box is outside the target or breaks a condition. Without one, an open
  piece means "undecided".
- No certificate can change the problem that the verdict is about. The report's first word and the exit
  code are that verdict's.
- A piece's steps run forward from time 0 to the problem's time, with no gap and no overlap.
- A piece's first set passed the test that it holds the piece. Each step is checked from the set that
  the last one ended in.
- An accepted step passed two tests, in every variable: Taylor's formula is strictly inside its
  bounded enclosure, and its end set holds the image of the set that it started from. If it has weights,
  there's a finite one above 0 for each variable.
- A piece counts only if, at every step that shares an instant with a condition's window, every value in
  the bounds on the condition's polynomials keeps the condition.
- A condition is reported as broken only if every value in those bounds over the last box breaks it. The
  report gives that condition's line, and the exact time that the steps reach, which is in its window.
- With `--digits N`, a box is printed in full, or else passed a test that it's still inside the target,
  outside it or breaking that condition, as the report says.
- The box that's reported for a proof holds every piece's last box. For a disproof, it's the
  counterexample's last box.
- Widening a box for printing never shrinks it. Rounding a decimal down never raises it, rounding it up
  never lowers it, and each leaves at most N digits.
- An interval sum, difference, product, square or division by a count is widened outward: each end is
  strictly beyond the rounded result for any floats in the operands, or else is marked as unknown.
- Adding, subtracting, multiplying, inverting and ordering fractions is exact. That reducing one
  leaves no remainder is checked on every call.

**The gaps.** Those rules rely on these jobs, which are only tested:
- **Reading the files:** that the equations, boxes, conditions and time are the ones that you wrote, and
  that a malformed certificate is rejected, such as one whose weights don't suit its format.
- **Working out the bounds that are tested:** Taylor's formula, the image, the frame's inverse, a set's
  box, and the bounds on a condition's polynomials, also over a shortened box.
- **Converting fractions** from and to text and floats, as when a last box is compared with the target.
- **Widening at the extremes:** unbounded operands, and results that overflow or have a size between 0
  and 1e-50.
- **Printing the numbers:** that a counterexample's starting point is the verified one, that each end of
  a box is widened and rounded the right way, to neither too few digits nor too many, and that a shortened
  box is tested just as it's printed.

A checker that rejected everything would meet the rules too. That it accepts a good certificate, and
that the bounds are tight, is only tested.

**Checked on every run:** `prove` passes each line that it writes through the checker, and panics
if one is rejected. So a fault in the search can't make a false verdict or a bad certificate.

**Only tested:**

| What | Against |
|-|-|
| The true solution is in the boxes | Closed-form solutions, also with skewed and off-center end sets, and solutions to 50 digits, also in units up to 1e150 apart |
| Reading equations, and their Taylor coefficients and Jacobians | Random polynomials that are differentiated exactly |
| A condition's bounds hold at each instant of a step | Random polynomials along closed-form solutions, and breaches between a step's ends or at a window's |
| A verdict on a condition is true, and so is the report of a breach | Closed-form solutions, and solutions to 50 digits |
| No control character hides a part of a problem | Each one, at random places in a sample |
| Matrices, inverses, a set's box, conversions and the rest of the rounding | Exact fractions, in up to five variables |
| A wrong certificate is rejected, and a good one accepted | Certificates in three variables with each number changed in turn, ones with a part missing or added or a meaningless weight, and a second checker in Python, in every format. Both checkers also have to reject a condition at the same limit, as it's tightened |
| A certificate in format 1 still checks | Five that were written before format 2, and one's whole report |
| The printed decimals are true bounds | Exact fractions, and the second checker's boxes |
| `--digits` rounds each end to its neighbor, alike in both modes, and changes nothing else | Exact fractions, and Python's rounding for every N |
| A shortened box bears out its verdict | Edges at all distances from the box, ones that it just touches, and random polynomials |
| The search finds a proof or a counterexample, within its budget | Problems whose answer is known |
| The equations' order doesn't change the verdict or its cost | Springs with a third variable, in all six orders |
| A condition on other variables doesn't lose a verdict | True ones that shorten the steps, and touched ones beside a false claim, also in units from 1e-15 to 1e15 |
| A piece near 0 gets narrow enough | Claims that need 1e-15 to 1e-18 of the starting box |
| Units don't change the verdict or its cost | Six small problems with every variable in units from 1e-20 to 1e20, and three larger ones with each in turn from 1e-12 to 1e12. Six with conditions, with each in turn from 1e-80 to 1e80 |
| A certificate is saved whole or not at all | Simulated crashes and failing disks |
