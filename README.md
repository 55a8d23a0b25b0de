# reach

Proves that every solution of a polynomial differential equation that starts in one box is in
another at a given time, and writes a certificate that others can recheck. It takes interval Taylor
steps by Lohner's method, widens every floating-point result outward, and halves the starting box
where the bounds grow loose.

## Running it
Build it with `stet build`, which writes tmp/main. Then:

    $ tmp/main prove examples/lorenz.txt --out tmp/lorenz.jsonl
    proved: every trajectory from the starting box is in the target at time 2
    verified 1 piece in 68 steps, ending in
      x in [3.421814753204485, 3.457628175674513]
      y in [5.27831485331434, 5.331390315475547]
      z in [15.6066636713908, 15.641906406642223]
    $ tmp/main check examples/lorenz.txt tmp/lorenz.jsonl

`check` verifies each step against the problem file, and prints the same report.
[CERTIFICATE.md](CERTIFICATE.md) gives the format and the mathematics, for writing your own checker.

| Exit code | Meaning |
|-|-|
| 0 | proved: every piece of the starting box ends inside the target |
| 1 | undecided: the budget ran out, or a trajectory blew up or ended too near the target's edge |
| 2 | the command line, the problem or a file couldn't be used |
| 3 | disproved: the certificate has a starting point that ends outside the target |
| 4 | the certificate is rejected, and the message names the line |

`prove` takes `--budget STEPS`, the most steps to try over all the pieces (200,000 by default), and
`--order N`, the degree of the Taylor polynomials (4 to 60, and 16 by default). With two or three
variables, the default budget lasts about 3 to 10 seconds, and a certificate takes 500 to 800 bytes
a step. The number of pieces grows quickly with the box's width and dimension.

## A problem file

    # Van der Pol's oscillator
    x' = y
    y' = (1 - x^2)*y - x
    start x in [1.25, 1.55]
    start y in [2.35, 2.45]
    target x in [1.75, 1.95]
    time 7

Expressions have `+`, `-`, `*`, parentheses, `^` with a whole exponent, and `/` by a number. Numbers
such as `0.1`, `1e-9` and `8/3` are exact. Each variable needs an equation and a `start`. One with
no `target` may end anywhere. For equations that depend on time, add `t' = 1`, and for an uncertain
parameter, add `p' = 0` with its range as its start.

## How sure it is
**Proved,** of the checker that gives the verdict in both modes:
- The pieces, finished or still open, cover the starting box exactly, however it's split.
- The verdict is "proved" only if every starting point is in a piece whose steps were all accepted,
  and whose last box is inside the target. A run that gives a verdict exits with 0 only for that one.
- A piece's steps run forward from time 0 to the problem's time, with no gap and no overlap.
- A counterexample is accepted only if it starts in the starting box, its steps were all accepted,
  and its last box is outside the target.

**Checked on every run:** each step's enclosure and end set, and that a piece's first set contains
it. It's proved that no step is accepted without passing the enclosure test. `prove` passes each
line that it writes through the checker, so a fault in the search can't make a false verdict.

**Only tested:** that those tests mean what CERTIFICATE.md argues, so that the true solution is in
the boxes. That covers outward rounding, the Taylor coefficients, the matrix bounds, and arithmetic
and conversions of fractions. The tests compare with exact fractions, closed-form solutions,
solutions to 50 digits and a second checker in Python. Reading problems and certificates, printing
the report, and whether the search finds a proof are also only tested.
