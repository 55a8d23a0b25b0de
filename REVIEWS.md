# Reviews

## 2027-01-08, at 9513577
I found three bugs. Each leaves an easy claim undecided. I saw no false verdict, false bound, panic or
damaged certificate, and nothing wrong in `--digits`. Below, `;` stands for a line break, and the options are
the defaults unless others are given.

### Bug 1: README.md's `always h >= -1e-9` loses the proof of an unrelated target

    h' = v
    v' = -10
    x' = x^2
    start h in [0, 0]
    start v in [9.9, 10.1]
    start x in [-0.5, 0.5]
    time 1
    target x in [-0.7, 1.1]
    always h >= -1e-9

**Right answer:** proved. The height is never below 0, and x ends in [-1/3, 1]. Nothing touches an edge, and
the last line is just what README.md says to write for a ball that starts at 0. The target alone is proved in
13 steps, and the condition alone in 51. With `-1e-6` for `-1e-9`, both are proved in 113.

**What it did:** `undecided` after 9 s, with `verified 0 pieces in 0 steps, with 6,665 pieces left open`. It
says that a larger budget may decide it, but `--budget 2000000` takes 93 s and still verifies no piece.

- Disproofs are lost too. `target x in [-0.7, 0.9]` is false from x = 0.5, and is disproved at once without
  the last line. With it, the claim is undecided.
- A short certificate exists. Add the idle lines `always x <= 9` and `always x <= 9 during [k/20, k/20]` for
  k = 1 to 19, and the claim is proved in 240 steps. `check` accepts that certificate for the problem above.

### Bug 2: with a touched condition, the units decide whether a claim is disproved

    h' = v
    v' = -10e6
    p' = 0
    y' = p^2
    start h in [0, 0]
    start v in [9.9e6, 10.1e6]
    start p in [-1, 2]
    start y in [0, 0]
    target y in [0.01, 5]
    time 1
    always h >= 0

**Right answer:** disproved, since y ends below 0.01 whenever |p| < 0.1. The ball is in micrometers. In meters
(delete each `e6`), the claim is disproved within `--budget 30`. README.md says that a change of units leaves
the verdict and the number of steps as they were, and none of its three limits applies.

**What it did:** `undecided` after 12 s, with 66,667 pieces left open. With `e3`, `e4` and `e5` it's disproved
in 0.2, 1.4 and 11 s. With `e9` it's still undecided after `--budget 2000000` and two minutes.

### Bug 3: a touched condition hides a clear counterexample, in ordinary units

    x' = x^2
    v' = -1
    start x in [-0.5, 0.5]
    start v in [0.2, 0.3]
    time 1
    target x in [-1, 0.95]
    always v^2 >= 0

**Right answer:** disproved, since the corner x = 0.5 ends at 1. Without the last line, it's disproved within
`--budget 100`. NOTES.md says that a trajectory that touches a condition's edge doesn't stop the search for
one that clearly breaks the claim.

**What it did:** `undecided` after 6 s, with `the budget ran out on the condition on line 7`.

### For the owner to decide
These may be deliberate, but could hurt a user.
- **A shortened box can seem to contradict its verdict** (open in NOTES.md). With `--digits 2`,
  `x' = y; y' = -x; start x in [1, 1]; start y in [0, 0]; time 1` prints `x in [0.54, 0.55]` both when it proves
  `target x in [0.5401, 0.545]` and when it disproves `target x in [0.541, 0.6]`.
- **With no conditions, a blow-up ends the search.** `x' = x^2; start x in [-1, 3]; target x in [0, 100]; time 2`
  is undecided, though every start below 0 misses the target. With an idle `always x >= -5`, it's disproved.
- **With conditions, a point that can't be followed may cost minutes.**
  `x' = -x^7; start x in [1e10, 2e10]; always x >= 0; time 1` takes 286 s to say that it can't get past time 0.
  With a target in place of the condition, it says so at once. Ordinary blow-ups took 2 to 6 s.
- **A low order can lose a proof, and the report blames the budget.**
  `x' = x; start x in [1, 1.001]; target x in [2.7182, 2.7211]; time 1` is proved in one step. With `--order 4` it's
  undecided, and the advice is a larger budget. README.md doesn't say that a low order limits the accuracy.
- **An undecided run replaces a proof** at the same `--out`, as when it's run again with a smaller budget.

### What I tried
- 1,462 random problems in up to three variables, with a target or a condition, and various `--digits`. I compared
  proofs with sampled trajectories, counterexamples with 30-digit or closed-form solutions, the corners of an
  `always` breach's printed box with its condition in exact fractions, and `check` with `prove`. Eight were
  undecided within 20,000 steps, and none was wrong.
- About 17,000 variants of those: in other units, at orders 4 and 60, and beside a condition that's only touched.
- About 130 problems by hand: blow-ups, stiff and chaotic systems, very brief breaches, and numbers from 1e-1000
  to the largest float. Shortening a narrow breach of 820 terms with unlike fractions took 12 s.
- Forged certificates with overflowing sets, extreme weights, wrong types and terminal escapes, and ones that
  were empty, cut short, doubled, in CR LF or piped in.
- Bad values of `--digits`. An `--out` that's a link, a folder, a pipe or the problem by another name. Two runs
  on one `--out`, and runs that were killed while they wrote.

## 2027-01-08, at ffecc14
A second look at the same code, where the review above didn't go. I found three more bugs. Each leaves an easy,
true claim undecided, and none needs a condition. I saw no false verdict, false bound or panic.

### Bug 4: the order of the equations decides whether a claim is proved

    x' = y
    y' = -x
    J' = x^2 + y^2
    start x in [0, 1]
    start y in [0, 1]
    start J in [0, 0]
    time 100
    target x in [-2, 2]

**Right answer:** proved. It's a spring with a running cost J, which moves nothing else, so |x| is never above √2.
With J's equation as the first line, the same problem is proved at once, as 1 piece in 122 steps.

**What it did:** `undecided`, even with `--budget 2000000`, after 136 s. It advises a larger budget. Neither
README.md nor NOTES.md says that the order matters.

It happens to a claim about the cost, too. Start x and y in [-1, 1], with `time 10` and `target J in [-100, 100]`
alone. J ends in [0, 20]. With J first, that's proved in 30 steps. With J last, it's undecided after 13 s, though the
build at edcd346 proved it in 2 s.

### Bug 5: the logistic equation from [0, 1] is said to blow up or outgrow its precision

    x' = x*(1 - x)
    start x in [0, 1]
    time 40
    target x in [-1, 2]

**Right answer:** proved, since every solution stays in [0, 1]. The precision is enough: the starts `[0, 1e-9]` and
`[1e-9, 1]` are each proved in 0.1 s. I joined those two certificates under one split, and `check` accepts the result
for the problem above, as 61 pieces in 2,960 steps. The point 0 alone is proved in 15 steps.

**What it did:** `undecided` after 0.1 s, with `a trajectory can't be followed past time 33.304…: it may blow up
there, or have outgrown its precision`. `--budget 2000000 --order 30` doesn't help, and `always x <= 2` in place of the
target ends the same way. With `time 30` it's proved. The only floor that NOTES.md gives for the search is 1e-100.

### Bug 6: two variables that have nothing to do with the claim lose README.md's own proof
Add these lines to the Van der Pol problem in README.md. They lose the proof of examples/van-der-pol.txt too.

    p' = 0
    q' = p^2
    start p in [-1, 1]
    start q in [0, 0]

**Right answer:** proved. Neither variable has a target or occurs in x's or y's equation, and q is just p²t.
Without them, it's proved in 0.4 s, as 57 pieces in 3,187 steps. With p alone, the counts are the same.

**What it did:** `undecided` after 23 s. `--budget 2000000` proves it in 227 s, as 18,838 pieces in 1,053,042 steps,
with the same bounds on x to nine digits. Unlike bug 4, it's undecided in all five orders of the equations that I tried.

### For the owner to decide
- **A clock loses the proof that a decaying amount stays positive.** `x' = -x; start x in [1, 2]; time 70;
  always x >= 0` is proved in 146 steps. Add `t' = 1; start t in [0, 0]`, and the whole budget verifies no piece,
  though x is still above 1e-31. README.md's "a range never shrinks" may be meant to cover this.
- **A round starting box can lose a disproof where nothing blows up.** `x' = 10*x*(1 - x)*(x - 0.5);
  start x in [0, 1]; time 15; target x in [0.9, 1.1]` is false for half of its starts. It's undecided, with `can't be
  followed past time 13.649…`. From `[0, 0.99]` it's disproved at once. NOTES.md does let the search stop there.
- **One blank line after a certificate's verdict gets it rejected,** with exit code 4, as a forgery is.

### What I tried
- 2,144 random problems with a target or a `never` condition, about half of them in four to six variables. I compared
  the reports with sampled trajectories, and the corners of 667 `never` breaches' printed boxes with their conditions in
  exact fractions, at 1, 2, 3 and 17 digits. Five were undecided within 10,000 steps, and none was wrong. Shuffling
  the lines changed no other's verdict, but their times were at most 2.
- Shared certificates. Builds at f329d41, edcd346, 89b0247 and 1aead2d wrote 4,205, and each still checks with the same
  report. The second checker agreed on 1,987 short ones of today's. Rewriting the JSON with sorted keys changed no report.
- About 130 problems by hand: running costs, idle variables, long decays, boxes around a point of rest, 50 variables,
  4,000 windows, 900 obstacles, and one piece of 153,856 steps.
- About 55 odd expressions, names, times and windows, and 20 command lines, with swapped files, `/dev/stdin` and a full
  disk for the report. None was misread.
