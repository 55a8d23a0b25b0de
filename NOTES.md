# Notes

## Open questions
None.

## Rules that must always hold
1. The true solution is never outside a box that the program gives for it, in any variable, however
   far apart the variables' sizes are. That includes a printed box, with its decimals read exactly.
2. A claim is called proved only when every piece is followed to the claim's time, and ends inside the
   target if there is one. Running out of budget is called undecided.
3. The pieces cover the starting box exactly: no starting point is left out, and none is added.
4. A piece's steps run from time 0 to the claim's time, with no gap and no overlap.
5. No step is accepted without a verified enclosure, in any format, whoever wrote the certificate.
6. A certificate that the program writes passes its checking mode, with the same verdict.
7. A certificate that has been shared still checks, with the same report, but for the extra digits of
   rule 12.
8. A claim is never called proved if any trajectory breaks a condition at any instant of its window,
   however briefly, whoever wrote the certificate.
9. A trajectory that's reported as breaking a condition really does, at the printed time. So does
   every point of the printed box, whatever `--digits` asks for.
10. `--digits` changes no verdict, no exit code and no byte of a certificate.
11. Given the same `--digits`, `check` prints the same box as `prove` did.
12. Read as exact decimals, a proof's shortened box is inside the target, edges included, and one that's
    reported as outside shares no point with it. If no number of digits will do, it's printed in full.

## Other rules
- Whether a claim is decided doesn't depend on its variables' units or its equations' order, within
  README.md's limits.
- A trajectory "reaches" the target if it's inside at exactly the given time. Passing through it
  earlier doesn't count.
- Beside SPEC.md's two verdicts there's "disproved", which needs a verified counterexample.
- With no conditions, the search stops, undecided, at a point that it can't follow to the end, though
  another point might disprove the claim. With conditions, it goes on looking for one, which may
  take the whole budget.
- A trajectory that touches a condition's edge doesn't stop the search for one that clearly breaks the
  claim. The first time that a point is found to touch, up to half of the budget that's left goes to a
  search without the conditions that it touches. The instant that's reported needn't be the first.
- A run that's undecided names a condition if that's what the last piece to arrive failed on, even when
  the budget ran out. If none has failed, it names one that was in doubt or shortening the steps. A
  trajectory that can't be followed is named first. `check` prints no such line.
- With `--digits N`, a box has more than N digits only if its exact decimals don't bear out the verdict, as
  rules 9 and 12 ask. For a breach, the test is interval arithmetic on the reported condition. The box then
  gets the fewest digits that do, and each end in turn, from the first, gives back those that it can
  spare, down to N. If no number of digits does, the box is printed in full.
- A step that doesn't show a condition is rejected by its own line, and the message also gives the
  condition's line in the problem.
- The certificate's format may change. If its fields or its tests do, its header gives a new number,
  and CERTIFICATE.md and the second checker cover every format. What a format adds is untrusted: a
  value that would make a test unsound or meaningless is rejected, and the message names its line.
- Boxes are closed. But every bound is widened, so a claim is undecided if a solution ends exactly
  on the target's edge, even that of a variable that never changes.
- Each bound is widened by at least 1e-120, and the search doesn't resolve sizes below 1e-100.
- The time has to be above 0. To go backward, negate the equations.
- A problem needs a target, a condition or both. Its lines may come in any order, and only a condition
  may be repeated. No word is reserved, so a variable may be called `always`, `and` or `during`.
- So that a problem means what its reader sees, its lines end in LF or CR LF. Any other control
  character but a tab is refused, even in a comment, and so is a mark that turns the text's direction.
- So that a short file can't fill the memory, a number in a problem has to fit a float's range, with
  a numerator and a denominator of up to 4,096 bits. A written number has up to 10,000 digits, and
  parentheses nest less than 1,000 deep.
- The budget also pays for the steps of pieces that were given up, and of points that were tried as
  counterexamples. Shortening a step until it's accepted, or for a condition, costs nothing more.
- A piece is given up and split once a variable's errors outweigh the piece's own image in it, its
  target's radius and an eighth of its range, or once it takes four times the steps of any point that
  has been tried, and at least 30. A point's own errors and ranges raise those bounds. The target's
  radius no longer counts once a step of the piece has failed to show a condition. Until then, nor do the
  steps that a condition keeps short. From then on, a piece that takes too many is split for that condition.
- A side isn't split once it's about 1e-14 of its own numbers. Below that share of its starting size, it's
  split only if the piece's part that's nearest to 0 is shown to keep the claim.
- The search takes no step that's shorter than 1e-60 of the time that's left.
- Every verdict has a certificate. An undecided one holds the pieces that were finished.
- A certificate doesn't name its problem, so it also serves for any target that its pieces end in,
  and any conditions that its steps show, in any format.
- A certificate is rejected if a line has a field that's unknown or repeated.
- A certificate is saved whole or not at all. It replaces the file at `--out`, unless that's the
  problem.
