# Notes

## Open questions
- SPEC.md says both that a trajectory "reaches" the target and that a piece "ends inside" it. The
  claim is taken to be about the given time exactly. A trajectory that only passes through the
  target earlier doesn't count.
- SPEC.md names only "proved" and "undecided". There's a third verdict, "disproved", which needs a
  verified counterexample, so that a false claim doesn't look like one that lacks budget.
- Should the certificate's format change, so that units matter less? Its frames are orthogonal, and
  their inverse passes about 1e-15 of each variable's errors to the others. So examples/van-der-pol.txt
  runs out of budget if y's numbers are ten times as large, sizes over 1e15 apart cost many pieces,
  and `x' = 6e23*y` is undecided even where y stays 0. A scale for each variable and a tighter inverse
  would help, but collaborators' checkers would have to follow. For now, README.md says to rescale.
- Should the search go on when one point can't be followed to the end? It ends undecided at once,
  since a proof is then out of reach, though another point might disprove the claim. `x' = x^2` from
  [0, 2] to [0.5, 1] at time 2 is undecided, and x = 0 would disprove it. Going on could spend the
  whole budget on each problem that blows up.

## Rules that must always hold
1. The true solution is never outside a box that the program gives for it, in any variable. That
   includes a printed box, with its decimals read exactly.
2. A claim is called proved only when every piece ends inside the target. Running out of budget is
   called undecided.
3. The pieces cover the starting box exactly: no starting point is left out, and none is added.
4. A piece's steps run from time 0 to the claim's time, with no gap and no overlap.
5. No step is accepted without a verified enclosure, whoever wrote the certificate.
6. A certificate that the program writes passes its checking mode, with the same verdict.

## Other rules
- Boxes are closed. But every bound is widened, so a claim is undecided if a solution ends exactly
  on the target's edge, even that of a variable that never changes.
- Each bound is widened by at least 1e-120, and the search doesn't resolve sizes below 1e-100.
- The time has to be above 0. To go backward, negate the equations.
- A problem needs at least one `target`. Its lines may come in any order, and none may be repeated.
- So that a problem means what its reader sees, its lines end in LF or CR LF. Any other control
  character but a tab is refused, even in a comment, and so is a mark that turns the text's direction.
- So that a short file can't fill the memory, a number in a problem has to fit a float's range, with
  a numerator and a denominator of up to 4,096 bits. A written number has up to 10,000 digits, and
  parentheses nest less than 1,000 deep.
- The budget also pays for the steps of pieces that were given up, and of points that were tried as
  counterexamples. Shortening a step until it's accepted costs nothing more.
- The search takes no step that's shorter than 1e-60 of the time that's left.
- Every verdict has a certificate. An undecided one holds the pieces that were finished.
- A certificate doesn't name its problem, so it also serves for any target that its pieces end in.
- A certificate is rejected if a line has a field that's unknown or repeated.
- A certificate is saved whole or not at all. It replaces the file at `--out`, unless that's the
  problem.
