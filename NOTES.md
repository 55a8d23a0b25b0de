# Notes

## Open questions
- SPEC.md says both that a trajectory "reaches" the target and that a piece "ends inside" it. The
  claim is taken to be about the given time exactly. A trajectory that only passes through the
  target earlier doesn't count.

## Rules that must always hold
1. The true solution is never outside a box that the program gives for it.
2. A claim is called proved only when every piece ends inside the target. Running out of budget is
   called undecided.
3. The pieces cover the starting box exactly: no starting point is left out, and none is added.
4. A piece's steps run from time 0 to the claim's time, with no gap and no overlap.
5. No step is accepted without a verified enclosure, whoever wrote the certificate.
6. A certificate that the program writes passes its checking mode, with the same verdict.
