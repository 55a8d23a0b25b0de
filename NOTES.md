# Notes

## Rules that must always hold
1. The true solution is never outside a box that the program gives for it, in any variable, however
   far apart the variables' sizes are. That includes a printed box, with its decimals read exactly.
2. A claim is called proved only when every piece is followed to the claim's time, and ends inside the
   target if there is one. It's never called proved if a trajectory breaks a condition at any instant
   of its window, however briefly, whoever wrote the certificate. Running out of budget is called
   undecided.
3. The pieces cover the starting box exactly: no starting point is left out, and none is added.
4. A piece's steps run from time 0 to the claim's time, with no gap and no overlap.
5. No step is accepted without a verified enclosure, in any format, whoever wrote the certificate. A
   value that would make a test unsound or meaningless is rejected, and the message names its line.
6. A certificate that the program writes passes its checking mode, with the same verdict and, given the
   same `--digits`, the same box. `--digits` changes no verdict, no exit code and no byte of a certificate.
7. A certificate that has been shared still checks, with the same report. So if the format's fields or
   tests change, its header gives a new number, and CERTIFICATE.md and the second checker cover every format.
8. A report bears out its verdict, with its box read as exact decimals, whatever `--digits` asks for. A
   trajectory that's reported as breaking a condition really does, at the printed time, and so does every
   point of the printed box. A proof's shortened box is inside the target, edges included, and one that's
   reported as outside shares no point with it. If no number of digits will do, it's printed in full.

## Other rules
### Problems
- The time has to be above 0. To go backward, negate the equations.
- Only a condition may be repeated. No word is reserved, so a variable may be called `always`, `and` or
  `during`.
- So that a problem means what its reader sees, its lines end in LF or CR LF. Any other control
  character but a tab is refused, even in a comment, and so is a mark that turns the text's direction.
- So that a short file can't fill the memory, a number in a problem has to fit a float's range, with
  a numerator and a denominator of up to 4,096 bits. A written number has up to 10,000 digits, and
  parentheses nest less than 1,000 deep.

### The search
- The widest pieces are followed first.
- The budget also pays for the steps of pieces that were given up, and of points that were tried as
  counterexamples. Shortening a step until it's accepted, or for a condition, costs nothing more.
- A piece is given up and split once a variable's errors outweigh the piece's own image in it, its
  target's radius and an eighth of its range, or once it takes four times the steps of any point that
  has been tried, and at least 30. A point's own errors and ranges raise those bounds. The target's
  radius no longer counts once a step of the piece has failed to show a condition. Until then, nor do the
  steps that a condition keeps short. From then on, a piece that takes too many is split for that condition.
- A side that's below 1e-14 of its starting size is split only if the piece's part that's nearest to 0 is
  shown to keep the claim. The budget pays for that trial too.
- Each bound is widened by at least 1e-120, and no step is shorter than 1e-60 of the time that's left.

### Reports
- The instant that's reported for a breach needn't be the first.
- A run that's undecided names a condition if that's what the last piece to arrive failed on, even when
  the budget ran out. If none has failed, it names one that was in doubt or shortening the steps. A
  trajectory that can't be followed is named first. `check` prints no such line.
- A box that needs more digits than `--digits N` asks for gets the fewest that bear out its verdict. Then
  each end in turn, from the first, gives back those that it can spare, down to N.

### Certificates
- An undecided run's certificate holds the pieces that were finished.
- A certificate doesn't name its problem, so it also serves for any target that its pieces end in,
  and any conditions that its steps show, in any format.
- A certificate is rejected if a line has a field that's unknown or repeated.
- A step that doesn't show a condition is rejected by its own line, and the message also gives the
  condition's line in the problem.
