import ./helpers { exact, holds, problem_of, side }

// The solutions end in [1, 2].
fn drift(target: Str = "0.5, 2.5") -> Ledger {
  Ledger.new(problem_of("x' = 1; start x in [0, 1]; target x in [{target}]; time 1"), 8)
}

fn Ledger.tube_for(self, piece: Region) -> Tube { helpers.tube_for(@problem, @order, piece) }

fn Ledger.settle_range(edit self, low: Str, high: Str) {
  piece: Region = [side(low, high)]
  tube = @tube_for(piece)
  @settle(piece, tube)
}

test "a claim is undecided until its last piece is settled" {
  var ledger = drift()
  ledger.split(0, exact("1/3"))
  ledger.split(0, exact("1/4"))
  for (low, high) in [("1/3", "1"), ("0", "1/4"), ("1/4", "1/3")] {
    expect ledger.verdict() == :undecided
    ledger.settle_range(low, high)
  }

  expect ledger.verdict() == :proved and ledger.piece_count == 3
  expect ledger.ends is some([x]) and holds(x, exact("1")) and holds(x, exact("2"))
  expect ledger.settle_range("0", "1") fails :no_piece_waits
  expect ledger.split(0, exact("0.5")) fails :no_piece_waits
}

test "one piece can't stand in for another" {
  var ledger = drift()
  expect ledger.settle_range("0", "0.999999999999999999999") fails :wrong_piece
  ledger.split(0, exact("0.5"))
  ledger.settle_range("0", "0.5")
  expect ledger.settle_range("0", "0.5") fails :wrong_piece

  first_tube = ledger.tube_for([side("0", "0.5")])
  expect ledger.settle([side("0.5", "1")], first_tube) fails :bad_tube(:misses_piece)
  expect ledger.verdict() == :undecided
}

test "a piece that's partly outside the target isn't settled" {
  var ledger = drift(each("1.000000001, 3", "0, 1.999999999", "5, 6"))
  expect ledger.settle_range("0", "1") fails :misses_target
  expect ledger.verdict() == :undecided
}

test "a cut outside the piece is refused" {
  var ledger = drift()
  expect ledger.split(0, exact("2")) fails :bad_cut
  expect ledger.waiting.size == 1
}

test "a counterexample has to start in the box, and end wholly outside the target" {
  var ledger = drift("0, 1.5")
  beyond: Region = [side("0.9", "1.1")]
  astride: Region = [side("0.4", "1")]
  missing: Region = [side("0.6", "1")]
  (beyond_tube, astride_tube) = (ledger.tube_for(beyond), ledger.tube_for(astride))
  missing_tube = ledger.tube_for(missing)
  expect ledger.refute(beyond, beyond_tube) fails :starts_elsewhere
  expect ledger.refute(astride, astride_tube) fails :may_reach_target
  expect ledger.refute(astride, missing_tube) fails :bad_tube(:misses_piece)
  expect ledger.verdict() == :undecided

  ledger.refute(missing, missing_tube)
  expect ledger.verdict() == :disproved
}

test "the ends hold every piece's, whichever variable was cut" {
  start = "start x in [0, 1]; start y in [0, 1]"
  var ledger = Ledger.new(problem_of("x' = 1; y' = -4*x; {start}; target x in [0, 3]; time 1"), 8)
  ledger.split(each(0, 1), exact("1/3"))
  while ledger.waiting.first() is some(piece) {
    tube = ledger.tube_for(piece)
    ledger.settle(piece, tube)
  }

  some([x, y]) = ledger.ends else panic("there are two variables")
  expect holds(x, exact("1")) and holds(x, exact("2")) and x.radius() < 0.500001
  expect holds(y, exact("-6")) and holds(y, exact("-1")) and y.radius() < 2.500001
}
