// Keeps account of the starting box: which pieces are settled, and which still wait. Every verdict
// comes from here.
import ./condition
import ./interval { Interval, covers }
import ./problem { Problem }
import ./rational { Rational, at_most }
import ./region { Region, has_point, lies_inside, lies_outside }
import ./step { Order }
import ./tube { Tube }

pub type Verdict = proved | disproved | undecided

pub type Flaw =
  | no_piece_waits
  | bad_cut
  | wrong_piece
  | bad_tube(tube.Flaw)
  | may_break_condition(tube.Lapse)
  | misses_target
  | starts_elsewhere
  | may_reach_target
  | ends_too_late
  | may_keep_conditions

// A part of the starting box, and a box that its solutions reach. That box breaks a condition if
// there's a breach, and otherwise it's outside the target at the problem's time.
pub data Counterexample { start: Region, end: List<Interval>, breach: Breach? }

// The line of the condition that's broken, and when.
pub data Breach { line: Size, time: Rational }

// The ledger doesn't keep these, but its claims speak of them.
data Settled { piece: Region, tube: Tube, end: List<Interval> }

pub type Ledger {
  pub readonly problem: Problem,
  order: Order,
  pub readonly waiting: Deque<Region>,
  pub readonly piece_count: Size = 0,
  pub readonly step_count: Size = 0,
  pub readonly ends: List<Interval>? = none,  // holds the settled pieces' solutions at the end
  pub readonly counterexample: Counterexample? = none,
  settled: ProofOnly<List<Settled>> = proof_only([]),
  refuting_tube: ProofOnly<Tube?> = proof_only(none),
}
  // The waiting pieces and the settled ones cover the starting box exactly.
  claim every point: List<Rational> {
    has_point(@problem.start, point)
      == (any piece in @waiting { has_point(piece, point) }
        or any done in @settled { has_point(done.piece, point) })
  }

  claim every done in @settled { done.ends_inside(@problem, @order) }
  claim every done in @settled { done.tube.keeps_conditions(@problem, @order) }

  // The box that's reported holds each settled piece's last box, and the counts are theirs.
  claim every done in @settled { @ends is some(ends) and covers(ends, done.end) }
  claim if @ends is some(ends) { ends.size == @problem.target.size }
  claim @piece_count == @settled.size and @step_count == @settled.sum(done => done.tube.steps.size)

  // The counterexample that's reported is one that was verified.
  claim if @counterexample is some(found) {
    @refuting_tube is some(tube) and found.is_shown_by(tube, @problem, @order)
  }

  claim every method { identical(@problem, old @problem) }

spec fn Settled.ends_inside(self, problem: Problem, order: Order) -> Bool {
  @tube.carries(problem, order, @piece)
    and identical(@end, @tube.last_set().hull())
    and lies_inside(@end, problem.target)
}

spec fn Counterexample.is_shown_by(self, tube: Tube, problem: Problem, order: Order) -> Bool {
  opaque
  identical(@end, tube.last_set().hull())
    and every point: List<Rational> {
      if has_point(@start, point) { has_point(problem.start, point) }
    }
    and if @breach is some(breach) {
      tube.carries_until(problem, order, @start, breach.time)
        and at_most(breach.time, problem.time)
        and any broken in problem.conditions {
          broken.line == breach.line and broken.is_about(breach.time) and broken.rules_out(@end)
        }
    } else {
      tube.carries(problem, order, @start) and lies_outside(@end, problem.target)
    }
}

pub fn Ledger.new(problem: Problem, order: Order) -> Ledger {
  claim identical(result.problem, problem)

  var waiting = Deque<Region>()
  waiting.push_back(problem.start)
  Ledger { problem, order, waiting }
}

// Replaces the first waiting piece with its two parts, which wait behind the others.
pub fn Ledger.split(edit self, axis: Size, at: Rational) {
  piece = @waiting.first() else fail Flaw.no_piece_waits
  (lower, upper) = region.cut(piece, axis, at) else fail Flaw.bad_cut
  _ = @waiting.pop_front()
  @waiting.push_back(lower)
  @waiting.push_back(upper)
}

// Settles the first waiting piece, if the tube keeps the conditions and ends in the target.
pub fn Ledger.settle(edit self, piece: Region, tube: Tube) {
  first = @waiting.first() else fail Flaw.no_piece_waits
  if piece != first { fail Flaw.wrong_piece }
  end = tube.verify(@problem, @order, piece) catch flaw { fail Flaw.bad_tube(flaw) }
  if tube.first_lapse(@problem, @order) is some(lapse) { fail Flaw.may_break_condition(lapse) }
  if not region.is_inside(end, @problem.target) { fail Flaw.misses_target }

  _ = @waiting.pop_front()
  @settled = proof_only(@settled + [Settled { piece, tube, end }])
  @piece_count += 1
  @step_count += tube.steps.size
  @ends = if @ends is some(others) { interval.joined(others, end) } else { end }
}

// Disproves the claim, if the tube takes a part of the starting box wholly outside the target.
pub fn Ledger.refute(edit self, part: Region, tube: Tube) {
  claim if succeeds {
    tube.carries(@problem, @order, part)
      and lies_outside(tube.last_set().hull(), @problem.target)
      and every point: List<Rational> {
        if has_point(part, point) { has_point(@problem.start, point) }
      }
  }

  claim if fails { identical(self, old self) }

  if not region.is_part_of(part, @problem.start) { fail Flaw.starts_elsewhere }
  end = tube.verify(@problem, @order, part) catch flaw { fail Flaw.bad_tube(flaw) }
  if not region.is_outside(end, @problem.target) { fail Flaw.may_reach_target }
  @counterexample = Counterexample { start: part, end, breach: none }
  @refuting_tube = proof_only(tube)
}

// Disproves the claim, if the tube stops where a part of the starting box wholly breaks a
// condition.
pub fn Ledger.refute_by_breach(edit self, part: Region, tube: Tube) {
  claim if fails { identical(self, old self) }

  if not region.is_part_of(part, @problem.start) { fail Flaw.starts_elsewhere }
  end = tube.verify_so_far(@problem, @order, part) catch flaw { fail Flaw.bad_tube(flaw) }
  time = tube.last_time()
  if @problem.time.is_below(time) { fail Flaw.ends_too_late }
  line = condition.broken_line(@problem.conditions, time, end) else fail Flaw.may_keep_conditions
  @counterexample = Counterexample { start: part, end, breach: Breach { line, time } }
  @refuting_tube = proof_only(tube)
}

pub fn Ledger.verdict(self) -> Verdict {
  claim (result == :disproved) == (@counterexample is not none)
  claim (result == :undecided) == (not @waiting.is_empty() and @counterexample is none)

  // No starting point is left without a verified way into the target, that keeps the conditions.
  claim if result == :proved {
    every point: List<Rational> {
      if has_point(@problem.start, point) {
        any done in @settled {
          has_point(done.piece, point)
            and done.ends_inside(@problem, @order)
            and done.tube.keeps_conditions(@problem, @order)
        }
      }
    }
  }

  if @counterexample is not none { return :disproved }
  if @waiting.is_empty() { :proved } else { :undecided }
}
