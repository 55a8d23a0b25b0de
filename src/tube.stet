// The chain of steps that takes one piece forward from time 0, and its check.
import ./interval { Interval }
import ./passage
import ./problem { Problem }
import ./rational { Rational, at_most }
import ./region { Region }
import ./step { Order, Step }
import ./zonotope { Zonotope }

// The first step starts from the box center ± radius, which has to hold the piece.
pub data Tube { center: List<F64>, radius: List<F64>, steps: List<Step> }

// A Size is the position of a step.
pub type Flaw = misses_piece | gap(Size) | bad_step(Size, step.Flaw) | wrong_end_time

// The steps run forward from time 0 to `time`, and each starts just when the one before it ended.
pub spec fn joins_up(steps: [Step], time: Rational) -> Bool {
  steps.size > 0
    and steps[0].from == Rational.from_int(0)
    and steps[steps.size - 1].to == time
    and every at in 1..steps.size { steps[at].from == steps[at - 1].to }
    and every each_step in steps { not at_most(each_step.to, each_step.from) }
}

// In every variable, both ends of the piece are within the radius of the center.
spec fn Tube.reaches_ends_of(self, piece: Region) -> Bool {
  @center.size == piece.size
    and @radius.size == piece.size
    and every axis, side in piece { zonotope.reaches_ends(@center[axis], @radius[axis], side) }
}

// The tube starts around the piece, and each step is verified from the set that the last one left.
// This mustn't call the helpers of `verify`, or a slip in one would change the claims too.
spec fn Tube.sets_out_from(self, problem: Problem, order: Order, piece: Region) -> Bool {
  @reaches_ends_of(piece) and every at, next in @steps {
    start = if at == 0 { Zonotope.of_box(@center, @radius) } else { @steps[at - 1].end }
    step.flaw(problem.field, order, start, next) is none
  }
}

pub spec fn Tube.carries(self, problem: Problem, order: Order, piece: Region) -> Bool {
  @sets_out_from(problem, order, piece) and joins_up(@steps, problem.time)
}

// The same, up to another time, which takes no steps if it's 0.
pub spec fn Tube.carries_until(
  self,
  problem: Problem,
  order: Order,
  piece: Region,
  time: Rational,
) -> Bool {
  @sets_out_from(problem, order, piece)
    and if @steps.size == 0 { time == Rational.from_int(0) } else { joins_up(@steps, time) }
}

// Each step shows each condition, from the set that the last one left.
pub spec fn Tube.keeps_conditions(self, problem: Problem, order: Order) -> Bool {
  opaque
  every at, next in @steps {
    start = if at == 0 { Zonotope.of_box(@center, @radius) } else { @steps[at - 1].end }
    every condition in problem.conditions {
      passage.shows(problem.field, order, start, next, condition)
    }
  }
}

// No instant falls between the steps, so none escapes the test of a condition.
pub proof fn every_instant_has_a_step(steps: [Step], end: Rational, time: Rational) {
  require joins_up(steps, end), at_most(Rational.from_int(0), time), at_most(time, end)
  claim any found in steps { at_most(found.from, time) and at_most(time, found.to) }

  last = steps[steps.size - 1]
  if not at_most(last.from, time) {
    every_instant_has_a_step(steps[..steps.size - 1], last.from, time)
  }
}

// Returns a box that holds all the piece's solutions at the problem's time.
pub fn Tube.verify(self, problem: Problem, order: Order, piece: Region) -> List<Interval> {
  claim if succeeds {
    @carries(problem, order, piece) and identical(result, @last_set().hull())
  }

  end = @verify_so_far(problem, order, piece)
  if @steps.is_empty() or @last_time() != problem.time { fail Flaw.wrong_end_time }
  end
}

// Returns a box that holds them at the time that the steps have reached.
pub fn Tube.verify_so_far(self, problem: Problem, order: Order, piece: Region) -> List<Interval> {
  claim if succeeds {
    @carries_until(problem, order, piece, @last_time()) and identical(result, @last_set().hull())
  }

  if not @starts_around(piece) { fail Flaw.misses_piece }
  for at, next in @steps {
    if next.from != @time_after(at) { fail Flaw.gap(at) }
    if step.flaw(problem.field, order, @set_after(at), next) is some(flaw) {
      fail Flaw.bad_step(at, flaw)
    }
  }

  @last_set().hull()
}

// A step's position, and the line of a condition that it doesn't show to be kept.
pub data Lapse { at: Size, line: Size }

// Returns none if a verified tube's solutions keep every condition, at every instant.
pub fn Tube.first_lapse(self, problem: Problem, order: Order) -> Lapse? {
  claim if result is none { @keeps_conditions(problem, order) }

  if problem.conditions.is_empty() { return none }
  for at, next in @steps {
    start = @set_after(at)
    if passage.unshown_line(problem.field, order, start, next, problem.conditions) is some(line) {
      return Lapse { at, line }
    }
  }

  none
}

// A tube that has no steps yet.
pub fn Tube.around(piece: Region) -> Tube {
  center = piece.map(side => side.bounds().middle())
  radius = List.filled_by(piece.size, axis => zonotope.radius_to_cover(piece[axis], center[axis]))
  Tube { center, radius, steps: [] }
}

pub fn Tube.last_time(self) -> Rational { @time_after(@steps.size) }

pub fn Tube.last_set(self) -> Zonotope {
  claim if @steps.last() is some(last) { identical(result, last.end) }

  @set_after(@steps.size)
}

fn Tube.time_after(self, count: Size) -> Rational {
  if count == 0 { Rational.from_int(0) } else { @steps[count - 1].to }
}

pub fn Tube.set_after(self, count: Size) -> Zonotope {
  if count == 0 { Zonotope.of_box(@center, @radius) } else { @steps[count - 1].end }
}

fn Tube.starts_around(self, piece: Region) -> Bool {
  claim if result { @reaches_ends_of(piece) }

  if @center.size != piece.size or @radius.size != piece.size { return false }
  for axis, side in piece {
    if not (zonotope.radius_to_cover(side, @center[axis]) <= @radius[axis]) { return false }
  }

  true
}
