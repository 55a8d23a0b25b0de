// Says why a search ended undecided. Nothing here changes what the search does.
import ./follow { Attempt }
import ./problem { Problem }
import ./rational { Rational }

pub type Obstacle =
  | out_of_budget
  | stalled(Rational)  // A point, or a piece that's too small to split, couldn't pass this time.
  | too_close  // Such a piece ended neither inside the target nor outside it.
  | near_edge(line: Size)  // It neither kept nor broke this condition.
  | out_of_budget_for(line: Size)  // The budget was going on this condition.

// What a piece failed on, if it was followed to the end or to a breach.
type Miss = target | condition(line: Size)

// What the search has met so far that may explain its end.
pub type Diagnosis {
  first_stall: Rational? = none,  // the time that a point couldn't pass, which rules out a proof
  last_miss: Miss? = none,
}

pub fn Diagnosis.new() -> Diagnosis { Diagnosis {} }

// A piece that was given up early doesn't show what prevents a proof.
pub fn Diagnosis.note_failed_piece(edit self, problem: Problem, attempt: Attempt) {
  if attempt.ending is :arrived | :broken { @last_miss = miss_of(problem, attempt) }
}

pub fn Diagnosis.note_stalled_point(edit self, attempt: Attempt) {
  if @first_stall is none { @first_stall = attempt.tube.last_time() }
}

// `last` is the attempt that the search could go no further than.
pub fn Diagnosis.obstacle_after(self, problem: Problem, last: Attempt) -> Obstacle {
  if @first_stall is some(time) { return :stalled(time) }
  match last.ending {
    :arrived | :broken => match miss_of(problem, last) {
      :target => :too_close
      :condition(line) => :near_edge(line)
    }
    :stalled | :loose | :slowed_by_bounds | :slowed_in_doubt => :stalled(last.tube.last_time())
    :out_of_budget => match @costly_line(problem, last) {
      some(line) => :out_of_budget_for(line)
      none => :out_of_budget
    }
  }
}

// The line of the condition that the budget was going on, if it was going on one. The attempt that
// it ran out in only counts until a piece has missed.
fn Diagnosis.costly_line(self, problem: Problem, last: Attempt) -> Size? {
  match @last_miss {
    some(:condition(line)) => line
    some(:target) => none
    none => last.line_in_doubt(problem) else last.slowed_by.map(id => problem.conditions[id].line)
  }
}

fn miss_of(problem: Problem, attempt: Attempt) -> Miss {
  if attempt.line_in_doubt(problem) is some(line) { :condition(line) } else { :target }
}
