// What the tests of the search share: a way to run it, and some problems whose answers are known.
import ./checker { Checker }
import ./helpers { exact, problem_of }
import ./ledger { Ledger }
import ./obstacle { Obstacle }
import ./rational { Rational }
import ./search
import ./step { Order }

// Searches, and has the checker read all that the search writes.
pub fn run(text: Str, budget: Size = 20_000, order: Order = 16) -> (Ledger, Obstacle?) {
  problem = problem_of(text)
  var checker = Checker.new(problem)
  obstacle = search.search(problem, order, budget, record => checker.read_line(record.line()))
  (checker.finish(), obstacle)
}

// Returns where a trajectory that breaks a condition starts, and when it breaks the one on `line`.
pub fn breach_in(text: Str, line: Size, budget: Size = 2000) -> (List<Rational>, Rational) {
  found = run(text, budget).0.counterexample else panic("it isn't disproved")
  breach = found.breach else panic("no condition is broken")
  expect breach.line == line and found.start.all(each_side => each_side.low == each_side.high)
  (found.start.map(each_side => copy each_side.low), breach.time)
}

// Any generated number picks one of the choices.
pub fn pick(choices: [Str], number: u8) -> Text { choices[Int(number) % choices.size] }

pub type Power = Int where -20 <= it <= 20

// The solution is x0 / (1 + x0 t), so the box ends as [1/3, 4/5].
pub const crowding = "x' = -x^2; start x in [1/2, 4]; target x in [0.333, 0.801]; time 1"

pub fn crowded(start: Rational, time: Rational) -> Rational {
  start.times(start.times(time).plus(exact("1")).reciprocal() else panic("it's positive"))
}

// x ends in [-1/3, 1], which takes a few splits to show.
pub const swelling = "x' = x^2; start x in [-0.5, 0.5]; time 1"

// y ends as p², so it's below 0.01 only in a small part of the box.
pub const bowl = "p' = 0; y' = p^2; start p in [-1, 2]; start y in [0, 0]; time 1"

pub const ball = "h' = v; v' = -10; start h in [1, 1]; start v in [9.9, 10.1]; time 2"

// A ball that's thrown from the ground, with a suffix such as "e6" on each of its numbers.
pub fn from_ground_in(unit: Str) -> Text {
  "h' = v; v' = -10{unit}; start h in [0, 0]; start v in [9.9{unit}, 10.1{unit}]"
}

pub const from_ground = from_ground_in("")

pub const orbit = "x' = y; y' = -x; start x in [0.99, 1.01]; start y in [-0.01, 0.01]; time 6.28"

// The variables x0, x1 and so on all start from 0 to 1, and rise by 4.
pub fn rising(count: Size) -> Text {
  List.filled_by(count, axis => "x{axis}' = 1; start x{axis} in [0, 1]; ").join("") + "time 4"
}
