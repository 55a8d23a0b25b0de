import random
import ./helpers { condition_of, exact, field_in_xyz, holds }
import ./polynomials
import ./random_sets { random_corner, random_set }
import ./rational { Rational }

// A step from time 5, with room to spare in its enclosure. Its end set isn't looked at.
fn step_from(field: Field, order: Order, start: Zonotope, duration: Rational) -> Step {
  expansion = step.Expansion.new(field, order, start, Interval.of(duration))
  enclosure =
    expansion.over_hull.at(taylor.whole_step).map(side => side.plus(Interval.within(1e-3)))
  expect expansion.enclose(field, enclosure) is not none
  Step { from: exact("5"), to: exact("5").plus(duration), enclosure, end: start }
}

fn shows(equations: Str, start: Zonotope, duration: Str, text: Str, order: Order = 16) -> Bool {
  field = field_in_xyz(equations)
  step = step_from(field, order, start, exact(duration))
  unshown_line(field, order, start, step, [condition_of("always z <= 1"), condition_of(text)])
    is none
}

// x rises from 0 to 1, and falls back to 0 by the step's end.
fn throw_shows(text: Str) -> Bool {
  shows("x' = y; y' = -2; z' = 0", Zonotope.of_box([0.0, 2.0, 0.0], [0.0; 3]), "2", text)
}

test "what's only broken between a step's ends isn't shown" {
  expect not throw_shows(
    each(
      "always x <= 0.999999",
      "never y in [1e-30, 2e-30]",
      "never x >= 1",
      "always x <= 0.999999 during [6, 6]",
    )
  )
}

test "only the times in the window count, and both its ends do" {
  expect throw_shows("always y in [0.499, 1.001] during [5.5, 5.75]")
  expect not throw_shows("always y {each(">= 0.501", "<= 0.999")} during [5.5, 5.75]")
  expect throw_shows("always x >= 0.999999 during [6, 6]")
  expect throw_shows("always x >= 9 during {each("[0, 4.999]", "[7.001, 8]")}")
  expect not throw_shows("always x >= 0.001 during {each("[0, 5]", "[7, 8]")}")
}

test "a quantity that's conserved is bounded tightly, over a long step" {
  start = Zonotope.of_box([1.0, 0.0, 0.0], [1e-9, 1e-9, 0.0])
  rotation = "x' = y; y' = -x; z' = 0"
  expect shows(rotation, start, "1", "always x^2 + y^2 in [1 - 1e-8, 1 + 1e-8]")
  expect not shows(rotation, start, "1", "always x^2 + y^2 <= 1 + 1.9e-9")
}

// At order 4, all of x⁵ is left to the remainder, though the solution itself has none.
test "a condition's own remainder is counted" {
  origin = Zonotope.of_box([0.0; 3], [0.0; 3])
  expect not shows("x' = 1; y' = 0; z' = 0", origin, "1", "always x^5 <= 0.999", 4)
  expect shows("x' = 1; y' = 0; z' = 0", origin, "1", "always x^5 <= 1.001", 4)
}

// With g = 1 + y t, the solution is (x g, y / g, z - t/3).
test "the bounds hold a random polynomial along the exact solutions" (seed: u64) {
  var rng = random.new(seed)
  field = field_in_xyz("x' = x*y; y' = -y^2; z' = -1/3")
  order = Order(4 + rng.below(12))
  start = random_set(edit rng)
  (text, polynomial) = polynomials.random_expression(edit rng, 2)
  first = rng.below(8)
  last = first + rng.below(8 - first)
  condition = condition_of("always {text} <= 0 during [5 + {first}/70, 5 + {last}/70]")
  step = step_from(field, order, start, exact("1/10"))
  [bounds] = Passage.of_step(field, order, start, step).excesses(condition, step)
    else panic("there's one test")

  for instant in first..=last {
    ([x, y, z], _) = random_corner(edit rng, start) else panic("there are three")
    growth = exact("1").plus(y.times(exact("{instant}/70")))
    shrinkage = growth.reciprocal() else panic("it's near 1")
    reached = [x.times(growth), y.times(shrinkage), z.minus(exact("{instant}/210"))]
    expect holds(bounds, polynomial.at(reached))
  }
}
