// A claim's verdict and its cost don't depend on its variables' units, or on its equations' order.
import ./search_helpers { Power, crowding, pick, run }

const spring = """
  x' = v; v' = -100*(x + x^3) - v
  start x in [0.95, 1.05]; start v in [-0.5, 0.5]; target x in [-1, 1]; time 2
  """

const tall_lorenz = """
  x' = 10*(y - x); y' = x*(28 - z/10) - y; z' = 10*x*y - 8/3*z
  start x in [14.99, 15.01]; start y in [14.99, 15.01]; start z in [359.9, 360.1]
  target x in [3, 4]; time 2
  """

const tall_van_der_pol = """
  x' = y/1000; y' = (1 - x^2)*y - 1000*x
  start x in [1.25, 1.55]; start y in [2350, 2450]
  target x in [1.75, 1.95]; target y in [750, 1350]; time 7
  """

const molecules = """
  m' = -m; n' = 6e23*m
  start m in [1, 2]; start n in [0, 0]; target n in [5e23, 13e23]; time 10
  """

const at_rest =
  "x' = 6e23*y; y' = 0; start x in [0, 0]; start y in [0, 0]; target x in [-1, 1]; time 1"

test "a true claim is proved in the units of its field" {
  expect run(each(spring, tall_lorenz, tall_van_der_pol, molecules, at_rest)).0.verdict() == :proved
}

test "a false claim is disproved in the units of its field" {
  expect run(molecules.replace("13e23", "11.99e23")).0.verdict() == :disproved
}

// `crowding`, beside a variable y that has no bearing on it and whose unit is 10^power.
fn with_bystander(power: Power, width: Str) -> Text {
  unit = "1e{power}"
  rate = each("0", "{unit}", "y", "-y^2 / {unit}")
  "{crowding}; y' = {rate}; start y in [{unit}, (1 + {width}) * {unit}]"
}

test "a variable that starts at a point doesn't lose a proof, whatever its size" (power: Power) {
  expect run(with_bystander(power, "0"), budget: 400).0.verdict() == :proved
}

test "a variable that has some width doesn't take all the splits, whatever its size" (
  power: Power,
) {
  expect run(with_bystander(power, "0.1"), budget: 1000).0.verdict() == :proved
}

// This is `crowding` in units of 1e-9, where y's errors are larger numbers but do no harm.
test "a variable in small units still gets its splits" {
  small = "x' = -1e9 * x^2; start x in [0.5e-9, 4e-9]; target x in [0.333e-9, 0.801e-9]; time 1"
  expect run("{small}; y' = -y^2; start y in [1, 1.1]", budget: 600).0.verdict() == :proved
}

// No step can be taken from so wide a box, and only a split of x brings a point that stalls too.
test "a piece that takes no step isn't only split along the variable with the largest numbers" (
  power: Power,
) {
  text = "x' = x^2; y' = 0; start x in [-1e200, 1e200]; start y in [0, 1e{15 * power}]"
  expect run("{text}; target x in [-1, 1]; time 1", budget: 50).1 is some(:stalled(_))
}

// Rewrites a problem in x, y and z, so that each one's numbers are multiplied by its factor.
fn in_units(text: Str, factors: [Text]) -> Text {
  names = ["x", "y", "z"]
  var lines = List<Text>()
  for line in text.split(';') {
    axis = names.find_where(name => line.contains("{name}' =") or line.contains("{name} in")) else {
      lines.push(line)
      continue
    }

    if line.cut('=') is (left, some(right)) {
      var rate = copy right
      for other, name in names { rate = rate.replace(name, "({name} / {factors[other]})") }
      lines.push("{left}= {factors[axis]} * ({rate})")
    } else {
      lines.push(line.replace(",", " * {factors[axis]},").replace("]", " * {factors[axis]}]"))
    }
  }

  lines.join(";")
}

expect in_units("x' = y; y' = 1; start y in [1, 2]; time 3", ["4", "5", "6"])
  == "x' = 4 * ( (y / 5)); y' = 5 * ( 1); start y in [1 * 5, 2 * 5]; time 3"

// The rate multiplies the least widening of y, which no shorter step makes any smaller beside x.
test "a variable at 0 doesn't shorten the steps of one in other units" (
  first: Power,
  second: Power,
) {
  text = "x' = y; y' = {each("0", "-y", "-x")}; start x in [0, 0]; start y in [0, 0]; target x in [-1, 1]; time 1"
  expect run(in_units(text, ["1e{first}", "1e{second}", "1"]), budget: 10).0.verdict() == :proved
}

// Each variable moves another, and most of these need splits.
const coupled_claims = [
  "x' = y; y' = -x - x^3; start x in [0.8, 1.2]; start y in [-0.2, 0.2]; target x in [-1.3, -0.5]; time 2",
  "x' = y; y' = (1 - x^2)*y - x; start x in [1, 1.5]; start y in [2, 2.5]; target y in [-1, 0]; time 3/2",
  "x' = y*z; y' = -x*z; z' = x*y; start x in [0.9, 1.1]; start y in [0, 0]; start z in [0.9, 1.1]; target z in [0.35, 0.9]; time 1",
  "x' = -x; y' = x; start x in [1, 2]; start y in [0, 0]; target y in [0.8, 1.999]; time 10",
  "x' = -x; y' = x - y^3; start x in [-2, 2]; start y in [0, 0]; target y in [-1, 1]; time 2",
  "x' = 0; y' = x^2; start x in [-1, 2]; start y in [0, 0]; target y in [1e-3, 5]; time 1",
]

test "a claim has the same verdict in any units, from about as many steps" (
  powers: [Power; 3],
  digits: [u8; 3],
  which_claim: u8,
) {
  text = pick(coupled_claims, which_claim)
  factors = List.filled_by(3, axis => "{1 + digits[axis] % 9}e{powers[axis]}")
  (plain, _) = run(text, budget: 1000)
  (scaled, _) = run(in_units(text, factors), budget: 1000)
  expect plain.verdict() != :undecided and scaled.verdict() == plain.verdict()
  expect 4 * (scaled.step_count - plain.step_count).abs() <= plain.step_count
}

// The same problem, with the equations that it begins with in the order of these positions.
fn reordered(text: Str, positions: [Int]) -> Text {
  lines = text.split(';').list()
  List.filled_by(lines.size, at => lines[positions.get(at) else at]).join(";")
}

expect reordered("a;b;c;d", [2, 0, 1]) == "c;a;b;d"

const all_orders = [[0, 1, 2], [0, 2, 1], [1, 0, 2], [1, 2, 0], [2, 0, 1], [2, 1, 0]]

test "a spring with a running cost is proved in every order of its equations" {
  rest = each(
    "start x in [0, 1]; start y in [0, 1]; time 100; target x in [-2, 2]",
    "start x in [-1, 1]; start y in [-1, 1]; time 10; target J in [-100, 100]",
  )

  text = "x' = y; y' = -x; J' = x^2 + y^2; start J in [0, 0]; {rest}"
  expect run(reordered(text, all_orders[each(0..6)]), budget: 200).0.verdict() == :proved
}

const motions = [
  "x' = y; y' = -x",
  "x' = y; y' = -x - y/10",
  "x' = y - x; y' = -x - y",
  "x' = y; y' = -x - x^3/9",
]

const rates = ["x^2 + y^2", "x*y", "y^3 - z/10", "y + x*z", "1"]

test "a claim has the same verdict in any order of its equations, from about as many steps" (
  which_motion: u8,
  is_fed_back: Bool,
  which_rate: u8,
  which_order: u8,
) {
  motion = pick(motions, which_motion) + if is_fed_back { " - z/1e6" } else { "" }
  text = "{motion}; z' = {pick(rates, which_rate)}; start x in [0.3, 0.5]; "
    + "start y in [0, 0.1]; start z in [0, 0]; target x in [-1, 1]; time 12"
  (first, _) = run(text, budget: 400)
  (other, _) = run(reordered(text, all_orders[1 + which_order % 5]), budget: 400)
  expect first.verdict() == :proved and other.verdict() == :proved
  expect 4 * (other.step_count - first.step_count).abs() <= first.step_count
}
