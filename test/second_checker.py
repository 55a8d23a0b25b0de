"""A second checker, which follows CERTIFICATE.md in 40-digit intervals with directed rounding.
It shares no code with the program. It rejects a certificate by failing an assertion."""
from collections import deque
from decimal import ROUND_CEILING, ROUND_FLOOR, Context, Decimal
from fractions import Fraction
from math import isfinite

from support.program import EXIT_CODES, REJECTED
from support.records import box_of, tubes

DOWN, UP = Context(prec=40, rounding=ROUND_FLOOR), Context(prec=40, rounding=ROUND_CEILING)


class Interval:
    def __init__(self, low, high=None):
        self.low, self.high = Decimal(low), Decimal(low if high is None else high)

    @staticmethod
    def of(fraction):
        return Interval(*(way.divide(fraction.numerator, fraction.denominator) for way in [DOWN, UP]))

    def __add__(self, other):
        return Interval(DOWN.add(self.low, other.low), UP.add(self.high, other.high))

    def __sub__(self, other):
        return Interval(DOWN.subtract(self.low, other.high), UP.subtract(self.high, other.low))

    def __mul__(self, other):
        pairs = [(a, b) for a in [self.low, self.high] for b in [other.low, other.high]]
        return Interval(min(DOWN.multiply(*p) for p in pairs), max(UP.multiply(*p) for p in pairs))

    def __pow__(self, _two):
        product = self * self
        return Interval(max(product.low, 0), product.high)

    def magnitude(self):
        return max(self.low.copy_abs(), self.high.copy_abs())


ZERO, UNIT = Interval(0), Interval(-1, 1)


class Dual:
    """An interval and its derivative in one direction."""

    def __init__(self, value, slope=ZERO):
        self.value, self.slope = value, slope

    @staticmethod
    def of(fraction):
        return Dual(Interval.of(fraction))

    def __add__(self, other):
        return Dual(self.value + other.value, self.slope + other.slope)

    def __mul__(self, other):
        return Dual(self.value * other.value, self.value * other.slope + self.slope * other.value)

    def __pow__(self, _two):
        return Dual(self.value**2, Interval(2) * self.value * self.slope)


def points(rows):
    return [[Interval(entry) for entry in row] for row in rows]


def apply(matrix, vector):
    return [sum((a * b for a, b in zip(row, vector)), ZERO) for row in matrix]


def product(left, right):
    return [apply(zip(*right), row) for row in left]


def spread_of_difference(left, right):
    return [sum(((a - b) * UNIT for a, b in zip(*rows)), ZERO) for rows in zip(left, right)]


def diagonal(entries):
    return [[entry if i == j else 0 for j in range(len(entries))] for i, entry in enumerate(entries)]


class Set:
    def __init__(self, center, linear, frame, errors):
        self.center, self.linear, self.frame = points([center])[0], points(linear), points(frame)
        self.errors = [Interval(-error, error) for error in errors]
        spreads = apply(self.linear, [UNIT] * len(center)), apply(self.frame, self.errors)
        self.hull = [c + a + b for c, a, b in zip(self.center, *spreads)]


def horner(row, times):
    total = ZERO
    for term in reversed(row):
        total = total * times + term
    return total


def all_hold(excesses):
    return all(excess.high <= 0 for excess in excesses)


def one_fails(excesses):
    return any(excess.low > 0 for excess in excesses)


KEEPS, BREAKS = {"always": all_hold, "never": one_fails}, {"always": one_fails, "never": all_hold}


def excesses_over(problem, condition, box):
    return [row[0] for row in problem.along(condition.excesses, [[side] for side in box], Interval.of)]


def check_step(problem, order, start, step, conditions):
    size, end = len(start.center), Set(**step["end"])
    duration = Interval.of(Fraction(step["to"]) - Fraction(step["from"]))
    assert duration.low > 0

    def expand(box, degree=order):
        return problem.coefficients(box, duration, degree, Interval.of)

    def with_slopes(axis):
        seeds = [Dual(side, Interval(int(i == axis))) for i, side in enumerate(start.hull)]
        return problem.coefficients(seeds, Dual(duration), order, Dual.of)

    enclosure = [Interval(side["low"], side["high"]) for side in step["enclosure"]]
    over_enclosure, at_center = expand(enclosure, order + 1), expand(start.center)
    remainders = [row[-1] for row in over_enclosure]
    for row, remainder, side in zip(expand(start.hull), remainders, enclosure):
        swept = horner(row + [remainder], Interval(0, 1))
        assert side.low < swept.low and swept.high < side.high

    image = [sum(row, remainder) for row, remainder in zip(at_center, remainders)]
    duals = [with_slopes(axis) for axis in range(size)]
    jacobian = list(zip(*([sum((term.slope for term in row), ZERO) for row in rows] for rows in duals)))

    assert all(weight > 0 for weight in step.get("weights", []))
    weights = points(diagonal(step.get("weights", [1] * size)))
    weighted = product(weights, end.frame)
    identity, transpose = points(diagonal([1] * size)), list(zip(*weighted))
    defect = max(row.magnitude() for row in spread_of_difference(identity, product(transpose, weighted)))
    assert defect < Decimal("0.5")
    tail = Interval(defect) * Interval(-2, 2)
    inverse = product(product([[entry + tail for entry in row] for row in identity], transpose), weights)

    bends = spread_of_difference(product(jacobian, start.linear), end.linear)
    added = apply(inverse, [z - c + bend for z, c, bend in zip(image, end.center, bends)])
    carried = apply(product(inverse, product(jacobian, start.frame)), start.errors)
    assert all((a + b).magnitude() <= bound.high for a, b, bound in zip(added, carried, end.errors))

    def bound(excess, times):
        [values], [rest] = (problem.along([excess], rows, Interval.of) for rows in [at_center, over_enclosure])
        slopes = [[term.slope for term in problem.along([excess], rows, Dual.of)[0]] for rows in duals]
        gradient = [[horner(row, times) for row in slopes]]
        [moved] = apply(product(gradient, start.linear), [UNIT] * size)
        [spread] = apply(product(gradient, start.frame), start.errors)
        return horner(values + rest[-1:], times) + moved + spread

    first, last = Fraction(step["from"]), Fraction(step["to"])
    for condition in conditions:
        low, high = max(first, condition.window[0]), min(last, condition.window[1])
        keeps = KEEPS[condition.kind]
        if low <= high and not keeps(excesses_over(problem, condition, enclosure)):
            low, high = (Interval.of((time - first) / (last - first)) for time in [low, high])
            assert keeps([bound(excess, Interval(low.low, high.high)) for excess in condition.excesses])
    return end


def check_tube(problem, order, piece, steps):
    """Returns the hull that the steps end in."""
    for (low, high), center, radius in zip(box_of(piece), piece["center"], piece["radius"]):
        assert Fraction(center) - Fraction(radius) <= low <= high <= Fraction(center) + Fraction(radius)
    size = len(problem.start)
    current = Set(piece["center"], diagonal(piece["radius"]), diagonal([1] * size), [0] * size)
    time, conditions = 0, problem.conditions if piece["type"] == "piece" else []
    for step in steps:
        assert Fraction(step["from"]) == time
        current, time = check_step(problem, order, current, step, conditions), Fraction(step["to"])
    if piece["type"] == "breach":
        in_force = [condition for condition in problem.conditions if condition.applies_at(time)]
        assert any(BREAKS[each.kind](excesses_over(problem, each, current.hull)) for each in in_force)
    else:
        assert time == problem.time
    return [(Fraction(side.low), Fraction(side.high)) for side in current.hull]


def with_target(problem, hull):
    return [(wanted, end) for wanted, end in zip(problem.target, hull) if wanted]


def has_shape(value, shape):
    if isinstance(shape, dict):
        has_fields = isinstance(value, dict) and value.keys() == shape.keys()
        return has_fields and all(has_shape(value[key], shape[key]) for key in shape)
    if isinstance(shape, list):
        return isinstance(value, list) and len(value) == len(shape) and all(map(has_shape, value, shape))
    return type(value) in shape and (type(value) is not float or isfinite(value))


def check_form(problem, records):
    """The other checks pair lists off, so they'd pass over whatever a short one leaves out."""
    size, whole, number, text = len(problem.start), {int}, {int, float}, {str}
    vector = [number] * size
    piece = {"box": [{"low": text, "high": text}] * size, "center": vector, "radius": vector}
    end = {"center": vector, "linear": [vector] * size, "frame": [vector] * size, "errors": vector}
    shapes = {
        "header": {"format": whole, "variables": [text] * size, "order": whole},
        "split": {"axis": whole, "at": text},
        "piece": piece,
        "counterexample": piece,
        "step": {"from": text, "to": text, "enclosure": [{"low": number, "high": number}] * size, "end": end},
        "verdict": {"verdict": text},
    }

    if records and records[0].get("format") in [2, 3]:
        shapes["step"]["weights"] = vector
    if records and records[0].get("format") == 3:
        shapes["breach"] = piece

    kinds = [record.get("type") for record in records]
    for at, (kind, record) in enumerate(zip(kinds, records)):
        assert kind in shapes and has_shape(record, {"type": text, **shapes[kind]})
        assert (kind == "header") == (at == 0) and (kind == "verdict") == (at == len(records) - 1)
        assert kind != "step" or kinds[at - 1] in ["piece", "counterexample", "breach", "step"]

    assert records and records[0]["format"] in [1, 2, 3] and 4 <= records[0]["order"] <= 60
    assert records[0]["variables"] == list(problem.equations)


def check_certificate(problem, records):
    """Returns the last hull of each piece, counterexample or breach."""
    check_form(problem, records)
    hulls = []
    waiting, each_tube, is_disproved = deque([problem.start]), tubes(records), False
    for record in records:
        if record["type"] == "split":
            assert waiting and 0 <= record["axis"] < len(problem.start)
            box, axis, at = waiting.popleft(), record["axis"], Fraction(record["at"])
            low, high = box[axis]
            assert low < at < high
            waiting.extend(box[:axis] + [side] + box[axis + 1 :] for side in [(low, at), (at, high)])
        elif record["type"] == "piece":
            assert waiting and box_of(record) == waiting.popleft()
            hulls.append(check_tube(problem, records[0]["order"], *next(each_tube)))
            sides = with_target(problem, hulls[-1])
            assert all(wanted[0] <= end[0] and end[1] <= wanted[1] for wanted, end in sides)
        elif record["type"] in ["counterexample", "breach"]:
            assert all(a[0] <= b[0] and b[1] <= a[1] for a, b in zip(problem.start, box_of(record)))
            hulls.append(check_tube(problem, records[0]["order"], *next(each_tube)))
            sides = with_target(problem, hulls[-1])
            assert record["type"] == "breach" or any(end[1] < wanted[0] or wanted[1] < end[0] for wanted, end in sides)
            is_disproved = True

    verdict = "disproved" if is_disproved else "undecided" if waiting else "proved"
    assert verdict == records[-1]["verdict"]
    return hulls


def expected_code(problem, records):
    try:
        check_certificate(problem, records)
    except AssertionError:
        return REJECTED
    return EXIT_CODES[records[-1]["verdict"]]
