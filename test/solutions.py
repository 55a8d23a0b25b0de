#!/usr/bin/env python3
"""Follows single solutions to 50 digits, and tests that they're where the certificates say."""
import random
import re
from decimal import Decimal, getcontext
from fractions import Fraction
from itertools import product

from support.problems import Problem
from support.program import boxes_in, certificate_for, run_check
from support.records import box_of, tubes
from support.samples import example, in_units

getcontext().prec = 50
rng = random.Random(1)


def decimal(fraction):
    return Decimal(fraction.numerator) / fraction.denominator


def advance(problem, point, duration):
    rows = problem.coefficients(point, duration, 26, decimal)
    if all(abs(row[-1]) + abs(row[-2]) <= Decimal("1e-25") * max(map(abs, row)) for row in rows):
        return [sum(row) for row in rows]
    return advance(problem, advance(problem, point, duration / 2), duration / 2)


def solve(matrix, vector):
    """This is exact, since a frame's rows may be more than 50 digits apart in size."""
    rows = [[*map(Fraction, row), Fraction(value)] for row, value in zip(matrix, vector)]
    for j in range(len(rows)):
        rows[j:] = sorted(rows[j:], key=lambda row: -abs(row[j]))
        pivot = [entry / rows[j][j] for entry in rows[j]]
        rows = [[a - row[j] * b for a, b in zip(row, pivot)] for row in rows]
        rows[j] = pivot
    return [row[-1] for row in rows]


def is_kept(problem, condition, point):
    excesses = problem.along(condition.excesses, [[Fraction(x)] for x in point], Fraction)
    return all(excess <= 0 for [excess] in excesses) == (condition.kind == "always")


def follow(problem, piece, steps, start):
    point = [decimal(value) for value in start]
    u = [(x - Decimal(c)) / Decimal(r) for x, c, r in zip(point, piece["center"], piece["radius"])]
    assert all(abs(value) <= 1 for value in u)
    for step in steps:
        half = decimal(Fraction(step["to"]) - Fraction(step["from"])) / 2
        for _ in range(2):
            point = advance(problem, point, half)
            for x, side in zip(point, step["enclosure"]):
                assert Decimal(side["low"]) < x < Decimal(side["high"]), (start, step)

        end = step["end"]
        rest = [
            x - Decimal(c) - sum(Decimal(slope) * value for slope, value in zip(row, u))
            for x, c, row in zip(point, end["center"], end["linear"])
        ]
        for error, bound in zip(solve(end["frame"], rest), end["errors"]):
            assert abs(error) <= Fraction(bound), (start, step)

    sides = zip(point, problem.target)
    is_inside = all(side is None or side[0] <= Fraction(x) <= side[1] for x, side in sides)
    assert is_inside == (piece["type"] == "piece"), (start, piece)


def try_problem(text, *options):
    """Follows two corners of some pieces, since the errors are largest there."""
    records = certificate_for(text, *options)
    found = list(tubes(records))
    for piece, steps in found[:1] + found[1:][-1:]:
        for _ in range(2):
            follow(Problem(text), piece, steps, [rng.choice(side) for side in box_of(piece)])
    return records[-1]["verdict"]


def random_problem():
    names = "xyz"[: rng.randint(1, 3)]
    width = rng.choice(["0", "1e-9", "1e-3", "0.05"])

    def term():
        factors = [f"{rng.choice(names)}^{rng.randint(0, 2)}" for _ in range(2)]
        return f"({rng.randint(-6, 6)}/7 - {factors[0]}/3)*{factors[1]}"

    lines = [f"target x in [{rng.randint(-20, 0)}/7, 3]", f"time {rng.randint(1, 5)}/3"]
    for name in names:
        low = f"{rng.randint(-9, 9)}/9"
        lines += [f"{name}' = {term()} - {term()}", f"start {name} in [{low}, {low} + {width}]"]
    return "\n".join(lines)


assert try_problem(example("van-der-pol")) == "proved"
assert try_problem(example("lorenz")) == "proved"
assert try_problem(example("lotka-volterra")) == "disproved"

verdicts = [try_problem(random_problem(), "--order", rng.choice(["4", "7", "16", "30"])) for _ in range(60)]
assert verdicts.count("proved") >= 30 and verdicts.count("disproved") >= 3, verdicts


def in_random_units(text, powers):
    return in_units(text, {name: f"{rng.randint(1, 9)}e{rng.randint(-powers, powers)}" for name in "xyz"})


assert try_problem(in_units(example("van-der-pol"), {"y": "1000"})) == "proved"
assert try_problem(in_units(example("lorenz"), {"x": "3e-40", "z": "7e40"})) == "proved"

# The last of these are too far apart for the weights, and the bounds have to hold all the same.
for powers in [3, 20, 75]:
    verdicts = [try_problem(in_random_units(random_problem(), powers), "--budget", "3000") for _ in range(20)]
    assert verdicts.count("proved") >= 10, verdicts


def path_from(problem, start, times):
    points, reached = [[decimal(value) for value in start]], 0
    for time in times:
        points.append(advance(problem, points[-1], decimal(time - reached)))
        reached = time
    return points[1:]


def try_condition(plain):
    """Puts a limit a little to one side of the largest value that some solutions give a polynomial.
    Returns the verdict that they suggest, and the program's."""
    problem = Problem(plain)
    first, last = sorted(rng.choice([0, 24, rng.randint(0, 24)]) for _ in range(2))
    times = [problem.time * at / 24 for at in range(first, last + 1)]
    starts = product(*map(set, problem.start))
    samples = [point for start in starts for point in path_from(problem, start, times)]
    a, b, c = rng.choices(list(problem.equations), k=3)
    polynomial = f"{rng.randint(-9, 9)}/9*{a}*{b} - ({c} - 1/5)^{rng.randint(1, 3)}"
    values = [problem.along([polynomial], [[x] for x in point], decimal)[0][0] for point in samples]
    side = rng.choice([1, -1])
    limit = f"{max(values) + side * (max(values) - min(values) + Decimal('1e-3')) / 30:.12f}"
    test = rng.choice([f"always {polynomial} <= {limit}", f"never {c} <= 99 and {polynomial} >= {limit}"])
    text = f"{plain}\n{test} during [{times[0]}, {times[-1]}]"

    problem, records = Problem(text), certificate_for(text, "--order", rng.choice(["4", "7", "16", "30"]))
    [condition], verdict = problem.conditions, records[-1]["verdict"]
    if verdict == "proved":
        assert all(is_kept(problem, condition, point) for point in samples), text
    elif verdict == "disproved":
        expect_breach(problem, condition, run_check(records).stdout)
    return "proved" if side == 1 else "disproved", verdict


def expect_breach(problem, condition, report):
    """Reads nothing but the report, as its user would."""
    line, time = re.match(r"disproved: a trajectory breaks the condition on line (\d+) at time (.*)", report).groups()
    first_box, box = boxes_in(report, problem)
    start = [low for low, _ in first_box]
    assert int(line) == condition.line and condition.applies_at(Fraction(time))
    assert all(low <= x <= high for x, (low, high) in zip(start, problem.start))
    [point] = path_from(problem, start, [Fraction(time)])
    assert all(low <= Fraction(x) <= high for x, (low, high) in zip(point, box, strict=True)), report
    assert not any(is_kept(problem, condition, corner) for corner in [point, *product(*box)]), report


def without_target(text):
    """Shortens the time too, so that no solution blows up."""
    return re.sub(r"target .*\ntime (\d)/3", r"time \1/9", text)


for expected, verdict in (try_condition(without_target(random_problem())) for _ in range(40)):
    assert verdict == expected
