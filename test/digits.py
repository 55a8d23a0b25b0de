#!/usr/bin/env python3
"""Compares --digits with Python's own rounding of the full report."""
from decimal import ROUND_CEILING, ROUND_FLOOR, Context, Decimal
from fractions import Fraction
from itertools import product
from pathlib import Path

from support.problems import Problem, evaluate
from support.program import boxes_in, run
from support.samples import example, in_units


def outcome_of(*arguments):
    """The report, the exit code and the certificate."""
    result = run(*arguments)
    return result.stdout, result.returncode, Path("proof").read_bytes()


def is_broken(problem, box):
    """Looks only at the corners, which is enough for the conditions below."""
    [condition] = problem.conditions
    corners = [dict(zip(problem.equations, map(Fraction, corner))) for corner in product(*box)]
    holds = [all(evaluate(excess, corner) <= 0 for excess in condition.excesses) for corner in corners]
    return all(holds) if condition.kind == "never" else not any(holds)


def bears_out(verdict, problem, box):
    if "breaks the condition" in verdict:
        return is_broken(problem, box)
    pairs = [(*map(Fraction, side), *wanted) for side, wanted in zip(box, problem.target) if wanted]
    if verdict.startswith("proved"):
        return all(least <= low and high <= most for low, high, least, most in pairs)
    return any(high < least or most < low for low, high, least, most in pairs)


def lengthened(text):
    """Returns each N for which the box has more than N digits."""
    Path("problem.txt").write_text(text)
    problem, found = Problem(text), []
    size = len(problem.equations)
    full, *outcome = outcome_of("prove", "problem.txt", "--out", "proof")
    verdict, full_box = full.splitlines()[0], boxes_in(full, problem, Decimal)[-1]
    for digits in range(1, 18):
        report, *rest = outcome_of("prove", "problem.txt", "--out", "proof", "--digits", str(digits))
        assert rest == outcome and report.splitlines()[:-size] == full.splitlines()[:-size]
        assert outcome_of("check", "problem.txt", "proof", "--digits", str(digits)) == (report, *outcome)

        down, up = Context(digits, ROUND_FLOOR), Context(digits, ROUND_CEILING)
        rounded = [(down.plus(low), up.plus(high)) for low, high in full_box]
        box = boxes_in(report, problem, Decimal)[-1]
        if not bears_out(verdict, problem, rounded):
            assert bears_out(verdict, problem, box), report
            for outer, side, inner in zip(rounded, box, full_box):
                assert outer[0] <= side[0] <= inner[0] and inner[1] <= side[1] <= outer[1], report
            found.append(digits)
        else:
            assert box == rounded, report
    return found


assert lengthened(example("lorenz")) == [1, 2]
assert lengthened(in_units(example("lorenz"), {"x": "3e-40", "z": "7e40"})) == [1, 2, 3]

# It ends at h = 6.0625 and v = -0.125.
SINGLE_THROW = "h' = v\nv' = -10\nstart h in [1.1875, 1.1875]\nstart v in [9.875, 9.875]\ntime 1\n"

for target, expected in [
    ("h in [6, 7]", []),
    ("h in [6.06, 6.1]", [1, 2]),
    ("h in [0, 7]\ntarget v in [-0.1251, 0]", [1, 2, 3]),
    ("h in [0, 5]", []),
    ("h in [0, 6.062]", [1, 2, 3, 4]),
    ("h in [6.1, 7]", [1, 2]),
    ("h in [0, 6.062]\ntarget v in [0, 1]", []),
]:
    assert lengthened(f"{SINGLE_THROW}target {target}") == expected, target

for condition, expected in [
    ("always h <= 5", []),
    ("always h <= 6.06", [1, 2, 3]),
    ("never h >= 6.06", [1, 2]),
    ("never h in [6, 6.1] and v <= -0.124", [1, 2]),
    ("always h*v >= -0.757", [1, 2, 3]),
    ("always h^2/3 + v^2 <= 12", []),
    ("always h <= 6.0625 - 1e-12", list(range(1, 14))),
]:
    assert lengthened(f"{SINGLE_THROW}{condition} during [1, 1]") == expected, condition
