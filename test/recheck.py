#!/usr/bin/env python3
"""The second checker has to accept the program's certificates, and end inside its printed bounds."""
from second_checker import check_certificate
from support.problems import Problem
from support.program import boxes_in, certificate_for, run_check
from support.samples import BALL, example, in_units


def recheck(text, *options):
    problem, records = Problem(text), certificate_for(text, *options)
    hulls, verdict = check_certificate(problem, records), records[-1]["verdict"]
    printed = boxes_in(run_check(records).stdout, problem)
    for hull in {"proved": hulls, "disproved": hulls[-1:], "undecided": []}[verdict]:
        for (low, high), end in zip(printed[-1], hull):
            assert low <= end[0] and end[1] <= high, (text, printed)
    return verdict


CUBIC = "x' = -x^3\nstart x in [-2, 5/3]\ntarget x in [-0.23, 0.23]\ntime 10"
SHORTER = example("van-der-pol").replace("time 7", "time 1/3").replace("[1.75, 1.95]", "[1.7, 2.1]")
SHORTER = SHORTER.replace("[0.75, 1.35]", "[0.6, 1.5]")

assert recheck(example("lorenz")) == "proved"
assert recheck(example("lotka-volterra")) == "disproved"
assert recheck(SHORTER, "--order", "5") == "proved"
assert recheck(in_units(SHORTER, {"y": "6e23"}), "--order", "5") == "proved"
assert recheck(in_units(example("lorenz"), {"x": "3e-40", "z": "7e40"})) == "proved"
assert recheck(CUBIC, "--order", "8") == "proved"
assert recheck(CUBIC, "--budget", "300") == "undecided"

assert recheck(BALL + "always h <= 6.11") == "proved"
assert recheck(BALL + "always h <= 6.1\ntarget h in [0, 2]") == "disproved"
assert recheck(BALL + "never h >= 0.5 and v >= 10") == "disproved"
assert recheck(BALL + "always h <= 6.11\ntarget h in [0, 1]") == "disproved"
assert recheck(BALL + "always h <= 6.1005", "--budget", "100") == "undecided"
assert recheck(example("orbit")) == "proved"
assert recheck(in_units(example("orbit"), {"x": "3e-40", "y": "7e40"}), "--order", "5") == "proved"
assert recheck("x' = x^2\nstart x in [1, 1]\nalways x <= 10\ntime 2") == "disproved"
