#!/usr/bin/env python3
"""Decides whole problems with the default options, and with each variable in turn in other units."""
from support.problems import Problem
from support.program import steps_to
from support.samples import BALL, example, in_units

SPRING = """
x' = v
v' = -100*(x + x^3) - v
start x in [0.95, 1.05]
start v in [-0.5, 0.5]
target x in [-1, 1]
time 2
"""

LORENZ = """
x' = 10*(y - x)
y' = x*(28 - z) - y
z' = x*y - 8/3*z
start x in [14.99, 15.01]
start y in [14.99, 15.01]
start z in [35.99, 36.01]
target x in [3, 4]
time 2
"""

for text in [SPRING, LORENZ, example("van-der-pol")]:
    plain = steps_to("proved", text)
    for name in Problem(text).equations:
        for factor in ["1e-12", "0.003", "10", "1e12"]:
            assert steps_to("proved", in_units(text, {name: factor})) <= 1.1 * plain, (name, factor)

for verdict, text in [
    ("proved", example("van-der-pol") + "always y <= 2.75"),
    ("proved", example("orbit")),
    ("proved", BALL + "always h <= 6.11"),
    ("disproved", BALL + "always h <= 6.1\ntarget h in [0, 2]"),
    ("disproved", "x' = 1\nstart x in [0, 0.1]\nnever x in [0.5, 0.500001]\ntime 1"),
    ("disproved", "x' = x^2\nstart x in [1, 1]\nalways x <= 10\ntime 2"),
]:
    plain = steps_to(verdict, text)
    for name in Problem(text).equations:
        for factor in ["1e-80", "0.003", "1e80"]:
            steps = steps_to(verdict, in_units(text, {name: factor}))
            assert verdict == "disproved" or steps <= 1.1 * plain + 1, (text, name, factor)
