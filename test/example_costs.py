#!/usr/bin/env python3
"""Holds each example to about twice the steps that it needs, so that a costlier search is noticed."""
from support.program import steps_to
from support.samples import example

assert steps_to("proved", example("lorenz")) <= 134
assert steps_to("proved", example("van-der-pol")) <= 6812
assert steps_to("proved", example("orbit")) <= 42
assert steps_to("disproved", example("lotka-volterra"), "--budget", "590") <= 122
