#!/usr/bin/env python3
"""Keeps a certificate, and tightens a condition until it's rejected. The second checker has to agree
on where that happens, in each format."""
from pathlib import Path

from second_checker import expected_code
from support.problems import Problem
from support.program import EXIT_CODES, REJECTED, certificate_for, run_check
from support.samples import COUPLED, certificate_in_format_1


def both_codes(text, records):
    Path("problem.txt").write_text(text)
    return run_check(records).returncode, expected_code(Problem(text), records)


def tighten(text, condition, records):
    """The condition has a gap for a number, and is tighter the lower that is."""
    code, loose, tight = EXIT_CODES[records[-1]["verdict"]], 9, -9
    while loose - tight > 1e-9:
        middle = (loose + tight) / 2
        Path("problem.txt").write_text(text + condition.format(middle))
        loose, tight = (middle, tight) if run_check(records).returncode == code else (loose, middle)
    assert both_codes(text + condition.format(loose), records) == (code, code), condition
    assert both_codes(text + condition.format(tight - 1e-9), records) == (REJECTED, REJECTED), condition


TARGETED = COUPLED + "target z in [-2, -1.5]\n"
for records in [
    certificate_in_format_1("coupled-proved"),
    certificate_for(TARGETED, "--order", "5"),
    certificate_for(COUPLED + "always x*z <= -1.68", "--order", "5"),
]:
    assert records[-1]["verdict"] == "proved"
    for window in ["", " during [0, 0]", " during [0.01, 0.11]", " during [1/13, 1/13]", " during [1/8, 1/8]"]:
        tighten(TARGETED, "always x*z - y^2 <= {}" + window, records)
        tighten(TARGETED, "always y <= 1 and -z*z*z - 7 in [-10, {}]" + window, records)
        tighten(TARGETED, "never x <= 5 and (x - y)^2 >= {}" + window, records)

breach = certificate_for(COUPLED + "never y <= -0.02 during [0.1, 1/8]", "--order", "5")
tighten(COUPLED, "never x*y <= {} and z <= 0", breach)
tighten(COUPLED, "always z <= 0 and x + z^2 >= {}", breach)
assert both_codes(COUPLED + "never y <= -0.02 during [0, 0.09]", breach) == (REJECTED, REJECTED)
