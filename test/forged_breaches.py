#!/usr/bin/env python3
"""Changes each number, list, field and line of a breach's certificate, one at a time. The program has
to reject just the copies that the second checker does."""
from second_checker import expected_code
from support.forging import forge, misshapen
from support.problems import Problem
from support.program import REJECTED, certificate_for, run_check
from support.samples import COUPLED

BREACHED = COUPLED + "never y <= -0.02 and z >= -1.9 during [0.1, 1/8]"
breach = certificate_for(BREACHED, "--order", "5")
assert [record["type"] for record in breach[:2]] == ["header", "breach"]
forge(Problem(BREACHED), breach, "disproved")
for forged in [*misshapen(breach), *([{**breach[0], "format": old}, *breach[1:]] for old in [1, 2])]:
    assert run_check(forged).returncode == expected_code(Problem(BREACHED), forged) == REJECTED, forged
