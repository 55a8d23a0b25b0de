#!/usr/bin/env python3
"""Changes each number, list, field and line of a certificate about a target, one at a time. The
program has to reject just the copies that the second checker does."""
from second_checker import expected_code
from support.forging import forge, misshapen
from support.problems import Problem
from support.program import EXIT_CODES, REJECTED, certificate_for, run_check
from support.samples import COUPLED, certificate_in_format_1


def misshape(problem, records, verdict):
    assert records[-1]["verdict"] == verdict
    assert any(record["type"] == "split" for record in records)
    strays = [records[:at] + [records[-2]] + records[at:] for at in range(len(records) + 1)]
    unsplit = [record for record in records if record["type"] != "split"]
    for forged in [*strays, *misshapen(records)]:
        # A counterexample doesn't rest on the split before it.
        code = EXIT_CODES[verdict] if verdict == "disproved" and forged == unsplit else REJECTED
        assert run_check(forged).returncode == code, forged
        assert expected_code(problem, forged) == code, forged


def mislabel(problem, records):
    """Names the other format, or puts a meaningless value in place of one weight."""
    forgeries = [[{**records[0], "format": 3 - records[0]["format"]}, *records[1:]]]
    for at, record in enumerate(records):
        weights = record.get("weights", [])
        for axis, weight in enumerate(weights):
            for other in [-weight, 0, 5e-324, 1e308, float("inf"), float("nan"), None]:
                step = {**record, "weights": weights[:axis] + [other] + weights[axis + 1 :]}
                forgeries.append(records[:at] + [step] + records[at + 1 :])
    for forged in forgeries:
        assert run_check(forged).returncode == expected_code(problem, forged) == REJECTED, forged


def in_both_formats(attack, name, text, verdict):
    for records in [certificate_for(text, "--order", "5"), certificate_in_format_1(f"{name}-{verdict}")]:
        assert run_check(records).returncode == expected_code(Problem(text), records) == EXIT_CODES[verdict]
        attack(Problem(text), records, verdict)
        mislabel(Problem(text), records)


in_both_formats(forge, "coupled", COUPLED + "target z in [-2, -1.5]", "proved")
in_both_formats(forge, "coupled", COUPLED + "target z in [0, 1]", "disproved")

# y ends as x²/8, so the box has to be split for either verdict.
BOWL = "x' = 0\ny' = x^2\nstart x in [-1, 1]\nstart y in [0, 0]\ntime 1/8\n"

in_both_formats(misshape, "bowl", BOWL + "target y in [-0.2, 0.2]", "proved")
in_both_formats(misshape, "bowl", BOWL + "target y in [-0.2, 0.05]", "disproved")

# With no errors listed, there's nothing for a careless checker to compare a far-off center with.
FAR = "x' = 1\nstart x in [0, 1]\ntarget x in [50, 60]\ntime 1"
end = {"center": [55], "linear": [[0.6]], "frame": [[1]], "errors": []}
forged = certificate_for(FAR)[:1] + [
    {"type": "piece", "box": [{"low": "0", "high": "1"}], "center": [0.5], "radius": [0.6]},
    {"type": "step", "from": "0", "to": "1", "enclosure": [{"low": -5, "high": 5}], "end": end, "weights": [1]},
    {"type": "verdict", "verdict": "proved"},
]
assert run_check(forged).returncode == REJECTED
assert expected_code(Problem(FAR), forged) == REJECTED
