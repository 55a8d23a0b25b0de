#!/usr/bin/env python3
"""Changes each number, list, field and line of a real certificate, one at a time. The program has
to reject just the copies that the second checker does."""
from second_checker import expected_code
from support import COUPLED, EXIT_CODES, REJECTED, Problem, certificate_for, certificate_in_format_1, run_check


def places(value):
    """Yields the list or object that holds each number, with its key there."""
    for key, item in value.items() if isinstance(value, dict) else enumerate(value):
        if isinstance(item, (dict, list)):
            yield from places(item)
        elif not isinstance(item, str):
            yield value, key


def forge(problem, records, verdict):
    assert records[-1]["verdict"] == verdict
    assert sum(record["type"] == "step" for record in records) > 1
    codes = set()
    for line, record in enumerate(records, 1):
        if record["type"] not in ["piece", "counterexample", "breach", "step"]:
            continue
        for holder, key in places(record):
            original = holder[key]
            # These are far above the rounding by which the two checkers differ.
            for change in [1e-6, -1e-6, 0.01, -0.01]:
                holder[key] = original + change
                result = run_check(records)
                assert result.returncode == expected_code(problem, records), (line, key, change, record, result)
                codes.add(result.returncode)
            holder[key] = original

    # Some changes are harmless, such as a wider enclosure or larger errors at the very end.
    assert codes == {REJECTED, EXIT_CODES[verdict]}


def misshapen(value):
    """Yields copies that have one item or field too few or too many, or one text changed."""
    if isinstance(value, list):
        for at, item in enumerate(value):
            for items in [[], [item, item], *([other] for other in misshapen(item))]:
                yield value[:at] + items + value[at + 1 :]
    elif isinstance(value, dict):
        yield {**value, "also": 1}
        for key, item in value.items():
            yield {name: value[name] for name in value if name != key}
            yield from ({**value, key: other} for other in misshapen(item))
            if key in ["format", "order", "axis"]:
                yield from ({**value, key: other} for other in [-1, 4 if key == "format" else 3, 61])
    elif isinstance(value, str):
        yield from ["-9", "9"]


def misshape(problem, records, verdict):
    assert records[-1]["verdict"] == verdict
    assert any(record["type"] == "split" for record in records)
    strays = [records[:at] + [records[-2]] + records[at:] for at in range(len(records) + 1)]
    unsplit = [record for record in records if record["type"] != "split"]
    for forged in [*strays, *misshapen(records)]:
        # A counterexample doesn't rest on the split before it.
        code = EXIT_CODES[verdict] if verdict == "disproved" and forged == unsplit else REJECTED
        assert run_check(forged).returncode == code, forged
        assert expected_code(problem, forged) == code, forged


def mislabel(problem, records):
    """Names the other format, or puts a meaningless value in place of one weight."""
    forgeries = [[{**records[0], "format": 3 - records[0]["format"]}, *records[1:]]]
    for at, record in enumerate(records):
        weights = record.get("weights", [])
        for axis, weight in enumerate(weights):
            for other in [-weight, 0, 5e-324, 1e308, float("inf"), float("nan"), None]:
                step = {**record, "weights": weights[:axis] + [other] + weights[axis + 1 :]}
                forgeries.append(records[:at] + [step] + records[at + 1 :])
    for forged in forgeries:
        assert run_check(forged).returncode == expected_code(problem, forged) == REJECTED, forged


def in_both_formats(attack, name, text, verdict):
    for records in [certificate_for(text, "--order", "5"), certificate_in_format_1(f"{name}-{verdict}")]:
        assert run_check(records).returncode == expected_code(Problem(text), records) == EXIT_CODES[verdict]
        attack(Problem(text), records, verdict)
        mislabel(Problem(text), records)


in_both_formats(forge, "coupled", COUPLED + "target z in [-2, -1.5]", "proved")
in_both_formats(forge, "coupled", COUPLED + "target z in [0, 1]", "disproved")

# y ends as x²/8, so the box has to be split for either verdict.
BOWL = "x' = 0\ny' = x^2\nstart x in [-1, 1]\nstart y in [0, 0]\ntime 1/8\n"

in_both_formats(misshape, "bowl", BOWL + "target y in [-0.2, 0.2]", "proved")
in_both_formats(misshape, "bowl", BOWL + "target y in [-0.2, 0.05]", "disproved")

# With no errors listed, there's nothing for a careless checker to compare a far-off center with.
FAR = "x' = 1\nstart x in [0, 1]\ntarget x in [50, 60]\ntime 1"
end = {"center": [55], "linear": [[0.6]], "frame": [[1]], "errors": []}
forged = certificate_for(FAR)[:1] + [
    {"type": "piece", "box": [{"low": "0", "high": "1"}], "center": [0.5], "radius": [0.6]},
    {"type": "step", "from": "0", "to": "1", "enclosure": [{"low": -5, "high": 5}], "end": end, "weights": [1]},
    {"type": "verdict", "verdict": "proved"},
]
assert run_check(forged).returncode == REJECTED
assert expected_code(Problem(FAR), forged) == REJECTED

BREACHED = COUPLED + "never y <= -0.02 and z >= -1.9 during [0.1, 1/8]"
breach = certificate_for(BREACHED, "--order", "5")
assert [record["type"] for record in breach[:2]] == ["header", "breach"]
forge(Problem(BREACHED), breach, "disproved")
for forged in [*misshapen(breach), *([{**breach[0], "format": old}, *breach[1:]] for old in [1, 2])]:
    assert run_check(forged).returncode == expected_code(Problem(BREACHED), forged) == REJECTED, forged
