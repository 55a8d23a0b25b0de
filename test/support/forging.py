"""Ways to change a certificate in one place, which the scripts share."""
from second_checker import expected_code
from support.program import EXIT_CODES, REJECTED, run_check


def places(value):
    """Yields the list or object that holds each number, with its key there."""
    for key, item in value.items() if isinstance(value, dict) else enumerate(value):
        if isinstance(item, (dict, list)):
            yield from places(item)
        elif not isinstance(item, str):
            yield value, key


def forge(problem, records, verdict):
    assert records[-1]["verdict"] == verdict
    assert sum(record["type"] == "step" for record in records) > 1
    codes = set()
    for line, record in enumerate(records, 1):
        if record["type"] not in ["piece", "counterexample", "breach", "step"]:
            continue
        for holder, key in places(record):
            original = holder[key]
            # These are far above the rounding by which the two checkers differ.
            for change in [1e-6, -1e-6, 0.01, -0.01]:
                holder[key] = original + change
                result = run_check(records)
                assert result.returncode == expected_code(problem, records), (line, key, change, record, result)
                codes.add(result.returncode)
            holder[key] = original

    # Some changes are harmless, such as a wider enclosure or larger errors at the very end.
    assert codes == {REJECTED, EXIT_CODES[verdict]}


def misshapen(value):
    """Yields copies that have one item or field too few or too many, or one text changed."""
    if isinstance(value, list):
        for at, item in enumerate(value):
            for items in [[], [item, item], *([other] for other in misshapen(item))]:
                yield value[:at] + items + value[at + 1 :]
    elif isinstance(value, dict):
        yield {**value, "also": 1}
        for key, item in value.items():
            yield {name: value[name] for name in value if name != key}
            yield from ({**value, key: other} for other in misshapen(item))
            if key in ["format", "order", "axis"]:
                yield from ({**value, key: other} for other in [-1, 4 if key == "format" else 3, 61])
    elif isinstance(value, str):
        yield from ["-9", "9"]
