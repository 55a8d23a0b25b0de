"""Problems and certificates that several scripts use."""
import json
import re
from pathlib import Path

PROJECT = Path(__file__).resolve().parents[2]

BALL = "h' = v\nv' = -10\nstart h in [1, 1]\nstart v in [9.9, 10.1]\ntime 2\n"

COUPLED = """
x' = y*z - x/3
y' = z - x^2
z' = x*y + 1
start x in [1, 1.01]
start y in [1/3, 0.35]
start z in [-2, -1.995]
time 1/8
"""


def example(name):
    return (PROJECT / "examples" / f"{name}.txt").read_text()


def in_units(text, factors):
    """Rewrites a problem, so that the numbers of each variable in `factors` are multiplied by its factor."""
    for name, factor in factors.items():
        text = re.sub(r"(?:' =|always|never) .*", lambda rest: re.sub(rf"\b{name}\b", f"({name}/{factor})", rest[0]), text)
        text = re.sub(rf"\b({name}' = )(.*)", rf"\1({factor})*(\2)", text)
        text = re.sub(rf"\b((?:start|target) {name} in )\[(.*), (.*)\]", rf"\1[(\2)*{factor}, (\3)*{factor}]", text)
    return text


def certificate_in_format_1(name):
    """Returns the records of one that the program wrote before format 2."""
    lines = (PROJECT / "test" / "format-1" / f"{name}.jsonl").read_text().splitlines()
    return [json.loads(line) for line in lines]
