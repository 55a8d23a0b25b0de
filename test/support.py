"""What the scripts share: running the program, reading its files, and lazy power series."""
import json
import os
import re
import subprocess
from fractions import Fraction
from pathlib import Path

EXIT_CODES = {"proved": 0, "undecided": 1, "disproved": 3}
REJECTED = 4

COUPLED = """
x' = y*z - x/3
y' = z - x^2
z' = x*y + 1
start x in [1, 1.01]
start y in [1/3, 0.35]
start z in [-2, -1.995]
time 1/8
"""


def example(name):
    return (Path(__file__).resolve().parent.parent / "examples" / f"{name}.txt").read_text()


def in_units(text, factors):
    """Rewrites a problem, so that the numbers of each variable in `factors` are multiplied by its factor."""
    for name, factor in factors.items():
        text = re.sub(r"(?:' =|always|never) .*", lambda rest: re.sub(rf"\b{name}\b", f"({name}/{factor})", rest[0]), text)
        text = re.sub(rf"\b({name}' = )(.*)", rf"\1({factor})*(\2)", text)
        text = re.sub(rf"\b((?:start|target) {name} in )\[(.*), (.*)\]", rf"\1[(\2)*{factor}, (\3)*{factor}]", text)
    return text


def certificate_for(problem_text, *options):
    """Runs both modes, which have to agree, and returns the certificate's records."""
    Path("problem.txt").write_text(problem_text)
    runs = [["prove", "problem.txt", "--out", "proof", *options], ["check", "problem.txt", "proof"]]
    results = [subprocess.run([os.environ["PROGRAM"], *run], capture_output=True) for run in runs]
    assert not any(result.stderr for result in results), (problem_text, results)
    lines = Path("proof").read_text().splitlines()
    records = [json.loads(line) for line in lines]
    assert all(result.returncode == EXIT_CODES[records[-1]["verdict"]] for result in results)
    return records


def certificate_in_format_1(name):
    """Returns the records of one that the program wrote before format 2."""
    lines = (Path(__file__).resolve().parent / "format-1" / f"{name}.jsonl").read_text().splitlines()
    return [json.loads(line) for line in lines]


def run_check(records):
    """Has the program check these records against the problem that it last decided."""
    Path("copy").write_text("".join(json.dumps(record) + "\n" for record in records))
    return subprocess.run([os.environ["PROGRAM"], "check", "problem.txt", "copy"], capture_output=True, text=True)


def evaluate(expression, variables={}):
    exact = re.sub(r"(?<![\w.])(\d+\.?\d*(?:e[-+]?\d+)?)", r"Fraction('\1')", expression)
    return eval(exact.replace("^", "**"), {"Fraction": Fraction}, variables)


class Condition:
    def __init__(self, line, kind, text, time):
        tests, _, window = text.partition(" during ")
        self.line, self.kind = line, kind
        self.window = evaluate(window) if window else [0, time]
        self.excesses = []
        for test in tests.split(" and "):
            left, relation, right = re.fullmatch(r"(.*) (<=|>=|in) (.*)", test).groups()
            if relation == "in":
                low, high = evaluate(right)
                self.excesses += [f"({low}) - ({left})", f"({left}) - ({high})"]
            else:
                self.excesses.append(f"({left}) - ({right})" if relation == "<=" else f"({right}) - ({left})")

    def applies_at(self, time):
        return self.window[0] <= time <= self.window[1]


class Problem:
    def __init__(self, text):
        text = re.sub(r"#.*", "", text)
        self.equations = dict(re.findall(r"(\w+)' = (.*)", text))
        start, target = (
            {name: evaluate(side) for name, side in re.findall(word + r" (\w+) in (.*)", text)}
            for word in ["start", "target"]
        )
        self.start = [tuple(start[name]) for name in self.equations]
        self.target = [target.get(name) for name in self.equations]
        self.time = evaluate(re.search(r"time (.*)", text)[1])
        found = (re.fullmatch(r"\s*(always|never) (.*)", line) for line in text.split("\n"))
        self.conditions = [Condition(line, *parts.groups(), self.time) for line, parts in enumerate(found, 1) if parts]

    def along(self, expressions, rows, number):
        """The coefficients of these expressions, given the variables' own."""
        variables = {name: Series(row.__getitem__, number) for name, row in zip(self.equations, rows)}
        zero = Series(lambda k: number(Fraction(0)), number)
        each_series = [zero.lift(evaluate(text, variables)) for text in expressions]
        return [[series[k] for k in range(len(rows[0]))] for series in each_series]

    def coefficients(self, point, duration, degree, number):
        """Each variable's Taylor coefficients, times the powers of the duration. `number` makes
        the kind of number that the point has from a Fraction."""
        rows = [[value] for value in point]
        variables = {name: Series(row.__getitem__, number) for name, row in zip(self.equations, rows)}
        zero = Series(lambda k: number(Fraction(0)), number)
        slopes = [zero.lift(evaluate(text, variables)) for text in self.equations.values()]
        for k in range(degree):
            for row, slope in zip(rows, slopes):
                row.append(slope[k] * duration * number(Fraction(1, k + 1)))
        return rows


class Series:
    """A power series whose coefficients are worked out when they're asked for."""

    def __init__(self, rule, number):
        self.rule, self.number, self.known = rule, number, {}

    def __getitem__(self, k):
        if k not in self.known:
            self.known[k] = self.rule(k)
        return self.known[k]

    def lift(self, other):
        if isinstance(other, Series):
            return other
        return Series(lambda k: self.number(other if k == 0 else Fraction(0)), self.number)

    def total(self, terms):
        return sum(terms, self.number(Fraction(0)))

    def __add__(self, other):
        other = self.lift(other)
        return Series(lambda k: self[k] + other[k], self.number)

    def __mul__(self, other):
        if not isinstance(other, Series):
            return Series(lambda k: self[k] * self.number(other), self.number)
        if other is self:
            return Series(self.square_coefficient, self.number)
        return Series(lambda k: self.total(self[j] * other[k - j] for j in range(k + 1)), self.number)

    def square_coefficient(self, k):
        pairs = self.total(self[j] * self[k - j] for j in range((k + 1) // 2))
        return pairs + pairs if k % 2 else pairs + pairs + self[k // 2] ** 2

    def __pow__(self, exponent):
        if exponent <= 1:
            return self if exponent == 1 else Fraction(1)
        half = self ** (exponent // 2)
        return half * half * self if exponent % 2 else half * half

    __radd__ = __add__
    __rmul__ = __mul__

    def __neg__(self):
        return self * Fraction(-1)

    def __sub__(self, other):
        return self + -other

    def __rsub__(self, other):
        return -self + other

    def __truediv__(self, divisor):
        return self * (1 / divisor)


def tubes(records):
    """Yields each piece, counterexample or breach, with its steps."""
    for at, record in enumerate(records):
        if record["type"] in ["piece", "counterexample", "breach"]:
            end = next(i for i in range(at + 1, len(records)) if records[i]["type"] != "step")
            yield record, records[at + 1 : end]


def box_of(piece):
    return [(Fraction(side["low"]), Fraction(side["high"])) for side in piece["box"]]
