"""Reads a problem file, with none of the program's code."""
import re
from fractions import Fraction

from support.series import Series


def evaluate(expression, variables={}):
    exact = re.sub(r"(?<![\w.])(\d+\.?\d*(?:e[-+]?\d+)?)", r"Fraction('\1')", expression)
    return eval(exact.replace("^", "**"), {"Fraction": Fraction}, variables)


class Condition:
    def __init__(self, line, kind, text, time):
        tests, _, window = text.partition(" during ")
        self.line, self.kind = line, kind
        self.window = evaluate(window) if window else [0, time]
        self.excesses = []
        for test in tests.split(" and "):
            left, relation, right = re.fullmatch(r"(.*) (<=|>=|in) (.*)", test).groups()
            if relation == "in":
                low, high = evaluate(right)
                self.excesses += [f"({low}) - ({left})", f"({left}) - ({high})"]
            else:
                self.excesses.append(f"({left}) - ({right})" if relation == "<=" else f"({right}) - ({left})")

    def applies_at(self, time):
        return self.window[0] <= time <= self.window[1]


class Problem:
    def __init__(self, text):
        text = re.sub(r"#.*", "", text)
        self.equations = dict(re.findall(r"(\w+)' = (.*)", text))
        start, target = (
            {name: evaluate(side) for name, side in re.findall(word + r" (\w+) in (.*)", text)}
            for word in ["start", "target"]
        )
        self.start = [tuple(start[name]) for name in self.equations]
        self.target = [target.get(name) for name in self.equations]
        self.time = evaluate(re.search(r"time (.*)", text)[1])
        found = (re.fullmatch(r"\s*(always|never) (.*)", line) for line in text.split("\n"))
        self.conditions = [Condition(line, *parts.groups(), self.time) for line, parts in enumerate(found, 1) if parts]

    def along(self, expressions, rows, number):
        """The coefficients of these expressions, given the variables' own."""
        variables = {name: Series(row.__getitem__, number) for name, row in zip(self.equations, rows)}
        zero = Series(lambda k: number(Fraction(0)), number)
        each_series = [zero.lift(evaluate(text, variables)) for text in expressions]
        return [[series[k] for k in range(len(rows[0]))] for series in each_series]

    def coefficients(self, point, duration, degree, number):
        """Each variable's Taylor coefficients, times the powers of the duration. `number` makes
        the kind of number that the point has from a Fraction."""
        rows = [[value] for value in point]
        variables = {name: Series(row.__getitem__, number) for name, row in zip(self.equations, rows)}
        zero = Series(lambda k: number(Fraction(0)), number)
        slopes = [zero.lift(evaluate(text, variables)) for text in self.equations.values()]
        for k in range(degree):
            for row, slope in zip(rows, slopes):
                row.append(slope[k] * duration * number(Fraction(1, k + 1)))
        return rows
