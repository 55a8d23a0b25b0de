"""Lazy power series, over any kind of number."""
from fractions import Fraction


class Series:
    """A power series whose coefficients are worked out when they're asked for."""

    def __init__(self, rule, number):
        self.rule, self.number, self.known = rule, number, {}

    def __getitem__(self, k):
        if k not in self.known:
            self.known[k] = self.rule(k)
        return self.known[k]

    def lift(self, other):
        if isinstance(other, Series):
            return other
        return Series(lambda k: self.number(other if k == 0 else Fraction(0)), self.number)

    def total(self, terms):
        return sum(terms, self.number(Fraction(0)))

    def __add__(self, other):
        other = self.lift(other)
        return Series(lambda k: self[k] + other[k], self.number)

    def __mul__(self, other):
        if not isinstance(other, Series):
            return Series(lambda k: self[k] * self.number(other), self.number)
        if other is self:
            return Series(self.square_coefficient, self.number)
        return Series(lambda k: self.total(self[j] * other[k - j] for j in range(k + 1)), self.number)

    def square_coefficient(self, k):
        pairs = self.total(self[j] * self[k - j] for j in range((k + 1) // 2))
        return pairs + pairs if k % 2 else pairs + pairs + self[k // 2] ** 2

    def __pow__(self, exponent):
        if exponent <= 1:
            return self if exponent == 1 else Fraction(1)
        half = self ** (exponent // 2)
        return half * half * self if exponent % 2 else half * half

    __radd__ = __add__
    __rmul__ = __mul__

    def __neg__(self):
        return self * Fraction(-1)

    def __sub__(self, other):
        return self + -other

    def __rsub__(self, other):
        return -self + other

    def __truediv__(self, divisor):
        return self * (1 / divisor)
