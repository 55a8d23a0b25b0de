"""Reads the records of a certificate."""
from fractions import Fraction


def tubes(records):
    """Yields each piece, counterexample or breach, with its steps."""
    for at, record in enumerate(records):
        if record["type"] in ["piece", "counterexample", "breach"]:
            end = next(i for i in range(at + 1, len(records)) if records[i]["type"] != "step")
            yield record, records[at + 1 : end]


def box_of(piece):
    return [(Fraction(side["low"]), Fraction(side["high"])) for side in piece["box"]]
