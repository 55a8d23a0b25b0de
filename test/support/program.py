"""Runs the built program, and reads its reports."""
import json
import os
import re
import subprocess
from fractions import Fraction
from pathlib import Path

EXIT_CODES = {"proved": 0, "undecided": 1, "disproved": 3}
REJECTED = 4


def run(*arguments):
    return subprocess.run([os.environ["PROGRAM"], *arguments], capture_output=True, text=True)


def certificate_for(problem_text, *options):
    """Runs both modes, which have to agree, and returns the certificate's records."""
    Path("problem.txt").write_text(problem_text)
    results = [run("prove", "problem.txt", "--out", "proof", *options), run("check", "problem.txt", "proof")]
    assert not any(result.stderr for result in results), (problem_text, results)
    lines = Path("proof").read_text().splitlines()
    records = [json.loads(line) for line in lines]
    assert all(result.returncode == EXIT_CODES[records[-1]["verdict"]] for result in results)
    return records


def steps_to(verdict, text, *options):
    """How many steps are in the certificate, which has to have this verdict."""
    records = certificate_for(text, *options)
    assert records[-1]["verdict"] == verdict, text
    return sum(record["type"] == "step" for record in records)


def run_check(records):
    """Has the program check these records against the problem that it last decided."""
    Path("copy").write_text("".join(json.dumps(record) + "\n" for record in records))
    return run("check", "problem.txt", "copy")


def boxes_in(report, problem, number=Fraction):
    """Returns the boxes that a report prints, in order, as lists of (low, high). Each has to name the
    problem's variables."""
    sides, size = re.findall(r"^  (\w+) in \[(.*), (.*)\]$", report, re.MULTILINE), len(problem.equations)
    assert [name for name, _, _ in sides] == list(problem.equations) * (len(sides) // size), report
    ends = [(number(low), number(high)) for _, low, high in sides]
    return [ends[at : at + size] for at in range(0, len(ends), size)]
