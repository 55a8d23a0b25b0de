"""Runs the built program."""
import json
import os
import subprocess
from pathlib import Path

EXIT_CODES = {"proved": 0, "undecided": 1, "disproved": 3}
REJECTED = 4


def certificate_for(problem_text, *options):
    """Runs both modes, which have to agree, and returns the certificate's records."""
    Path("problem.txt").write_text(problem_text)
    runs = [["prove", "problem.txt", "--out", "proof", *options], ["check", "problem.txt", "proof"]]
    results = [subprocess.run([os.environ["PROGRAM"], *run], capture_output=True) for run in runs]
    assert not any(result.stderr for result in results), (problem_text, results)
    lines = Path("proof").read_text().splitlines()
    records = [json.loads(line) for line in lines]
    assert all(result.returncode == EXIT_CODES[records[-1]["verdict"]] for result in results)
    return records


def run_check(records):
    """Has the program check these records against the problem that it last decided."""
    Path("copy").write_text("".join(json.dumps(record) + "\n" for record in records))
    return subprocess.run([os.environ["PROGRAM"], "check", "problem.txt", "copy"], capture_output=True, text=True)
