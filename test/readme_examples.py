#!/usr/bin/env python3
"""Runs each command that README.md shows after a $, and expects the lines that it shows below it."""
import re
import shutil
import subprocess
from pathlib import Path
from textwrap import dedent

from support.samples import PROJECT

shutil.copytree(PROJECT / "examples", "examples")
Path("tmp").mkdir()

shown = re.findall(r"^    \$ (.*)\n((?:    (?!\$).*\n|\n)*)", (PROJECT / "README.md").read_text(), re.MULTILINE)
assert shown
for command, output in shown:
    result = subprocess.run(command.replace("tmp/main", '"$PROGRAM"'), shell=True, capture_output=True, text=True)
    assert (result.stdout.strip(), result.stderr) == (dedent(output).strip(), ""), result
