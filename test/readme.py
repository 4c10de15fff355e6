#!/usr/bin/env python3
"""Runs the examples in README.md, in order, and compares what they print with what it shows."""
import re
import shutil
import subprocess
from pathlib import Path

PROJECT = Path(__file__).resolve().parent.parent

# An example is an indented command after "$ ", and then the indented lines that it prints.
EXAMPLE = re.compile(r"^    \$ (.*)\n((?:    (?!\$ ).*\n)*)", re.MULTILINE)

shutil.copytree(PROJECT / "examples", "examples")
examples = EXAMPLE.findall((PROJECT / "README.md").read_text(encoding="utf-8"))
assert examples, "README.md has no examples"
for command, shown in examples:
    done = subprocess.run(
        ["sh", "-c", f'kiln() {{ "$PROGRAM" "$@"; }}; {command}'],
        stdout=subprocess.PIPE,
        stderr=subprocess.STDOUT,
        encoding="utf-8",
    )
    assert done.stdout == re.sub(r"(?m)^    ", "", shown), f"{command} printed:\n{done.stdout}"
