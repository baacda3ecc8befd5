#!/usr/bin/env python3
"""Runs the examples in README.md, and checks that they print what it shows."""
import os
import re
import subprocess
from textwrap import dedent

from harness import EXAMPLE

os.symlink(EXAMPLE, "example")
os.symlink(os.environ["PROGRAM"], "oysters")
readme = (EXAMPLE.parent / "README.md").read_text()
blocks = [dedent(block).strip() for block in re.findall(r"(?m)^    .*\n(?:(?:    .*)?\n)*", readme)]

# The program is built already. Each command runs in a shell of its own, after the lines that set names.
lines = [line for block in blocks for line in block.splitlines()]
names = [line for line in lines if re.match(r"\w+='", line)]
printed = []
for command in [line for line in lines if line.startswith(("python3 ", "./oysters "))]:
    done = subprocess.run(["sh", "-c", "\n".join([*names, command])], capture_output=True, text=True)
    assert done.returncode == (1 if " plan " in command else 0) and "oysters:" not in done.stderr, (command, done.stderr)
    printed.append(done.stdout.strip())

shown = [block for block in blocks if block.startswith("Counted ")]
assert shown and all(block in printed for block in shown), printed
