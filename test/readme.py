#!/usr/bin/env python3
"""Runs each example in README.md, and compares what it prints with the block that follows it."""
import os
import re
import subprocess
import textwrap
from pathlib import Path

project = Path(__file__).resolve().parent.parent
os.symlink(project / "example", "example")
os.mkdir("tmp")

readme = (project / "README.md").read_text(encoding="utf-8")
blocks = [textwrap.dedent(block) for block in re.findall(r"(?:^    .*\n(?:\n(?=    ))?)+", readme, re.M)]
examples = [(command, report) for command, report in zip(blocks, blocks[1:]) if command.startswith("tmp/main ")]

for command, report in examples:
    printed = subprocess.check_output([os.environ["PROGRAM"], *command.split()[1:]], encoding="utf-8")
    assert printed == report, f"{command}printed:\n{printed}"

# The only other block is the plan.
assert Path("example/plan.json").read_text() in blocks
assert examples and len(blocks) == 2 * len(examples) + 1
