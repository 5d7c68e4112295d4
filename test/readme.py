#!/usr/bin/env python3
"""Runs the console examples in README.md, in order, and compares what they print."""

import os
import re
import shutil
import subprocess
from pathlib import Path

project = Path(__file__).resolve().parent.parent
shutil.copytree(project / "sample", "sample")
Path("tmp").mkdir()
Path("tmp/main").symlink_to(os.environ["PROGRAM"])

readme = (project / "README.md").read_text(encoding="utf-8")
examples = "".join(re.findall(r"^```console\n(.*?)^```", readme, re.MULTILINE | re.DOTALL))
steps = re.split(r"^\$ ", examples, flags=re.MULTILINE)[1:]
assert steps

for step in steps:
    command, shown = step.split("\n", 1)
    done = subprocess.run(command, shell=True, capture_output=True, encoding="utf-8", timeout=30)
    printed = done.stdout + done.stderr
    assert printed.rstrip("\n") == shown.rstrip("\n"), (command, printed)
