#!/usr/bin/env python3
"""Runs each command of the built program on 184,000 leaves, far more than any real book has."""

import os
import subprocess
from pathlib import Path

signatures = [f"{n if n > 1 else ''}{c}" for n in range(1, 1001) for c in "ABCDEFGHIKLMNOPQRSTVXYZ"]
notes = [f"{signature}4+1, -{signature}3" for signature in signatures]
Path("book").write_text("\n".join(f"{s}^8({note})" for s, note in zip(signatures, notes)))

leaves = ["1", "2", "4", "4+1", "5", "6", "7", "8"]
labels = [s + leaf + side for s in signatures for leaf in leaves for side in "rv"]
Path("scans").write_text("\n".join(label for at, label in enumerate(labels) if at % 100))


def lines(exit_code, *arguments):
    done = subprocess.run([os.environ["PROGRAM"], *arguments], capture_output=True, encoding="utf-8")
    assert (done.returncode, done.stderr) == (exit_code, ""), (arguments, done.stderr)
    return done.stdout.splitlines()


assert lines(0, "count", "book")[-1].split() == ["all", "184000", "23000", "23000", "184000"]
assert [line.split()[0] for line in lines(1, "rescan", "book", "scans")] == labels[::100]
assert sum("front:" in line for line in lines(0, "draw", "book", "scans")) == 184000
assert lines(0, "tidy", "book") == [f"A-1000Z^8({', '.join(notes)})"]
