#!/usr/bin/env python3
"""Runs each command of the built program on books of 20,000 leaves, the most that's allowed."""

import os
import subprocess
from pathlib import Path

every = [f"{n if n > 1 else ''}{c}" for n in range(1, 1001) for c in "ABCDEFGHIKLMNOPQRSTVXYZ"]


def lines(exit_code, *arguments, stderr=""):
    # A command takes under a second. One that searched the list for each line would take minutes.
    command = [os.environ["PROGRAM"], *arguments]
    done = subprocess.run(command, capture_output=True, encoding="utf-8", timeout=30)
    assert (done.returncode, done.stderr) == (exit_code, stderr), (arguments, done.stderr)
    return done.stdout.splitlines()


# With its two inserted leaves, a gathering of 498 is at its own limit too.
for count, size in [(2000, 8), (40, 498)]:
    signatures = every[:count]
    notes = [f"{signature}4+2, -{signature}3" for signature in signatures]
    Path("book").write_text("\n".join(f"{s}^{size}({note})" for s, note in zip(signatures, notes)))

    leaves = [1, 2, 4, "4+1", "4+2", *range(5, size + 1)]
    labels = [f"{s}{leaf}{side}" for s in signatures for leaf in leaves for side in "rv"]
    Path("scans").write_text("\n".join(label for at, label in enumerate(labels) if at % 100))

    totals = f"all {count * size} {2 * count} {count} {20000 - count}"
    assert lines(0, "count", "book")[-1].split() == totals.split()
    assert [line.split()[0] for line in lines(1, "rescan", "book", "scans")] == labels[::100]
    assert sum("front:" in line for line in lines(0, "draw", "book", "scans")) == 20000 - count
    assert lines(0, "tidy", "book") == [f"A-{signatures[-1]}^{size}({', '.join(notes)})"]

    # Each page is scanned and rejected, and then retaken.
    first = [f"{label} = {at}.tif\nreject {at}.tif out of focus\n" for at, label in enumerate(labels)]
    Path("scans").write_text("".join(first))
    assert [line.split(maxsplit=1) for line in lines(1, "rescan", "book", "scans")] == [
        [label, f"rejected ({at}.tif: out of focus)"] for at, label in enumerate(labels)
    ]

    retakes = [f"{label} = retakes/{at}.tif\n" for at, label in enumerate(labels)]
    Path("scans").write_text("".join(first + retakes))
    assert lines(0, "rescan", "book", "scans") == []
    assert sum(line.count(": line ") for line in lines(0, "draw", "book", "scans")) == len(labels)
    assert lines(0, "pages", "book", "scans") == [
        f"{at + 1}\t{label}\tretakes/{at}.tif" for at, label in enumerate(labels)
    ]

# Each page of the last book comes with two strays and a rejected extra. The one bare label is last.
retake = "needs retaking, though an unwanted extra's lines can be deleted"
nameless = "a scan with no name can't be rejected, so delete its line"
listed, strays, extras = [], [], []
for at, label in enumerate(labels):
    listed += [f"{label} = {at}", f"[plate {at}] = p{at}", f"reject p{at}"]
    extras.append(f"[plate {at}] {retake}")
    for line, message in [
        (f"reject p{at} dimreject {at}", f"doesn't reject {at}, so write one rejection to a line"),
        (f"reject x{at}", f"rejects nothing, since no scan has x{at} as its name; {nameless}"),
    ]:
        listed.append(line)
        strays.append(f"line {len(listed)}: {line} {message}")

Path("scans").write_text("\n".join([*listed, labels[0]]))
warnings = "".join(f"gatherings: {message}\n" for message in strays + extras)
assert len(lines(1, "rescan", "book", "scans", stderr=warnings)) == 1
assert len(lines(1, "pages", "book", "scans", stderr=warnings)) == len(labels)
assert lines(0, "draw", "book", "scans", stderr=warnings)[0] == "Gathering A"

# The last leaf that a book has room for goes ahead of 497 lost ones, in the last of its gatherings.
losses = [f"-2R1+{suffix}" for suffix in range(1, 499)]
Path("book").write_text(f"A-2Q^500 2R^2(2R1+497, {', '.join(losses[:-1])})")
labeling = (
    "gatherings: the new leaf is 2R1+1\n"
    "gatherings: the old 2R1+1 is now 2R1+2, and so on for any later leaves inserted after 2R1, "
    "so relabel their scans\n"
)
assert lines(0, "insert", "book", "2R1", stderr=labeling) == [
    f"A-2Q^500 2R^2(2R1+498, {', '.join(losses[1:])})"
]

# The same goes for a book with as many gatherings as there can be, which is then full.
Path("book").write_text("A-870M^1")
[grown] = lines(0, "insert", "book", "870M1", stderr="gatherings: the new leaf is 870M1+1\n")
assert grown == "A-870M^1(870M1+1)"
Path("book").write_text(grown)
assert lines(0, "count", "book")[-1].split() == "all 19999 1 0 20000".split()
full = "gatherings: there's no room for another leaf: a book may have at most 20000 leaves\n"
assert lines(2, "insert", "book", "A0", stderr=full) == []
