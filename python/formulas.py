"""Writes a book's structure as a formula, and reads leaf counts out of one.

This is the older reader. It needs only Python's standard library, and shares no code with the
command that replaces it, so that each can check the other. README.md describes the shorthand.
"""

import re
from dataclasses import dataclass, field

# Printers signed their gatherings without J, U or W.
ALPHABETS = ("ABCDEFGHIKLMNOPQRSTVXYZ", "abcdefghiklmnopqrstvxyz")

# These count original and inserted leaves, lost or not.
MAX_GATHERING_LEAVES = 500
MAX_BOOK_LEAVES = 20000

_SIGNATURE = r"(?:[2-9]|[1-9]\d+)?[A-Za-z*]+"
_SPACE = r"[ \t\r\n]*"
_RUN = re.compile(
    rf"{_SPACE}({_SIGNATURE})(?:-({_SIGNATURE}))?\^(\d+)(?:{_SPACE}\(([^()]*)\))?(?:[ \t\r\n]+|\Z)",
    re.ASCII,
)
_LOSS = re.compile(rf"{_SPACE}-({_SIGNATURE})(\d+)(?:\+(0*[1-9]\d*))?{_SPACE}", re.ASCII)
_INSERTION = re.compile(rf"{_SPACE}({_SIGNATURE})(\d+)\+(\^?)(0*[1-9]\d*){_SPACE}", re.ASCII)


class FormulaError(ValueError):
    """The text isn't a formula, or it describes a book that can't exist."""


@dataclass
class Gathering:
    signature: str
    size: int
    # Each is (after, leaves, is_folded), so D4+^2 is (4, 2, True).
    insertions: list = field(default_factory=list)
    # Each is (number, suffix), so -D3 is (3, 0) and -D4+1 is (4, 1).
    lost: list = field(default_factory=list)


@dataclass
class LeafCount:
    signature: str
    original: int
    inserted: int
    lost: int
    surviving: int


def write_formula(gatherings):
    """Returns the formula for a list of Gatherings, with neighbors of one size joined into runs."""
    runs = []
    for gathering in gatherings:
        last = runs[-1][-1] if runs else None
        if last and last.size == gathering.size and _next(last.signature) == gathering.signature:
            runs[-1].append(gathering)
        else:
            runs.append([gathering])
    return " ".join(_write_run(run) for run in runs)


def leaf_counts(formula):
    """Returns a LeafCount for each gathering, in the book's order, or raises FormulaError."""
    counts, position, leaves = {}, 0, 0
    while position < len(formula) or not counts:
        run = _RUN.match(formula, position)
        if not run:
            raise FormulaError(f"no gathering at character {position + 1}")
        position = run.end()
        for gathering in _read_run(*run.groups()):
            if gathering.signature in counts:
                raise FormulaError(f"two gatherings are signed {gathering.signature}")
            count = counts[gathering.signature] = _count(gathering)
            leaves += count.original + count.inserted
            _check_book_size(leaves)
    return list(counts.values())


def _check_book_size(leaves):
    if leaves > MAX_BOOK_LEAVES:
        raise FormulaError(f"a book may have at most {MAX_BOOK_LEAVES} leaves")


def _check_gathering_size(name, leaves):
    if leaves > MAX_GATHERING_LEAVES:
        raise FormulaError(
            f"{name} is too large, since a gathering may have at most {MAX_GATHERING_LEAVES} leaves"
        )


def _check_folding(name, size):
    if size == 0 or (size > 1 and size % 2):
        raise FormulaError(f"{name} can't be folded from {size} leaves")


def _number(digits):
    try:
        return int(digits)
    except ValueError as error:  # Python won't convert thousands of digits.
        raise FormulaError(str(error)) from None


def _locate(signature):
    """Returns a signature's alphabet and its position in it, where 2A follows Z, or None."""
    parts = re.fullmatch(r"(\d*)(\D)", signature)
    for alphabet in ALPHABETS:
        if parts and parts[2] in alphabet:
            return alphabet, (_number(parts[1] or 1) - 1) * len(alphabet) + alphabet.index(parts[2])
    return None


def _signature(alphabet, position):
    earlier_rounds, letter = divmod(position, len(alphabet))
    return f"{earlier_rounds + 1 if earlier_rounds else ''}{alphabet[letter]}"


def _next(signature):
    found = _locate(signature)
    return found and _signature(found[0], found[1] + 1)


def _write_run(run):
    names = run[0].signature if len(run) == 1 else f"{run[0].signature}-{run[-1].signature}"
    notes = []
    for gathering in run:
        # The sort is stable, since the order of insertions after one leaf decides their names.
        for after, leaves, is_folded in sorted(gathering.insertions, key=lambda each: each[0]):
            notes.append(f"{gathering.signature}{after}+{'^' if is_folded else ''}{leaves}")
        for number, suffix in sorted(gathering.lost):
            notes.append(f"-{gathering.signature}{number}{f'+{suffix}' if suffix else ''}")
    return f"{names}^{run[0].size}" + (f"({', '.join(notes)})" if notes else "")


def _signatures(first, last, size):
    if last is None:
        return [first]
    start, end = _locate(first), _locate(last)
    if not start or not end or start[0] != end[0] or start[1] >= end[1]:
        raise FormulaError(f"{first}-{last} isn't a run of signatures")

    # A run may be far too long to write out, so its sizes are checked first.
    _check_book_size((end[1] - start[1] + 1) * size)
    _check_gathering_size(first, size)
    _check_folding(first, size)
    return [_signature(start[0], position) for position in range(start[1], end[1] + 1)]


def _read_run(first, last, digits, notes):
    size = _number(digits)
    run = {signature: Gathering(signature, size) for signature in _signatures(first, last, size)}
    for note in [] if notes is None else notes.split(","):
        loss, insertion = _LOSS.fullmatch(note), _INSERTION.fullmatch(note)
        if loss and loss[1] in run:
            run[loss[1]].lost.append((_number(loss[2]), _number(loss[3] or 0)))
        elif insertion and insertion[1] in run:
            signature, after, fold, leaves = insertion.groups()
            run[signature].insertions.append((_number(after), _number(leaves), fold == "^"))
        else:
            raise FormulaError(f"{note.strip()!r} isn't a note about these gatherings")
    return run.values()


def _count(gathering):
    name, size = gathering.signature, gathering.size
    added = sum(leaves for _, leaves, _ in gathering.insertions)
    _check_gathering_size(name, size + added)
    _check_folding(name, size)

    inserted, ends_in_singles = {}, {}
    for after, leaves, is_folded in gathering.insertions:
        if after > size or (is_folded and leaves % 2):
            raise FormulaError(f"{name} has an impossible insertion after leaf {after}")
        if not is_folded and ends_in_singles.get(after):
            raise FormulaError(
                f"two notes insert single leaves at {name}{after}, so write one note for those leaves"
            )
        ends_in_singles[after] = not is_folded
        inserted[after] = inserted.get(after, 0) + leaves

    for number, suffix in gathering.lost:
        if not (suffix <= inserted.get(number, 0) if suffix else 1 <= number <= size):
            raise FormulaError(f"{name} has lost a leaf that it never had")
    if len(set(gathering.lost)) < len(gathering.lost):
        raise FormulaError(f"{name} has lost the same leaf twice")

    lost = len(gathering.lost)
    return LeafCount(name, size, added, lost, size + added - lost)
