"""Answers old_reader.stet, by converting between its records and the older module's."""

import formulas
from stet import LeafCount


def leaf_counts(formula):
    return [LeafCount(**vars(count)) for count in formulas.leaf_counts(formula)]


def write_formula(gatherings):
    return formulas.write_formula([_gathering(description) for description in gatherings])


def _gathering(description):
    return formulas.Gathering(
        description.signature,
        description.size,
        [(each.after, each.leaves, each.is_folded) for each in description.insertions],
        [(leaf.number, leaf.suffix) for leaf in description.lost],
    )
