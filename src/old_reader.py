"""Answers old_reader.stet, by converting between its records and the older module's."""

import formulas
from stet import LeafCount


def leaf_counts(formula):
    return [LeafCount(**vars(count)) for count in formulas.leaf_counts(formula)]
