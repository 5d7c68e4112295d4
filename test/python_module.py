#!/usr/bin/env python3
"""Tests the older Python module by itself."""

import sys
import unittest
from pathlib import Path

sys.dont_write_bytecode = True
sys.path.insert(0, str(Path(__file__).resolve().parent.parent / "python"))

from formulas import FormulaError, Gathering, LeafCount, leaf_counts, write_formula


class Writing(unittest.TestCase):
    def test_neighbors_of_one_size_make_a_run(self):
        book = [Gathering(name, 8) for name in ["*", "H", "I", "K", "M", "Z", "2A", "2b"]]
        self.assertEqual(write_formula(book), "*^8 H-K^8 M^8 Z-2A^8 2b^8")
        self.assertEqual(write_formula([Gathering("A", 8), Gathering("B", 4)]), "A^8 B^4")

    def test_insertions_after_one_leaf_keep_their_order(self):
        gathering = Gathering("A", 4, [(2, 2, True), (2, 1, False), (0, 1, False)], [(2, 3), (1, 0)])
        self.assertEqual(write_formula([gathering]), "A^4(A0+1, A2+^2, A2+1, -A1, -A2+3)")


class Counting(unittest.TestCase):
    def test_counts(self):
        self.assertEqual(
            leaf_counts("pi^1\nZ-2A^8(-Z3, 2A4+2, 2A4+^2, -2A4+4)\n"),
            [LeafCount("pi", 1, 0, 0, 1), LeafCount("Z", 8, 0, 1, 7), LeafCount("2A", 8, 4, 1, 11)],
        )

    def test_refusals(self):
        for formula in [
            "", "A", "A^0", "A^3", "A^4B^4", "A^4 A^4", "1A^4", "B-A^4", "A-J^4", "A-c^4", "A^4()",
            "A^4(-B1)", "A^4(-A5)", "A^4(-A1, -A1)", "A^4(-A1+1)", "A^4(A5+1)", "A^4(A1+^3)",
        ]:
            with self.subTest(formula), self.assertRaises(FormulaError):
                leaf_counts(formula)

    def test_single_leaves_in_one_place_take_one_note(self):
        for formula in ["A^2(A1+1, A1+2)", "A^4(A1+1, A3+^2, -A2, A01+1)"]:
            with self.subTest(formula), self.assertRaisesRegex(FormulaError, "at A1, .*one note"):
                leaf_counts(formula)

    def test_limits(self):
        # The small books come first, so that a missing limit fails before it fills the memory.
        for formula, limit in [
            ("A^500(A4+1, -A3)", 500), ("A^501", 500), ("A-2R^500 *^1(-*1)", 20000),
            ("A^8888888888", 500), ("A^8(A4+8888888888)", 500), ("A-8888888B^8", 20000),
        ]:
            with self.assertRaisesRegex(FormulaError, f"at most {limit} leaves", msg=formula):
                leaf_counts(formula)

    def test_runaway_numbers(self):
        huge = "8" * 5000
        for formula in ["A-8888888B^0", f"A^{huge}", f"A-{huge}B^8", f"A^8(A4+{huge})"]:
            with self.subTest(formula[:12]), self.assertRaises(FormulaError):
                leaf_counts(formula)


unittest.main()
