#!/usr/bin/env python3
"""Tests the old writer and the old reader by themselves."""
import sys
import unittest
from pathlib import Path

sys.dont_write_bytecode = True
sys.path.insert(0, str(Path(__file__).resolve().parent.parent / "legacy"))

import old_reader
import old_writer

SOURCE = """\
table,school,category,count
Reading,Alder,Below,4
Reading,Alder,Meets or exceeds,5
Reading,École  Nord,Below,0
Reading,École  Nord,Meets or exceeds,120
"""

PUBLISHED = """\
Reading
School           Below  Meets or exceeds      Total
-----------  ---------  ----------------  ---------
Alder                *                 5          9
École  Nord          0               120        120
-----------  ---------  ----------------  ---------
Total                *               125        129
* Not shown, to protect small groups.
"""


class OldWriter(unittest.TestCase):
    def test_small_counts_and_totals_are_starred(self):
        self.assertEqual(old_writer.write(SOURCE), PUBLISHED)

    def test_a_blank_line_separates_tables(self):
        maths = SOURCE.split("\n", 1)[1].replace("Reading", "Maths")
        expected = PUBLISHED + "\n" + PUBLISHED.replace("Reading", "Maths")
        self.assertEqual(old_writer.write(SOURCE + maths), expected)

    def test_a_total_of_ten_digits_is_refused(self):
        with self.assertRaises(ValueError):
            old_writer.write(SOURCE.replace("120", "999999999"))


class OldReader(unittest.TestCase):
    def test_names_numbers_and_stars_are_read(self):
        table = old_reader.Table(
            "Reading",
            ["Alder", "École  Nord"],
            ["Below", "Meets or exceeds"],
            [[None, 5, 9], [0, 120, 120], [None, 125, 129]],
        )
        self.assertEqual(old_reader.read(PUBLISHED + "\n" + PUBLISHED), [table, table])

    def test_text_that_is_cut_short_is_refused(self):
        for size in range(len(PUBLISHED)):
            with self.subTest(size), self.assertRaises(old_reader.LayoutError):
                old_reader.read(PUBLISHED[:size])

    def test_cells_out_of_place_are_refused(self):
        for good, bad in [(" * ", "*  "), (" * ", "** "), (" 5 ", "5 "), (" 5 ", "05 "), ("5 ", "55")]:
            with self.subTest(bad), self.assertRaises(old_reader.LayoutError):
                old_reader.read(PUBLISHED.replace(good, bad, 1))


unittest.main()
