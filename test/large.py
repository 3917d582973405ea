#!/usr/bin/env python3
"""Runs the built program on large inputs, and checks the rules on what the old reader sees."""
import csv
import os
import random
import subprocess
import sys
from decimal import ROUND_HALF_UP, Decimal
from pathlib import Path

sys.dont_write_bytecode = True
sys.path.insert(0, str(Path(__file__).resolve().parent.parent / "legacy"))

import old_reader

random.seed(1)


def publish(tables, *options):
    """Returns each table's true figures, with the cells that were published for it."""
    with open("counts.csv", "w") as file:
        file.write("table,school,category,count\n")
        for t, rows in enumerate(tables):
            for r, row in enumerate(rows):
                file.writelines(f"T{t},S{r},c{c},{count}\n" for c, count in enumerate(row))

    arguments = ["counts.csv", "--out", "tables.txt", "--explanation", "why.txt", *options]
    subprocess.run([os.environ["PROGRAM"], *arguments], check=True, timeout=60)

    for rows, table in zip(tables, old_reader.read(Path("tables.txt").read_text()), strict=True):
        figures = [row + [sum(row)] for row in rows]
        yield figures + [[sum(column) for column in zip(*figures)]], table.cells


def check_cells(figures, cells):
    for true_row, row in zip(figures, cells, strict=True):
        for count, cell in zip(true_row, row, strict=True):
            assert count > 0 if cell is None else cell == count and not 0 < count < 5
    assert all(line.count(None) != 1 for line in [*cells, *zip(*cells)])


def check_stars_can_move(figures, cells):
    """Looks for a loop through each star separately, with none of the program's shortcuts."""
    moves = {}
    stars = [(r, c) for r, row in enumerate(cells) for c, cell in enumerate(row) if cell is None]
    for r, c in stars:
        is_subtotal = (r == len(cells) - 1) != (c == len(cells[0]) - 1)
        up = (("column", c), ("row", r)) if is_subtotal else (("row", r), ("column", c))
        moves[r, c] = [up, up[::-1]] if figures[r][c] > 1 else [up]

    def closes_loop(star, start, end):
        others = [move for other in stars if other != star for move in moves[other]]
        reached = {end}
        while more := {to for at, to in others if at in reached} - reached:
            reached |= more
        return start in reached

    assert all(any(closes_loop(star, *move) for move in moves[star]) for star in stars)


def check_percents(published):
    """Compares percents.csv with Python's decimal arithmetic."""
    owed = []
    for figures, cells in published:
        for (*counts, total), (*shown, shown_total) in zip(figures, cells, strict=True):
            for count, cell in zip(counts, shown, strict=True):
                if cell is None or (count > 0 and shown_total is None):
                    owed.append("*")
                elif total == 0:
                    owed.append("")
                else:
                    exact = Decimal(100 * count) / total
                    owed.append(str(exact.quantize(Decimal("0.1"), ROUND_HALF_UP)))

    with open("percents.csv", newline="") as file:
        assert [line["percent"] for line in csv.DictReader(file)] == owed


def random_table(height, width, counts):
    return [[random.choice(counts) for _ in range(width)] for _ in range(height)]


mixes = [[0] * 9 + [1, 1, 2, 9, 50], [0, 1, 1, 1, 7], [1, 3, *range(5, 25)]]
district_tables = [
    random_table(random.randint(1, 15), random.randint(1, 8), mix) for mix in mixes * 500
]
districts = list(publish(district_tables, "--percents", "percents.csv"))
check_percents(districts)
for figures, cells in districts:
    check_cells(figures, cells)
    check_stars_can_move(figures, cells)

# A whole country's schools, each with one rare category. Every row needs a search of its own.
national_table = [[3] + row for row in random_table(25_000, 19, range(5, 200))]
for figures, cells in publish([national_table]):
    check_cells(figures, cells)
    assert all(row.count(None) == 2 for row in cells[:-1])

# The same, but the rare category differs from school to school.
varied_table = random_table(25_000, 20, range(5, 200))
for row in varied_table:
    row[random.randrange(20)] = 3
for figures, cells in publish([varied_table], "--percents", "percents.csv"):
    check_cells(figures, cells)
    check_percents([(figures, cells)])

# One school is in every table, and only the last of them shows its second count.
regions = [[[3, 40, 41], [12, 20, 30 + t]] for t in range(20_000)]
regions.append([[3, 40, 41], [12, 900, 5]])
for figures, cells in publish(regions):
    check_cells(figures, cells)
warning = "  Warning: S0 / c1 is hidden here, but shown in T20000.\n"
assert Path("why.txt").read_text().count(warning) == 20_000
