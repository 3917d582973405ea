#!/usr/bin/env python3
"""Runs the built program on large inputs, and checks the rules on what the old reader sees."""
import csv
import random
import sys
from decimal import ROUND_HALF_UP, Decimal
from pathlib import Path

sys.dont_write_bytecode = True

from harness import publish

random.seed(1)


def check_stars_can_move(table):
    """Looks for a loop through each star separately, with none of the program's shortcuts."""
    figures, stars, moves = table.figures, table.stars(), {}
    for r, c in stars:
        is_subtotal = (r == len(figures) - 1) != (c == len(figures[0]) - 1)
        up = (("column", c), ("row", r)) if is_subtotal else (("row", r), ("column", c))
        moves[r, c] = [up, up[::-1]] if figures[r][c] > 1 else [up]

    def closes_loop(star, start, end):
        others = [move for other in stars if other != star for move in moves[other]]
        reached = {end}
        while more := {to for at, to in others if at in reached} - reached:
            reached |= more
        return start in reached

    assert all(any(closes_loop(star, *move) for move in moves[star]) for star in stars)


def check_percents(published):
    """Compares percents.csv with Python's decimal arithmetic."""
    owed = []
    for _, figures, cells in published.values():
        for (*counts, total), (*shown, shown_total) in zip(figures, cells, strict=True):
            for count, cell in zip(counts, shown, strict=True):
                if cell is None or (count > 0 and shown_total is None):
                    owed.append("*")
                elif total == 0:
                    owed.append("")
                else:
                    exact = Decimal(100 * count) / total
                    owed.append(str(exact.quantize(Decimal("0.1"), ROUND_HALF_UP)))

    with open("percents.csv", newline="") as file:
        assert [line["percent"] for line in csv.DictReader(file)] == owed


def random_table(height, width, counts):
    return {f"S{r}": [random.choice(counts) for _ in range(width)] for r in range(height)}


WITH_PERCENTS = ["--percents", "percents.csv"]

mixes = [[0] * 9 + [1, 1, 2, 9, 50], [0, 1, 1, 1, 7], [1, 3, *range(5, 25)]]
district_tables = {
    f"T{t}": random_table(random.randint(1, 15), random.randint(1, 8), mix)
    for t, mix in enumerate(mixes * 500)
}
districts = publish(district_tables, options=WITH_PERCENTS)
check_percents(districts)
for district in districts.values():
    check_stars_can_move(district)

# A whole country's schools, each with one rare category. Every row needs a search of its own.
national_table = {s: [3] + row for s, row in random_table(25_000, 19, range(5, 200)).items()}
nation = publish({"Nation": national_table})["Nation"]
assert all(row.count(None) == 2 for row in nation.cells[:-1])

# The same, but the rare category differs from school to school.
varied_table = random_table(25_000, 20, range(5, 200))
for row in varied_table.values():
    row[random.randrange(20)] = 3
check_percents(publish({"Nation": varied_table}, options=WITH_PERCENTS))

# One school is in every table, and only the last of them shows its second count.
regions = {f"T{t}": {"S0": [3, 40, 41], "S1": [12, 20, 30 + t]} for t in range(20_000)}
regions["T20000"] = {"S0": [3, 40, 41], "S1": [12, 900, 5]}
publish(regions)
warning = "  Warning: S0 / c1 is hidden here, but shown in T20000.\n"
assert Path("why.txt").read_text().count(warning) == 20_000
