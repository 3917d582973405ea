"""How the scripts here run the built program, and read back what it publishes.

A table is a dict from each school's name to its counts, whose categories are c0, c1 and so on.
A line of the sums is a tuple of its table, by and part.
"""
import os
import subprocess
import sys
from pathlib import Path
from typing import NamedTuple

sys.path.insert(0, str(Path(__file__).resolve().parent.parent / "legacy"))

import old_reader
import old_writer


class Published(NamedTuple):
    """A table's true figures and its published cells, both with totals. A star is None."""

    row_names: list[str]
    figures: list[list[int]]
    cells: list[list[int | None]]

    def stars(self):
        return [(r, c) for r, row in enumerate(self.cells) for c, n in enumerate(row) if n is None]


def added(tables):
    """Returns the table that's the sum of these."""
    rows = {}
    for table in tables:
        for school, row in table.items():
            rows.setdefault(school, []).append(row)
    return {school: [sum(column) for column in zip(*parts)] for school, parts in rows.items()}


def with_totals(table):
    rows = [row + [sum(row)] for row in table.values()]
    return rows + [[sum(column) for column in zip(*rows)]]


def check_cells(table):
    """Every number is true and isn't small, no 0 is hidden, and no star is alone in a line."""
    for true_row, row in zip(table.figures, table.cells, strict=True):
        for count, cell in zip(true_row, row, strict=True):
            assert count > 0 if cell is None else cell == count and not 0 < count < 5
    assert all(line.count(None) != 1 for line in [*table.cells, *zip(*table.cells)])


def publish(tables, sums=(), options=(), timeout=60):
    """Runs the program on a dict of tables by title. Returns each as Published, and checked."""
    with open("counts.csv", "w") as file:
        file.write("table,school,category,count\n")
        for title, table in tables.items():
            for school, row in table.items():
                file.writelines(f"{title},{school},c{c},{count}\n" for c, count in enumerate(row))

    arguments = ["counts.csv", "--out", "tables.txt", "--explanation", "why.txt", *options]
    if sums:
        lines = [f"{whole},{by},{part}\n" for whole, by, part in sums]
        Path("sums.csv").write_text("table,by,part\n" + "".join(lines))
        arguments += ["--sums", "sums.csv"]
    subprocess.run([os.environ["PROGRAM"], *arguments], check=True, timeout=timeout)

    published = {}
    found = old_reader.read(Path("tables.txt").read_text())
    for (title, table), read in zip(tables.items(), found, strict=True):
        assert (read.title, read.schools) == (title, list(table))
        published[title] = Published([*table, "Total"], with_totals(table), read.cells)
        check_cells(published[title])
    return published


def has_old_bytes():
    """Whether the last run published just what the old writer would."""
    return Path("tables.txt").read_text() == old_writer.write(Path("counts.csv").read_text())
