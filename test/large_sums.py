#!/usr/bin/env python3
"""Runs the built program on large releases with sums, and checks what the old reader sees."""
import os
import random
import subprocess
import sys
from pathlib import Path

sys.dont_write_bytecode = True
sys.path.insert(0, str(Path(__file__).resolve().parent.parent / "legacy"))

import old_reader
import old_writer

random.seed(1)


def draw(schools, counts):
    return {school: random.choices(counts, k=4) for school in schools}


def added(tables):
    rows = {}
    for table in tables:
        for school, row in table.items():
            rows.setdefault(school, []).append(row)
    return {school: [sum(column) for column in zip(*parts)] for school, parts in rows.items()}


def figures_of(table):
    rows = {school: row + [sum(row)] for school, row in table.items()}
    rows["Total"] = [sum(column) for column in zip(*rows.values())]
    return {(school, c): count for school, row in rows.items() for c, count in enumerate(row)}


def publish(parts):
    """Publishes the parts and their sum. Returns each star's school, column and count."""
    tables = {"All": added(parts.values()), **parts}
    with open("counts.csv", "w") as file:
        file.write("table,school,category,count\n")
        for title, table in tables.items():
            for school, row in table.items():
                file.writelines(f"{title},{school},c{c},{count}\n" for c, count in enumerate(row))
    Path("sums.csv").write_text("table,by,part\n" + "".join(f"All,way,{part}\n" for part in parts))

    files = ["--sums", "sums.csv", "--out", "tables.txt", "--explanation", "why.txt"]
    subprocess.run([os.environ["PROGRAM"], "counts.csv", *files], check=True, timeout=60)

    stars, stars_in_line = [], {}
    for table in old_reader.read(Path("tables.txt").read_text()):
        figures = figures_of(tables[table.title])
        for school, row in zip(table.schools + ["Total"], table.cells, strict=True):
            for c, cell in enumerate(row):
                count = figures[school, c]
                assert count > 0 if cell is None else cell == count and not 0 < count < 5
                if cell is None:
                    stars.append((school, c, count))
                    for line in [(table.title, school), (table.title, c), (None, school, c)]:
                        stars_in_line[line] = stars_in_line.get(line, 0) + 1

    # No star is alone in its row, its column or its cell of the sum.
    assert 1 not in stars_in_line.values()
    return stars


def expect_few(stars, further_per_small):
    """Hiding everything would be safe too. The totals of whole tables are never needed here."""
    small = sum(count < 5 for _, _, count in stars)
    assert len(stars) - small <= further_per_small * small
    assert all(count < 1000 for _, _, count in stars)


schools = [f"S{r}" for r in range(2000)]

# A lone small count needs a second cell in its row, and the same two in another table.
for counts in [range(60), range(12), [0, 0, 1, 1, 1, 7]]:
    expect_few(publish({sex: draw(schools, counts) for sex in ["Girls", "Boys"]}), 3)

# Every count is small, and can trade with the other sex's.
publish({sex: draw(schools, [3, 4]) for sex in ["Girls", "Boys"]})
assert Path("tables.txt").read_text() == old_writer.write(Path("counts.csv").read_text())

# A region of 200 districts, some of which are one school.
districts = {
    f"D{d}": draw([f"S{d}.{r}" for r in range(random.randint(1, 19))], range(40))
    for d in range(200)
}
expect_few(publish(districts), 2)
