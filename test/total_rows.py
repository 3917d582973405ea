#!/usr/bin/env python3
"""Runs the built program on releases whose sums cross, and checks that Total rows are shown."""
import itertools
import random
import re
import sys

sys.dont_write_bytecode = True

from harness import added, publish

# Each way to split a school, with its groups' shares of the students.
SHARES = {
    "sex": [50, 50],
    "income": [45, 55],
    "race": [42, 25, 14, 9, 5, 3, 2],
    "English": [10, 90],
    "disability": [15, 85],
}
GROUPS = {way: [f"{way}{at}" for at in range(len(shares))] for way, shares in SHARES.items()}
ALL_GROUPS = ["All", *itertools.chain(*GROUPS.values())]

# Each group's four counts in each of 12 schools. The owner reported this very release, in which 52
# of the 80 cells in the state's Total rows were starred. It came as a file, with no seed to draw it
# from, so it's written out.
TWELVE_SCHOOLS = """
All         13 39 20 24, 9 53 60 11, 5 28 47 19, 12 72 65 16, 48 67 205 15, 52 120 227 91,
            7 10 45 11, 9 60 38 13, 13 50 122 5, 110 19 132 59, 12 11 50 10, 0 15 8 3
sex0        7 15 13 13, 4 23 29 6, 1 13 23 6, 8 35 36 8, 22 41 91 8, 29 62 112 48,
            4 6 20 6, 6 36 21 5, 8 25 69 0, 52 9 70 33, 6 9 32 1, 0 9 3 2
sex1        6 24 7 11, 5 30 31 5, 4 15 24 13, 4 37 29 8, 26 26 114 7, 23 58 115 43,
            3 4 25 5, 3 24 17 8, 5 25 53 5, 58 10 62 26, 6 2 18 9, 0 6 5 1
income0     4 17 10 9, 3 23 26 6, 0 14 25 7, 4 33 21 6, 21 27 84 12, 18 51 101 37,
            3 5 14 6, 4 34 19 7, 8 17 55 1, 58 8 58 26, 8 5 21 2, 0 8 4 2
income1     9 22 10 15, 6 30 34 5, 5 14 22 12, 8 39 44 10, 27 40 121 3, 34 69 126 54,
            4 5 31 5, 5 26 19 6, 5 33 67 4, 52 11 74 33, 4 6 29 8, 0 7 4 1
race0       5 16 5 9, 3 16 27 6, 1 11 23 9, 3 34 25 6, 17 32 90 7, 20 52 88 33,
            4 8 22 3, 4 16 24 6, 7 16 50 3, 49 6 49 24, 5 4 17 2, 0 7 4 1
race1       5 13 2 5, 3 18 18 0, 2 7 6 7, 3 16 15 5, 10 9 53 5, 14 31 62 20,
            2 0 11 3, 2 21 5 2, 3 13 36 0, 23 5 35 11, 0 1 15 4, 0 4 0 1
race2       2 2 4 4, 1 7 5 4, 2 3 11 1, 2 12 15 1, 8 8 32 0, 6 16 36 14,
            0 0 7 2, 0 12 2 0, 1 10 17 1, 11 2 18 8, 4 1 10 2, 0 3 1 1
race3       1 3 6 0, 2 3 7 0, 0 2 5 1, 1 5 3 1, 7 7 12 2, 5 7 17 12,
            1 1 1 1, 0 2 3 1, 1 3 7 0, 12 2 12 4, 1 2 3 0, 0 0 1 0
race4       0 2 0 4, 0 7 1 1, 0 4 2 0, 2 2 5 1, 4 4 10 1, 4 7 15 5,
            0 0 3 1, 2 5 0 1, 1 5 6 1, 6 2 10 5, 1 1 1 1, 0 0 0 0
race5       0 2 1 0, 0 1 1 0, 0 0 0 0, 0 3 2 1, 1 4 7 0, 0 5 4 3,
            0 1 0 1, 1 1 1 1, 0 1 4 0, 5 0 2 3, 0 0 2 0, 0 0 2 0
race6       0 1 2 2, 0 1 1 0, 0 1 0 1, 1 0 0 1, 1 3 1 0, 3 2 5 4,
            0 0 1 0, 0 3 3 2, 0 2 2 0, 4 2 6 4, 1 2 2 1, 0 1 0 0
English0    1 2 3 3, 1 5 6 1, 0 2 6 2, 1 12 10 3, 4 6 11 3, 7 13 26 9,
            1 1 5 2, 0 8 0 2, 1 9 8 2, 6 2 8 3, 1 0 4 2, 0 2 3 0
English1    12 37 17 21, 8 48 54 10, 5 26 41 17, 11 60 55 13, 44 61 194 12, 45 107 201 82,
            6 9 40 9, 9 52 38 11, 12 41 114 3, 104 17 124 56, 11 11 46 8, 0 13 5 3
disability0 2 7 2 3, 4 5 8 1, 0 7 3 7, 2 16 17 3, 4 12 37 2, 5 23 27 21,
            1 1 6 1, 1 7 9 1, 0 10 14 1, 13 1 17 10, 2 3 11 1, 0 2 1 1
disability1 11 32 18 21, 5 48 52 10, 5 21 44 12, 10 56 48 13, 44 55 168 13, 47 97 200 70,
            6 9 39 10, 8 53 29 12, 13 40 108 4, 97 18 115 49, 10 8 39 9, 0 13 7 2
"""


def crossed(schools, counts):
    """A table for each mix of 2 sexes, 7 races and 6 grades, with _ for any of them."""
    ways, tables, sums = ["FM", "ABCDEFG", "345678"], {}, []
    for name in map("".join, itertools.product(*[way + "_" for way in ways])):
        if "_" not in name:
            tables[name] = {
                f"S{s}": [random.choice(counts) for _ in range(4)] for s in range(schools)
            }
        for at in [at for at in range(3) if name[at] == "_"]:
            parts = [name[:at] + one + name[at + 1 :] for one in ways[at]]
            tables[name] = added(tables[part] for part in parts)
            sums += [(name, at, part) for part in parts]
    return tables, sums


def state(schools, regions, districts):
    """All and 15 groups, in a state and its areas. Each region has that many districts."""
    tables, splits, by_area = {}, [], []

    def add(area, numbers, parts):
        for group in ALL_GROUPS:
            tables[f"{area} {group}"] = {f"S{s}": schools[s][group] for s in numbers}
            by_area.extend((f"{area} {group}", "area", f"{part} {group}") for part in parts)
        for way, groups in GROUPS.items():
            splits.extend((f"{area} All", way, f"{area} {group}") for group in groups)

    def share(numbers, at, parts):
        return numbers[at * len(numbers) // parts : (at + 1) * len(numbers) // parts]

    add("State", range(len(schools)), [f"R{r}" for r in range(regions)])
    for r in range(regions):
        region = share(range(len(schools)), r, regions)
        add(f"R{r}", region, [f"D{r}.{d}" for d in range(districts)])
        for d in range(districts):
            add(f"D{r}.{d}", share(region, d, districts), [])
    return tables, splits + by_area


def twelve_schools():
    numbers = iter(map(int, re.findall(r"\b\d+", TWELVE_SCHOOLS)))
    schools = [{} for _ in range(12)]
    for group, school in itertools.product(ALL_GROUPS, schools):
        school[group] = list(itertools.islice(numbers, 4))
    return schools


def draw_school(students):
    school = {group: [0] * 4 for group in ALL_GROUPS}
    for category in random.choices(range(4), [2, 6, 10, 3], k=students):
        school["All"][category] += 1
        for way, groups in GROUPS.items():
            school[random.choices(groups, SHARES[way])[0]][category] += 1
    return school


def expect_shown(owed, release, prefix=""):
    """Counts the cells that are shown in the Total rows of the tables whose titles start so."""
    published = publish(*release, timeout=30)
    rows = [table.cells[-1] for title, table in published.items() if title.startswith(prefix)]
    shown = sum(cell is not None for row in rows for cell in row)
    assert shown == owed, f"{shown} of the {owed} cells in the Total rows are shown"


random.seed(1)
expect_shown(840, crossed(4, range(12)))
expect_shown(80, state(twelve_schools(), regions=2, districts=2), "State")

expect_shown(840, crossed(300, range(12)))
schools = [draw_school(random.choice([30, 60, 120, 250, 500])) for _ in range(600)]
expect_shown(80, state(schools, regions=5, districts=20), "State")

# These are so small that some counts can only move through three schools.
random.seed(2)
schools = [draw_school(random.choice([8, 15, 30, 60])) for _ in range(600)]
expect_shown(80, state(schools, regions=5, districts=20), "State")
