#!/usr/bin/env python3
"""Runs the built program on large releases with sums, and checks what the old reader sees."""
import random
import sys
from collections import Counter

sys.dont_write_bytecode = True

from harness import added, has_old_bytes, publish

random.seed(1)


def draw(schools, counts):
    return {school: random.choices(counts, k=4) for school in schools}


def publish_with_sum(parts):
    """Publishes the parts and their sum. Returns the count behind each star."""
    published = publish({"All": added(parts.values()), **parts}, [("All", "way", p) for p in parts])
    stars = [(table, r, c) for table in published.values() for r, c in table.stars()]

    # No star is alone in its cell of the sum.
    assert 1 not in Counter((table.row_names[r], c) for table, r, c in stars).values()
    return [table.figures[r][c] for table, r, c in stars]


def expect_few(stars, further_per_small):
    """Hiding everything would be safe too. The totals of whole tables are never needed here."""
    small = sum(count < 5 for count in stars)
    assert len(stars) - small <= further_per_small * small
    assert all(count < 1000 for count in stars)


schools = [f"S{r}" for r in range(2000)]

# A lone small count needs a second cell in its row, and the same two in another table.
for counts in [range(60), range(12), [0, 0, 1, 1, 1, 7]]:
    expect_few(publish_with_sum({sex: draw(schools, counts) for sex in ["Girls", "Boys"]}), 3)

# Every count is small, and can trade with the other sex's.
publish_with_sum({sex: draw(schools, [3, 4]) for sex in ["Girls", "Boys"]})
assert has_old_bytes()

# A region of 200 districts, some of which are one school.
districts = {
    f"D{d}": draw([f"S{d}.{r}" for r in range(random.randint(1, 19))], range(40))
    for d in range(200)
}
expect_few(publish_with_sum(districts), 2)
