"""The department's older writer. It stars out small counts, and nothing else.

    python3 old_writer.py COUNTS.csv > tables.txt

COUNTS.csv has the columns table, school, category and count. Tables, schools and categories are
written in the order in which they first appear.
"""
import csv
import io
import sys

SMALLEST_SHOWN = 5
NUMBER_WIDTH = 9
GAP = "  "
LEGEND = "* Not shown, to protect small groups."


def read_counts(source):
    """Returns each table's title, with its counts by (school, category)."""
    tables = {}
    lines = io.StringIO(source.lstrip("\ufeff\r\n"), newline="")
    for row in csv.DictReader(lines):
        tables.setdefault(row["table"], {})[row["school"], row["category"]] = int(row["count"])
    return tables


def show(count):
    if count >= 10**NUMBER_WIDTH:
        raise ValueError("a number is too wide for the layout")
    return "*" if 0 < count < SMALLEST_SHOWN else str(count)


def write_table(title, counts):
    schools = list(dict.fromkeys(school for school, _ in counts))
    categories = list(dict.fromkeys(category for _, category in counts))

    rows = [[counts[school, category] for category in categories] for school in schools]
    rows = [row + [sum(row)] for row in rows]
    rows.append([sum(column) for column in zip(*rows)])

    headings = categories + ["Total"]
    name_width = max(len(name) for name in schools + ["School"])
    widths = [max(len(heading), NUMBER_WIDTH) for heading in headings]

    def line(name, cells):
        fields = [cell.rjust(width) for cell, width in zip(cells, widths)]
        return GAP.join([name.ljust(name_width)] + fields)

    rule = line("-" * name_width, ["-" * width for width in widths])
    body = [line(name, map(show, row)) for name, row in zip(schools + ["Total"], rows)]
    lines = [title, line("School", headings), rule, *body[:-1], rule, body[-1], LEGEND]
    return "".join(text + "\n" for text in lines)


def write(source):
    """Returns the published text for the CSV text in source."""
    return "\n".join(write_table(title, counts) for title, counts in read_counts(source).items())


if __name__ == "__main__":
    if len(sys.argv) != 2:
        sys.exit("usage: old_writer.py COUNTS.csv")
    with open(sys.argv[1], encoding="utf-8", newline="") as file:
        sys.stdout.buffer.write(write(file.read()).encode())
