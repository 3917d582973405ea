"""The department's older reader, for the layout that old_writer.py writes.

It takes the columns' positions from the dashes below the headings, so names may have spaces.
"""
import re
from typing import NamedTuple

LEGEND = "* Not shown, to protect small groups."


class Table(NamedTuple):
    title: str
    schools: list[str]
    categories: list[str]
    # A row for each school and then the totals, each ending with its own total. A star is None.
    cells: list[list[int | None]]


class LayoutError(ValueError):
    """The text isn't in the published layout."""


def read_cell(field):
    if field == "*":
        return None
    if not re.fullmatch("0|[1-9][0-9]*", field):
        raise LayoutError("a cell is neither a number nor a star")
    return int(field)


def read_table(block):
    lines = block.split("\n")
    if len(lines) < 7:
        raise LayoutError("a table is cut short")

    title, heading, rule, *body, closing_rule, totals, legend = lines
    if not re.fullmatch("-+(  -+){2,}", rule) or closing_rule != rule or legend != LEGEND:
        raise LayoutError("a table's dashes or legend are damaged")
    spans = [dashes.span() for dashes in re.finditer("-+", rule)]

    def fields(line):
        parts = [line[start:end] for start, end in spans]
        if len(line) != len(rule) or "  ".join(parts) != line:
            raise LayoutError("a line doesn't fit the columns")
        return [parts[0].rstrip(" ")] + [part.lstrip(" ") for part in parts[1:]]

    corner, *categories, last_heading = fields(heading)
    rows = [fields(line) for line in [*body, totals]]
    *schools, last_name = [row[0] for row in rows]
    if (corner, last_heading, last_name) != ("School", "Total", "Total"):
        raise LayoutError("a table's headings are damaged")

    return Table(title, schools, categories, [[read_cell(cell) for cell in row[1:]] for row in rows])


def read(text):
    """Returns the tables in a published text."""
    if not text.endswith("\n"):
        raise LayoutError("the last line is cut short")
    return [read_table(block) for block in text[:-1].split("\n\n")]
