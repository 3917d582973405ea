"""Answers the port in legacy.stet, with the old programs as they are."""
import csv
import sys

import old_reader
import old_writer
from stet import Names, Reading

# By default Python refuses a long cell, even in a column that the old writer ignores.
csv.field_size_limit(sys.maxsize)

# It also refuses a number of many digits, even if they're leading zeros. Only counts that have been
# found to be in range get this far.
sys.set_int_max_str_digits(0)


def write(counts_csv):
    return old_writer.write(counts_csv)


def read(published):
    return [
        Reading(Names(table.title, table.schools, table.categories), table.cells)
        for table in old_reader.read(published)
    ]
