"""Answers the port in legacy.stet, with the old programs as they are."""
import old_reader
import old_writer
from stet import Names, Reading


def write(counts_csv):
    return old_writer.write(counts_csv)


def read(published):
    return [
        Reading(Names(table.title, table.schools, table.categories), table.cells)
        for table in old_reader.read(published)
    ]
