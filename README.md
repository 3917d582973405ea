# School results
Writes tables of student counts by school and category, in the fixed layout of the department's
older Python writer. That writer stars out counts of 1 to 4, but the totals often give them away.
This command hides further cells wherever they would, and says why in a private explanation. Before
it saves anything, it runs the old writer too, and compares the two outputs with the old reader.

## Running it
Build it with `stet build`, which needs Python 3.11 or later and a C compiler. The program is
tmp/main, and it needs the folder main.foreign beside it.

    cat > tmp/counts.csv <<END
    table,school,category,count
    Reading,Alder,Below,3
    Reading,Alder,Meets,40
    Reading,Birch,Below,12
    Reading,Birch,Meets,55
    Reading,Cedar,Below,21
    Reading,Cedar,Meets,104
    END
    tmp/main tmp/counts.csv --out tmp/tables.txt --explanation tmp/private.txt

A file may hold many tables. Each needs a count for every pairing of its schools and categories.
tables.txt is the one to publish:

    Reading
    School      Below      Meets      Total
    ------  ---------  ---------  ---------
    Alder           *          *         43
    Birch           *          *         67
    Cedar          21        104        125
    ------  ---------  ---------  ---------
    Total          36        199        235
    * Not shown, to protect small groups.

Only its owner can read private.txt. After a warning and the checksum of tables.txt, it says:

    Reading
      Compared with the old writer: 3 more stars, and no other change.
      Small counts:
        Alder / Below = 3
      Alder / Below is the only small count in its row. Hidden to protect it:
        Alder / Meets = 40
        Birch / Meets = 55
        Birch / Below = 12

The exit code is 1 if the comparison fails, 2 for bad input or options, and 3 if a file can't be
saved. The explanation is saved first, so after a failure it may be newer than the tables, which its
checksum shows. A table of 25,000 schools and 20 categories takes about 4 seconds.

The old programs are in legacy/. `python3 legacy/old_writer.py tmp/counts.csv` prints the old output.

## How sure you can be
**Proved**
- Each total is the sum of its row or column of counts.
- Among the cells chosen for publishing, none shows a number from 1 to 4, and every visible one equals
  its count or total.
- With the same cells hidden, a table's text is the same whatever is behind its stars. So padding
  can't hint at a hidden number.
- The public file only gets text that has passed the comparison with the old writer.

**Checked on every run,** which saves nothing if a check fails
- No row or column has exactly one hidden cell. Its total counts as one of its cells. It's proved
  that no table can skip this check.
- The old reader finds exactly the chosen cells in the new text.
- Every visible number is the one that the old writer gets from the same CSV file.
- A table with no further stars has the old writer's bytes.

**Only tested**
- No star can be worked out exactly from a table's totals, even by combining several, and further
  cells are hidden only if one could have been. This is compared with a brute-force guesser.
- The wording of the explanation, its file's permissions, the refusal to use one file for two roles,
  and saving when the disk fails.
- The Python programs, and the comparison itself.

Each table is protected by itself, against exact arithmetic on what it shows. A reader may still
narrow a star to a range, or learn more from another table or from knowing how cells are chosen.
NOTES.md has the open questions about that.
