# School results
Writes tables of student counts by school and category, in the fixed layout of the department's
older Python writer. That writer stars out counts of 1 to 4, but the totals often give them away.
This command hides further cells wherever they would, and says why in a private explanation. Before
it saves anything, it runs the old writer too, and compares the two outputs with the old reader.

## Running it
Build it with `stet build`, which needs Python 3.11 or later and a C compiler. The program is
tmp/main, and it needs the folder main.foreign beside it.

    cat > tmp/counts.csv <<END
    table,school,category,count
    Reading,Alder,Below,3
    Reading,Alder,Meets,40
    Reading,Birch,Below,12
    Reading,Birch,Meets,55
    Reading,Cedar,Below,21
    Reading,Cedar,Meets,104
    END
    tmp/main tmp/counts.csv --out tmp/tables.txt --explanation tmp/private.txt

A file may hold many tables. Each needs a count for every pairing of its schools and categories.
tables.txt is the one to publish:

    Reading
    School      Below      Meets      Total
    ------  ---------  ---------  ---------
    Alder           *          *         43
    Birch           *          *         67
    Cedar          21        104        125
    ------  ---------  ---------  ---------
    Total          36        199        235
    * Not shown, to protect small groups.

Only its owner can read private.txt. After a warning and the checksum of tables.txt, it says:

    Reading
      Compared with the old writer: 3 more stars, and no other change.
      Small counts:
        Alder / Below = 3
      Alder / Below is the only small count in its row. Hidden to protect it:
        Alder / Meets = 40
        Birch / Meets = 55
        Birch / Below = 12

The exit code is 1 if the comparison fails, 2 for bad input or options, and 3 if a file can't be
saved. It's 101 if the chosen cells fail a check, which would be a bug. The explanation is saved
first, so after a failure it may be newer than the tables, which its checksum shows. A table of
25,000 schools and 20 categories takes about 5 seconds. Thousands of categories are slower: 5,000 of
them for 20 schools can take half a minute.

The old programs are in legacy/. `python3 legacy/old_writer.py tmp/counts.csv` prints the old output.

## How sure you can be
Each table is protected by itself, against exact arithmetic on what it shows. A reader may still
narrow a star to a range. They may even find its exact value, from another table or edition with the
same students, or from knowing how cells are chosen or how large a total may be. NOTES.md has
examples, and the open questions about them.

Here a star *can be worked out* if it has the same value in every table that adds up, has the
numbers that are shown, and has at least 1 behind each star. src/guessing.stet defines that.

**Proved**
- Each total is the sum of its row or column of counts.
- Among the cells chosen for publishing, none shows a number from 1 to 4, and every visible one
  equals its count or total.
- The saved text is made from those cells alone. With the same cells hidden, a table's text is the
  same whatever is behind its stars, so padding can't hint at a hidden number.
- Only text that has passed the comparison with the old writer is saved as the tables, and only at
  `--out`, after its explanation. The explanation is saved only at `--explanation`, and only once
  the system has said that this isn't the same file as `--out`. Nothing else is written. Another
  program that changes a link during the run isn't covered.
- A table's explanation has one line for each star, with its true count, and no such line for a
  visible cell. It has the warning exactly when a total is hidden. The names on those lines, and
  joining the lines into the file, are only tested.
- The refusal of a bad name or count is the same whatever the count is. The refusal of an incomplete
  or oversized table quotes only names, and a failed comparison reports only its kind and a title.
  The Stet code prints nothing but the help and one error message. Putting those refusals into that
  message is only tested.

**Checked on every run,** which saves nothing if a check fails. The search for cells to hide isn't
proved. What's proved is that no table can skip these checks, and that one which passes has these
properties.
- No star can be worked out, even by combining totals, and no zero is hidden.
- No row or column has exactly one hidden cell. Its total counts as one of its cells.
- A table has further stars only if a small count could be worked out without them. Otherwise it has
  the old writer's bytes.
- The old reader finds exactly the chosen cells in the new text.
- Every count and total that isn't small, shown or not, is the one that the old writer gets from the
  same CSV file.

**Only tested**
- The search always finds cells that pass the checks, in time that grows with the number of schools.
- Each small count gets further stars only if it could have been worked out, and then as few as
  NOTES.md says. Small tables are compared with a brute-force guesser and a slow model.
- Reading the CSV file. The comparison can't tell one small count from another, as both are stars.
- No other error message quotes a count. Damaged files, which reach the CSV reader's errors too,
  have to get the same refusal with other counts in them.
- The explanation's other wording, its file's permissions, the refusal to save over COUNTS, and
  saving when the disk fails.
- The Python programs, and cutting each output into its tables to compare their bytes.
