# School results
Writes tables of student counts by school and category, in the fixed layout of the department's
older Python writer. That writer stars out counts of 1 to 4, but the totals often give them away.
This command hides further cells wherever they would, and says why in a private explanation. Before
it saves anything, it runs the old writer too, and compares the two outputs with the old reader.

## Running it
Build it with `stet build`, which needs Python 3.11 or later and a C compiler. The program is
tmp/main, and it needs the folder main.foreign beside it.

    cat > tmp/counts.csv <<END
    table,school,category,count
    Reading,Alder,Below,3
    Reading,Alder,Meets,40
    Reading,Birch,Below,12
    Reading,Birch,Meets,55
    Reading,Cedar,Below,21
    Reading,Cedar,Meets,104
    END
    tmp/main tmp/counts.csv --out tmp/tables.txt --explanation tmp/private.txt

A file may hold many tables. Each needs exactly one count for every pairing of its schools and
categories, and can't add up to more than 999,999,999, since the layout has room for nine digits.
Other columns and a count's leading zeros are ignored, however long they are. No output can be saved
over an input or another output, but the two inputs may be one file.

tables.txt is the one to publish. A 0 is always shown, and a further hidden cell has the same star
as a small count:

    Reading
    School      Below      Meets      Total
    ------  ---------  ---------  ---------
    Alder           *          *         43
    Birch           *          *         67
    Cedar          21        104        125
    ------  ---------  ---------  ---------
    Total          36        199        235
    * Not shown, to protect small groups.

Only its owner can read private.txt. After a warning and the checksum of tables.txt, it says:

    Reading
      Compared with the old writer: 3 more stars, and no other change.
      Small counts:
        Alder / Below = 3
      Alder / Below is the only small count in its row. Hidden to protect it:
        Alder / Meets = 40
        Birch / Meets = 55
        Birch / Below = 12

The explanation warns of a hidden total, which another table may show, and of students who seem to
appear twice. A run with any warning saves its files, exits with 0, and prints this once on standard
error, so keep that stream out of what you publish. Any other successful run is silent.

    school-results: read the warnings in the explanation before you publish

The exit code is 1 if the comparison fails, 2 for bad input or options, and 3 if a file can't be
saved. It's 101 if the chosen cells fail a check, which would be a bug. The explanation is saved
first, so after a failure it may be newer than the tables, which its checksum shows. A table of
25,000 schools and 20 categories takes about 5 seconds. Thousands of categories are slower: 5,000 of
them for 20 schools can take half a minute.

The old programs are in legacy/. `python3 legacy/old_writer.py tmp/counts.csv` prints the old
output. Run by itself, it refuses a cell of over 131,072 characters, and a count of over 4,300
digits, even if they're leading zeros. This command lifts those limits for it.

## Percents
`--percents` saves a CSV file to publish beside the tables, with or without `--sums`. It changes
neither the tables nor the explanation. For the counts above:

    tmp/main tmp/counts.csv --out tmp/tables.txt --explanation tmp/private.txt \
      --percents tmp/percents.csv

    table,school,category,percent
    Reading,Alder,Below,*
    Reading,Alder,Meets,*
    Reading,Birch,Below,*
    Reading,Birch,Meets,*
    Reading,Cedar,Below,16.8
    Reading,Cedar,Meets,83.2
    Reading,Total,Below,15.3
    Reading,Total,Meets,84.7

- Each is a count's share of its row's total, with one decimal. Halves round up, so a row needn't
  add up to 100. In a row with no students, the percent is empty.
- A starred count has `*` for its percent. **So does any count above 0 whose row's total is
  starred,** in large rows too, since a count of 30 that's 30.9% gives away a total of 97. Don't
  fill those in by hand.
- A name is quoted only if it has a comma or a double quote, and is otherwise unchanged.
- A table, school or category whose name begins with `=`, `+`, `-` or `@` is refused, since a
  spreadsheet may run it as a formula. Without `--percents`, such a name is accepted.

The file can't be COUNTS, SUMS or another output, by any name. It's saved after the explanation and
before the tables, so after an exit with 3 it may be newer than the tables. Run again before you
publish either.

## Tables that add up
If you publish All, Girls and Boys, then All minus Boys gives Girls. Say so with `--sums`, and the
tables are protected together.

    cat > tmp/counts.csv <<END
    table,school,category,count
    All,Alder,Below,12
    All,Alder,Meets,78
    All,Birch,Below,26
    All,Birch,Meets,105
    Girls,Alder,Below,3
    Girls,Alder,Meets,40
    Girls,Birch,Below,12
    Girls,Birch,Meets,55
    Boys,Alder,Below,9
    Boys,Alder,Meets,38
    Boys,Birch,Below,14
    Boys,Birch,Meets,50
    END
    cat > tmp/sums.csv <<END
    table,by,part
    All,sex,Girls
    All,sex,Boys
    END
    tmp/main tmp/counts.csv --sums tmp/sums.csv --out tmp/tables.txt --explanation tmp/private.txt

Boys has no small count, but gets the same four stars as Girls:

    All
      Compared with the old writer: the same bytes.
      Sum of Girls + Boys.
      Nothing is hidden.

    Girls
      Compared with the old writer: 3 more stars, and no other change.
      Small counts:
        Alder / Below = 3
      Hidden to protect Alder / Below in Girls:
        Alder / Meets = 40
        Birch / Below = 12
        Birch / Meets = 55

    Boys
      Compared with the old writer: 4 more stars, and no other change.
      Hidden to protect Alder / Below in Girls:
        Alder / Below = 9
        Alder / Meets = 38
        Birch / Below = 14
        Birch / Meets = 50

Lines with the same `table` and `by` make one sum: that table is the sum of those parts, cell by
cell. Schools and categories are matched by name, and one that a table lacks counts as 0 there. A
table may be in any number of sums, on either side, as when districts make regions and regions make
a state. A sum that doesn't add up is refused, with a school and a category where it's off. Put all
your sums in one file, since any option that's given twice is refused.

Three tables of 2,000 schools and 4 categories take about a second, and so does a region of 200
districts. They can take ten seconds if half of the counts are 1.

**What a sum can't describe.** These shared students aren't protected:
- Groups that overlap, such as Girls and Low income, or that are only some of a table's students,
  such as Girls without Boys. Add the table of the rest, which is then published too.
- Parts that only match once they're added, such as Girls + Boys = Low income + Other income, unless
  All is among the tables.
- A row that's another table's totals, such as a district's row in a table of districts.
- The same students under other names or in other categories, such as Pass for Meets + Exceeds.
- Two subjects for the same students. If Reading shows a school as `* 40 *`, and Maths shows its
  total of 43, that gives the 3. Your only warning is that Reading hides a total.
- A school or category that's the sum of others in its own table.
- Tables in another file or an earlier edition.

**Total rows.** Sums *cross* if some table is a part of two of them. That's so if you publish each
mix of sex, race and grade, or the same groups for a state and its districts. A small count is then
protected by students who could be at another school, which keeps the Total rows at the price of
more stars elsewhere. The state's Total rows come first, and then those of regions and districts.
The 168 tables for 2 sexes, 7 races and 6 grades take about 10 seconds for 300 schools, and a minute
for 2,000. All and 15 groups take about 5 seconds for 600 schools in 100 districts.

A cell of a Total row has to be hidden if it's small, or if it would give away a star, as a total of
6 does when six schools each have a 1. Other totals are then hidden to protect it. A Total row may
still be hidden needlessly:
- If the only moves that would keep it are hard to find, as when they go through many schools or
  hundreds of tables, or must steer round many zeros and ones. The search's work is limited.
- If some of the Total rows' cells have to be hidden. The further ones may not be the fewest.
- If it's a district's or a region's. It gives way to the state's, and only a few schools outside
  the district are tried for its sake.
- If the sums don't cross. A cell of a Total row then counts for no more than a school's total, so
  a district of one school may cost its region's Total row.

**When more is hidden than has to be.** No quick method can always tell whether a star is safe among
sums. So the search looks for other numbers that would fit, with a limit on its work, and takes the
star to be unsafe if it finds none. The limit isn't a time, so the same files get the same stars.
- Tables that are already safe may get more stars, if the only other numbers that fit are hard to
  find, as when they differ in hundreds of cells at once, or must steer round many stars that are 1
  or 2. None of 30,000 small made-up releases did.
- A small count may hide more than the least that it could, mostly in tables with thousands of small
  counts, or with many sums.
- If no choice is found at all, the count's school and category are hidden in all the joined tables
  where they have students, along with their totals. That's been seen with a table that's split in
  16 ways or more, and with 200 parts that all have the same 200 schools.

## When students appear twice
Apart from sums, the input can't say which students are the same, so two rules guess. They go by the
final stars, with or without `--sums`. They move no star, and only add lines to a table's
explanation. Either rule can be set off by counts that agree by chance.

**A school in two tables.** Two rows are the same school if they have the same name, the same
categories in any order, and the same count in each. If one table has `* * 41` and the other
`* 40 *`, the total of 84 gives away the 3. So each cell of a school's row, its total included, that
one table hides and another shows gets a line:

    Warning: Alder / Meets is hidden here, but shown in Region.

This rule misses:
- A school or category that's spelled differently, a row that differs in any count, and tables that
  split the same students into other categories, or more of them.
- The Total row, which is no school, even if it's a row of another table.
- Subtracting one table's totals from another's. If a region is a district and one more school, that
  gives the school's counts, even when both tables hide the same cells. To prevent that, give the
  school a table of its own, and list the sum.
- Tables in another file or an earlier edition.

**A sum under another name.** A table with at least two schools and two categories is checked for a
category whose count in every school is the sum of the other categories', of which at least two have
students. It's checked likewise for a school. The published totals count such students twice, and
the sum can give away a star.

    Warning: All students is the sum of the other categories, so students may be counted twice.
    Warning: District is the sum of the other schools, so students may be counted twice.

This rule misses:
- A sum of only some of the others, such as "Meets or exceeds" beside Below, Meets and Exceeds, or
  the subtotals of two districts. It also misses groups that partly overlap.
- A sum that's off anywhere, even by one student.
- A sum of which only one part has students, and any sum in a table of one school or one category.

## How sure you can be
The tables are protected against exact arithmetic on what they show and on the sums that you gave. A
reader may still narrow a star to a range. They may even find its exact value:
- From students who appear twice in a way that no sum describes, whether or not you were warned.
- From another edition. Each run stands alone, so correcting one count can move the stars.
- From knowing how cells are chosen. Running this program on every table that fits gave away a small
  count in about 3% of 500 random tables of three schools and three categories.
- From knowing how large a total may be, if a hidden one is at the limit of 999,999,999.

There are two other limits:
- A row may show that all its students have one result. 30 Below and 0 Meets is published as it is,
  with a percent of `100.0`.
- Two runs at once on the same outputs may leave a mix of their files, and both exit with 0. The
  explanation's checksum doesn't cover the percents, so run again, alone, before you publish.

Here a star *can be worked out* if it has the same value in all sets of tables that add up, keep
the sums, have the numbers that are shown, and have at least 1 behind each star. src/guessing.stet
and src/joint_guessing.stet define that.

The proofs start from the counts and the sums as they were read. Reading the CSV files is only
tested, and so is writing the results out as lines of the percents, the explanation and the error
messages.

**Proved about the public files**
- Each total is the sum of its row or column of counts.
- No cell shows a number from 1 to 4, and every visible one equals its count or total.
- The tables and the percents are made from names and visible numbers alone. So padding can't hint
  at what's behind a star.
- Every percent that's shown is right for the counts, and stars go just where "Percents" says. The
  percents help nobody to work out a star.
- No table, school or category in the percents has a name that begins with `=`, `+`, `-` or `@`.
- A sum is accepted only if it adds up in every cell. If it's refused for not adding up, it really
  is off at the place that's named.
- A table that's in no sum gets the same cells as it does without `--sums`.

**Proved about the explanation**
- It lists each star once, with its true count, and lists no visible cell.
- It warns of a hidden total exactly when there is one.
- It's given exactly the warnings that the two rules in "When students appear twice" call for, with
  the right names and in order. They quote no count. What those rules miss gets no warning.

**Proved about saving and messages**
- Nothing is written but the tables, the explanation and the percents, each at the path that you
  gave for it.
- The tables and the percents are saved only after the comparison with the old writer has passed.
  The tables come last, so they never appear without the other files that you asked for.
- Before the explanation or the percents are saved, the system has said that their file isn't one of
  the other outputs. Another program that changes a link during the run isn't covered.
- A run that saves its tables exits with 0. It prints its one line if a total is hidden or either
  rule about students who appear twice gave a warning, and otherwise nothing.
- The Stet code prints nothing but the help, one error message, or that line.
- These errors give away no count: a bad name or count, an incomplete or oversized table, a sum that
  doesn't add up, and a failed comparison.

**Checked on every run,** which saves nothing if a check fails. The search for cells to hide isn't
proved. What's proved is that no table can skip these checks, and that one which passes has these
properties.
- No star can be worked out, even by combining the rows and columns of all the tables with the sums
  that were read. No zero is hidden.
- No row or column has exactly one hidden cell. Its total counts as one of its cells.
- A table that's in no sum has further stars only if a small count could be worked out without them.
  Otherwise it has the old writer's bytes.
- The old reader finds exactly the chosen cells in the new text.
- Every count and total that isn't small, shown or not, is the one that the old writer gets from the
  same CSV file.

**Only tested**
- The search always finds cells that pass the checks, in time that grows with the number of schools.
- Each small count gets further stars only if it could have been worked out, and then as few as
  NOTES.md says. Small tables are compared with a brute-force guesser and a slow model.
- Tables that sums join keep the old writer's bytes unless a small count could have been worked out,
  and in simple releases hide as little as NOTES.md says. Small releases are compared with a
  brute-force guesser.
- Where sums cross, Total rows other than a district's or a region's are shown if the small counts
  can move without them. Small releases are compared with a brute-force guesser, and three large
  ones are timed.
- The tables and the explanation have the same bytes with or without `--percents`.
- Looking for warnings stays quick when a school is in 20,000 tables.
- Good CSV files are accepted, no sum in the file is lost, and other columns and leading zeros
  change nothing, however long they are. The comparison wouldn't notice a 2 that was read as a 3, as
  both are stars.
- No other error message quotes a count. Damaged files, which reach the CSV reader's errors too,
  have to get the same refusal with other counts in them.
- An option that's given twice is refused, even with the same file.
- The explanation's wording and the names beside its stars, its file's permissions, the refusal to
  save over COUNTS or SUMS, and saving when the disk fails.
- The Python programs, and cutting each output into its tables to compare their bytes.
