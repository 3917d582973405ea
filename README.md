# School results
This command writes the tables of student counts that an education department publishes, by school
and category, in the fixed layout of the department's older Python writer. That writer stars out
counts of 1 to 4, but the totals often give them away. This command hides further cells wherever
they would, and says why in a private explanation. Before it saves anything, it runs the old writer
too, and compares the two outputs with the old reader. Read [Limits](#limits) before you publish.

## Running it
Building it takes Stet, Python 3.11 or later and a C compiler. The program is tmp/main, and it needs
the folder main.foreign beside it.

```sh
stet build
cat > tmp/counts.csv <<END
table,school,category,count
Reading,Alder,Below,3
Reading,Alder,Meets,40
Reading,Birch,Below,12
Reading,Birch,Meets,55
Reading,Cedar,Below,21
Reading,Cedar,Meets,104
END
tmp/main tmp/counts.csv --out tmp/tables.txt --explanation tmp/private.txt
```

You publish tmp/tables.txt. A further hidden cell has the same star as a small count, and a 0 is
always shown.

```text
Reading
School      Below      Meets      Total
------  ---------  ---------  ---------
Alder           *          *         43
Birch           *          *         67
Cedar          21        104        125
------  ---------  ---------  ---------
Total          36        199        235
* Not shown, to protect small groups.
```

Only its owner can read tmp/private.txt. After a heading with the tables' checksum, it says this:

```text
Reading
  Compared with the old writer: 3 more stars, and no other change.
  Small counts:
    Alder / Below = 3
  Alder / Below is the only small count in its row. Hidden to protect it:
    Alder / Meets = 40
    Birch / Meets = 55
    Birch / Below = 12
```

**The counts.** A file may hold many tables. Each needs exactly one count for every pairing of its
schools and categories, and can't add up to more than 999,999,999. Other columns and leading zeros
are ignored, however long they are. [NOTES.md](NOTES.md) has the rules for names. To see the old
output, run `python3 legacy/old_writer.py tmp/counts.csv`, though by itself it refuses a cell of
over 131,072 characters or a count of over 4,300 digits.

**The files.** No option can be given twice. No output can be an input or another output, by any
name, but the two inputs may be one file. The explanation is saved first, then any percents, and the
tables last, so after a failure the first two may be newer than the tables. Two runs at once on the
same outputs may leave a mix of their files, and both exit with 0. The checksum shows whether an
explanation belongs to the tables, but doesn't cover the percents. So in either case, run again,
alone, before you publish.

**The exit code** is 1 if the comparison fails, 2 for bad input or options, and 3 if a file can't be
saved. It's 101 if the chosen cells fail a check, which would be a bug.

### Percents
Add `--percents tmp/percents.csv` to save a CSV file to publish beside the tables. It has a line
such as `Reading,Cedar,Below,16.8` for each count, and for each category in the Total row.
- A percent is a count's share of its row's total, with one decimal. Halves round up, so a row
  needn't add up to 100. In a row with no students, the percent is empty.
- A starred count has `*` for its percent. **So does any count above 0 whose row's total is
  starred,** in large rows too, since a count of 30 that's 30.9% gives away a total of 97. Don't
  fill those in by hand.
- A name is quoted only if it has a comma or a double quote, and is otherwise unchanged. With this
  option, a table, school or category whose name begins with `=`, `+`, `-` or `@` is refused, since
  a spreadsheet may run it as a formula.

### Tables that add up
If you publish All, Girls and Boys, then All minus Boys gives Girls. Put all such sums in one file,
and name it with `--sums`. The tables are then protected together, so Boys may get stars though it
has no small count. For counts that have those three tables, the file is this:

```text
table,by,part
All,sex,Girls
All,sex,Boys
```

Lines with the same `table` and `by` make one sum: that table is the sum of those parts, cell by
cell. Schools and categories are matched by name, and one that a table lacks counts as 0 there. A
table may be in any number of sums, on either side, as when districts make regions and regions make
a state. A sum that doesn't add up is refused, with a school and a category where it's off.

Sums *cross* if some table is a part of two of them, as when you publish the same groups for a state
and its districts. A small count is then protected by students who could be at another school, which
keeps the Total rows at the price of more stars elsewhere.

### Warnings
A run whose explanation has a warning still saves its files and exits with 0. It prints one line on
standard error that asks you to read the warnings, so keep that stream out of what you publish. Any
other successful run is silent. Warnings go by the final stars, and move none. There are three
kinds, and the last two can be set off by counts that agree by chance.
- **A total is hidden,** and another table may show it.
- **A cell of a school's row, or its total, is hidden here but shown in another table.** If one has
  `* * 41` and the other `* 40 *`, the total of 84 gives away the 3. Two rows are the same school if
  they have the same name, the same categories in any order, and the same count in each.
- **A category is the sum of all the others in every school,** or a school is in every category, so
  students may be counted twice and the sum can give away a star. The table has to have at least two
  schools and two categories, and at least two of the parts have to have students.

## Limits
### What a reader may still learn
The tables are protected against exact arithmetic on what they show and on the sums that you gave. A
reader may still narrow a star to a range. A row may also show that all its students have one
result, since 30 Below and 0 Meets is published as it is, with a percent of `100.0`. A reader may
even find a star's exact value in these ways:
- They may compare it with another file or an earlier edition, and you get no warning. Each run
  stands alone, so correcting one count can move the stars.
- They may know how cells are chosen. Running this program on every table that fits gave away a
  small count in about 3% of 500 random tables of three schools and three categories.
- They may know how large a total can be, if a hidden one is at the limit.
- They may use students who appear twice in a way that no sum describes, whether or not you were
  warned. The table lists those ways.

| These students aren't protected | Are you warned, and what can you do? |
|-|-|
| Groups overlap, as Girls and Low income do, or are only some of a table's students, as Girls without Boys are. | You aren't warned. Add the table of the rest, which is then published too, and give the sum. |
| Parts only match once they're added, as in Girls + Boys = Low income + Other income. | You aren't warned. Add All, and give both sums. |
| A school is in two tables that no sum joins. | You aren't warned if a name is spelled differently, or any count differs. |
| The same students are in other categories, such as Pass for Meets + Exceeds, or in more of them. | You aren't warned. |
| Two subjects have the same students. If Reading shows a school as `* 40 *`, its total of 43 in Maths gives the 3. | You're only warned that Reading hides a total. |
| A row is another table's Total row, as a district's is in a table of districts. | You're only warned of a hidden total, since a Total row is no school. |
| One table's totals can be subtracted from another's, as when a region is a district and one more school. | You aren't warned, and hiding the same cells in both doesn't help. Give the school a table of its own, and give the sum. |
| A school or a category is the sum of others in its own table. | You aren't warned if it's the sum of only some of the others, as "Meets or exceeds" or a district's subtotal is, if its parts overlap, or if it's off anywhere by even one student. |

### When more is hidden than has to be
No quick method can always tell whether a star is safe among sums. So the search looks for other
numbers that would fit, and takes the star to be unsafe if it finds none. It limits its work and not
its time, so the same files get the same stars. Such numbers are hard to find if they differ in
hundreds of cells, go through many schools or hundreds of tables, or must steer round many counts of
0, 1 or 2.
- Tables that are already safe may then get more stars, though none of 30,000 small made-up releases
  did. A Total row may then be hidden needlessly too.
- A small count may hide more than the least that it could, mostly in tables with thousands of small
  counts, or with many sums.
- If no choice is found at all, the count's school and category are hidden in all the joined tables
  where they have students, along with their totals. That's been seen with a table that's split in
  16 ways or more, and with 200 parts that all have the same 200 schools.
- A cell of a Total row has to be hidden if it's small, or if it would give away a star, as a total
  of 6 does when six schools each have a 1. The further totals that protect it may not be the
  fewest.
- A district's or a region's Total row gives way to the state's, and only a few schools outside the
  district are tried for its sake.
- If the sums don't cross, a cell of a Total row counts for no more than a school's total. So a
  district of one school may cost its region's Total row.

### How long it takes
| Release | Rough time |
|-|-|
| One table of 25,000 schools and 20 categories | 5 seconds |
| One table of 20 schools and 5,000 categories | up to half a minute |
| A sum of three tables of 2,000 schools and 4 categories, or a region of 200 districts | 1 second, or up to 10 if half of the counts are 1 |
| All and 15 groups, for 600 schools in 100 districts | 5 seconds |
| The 168 tables for each mix of 2 sexes, 7 races and 6 grades | 10 seconds for 300 schools, and a minute for 2,000 |

## What is proved, and what is only tested
`stet prove --thorough` checks the proofs, and `stet test --thorough --scripts` runs the tests. The
proofs start from the counts and the sums as they were read. A star *can be worked out* if it has
the same value in all sets of tables that add up, keep the sums, have the numbers that are shown,
and have at least 1 behind each star.

**These things are proved.**
- Each total is the sum of its row or column. No cell shows a number from 1 to 4, and every visible
  one equals its count or total.
- The tables and the percents are made from names and visible numbers alone, so padding can't hint
  at what's behind a star.
- Every percent that's shown is right, and stars go just where "Percents" says. The percents help
  nobody to work out a star, and no name in them begins as a formula does.
- A sum is accepted only if it adds up in every cell. If it's refused for not adding up, it really
  is off at the place that's named. A table that's in no sum gets the same cells as without
  `--sums`.
- The explanation lists each star once, with its true count, and lists no visible cell. It's given
  exactly the warnings that "Warnings" calls for, with the right names, in order and with no count.
- Nothing is written but the three outputs, each at the path that you gave for it. The tables and
  the percents are saved only after the comparison with the old writer has passed, and the tables
  never appear without the other files that you asked for.
- No text is saved until the system has said that no output is the same file as an input or another
  output. Another program that changes a link during the run isn't covered.
- A run that saves its tables exits with 0, and prints its one line exactly if there's a warning.
  The Stet code prints nothing but the help, one error message, or that line.
- The errors for a bad name or count, an incomplete or oversized table, a sum that doesn't add up
  and a failed comparison give away no count.

**These things are checked on every run,** which saves nothing if a check fails. The search for
cells to hide isn't proved. What's proved is that no table can skip the checks, and that one which
passes has these properties.
- No star can be worked out, even by combining the rows and columns of all the tables with the sums
  that were read. No zero is hidden.
- No row or column has exactly one hidden cell. Its total counts as one of its cells.
- A table that's in no sum has further stars only if a small count could be worked out without them.
  Otherwise it has the old writer's bytes.
- The old reader finds exactly the chosen cells in the new text.
- Every count and total that isn't small, shown or not, is the one that the old writer gets from the
  same CSV file. This wouldn't notice a 2 that was read as a 3, as both are stars.

**These things are only tested.**
- The CSV files are read rightly, good ones are accepted, and no sum in the file is lost. No other
  error message quotes a count, even for a damaged file, and an option that's given twice is
  refused.
- The search always finds cells that pass the checks, in time that grows with the number of schools.
  Looking for warnings stays quick when a school is in 20,000 tables.
- A small count gets further stars only if it could have been worked out, and in a lone table or a
  simple release it gets as few as NOTES.md says. Tables that sums join keep the old writer's bytes
  if they need no more stars. Small inputs are compared with a brute-force guesser or a slow model.
- Where sums cross, Total rows other than a district's or a region's are shown if the small counts
  can move without them. Small releases are compared with that guesser, and three large ones are
  timed.
- The results are written out rightly as the lines of the percents, the explanation and the error
  messages. `--percents` changes no byte of the tables or the explanation.
- Only its owner can read the explanation, and a failing disk leaves no file half written.
- The Python programs work, and each output is cut rightly into its tables to compare their bytes.
