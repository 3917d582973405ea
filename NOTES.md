# Notes

## Open questions
None.

## Rules that must always hold
1. No count or total of 1 to 4 students is ever published.
2. Nobody can work out a hidden number exactly from all the published tables, their percents and the
   given sums. So no row or column with a visible total has exactly one hidden cell, and padding
   never hints at a hidden number's size.
3. Every visible count, total and percent is right for the source counts.
4. A table that needs no extra hiding matches the old writer's bytes. Tables that sums join are
   judged together, and get more stars if it would be slow to tell that they need none.
5. The private explanation never ends up in a public file, and no warning or message quotes a count.
6. Whenever one table shows a cell that another hides for the same school, the explanation of the
   one that hides it has a warning. A warning never changes or enters the published tables.
7. A run that succeeds prints a message exactly if its explanation has a warning.
8. `--sums` changes no published byte of a table that's in no sum, and `--percents` changes no byte
   of the tables or the explanation.
9. No run drops a file that the command line names.
10. No name in the percents begins with `=`, `+`, `-` or `@`.

## Other rules

### Reading
- A file with no counts is refused, and so is a file with no sums.
- A name can't be blank, have a control character, or begin or end with a plain space. Names are
  compared exactly, and each code point fills one position.
- No school or category may be named Total, in any case, or with any blank characters around it. No
  other name is refused for looking like a sum. A table may be named Total, and so may any name in
  SUMS.
- A line whose `table` and `part` are the same is refused. Sums that lead round in a circle are
  accepted if they add up, as when two tables are each given as the other's sum.

### Hiding
- A table needs extra hiding whenever a star has only one possible value, even if no row or column
  has exactly one. So two stars that add up to 2 need it, but two that add up to 3 don't.
- Tables that sums join, directly or through others, are protected together, and any other table by
  itself.
- Small counts are protected in reading order. Each hides the fewest further totals, since another
  table may show them, then the fewest cells, then the fewest students. That needn't give the fewest
  stars for the table as a whole. In tables that sums join, that's counted over all of them, and is
  only an aim.
- Where sums cross, two things come before that: the fewest cells in the overall Total rows, and
  then in the local ones. A table is local, as a district is, if it's a part of a sum in which no
  school has students in two parts. Any other is overall.

### Writing
- Tables, schools and categories are written in the order in which they first appear.
- A table's warnings come last in its explanation: a hidden total, a category that's a sum, a school
  that's a sum, and then the cells that are shown elsewhere, in reading order. Each of those names
  the first table in the file that shows the cell.
- An error message may quote names, but never what an old program said as it failed.
- A new file for the explanation or the percents is first made empty, to see whether it's another
  output by another name. So a run that's refused for that, or that fails while saving, may leave an
  empty file.
- If the percents can't be saved, even because their path makes no sense, the exit code is 3 and the
  tables are left as they were.
