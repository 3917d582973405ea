# Notes

## Open questions
None.

## Rules that must always hold
1. No count of 1 to 4 students is ever published.
2. No row or column with a visible total has exactly one hidden cell.
3. Nobody can work out a hidden number exactly from all the published tables, their percents and the
   given sums.
4. Every visible number equals the source count, or the sum of the source counts for a total.
5. Padding never hints at a hidden number's size.
6. A table that needs no extra hiding matches the old writer's bytes. Tables that sums join are
   judged together, and get more stars if it would be slow to tell that they need none.
7. The private explanation never ends up in a public file.
8. Whenever one table shows a cell that another hides for the same school, the explanation of the
   one that hides it has a warning.
9. A warning never changes or enters the published tables.
10. No warning or message quotes a count.
11. A table that's in no sum has the same published bytes as without `--sums`.
12. Every percent that's shown is right for the source counts.
13. The tables and the explanation have the same bytes with or without `--percents`.
14. No run drops a file that the command line names.
15. A run that succeeds speaks exactly if its explanation has a warning.
16. No name in the percents begins with `=`, `+`, `-` or `@`.

## Other rules
- A small group is 1 to 4 students, in a total too, and 0 is shown.
- A table needs extra hiding whenever a star has only one possible value, even if no row or column
  has exactly one. So two stars that add up to 2 need it. A narrow range is allowed, as when two add
  up to 3.
- Tables that sums join, directly or through others, are protected together, and any other table by
  itself. Students who appear twice in a way that no sum describes only get the warnings in
  README.md. Totals are hidden as a last resort, since another table may show them.
- The names in SUMS follow the rules for a table's name, so any of them may be Total.
- Only a line whose `table` and `part` are the same makes a table its own part. Sums that lead round
  in a circle are accepted if they add up, as when two tables are each given as the other's sum.
- Saving an output over SUMS is refused, but SUMS may be the same file as COUNTS.
- Each run stands alone. We guard against arithmetic, and not against a reader who knows how cells
  are chosen or how large a total may be.
- A table's warnings come last in its explanation: a hidden total, a category that's a sum, a school
  that's a sum, and then the cells that are shown elsewhere, in reading order. Each of those names
  the first table in the file that shows the cell.
- Tables, schools and categories are written in the order in which they first appear.
- A missing count is refused, and not taken as 0. So is a repeated one, and a file with no counts.
- A table can't add up to more than 999,999,999, since the layout has room for nine digits.
- A name can't be blank, have a control character, or begin or end with a plain space. Names are
  compared exactly, and each code point fills one position.
- No school or category may be named Total, in any case, or with any blank characters around it. No
  other name is refused for looking like a sum.
- Other columns in the CSV file are ignored, however long their cells are. So are a count's leading
  zeros.
- An error message may quote names, but never what an old program said as it failed.
- A new file for the explanation or the percents is first made empty, to see whether it's another
  output by another name. So a run that's refused for that, or that fails while saving, may leave an
  empty file.
- The percents are saved after the explanation and before the tables. If they can't be saved, even
  because their path makes no sense, the exit code is 3 and the tables are left as they were.
- Small counts are protected in reading order. Each hides the fewest further totals, then the fewest
  cells, then the fewest students. That needn't give the fewest stars for the table as a whole. In
  tables that sums join, that's counted over all of them, and is only an aim.
- Where sums cross, two things come before that: the fewest cells in the overall Total rows, and
  then in the local ones. A table is local, as a district is, if it's a part of a sum in which no
  school has students in two parts. Any other is overall.
- A further hidden cell has the same star as a small count, so readers aren't told which is which.
