# Notes

## Open questions
1. **What is a small group?** The spec doesn't say. Here it's 1 to 4 students, in a total too, and
   0 is always shown.
2. **When does a table "need extra hiding"?** The spec's rule, that no row or column has exactly one
   hidden cell, isn't enough to keep a count secret. Two stars that add up to 2 are both 1, and
   several totals together can give away a star that no single one does. We took the safer reading:
   a table needs more hiding whenever its totals leave a star only one possible value. So a few
   tables that meet the spec's rule still get more stars than the old writer gave them.
3. **Is a narrow range a leak?** Two stars that add up to 3 are 1 and 2 in some order. We allow
   that, since neither is known exactly.
4. **Do tables share students?** Each table is protected by itself. If two tables split the same
   students, a total that's hidden in one may be shown in the other. So totals are hidden only as a
   last resort, and the explanation warns of each table that hides one. But there's no warning if
   two tables share a school's counts, as a district's and its region's would. A row of 3, 40 and 41
   can be `* * 41` in one and `* 40 *` in the other, and its total of 84 then gives the 3. To stop
   that, the input would have to say which counts are the same.
5. **Is a table ever published twice?** Each run chooses afresh, so correcting one count can move
   the stars, and the two editions then leak as in question 4. To stop that, a run would have to be
   given the earlier edition and keep its stars.
6. **Might a reader know how cells are chosen?** We guard only against arithmetic, as the spec asks.
   Someone who has this program can run it on every table that fits, and keep those that get the
   same stars. Of the 28 that fit the rows 14 1 3, 14 18 4 and 3 16 5, only the true one does. That
   gave away a small count in about 3% of 500 random tables of that size, with counts up to 20.
   Guarding against it would take more stars, or a secret random choice among them.
7. **Can a school or a category be the sum of others?** We assume not. Only the name Total is
   refused, so "All students" is added up like any category. That doubles the totals, and can give
   away a star. The alternative is a list of further names to refuse.

## Rules that must always hold
1. No count of 1 to 4 students is ever published.
2. No row or column with a visible total has exactly one hidden cell.
3. Nobody can work out a hidden number exactly by adding and subtracting the table's visible ones.
4. Every visible number equals the source count, or the sum of the source counts for a total.
5. Padding never hints at a hidden number's size.
6. A table that needs no extra hiding matches the old writer's bytes.
7. The private explanation never ends up in the public file.

## Other rules
- Tables, schools and categories are written in the order in which they first appear.
- A missing count is refused, and not taken as 0. So is a repeated one, and a file with no counts.
- A table can't add up to more than 999,999,999, since the layout has room for nine digits.
- A name can't be blank, have a control character, or begin or end with a plain space. Names are
  compared exactly, and each code point fills one position.
- No school or category may be named Total, in any case, or with any blank characters around it.
- Other columns in the CSV file are ignored.
- No error message quotes a count. One may quote names, but never what an old program said as it
  failed.
- A new explanation file is first made empty, to see whether it's the public file by another name. So
  a run that's refused for that, or that fails while saving, may leave an empty file.
- Small counts are protected in reading order. Each hides the fewest further totals, then the fewest
  cells, then the fewest students. That needn't give the fewest stars for the table as a whole.
- A further hidden cell has the same star as a small count, so readers aren't told which is which.
