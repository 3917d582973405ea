# Reviews

## 2027-01-07, at 3f529c7

### Bug: a second `--sums` silently drops the first, and a small count is given away
counts.csv has these Below and Meets counts:

    table   Alder   Birch
    All     12 78   26 105
    Girls    3 40   12  55
    Boys     9 38   14  50
    Low      6 30   13  50
    Other    6 48   13  55

Under the header `table,by,part`, sex.csv has `All,sex,Girls` and `All,sex,Boys`, and income.csv has
`All,income,Low` and `All,income,Other`.

    tmp/main counts.csv --sums sex.csv --sums income.csv --out tables.txt --explanation private.txt

**The right answer** is to refuse the command with exit 2, or to honor both files. The owner gave
both sums, and rule 3 in NOTES.md says that no star can be worked out from the given sums. Neither
README.md nor `--help` said that only one file counts. With the four lines in one file, Boys gets
stars.

**The program** exits with 0, prints nothing, and has no warning in the explanation. Girls has a
star for Alder / Below, but All shows 12 and Boys shows 9, which gives the 3.

The first file needn't even exist. Nor is it kept from being overwritten: with `--out sex.csv`, the
same command replaces those sums with the tables, and exits with 0.

### For the owner to decide
README.md or NOTES.md allows each of these, but they could hurt.

1. **A state's release can lose all its statewide totals.** I made up 606 schools in 100 districts
   and 5 regions, with 4 categories. Each area had All and 15 groups (sex, income, 7 races, English
   learners, special education), with every sum given. All 80 cells in the Total rows of the state's
   16 tables were starred, including the 99,953 students in All. None had to be: every small count
   could also change by a student going to another school. Of the 1,696 tables, 1,106 lost their
   grand total, where the old writer stars 54, and one small count hid 496 cells.
2. **Some shared students give away a small count with no warning.** Each of these exits with 0,
   silently, and has no warning in its explanation:
   - All and Boys from above, without Girls. Nothing is starred, and 12 - 9 gives 3 girls.
   - A subtotal among the schools: Alder 3 40, Birch 12 55, North 15 95 and Cedar 6 7. North and
     Birch are shown, which gives Alder's 3.
   - A school that's spelled in two ways. One table shows `* * 41 84` and the other `* 40 * 84`.
3. **A correction can give away a small count.** Publish Alder 3 40 41 and Birch 12 55 60, and then
   correct the 60 to 50. Alder's row goes from `* * 41 84` to `* 40 * 84`.
4. **A school named `=1+1` reaches the public percents as it is,** so a parent's spreadsheet may run
   it. The ticket's quoting rule asks for that.
5. **The open question in NOTES.md stands.** With Alder 30 67, Birch 3 0 and Cedar 400 500, Alder's
   67 is shown but its percent is `*`. I'd keep that, as 69.1 would give the hidden total of 97.

### What I tried, and found no other bug in
- 40,000 small made-up releases, with nested, overlapping and one-part sums, and with schools or
  categories that some parts lack. None failed a run's checks. A separate script agreed with every
  visible number, every percent and every star's line in the explanation.
- 4,000 CSV files with stray quotes, line ends, byte-order marks and odd characters. Each was
  refused with exit 2, or passed the comparison and kept its names in the percents.
- Links, pipes, folders and a full disk as outputs, the outputs as input, and the same counts twice.
  A file that's cut inside its last count is accepted, as any file with no last line feed is.
- Safe releases whose stars form one ring through up to 60 schools. They got no more stars.
- Large inputs. Tables of 25,000 schools took under 4 seconds, with mostly zeros and ones too. Three
  tables of 2,000 schools took under 8. A state like that in item 1, with 2,439 schools in 6,576
  tables, took a minute and a half.
