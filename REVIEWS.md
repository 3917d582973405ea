# Reviews

## 2027-01-07, at 3f529c7

### Bug: a second `--sums` silently drops the first, and a small count is given away
counts.csv has these Below and Meets counts:

    table   Alder   Birch
    All     12 78   26 105
    Girls    3 40   12  55
    Boys     9 38   14  50
    Low      6 30   13  50
    Other    6 48   13  55

Under the header `table,by,part`, sex.csv has `All,sex,Girls` and `All,sex,Boys`, and income.csv has
`All,income,Low` and `All,income,Other`.

    tmp/main counts.csv --sums sex.csv --sums income.csv --out tables.txt --explanation private.txt

**The right answer** is to refuse the command with exit 2, or to honor both files. The owner gave
both sums, and rule 3 in NOTES.md says that no star can be worked out from the given sums. Neither
README.md nor `--help` said that only one file counts. With the four lines in one file, Boys gets
stars.

**The program** exits with 0, prints nothing, and has no warning in the explanation. Girls has a
star for Alder / Below, but All shows 12 and Boys shows 9, which gives the 3.

The first file needn't even exist. Nor is it kept from being overwritten: with `--out sex.csv`, the
same command replaces those sums with the tables, and exits with 0.

### For the owner to decide
README.md or NOTES.md allows each of these, but they could hurt.

1. **A state's release can lose all its statewide totals.** I made up 606 schools in 100 districts
   and 5 regions, with 4 categories. Each area had All and 15 groups (sex, income, 7 races, English
   learners, special education), with every sum given. All 80 cells in the Total rows of the state's
   16 tables were starred, including the 99,953 students in All. None had to be: every small count
   could also change by a student going to another school. Of the 1,696 tables, 1,106 lost their
   grand total, where the old writer stars 54, and one small count hid 496 cells.
2. **Some shared students give away a small count with no warning.** Each of these exits with 0,
   silently, and has no warning in its explanation:
   - All and Boys from above, without Girls. Nothing is starred, and 12 - 9 gives 3 girls.
   - A subtotal among the schools: Alder 3 40, Birch 12 55, North 15 95 and Cedar 6 7. North and
     Birch are shown, which gives Alder's 3.
   - A school that's spelled in two ways. One table shows `* * 41 84` and the other `* 40 * 84`.
3. **A correction can give away a small count.** Publish Alder 3 40 41 and Birch 12 55 60, and then
   correct the 60 to 50. Alder's row goes from `* * 41 84` to `* 40 * 84`.
4. **A school named `=1+1` reaches the public percents as it is,** so a parent's spreadsheet may run
   it. The ticket's quoting rule asks for that.
5. **The open question in NOTES.md stands.** With Alder 30 67, Birch 3 0 and Cedar 400 500, Alder's
   67 is shown but its percent is `*`. I'd keep that, as 69.1 would give the hidden total of 97.

### What I tried, and found no other bug in
- 40,000 small made-up releases, with nested, overlapping and one-part sums, and with schools or
  categories that some parts lack. None failed a run's checks. A separate script agreed with every
  visible number, every percent and every star's line in the explanation.
- 4,000 CSV files with stray quotes, line ends, byte-order marks and odd characters. Each was
  refused with exit 2, or passed the comparison and kept its names in the percents.
- Links, pipes, folders and a full disk as outputs, the outputs as input, and the same counts twice.
  A file that's cut inside its last count is accepted, as any file with no last line feed is.
- Safe releases whose stars form one ring through up to 60 schools. They got no more stars.
- Large inputs. Tables of 25,000 schools took under 4 seconds, with mostly zeros and ones too. Three
  tables of 2,000 schools took under 8. A state like that in item 1, with 2,439 schools in 6,576
  tables, took a minute and a half.

## 2027-01-07, second review, at 3c96637
The code hasn't changed, so the bug and the questions above still stand.

### Bug: tables by sex, race and grade take minutes, and lose every Total row
This script writes a release with a table for each mix of 2 sexes, 7 races and 6 grades. With `_`
for "any", that's 168 tables, and every sum is given. Each school has about 1,850 students.

    import itertools, random, sys
    random.seed(1)
    ways, schools = [["F", "M"], list("ABCDEFG"), list("345678")], int(sys.argv[1])
    cells, counts = list(itertools.product(range(schools), range(4))), {}
    with open("counts.csv", "w") as out, open("sums.csv", "w") as sums:
        print("table,school,category,count", file=out)
        print("table,by,part", file=sums)
        for key in itertools.product(*[way + ["_"] for way in ways]):
            name = "".join(key)
            if "_" not in name: counts[name] = [random.randrange(12) for _ in cells]
            for at in [at for at in range(3) if name[at] == "_"]:
                parts = [name[:at] + one + name[at + 1:] for one in ways[at]]
                counts[name] = [sum(each) for each in zip(*map(counts.get, parts))]
                for part in parts: print(f"{name},{at},{part}", file=sums)
            for (s, c), n in zip(cells, counts[name]): print(f"{name},S{s},L{c},{n}", file=out)

Save it as make.py, and run:

    python3 make.py 300
    tmp/main counts.csv --sums sums.csv --out tables.txt --explanation private.txt

**The right answer** takes seconds, and shows every Total row. Each small count can be protected by
trading a student with another school, in one table that has no `_` and in the 7 that it's a part
of. A plain Python script chose such cells for 300 schools in 16 seconds, and I checked its trades
against every row, column and sum. It hid 4% more cells in all, but only 1,635 schools' totals, and
nothing in a Total row. NOTES.md says that totals are the last resort.

**The program** takes about a second for each school, and exits with 0:

    schools   seconds   stars in the 840 cells of the Total rows   schools' totals starred
         20        22                                        826                       821
        100       108                                        840                     5,883
        300       303                                        840                    20,422

At that rate, a state of 2,000 schools would take over half an hour. The grand total of all students
is among the stars. With 20 schools, one small count hid 603 cells in 163 tables. README.md reports
such hiding for a table that's split in 16 ways or more, but none here is split in more than 3.

The time isn't from the size: the same tables for 100 schools take 2 seconds if only one count is
small, and 8 if the tables with no `_` have only 3s and 4s. Uneven schools didn't help (100 took 113
seconds), and four two-way splits of 200 schools lost every Total row too, in 50 seconds. Item 1
above also lost totals, but in a release with no crossed groups.

### For the owner to decide
1. **Two subjects for the same students can give away a small count, and no sum can say so.** Take
   Reading with Alder 3 40, Birch 30 0 and Cedar 0 20, and Maths with Alder 20 23, Birch 10 20 and
   Cedar 10 10. Reading shows Alder as `* 40 *`, and Maths shows its total of 43. The run is silent.
   The explanation only has its usual warning that a total is hidden.
2. **Two more gaps that README.md names give away a 3, with no warning at all:**
   - Girls, Boys, Low and Other from the first review, without All. 6 + 6 - 9 gives Alder's girls.
   - Alder 20 40 3 and Birch 12 55 30, beside a table that joins the last two categories. Alder is
     `* 40 * 63` in one and `20 43 63` in the other.
3. **Two runs at once can leave one's tables beside the other's percents.** With different counts
   and the same outputs, 23 of 300 pairs left a mix of files, and every run exited with 0. In 5 of
   them only the percents were the odd one out, which the explanation's checksum doesn't show.
4. **A row can tell every student's result.** Alder 30 0 is published as it is, with `100.0` Below.
   The spec only asks to hide small groups.

### What I tried, and found no other bug in
- 12,000 lone tables of up to 80 schools and 30 categories, sparse, banded or full of ones. In the
  11,579 with at most 150 small counts, a separate search agreed that each hid the least it could.
- 2,000 releases with sums that go round in circles, repeat, or count the same students twice, with
  shuffled lines and missing schools. None failed a run's checks.
- Crossed groups that are safe already, which got no more stars, or that have one small count, which
  hid no total.
- Other large shapes: a sparse 10,000 schools by 200 categories (30 seconds), 25,000 by sex (16),
  13,000 districts in one sum (13), and 500 schools split in 20 ways (7). The slowest took about a
  minute: 10,000 schools by 7 races, and 200 parts that have the same 200 schools.
- Running the program on every table that fits, for 143 tables of three schools and two categories
  with four stars. That gave away no count.
- 300 runs that were sent a signal at a random time. Each file was whole, and they were saved in the
  promised order. A hidden temporary copy of the explanation may be left, which is private too.
- Empty, missing and misspelled options, `-`, closed standard streams, an empty environment, and
  Python files in the working folder.
- UTF-16, Windows-1252, semicolons, bare carriage returns and a count of `1,200`, which are all
  refused. Invisible characters in names, and a note of 300 MB.
