// Runs that are given --sums.
import random
import server/scenarios { CommandResult, read_file, run_command }
import ../joint_snooper { Spot }
import ../main { command, counts_by_sex, result_for, sums_by_sex, warned, with_files, with_sums }
import ../proofreader
import ../releases { Release, Shape }
import ./samples { csv_of, draw_schools, draw_table, stars_in, sums_csv_of }

test "a table is given stars so that it can't be subtracted from another" with scenarios {
  with_files(counts_by_sex, sums_by_sex, () => {
    expect run_command(with_sums) == CommandResult {}
    expect read_file("tables.txt") == """
      All
      School      Below      Meets      Total
      ------  ---------  ---------  ---------
      Alder          12         78         90
      Birch          26        105        131
      Cedar          46        202        248
      ------  ---------  ---------  ---------
      Total          84        385        469
      * Not shown, to protect small groups.

      Girls
      School      Below      Meets      Total
      ------  ---------  ---------  ---------
      Alder           *          *         43
      Birch           *          *         67
      Cedar          21        104        125
      ------  ---------  ---------  ---------
      Total          36        199        235
      * Not shown, to protect small groups.

      Boys
      School      Below      Meets      Total
      ------  ---------  ---------  ---------
      Alder           *          *         47
      Birch           *          *         64
      Cedar          25         98        123
      ------  ---------  ---------  ---------
      Total          48        186        234
      * Not shown, to protect small groups.

      """
    expect read_file("why.txt") == """
      PRIVATE. This gives the hidden counts, so don't publish it.
      SHA-256 of the tables: d928abcd41efc0deea4e40ee0379e213b846a7ce36fa99cb6224b3434f6b8090

      All
        Compared with the old writer: the same bytes.
        Sum of Girls + Boys.
        Nothing is hidden.

      Girls
        Compared with the old writer: 3 more stars, and no other change.
        Small counts:
          Alder / Below = 3
        Hidden to protect Alder / Below in Girls:
          Alder / Meets = 40
          Birch / Below = 12
          Birch / Meets = 55

      Boys
        Compared with the old writer: 4 more stars, and no other change.
        Hidden to protect Alder / Below in Girls:
          Alder / Below = 9
          Alder / Meets = 38
          Birch / Below = 14
          Birch / Meets = 50

      """
  })
}

test "a school has the same stars in its district, its region and its state" with scenarios {
  counted = """
    table,school,category,count
    North,Alder,Below,3
    North,Alder,Meets,40
    North,Alder,Exceeds,41
    North,Birch,Below,12
    North,Birch,Meets,55
    North,Birch,Exceeds,20
    South,Cedar,Below,6
    South,Cedar,Meets,7
    South,Cedar,Exceeds,33
    South,Elm,Below,15
    South,Elm,Meets,62
    South,Elm,Exceeds,27
    Region,Cedar,Exceeds,33
    Region,Cedar,Meets,7
    Region,Cedar,Below,6
    Region,Alder,Exceeds,41
    Region,Alder,Meets,40
    Region,Alder,Below,3
    Region,Elm,Exceeds,27
    Region,Elm,Meets,62
    Region,Elm,Below,15
    Region,Birch,Exceeds,20
    Region,Birch,Meets,55
    Region,Birch,Below,12
    State,Alder,Below,3
    State,Alder,Meets,40
    State,Alder,Exceeds,41
    State,Birch,Below,12
    State,Birch,Meets,55
    State,Birch,Exceeds,20
    State,Cedar,Below,6
    State,Cedar,Meets,7
    State,Cedar,Exceeds,33
    State,Elm,Below,15
    State,Elm,Meets,62
    State,Elm,Exceeds,27
    State,Fir,Below,18
    State,Fir,Meets,71
    State,Fir,Exceeds,24
    Island,Fir,Below,18
    Island,Fir,Meets,71
    Island,Fir,Exceeds,24
    """
  summed = """
    table,by,part
    Region,district,North
    Region,district,South
    State,region,Region
    State,region,Island
    """
  with_files(counted, summed, () => {
    expect run_command(with_sums) == CommandResult {}
    expect read_file("tables.txt") == """
      North
      School      Below      Meets    Exceeds      Total
      ------  ---------  ---------  ---------  ---------
      Alder           *         40          *         84
      Birch           *         55          *         87
      ------  ---------  ---------  ---------  ---------
      Total          15         95         61        171
      * Not shown, to protect small groups.

      South
      School      Below      Meets    Exceeds      Total
      ------  ---------  ---------  ---------  ---------
      Cedar           6          7         33         46
      Elm            15         62         27        104
      ------  ---------  ---------  ---------  ---------
      Total          21         69         60        150
      * Not shown, to protect small groups.

      Region
      School    Exceeds      Meets      Below      Total
      ------  ---------  ---------  ---------  ---------
      Cedar          33          7          6         46
      Alder           *         40          *         84
      Elm            27         62         15        104
      Birch           *         55          *         87
      ------  ---------  ---------  ---------  ---------
      Total         121        164         36        321
      * Not shown, to protect small groups.

      State
      School      Below      Meets    Exceeds      Total
      ------  ---------  ---------  ---------  ---------
      Alder           *         40          *         84
      Birch           *         55          *         87
      Cedar           6          7         33         46
      Elm            15         62         27        104
      Fir            18         71         24        113
      ------  ---------  ---------  ---------  ---------
      Total          54        235        145        434
      * Not shown, to protect small groups.

      Island
      School      Below      Meets    Exceeds      Total
      ------  ---------  ---------  ---------  ---------
      Fir            18         71         24        113
      ------  ---------  ---------  ---------  ---------
      Total          18         71         24        113
      * Not shown, to protect small groups.

      """
  })
}

test "joined tables that are already safe keep the old writer's bytes" with scenarios {
  counted = """
    table,school,category,count
    All,Alder,Below,7
    All,Alder,Meets,6
    All,Birch,Below,5
    All,Birch,Meets,6
    All,Cedar,Below,46
    All,Cedar,Meets,202
    Girls,Alder,Below,3
    Girls,Alder,Meets,4
    Girls,Birch,Below,2
    Girls,Birch,Meets,3
    Girls,Cedar,Below,21
    Girls,Cedar,Meets,104
    Boys,Alder,Below,4
    Boys,Alder,Meets,2
    Boys,Birch,Below,3
    Boys,Birch,Meets,3
    Boys,Cedar,Below,25
    Boys,Cedar,Meets,98
    """
  with_files(counted, sums_by_sex, () => {
    expect run_command(with_sums) == CommandResult {}
    expect read_file("why.txt") == """
      PRIVATE. This gives the hidden counts, so don't publish it.
      SHA-256 of the tables: 6c44d158cdd04280dd39ba3c2246e669bddf8aedf5778db1c7a50b6fe029fde5

      All
        Compared with the old writer: the same bytes.
        Sum of Girls + Boys.
        Nothing is hidden.

      Girls
        Compared with the old writer: the same bytes.
        Small counts:
          Alder / Below = 3
          Alder / Meets = 4
          Birch / Below = 2
          Birch / Meets = 3

      Boys
        Compared with the old writer: the same bytes.
        Small counts:
          Alder / Below = 4
          Alder / Meets = 2
          Birch / Below = 3
          Birch / Meets = 3

      """
  })
}

test "a table can be a sum in two ways" with scenarios {
  counted = """
    table,school,category,count
    All,Alder,Below,3
    All,Alder,Meets,78
    All,Birch,Below,26
    All,Birch,Meets,105
    All,Cedar,Below,46
    All,Cedar,Meets,202
    Girls,Alder,Below,3
    Girls,Alder,Meets,40
    Girls,Birch,Below,12
    Girls,Birch,Meets,55
    Girls,Cedar,Below,21
    Girls,Cedar,Meets,104
    Boys,Alder,Below,0
    Boys,Alder,Meets,38
    Boys,Birch,Below,14
    Boys,Birch,Meets,50
    Boys,Cedar,Below,25
    Boys,Cedar,Meets,98
    Low income,Alder,Below,3
    Low income,Alder,Meets,30
    Low income,Birch,Below,20
    Low income,Birch,Meets,90
    Low income,Cedar,Below,6
    Low income,Cedar,Meets,8
    Other income,Alder,Below,0
    Other income,Alder,Meets,48
    Other income,Birch,Below,6
    Other income,Birch,Meets,15
    Other income,Cedar,Below,40
    Other income,Cedar,Meets,194
    """
  summed = """
    table,by,part
    All,sex,Girls
    All,sex,Boys
    All,income,Low income
    All,income,Other income
    """
  with_files(counted, summed, () => {
    expect run_command(with_sums) == CommandResult {}
    expect read_file("tables.txt") == """
      All
      School      Below      Meets      Total
      ------  ---------  ---------  ---------
      Alder           *          *         81
      Birch           *          *        131
      Cedar          46        202        248
      ------  ---------  ---------  ---------
      Total          75        385        460
      * Not shown, to protect small groups.

      Girls
      School      Below      Meets      Total
      ------  ---------  ---------  ---------
      Alder           *          *         43
      Birch           *          *         67
      Cedar          21        104        125
      ------  ---------  ---------  ---------
      Total          36        199        235
      * Not shown, to protect small groups.

      Boys
      School      Below      Meets      Total
      ------  ---------  ---------  ---------
      Alder           0         38         38
      Birch          14         50         64
      Cedar          25         98        123
      ------  ---------  ---------  ---------
      Total          39        186        225
      * Not shown, to protect small groups.

      Low income
      School      Below      Meets      Total
      ------  ---------  ---------  ---------
      Alder           *          *         33
      Birch           *          *        110
      Cedar           6          8         14
      ------  ---------  ---------  ---------
      Total          29        128        157
      * Not shown, to protect small groups.

      Other income
      School      Below      Meets      Total
      ------  ---------  ---------  ---------
      Alder           0         48         48
      Birch           6         15         21
      Cedar          40        194        234
      ------  ---------  ---------  ---------
      Total          46        257        303
      * Not shown, to protect small groups.

      """
  })
}

test "a district of one school can't be found from its region's totals" with scenarios {
  counted = """
    table,school,category,count
    Island,Cedar,Below,3
    Island,Cedar,Meets,40
    North,Alder,Below,10
    North,Alder,Meets,44
    North,Birch,Below,12
    North,Birch,Meets,55
    Region,Alder,Below,10
    Region,Alder,Meets,44
    Region,Birch,Below,12
    Region,Birch,Meets,55
    Region,Cedar,Below,3
    Region,Cedar,Meets,40
    """
  summed = """
    table,by,part
    Region,district,Island
    Region,district,North
    """
  with_files(counted, summed, () => {
    expect run_command(with_sums) == warned
    expect read_file("tables.txt") == """
      Island
      School      Below      Meets      Total
      ------  ---------  ---------  ---------
      Cedar           *          *         43
      ------  ---------  ---------  ---------
      Total           *          *         43
      * Not shown, to protect small groups.

      North
      School      Below      Meets      Total
      ------  ---------  ---------  ---------
      Alder          10         44         54
      Birch          12         55         67
      ------  ---------  ---------  ---------
      Total          22         99        121
      * Not shown, to protect small groups.

      Region
      School      Below      Meets      Total
      ------  ---------  ---------  ---------
      Alder          10         44         54
      Birch          12         55         67
      Cedar           *          *         43
      ------  ---------  ---------  ---------
      Total           *          *        164
      * Not shown, to protect small groups.

      """
  })
}

test "two tables can each be the other's sum" with scenarios {
  counted = """
    table,school,category,count
    District,Alder,Below,3
    District,Alder,Meets,40
    District,Birch,Below,12
    District,Birch,Meets,55
    County,Alder,Below,3
    County,Alder,Meets,40
    County,Birch,Below,12
    County,Birch,Meets,55
    """
  summed = """
    table,by,part
    District,area,County
    County,area,District
    """
  with_files(counted, summed, () => {
    expect run_command(with_sums) == CommandResult {}
    expect read_file("tables.txt") == """
      District
      School      Below      Meets      Total
      ------  ---------  ---------  ---------
      Alder           *          *         43
      Birch           *          *         67
      ------  ---------  ---------  ---------
      Total          15         95        110
      * Not shown, to protect small groups.

      County
      School      Below      Meets      Total
      ------  ---------  ---------  ---------
      Alder           *          *         43
      Birch           *          *         67
      ------  ---------  ---------  ---------
      Total          15         95        110
      * Not shown, to protect small groups.

      """
  })
}

test "where sums cross, the districts' Total rows give way to the state's" with scenarios {
  counted = """
    table,school,category,count
    State All,Alder,Below,12
    State All,Alder,Meets,78
    State All,Birch,Below,26
    State All,Birch,Meets,105
    State All,Cedar,Below,46
    State All,Cedar,Meets,202
    State Girls,Alder,Below,3
    State Girls,Alder,Meets,40
    State Girls,Birch,Below,12
    State Girls,Birch,Meets,55
    State Girls,Cedar,Below,21
    State Girls,Cedar,Meets,104
    State Boys,Alder,Below,9
    State Boys,Alder,Meets,38
    State Boys,Birch,Below,14
    State Boys,Birch,Meets,50
    State Boys,Cedar,Below,25
    State Boys,Cedar,Meets,98
    Island All,Alder,Below,12
    Island All,Alder,Meets,78
    Island Girls,Alder,Below,3
    Island Girls,Alder,Meets,40
    Island Boys,Alder,Below,9
    Island Boys,Alder,Meets,38
    North All,Birch,Below,26
    North All,Birch,Meets,105
    North All,Cedar,Below,46
    North All,Cedar,Meets,202
    North Girls,Birch,Below,12
    North Girls,Birch,Meets,55
    North Girls,Cedar,Below,21
    North Girls,Cedar,Meets,104
    North Boys,Birch,Below,14
    North Boys,Birch,Meets,50
    North Boys,Cedar,Below,25
    North Boys,Cedar,Meets,98
    """
  summed = """
    table,by,part
    State All,sex,State Girls
    State All,sex,State Boys
    Island All,sex,Island Girls
    Island All,sex,Island Boys
    North All,sex,North Girls
    North All,sex,North Boys
    State All,district,Island All
    State All,district,North All
    State Girls,district,Island Girls
    State Girls,district,North Girls
    State Boys,district,Island Boys
    State Boys,district,North Boys
    """
  with_files(counted, summed, () => {
    expect run_command(with_sums) == warned
    expect read_file("tables.txt") == """
      State All
      School      Below      Meets      Total
      ------  ---------  ---------  ---------
      Alder          12         78         90
      Birch          26        105        131
      Cedar          46        202        248
      ------  ---------  ---------  ---------
      Total          84        385        469
      * Not shown, to protect small groups.

      State Girls
      School      Below      Meets      Total
      ------  ---------  ---------  ---------
      Alder           *          *         43
      Birch           *          *         67
      Cedar          21        104        125
      ------  ---------  ---------  ---------
      Total          36        199        235
      * Not shown, to protect small groups.

      State Boys
      School      Below      Meets      Total
      ------  ---------  ---------  ---------
      Alder           *          *         47
      Birch           *          *         64
      Cedar          25         98        123
      ------  ---------  ---------  ---------
      Total          48        186        234
      * Not shown, to protect small groups.

      Island All
      School      Below      Meets      Total
      ------  ---------  ---------  ---------
      Alder          12         78         90
      ------  ---------  ---------  ---------
      Total          12         78         90
      * Not shown, to protect small groups.

      Island Girls
      School      Below      Meets      Total
      ------  ---------  ---------  ---------
      Alder           *          *         43
      ------  ---------  ---------  ---------
      Total           *          *         43
      * Not shown, to protect small groups.

      Island Boys
      School      Below      Meets      Total
      ------  ---------  ---------  ---------
      Alder           *          *         47
      ------  ---------  ---------  ---------
      Total           *          *         47
      * Not shown, to protect small groups.

      North All
      School      Below      Meets      Total
      ------  ---------  ---------  ---------
      Birch          26        105        131
      Cedar          46        202        248
      ------  ---------  ---------  ---------
      Total          72        307        379
      * Not shown, to protect small groups.

      North Girls
      School      Below      Meets      Total
      ------  ---------  ---------  ---------
      Birch           *          *         67
      Cedar          21        104        125
      ------  ---------  ---------  ---------
      Total           *          *        192
      * Not shown, to protect small groups.

      North Boys
      School      Below      Meets      Total
      ------  ---------  ---------  ---------
      Birch           *          *         64
      Cedar          25         98        123
      ------  ---------  ---------  ---------
      Total           *          *        187
      * Not shown, to protect small groups.

      """
  })
}

fn name_of(release: Release, star: Spot) -> Text {
  names = release.tables[star.0].names
  "{names.rows()[star.1]} / {names.columns()[star.2]}"
}

// A table's sums come first, and then each of its stars once, in order and under its heading.
fn check_explained(release: Release, t: Int, stars: [Spot], section: Str) {
  count = Map.of(stars, star => (star, release.tables[star.0].figures[star.1][star.2]))
  (small, own) = (stars.filter(star => count[star] < 5), stars.filter(star => star.0 == t))
  listed = Map.of(own, star => ("    {name_of(release, star)} = {count[star]}", star))
  headings: List<Text> = ["  Small counts:"]
  reasons = small.map(star => "  Hidden to protect {name_of(release, star)} in T{star.0}:")
  made_by = release.sums
    .filter(sum => sum.whole == t)
    .map(sum => { "  Sum of {sum.parts.map(part => "T{part}").join(" + ")}." })

  lines = section.lines()[2..].filter(line => not line.contains("Warning")).map(line => copy line)
  expect lines[..made_by.size] == made_by
  rest = lines[made_by.size..]
  if own.is_empty() {
    expect rest.size == 1 and rest[0] == "  Nothing is hidden."
    return
  }

  var found = List<(Int, Spot)>(), heading = -1
  for at, line in rest {
    if (headings + reasons).find(line) is some(next) {
      expect next > heading and listed.has(rest[at + 1])
      heading = next
    } else {
      expect heading >= 0 and (heading == 0) == small.has(listed[line])
      found.push((heading, listed[line]))
    }
  }

  expect found.is_sorted() and found.map(entry => entry.1).sorted() == own
}

test "a release is safe and explained, and a table in no sum is as before" (seed: u64)
    with scenarios {
  set_time_limit(120s)
  var rng = random.new(seed)
  shape = Shape.all[rng.below(Shape.all.size)]
  size = (rng.between(1, 3), rng.between(1, 3))
  release = releases.draw(edit rng, shape, size, [0, 1, 3, 6, 9, 20, 40], rng.below(3) == 0)
  known = draw_schools(edit rng)
  tables = [draw_table(edit rng, "Alone", known)] + release.tables
  with_files(csv_of(tables), sums_csv_of(release), () => {
    expect run_command(command).exit_code == 0
    before = read_file("tables.txt") else ""
    result = run_command(with_sums)
    (after, why) = (read_file("tables.txt") else "", read_file("why.txt") else "")
    texts = after.split_text("\n\n").list()
    expect texts[0] == before.cut_text("\n\n").0

    stars = stars_in(texts[1..])
    expect joint_snooper.known_stars(release, stars, 4) == []
    for t, section in why.split_text("\n\n").list()[2..] {
      check_explained(release, t, stars, section)
    }

    owed = proofreader.warnings(tables, after).flat_map(lines => lines)
    written = why.lines().filter(line => line.contains("Warning"))
    expect written.map(line => copy line) == owed
    expect result == result_for(why)
  })
}
