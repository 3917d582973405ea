// Runs that warn, and runs that mustn't.
import random
import server/scenarios { CommandResult, read_file, run_command }
import ../main { command, counts_csv, refused, result_for, warned, with_files }
import ../proofreader
import ./samples { csv_of, draw_schools, draw_table }

const district_and_region = """
  table,school,category,count
  North,Alder,Below,3
  North,Alder,Meets,40
  North,Alder,Exceeds,41
  North,Birch,Below,12
  North,Birch,Meets,20
  North,Birch,Exceeds,30
  Region,Alder,Below,3
  Region,Alder,Meets,40
  Region,Alder,Exceeds,41
  Region,Birch,Below,12
  Region,Birch,Meets,20
  Region,Birch,Exceeds,30
  Region,Cedar,Below,6
  Region,Cedar,Meets,25
  Region,Cedar,Exceeds,7
  """

const two_subjects = """
  table,school,category,count
  Reading,Alder,Below,3
  Reading,Alder,Meets,40
  Reading,Birch,Below,30
  Reading,Birch,Meets,0
  Reading,Cedar,Below,0
  Reading,Cedar,Meets,20
  Maths,Alder,Below,20
  Maths,Alder,Meets,23
  Maths,Birch,Below,10
  Maths,Birch,Meets,20
  Maths,Cedar,Below,10
  Maths,Cedar,Meets,10
  """

test "a run that hides a total asks for its warning to be read" with scenarios {
  with_files(two_subjects, () => {
    expect run_command(command) == warned
    expect read_file("tables.txt") == """
      Reading
      School      Below      Meets      Total
      ------  ---------  ---------  ---------
      Alder           *         40          *
      Birch           *          0          *
      Cedar           0         20         20
      ------  ---------  ---------  ---------
      Total          33         60         93
      * Not shown, to protect small groups.

      Maths
      School      Below      Meets      Total
      ------  ---------  ---------  ---------
      Alder          20         23         43
      Birch          10         20         30
      Cedar          10         10         20
      ------  ---------  ---------  ---------
      Total          40         53         93
      * Not shown, to protect small groups.

      """
  })
}

test "a run that fails doesn't ask for its warnings to be read" with scenarios {
  with_files(district_and_region, () => {
    expect run_command("counts.csv --out no/tables.txt --explanation why.txt")
      == refused(3, `"no/tables.txt": no such file or folder`)
  })
}

test "a name that looks like a warning isn't one" with scenarios {
  with_files(counts_csv.replace("Alder", "Warning: Alder"), () => {
    expect run_command(command) == CommandResult {}
  })
}

test "a cell that another table shows for the same school is warned of" with scenarios {
  with_files(district_and_region, () => {
    result = run_command(command)
    expect read_file("tables.txt") == """
      North
      School      Below      Meets    Exceeds      Total
      ------  ---------  ---------  ---------  ---------
      Alder           *          *         41         84
      Birch           *          *         30         62
      ------  ---------  ---------  ---------  ---------
      Total          15         60         71        146
      * Not shown, to protect small groups.

      Region
      School      Below      Meets    Exceeds      Total
      ------  ---------  ---------  ---------  ---------
      Alder           *         40          *         84
      Birch          12         20         30         62
      Cedar           *         25          *         38
      ------  ---------  ---------  ---------  ---------
      Total          21         85         78        184
      * Not shown, to protect small groups.

      """
    expect read_file("why.txt") == """
      PRIVATE. This gives the hidden counts, so don't publish it.
      SHA-256 of the tables: d0b4c19df86525f036475ae6de475ba8502f57383f50b764329c769040577d17

      North
        Compared with the old writer: 3 more stars, and no other change.
        Small counts:
          Alder / Below = 3
        Alder / Below is the only small count in its row. Hidden to protect it:
          Alder / Meets = 40
          Birch / Meets = 20
          Birch / Below = 12
        Warning: Alder / Meets is hidden here, but shown in Region.
        Warning: Birch / Below is hidden here, but shown in Region.
        Warning: Birch / Meets is hidden here, but shown in Region.

      Region
        Compared with the old writer: 3 more stars, and no other change.
        Small counts:
          Alder / Below = 3
        Alder / Below is the only small count in its row. Hidden to protect it:
          Alder / Exceeds = 41
          Cedar / Exceeds = 7
          Cedar / Below = 6
        Warning: Alder / Exceeds is hidden here, but shown in North.

      """
    expect result == warned
  })
}

test "a warning names the first table that shows the cell, in any category order" with scenarios {
  input = """
    table,school,category,count
    East,Elm,Below,2
    East,Elm,Meets,1
    East,Birch,Below,12
    East,Birch,Meets,55
    Coast,Birch,Meets,55
    Coast,Birch,Below,12
    Coast,Fir,Meets,30
    Coast,Fir,Below,9
    Large schools,Birch,Below,12
    Large schools,Birch,Meets,55
    Large schools,Oak,Below,20
    Large schools,Oak,Meets,70
    """
  with_files(input, () => {
    expect run_command(command) == warned
    expect read_file("why.txt") == """
      PRIVATE. This gives the hidden counts, so don't publish it.
      SHA-256 of the tables: 562d246d90d8308ab2f7d9f35058bc689088983bb01173dc730f16ba6dc770ab

      East
        Compared with the old writer: 3 more stars, and no other change.
        Small counts:
          Elm / Below = 2
          Elm / Meets = 1
          Elm / Total = 3
        Elm / Below is the only small count in its column. Hidden to protect it:
          Birch / Meets = 55
          Birch / Below = 12
        Elm / Total is the only small count in its column. Hidden to protect it:
          Birch / Total = 67
        Warning: a total is hidden. Check that no other table gives it away.
        Warning: Birch / Below is hidden here, but shown in Coast.
        Warning: Birch / Meets is hidden here, but shown in Coast.
        Warning: Birch / Total is hidden here, but shown in Coast.

      Coast
        Compared with the old writer: the same bytes.
        Nothing is hidden.

      Large schools
        Compared with the old writer: the same bytes.
        Nothing is hidden.

      """
  })
}

test "a school with other counts isn't the same school" with scenarios {
  input = """
    table,school,category,count
    Reading,Alder,Below,3
    Reading,Alder,Meets,40
    Reading,Alder,Exceeds,41
    Reading,Birch,Below,12
    Reading,Birch,Meets,20
    Reading,Birch,Exceeds,30
    Math,Alder,Below,3
    Math,Alder,Meets,41
    Math,Alder,Exceeds,40
    Math,Birch,Below,12
    Math,Birch,Meets,21
    Math,Birch,Exceeds,29
    Math,Cedar,Below,6
    Math,Cedar,Meets,25
    Math,Cedar,Exceeds,7
    """
  with_files(input, () => {
    expect run_command(command) == CommandResult {}
    expect read_file("why.txt") == """
      PRIVATE. This gives the hidden counts, so don't publish it.
      SHA-256 of the tables: d9c4f1138ba0a5740dc8baf045d4a6d034ab57a13dcd6ae0e769820cbc79dda9

      Reading
        Compared with the old writer: 3 more stars, and no other change.
        Small counts:
          Alder / Below = 3
        Alder / Below is the only small count in its row. Hidden to protect it:
          Alder / Meets = 40
          Birch / Meets = 20
          Birch / Below = 12

      Math
        Compared with the old writer: 3 more stars, and no other change.
        Small counts:
          Alder / Below = 3
        Alder / Below is the only small count in its row. Hidden to protect it:
          Alder / Exceeds = 40
          Cedar / Exceeds = 7
          Cedar / Below = 6

      """
  })
}

test "a category that's the sum of the others is warned of" with scenarios {
  input = """
    table,school,category,count
    Reading,Alder,Girls,3
    Reading,Alder,Boys,40
    Reading,Alder,All students,43
    Reading,Birch,Girls,12
    Reading,Birch,Boys,55
    Reading,Birch,All students,67
    """
  with_files(input, () => {
    expect run_command(command) == warned
    expect read_file("why.txt") == """
      PRIVATE. This gives the hidden counts, so don't publish it.
      SHA-256 of the tables: 7247ef0c2dd3a4a8f11b66e7d2839f8a49fc2a804abfb4e760b0cc8485bbbe73

      Reading
        Compared with the old writer: 3 more stars, and no other change.
        Small counts:
          Alder / Girls = 3
        Alder / Girls is the only small count in its row. Hidden to protect it:
          Alder / Boys = 40
          Birch / Boys = 55
          Birch / Girls = 12
        Warning: All students is the sum of the other categories, so students may be counted twice.

      """
  })
}

test "sums are warned of even if nothing is hidden, and the category's comes first" with scenarios {
  input = """
    table,school,category,count
    Reading,District,All,115
    Reading,District,Girls,20
    Reading,District,Boys,95
    Reading,Alder,All,48
    Reading,Alder,Girls,8
    Reading,Alder,Boys,40
    Reading,Birch,All,67
    Reading,Birch,Girls,12
    Reading,Birch,Boys,55
    """
  with_files(input, () => {
    expect run_command(command) == warned
    expect read_file("why.txt") == """
      PRIVATE. This gives the hidden counts, so don't publish it.
      SHA-256 of the tables: 57220d327a49aa878d1cfd3a10d3777ab85119b68ba2baaf72b50c29d5cb6e76

      Reading
        Compared with the old writer: the same bytes.
        Nothing is hidden.
        Warning: All is the sum of the other categories, so students may be counted twice.
        Warning: District is the sum of the other schools, so students may be counted twice.

      """
  })
}

test "one school, an even split and a near miss aren't taken for sums" with scenarios {
  input = """
    table,school,category,count
    One school,Alder,Below,10
    One school,Alder,Meets,20
    One school,Alder,Exceeds,30
    Even split,Birch,Below,0
    Even split,Birch,Meets,12
    Even split,Birch,Exceeds,12
    Even split,Cedar,Below,0
    Even split,Cedar,Meets,7
    Even split,Cedar,Exceeds,7
    Near miss,Elm,Below,10
    Near miss,Elm,Meets,20
    Near miss,Elm,Exceeds,30
    Near miss,Fir,Below,5
    Near miss,Fir,Meets,6
    Near miss,Fir,Exceeds,12
    """
  with_files(input, () => {
    expect run_command(command) == CommandResult {}
    expect read_file("why.txt") == """
      PRIVATE. This gives the hidden counts, so don't publish it.
      SHA-256 of the tables: 5f174a35c7d6ef01af9e961c4594eeaa9df1f63ebb943e89191520dd244fa83b

      One school
        Compared with the old writer: the same bytes.
        Nothing is hidden.

      Even split
        Compared with the old writer: the same bytes.
        Nothing is hidden.

      Near miss
        Compared with the old writer: the same bytes.
        Nothing is hidden.

      """
  })
}

test "a run warns of just what a proofreader would, and says so once" (seed: u64) with scenarios {
  set_time_limit(120s)
  var rng = random.new(seed)
  known = draw_schools(edit rng)
  tables = List.filled_by(rng.between(1, 12), at => draw_table(edit rng, "T{at}", known))
  with_files(csv_of(tables), () => {
    result = run_command(command)
    owed = proofreader.warnings(tables, read_file("tables.txt") else "")
    why = read_file("why.txt") else ""
    for at, section in why.split_text("\n\n").list()[1..] {
      lines = section.lines().map(line => copy line)
      first = lines.find_where(line => line.contains("Warning"))
      expect lines[(first else lines.size)..] == owed[at]
    }

    expect result == result_for(why)
  })
}
