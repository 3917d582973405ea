// These tests run the real main on a simulated machine.
import csv
import file_details
import random
import server/scenarios { CommandResult, read_file, run_command, write_file }
import ./counts { Count, Names, Table }
import ./helpers { Group }
import ./legacy { Legacy }
import ./proofreader

const counts_csv = """
  table,school,category,count
  Reading,Alder,Below,3
  Reading,Alder,Meets,40
  Reading,Birch,Below,12
  Reading,Birch,Meets,55
  Maths,Alder,Entered,43
  """

const published = """
  Reading
  School      Below      Meets      Total
  ------  ---------  ---------  ---------
  Alder           *          *         43
  Birch           *          *         67
  ------  ---------  ---------  ---------
  Total          15         95        110
  * Not shown, to protect small groups.

  Maths
  School    Entered      Total
  ------  ---------  ---------
  Alder          43         43
  ------  ---------  ---------
  Total          43         43
  * Not shown, to protect small groups.

  """

const explained = """
  PRIVATE. This gives the hidden counts, so don't publish it.
  SHA-256 of the tables: 9a143a0f933ea8b57e1c361276a441509fd5b04cd319cb928bd793a79a6928f8

  Reading
    Compared with the old writer: 3 more stars, and no other change.
    Small counts:
      Alder / Below = 3
    Alder / Below is the only small count in its row. Hidden to protect it:
      Alder / Meets = 40
      Birch / Meets = 55
      Birch / Below = 12

  Maths
    Compared with the old writer: the same bytes.
    Nothing is hidden.

  """

const command = "counts.csv --out tables.txt --explanation why.txt"

fn with_tool(scene: fn()) {
  scenarios.run(main, autostart: false, files: [("counts.csv", counts_csv)], scene)
}

fn refused(exit_code: Int, message: Str) -> CommandResult {
  CommandResult { exit_code, stderr: "school-results: {message}\n" }
}

test "the tables and the explanation are saved" with scenarios {
  with_tool(() => {
    expect run_command(command) == CommandResult {}
    expect read_file("tables.txt") == published
    expect read_file("why.txt") == explained
  })
}

test "bad input is refused, and nothing is saved" with scenarios {
  with_tool(() => {
    write_file("counts.csv", "{counts_csv}\nMaths,Birch,Entered,many")
    expect run_command(command)
      == refused(2, "counts.csv: line 7: the count isn't a whole number from 0 to 999,999,999")
    scenarios.remove_file("counts.csv")
    expect run_command(command) == refused(2, `"counts.csv": no such file or folder`)
    expect read_file("tables.txt") is none and read_file("why.txt") is none
  })
}

test "an output that can't be saved is reported" with scenarios {
  with_tool(() => {
    expect run_command("counts.csv --out no/tables.txt --explanation why.txt")
      == refused(3, `"no/tables.txt": no such file or folder`)
    expect run_command("counts.csv --out tables.txt --explanation no/why.txt")
      == refused(3, `"no/why.txt": no such file or folder`)
    expect read_file("tables.txt") is none
  })
}

test "nothing is saved if the old writer disagrees" with scenarios {
  Legacy.write.answer_next(published.replace("67", "68"))
  with_tool(() => {
    expect run_command(command) == refused(1, "Reading: the old writer has other names or numbers")
    expect read_file("tables.txt") is none and read_file("why.txt") is none
  })
}

test "a failure of the CSV reader or the old writer quotes no count" with scenarios {
  with_tool(() => {
    write_file("counts.csv", "{counts_csv}\nMaths,Birch,Entered,3\"")
    expect run_command(command) == refused(
      2,
      "counts.csv: an unquoted cell contains a quote, on line 7"
        + " (put the whole cell in quotes, and double any quote inside it)",
    )

    // Python refuses a number of this many digits, and its message says how many there are.
    write_file("counts.csv", "{counts_csv}\nMaths,Birch,Entered,{"0".repeat(5000)}3")
    expect run_command(command) == refused(1, "the old writer failed")
  })
}

test "no file can have two roles" with scenarios {
  (out, private) = each(("./counts.csv", "b"), ("a", "./counts.csv"), ("a", "a"), ("a", "./a"))
  with_tool(() => {
    expect run_command("counts.csv --out {out} --explanation {private}")
      == refused(2, "COUNTS, --out and --explanation have to be three different files")
    expect read_file("counts.csv") == counts_csv
    expect read_file("a") is none and read_file("b") is none
  })
}

test "whatever fails, each file is whole, and new tables have their explanation" with scenarios {
  with_tool(() => {
    write_file("tables.txt", "old tables")
    write_file("why.txt", "old explanation")
    result = simulate(() => run_command(command))
    (tables, why) = (read_file("tables.txt"), read_file("why.txt"))
    expect (tables == published and why == explained)
      or (result.exit_code != 0
        and tables == "old tables"
        and (why == "old explanation" or why == explained))
  })
}

test "two runs at once leave whole files" with scenarios {
  with_tool(() => scenarios.check_concurrent(command, command))
}

test "whatever fails, a link never brings the explanation to the public name" with scenarios {
  (link, target) = each(("why.txt", "tables.txt"), ("tables.txt", "why.txt"))
  with_tool(() => {
    scenarios.main_host().edit_disk(disk => {
      with Fs, Disk, FileInfo, FileControl = edit disk {
        file_details.make_symlink(system.any_path(target), "./{link}")
      }
    })

    result = simulate(() => run_command(command))
    expect result.exit_code != 0
    expect (read_file("tables.txt") else "") == ""
  })
}

const warned = CommandResult {
  stderr: "school-results: read the warnings in the explanation before you publish\n",
}

const district_and_region = """
  table,school,category,count
  North,Alder,Below,3
  North,Alder,Meets,40
  North,Alder,Exceeds,41
  North,Birch,Below,12
  North,Birch,Meets,20
  North,Birch,Exceeds,30
  Region,Alder,Below,3
  Region,Alder,Meets,40
  Region,Alder,Exceeds,41
  Region,Birch,Below,12
  Region,Birch,Meets,20
  Region,Birch,Exceeds,30
  Region,Cedar,Below,6
  Region,Cedar,Meets,25
  Region,Cedar,Exceeds,7
  """

test "a cell that another table shows for the same school is warned of" with scenarios {
  with_tool(() => {
    write_file("counts.csv", district_and_region)
    result = run_command(command)
    expect read_file("tables.txt") == """
      North
      School      Below      Meets    Exceeds      Total
      ------  ---------  ---------  ---------  ---------
      Alder           *          *         41         84
      Birch           *          *         30         62
      ------  ---------  ---------  ---------  ---------
      Total          15         60         71        146
      * Not shown, to protect small groups.

      Region
      School      Below      Meets    Exceeds      Total
      ------  ---------  ---------  ---------  ---------
      Alder           *         40          *         84
      Birch          12         20         30         62
      Cedar           *         25          *         38
      ------  ---------  ---------  ---------  ---------
      Total          21         85         78        184
      * Not shown, to protect small groups.

      """
    expect read_file("why.txt") == """
      PRIVATE. This gives the hidden counts, so don't publish it.
      SHA-256 of the tables: d0b4c19df86525f036475ae6de475ba8502f57383f50b764329c769040577d17

      North
        Compared with the old writer: 3 more stars, and no other change.
        Small counts:
          Alder / Below = 3
        Alder / Below is the only small count in its row. Hidden to protect it:
          Alder / Meets = 40
          Birch / Meets = 20
          Birch / Below = 12
        Warning: Alder / Meets is hidden here, but shown in Region.
        Warning: Birch / Below is hidden here, but shown in Region.
        Warning: Birch / Meets is hidden here, but shown in Region.

      Region
        Compared with the old writer: 3 more stars, and no other change.
        Small counts:
          Alder / Below = 3
        Alder / Below is the only small count in its row. Hidden to protect it:
          Alder / Exceeds = 41
          Cedar / Exceeds = 7
          Cedar / Below = 6
        Warning: Alder / Exceeds is hidden here, but shown in North.

      """
    expect result == warned
  })
}

test "a warning names the first table that shows the cell, in any category order" with scenarios {
  input = """
    table,school,category,count
    East,Elm,Below,2
    East,Elm,Meets,1
    East,Birch,Below,12
    East,Birch,Meets,55
    Coast,Birch,Meets,55
    Coast,Birch,Below,12
    Coast,Fir,Meets,30
    Coast,Fir,Below,9
    Large schools,Birch,Below,12
    Large schools,Birch,Meets,55
    Large schools,Oak,Below,20
    Large schools,Oak,Meets,70
    """
  with_tool(() => {
    write_file("counts.csv", input)
    expect run_command(command) == warned
    expect read_file("why.txt") == """
      PRIVATE. This gives the hidden counts, so don't publish it.
      SHA-256 of the tables: 562d246d90d8308ab2f7d9f35058bc689088983bb01173dc730f16ba6dc770ab

      East
        Compared with the old writer: 3 more stars, and no other change.
        Small counts:
          Elm / Below = 2
          Elm / Meets = 1
          Elm / Total = 3
        Elm / Below is the only small count in its column. Hidden to protect it:
          Birch / Meets = 55
          Birch / Below = 12
        Elm / Total is the only small count in its column. Hidden to protect it:
          Birch / Total = 67
        Warning: a total is hidden. Check that no other table gives it away.
        Warning: Birch / Below is hidden here, but shown in Coast.
        Warning: Birch / Meets is hidden here, but shown in Coast.
        Warning: Birch / Total is hidden here, but shown in Coast.

      Coast
        Compared with the old writer: the same bytes.
        Nothing is hidden.

      Large schools
        Compared with the old writer: the same bytes.
        Nothing is hidden.

      """
  })
}

test "a school with other counts isn't the same school" with scenarios {
  input = """
    table,school,category,count
    Reading,Alder,Below,3
    Reading,Alder,Meets,40
    Reading,Alder,Exceeds,41
    Reading,Birch,Below,12
    Reading,Birch,Meets,20
    Reading,Birch,Exceeds,30
    Math,Alder,Below,3
    Math,Alder,Meets,41
    Math,Alder,Exceeds,40
    Math,Birch,Below,12
    Math,Birch,Meets,21
    Math,Birch,Exceeds,29
    Math,Cedar,Below,6
    Math,Cedar,Meets,25
    Math,Cedar,Exceeds,7
    """
  with_tool(() => {
    write_file("counts.csv", input)
    expect run_command(command) == CommandResult {}
    expect read_file("why.txt") == """
      PRIVATE. This gives the hidden counts, so don't publish it.
      SHA-256 of the tables: d9c4f1138ba0a5740dc8baf045d4a6d034ab57a13dcd6ae0e769820cbc79dda9

      Reading
        Compared with the old writer: 3 more stars, and no other change.
        Small counts:
          Alder / Below = 3
        Alder / Below is the only small count in its row. Hidden to protect it:
          Alder / Meets = 40
          Birch / Meets = 20
          Birch / Below = 12

      Math
        Compared with the old writer: 3 more stars, and no other change.
        Small counts:
          Alder / Below = 3
        Alder / Below is the only small count in its row. Hidden to protect it:
          Alder / Exceeds = 40
          Cedar / Exceeds = 7
          Cedar / Below = 6

      """
  })
}

test "a run that fails doesn't ask for its warnings to be read" with scenarios {
  with_tool(() => {
    write_file("counts.csv", district_and_region)
    expect run_command("counts.csv --out no/tables.txt --explanation why.txt")
      == refused(3, `"no/tables.txt": no such file or folder`)
  })
}

fn draw_count(edit rng: random.Rng) -> Count { Group.all[rng.below(Group.all.size)].count }

// Four schools' counts in three categories. The first category and the first school may be sums.
fn draw_schools(edit rng: random.Rng) -> List<List<Count>> {
  var rows = List.filled_by(4, _ => List.filled_by(3, _ => draw_count(edit rng)))
  if rng.below(2) == 0 {
    for edit row in rows { row[0] = row[1] + row[2] }
  }

  if rng.below(2) == 0 {
    last = rng.between(1, 3)
    rows[0] = List.filled_by(3, c => Count(rows[1..last + 1].sum(row => row[c])))
  }

  rows
}

// Takes some of the `known` schools, in any order. Now and then it changes a name or a count, drops
// a category or puts the counts under the wrong ones, to make a row that's only nearly the same.
fn draw_table(edit rng: random.Rng, title: Text, known: [List<Count>]) -> Table {
  var rows: List<Int> = [0, 1, 2, 3], columns: List<Int> = [0, 1, 2]
  rng.shuffle(edit rows)
  rng.shuffle(edit columns)
  rows.truncate(rng.between(1, 4))
  if rng.below(8) == 0 { columns.truncate(rng.between(1, 2)) }

  var schools = rows.map(r => "S{r}"), categories = columns.map(c => "c{c}")
  var cells = rows.map(r => columns.map(c => known[r][c]))
  match rng.below(10) {
    0 => schools[0] = "Other"
    1 => categories[0] = "other"
    2 => cells[0][0] += 1
    3 => cells[0].reverse()
    else => {}
  }

  Table.of(Names { title, schools, categories }, cells) else panic("a test's totals fit")
}

fn csv_of(tables: [Table]) -> Text {
  var text = "table,school,category,count\n"
  for drawn in tables {
    for r, school in drawn.names.schools {
      for c, category in drawn.names.categories {
        text.add("{drawn.names.title},{school},{category},{drawn.figures[r][c]}\n")
      }
    }
  }

  text
}

test "a run warns of just what a proofreader would, and says so once" (seed: u64) with scenarios {
  set_time_limit(120s)
  var rng = random.new(seed)
  known = draw_schools(edit rng)
  tables = List.filled_by(rng.between(1, 12), at => draw_table(edit rng, "T{at}", known))
  with_tool(() => {
    write_file("counts.csv", csv_of(tables))
    result = run_command(command)
    owed = proofreader.warnings(tables, read_file("tables.txt") else "")
    why = read_file("why.txt") else ""
    for at, section in why.split_text("\n\n").list()[1..] {
      lines = section.lines().map(line => copy line)
      first = lines.find_where(line => line.contains("Warning") and not line.contains("a total"))
      expect lines[(first else lines.size)..] == owed[at]
    }

    expect result == if owed.all(lines => lines.is_empty()) { CommandResult {} } else { warned }
  })
}

test "a category that's the sum of the others is warned of" with scenarios {
  input = """
    table,school,category,count
    Reading,Alder,Girls,3
    Reading,Alder,Boys,40
    Reading,Alder,All students,43
    Reading,Birch,Girls,12
    Reading,Birch,Boys,55
    Reading,Birch,All students,67
    """
  with_tool(() => {
    write_file("counts.csv", input)
    expect run_command(command) == warned
    expect read_file("why.txt") == """
      PRIVATE. This gives the hidden counts, so don't publish it.
      SHA-256 of the tables: 7247ef0c2dd3a4a8f11b66e7d2839f8a49fc2a804abfb4e760b0cc8485bbbe73

      Reading
        Compared with the old writer: 3 more stars, and no other change.
        Small counts:
          Alder / Girls = 3
        Alder / Girls is the only small count in its row. Hidden to protect it:
          Alder / Boys = 40
          Birch / Boys = 55
          Birch / Girls = 12
        Warning: All students is the sum of the other categories, so students may be counted twice.

      """
  })
}

test "sums are warned of even if nothing is hidden, and the category's comes first" with scenarios {
  input = """
    table,school,category,count
    Reading,District,All,115
    Reading,District,Girls,20
    Reading,District,Boys,95
    Reading,Alder,All,48
    Reading,Alder,Girls,8
    Reading,Alder,Boys,40
    Reading,Birch,All,67
    Reading,Birch,Girls,12
    Reading,Birch,Boys,55
    """
  with_tool(() => {
    write_file("counts.csv", input)
    expect run_command(command) == warned
    expect read_file("why.txt") == """
      PRIVATE. This gives the hidden counts, so don't publish it.
      SHA-256 of the tables: 57220d327a49aa878d1cfd3a10d3777ab85119b68ba2baaf72b50c29d5cb6e76

      Reading
        Compared with the old writer: the same bytes.
        Nothing is hidden.
        Warning: All is the sum of the other categories, so students may be counted twice.
        Warning: District is the sum of the other schools, so students may be counted twice.

      """
  })
}

test "one school, an even split and a near miss aren't taken for sums" with scenarios {
  input = """
    table,school,category,count
    One school,Alder,Below,10
    One school,Alder,Meets,20
    One school,Alder,Exceeds,30
    Even split,Birch,Below,0
    Even split,Birch,Meets,12
    Even split,Birch,Exceeds,12
    Even split,Cedar,Below,0
    Even split,Cedar,Meets,7
    Even split,Cedar,Exceeds,7
    Near miss,Elm,Below,10
    Near miss,Elm,Meets,20
    Near miss,Elm,Exceeds,30
    Near miss,Fir,Below,5
    Near miss,Fir,Meets,6
    Near miss,Fir,Exceeds,12
    """
  with_tool(() => {
    write_file("counts.csv", input)
    expect run_command(command) == CommandResult {}
    expect read_file("why.txt") == """
      PRIVATE. This gives the hidden counts, so don't publish it.
      SHA-256 of the tables: 5f174a35c7d6ef01af9e961c4594eeaa9df1f63ebb943e89191520dd244fa83b

      One school
        Compared with the old writer: the same bytes.
        Nothing is hidden.

      Even split
        Compared with the old writer: the same bytes.
        Nothing is hidden.

      Near miss
        Compared with the old writer: the same bytes.
        Nothing is hidden.

      """
  })
}

test "a long note doesn't stop the run" with scenarios {
  input = """
    table,school,category,count,note
    Reading,Alder,Below,3,{"x".repeat(131_073)}
    Reading,Alder,Meets,40,
    Reading,Birch,Below,12,
    Reading,Birch,Meets,55,
    """
  with_tool(() => {
    write_file("counts.csv", input)
    expect run_command(command) == CommandResult {}
    expect read_file("tables.txt") == published.cut_text("\nMaths").0
  })
}

// What one CSV reader might treat differently from another.
const note_pieces: List<Text> = [
  "x",
  "7",
  " ",
  ",",
  "\"",
  "\n",
  "\r",
  "\r\n",
  "\u{0}",
  "学",
  "\u{2028}",
]

fn draw_note(edit rng: random.Rng) -> Text {
  pieces = List.filled_by(rng.below(4), _ => copy note_pieces[rng.below(note_pieces.size)])
  pieces.join("").repeat(1 << rng.below(19))
}

test "another column changes nothing, whatever is in it or its heading" (seed: u64) with scenarios {
  set_time_limit(120s)
  var rng = random.new(seed), out = csv.Writer.for_programs(',')
  position = rng.between(0, 4)
  for line in counts_csv.lines() {
    var cells = line.split(',').map(cell => copy cell)
    cells.insert(position, draw_note(edit rng))
    out.write_row(cells)
  }

  input = out.take_text()
  with_tool(() => {
    write_file("counts.csv", input)
    expect run_command(command) == CommandResult {}
    expect read_file("tables.txt") == published and read_file("why.txt") == explained
  })
}
