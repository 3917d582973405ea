// These tests run the real main on a simulated machine.
import csv
import file_details
import glue
import random
import server/scenarios { CommandResult, read_file, run_command, write_file }
import ./legacy { Legacy }

pub const counts_csv = """
  table,school,category,count
  Reading,Alder,Below,3
  Reading,Alder,Meets,40
  Reading,Birch,Below,12
  Reading,Birch,Meets,55
  Maths,Alder,Entered,43
  """

pub const published = """
  Reading
  School      Below      Meets      Total
  ------  ---------  ---------  ---------
  Alder           *          *         43
  Birch           *          *         67
  ------  ---------  ---------  ---------
  Total          15         95        110
  * Not shown, to protect small groups.

  Maths
  School    Entered      Total
  ------  ---------  ---------
  Alder          43         43
  ------  ---------  ---------
  Total          43         43
  * Not shown, to protect small groups.

  """

pub const explained = """
  PRIVATE. This gives the hidden counts, so don't publish it.
  SHA-256 of the tables: 9a143a0f933ea8b57e1c361276a441509fd5b04cd319cb928bd793a79a6928f8

  Reading
    Compared with the old writer: 3 more stars, and no other change.
    Small counts:
      Alder / Below = 3
    Alder / Below is the only small count in its row. Hidden to protect it:
      Alder / Meets = 40
      Birch / Meets = 55
      Birch / Below = 12

  Maths
    Compared with the old writer: the same bytes.
    Nothing is hidden.

  """

pub const percents_csv = """
  table,school,category,percent
  Reading,Alder,Below,*
  Reading,Alder,Meets,*
  Reading,Birch,Below,*
  Reading,Birch,Meets,*
  Reading,Total,Below,13.6
  Reading,Total,Meets,86.4
  Maths,Alder,Entered,100.0
  Maths,Total,Entered,100.0

  """

pub const counts_by_sex = """
  table,school,category,count
  All,Alder,Below,12
  All,Alder,Meets,78
  All,Birch,Below,26
  All,Birch,Meets,105
  All,Cedar,Below,46
  All,Cedar,Meets,202
  Girls,Alder,Below,3
  Girls,Alder,Meets,40
  Girls,Birch,Below,12
  Girls,Birch,Meets,55
  Girls,Cedar,Below,21
  Girls,Cedar,Meets,104
  Boys,Alder,Below,9
  Boys,Alder,Meets,38
  Boys,Birch,Below,14
  Boys,Birch,Meets,50
  Boys,Cedar,Below,25
  Boys,Cedar,Meets,98
  """

pub const sums_by_sex = "table,by,part\nAll,sex,Girls\nAll,sex,Boys\n"

pub const command = "counts.csv --out tables.txt --explanation why.txt"
pub const with_sums = "{command} --sums sums.csv"
pub const with_percents = "{command} --percents percents.csv"

// Plays the scene on a machine that has these two files. Only `with_sums` names the second.
pub fn with_files(counted: Str = counts_csv, summed: Str = sums_by_sex, scene: fn()) {
  scenarios.run(
    main,
    autostart: false,
    files: [("counts.csv", counted), ("sums.csv", summed)],
    scene,
  )
}

pub fn refused(exit_code: Int, message: Str) -> CommandResult {
  CommandResult { exit_code, stderr: "school-results: {message}\n" }
}

pub const warned = CommandResult {
  stderr: "school-results: read the warnings in the explanation before you publish\n",
}

// How a run has to end if it saved this explanation.
pub fn result_for(why: Str) -> CommandResult {
  if why.contains("\n  Warning: ") { warned } else { CommandResult {} }
}

test "the tables and the explanation are saved" with scenarios {
  with_files(() => {
    expect run_command(command) == CommandResult {}
    expect read_file("tables.txt") == published
    expect read_file("why.txt") == explained
  })
}

test "bad input is refused, and nothing is saved" with scenarios {
  with_files("{counts_csv}\nMaths,Birch,Entered,many", () => {
    expect run_command(command)
      == refused(2, "counts.csv: line 7: the count isn't a whole number from 0 to 999,999,999")
    scenarios.remove_file("counts.csv")
    expect run_command(command) == refused(2, `"counts.csv": no such file or folder`)
    expect read_file("tables.txt") is none and read_file("why.txt") is none
  })
}

test "an output that can't be saved is reported" with scenarios {
  with_files(() => {
    expect run_command("counts.csv --out no/tables.txt --explanation why.txt")
      == refused(3, `"no/tables.txt": no such file or folder`)
    expect run_command("counts.csv --out tables.txt --explanation no/why.txt")
      == refused(3, `"no/why.txt": no such file or folder`)
    expect read_file("tables.txt") is none
  })
}

test "nothing is saved if the old writer disagrees" with scenarios {
  Legacy.write.answer_next(published.replace("67", "68"))
  with_files(() => {
    expect run_command(command) == refused(1, "Reading: the old writer has other names or numbers")
    expect read_file("tables.txt") is none and read_file("why.txt") is none
  })
}

test "a failure of the CSV reader or the old writer quotes no count" with scenarios {
  Legacy.write.answer_next(glue.LibraryError { message: "ValueError: can't write 3" })
  with_files("{counts_csv}\nMaths,Birch,Entered,3\"", () => {
    expect run_command(command) == refused(
      2,
      "counts.csv: an unquoted cell contains a quote, on line 7"
        + " (put the whole cell in quotes, and double any quote inside it)",
    )

    write_file("counts.csv", counts_csv)
    expect run_command(command) == refused(1, "the old writer failed")
  })
}

test "no file can have two roles" with scenarios {
  (out, private) = each(("./counts.csv", "b"), ("a", "./counts.csv"), ("a", "a"), ("a", "./a"))
  with_files(() => {
    expect run_command("counts.csv --out {out} --explanation {private}")
      == refused(2, "COUNTS, --out and --explanation have to be three different files")
    expect read_file("counts.csv") == counts_csv
    expect read_file("a") is none and read_file("b") is none
  })
}

test "whatever fails, each file is whole, and new tables have their explanation" with scenarios {
  with_files(() => {
    write_file("tables.txt", "old tables")
    write_file("why.txt", "old explanation")
    result = simulate(() => run_command(command))
    (tables, why) = (read_file("tables.txt"), read_file("why.txt"))
    expect (tables == published and why == explained)
      or (result.exit_code != 0
        and tables == "old tables"
        and (why == "old explanation" or why == explained))
  })
}

test "two runs at once leave whole files" with scenarios {
  with_files(() => scenarios.check_concurrent(command, command))
}

fn make_link(link: Str, target: Str) {
  scenarios.main_host().edit_disk(disk => {
    with Fs, Disk, FileInfo, FileControl = edit disk {
      file_details.make_symlink(system.any_path(target), "./{link}")
    }
  })
}

test "whatever fails, a link never brings the explanation to the public name" with scenarios {
  (link, target) = each(("why.txt", "tables.txt"), ("tables.txt", "why.txt"))
  with_files(() => {
    make_link(link, target)
    result = simulate(() => run_command(command))
    expect result.exit_code != 0
    expect (read_file("tables.txt") else "") == ""
  })
}

test "a long note doesn't stop the run" with scenarios {
  input = """
    table,school,category,count,note
    Reading,Alder,Below,3,{"x".repeat(131_073)}
    Reading,Alder,Meets,40,
    Reading,Birch,Below,12,
    Reading,Birch,Meets,55,
    """
  with_files(input, () => {
    expect run_command(command) == CommandResult {}
    expect read_file("tables.txt") == published.cut_text("\nMaths").0
  })
}

test "a count after 5,000 zeros is read" with scenarios {
  input = """
    table,school,category,count
    Growth,Alder,-1 level,{"0".repeat(5000)}12
    Growth,Alder,+1 level,40
    Growth,Birch,-1 level,7
    Growth,Birch,+1 level,55
    """
  with_files(input, () => {
    expect run_command(command) == CommandResult {}
    expect read_file("tables.txt") == """
      Growth
      School   -1 level   +1 level      Total
      ------  ---------  ---------  ---------
      Alder          12         40         52
      Birch           7         55         62
      ------  ---------  ---------  ---------
      Total          19         95        114
      * Not shown, to protect small groups.

      """
  })
}

test "zeros before the counts change nothing, however many" (seed: u64) with scenarios {
  set_time_limit(120s)
  var rng = random.new(seed)
  lines = counts_csv.lines()
  padded = lines[1..].map(line => {
    (names, count) = line.cut_last(',')
    "{names},{"0".repeat(rng.below(1 << rng.below(19)))}{count else panic("a line has commas")}"
  })

  with_files("{lines[0]}\n{padded.join("\n")}", () => {
    expect run_command(command) == CommandResult {}
    expect read_file("tables.txt") == published and read_file("why.txt") == explained
  })
}

// What one CSV reader might treat differently from another.
const note_pieces: List<Text> = [
  "x",
  "7",
  " ",
  ",",
  "\"",
  "\n",
  "\r",
  "\r\n",
  "\u{0}",
  "学",
  "\u{2028}",
]

fn draw_note(edit rng: random.Rng) -> Text {
  pieces = List.filled_by(rng.below(4), _ => copy note_pieces[rng.below(note_pieces.size)])
  pieces.join("").repeat(1 << rng.below(19))
}

test "another column changes nothing, whatever is in it or its heading" (seed: u64) with scenarios {
  set_time_limit(120s)
  var rng = random.new(seed), out = csv.Writer.for_programs(',')
  position = rng.between(0, 4)
  for line in counts_csv.lines() {
    var cells = line.split(',').map(cell => copy cell)
    cells.insert(position, draw_note(edit rng))
    out.write_row(cells)
  }

  input = out.take_text()
  with_files(input, () => {
    expect run_command(command) == CommandResult {}
    expect read_file("tables.txt") == published and read_file("why.txt") == explained
  })
}

test "sums that are wrong or missing are refused, and nothing is saved" with scenarios {
  with_files(counts_by_sex.replace("Meets,50", "Meets,51"), sums_by_sex, () => {
    expect run_command(with_sums)
      == refused(2, "sums.csv: All by sex doesn't add up at Birch / Meets")
    scenarios.remove_file("sums.csv")
    expect run_command(with_sums) == refused(2, `"sums.csv": no such file or folder`)
    expect read_file("tables.txt") is none and read_file("why.txt") is none
  })
}

test "neither output can be saved over the sums" with scenarios {
  (out, private) = each(("sums.csv", "a"), ("a", "./sums.csv"))
  with_files(counts_by_sex, sums_by_sex, () => {
    expect run_command("counts.csv --sums sums.csv --out {out} --explanation {private}")
      == refused(2, "SUMS, --out and --explanation have to be three different files")
    expect read_file("sums.csv") == sums_by_sex and read_file("a") is none
  })
}

fn refused_as_shared() -> CommandResult {
  refused(2, "--percents and each other input or output have to be different files")
}

test "the percents are saved, and the other files stay the same" with scenarios {
  with_files(() => {
    expect run_command(with_percents) == CommandResult {}
    expect read_file("percents.csv") == percents_csv
    expect read_file("tables.txt") == published and read_file("why.txt") == explained
  })
}

test "no percents are saved after a refusal or a failed comparison" with scenarios {
  Legacy.write.answer_next(published.replace("67", "68"))
  with_files(() => {
    expect run_command(with_percents).exit_code == 1
    expect run_command("{with_percents} --sums missing.csv").exit_code == 2
    write_file("counts.csv", "{counts_csv}\nMaths,Birch,Entered,many")
    expect run_command(with_percents).exit_code == 2
    expect read_file("percents.csv") is none
  })
}

test "percents that can't be saved are reported, and no tables are saved" with scenarios {
  (path, reason) = each(
    ("missing/percents.csv", "no such file or folder"),
    ("counts.csv/percents.csv", "it isn't a folder"),
  )
  with_files(() => {
    expect run_command("{command} --percents {path}") == refused(3, "\"{path}\": {reason}")
    expect read_file("tables.txt") is none
  })
}

test "the percents can't be saved over any other file" with scenarios {
  path = each("", "./") + each("counts.csv", "sums.csv", "tables.txt", "why.txt")
  with_files(counts_by_sex, sums_by_sex, () => {
    expect run_command("{with_sums} --percents {path}") == refused_as_shared()
    expect read_file("counts.csv") == counts_by_sex and read_file("sums.csv") == sums_by_sex
    expect read_file("tables.txt") is none and read_file("why.txt") is none
  })
}

test "the percents can't be linked to another output that isn't there yet" with scenarios {
  other = each("tables.txt", "why.txt")
  (link, target) = each(("percents.csv", other), (other, "percents.csv"))
  with_files(() => {
    make_link(link, target)
    expect run_command(with_percents) == refused_as_shared()
    expect read_file(target) == ""
  })
}

test "whatever fails, a link never joins the percents to another output" with scenarios {
  other = each("tables.txt", "why.txt")
  (link, target) = each(("percents.csv", other), (other, "percents.csv"))
  with_files(() => {
    make_link(link, target)
    expect simulate(() => run_command(with_percents)).exit_code != 0
    expect (read_file(target) else "") == ""
  })
}

test "whatever fails, the percents are whole, and new tables have them" with scenarios {
  with_files(() => {
    for name in ["tables.txt", "why.txt", "percents.csv"] { write_file(name, "old") }
    result = simulate(() => run_command(with_percents))
    saved = (read_file("why.txt"), read_file("percents.csv"), read_file("tables.txt"))
    expect saved == (explained, percents_csv, published)
      or (result.exit_code != 0
        and (saved == ("old", "old", "old")
          or saved == (explained, "old", "old")
          or saved == (explained, percents_csv, "old")))
  })
}

test "two runs at once leave whole percents" with scenarios {
  with_files(() => scenarios.check_concurrent(with_percents, with_percents))
}

test "an option that's given twice is refused, and no file changes" with scenarios {
  (option, first) = each(
    ("--sums", "sums.csv"),
    ("--out", "tables.txt"),
    ("--explanation", "why.txt"),
    ("--percents", "percents.csv"),
  )
  again = option + each(" ", "=") + each(first, "other.csv")
  once = "{with_sums} --percents percents.csv"
  line = each("{once} {again}", "{again} {once}")
  with_files(counts_by_sex, sums_by_sex, () => {
    write_file("other.csv", sums_by_sex)
    result = run_command(line)
    expect result.exit_code == 2 and result.stdout == ""
    expect result.stderr.starts_with("school-results: {option} was given twice")
    expect ["tables.txt", "why.txt", "percents.csv"].all(name => read_file(name) is none)
    expect read_file("sums.csv") == sums_by_sex and read_file("other.csv") == sums_by_sex
  })
}

test "a second file of counts is refused" with scenarios {
  with_files(() => {
    expect run_command("{command} counts.csv").exit_code == 2
    expect read_file("tables.txt") is none and read_file("why.txt") is none
  })
}
