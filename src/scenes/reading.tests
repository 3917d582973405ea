// The input and the options that a run refuses, and the odd input that it accepts.
import csv
import glue
import random
import server/scenarios { CommandResult, read_file, run_command, write_file }
import ../legacy { Legacy }
import ../main {
  command, counts_by_sex, counts_csv, explained, published, refused, sums_by_sex, with_files,
  with_sums,
}

test "bad input is refused, and nothing is saved" with scenarios {
  with_files("{counts_csv}\nMaths,Birch,Entered,many", () => {
    expect run_command(command)
      == refused(2, "counts.csv: line 7: the count isn't a whole number from 0 to 999,999,999")
    scenarios.remove_file("counts.csv")
    expect run_command(command) == refused(2, `"counts.csv": no such file or folder`)
    expect read_file("tables.txt") is none and read_file("why.txt") is none
  })
}

test "sums that are wrong or missing are refused, and nothing is saved" with scenarios {
  with_files(counts_by_sex.replace("Meets,50", "Meets,51"), sums_by_sex, () => {
    expect run_command(with_sums)
      == refused(2, "sums.csv: All by sex doesn't add up at Birch / Meets")
    scenarios.remove_file("sums.csv")
    expect run_command(with_sums) == refused(2, `"sums.csv": no such file or folder`)
    expect read_file("tables.txt") is none and read_file("why.txt") is none
  })
}

test "an option that's given twice is refused, and no file changes" with scenarios {
  (option, first) = each(
    ("--sums", "sums.csv"),
    ("--out", "tables.txt"),
    ("--explanation", "why.txt"),
    ("--percents", "percents.csv"),
  )
  again = option + each(" ", "=") + each(first, "other.csv")
  once = "{with_sums} --percents percents.csv"
  line = each("{once} {again}", "{again} {once}")
  with_files(counts_by_sex, sums_by_sex, () => {
    write_file("other.csv", sums_by_sex)
    result = run_command(line)
    expect result.exit_code == 2 and result.stdout == ""
    expect result.stderr.starts_with("school-results: {option} was given twice")
    expect ["tables.txt", "why.txt", "percents.csv"].all(name => read_file(name) is none)
    expect read_file("sums.csv") == sums_by_sex and read_file("other.csv") == sums_by_sex
  })
}

test "a second file of counts is refused" with scenarios {
  with_files(() => {
    expect run_command("{command} counts.csv").exit_code == 2
    expect read_file("tables.txt") is none and read_file("why.txt") is none
  })
}

test "a failure of the CSV reader or the old writer quotes no count" with scenarios {
  Legacy.write.answer_next(glue.LibraryError { message: "ValueError: can't write 3" })
  with_files("{counts_csv}\nMaths,Birch,Entered,3\"", () => {
    expect run_command(command) == refused(
      2,
      "counts.csv: an unquoted cell contains a quote, on line 7"
        + " (put the whole cell in quotes, and double any quote inside it)",
    )

    write_file("counts.csv", counts_csv)
    expect run_command(command) == refused(1, "the old writer failed")
  })
}

test "a spreadsheet's export is read, with its columns in any order" with scenarios {
  lines = """
    count,category,year,school,table
    2,Below,2026,"Sainte-Thérèse",Reading
    3,Approaching,2026,"Sainte-Thérèse",Reading
    120,Meets or exceeds,2026,"Sainte-Thérèse",Reading
    4,Below,2026,"Oak, Upper",Reading
    2,Approaching,2026,"Oak, Upper",Reading
    0,Meets or exceeds,2026,"Oak, Upper",Reading

    """
  with_files("\u{FEFF}" + lines.replace("\n", "\r\n"), () => {
    expect run_command(command) == CommandResult {}
    expect read_file("tables.txt") == """
      Reading
      School              Below  Approaching  Meets or exceeds      Total
      --------------  ---------  -----------  ----------------  ---------
      Sainte-Thérèse          *            *               120        125
      Oak, Upper              *            *                 0          6
      --------------  ---------  -----------  ----------------  ---------
      Total                   6            5               120        131
      * Not shown, to protect small groups.

      """
  })
}

test "a long note doesn't stop the run" with scenarios {
  input = """
    table,school,category,count,note
    Reading,Alder,Below,3,{"x".repeat(131_073)}
    Reading,Alder,Meets,40,
    Reading,Birch,Below,12,
    Reading,Birch,Meets,55,
    """
  with_files(input, () => {
    expect run_command(command) == CommandResult {}
    expect read_file("tables.txt") == published.cut_text("\nMaths").0
  })
}

test "a count after 5,000 zeros is read" with scenarios {
  input = """
    table,school,category,count
    Growth,Alder,-1 level,{"0".repeat(5000)}12
    Growth,Alder,+1 level,40
    Growth,Birch,-1 level,7
    Growth,Birch,+1 level,55
    """
  with_files(input, () => {
    expect run_command(command) == CommandResult {}
    expect read_file("tables.txt") == """
      Growth
      School   -1 level   +1 level      Total
      ------  ---------  ---------  ---------
      Alder          12         40         52
      Birch           7         55         62
      ------  ---------  ---------  ---------
      Total          19         95        114
      * Not shown, to protect small groups.

      """
  })
}

test "zeros before the counts change nothing, however many" (seed: u64) with scenarios {
  set_time_limit(120s)
  var rng = random.new(seed)
  lines = counts_csv.lines()
  padded = lines[1..].map(line => {
    (names, count) = line.cut_last(',')
    "{names},{"0".repeat(rng.below(1 << rng.below(19)))}{count else panic("a line has commas")}"
  })

  with_files("{lines[0]}\n{padded.join("\n")}", () => {
    expect run_command(command) == CommandResult {}
    expect read_file("tables.txt") == published and read_file("why.txt") == explained
  })
}

// What one CSV reader might treat differently from another.
const note_pieces: List<Text> = [
  "x",
  "7",
  " ",
  ",",
  "\"",
  "\n",
  "\r",
  "\r\n",
  "\u{0}",
  "学",
  "\u{2028}",
]

fn draw_note(edit rng: random.Rng) -> Text {
  pieces = List.filled_by(rng.below(4), _ => copy note_pieces[rng.below(note_pieces.size)])
  pieces.join("").repeat(1 << rng.below(19))
}

test "another column changes nothing, whatever is in it or its heading" (seed: u64) with scenarios {
  set_time_limit(120s)
  var rng = random.new(seed), out = csv.Writer.for_programs(',')
  position = rng.between(0, 4)
  for line in counts_csv.lines() {
    var cells = line.split(',').map(cell => copy cell)
    cells.insert(position, draw_note(edit rng))
    out.write_row(cells)
  }

  input = out.take_text()
  with_files(input, () => {
    expect run_command(command) == CommandResult {}
    expect read_file("tables.txt") == published and read_file("why.txt") == explained
  })
}
