// These run the real Python, apart from the answers that `answer_next` sets.
import csv
import ./protection { protect }
import ./source

const counts_csv = "table,school,category,count\nT,A,x,3\nT,A,y,40\nU,A,x,9\n"

// Compares the new output for `new_csv` with the old output for `old_csv`.
fn compare_sources(old_csv: Str, new_csv: Str) -> List<Outcome> {
  tables = source.read_tables(new_csv).map(counted => protect(counted))
  compare(old_csv, tables, layout.document(tables.map(done => layout.table_text(done.public))))
}

test "more stars are counted" {
  expect compare_sources(counts_csv, counts_csv) == [:more_stars(2), :same_bytes]
}

test "a changed number, a changed name or a lost star is a mismatch" {
  (from, to) = each((",9", ",8"), ("U,A", "U,B"), (",9", ",4"))
  expect compare_sources(counts_csv.replace(from, to), counts_csv) fails Mismatch {
    problem: :other_contents,
    title: some("U"),
  }
}

test "a further hidden count has to be the old writer's too" {
  Legacy.write.answer_next(Legacy.write(counts_csv).replace("40", "41"))
  expect compare_sources(counts_csv, counts_csv) fails Mismatch {
    problem: :other_contents,
    title: some("T"),
  }
}

test "a star that the old writer lacks doesn't excuse a table from having the old bytes" {
  safe = "table,school,category,count\nT,A,x,4\n"
  expect compare_sources(safe.replace(",4", ",5"), safe) fails Mismatch {
    problem: :other_contents,
    title: some("T"),
  }
}

test "a table that's missing from either side is a mismatch" {
  shorter = counts_csv.replace("U,A,x,9\n", "")
  (old_csv, new_csv) = each((counts_csv, shorter), (shorter, counts_csv))
  expect compare_sources(old_csv, new_csv) fails Mismatch {
    problem: :other_table_count,
    title: none,
  }
}

test "the same numbers in wider columns are a mismatch" {
  wider = Legacy.write(counts_csv).replace("School", "School ").replace("\n------", "\n-------")
  Legacy.write.answer_next(wider.replace("\nA ", "\nA  ").replace("\nTotal", "\nTotal "))
  expect compare_sources(counts_csv, counts_csv) fails Mismatch {
    problem: :other_bytes,
    title: some("U"),
  }
}

test "text that doesn't say what the sheets do is a mismatch" {
  tables = source.read_tables(counts_csv).map(counted => protect(counted))
  expect compare(counts_csv, tables, Legacy.write(counts_csv.replace(",9", ",8"))) fails Mismatch {
    problem: :misread,
    title: none,
  }

  expect compare(counts_csv, tables, "T\n") fails Mismatch { problem: :new_unreadable, title: none }
}

test "what the old programs say when they fail isn't passed on" {
  // Python's own message would be: invalid literal for int() with base 10: '3 pupils'
  expect compare_sources(counts_csv.replace(",3", ",3 pupils"), counts_csv) fails Mismatch(mismatch)
    and mismatch.message() == "the old writer failed"

  Legacy.write.answer_next("T\n")
  expect compare_sources(counts_csv, counts_csv) fails Mismatch(unread)
    and unread.message() == "the old reader can't read the old tables"
}

test "both writers skip blank lines, even before the header" {
  text = each("\n", "\u{feff}\r\n") + counts_csv.replace("\n", "\r\n\r\n")
  expect compare_sources(text, text) == [:more_stars(2), :same_bytes]
}

// Names that could be taken for a part of the layout, or that Python and Stet might measure, trim
// or split differently.
table Awkward | text: Str {
  star        | "*"
  dashes      | "---  ---"
  number      | "12  34"
  heading     | "School"
  legend      | "* Not shown, to protect small groups."
  quoted      | `a "b", c`
  accents     | "E\u{301}cole 学校 𝒜"
  hard_spaces | "\u{a0}x\u{3000}"
  order_mark  | "\u{feff}x"
}

test "any accepted names give the old bytes" (title: Awkward, school: Awkward, category: Awkward) {
  var out = csv.Writer.for_programs(',')
  out.write_row(["table", "school", "category", "count"])
  out.write_row([title.text, school.text, category.text, "999999999"])
  out.write_row(["Next", school.text, category.text, "1"])
  text = "\u{feff}{out.take_text()}"
  expect compare_sources(text, text) == [:same_bytes, :same_bytes]
}
