import ./counts { Count }
import ./helpers { Group, table_of }
import ./layout
import ./protection { protect }

fn text_alone(rows: List<List<Count>>, outcome: Outcome) -> Text {
  done = protect(table_of(rows))
  table_text(done, outcome, overlap.warnings([done])[0], made_by: [], tables: [done])
}

test "a hidden total comes with a warning" {
  expect text_alone([[3, 0], [0, 40]], :more_stars(1)) == """
    T
      Compared with the old writer: 1 more star, and no other change.
      Small counts:
        S0 / c0 = 3
        S0 / Total = 3
        Total / c0 = 3
      S0 / c0 has only one value that fits the totals. Hidden to protect it:
        Total / Total = 43
      Warning: a total is hidden. Check that no other table gives it away.

    """
}

test "a star that's alone in its column is explained" {
  expect text_alone([[3, 4], [20, 30]], :more_stars(2))
    .contains("S0 / c0 is the only small count in its column. Hidden to protect it:\n")
}

test "safe stars are listed, with no further cells" {
  expect text_alone([[2, 3], [3, 4]], :same_bytes) == """
    T
      Compared with the old writer: the same bytes.
      Small counts:
        S0 / c0 = 2
        S0 / c1 = 3
        S1 / c0 = 3
        S1 / c1 = 4

    """
}

// What the explanation has to say, going only by a table's published text and its true figures.
fn lines_owed(published: Str, source: Table) -> List<Text> {
  rows = published.lines().filter(line => line.starts_with("S") or line.starts_with("Total"))
  headings = rows[0].words().list()
  var owed = List<Text>(), hides_a_total = false
  for r, row in rows[1..] {
    fields = row.words().list()
    for c in 1..fields.size {
      if fields[c] != "*" { continue }
      owed.push("    {fields[0]} / {headings[c]} = {source.figures[r][c - 1]}")
      if fields[0] == "Total" or headings[c] == "Total" { hides_a_total = true }
    }
  }

  if hides_a_total {
    owed.push("  Warning: a total is hidden. Check that no other table gives it away.")
  }

  owed.sorted()
}

type Groups = List<[[Group; 3]; 3]> where 1 <= it.size <= 3

test "the text has each published star once, with its count, and a hidden total" (groups: Groups) {
  tables = groups.map(rows => protect(table_of(rows.map(row => row.map(group => group.count)))))
  published = tables.map(done => layout.table_text(done.public))
  outcomes = tables.map(_ => Outcome.same_bytes)
  warnings = overlap.warnings(tables).map(found => found.filter(one => one is :hidden_total))
  explained = text(tables, outcomes, warnings, layout.document(published), [])
  sections = explained.split_text("\n\n").list()
  expect sections.size == tables.size + 1
  for at, done in tables {
    found = sections[at + 1].lines().filter(line => line.contains("=") or line.contains("Warning"))
    expect found.map(line => copy line).sorted() == lines_owed(published[at], done.source)
  }
}
