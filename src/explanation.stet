// The private explanation, which says what each star hides and why.
import codec
import sha256
import ./comparison { Outcome }
import ./counts { Cell, Table }
import ./protection { Protected }

fn cell_name(source: Table, cell: Cell) -> Text {
  school = source.names.schools.get(cell.row) else counts.total_name
  category = source.names.categories.get(cell.column) else counts.total_name
  "{school} / {category}"
}

fn cell_lines(source: Table, cells: [Cell]) -> Text {
  cells.map(cell => "    {cell_name(source, cell)} = {source.at(cell)}\n").join("")
}

table comparison_text(outcome: Outcome) -> Text {
  :same_bytes        => "the same bytes"
  :more_stars(added) => "{added.with_noun("more star", "more stars")}, and no other change"
}

// How the old writer's table gives away a small count.
table leak_text(small_in_row: Int, small_in_column: Int) -> Str {
  1 | _ => "is the only small count in its row"
  _ | 1 => "is the only small count in its column"
  _ | _ => "has only one value that fits the totals"
}

fn table_text(done: Protected, outcome: Outcome) -> Text {
  source = done.source
  var text = "{source.names.title}\n  Compared with the old writer: {comparison_text(outcome)}.\n"

  small = source.small_cells()
  if small.is_empty() { return text + "  Nothing is hidden.\n" }
  text.add("  Small counts:\n{cell_lines(source, small)}")

  var in_row = List.filled(source.figures.size, 0)
  var in_column = List.filled(source.figures[0].size, 0)
  for cell in small {
    in_row[cell.row] += 1
    in_column[cell.column] += 1
  }

  for cover in done.covers {
    leak = leak_text(in_row[cover.star.row], in_column[cover.star.column])
    text.add("  {cell_name(source, cover.star)} {leak}. Hidden to protect it:\n")
    text.add(cell_lines(source, cover.extra))
  }

  hidden = small + done.covers.flat_map(cover => cover.extra)
  if hidden.any(cell => source.is_total(cell)) {
    text.add("  Warning: a total is hidden. Check that no other table gives it away.\n")
  }

  text
}

// The checksum shows whether an explanation belongs to a given file of tables.
pub fn text(tables: [Protected], outcomes: [Outcome], published: Str) -> Text {
  require outcomes.size == tables.size

  var report = "PRIVATE. This gives the hidden counts, so don't publish it.\n"
  report.add("SHA-256 of the tables: {codec.hex(sha256.sha256(published))}\n")
  for at, done in tables { report.add("\n{table_text(done, outcomes[at])}") }
  report
}
