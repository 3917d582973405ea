// The private explanation, which says what each star hides and why.
import codec
import sha256
import ./comparison { Outcome }
import ./counts { Cell, Table }
import ./overlap { Warning }
import ./protection { Protected }
import ./sums { Sum }

fn cell_name(source: Table, cell: Cell) -> Text {
  (school, category) = source.names.label(cell)
  "{school} / {category}"
}

table comparison_text(outcome: Outcome) -> Text {
  :same_bytes        => "the same bytes"
  :more_stars(added) => "{added.with_noun("more star", "more stars")}, and no other change"
}

// How the old writer's table gives away a small count.
table Leak  | text: Str {
  by_row    | "is the only small count in its row"
  by_column | "is the only small count in its column"
  by_totals | "has only one value that fits the totals"
}

table leak(small_in_row: Int, small_in_column: Int) -> Leak {
  1 | _ => :by_row
  _ | 1 => :by_column
  _ | _ => :by_totals
}

// A line about a table's stars.
type Line =
  | nothing_hidden
  | small_counts
  | reason(Cell, Leak)
  | joint_reason(star_table: Size, star: Cell)
  | star(Cell)

fn star_lines(cells: [Cell]) -> List<Line> {
  claim every cell: Cell { result.count_of(:star(cell)) == cells.count_of(cell) }

  cells.map(cell => Line.star(cell))
}

fn lines(done: Protected) -> List<Line> {
  // Every star has one line, and no visible cell has any.
  claim every cell: Cell { result.count_of(:star(cell)) == Int(done.public.hides(cell)) }

  source = done.source
  small = source.small_cells()
  prove every cell: Cell {
    if source.is_small_at(cell) { done.public.hides(cell) }
  }

  hidden = small + done.covers.flat_map(cover => cover.extra)
  prove every cell: Cell { hidden.count_of(cell) == Int(done.public.hides(cell)) }
  prove every cell: Cell { hidden.has(cell) == done.public.hides(cell) }
  if hidden.is_empty() { return [:nothing_hidden] }

  var in_row = List.filled(source.figures.size, 0)
  var in_column = List.filled(source.figures[0].size, 0)
  for cell in small {
    in_row[cell.row] += 1
    in_column[cell.column] += 1
  }

  var listed: List<Line> = if small.is_empty() { [] } else { [:small_counts] }
  listed.append(star_lines(small))
  for at, cover in done.covers {
    invariant every cell: Cell {
      listed.count_of(:star(cell))
        == small.count_of(cell) + protection.further_cells(done.covers[..at]).count_of(cell)
    }

    listed.push(match cover.star_table {
      some(star_table) => :joint_reason(star_table, cover.star)
      none => :reason(cover.star, leak(in_row[cover.star.row], in_column[cover.star.column]))
    })

    listed.append(star_lines(cover.extra))
  }

  listed
}

fn line_text(source: Table, line: Line, tables: [Protected]) -> Text {
  // A star's line has its true count.
  claim if line is :star(cell) {
    result == "    {cell_name(source, cell)} = {source.figures[cell.row][cell.column]}\n"
  }

  match line {
    :nothing_hidden => "  Nothing is hidden.\n"
    :small_counts => "  Small counts:\n"
    :reason(star, how) => "  {cell_name(source, star)} {how.text}. Hidden to protect it:\n"
    :joint_reason(star_table, star) => {
      home = tables[star_table].source
      "  Hidden to protect {cell_name(home, star)} in {home.names.title}:\n"
    }
    :star(cell) => "    {cell_name(source, cell)} = {source.at(cell)}\n"
  }
}

fn warning_text(warning: Warning) -> Text {
  risk = "so students may be counted twice"
  match warning {
    :hidden_total => "  Warning: a total is hidden. Check that no other table gives it away.\n"
    :summed_category(name) => "  Warning: {name} is the sum of the other categories, {risk}.\n"
    :summed_school(name) => "  Warning: {name} is the sum of the other schools, {risk}.\n"
    :shown_elsewhere(school, column, title) => {
      "  Warning: {school} / {column} is hidden here, but shown in {title}.\n"
    }
  }
}

fn sum_text(sum: Sum, tables: [Protected]) -> Text {
  titles = sum.parts.map(part => tables[part].source.names.title[..])
  "  Sum of {titles.join(" + ")}.\n"
}

// `made_by` has the sums that make this one of the `tables`.
fn table_text(
  done: Protected,
  outcome: Outcome,
  warnings: [Warning],
  made_by: [Sum],
  tables: [Protected],
) -> Text {
  source = done.source
  heading = "{source.names.title}\n  Compared with the old writer: {comparison_text(outcome)}.\n"
  heading
    + made_by.map(sum => sum_text(sum, tables)).join("")
    + lines(done).map(line => line_text(source, line, tables)).join("")
    + warnings.map(warning => warning_text(warning)).join("")
}

// The checksum shows whether an explanation belongs to a given file of tables.
pub fn text(
  tables: [Protected],
  outcomes: [Outcome],
  warnings: [List<Warning>],
  published: Str,
  given: [Sum],
) -> Text {
  require outcomes.size == tables.size, warnings.size == tables.size

  var made_by = List.filled(tables.size, List<Sum>())
  for sum in given { made_by[sum.whole].push(sum) }

  var report = "PRIVATE. This gives the hidden counts, so don't publish it.\n"
  report.add("SHA-256 of the tables: {codec.hex(sha256.sha256(published))}\n")
  for at, done in tables {
    report.add("\n{table_text(done, outcomes[at], warnings[at], made_by[at], tables)}")
  }

  report
}
