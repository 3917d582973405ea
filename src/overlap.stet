// Finds every warning: of a hidden total, which another table may show, and of students who seem to
// appear twice. Only the owner's sums say which tables really overlap, so no star moves.
import ./counts { Cell, Count, Table }
import ./protection { Protected }
import ./sheet { Sheet }

part overlap_rules, proofs/overlap

// It holds only names, so its text can't quote a count.
pub type Warning =
  | hidden_total
  | summed_category(Text)
  | summed_school(Text)
  | shown_elsewhere(school: Text, column: Text, title: Text)

fn hidden_totals(public: Sheet) -> List<Warning> {
  claim result == owed_for_totals(public)

  (height, width) = (public.names.schools.size, public.names.categories.size)
  for row, cells in public.cells {
    for column, cell in cells {
      if cell is none and (row == height or column == width) {
        prove public.hides(Cell { row, column })
        return [:hidden_total]
      }
    }
  }

  []
}

// The sum of the others is half of each total. Two of them have to have students, or it would only
// be an even split.
fn summed_categories(source: Table) -> List<Warning> {
  claim result == owed_for_categories(source, source.names.categories.size)
  claim not result.has(:hidden_total)

  (height, width) = (source.names.schools.size, source.names.categories.size)
  if height < 2 { return [] }

  (rows, totals) = (source.figures[..height], source.figures[height][..width])
  with_students = totals.count(total => total > 0)
  var found = List<Warning>()
  for c, name in source.names.categories {
    invariant found == owed_for_categories(source, c)

    proof category_is_half(source, c)
    if with_students - Int(totals[c] > 0) >= 2 and rows.all(row => 2 * row[c] == row[width]) {
      found.push(:summed_category(name))
    }
  }

  found
}

fn summed_schools(source: Table) -> List<Warning> {
  claim result == owed_for_schools(source, source.names.schools.size)
  claim not result.has(:hidden_total)

  (height, width) = (source.names.schools.size, source.names.categories.size)
  if width < 2 { return [] }

  (rows, totals) = (source.figures[..height], source.figures[height][..width])
  with_students = rows.count(row => row[width] > 0)
  var found = List<Warning>()
  for r, name in source.names.schools {
    invariant found == owed_for_schools(source, r)

    proof school_is_half(source, r)
    is_half = every c, total in totals { 2 * rows[r][c] == total }
    if with_students - Int(rows[r][width] > 0) >= 2 and is_half { found.push(:summed_school(name)) }
  }

  found
}

// Two rows are the same school if these are equal. The counts are sorted by their categories.
data School { name: Text, counts: List<(Text, Count)> }

fn School.of(source: Table, row: Size) -> School {
  claim result == key(source, row)

  categories = source.names.categories
  var counts = List.filled_by(categories.size, c => (copy categories[c], source.figures[row][c]))
  counts.sort()
  School { name: source.names.schools[row], counts }
}

// For each school and the name of each of its columns, the first table that shows that cell.
type Showings = Map<School, Map<Text, Size>>

fn first_showings(tables: [Protected]) -> Showings {
  claim is_index_of(result, tables)

  var showings = Showings()
  for at, done in tables {
    invariant is_index_of(showings, tables[..at])

    add_table(edit showings, done, at)
  }

  showings
}

fn add_table(edit showings: Showings, done: Protected, at: Size) {
  claim adds_rows(old showings, showings, done, done.source.names.schools.size, at)

  columns = done.source.names.columns()
  for row in 0..done.source.names.schools.size {
    invariant adds_rows(old showings, showings, done, row, at)

    edit shown = showings.get_or_insert(School.of(done.source, row), Map())
    add_row(edit shown, columns, done.public.cells[row], at)
  }
}

fn add_row(edit shown: Map<Text, Size>, columns: [Text], cells: [Count?], at: Size) {
  require columns.size == cells.size

  claim every column: Text {
    is_new = not (old shown).has(column) and row_shows(columns, cells, column)
    shown.get(column) == if is_new { some(at) } else { (old shown).get(column) }
  }

  for c, cell in cells {
    if cell is not none and not shown.has(columns[c]) { shown[columns[c]] = at }
  }
}

fn shown_elsewhere(done: Protected, tables: [Protected], showings: Showings) -> List<Warning> {
  proved require is_index_of(showings, tables)

  claim result == owed_for_rows(done, tables, done.source.names.schools.size)
  claim not result.has(:hidden_total)

  columns = done.source.names.columns()
  var found = List<Warning>()
  for row, school in done.source.names.schools {
    invariant found == owed_for_rows(done, tables, row)

    shown = showings[School.of(done.source, row)]
    for c, cell in done.public.cells[row] {
      invariant found
        == owed_for_rows(done, tables, row)
          + range_list(0, c).flat_map(d => owed_for_cell(done, tables, row, d))

      proof index_agrees(showings, tables, done.source, row, columns[c])
      if cell is none and shown.get(columns[c]) is some(at) {
        found.push(:shown_elsewhere(school, columns[c], tables[at].source.names.title))
      }
    }
  }

  found
}

// Returns each table's warnings, in the order in which they're written.
pub fn warnings(tables: [Protected]) -> List<List<Warning>> {
  claim result.size == tables.size and every at, done in tables { result[at] == owed(done, tables) }

  // There's a warning of a hidden total exactly when there is one.
  claim every at, done in tables { result[at].has(:hidden_total) == done.public.hides_total() }

  showings = first_showings(tables)
  tables.map(done => {
    hidden_totals(done.public)
      + summed_categories(done.source)
      + summed_schools(done.source)
      + shown_elsewhere(done, tables, showings)
  })
}

// Whenever one table shows a cell that another hides for the same school, the owner is warned.
pub proof fn no_shown_star_is_missed(
  tables: [Protected],
  at: Size,
  hidden: Cell,
  other: Protected,
  shown: Cell,
) {
  require at < tables.size, tables.has(other)
  require is_same_school(tables[at].source, hidden.row, other.source, shown.row)
  require tables[at].public.hides(hidden), other.source.has(shown), not other.public.hides(shown)
  require headings(tables[at].source)[hidden.column] == headings(other.source)[shown.column]

  spec done = tables[at]
  spec school = done.source.names.schools[hidden.row]
  spec column = headings(done.source)[hidden.column]
  claim if warnings(tables) returns found {
    any named in tables {
      found[at].has(:shown_elsewhere(school, column, named.source.names.title))
    }
  }

  // Some table shows the cell, so it's owed a warning, which names the first that does.
  prove shows(other, done.source, hidden.row, column)
  cell_is_listed(done, tables, hidden.row, hidden.column)
}
