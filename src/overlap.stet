// Looks for students who seem to appear twice. Each table is protected by itself, so these are only
// warned of, and no star moves.
import ./counts { Count, Table }
import ./protection { Protected }

// It holds only names, so its text can't quote a count.
pub type Warning =
  | summed_category(Text)
  | summed_school(Text)
  | shown_elsewhere(school: Text, column: Text, title: Text)

// The sum of the others is half of each total. It takes three with students, itself included, since
// two would only be an even split. So a table has at most one such category, and one such school.
fn summed_category(source: Table) -> Size? {
  (height, width) = (source.names.schools.size, source.names.categories.size)
  (rows, totals) = (source.figures[..height], source.figures[height][..width])
  if height < 2 or totals.count(total => total > 0) < 3 { return none }

  for c in 0..width {
    if rows.all(row => 2 * row[c] == row[width]) { return c }
  }

  none
}

fn summed_school(source: Table) -> Size? {
  (height, width) = (source.names.schools.size, source.names.categories.size)
  (rows, totals) = (source.figures[..height], source.figures[height][..width])
  if width < 2 or rows.count(row => row[width] > 0) < 3 { return none }

  rows.find_where(row => every c, total in totals { 2 * row[c] == total })
}

fn sums(source: Table) -> List<Warning> {
  names = source.names
  var found = List<Warning>()
  if summed_category(source) is some(c) { found.push(:summed_category(names.categories[c])) }
  if summed_school(source) is some(r) { found.push(:summed_school(names.schools[r])) }
  found
}

// Two rows are the same school if these are equal. The counts are sorted by their categories.
data School { name: Text, counts: List<(Text, Count)> }

fn School.of(source: Table, row: Size) -> School {
  categories = source.names.categories
  var counts = List.filled_by(categories.size, c => (copy categories[c], source.figures[row][c]))
  counts.sort()
  School { name: source.names.schools[row], counts }
}

// For each school and the name of each of its columns, the first table that shows that cell.
type Showings = Map<School, Map<Text, Size>>

fn first_showings(tables: [Protected]) -> Showings {
  var showings = Showings()
  for at, done in tables {
    columns = done.source.names.columns()
    for row in 0..done.source.names.schools.size {
      edit shown = showings.get_or_insert(School.of(done.source, row), Map())
      for c, cell in done.public.cells[row] {
        if cell is not none and not shown.has(columns[c]) { shown[columns[c]] = at }
      }
    }
  }

  showings
}

fn shown_elsewhere(done: Protected, tables: [Protected], showings: Showings) -> List<Warning> {
  columns = done.source.names.columns()
  var found = List<Warning>()
  for row, school in done.source.names.schools {
    shown = showings[School.of(done.source, row)]
    for c, cell in done.public.cells[row] {
      if cell is none and shown.get(columns[c]) is some(at) {
        found.push(:shown_elsewhere(school, columns[c], tables[at].source.names.title))
      }
    }
  }

  found
}

// Returns each table's warnings, in the order in which they're written.
pub fn warnings(tables: [Protected]) -> List<List<Warning>> {
  showings = first_showings(tables)
  tables.map(done => sums(done.source) + shown_elsewhere(done, tables, showings))
}
