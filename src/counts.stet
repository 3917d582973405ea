// A table of true student counts, with its totals. Nothing here is fit to publish as it is.

// The layout has room for nine digits. A wider column would tell the size of what's in it.
pub const max_count = 999_999_999

pub type Count = Int where 0 <= it <= max_count

pub fn is_small(count: Int) -> Bool { 1 <= count <= 4 }

pub data Names { title: Text, schools: List<Text>, categories: List<Text> }

pub const total_name = "Total"

pub fn Names.rows(self) -> List<Text> { @schools + [total_name] }

pub fn Names.columns(self) -> List<Text> { @categories + [total_name] }

// `figures` has a row for each school and then one of totals, and each row ends with its own total.
pub type Table { pub readonly names: Names, pub readonly figures: List<List<Count>> }
  claim @figures.size == @names.schools.size + 1
  claim every row in @figures { row.size == @names.categories.size + 1 }
  claim adds_up(@figures, @names.schools.size, @names.categories.size)

// Whether these figures have that many schools and categories, and every total is right.
pub spec fn adds_up(figures: [List<Int>], schools: Size, categories: Size) -> Bool {
  figures.size == schools + 1
    and (every row in figures { row.size == categories + 1 })
    and (every row in figures { row[categories] == row[..categories].sum() })
    and every c in 0..=categories { figures[schools][c] == figures[..schools].sum(row => row[c]) }
}

// Adds the totals to `counts`, which has a row for each school. Returns none if they're too large.
pub fn Table.of(names: Names, counts: [List<Count>]) -> Table? {
  require counts.size == names.schools.size
  require every row in counts { row.size == names.categories.size }

  claim (result is none) == (counts.sum(row => row.sum()) > 999_999_999)
  claim if result is some(made) {
    made.names == names
      and (every r, row in counts { made.figures[r] == row + [row.sum()] })
      and every c in 0..=names.categories.size {
        made.figures[counts.size][c] == made.figures[..counts.size].sum(row => row[c])
      }
  }

  var figures = List<List<Count>>()
  for row in counts { figures.push(row + [try Count.of(row.sum())]) }

  // No total is larger than the grand total, so that alone decides whether they fit.
  prove figures.sum(row => row[names.categories.size]) == counts.sum(row => row.sum())
  prove every row in figures {
    every count in row { count <= row[names.categories.size] }
  }

  var totals = List<Count>()
  for column in 0..names.categories.size + 1 {
    totals.push(try Count.of(figures.sum(row => row[column])))
  }

  proof columns_add_up(figures, totals, names.categories.size)
  figures.push(totals)
  Table { names, figures }
}

// The grand total is found as the sum of the rows' totals, and is the sum of the columns' too.
proof fn columns_add_up(rows: [List<Int>], totals: [Int], width: Size) {
  require totals.size == width + 1
  require every row in rows { row.size == width + 1 and row[width] == row[..width].sum() }
  require every c, total in totals { total == rows.sum(row => row[c]) }

  claim totals[width] == totals[..width].sum()

  columns = range_list(0, width)
  prove every c in 0..=width { totals[c] == rows.sum(row => row.get(c) else 0) }
  sum_by_rows_or_columns(
    rows,
    columns,
    (row, c) => row.get(c) else 0,
    row => row.get(width) else 0,
    c => totals.get(c) else 0,
  )
}

// A position in a table's figures, which may be a total's.
pub data Cell { row: Size, column: Size }

// A row's name and a column's, either of which may be Total.
pub type Label = (Text, Text)

pub spec fn Names.label_at(self, r: Int, c: Int) -> Label {
  (@schools.get(r) else "Total", @categories.get(c) else "Total")
}

pub fn Names.label(self, cell: Cell) -> Label {
  claim result == @label_at(cell.row, cell.column)

  (@schools.get(cell.row) else total_name, @categories.get(cell.column) else total_name)
}

pub fn Table.at(self, cell: Cell) -> Count { @figures[cell.row][cell.column] }

// Whether the cell is the total of one school or one category, and so not the grand total.
pub fn Table.is_subtotal(self, cell: Cell) -> Bool {
  (cell.row == @names.schools.size) != (cell.column == @names.categories.size)
}

pub fn Table.is_total(self, cell: Cell) -> Bool {
  cell.row == @names.schools.size or cell.column == @names.categories.size
}

pub fn Table.has_students(self, row: Size) -> Bool { @figures[row][@names.categories.size] > 0 }

// The counts with students that are this cell, or are parts of this total, in reading order.
pub fn Table.counts_within(self, cell: Cell) -> List<Cell> {
  (height, width) = (@names.schools.size, @names.categories.size)
  (top, bottom) = if cell.row < height { (cell.row, cell.row + 1) } else { (0, height) }
  var found = List<Cell>()
  for row in top..bottom {
    for column in 0..width {
      is_within = cell.column == column or cell.column == width
      if is_within and @figures[row][column] > 0 { found.push(Cell { row, column }) }
    }
  }

  found
}

pub fn Table.has(self, cell: Cell) -> Bool {
  cell.row <= @names.schools.size and cell.column <= @names.categories.size
}

pub spec fn Table.is_small_at(self, cell: Cell) -> Bool {
  @has(cell) and 1 <= @figures[cell.row][cell.column] <= 4
}

pub fn Table.small_cells(self) -> List<Cell> {
  claim every cell: Cell { result.count_of(cell) == Int(@is_small_at(cell)) }

  var cells = List<Cell>()
  for row, figures in @figures {
    for column, count in figures {
      invariant every cell: Cell {
        cells.count_of(cell) == Int(
          (cell.row < row or cell.row == row and cell.column < column) and @is_small_at(cell)
        )
      }

      if is_small(count) { cells.push(Cell { row, column }) }
    }
  }

  cells
}
