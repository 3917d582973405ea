// A table of true student counts, with its totals. Nothing here is fit to publish as it is.

// The layout has room for nine digits. A wider column would tell the size of what's in it.
pub const max_count = 999_999_999

pub type Count = Int where 0 <= it <= max_count

pub fn is_small(count: Int) -> Bool { 1 <= count <= 4 }

pub data Names { title: Text, schools: List<Text>, categories: List<Text> }

pub const total_name = "Total"

pub fn Names.rows(self) -> List<Text> { @schools + [total_name] }

pub fn Names.columns(self) -> List<Text> { @categories + [total_name] }

// `figures` has a row for each school and then one of totals, and each row ends with its own total.
pub type Table { pub readonly names: Names, pub readonly figures: List<List<Count>> }
  claim @figures.size == @names.schools.size + 1
  claim every row in @figures { row.size == @names.categories.size + 1 }

// Adds the totals to `counts`, which has a row for each school. Returns none if they're too large.
pub fn Table.of(names: Names, counts: [List<Count>]) -> Table? {
  require counts.size == names.schools.size
  require every row in counts { row.size == names.categories.size }

  claim if result is some(made) {
    made.names == names
      and (every r, row in counts { made.figures[r] == row + [row.sum()] })
      and every c in 0..=names.categories.size {
        made.figures[counts.size][c] == made.figures[..counts.size].sum(row => row[c])
      }
  }

  var figures = List<List<Count>>()
  for row in counts { figures.push(row + [try Count.of(row.sum())]) }

  var totals = List<Count>()
  for column in 0..names.categories.size + 1 {
    totals.push(try Count.of(figures.sum(row => row[column])))
  }

  figures.push(totals)
  Table { names, figures }
}

// A position in a table's figures, which may be a total's.
pub data Cell { row: Size, column: Size }

pub fn Table.at(self, cell: Cell) -> Count { @figures[cell.row][cell.column] }

// Whether the cell is the total of one school or one category, and so not the grand total.
pub fn Table.is_subtotal(self, cell: Cell) -> Bool {
  (cell.row == @names.schools.size) != (cell.column == @names.categories.size)
}

pub fn Table.is_total(self, cell: Cell) -> Bool {
  cell.row == @names.schools.size or cell.column == @names.categories.size
}

pub fn Table.small_cells(self) -> List<Cell> {
  var cells = List<Cell>()
  for row, figures in @figures {
    for column, count in figures {
      if is_small(count) { cells.push(Cell { row, column }) }
    }
  }

  cells
}
