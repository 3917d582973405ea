// What the public may see of a table. A hidden number isn't in a Sheet at all, so code that's given
// only a Sheet can't leak it.
import ./counts { Cell, Count, Names, Table }

// The cells are laid out as a Table's figures are, with none for each one that's hidden.
pub type Sheet { pub readonly names: Names, pub readonly cells: List<List<Count?>> }
  claim @cells.size == @names.schools.size + 1
  claim every row in @cells { row.size == @names.categories.size + 1 }
  // No count of 1 to 4 students is ever published.
  claim every row in @cells {
    every cell in row {
      if cell is some(count) { count == 0 or count >= 5 }
    }
  }
  // No row or column has exactly one hidden cell. Its total is one of its cells, so a hidden total
  // can't be found by adding either.
  claim every row in @cells { row.count(cell => cell is none) != 1 }
  claim every c in 0..=@names.categories.size { @cells.count(row => row[c] is none) != 1 }

pub spec fn Sheet.hides(self, cell: Cell) -> Bool {
  cell.row < @cells.size
    and cell.column < @cells[cell.row].size
    and @cells[cell.row][cell.column] is none
}

pub spec fn Sheet.hides_total(self) -> Bool {
  any cell: Cell {
    @hides(cell) and (cell.row == @names.schools.size or cell.column == @names.categories.size)
  }
}

// Hides the small counts and the `extra` cells. Returns none if that leaves a star alone in its row
// or its column.
pub fn Sheet.of(source: Table, extra: Set<Cell>) -> Sheet? {
  claim if result is some(public) { public.names == source.names }

  // Every visible number equals the source's, and nothing else is hidden.
  claim if result is some(public) {
    every r, row in public.cells {
      every c, cell in row {
        match cell {
          some(count) => count == source.figures[r][c] and not extra.has(Cell { row: r, column: c })
          none => 1 <= source.figures[r][c] <= 4 or extra.has(Cell { row: r, column: c })
        }
      }
    }
  }

  width = source.names.categories.size + 1
  cells = List.filled_by(source.figures.size, row => {
    List.filled_by(width, column => shown(source, extra, Cell { row, column }))
  })

  if cells.any(row => row.count(cell => cell is none) == 1) { return none }
  for column in 0..width {
    if cells.count(row => row[column] is none) == 1 { return none }
  }

  Sheet { names: source.names, cells }
}

fn shown(source: Table, extra: Set<Cell>, cell: Cell) -> Count? {
  count = source.at(cell)
  if counts.is_small(count) or extra.has(cell) { none } else { count }
}
