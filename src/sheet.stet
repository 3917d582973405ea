// What the public may see of a table. A hidden number isn't in a Sheet at all, so code that's given
// only a Sheet can't leak it.
import ./counts { Count, Names, Table }

// The cells are laid out as a Table's figures are, with none for each one that's hidden.
pub type Sheet { pub readonly names: Names, pub readonly cells: List<List<Count?>> }
  claim @cells.size == @names.schools.size + 1
  claim every row in @cells { row.size == @names.categories.size + 1 }
  // No count of 1 to 4 students is ever published.
  claim every row in @cells {
    every cell in row {
      if cell is some(count) { count == 0 or count >= 5 }
    }
  }

// Hides the small counts.
pub fn Sheet.of(source: Table) -> Sheet {
  // Every visible number equals the source's.
  claim result.names == source.names
  claim every r, row in result.cells {
    every c, cell in row {
      if cell is some(count) { count == source.figures[r][c] }
    }
  }

  cells = source.figures.map(row => row.map(count => shown(count)))
  Sheet { names: source.names, cells }
}

fn shown(count: Count) -> Count? {
  if counts.is_small(count) { none } else { count }
}
