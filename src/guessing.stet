// What a reader can work out from a table's visible numbers, and the checks of that which every run
// makes. They take nothing that hiding.stet says on trust.
import ./counts { Cell, Count, Table }
import ./loops { Flow, Grid, Ways }

part proofs/guessing

// A reader's guess at all of a table's figures.
pub spec data Guess { figures: List<List<Int>> }

// Whether the guess adds up, has every number that's shown, and has at least 1 behind each star.
pub spec fn Guess.fits(self, source: Table, cells: [List<Count?>]) -> Bool {
  counts.adds_up(@figures, source.names.schools.size, source.names.categories.size)
    and every r, row in @figures {
      every c, guessed in row {
        if cell_at(cells, r, c) is some(shown) { guessed == shown } else { guessed >= 1 }
      }
    }
}

spec fn cell_at(cells: [List<Count?>], r: Int, c: Int) -> Count? {
  if cells.get(r) is some(row) and row.get(c) is some(cell) { cell } else { none }
}

// Whether the cells are the source's figures, apart from stars.
pub spec fn shows(cells: [List<Count?>], source: Table) -> Bool {
  cells.size == source.figures.size and every r, row in cells {
    row.size == source.figures[r].size and every c, cell in row {
      if cell is some(count) { count == source.figures[r][c] }
    }
  }
}

// Whether some guess fits and is wrong about this cell, so that the reader can't be sure of it.
pub spec fn is_in_doubt(source: Table, cells: [List<Count?>], r: Int, c: Int) -> Bool {
  require 0 <= r <= source.names.schools.size, 0 <= c <= source.names.categories.size

  any guess: Guess {
    guess.fits(source, cells) and guess.figures[r][c] != source.figures[r][c]
  }
}

// Whether no star can be worked out. The truth has to be one of the guesses that fit, so no star
// is 0.
pub spec fn is_safe(source: Table, cells: [List<Count?>]) -> Bool {
  every r, row in source.figures {
    every c, count in row {
      if cell_at(cells, r, c) is none { count >= 1 and is_in_doubt(source, cells, r, c) }
    }
  }
}

// The cells as the old writer shows them.
pub spec fn small_starred(source: Table) -> List<List<Count?>> {
  source.figures.map(row => row.map(count => if 1 <= count <= 4 { none } else { some(count) }))
}

// Whether a star could be worked out if only the small counts were hidden.
pub spec fn needs_more_stars(source: Table) -> Bool { not is_safe(source, small_starred(source)) }

// A subtotal has to move the opposite way to the others in a loop.
fn ways_for(source: Table, cell: Cell, can_rise: Bool, can_fall: Bool) -> Ways {
  if source.is_subtotal(cell) {
    Ways { to_column: can_fall, to_row: can_rise }
  } else {
    Ways { to_column: can_rise, to_row: can_fall }
  }
}

// Checks that each star is on a loop in which the `falling` stars go down by one and the others go
// up. A wrong choice of those can fail a safe table, but can't pass one that isn't.
pub fn check_safe(source: Table, cells: [List<Count?>], falling: Set<Cell>) -> Bool {
  proved require shows(cells, source)

  claim if result { is_safe(source, cells) }

  if hides_a_zero(source, cells) { return false }

  (height, width) = (source.figures.size, source.names.categories.size + 1)
  ways = List.filled_by(height, row => List.filled_by(width, column => {
    cell = Cell { row, column }
    is_star = cells[row][column] is none
    falls = is_star and source.at(cell) >= 2 and falling.has(cell)
    ways_for(source, cell, can_rise: is_star and not falls, can_fall: falls)
  }))

  grid = Grid { height, width, ways }
  if not grid.is_all_loops() { return false }

  prove every r in 0..height {
    every c in 0..width {
      if cells[r][c] is none { is_in_doubt(source, cells, r, c) }
    }
  } by {
    loop_leaves_doubt(grid, source, cells, r, c)
  }

  true
}

fn hides_a_zero(source: Table, cells: [List<Count?>]) -> Bool {
  proved require shows(cells, source)

  claim result or every r, row in cells {
    every c, cell in row { cell is not none or source.figures[r][c] >= 1 }
  }

  for r, row in cells {
    for c, cell in row {
      if cell is none and source.figures[r][c] == 0 { return true }
    }
  }

  false
}

// Checks that this small count could be worked out if only the small counts were hidden.
pub fn check_given_away(source: Table, star: Cell) -> Bool {
  require source.has(star)

  claim if result { needs_more_stars(source) }

  (height, width) = (source.figures.size, source.names.categories.size + 1)
  ways = List.filled_by(height, row => List.filled_by(width, column => {
    cell = Cell { row, column }
    is_star = counts.is_small(source.at(cell))
    ways_for(source, cell, can_rise: is_star, can_fall: is_star and source.at(cell) >= 2)
  }))

  grid = Grid { height, width, ways }
  if not counts.is_small(source.at(star)) or not grid.is_on_no_loop(star.row, star.column) {
    return false
  }

  proof no_loop_leaves_no_doubt(grid, source, star.row, star.column)
  true
}
