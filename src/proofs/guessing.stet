// Why the checks in guessing.stet are right. The difference between a guess and the truth is a
// flow, which balances just if the guess adds up.
part of guessing

spec fn has_same_size(grid: Grid, source: Table) -> Bool {
  grid.height == source.names.schools.size + 1 and grid.width == source.names.categories.size + 1
}

// A change in a figure as an amount of flow, or the other way round.
spec fn signed(grid: Grid, r: Int, c: Int, amount: Int) -> Int {
  if (r == grid.height - 1) != (c == grid.width - 1) { -amount } else { amount }
}

spec fn is_difference(grid: Grid, source: Table, guess: Guess, flow: Flow) -> Bool {
  has_same_size(grid, source)
    and guess.figures.size == grid.height
    and (every row in guess.figures { row.size == grid.width })
    and every r in 0..grid.height {
      every c in 0..grid.width {
        guess.figures[r][c] == source.figures[r][c] + signed(grid, r, c, flow.at(r, c))
      }
    }
}

proof fn row_balances(grid: Grid, source: Table, guess: Guess, flow: Flow, r: Int) {
  require is_difference(grid, source, guess, flow), 0 <= r < grid.height

  spec last = grid.width - 1
  claim (grid.row_sum(flow, r) == 0) == (guess.figures[r][last] == guess.figures[r][..last].sum())

  (guessed, truth) = (guess.figures[r], source.figures[r])
  prove truth[last] == truth[..last].sum()
  prove every n in 0..=last {
    guessed[..n].sum()
      == truth[..n].sum() + signed(grid, r, -1, range_list(0, n).sum(c => flow.at(r, c)))
  }
}

proof fn column_balances(grid: Grid, source: Table, guess: Guess, flow: Flow, c: Int) {
  require is_difference(grid, source, guess, flow), 0 <= c < grid.width

  spec last = grid.height - 1
  claim (grid.column_sum(flow, c) == 0)
    == (guess.figures[last][c] == guess.figures[..last].sum(row => row[c]))

  prove source.figures[last][c] == source.figures[..last].sum(row => row[c])
  prove every n in 0..=last {
    guess.figures[..n].sum(row => row[c])
      == source.figures[..n].sum(row => row[c])
        + signed(grid, -1, c, range_list(0, n).sum(r => flow.at(r, c)))
  }
}

proof fn balances_if_adds_up(grid: Grid, source: Table, guess: Guess, flow: Flow) {
  require is_difference(grid, source, guess, flow)

  spec (schools, categories) = (source.names.schools.size, source.names.categories.size)
  claim grid.balances(flow) == counts.adds_up(guess.figures, schools, categories)

  prove every r in 0..grid.height {
    (grid.row_sum(flow, r) == 0)
      == (guess.figures[r][categories] == guess.figures[r][..categories].sum())
  } by {
    row_balances(grid, source, guess, flow, r)
  }

  prove every c in 0..grid.width {
    (grid.column_sum(flow, c) == 0)
      == (guess.figures[schools][c] == guess.figures[..schools].sum(row => row[c]))
  } by {
    column_balances(grid, source, guess, flow, c)
  }
}

spec fn can_rise(grid: Grid, r: Int, c: Int) -> Bool {
  require 0 <= r < grid.height, 0 <= c < grid.width

  if signed(grid, r, c, 1) > 0 { grid.ways[r][c].to_column } else { grid.ways[r][c].to_row }
}

spec fn can_fall(grid: Grid, r: Int, c: Int) -> Bool {
  require 0 <= r < grid.height, 0 <= c < grid.width

  if signed(grid, r, c, 1) > 0 { grid.ways[r][c].to_row } else { grid.ways[r][c].to_column }
}

// Whether a move by 1 leaves the visible numbers alone, and no star at 0.
spec fn moves_only_stars(grid: Grid, source: Table, cells: [List<Count?>]) -> Bool {
  has_same_size(grid, source) and shows(cells, source) and every r in 0..grid.height {
    every c in 0..grid.width {
      if cells[r][c] is none {
        source.figures[r][c] >= if can_fall(grid, r, c) { 2 } else { 1 }
      } else {
        not can_rise(grid, r, c) and not can_fall(grid, r, c)
      }
    }
  }
}

spec fn moved(grid: Grid, source: Table, flow: Flow) -> Guess {
  opaque

  require has_same_size(grid, source)

  claim is_difference(grid, source, result, flow)

  Guess {
    figures: range_list(0, grid.height).map(
      r => range_list(0, grid.width)
        .map(c => figure_at(source.figures, r, c) + signed(grid, r, c, flow.at(r, c)))
    ),
  }
}

spec fn figure_at(figures: [List<Int>], r: Int, c: Int) -> Int {
  if figures.get(r) is some(row) { row.get(c) else 0 } else { 0 }
}

proof fn loop_leaves_doubt(grid: Grid, source: Table, cells: [List<Count?>], r: Int, c: Int) {
  require moves_only_stars(grid, source, cells)
  require 0 <= r < grid.height, 0 <= c < grid.width, grid.is_on_loop(r, c)

  claim is_in_doubt(source, cells, r, c)

  prove every flow: Flow {
    if grid.allows(flow) and grid.balances(flow) and grid.is_unit(flow) and flow.at(r, c) != 0 {
      is_in_doubt(source, cells, r, c)
    }
  } by {
    guess = moved(grid, source, flow)
    balances_if_adds_up(grid, source, guess, flow)
    prove guess.fits(source, cells)
    prove guess.figures[r][c] != source.figures[r][c]
  }
}

// Whether each small count can go up, and down too unless it's 1.
spec fn allows_every_move(grid: Grid, source: Table) -> Bool {
  has_same_size(grid, source) and every r in 0..grid.height {
    every c in 0..grid.width {
      if 1 <= source.figures[r][c] <= 4 {
        can_rise(grid, r, c) and (source.figures[r][c] == 1 or can_fall(grid, r, c))
      }
    }
  }
}

spec fn difference(grid: Grid, source: Table, guess: Guess) -> Flow {
  opaque

  require has_same_size(grid, source), guess.figures.size == grid.height
  require every row in guess.figures { row.size == grid.width }

  claim is_difference(grid, source, guess, result)

  Flow {
    amounts: range_list(0, grid.height).map(
      r => range_list(0, grid.width).map(
        c => signed(grid, r, c, figure_at(guess.figures, r, c) - figure_at(source.figures, r, c))
      )
    ),
  }
}

proof fn no_loop_leaves_no_doubt(grid: Grid, source: Table, row: Int, column: Int) {
  require allows_every_move(grid, source), 0 <= row < grid.height, 0 <= column < grid.width
  require every flow: Flow {
    if grid.allows(flow) and grid.balances(flow) { flow.at(row, column) == 0 }
  }

  claim not is_in_doubt(source, small_starred(source), row, column)

  prove every guess: Guess {
    if guess.fits(source, small_starred(source)) {
      guess.figures[row][column] == source.figures[row][column]
    }
  } by {
    flow = difference(grid, source, guess)
    balances_if_adds_up(grid, source, guess, flow)
    prove every r in 0..grid.height {
      every c in 0..grid.width {
        if 1 <= source.figures[r][c] <= 4 {
          guess.figures[r][c] >= 1
        } else {
          guess.figures[r][c] == source.figures[r][c]
        }
      }
    }

    prove grid.allows(flow)
  }
}
