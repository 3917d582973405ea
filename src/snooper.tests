// A model of someone who wants to know what's behind the stars. It tries other counts, and keeps
// those that would be published with the same numbers. It shares no code with the program.

pub type Grid = List<List<Int>>

fn with_totals(counts: Grid) -> Grid {
  rows = counts.map(row => row + [row.sum()])
  rows + [List.filled_by(rows[0].size, column => rows.sum(row => row[column]))]
}

// Everyone knows that a star isn't 0.
fn could_be(guess: Int, truth: Int, is_star: Bool) -> Bool {
  if is_star { guess > 0 } else { guess == truth }
}

// The rows that fit this one and its total, and have no count that's off by more than one. If any
// table fits, so does one that's this close, since sums over rows and columns form a network flow.
fn guesses_for_row(row: [Int], stars: [Bool]) -> Grid {
  last = row.size - 1
  var guesses: Grid = [[]]
  for column in 0..last {
    truth = row[column]
    options = [truth - 1, truth, truth + 1].filter(n => could_be(n, truth, stars[column]))
    guesses = guesses.flat_map(start => options.map(n => start + [n]))
  }

  guesses.filter(guess => could_be(guess.sum(), row[last], stars[last]))
}

// Returns the positions of the stars that can have only one value.
pub fn known_stars(counts: Grid, is_star: fn(Int, Int) -> Bool) -> List<(Int, Int)> {
  truth = with_totals(counts)
  stars = List.filled_by(truth.size, r => List.filled_by(truth[r].size, c => is_star(r, c)))

  var guesses: List<Grid> = [[]]
  for r in 0..counts.size {
    options = guesses_for_row(truth[r], stars[r])
    guesses = guesses.flat_map(start => options.map(row => start + [row]))
  }

  last = counts.size
  fitting = guesses.map(guess => with_totals(guess)).filter(guess => {
    every c, total in guess[last] { could_be(total, truth[last][c], stars[last][c]) }
  })

  var known = List<(Int, Int)>()
  for r, row in truth {
    for c, count in row {
      if stars[r][c] and fitting.all(guess => guess[r][c] == count) { known.push((r, c)) }
    }
  }

  known
}

test "the snooper finds a lone star, a pair of ones and a link between blocks" {
  expect known_stars([[3, 40], [12, 55]], (r, c) => r + c == 0) == [(0, 0)]
  expect known_stars([[1, 1], [7, 7]], (r, c) => r < 2 and c < 2).size == 4
  expect known_stars([[1, 2], [7, 7]], (r, c) => r < 2 and c < 2).is_empty()

  linked: Grid = [[2, 2, 4, 9], [2, 2, 9, 9], [9, 9, 2, 2], [9, 9, 2, 2]]
  expect known_stars(linked, (r, c) => r < 4 and c < 4 and linked[r][c] < 5) == [(0, 2)]
}
