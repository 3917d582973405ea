import ./counts { Count }
import ./helpers { table_of }

fn extra_cells(rows: List<List<Count>>) -> List<(Int, Int)> {
  cells = covers(table_of(rows)).flat_map(cover => cover.extra)
  cells.map(cell => (Int(cell.row), Int(cell.column))).sorted()
}

test "a lone star gets the three smallest corners of a rectangle" {
  expect extra_cells([[3, 40, 20], [12, 55, 30], [90, 90, 90]]) == [(0, 2), (1, 0), (1, 2)]
}

test "stars that are already there are used" {
  expect extra_cells([[3, 40, 5], [12, 2, 5], [5, 5, 5]]) == [(0, 1), (1, 0)]
}

test "safe stars need nothing more" {
  expect extra_cells([[0, 5], [5, 100]]).is_empty()
  expect extra_cells([[2, 4, 9], [4, 1, 9]]).is_empty()
  expect extra_cells([[1]]).is_empty()
}

test "zeros are never hidden, and totals only as a last resort" {
  expect extra_cells([[3, 50, 0], [0, 60, 70], [80, 0, 90]])
    == [(0, 1), (1, 1), (1, 2), (2, 0), (2, 2)]
  expect extra_cells([[3, 40]]) == [(0, 1), (1, 1)]
  expect extra_cells([[3, 0], [0, 40]]) == [(2, 2)]
}

test "two stars that add up to 2 aren't safe" {
  expect extra_cells([[1, 1, 20], [3, 3, 30], [9, 9, 9]]) == [(0, 2), (1, 2)]
}

test "a star that links two blocks of stars isn't safe" {
  // Every line has two stars or none. But the first two rows less the first two columns give the 4.
  rows: List<List<Count>> = [[2, 2, 4, 9], [2, 2, 9, 9], [9, 5, 2, 2], [9, 9, 2, 2]]
  expect extra_cells(rows) == [(2, 1)]
}
