// These hand the checks the plans that a faulty search might make.
import ./counts { Cell }
import ./helpers { cells_at, table_of }
import ./releases { by_sex }
import ./sums { Change }

// The `extra` cells are said to protect the first one.
fn plan_of(extra: [(Size, Size)], falling: [(Size, Size)]) -> Plan {
  cover = Cover { star: Cell { row: 0, column: 0 }, extra: cells_at(extra) }
  Plan { covers: if extra.is_empty() { [] } else { [cover] }, falling: Set.of(cells_at(falling)) }
}

test "a rectangle passes, and a lone star doesn't" {
  source = table_of([[3, 40], [12, 55]])
  expect checked(source, plan_of([(0, 1), (1, 0), (1, 1)], [(0, 1), (1, 0)])) succeeds
  expect checked(source, plan_of([], [])) fails :lone_star
}

test "stars that come in pairs but can be solved are refused, whichever are said to fall" {
  source = table_of(
    each(
      [[1, 1, 9], [3, 3, 9], [9, 9, 9]],
      [[2, 2, 4, 9], [2, 2, 9, 9], [9, 9, 2, 2], [9, 9, 2, 2]],
    )
  )
  stars = source.small_cells()
  for choice in 0..1 << stars.size {
    var falling = Set<Cell>()
    for at, star in stars {
      if (choice >> at) % 2 == 1 { falling.add(star) }
    }

    expect checked(source, Plan { covers: [], falling }) fails :unsafe_star
  }
}

test "a hidden zero is refused" {
  source = table_of([[3, 40], [12, 0]])
  expect checked(source, plan_of([(0, 1), (1, 0), (1, 1)], [(0, 1), (1, 0)])) fails :unsafe_star
}

test "more stars are refused in a table that needs none" {
  rectangle = plan_of([(0, 0), (0, 1), (1, 0), (1, 1)], [(0, 1), (1, 0)])
  expect checked(table_of([[30, 40], [12, 55]]), rectangle) fails :needless_star

  safe = table_of([[2, 3, 9], [3, 4, 9]])
  expect checked(safe, plan_of([], [(0, 1), (1, 0)])) succeeds
  expect checked(safe, plan_of([(0, 2), (1, 2)], [(0, 1), (1, 0), (1, 2)])) fails :needless_star
}

test "a cell that's listed twice, or is small already, is refused" {
  plan = plan_of([(0, 1), (1, 0), (1, 1), each((1, 1), (0, 0))], [(0, 1), (1, 0)])
  expect checked(table_of([[3, 40], [12, 55]]), plan) fails :listed_twice
}

fn in_no_sum() -> Table { table_of([[2, 30], [20, 30]]) }

const corners: List<(Size, Size)> = [(0, 0), (0, 1), (1, 1), (1, 0)]

// Shifts a table's counts, of which the first goes up by `amount`, and leaves its totals alone.
fn round_corners(at: Size, amount: Int) -> List<Change> {
  cells_at(corners).map(cell => {
    Change {
      place: Place { at, cell },
      amount: if cell.row == cell.column { amount } else { -amount },
    }
  })
}

// Of All, Girls, Boys and a table in no sum, hides all the counts of those at these positions.
fn check_by_sex(hidden: [Size], move: List<Change>) -> List<Protected> {
  release = by_sex([[3, 40], [12, 55]], [[9, 38], [14, 50]])
  sources = release.tables + [in_no_sum()]
  covers = List.filled_by(sources.size, at => {
    extra = cells_at(corners).filter(cell => hidden.has(at) and sources[at].at(cell) >= 5)
    List.filled(Int(hidden.has(at)), Cover { star: Cell { row: 0, column: 0 }, extra })
  })

  plan = joint_hiding.Plan { covers, moves: [move] }
  checked_together(sources, release.sums, plan)
}

test "a move between two tables of a sum passes, and any other table is protected by itself" {
  (other, amount) = each((0, 1), (2, -1))
  tables = check_by_sex([1, other], round_corners(1, 1) + round_corners(other, amount))
  expect tables.map(done => done.is_in_sum) == [true, true, true, false]
  expect tables[3] == protect(in_no_sum())
}

test "a move that breaks a sum, a row or a column is refused" {
  expect check_by_sex([1], round_corners(1, 1)) fails :unsafe_star
  expect check_by_sex([1, 2], round_corners(1, 1) + round_corners(2, 1)) fails :unsafe_star

  var move = round_corners(1, 1) + round_corners(2, -1)
  for corner in each([0, 1], [0, 3]) {
    move[corner].amount *= 2
    move[4 + corner].amount *= 2
  }

  expect check_by_sex([1, 2], move) fails :unsafe_star
}

test "a move can take a star down to 1, and no further" {
  expect check_by_sex([1, 2], round_corners(1, -2) + round_corners(2, 2)) succeeds
  half = round_corners(1, -2) + round_corners(2, 2)
  expect check_by_sex([1, 2], half + half) fails :unsafe_star
  expect check_by_sex([1, 2], round_corners(1, -3) + round_corners(2, 3)) fails :unsafe_star
}

test "a star that doesn't move is refused, and so is a move of a cell that's shown" {
  move = round_corners(1, 1) + round_corners(2, -1)
  expect check_by_sex([0, 1, 2], move) fails :unsafe_star
  expect check_by_sex([0, 1, 2], move + round_corners(0, 0)) fails :unsafe_star
  expect check_by_sex([1], move) fails :unsafe_star
  expect check_by_sex([1, 2], move + round_corners(3, 1)) fails :unsafe_star
}
