// These hand the checks the plans that a faulty search might make.
import ./counts { Cell, Count }
import ./helpers { table_of }

fn cells_at(positions: [(Size, Size)]) -> List<Cell> {
  positions.map(((row, column)) => Cell { row, column })
}

// The `extra` cells are said to protect the first one.
fn plan_of(extra: [(Size, Size)], falling: [(Size, Size)]) -> Plan {
  cover = Cover { star: Cell { row: 0, column: 0 }, extra: cells_at(extra) }
  Plan { covers: if extra.is_empty() { [] } else { [cover] }, falling: Set.of(cells_at(falling)) }
}

test "a rectangle passes, and a lone star doesn't" {
  source = table_of([[3, 40], [12, 55]])
  expect checked(source, plan_of([(0, 1), (1, 0), (1, 1)], [(0, 1), (1, 0)])) succeeds
  expect checked(source, plan_of([], [])) fails :lone_star
}

test "stars that come in pairs but can be solved are refused, whichever are said to fall" {
  source = table_of(
    each(
      [[1, 1, 9], [3, 3, 9], [9, 9, 9]],
      [[2, 2, 4, 9], [2, 2, 9, 9], [9, 9, 2, 2], [9, 9, 2, 2]],
    )
  )
  stars = source.small_cells()
  for choice in 0..1 << stars.size {
    var falling = Set<Cell>()
    for at, star in stars {
      if (choice >> at) % 2 == 1 { falling.add(star) }
    }

    expect checked(source, Plan { covers: [], falling }) fails :unsafe_star
  }
}

test "a hidden zero is refused" {
  source = table_of([[3, 40], [12, 0]])
  expect checked(source, plan_of([(0, 1), (1, 0), (1, 1)], [(0, 1), (1, 0)])) fails :unsafe_star
}

test "more stars are refused in a table that needs none" {
  rectangle = plan_of([(0, 0), (0, 1), (1, 0), (1, 1)], [(0, 1), (1, 0)])
  expect checked(table_of([[30, 40], [12, 55]]), rectangle) fails :needless_star

  safe = table_of([[2, 3, 9], [3, 4, 9]])
  expect checked(safe, plan_of([], [(0, 1), (1, 0)])) succeeds
  expect checked(safe, plan_of([(0, 2), (1, 2)], [(0, 1), (1, 0), (1, 2)])) fails :needless_star
}

test "a cell that's listed twice, or is small already, is refused" {
  plan = plan_of([(0, 1), (1, 0), (1, 1), each((1, 1), (0, 0))], [(0, 1), (1, 0)])
  expect checked(table_of([[3, 40], [12, 55]]), plan) fails :listed_twice
}
