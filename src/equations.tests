import ./helpers { table_of }

fn holds(system: System) -> Bool {
  system.equations.all(equation => {
    equation.terms.sum(term => term.weight * system.figures[term.figure_id].count) == 0
  })
}

test "each row, column and cell of a sum has an equation, and a table in no sum has none" {
  rows = [[[9, 9], [9, 9]], [[12, 78], [26, 105]], [[3, 40], [12, 55]], [[9, 38], [14, 50]]]
  system = System.of(
    rows.map(counted => table_of(counted.map(row => row.map(count => Count(count))))),
    [Sum { whole: 1, parts: [3, 2] }],
  )
  expect system.figures.size == 3 * 9 and system.equations.size == 3 * 6 + 9
  expect system.equations.count(equation => equation.is_of_sum) == 9
  expect system.figures[..4].map(figure => figure.count) == [12, 78, 90, 26]
  expect holds(system)
}

test "zeros have no figure, and cells that have to be equal share one" {
  tables = [table_of([[3, 40], [12, 55]]), table_of([[3, 40]]), table_of([[0, 0], [12, 55]])]
  system = System.of(tables, [Sum { whole: 0, parts: [1, 2] }])
  expect system.figures.map(figure => figure.count) == [3, 40, 43, 12, 55, 67, 15, 95, 110]
  expect system.figures[0].places.map(place => (place.at, place.cell.row))
    == [(0, 0), (1, 0), (1, 1)]
  expect system.equations.size == 6 and holds(system)
}

test "a figure that's two parts of a sum counts twice" {
  tables = [table_of([[6]]), table_of([[3]]), table_of([[3]])]
  system = System.of(tables, [Sum { whole: 0, parts: [1, 2] }, Sum { whole: 1, parts: [2] }])
  expect system.equations.map(equation => equation.terms)
    == [[Term { figure_id: 0, weight: -1 }, Term { figure_id: 1, weight: 2 }]]
}
