import ./counts { Cell, Count, Names, Table }
import ./equations { FigureId, System }
import ./moves { Move }
import ./prices { Price }

// Makes a table named T, with the schools S0, S1 and so on, and the categories c0, c1 and so on.
pub fn table_of(rows: List<List<Count>>) -> Table {
  names = Names {
    title: "T",
    schools: List.filled_by(rows.size, row => "S{row}"),
    categories: List.filled_by(rows[0].size, column => "c{column}"),
  }

  Table.of(names, rows) else panic("a test's totals fit")
}

pub fn cells_at(positions: [(Size, Size)]) -> List<Cell> {
  positions.map(((row, column)) => Cell { row, column })
}

// The counts that generated tables are made of.
pub table Group | count: Count {
  nobody        | 0
  one           | 1
  two           | 2
  four          | 4
  five          | 5
  nine          | 9
  many          | 70
}

pub fn first_small(system: System) -> FigureId {
  system.figures.find_where(figure => figure.count < 5) else panic("there's a small count")
}

// The counts of the figures that the move shifts, in order, and negated if they fall.
pub fn signed_counts(system: System, move: Move) -> List<Int> {
  in_order = move.shifts.sorted_by(shift => shift.figure_id)
  in_order.map(shift => shift.amount * system.figures[shift.figure_id].count)
}

// The move has to shift its star, keep every equation, and have its true price.
pub fn check_move(system: System, prices: [Price], star: FigureId, move: Move) {
  amounts = Map.of(move.shifts, shift => (shift.figure_id, shift.amount))
  expect amounts.has(star) and amounts.size == move.shifts.size
  expect amounts.all((id, amount) => amount != 0 and system.figures[id].count + amount >= 1)
  expect system.equations.all(equation => {
    equation.terms.sum(term => term.weight * (amounts.get(term.figure_id) else 0)) == 0
  })

  var price = Price {}
  for id, _ in amounts { price = price.plus(prices[id]) }
  expect move.price == price
}
