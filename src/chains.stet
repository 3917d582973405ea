// Looks for a move among any number of schools that leaves the overall Total rows alone. That's
// needed if no one school can spare a student of just the right sex, race and so on.
//
// It asks moves.stet, but gives it only one category's counts and the overall totals of those, so
// that it has little room to stray. The other totals then follow from the counts.
import ./counts { Cell, Table }
import ./effort
import ./equations { Figure, FigureId, System }
import ./moves { Finder, Move, Shift }
import ./prices { Price, Reaches, crossing_prices, keeping_overall_rows }
import ./sums { Place }

type Column { system: System, finder: Finder }

pub type Chains {
  system: read System,
  tables: [Table],
  reaches: Reaches,
  // Each category's is made when it's first needed.
  columns: Map<Text, Column> = Map(),
}

pub fn Chains.new(system: System, tables: [Table], take reaches: Reaches) -> Chains {
  Chains { system, tables, reaches }
}

fn Chains.column(self, category: Str) -> Column {
  system = @system.among(figure => figure.places.any(place => {
    source = @tables[place.at]
    source.names.categories.get(place.cell.column) == category
      and (not source.is_total(place.cell) or @reaches[place.at] == :overall)
  }))

  Column { finder: Finder(system, crossing_prices(system, @tables, @reaches)), system }
}

// How far each cell moves if these counts do, totals included.
fn with_totals(tables: [Table], figures: [Figure], shifts: [Shift]) -> Map<Place, Int> {
  var amounts = Map<Place, Int>()
  for shift in shifts {
    for Place { at, cell } in figures[shift.figure_id].places {
      if tables[at].is_total(cell) { continue }
      for row in [cell.row, tables[at].names.schools.size] {
        for column in [cell.column, tables[at].names.categories.size] {
          amounts.get_or_insert(Place { at, cell: Cell { row, column } }, 0) += shift.amount
        }
      }
    }
  }

  amounts
}

fn shifts_of(system: System, amounts: Map<Place, Int>) -> List<Shift> {
  var shifts = List<Shift>()
  for id, figure in system.figures {
    amount = amounts.get(figure.places[0]) else 0
    if amount != 0 { shifts.push(Shift { figure_id: id, amount }) }
  }

  shifts
}

// `prices` has one for each figure.
pub fn Chains.find(edit self, star: FigureId, prices: [Price]) -> Move? {
  place = @system.figures[star].places[0]
  for cell in @tables[place.at].counts_within(place.cell) {
    category = @tables[place.at].names.categories[cell.column]
    if not @columns.has(category) { @columns[category] = @column(category) }

    edit column = @columns[category]
    count = Place { ..place, cell }
    id = column.system.figures.find_where(figure => figure.places.has(count))
      else panic("a count is in its column")
    move = column.finder.move_within(id, keeping_overall_rows, effort.chain_width) else continue
    amounts = with_totals(@tables, column.system.figures, move.shifts)

    // The count may have moved within the total that's the star.
    if (amounts.get(place) else 0) == 0 { continue }

    return Move.of(shifts_of(@system, amounts), prices)
  }

  none
}
