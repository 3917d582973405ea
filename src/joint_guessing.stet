// What a reader can work out from all the tables and the sums, and the check of that which every
// run makes. It takes nothing that joint_hiding.stet says on trust, and doesn't use its equations.
import ./counts { Table }
import ./sums { Change, Place, Sum, balances }

// For each table, the positions of the sums that it's in.
fn sums_by_table(tables: [Table], given: [Sum]) -> List<List<Size>> {
  var found = List.filled(tables.size, List<Size>())
  for s, sum in given {
    for at in sum.parts + [sum.whole] { found[at].push(s) }
  }

  found
}

fn keeps_rows(tables: [Table], move: [Change]) -> Bool {
  balances(move.map(change => {
    Place { at, cell } = change.place
    is_total = cell.column == tables[at].names.categories.size
    ((at, cell.row), if is_total { -change.amount } else { change.amount })
  })).is_empty()
}

fn keeps_columns(tables: [Table], move: [Change]) -> Bool {
  balances(move.map(change => {
    Place { at, cell } = change.place
    is_total = cell.row == tables[at].names.schools.size
    ((at, cell.column), if is_total { -change.amount } else { change.amount })
  })).is_empty()
}

fn keeps_sum(tables: [Table], sum: Sum, move: [Change]) -> Bool {
  balances(move.map(change => {
    Place { at, cell } = change.place
    weight = sum.parts.count(part => part == at) - Int(sum.whole == at)
    (tables[at].names.label(cell), weight * change.amount)
  })).is_empty()
}

// Whether every row, column and sum still adds up after the move. It reads only the cells that
// move, and the sums that they're in, since there may be a move for each school.
fn keeps_totals(tables: [Table], given: [Sum], index: [List<Size>], move: [Change]) -> Bool {
  if not move.all(change => tables.get(change.place.at)?.has(change.place.cell) == true) {
    return false
  }

  touched = Set.of(move.flat_map(change => index[change.place.at]))
  keeps_rows(tables, move)
    and keeps_columns(tables, move)
    and touched.all(s => keeps_sum(tables, given[s], move))
}

// Returns the cells that these moves change. Returns none if a move breaks a total or a sum, or
// changes a cell from 0 or to less than 1.
pub fn moved_places(tables: [Table], given: [Sum], moves: [List<Change>]) -> Set<Place>? {
  index = sums_by_table(tables, given)
  var moved = Set<Place>()
  for move in moves {
    if not keeps_totals(tables, given, index, move) { return none }

    for place, amount in balances(move.map(change => (change.place, change.amount))) {
      count = tables[place.at].at(place.cell)
      if count < 1 or count + amount < 1 { return none }
      moved.add(place)
    }
  }

  moved
}
