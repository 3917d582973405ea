// What a reader can work out from all the tables and the sums, and the check of that which every
// run makes. It takes nothing that joint_hiding.stet says on trust, and doesn't use its equations.
import ./counts { Cell, Count, Label, Table }
import ./guessing { Guess }
import ./sums { Change, Place, Sum, balances, figure_at }

part proofs/joint_guessing

// A reader's guess at the figures of all the tables.
pub spec data Guesses { tables: List<Guess> }

spec fn Guesses.students(self, sources: [Table], at: Int, label: Label) -> Int {
  if sources.get(at) is some(source) and @tables.get(at) is some(guess) {
    sums.students(source.names, guess.figures, label)
  } else {
    0
  }
}

pub spec fn Guesses.keeps(self, sources: [Table], sum: Sum) -> Bool {
  every label: Label {
    @students(sources, sum.whole, label) == sum.parts.sum(at => @students(sources, at, label))
  }
}

// Whether each table's guess fits what's published of it, and together they keep every sum.
pub spec fn Guesses.fits(
  self,
  sources: [Table],
  cells: [List<List<Count?>>],
  given: [Sum],
) -> Bool {
  @tables.size == sources.size
    and cells.size == sources.size
    and (every at, guess in @tables { guess.fits(sources[at], cells[at]) })
    and every sum in given { @keeps(sources, sum) }
}

pub spec fn Guesses.differs(self, sources: [Table], at: Int, r: Int, c: Int) -> Bool {
  sources.get(at) is some(source)
    and @tables.get(at) is some(guess)
    and figure_at(guess.figures, r, c) != figure_at(source.figures, r, c)
}

// Whether some guess at all the tables fits and is wrong about this cell.
pub spec fn is_in_doubt(
  sources: [Table],
  cells: [List<List<Count?>>],
  given: [Sum],
  at: Int,
  r: Int,
  c: Int,
) -> Bool {
  any guesses: Guesses {
    guesses.fits(sources, cells, given) and guesses.differs(sources, at, r, c)
  }
}

// Whether no star can be worked out, however a reader combines rows, columns and sums.
pub spec fn is_safe(sources: [Table], cells: [List<List<Count?>>], given: [Sum]) -> Bool {
  every at, rows in cells {
    every r, row in rows {
      every c, cell in row {
        cell is not none or is_in_doubt(sources, cells, given, at, r, c)
      }
    }
  }
}

// For each table, the positions of the sums that it's in.
fn sums_by_table(tables: [Table], given: [Sum]) -> List<List<Size>> {
  claim is_index_of(result, tables.size, given)

  var found = List.filled(tables.size, List<Size>())
  for s, sum in given {
    members = sum.parts + [sum.whole]
    for done, at in members {
      invariant every other in members[..done] { other < found.size and found[other].has(s) }

      found[at].push(s)
    }
  }

  found
}

fn keeps_rows(tables: [Table], move: [Change]) -> Bool {
  proved require is_inside(tables, move)

  claim if result {
    every at: Size, row: Size { row_gap(tables, move, at, row) == 0 }
  }

  amounts = move.map(change => {
    Place { at, cell } = change.place
    is_total = cell.column == tables[at].names.categories.size
    ((at, cell.row), if is_total { -change.amount } else { change.amount })
  })

  prove every at: Size, row: Size {
    sums.net(amounts, (at, row)) == row_gap(tables, move, at, row)
  }

  balances(amounts).is_empty()
}

fn keeps_columns(tables: [Table], move: [Change]) -> Bool {
  proved require is_inside(tables, move)

  claim if result {
    every at: Size, column: Size { column_gap(tables, move, at, column) == 0 }
  }

  amounts = move.map(change => {
    Place { at, cell } = change.place
    is_total = cell.row == tables[at].names.schools.size
    ((at, cell.column), if is_total { -change.amount } else { change.amount })
  })

  prove every at: Size, column: Size {
    sums.net(amounts, (at, column)) == column_gap(tables, move, at, column)
  }

  balances(amounts).is_empty()
}

fn keeps_sum(tables: [Table], sum: Sum, move: [Change]) -> Bool {
  proved require is_inside(tables, move)

  claim if result { has_no_gap(tables, sum, move) }

  amounts = move.map(change => {
    Place { at, cell } = change.place
    weight = sum.parts.count(part => part == at) - Int(sum.whole == at)
    (tables[at].names.label(cell), weight * change.amount)
  })

  prove every label: Label {
    sums.net(amounts, label) == sum_gap(tables, sum, move, label)
  }

  balances(amounts).is_empty()
}

// Whether every row, column and sum still adds up after the move. It reads only the cells that
// move, and the sums that they're in, since there may be a move for each school.
fn keeps_totals(tables: [Table], given: [Sum], index: [List<Size>], move: [Change]) -> Bool {
  proved require is_index_of(index, tables.size, given)

  claim if result { is_balanced(tables, given, move) }

  if not move.all(change => tables.get(change.place.at)?.has(change.place.cell) == true) {
    return false
  }

  if not keeps_rows(tables, move) or not keeps_columns(tables, move) { return false }

  var checked = Set<Size>()
  for done, change in move {
    invariant every s in checked { s < given.size and has_no_gap(tables, given[s], move) }
    invariant every earlier in move[..done] {
      every s in index[earlier.place.at] { checked.has(s) }
    }

    spec before = checked
    touched = index[change.place.at]
    for at, s in touched {
      invariant every other in checked {
        other < given.size and has_no_gap(tables, given[other], move)
      }

      invariant checked.has_all(before) and every other in touched[..at] { checked.has(other) }

      if checked.add(s) and not keeps_sum(tables, given[s], move) { return false }
    }
  }

  prove every s in 0..given.size { has_no_gap(tables, given[s], move) } by {
    if not checked.has(s) { untouched_sum_has_no_gap(tables, given[s], move) }
  }

  true
}

// Returns the cells that the move changes, or none if one of them is 0 or would be less than 1.
fn changed_places(tables: [Table], move: [Change]) -> List<Place>? {
  proved require is_inside(tables, move)

  claim if result is some(places) {
    leaves_students(tables, move)
      and every place: Place { places.has(place) == shifts(move, place) }
  }

  amounts = move.map(change => (change.place, change.amount))
  prove every place: Place {
    sums.net(amounts, place) == shift(move, place.at, place.cell.row, place.cell.column)
  }

  found = balances(amounts)
  for place, amount in found {
    count = tables[place.at].at(place.cell)
    if count < 1 or count + amount < 1 { return none }
  }

  found.keys()
}

// Returns the cells that these moves change, or none if one of them is no move that a reader could
// believe.
pub fn moved_places(tables: [Table], given: [Sum], moves: [List<Change>]) -> Set<Place>? {
  claim if result is some(moved) { all_vary(tables, given, moved) }

  index = sums_by_table(tables, given)
  var moved = Set<Place>()
  for done, move in moves {
    invariant are_all_moved(tables, given, moves[..done], moved)

    if not keeps_totals(tables, given, index, move) { return none }
    moved.extend(try changed_places(tables, move))
  }

  proof moves_make_guesses(tables, given, moves, moved)
  moved
}
