// Chooses the further cells to hide in tables that sums join. Each small count in turn gets a move
// from moves.stet, and the figures that the move shifts are hidden. Where sums cross, Total rows
// cost more than other totals, and trades.stet or chains.stet makes the first offer.
// effort.stet says how hard each of them tries.
import graph
import ./chains { Chains }
import ./counts { Cell, Table }
import ./effort { proving_width, usual_width }
import ./equations { FigureId, System }
import ./hiding { Cover }
import ./moves { Finder, Move, Shift }
import ./prices { Price, crossing_prices, plain_prices, reaches_of }
import ./sums { Change, Place, Sum }
import ./trades { Trader }

// `covers` has a list for each table. `moves` lets the plan be checked: every star is in one.
pub data Plan { covers: List<List<Cover>>, moves: List<List<Change>> }

// Puts sums together if they share a table, directly or through other sums.
fn groups(sums: [Sum]) -> List<List<Sum>> {
  var joined = graph.UnionFind.new()
  for sum in sums {
    for part in sum.parts { _ = joined.union(sum.whole, part) }
  }

  var found = Map<Size, List<Sum>>()
  for sum in sums { found.get_or_insert(joined.find(sum.whole), []).push(sum) }

  found.values()
}

// Whether some table is a part of two sums, as a district's girls are of the district and of the
// state's girls.
fn do_cross(sums: [Sum]) -> Bool {
  parts = sums.flat_map(sum => sum.parts)
  Set.of(parts).size < parts.size
}

// The searches that make the first offer where sums cross.
type Crossing { trader: Trader, chains: Chains }

// A chain is only tried if no trade keeps the overall Total rows.
fn Crossing.offer(edit self, star: FigureId, prices: [Price]) -> Move? {
  trade = @trader.trade(star, prices)
  if trade?.price.overall == 0 { return trade }
  chain = @chains.find(star, prices) else return trade
  if trade is some(move) and move.price <= chain.price { move } else { chain }
}

// The last resort, which always works: twice as many students of one school and category in every
// table, along with their totals. Sums go cell by cell, so they all still hold.
fn doubling(system: System, tables: [Table], star: FigureId, prices: [Price]) -> Move {
  own = system.figures[star].places[0]
  home = tables[own.at].names
  within = tables[own.at].counts_within(own.cell).first() else panic("a star isn't 0")
  var doubled = Map<Size, Cell?>(), shifts = List<Shift>()
  for id, figure in system.figures {
    Place { at, cell } = figure.places[0]
    names = tables[at].names
    found = doubled.get_or_insert_by(at, () => Cell {
      row: try names.schools.find(home.schools[within.row]),
      column: try names.categories.find(home.categories[within.column]),
    })

    count = found else continue
    is_affected = (cell.row == count.row or cell.row == names.schools.size)
      and (cell.column == count.column or cell.column == names.categories.size)
    if is_affected and tables[at].at(count) > 0 {
      shifts.push(Shift { figure_id: id, amount: tables[at].at(count) })
    }
  }

  Move.of(shifts, prices)
}

// The searches for one group of joined tables.
type Searches {
  system: read System,
  tables: [Table],
  // It also knows which figures are hidden so far, since those are free.
  finder: Finder,
  // It's none if the sums don't cross.
  crossing: Crossing?,
}

fn Searches.new(system: System, tables: [Table], sums: [Sum]) -> Searches {
  if not do_cross(sums) {
    finder = Finder(system, plain_prices(system, tables))
    return Searches { system, tables, finder, crossing: none }
  }

  reaches = reaches_of(tables, sums)
  finder = Finder(system, crossing_prices(system, tables, reaches))
  trader = Trader(system, tables, sums)
  chains = Chains(system, tables, reaches)
  Searches { system, tables, finder, crossing: Crossing { trader, chains } }
}

// As long as nothing further is hidden, the tables may yet keep the old writer's bytes, and that's
// worth a long search for a free move.
fn Searches.move_for(edit self, star: FigureId, has_hidden_more: Bool) -> Move {
  if edit @crossing is some(crossing) and crossing.offer(star, @finder.prices) is some(offer) {
    if offer.price.is_free() { return offer }
    if not has_hidden_more and @finder.free_move(star, proving_width) is some(free) { return free }
    return @finder.improved(star, offer, usual_width)
  }

  @finder.free_move(star, if has_hidden_more { usual_width } else { proving_width })
    else @finder.cheap_move(star, usual_width)
    else doubling(@system, @tables, star, @finder.prices)
}

// Hides the figures that the move shifts. Returns the cells that weren't hidden before.
fn Searches.hide(edit self, move: Move) -> List<Place> {
  var hidden = List<Place>()
  for shift in move.shifts {
    if @finder.hide(shift.figure_id) { hidden.extend(@system.figures[shift.figure_id].places) }
  }

  hidden
}

fn Plan.add_move(edit self, system: System, move: Move) {
  var changes = List<Change>()
  for Shift { figure_id, amount } in move.shifts {
    for place in system.figures[figure_id].places { changes.push(Change { place, amount }) }
  }

  @moves.push(changes)
}

fn Plan.add_covers(edit self, star: Place, hidden: [Place]) {
  for at, places in hidden.group_by(place => place.at) {
    extra = places.map(place => place.cell).sorted_by(cell => (cell.row, cell.column))
    @covers[at].push(Cover { star: star.cell, extra, star_table: star.at })
  }
}

fn Plan.add_group(edit self, tables: [Table], sums: [Sum]) {
  system = System.of(tables, sums)
  var searches = Searches(system, tables, sums)
  var is_safe = List.filled(system.figures.size, false), has_hidden_more = false
  for star, figure in system.figures {
    if is_safe[star] or not counts.is_small(figure.count) { continue }

    move = searches.move_for(star, has_hidden_more)
    for shift in move.shifts { is_safe[shift.figure_id] = true }

    hidden = searches.hide(move)
    if not hidden.is_empty() { has_hidden_more = true }
    @add_move(system, move)
    @add_covers(figure.places[0], hidden)
  }
}

// Returns what has to be hidden besides the small counts. Tables that are in no sum are left alone.
pub fn plan(tables: [Table], sums: [Sum]) -> Plan {
  var planned = Plan { covers: List.filled(tables.size, List<Cover>()), moves: [] }
  for group in groups(sums) { planned.add_group(tables, group) }

  planned
}
