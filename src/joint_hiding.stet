// Chooses the further cells to hide in tables that sums join. Each small count in turn gets a move
// from moves.stet, and the figures that the move shifts are hidden. Where sums cross, Total rows
// cost more than other totals, and trades.stet or chains.stet makes the first offer.
import graph
import ./chains { Chains }
import ./counts { Cell, Table }
import ./equations { FigureId, System }
import ./hiding { Cover }
import ./moves { Finder, Move, Shift }
import ./prices { Price, Reach }
import ./sums { Change, Place, Sum }
import ./trades { Trader }

// `covers` has a list for each table. `moves` lets the plan be checked: every star is in one.
pub data Plan { covers: List<List<Cover>>, moves: List<List<Change>> }

// Puts sums together if they share a table, directly or through other sums.
fn groups(sums: [Sum]) -> List<List<Sum>> {
  var joined = graph.UnionFind.new()
  for sum in sums {
    for part in sum.parts { _ = joined.union(sum.whole, part) }
  }

  var found = Map<Size, List<Sum>>()
  for sum in sums { found.get_or_insert(joined.find(sum.whole), []).push(sum) }

  found.values()
}

// Whether some table is a part of two sums, as a district's girls are of the district and of the
// state's girls.
fn do_cross(sums: [Sum]) -> Bool {
  parts = sums.flat_map(sum => sum.parts)
  Set.of(parts).size < parts.size
}

// The searches that make the first offer where sums cross.
type Crossing { trader: Trader, chains: Chains }

fn Crossing.offer(edit self, star: FigureId, costs: [Price]) -> Move? {
  trade = @trader.trade(star, costs)
  if trade?.price.overall == 0 { return trade }
  chain = @chains.find(star, costs) else return trade
  if trade is some(move) and move.price <= chain.price { move } else { chain }
}

// The last resort, which always works: twice as many students of one school and category in every
// table, along with their totals. Sums go cell by cell, so they all still hold.
fn doubling(system: System, tables: [Table], star: FigureId, costs: [Price]) -> Move {
  own = system.figures[star].places[0]
  home = tables[own.at].names
  within = tables[own.at].counts_within(own.cell).first() else panic("a star isn't 0")
  var doubled = Map<Size, Cell?>(), shifts = List<Shift>()
  for id, figure in system.figures {
    Place { at, cell } = figure.places[0]
    names = tables[at].names
    found = doubled.get_or_insert_by(at, () => Cell {
      row: try names.schools.find(home.schools[within.row]),
      column: try names.categories.find(home.categories[within.column]),
    })

    count = found else continue
    is_affected = (cell.row == count.row or cell.row == names.schools.size)
      and (cell.column == count.column or cell.column == names.categories.size)
    if is_affected and tables[at].at(count) > 0 {
      shifts.push(Shift { figure_id: id, amount: tables[at].at(count) })
    }
  }

  Move.of(shifts, costs)
}

fn Plan.add_covers(edit self, star: Place, hidden: [Place]) {
  for at, places in hidden.group_by(place => place.at) {
    extra = places.map(place => place.cell).sorted_by(cell => (cell.row, cell.column))
    @covers[at].push(Cover { star: star.cell, extra, star_table: star.at })
  }
}

// How many drafts a search may keep at each step.
const proving_width = 4096
const usual_width = 256

fn Plan.add_group(edit self, tables: [Table], sums: [Sum]) {
  system = System.of(tables, sums)
  var kept = Map<Size, Reach>(), crossing: Crossing? = none
  if do_cross(sums) {
    kept = prices.reaches(tables, sums)
    crossing = Crossing {
      trader: Trader(system, tables, sums),
      chains: Chains(system, tables, kept),
    }
  }

  var finder = Finder(system, tables, kept), is_safe = List.filled(system.figures.size, false)
  var has_hidden_more = false
  for star, figure in system.figures {
    if is_safe[star] or not counts.is_small(figure.count) { continue }

    // It's worth a long search to keep the old writer's bytes.
    width = if has_hidden_more { usual_width } else { proving_width }
    offer = if edit crossing is some(searches) { searches.offer(star, finder.prices) } else { none }
    chosen = match offer {
      some(move) if move.price.is_free() => move
      some(move) if has_hidden_more => finder.improved(star, move, usual_width)
      some(move) => finder.free_move(star, width) else finder.improved(star, move, usual_width)
      none => finder.free_move(star, width)
        else finder.cheap_move(star, usual_width)
        else doubling(system, tables, star, finder.prices)
    }

    var changes = List<Change>(), hidden = List<Place>()
    for shift in chosen.shifts {
      places = system.figures[shift.figure_id].places
      is_safe[shift.figure_id] = true
      changes.extend(places.map(place => Change { place, amount: shift.amount }))
      if finder.hide(shift.figure_id) { hidden.extend(places) }
    }

    @moves.push(changes)
    @add_covers(figure.places[0], hidden)
    if not hidden.is_empty() { has_hidden_more = true }
  }
}

// Returns what has to be hidden besides the small counts. Tables that are in no sum are left alone.
pub fn plan(tables: [Table], sums: [Sum]) -> Plan {
  var planned = Plan { covers: List.filled(tables.size, List<Cover>()), moves: [] }
  for group in groups(sums) { planned.add_group(tables, group) }

  planned
}
