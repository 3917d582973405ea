// Looks for a trade: a move in which a student goes from one school to another, and perhaps one of
// another category goes back. No Total row changes in a table that has both schools.
//
// Where sums cross, a move has dozens of cells, and moves.stet strays as it adds them one by one.
// But a trade has the same corners in every table, so each step here adds a whole table.
import ./corners { Corner, Line, Mask, effects_of, first_in }
import ./counts { Cell, Table }
import ./effort
import ./equations { FigureId, System }
import ./moves { Move, Shift }
import ./prices { Limit, Price, any_price, keeping_overall_rows }
import ./sums { Place, Sum }

// A table's place in a sum. The weight is 1 for a part, and -1 for the whole.
data Member { at: Size, sum: Size, weight: Int }

// Schools and categories go by numbers, which are the same in all the tables.
type Grid {
  schools: List<Size>,
  categories: List<Size>,
  rows: Map<Size, Size>,
  columns: Map<Size, Size>,
  // It's laid out as the table is, with none for a 0.
  figure_ids: List<List<FigureId?>>,
  // How many of its schools have students.
  extent: Size,
  memberships: List<Member> = [],
}

fn numbered(names: [Text], edit numbers: Map<Text, Size>) -> List<Size> {
  names.map(name => numbers.get_or_insert(name, numbers.size))
}

fn positions(numbers: [Size]) -> Map<Size, Size> {
  Map.of_pairs(List.filled_by(numbers.size, at => (numbers[at], at)))
}

pub type Trader {
  system: read System,
  tables: [Table],
  grids: Map<Size, Grid>,
  // By a sum and a school, the tables of that sum in which the school has students.
  members: Map<(Size, Size), List<Member>>,
}

pub fn Trader.new(system: System, tables: [Table], given: [Sum]) -> Trader {
  var grids = Map<Size, Grid>(), numbers = Map<Text, Size>()
  for at in sums.members(given) {
    schools = numbered(tables[at].names.schools, edit numbers)
    categories = numbered(tables[at].names.categories, edit numbers)
    figure_ids = List.filled(schools.size + 1, List<FigureId?>.filled(categories.size + 1, none))
    (rows, columns) = (positions(schools), positions(categories))
    extent = rows.count((_, row) => tables[at].has_students(row))
    grids[at] = Grid { schools, categories, rows, columns, figure_ids, extent }
  }

  for id, figure in system.figures {
    for Place { at, cell } in figure.places { grids[at].figure_ids[cell.row][cell.column] = id }
  }

  var members = Map<(Size, Size), List<Member>>()
  for number, sum in given {
    for at in sum.parts + [sum.whole] {
      member = Member { at, sum: number, weight: if at == sum.whole { -1 } else { 1 } }
      grids[at].memberships.push(member)
      for row, school in grids[at].schools {
        if tables[at].has_students(row) { members.get_or_insert((number, school), []).push(member) }
      }
    }
  }

  Trader { system, tables, grids, members }
}

// A trade's two schools or its two categories, by their numbers. The star is in its own.
data Pair { own: Size, other: Size? }

table Pair.at(self, line: Line) -> Size? {
  _ | :own   => @own
  _ | :other => @other
  _ | :total => none
}

data Trade { schools: Pair, categories: Pair }

// Where a pair and the totals are among a table's rows or its columns. The table may lack either.
data Positions { own: Size?, other: Size?, total: Size }

fn Positions.of(pair: Pair, by_number: Map<Size, Size>) -> Positions {
  other = if pair.other is some(number) { by_number.get(number) } else { none }
  Positions { own: by_number.get(pair.own), other, total: by_number.size }
}

table Positions.at(self, line: Line) -> Size? {
  _ | :own   => @own
  _ | :other => @other
  _ | :total => @total
}

fn Grid.corners_with_students(self, rows: Positions, columns: Positions) -> Mask {
  var mask: Mask = 0
  for corner in Corner.all {
    row = rows.at(corner.row) else continue
    column = columns.at(corner.column) else continue
    if @figure_ids[row][column] is not none { mask |= corner.bit }
  }

  mask
}

// One table's share of a trade. `amount` is -1 if it's the other way round there. `mask` has the
// corners that aren't 0 there.
data Step { at: Size, amount: Int, mask: Mask, shifts: List<Shift> = [], price: Price = Price {} }

// The corners at which a sum has been made too high, and too low. It holds if they're the same.
data Balance { sum: Size, high: Mask = 0, low: Mask = 0 }

// An unfinished trade. Each corner of a sum is shifted in just two of its tables, or in none.
data Draft { shifts: List<Shift> = [], balances: List<Balance> = [], price: Price = Price {} }

fn Draft.after(self, step: Step, grid: Grid) -> Draft {
  var balances = copy @balances
  for Member { sum, weight, .. } in grid.memberships {
    at = balances.find_where(balance => balance.sum == sum) else balances.size
    if at == balances.size { balances.push(Balance { sum }) }
    if weight * step.amount > 0 {
      balances[at].high |= step.mask
    } else {
      balances[at].low |= step.mask
    }
  }

  Draft { shifts: @shifts + step.shifts, balances, price: @price.plus(step.price) }
}

// How many more sums would be off after the step. Returns none if it would shift a corner of one
// the same way twice.
fn Draft.opened_by(self, step: Step, grid: Grid) -> Int? {
  var opened = 0
  for Member { sum, weight, .. } in grid.memberships {
    found = @balances.first_where(balance => balance.sum == sum) else Balance { sum }
    Balance { high, low, .. } = found
    (same, other) = if weight * step.amount > 0 { (high, low) } else { (low, high) }
    if (same & step.mask) != 0 { return none }
    opened += Int((same | step.mask) != other) - Int(same != other)
  }

  opened
}

type Search {
  trader: read Trader,
  prices: [Price],
  star: FigureId,
  // Once a trade is found, only a cheaper one is of interest.
  limit: Limit,
  best: Move? = none,
  // How many drafts this try has made.
  drafts: Int = 0,
}

fn Search.can_afford(self, draft: Draft, step: Step) -> Bool {
  @limit.allows(draft.price.plus(step.price))
}

fn Search.drafts_allowed(self) -> Int {
  if @best is none { effort.drafts_to_find } else { effort.drafts_to_improve }
}

// Returns none if the step would take a count below 1, or disagrees with the draft.
fn Search.step(self, draft: Draft, trade: Trade, at: Size, amount: Int) -> Step? {
  (grid, source) = (@trader.grids[at], @trader.tables[at])
  rows = Positions.of(trade.schools, grid.rows)
  columns = Positions.of(trade.categories, grid.columns)
  var step = Step { at, amount, mask: grid.corners_with_students(rows, columns) }
  for effect in effects_of(step.mask) {
    row = rows.at(effect.row) else panic("a corner with students has a row")
    column = columns.at(effect.column) else panic("a corner with students has a column")
    id = grid.figure_ids[row][column] else panic("a total of students isn't 0")
    shift = Shift { figure_id: id, amount: amount * effect.amount }
    if source.figures[row][column] + shift.amount < 1 { return none }

    // Cells of other tables, or of this one, may be the same figure.
    found = draft.shifts.first_where(earlier => earlier.figure_id == id)
      else step.shifts.first_where(earlier => earlier.figure_id == id)
    if found is some(earlier) {
      if earlier != shift { return none }
    } else {
      step.shifts.push(shift)
      step.price = step.price.plus(@prices[id])
    }
  }

  step
}

// A corner at which a sum is off, and the tables of that sum that might mend it.
type Gap { corner: Corner, is_high: Bool, members: [Member] }

// The gap that leaves the least choice. Returns none if every sum holds.
fn Trader.narrowest_gap(self, draft: Draft, trade: Trade) -> Gap? {
  from self

  var gaps = List<Gap>()
  for Balance { sum, high, low } in draft.balances {
    corner = first_in(high ^ low) else continue
    school = trade.schools.at(corner.row) else panic("a corner has a school")
    gaps.push(Gap { corner, is_high: corner.is_in(high), members: @members[(sum, school)] })
  }

  gaps.min_by(gap => gap.members.size)
}

// Mends the narrowest gap in each way that it can, and first in those that leave the fewest sums
// off. If `only` is given, every step has to have that amount.
fn Search.extend(edit self, draft: Draft, trade: Trade, only: Int?) {
  trader = @trader
  gap = trader.narrowest_gap(draft, trade) else {
    (@best, @limit) = (Move { shifts: draft.shifts, price: draft.price }, Limit.below(draft.price))
    return
  }

  var options = List<(Int, Step)>()
  for Member { at, weight, .. } in gap.members {
    amount = if gap.is_high { -weight } else { weight }
    if only is some(wanted) and amount != wanted { continue }
    step = @step(draft, trade, at, amount) else continue
    if not gap.corner.is_in(step.mask) or not @can_afford(draft, step) { continue }
    options.push((draft.opened_by(step, trader.grids[at]) else continue, step))
  }

  options.sort_by(((opened, step)) => (opened, step.price))
  for (_, step) in options {
    if @drafts >= @drafts_allowed() { return }
    if not @can_afford(draft, step) { continue }
    @drafts += 1
    @extend(draft.after(step, trader.grids[step.at]), trade, only)
  }
}

// Tries to trade the count at `own` with each of these schools, and to make up for it in each of
// these categories. The cheapest first steps go first.
fn Search.try_trades(edit self, own: Place, partners: [Size?], seconds: [Size?]) {
  grid = @trader.grids[own.at]
  var starts = List<(Trade, Step)>()
  for partner in partners {
    for second in seconds {
      trade = Trade {
        schools: Pair { own: grid.schools[own.cell.row], other: partner },
        categories: Pair { own: grid.categories[own.cell.column], other: second },
      }

      for amount in [1, -1] {
        step = @step(Draft {}, trade, own.at, amount) else continue
        if step.shifts.any(shift => shift.figure_id == @star) { starts.push((trade, step)) }
      }
    }
  }

  starts.sort_by(((_, step)) => step.price)
  var spare = effort.starts_to_improve
  for (trade, step) in starts {
    if not @limit.allows(step.price) or spare == 0 { return }

    // Moving one student seldom meets a dead end, but often hides more than moving two.
    for only in [some(step.amount), none] {
      @drafts = 0
      @extend(Draft {}.after(step, grid), trade, only)
    }

    if @best is not none { spare -= 1 }
  }
}

// The other categories in which the count's school has students, after none at all.
fn Trader.seconds(self, own: Place) -> List<Size?> {
  grid = @grids[own.at]
  var seconds: List<Size?> = [none]
  for column, category in grid.categories {
    if column != own.cell.column and grid.figure_ids[own.cell.row][column] is not none {
      seconds.push(category)
    }
  }

  seconds
}

// The count's places in its district, its region and so on, from the smallest table to the largest.
fn Trader.areas(self, own: Place) -> List<Place> {
  id = @grids[own.at].figure_ids[own.cell.row][own.cell.column] else panic("it isn't 0")
  @system.figures[id].places
    .filter(place => not @tables[place.at].is_total(place.cell))
    .sorted_by(place => @grids[place.at].extent)
}

// A batch of the schools that have students in the count's category. It begins this many rows below
// the count, and goes round from the last row to the first.
fn Trader.partners(self, area: Place, distance: Int) -> List<Size?> {
  grid = @grids[area.at]
  var partners = List<Size?>()
  for offset in distance..min(distance + effort.partners_at_once, grid.schools.size) {
    row = (area.cell.row + offset) % grid.schools.size
    if grid.figure_ids[row][area.cell.column] is not none { partners.push(grid.schools[row]) }
  }

  partners
}

// When to stop looking for a partner in an area.
type Goal = any_trade | total_rows_kept

fn Search.has_reached(self, goal: Goal) -> Bool {
  match goal {
    :any_trade => @best is not none
    :total_rows_kept => @best?.price.local == 0
  }
}

// Tries the schools that come next after the count's, and then the area's others until it reaches
// the goal. Returns whether the search is over, because it has tried some and keeps the Total rows.
fn Search.try_area(edit self, own: Place, area: Place, seconds: [Size?], goal: Goal) -> Bool {
  trader = @trader
  height = trader.grids[area.at].schools.size
  if height == 1 { return false }

  @try_trades(own, trader.partners(area, distance: 1), seconds)

  // A second category only saves schools' totals, which isn't worth a long search.
  for distance in 1 + effort.partners_at_once..height by effort.partners_at_once {
    if @has_reached(goal) { break }
    @try_trades(own, trader.partners(area, distance), seconds: [none])
  }

  @has_reached(:total_rows_kept)
}

// Tries the count with no partner, then with those in its district, then in its region, and so on.
fn Search.try_count(edit self, own: Place) {
  seconds = @trader.seconds(own)
  @try_trades(own, partners: [none], seconds)

  areas = @trader.areas(own)
  if @try_area(own, areas[0], seconds, goal: :total_rows_kept) { return }
  for wider in areas[1..] {
    if @try_area(own, wider, seconds, goal: :any_trade) { return }
  }
}

// Returns the cheapest trade of this star that's found. `prices` has one for each figure.
pub fn Trader.trade(self, star: FigureId, prices: [Price]) -> Move? {
  var search = Search { trader: self, prices, star, limit: keeping_overall_rows }
  Place { at, cell } = @system.figures[star].places[0]
  within = @tables[at].counts_within(cell).map(count => Place { at, cell: count })
  for own in within { search.try_count(own) }

  // If an overall Total row has to change, a partner would only add stars.
  if search.best is none {
    search.limit = any_price
    for own in within { search.try_trades(own, partners: [none], @seconds(own)) }
  }

  search.best
}
