// Looks for a trade: a move in which a student goes from one school to another, and perhaps one of
// another category goes back. No Total row changes in a table that has both schools.
//
// Where sums cross, a move has dozens of cells, and moves.stet strays as it adds them one by one.
// But a trade has the same corners in every table, so each step here adds a whole table.
import ./counts { Cell, Table }
import ./effort
import ./equations { FigureId, System }
import ./moves { Move, Shift }
import ./prices { Limit, Price, any_price, keeping_overall_rows }
import ./sums { Place, Sum }

// A table's place in a sum. The weight is 1 for a part, and -1 for the whole.
data Member { at: Size, sum: Size, weight: Int }

// Schools and categories go by numbers, which are the same in all the tables.
type Grid {
  schools: List<Size>,
  categories: List<Size>,
  rows: Map<Size, Size>,
  columns: Map<Size, Size>,
  // It's laid out as the table is, with none for a 0.
  figure_ids: List<List<FigureId?>>,
  // How many of its schools have students.
  extent: Size,
  memberships: List<Member> = [],
}

fn numbered(names: [Text], edit numbers: Map<Text, Size>) -> List<Size> {
  names.map(name => numbers.get_or_insert(name, numbers.size))
}

fn positions(numbers: [Size]) -> Map<Size, Size> {
  Map.of_pairs(List.filled_by(numbers.size, at => (numbers[at], at)))
}

pub type Trader {
  system: read System,
  tables: [Table],
  grids: Map<Size, Grid>,
  // By a sum and a school, the tables of that sum in which the school has students.
  members: Map<(Size, Size), List<Member>>,
}

pub fn Trader.new(system: System, tables: [Table], given: [Sum]) -> Trader {
  var grids = Map<Size, Grid>(), numbers = Map<Text, Size>()
  for at in sums.members(given) {
    schools = numbered(tables[at].names.schools, edit numbers)
    categories = numbered(tables[at].names.categories, edit numbers)
    figure_ids = List.filled(schools.size + 1, List<FigureId?>.filled(categories.size + 1, none))
    (rows, columns) = (positions(schools), positions(categories))
    extent = rows.count((_, row) => tables[at].has_students(row))
    grids[at] = Grid { schools, categories, rows, columns, figure_ids, extent }
  }

  for id, figure in system.figures {
    for Place { at, cell } in figure.places { grids[at].figure_ids[cell.row][cell.column] = id }
  }

  var members = Map<(Size, Size), List<Member>>()
  for number, sum in given {
    for at in sum.parts + [sum.whole] {
      member = Member { at, sum: number, weight: if at == sum.whole { -1 } else { 1 } }
      grids[at].memberships.push(member)
      for row, school in grids[at].schools {
        if tables[at].has_students(row) { members.get_or_insert((number, school), []).push(member) }
      }
    }
  }

  Trader { system, tables, grids, members }
}

// The first school goes up in the first category and down in the second, and the other school does
// the opposite. With no second category, the schools' totals change. With no second school, the
// Total rows do.
data Corners { schools: [Size?; 2], categories: [Size?; 2] }

// Some of the corners, with a bit for each. The first school's are the low two.
type Mask = u8

// One table's share of a trade. `amount` is -1 if it's the other way round there. A corner that's 0
// in this table is left out, and so changes its totals.
data Step {
  at: Size,
  amount: Int,
  mask: Mask = 0,
  shifts: List<Shift> = [],
  price: Price = Price {},
}

// The corners at which a sum has been made too high, and too low. It holds if they're the same.
data Balance { sum: Size, high: Mask = 0, low: Mask = 0 }

// An unfinished trade. Each corner of a sum is shifted in just two of its tables, or in none.
data Draft { shifts: List<Shift> = [], balances: List<Balance> = [], price: Price = Price {} }

fn Draft.after(self, step: Step, grid: Grid) -> Draft {
  var balances = copy @balances
  for Member { sum, weight, .. } in grid.memberships {
    at = balances.find_where(balance => balance.sum == sum) else balances.size
    if at == balances.size { balances.push(Balance { sum }) }
    if weight * step.amount > 0 {
      balances[at].high |= step.mask
    } else {
      balances[at].low |= step.mask
    }
  }

  Draft { shifts: @shifts + step.shifts, balances, price: @price.plus(step.price) }
}

// How many more sums would be off after the step. Returns none if it would shift a corner of one
// the same way twice.
fn Draft.opened_by(self, step: Step, grid: Grid) -> Int? {
  var opened = 0
  for Member { sum, weight, .. } in grid.memberships {
    found = @balances.first_where(balance => balance.sum == sum) else Balance { sum }
    Balance { high, low, .. } = found
    (same, other) = if weight * step.amount > 0 { (high, low) } else { (low, high) }
    if (same & step.mask) != 0 { return none }
    opened += Int((same | step.mask) != other) - Int(same != other)
  }

  opened
}

type Search {
  trader: read Trader,
  prices: [Price],
  star: FigureId,
  // Once a trade is found, only a cheaper one is of interest.
  limit: Limit,
  best: Move? = none,
  // How many drafts this try has made.
  drafts: Int = 0,
}

// Returns none if the step would take a count below 1, or disagrees with the draft.
fn Search.step(self, draft: Draft, corners: Corners, at: Size, amount: Int) -> Step? {
  grid = @trader.grids[at]
  var step = Step { at, amount }, rows = [grid.schools.size; 3], columns = [grid.categories.size; 3]
  var amounts = [[0; 3]; 3]
  for r in 0..2 {
    rows[r] = grid.rows.get(corners.schools[r] else continue) else continue
    for c in 0..2 {
      columns[c] = grid.columns.get(corners.categories[c] else continue) else continue
      if grid.figure_ids[rows[r]][columns[c]] is none { continue }

      step.mask |= u8(1) << (2 * r + c)
      for (row, column) in [(r, c), (r, 2), (2, c), (2, 2)] {
        amounts[row][column] += if r == c { amount } else { -amount }
      }
    }
  }

  for r, row in rows {
    for c, column in columns {
      if amounts[r][c] == 0 { continue }
      id = grid.figure_ids[row][column] else panic("a total of students isn't 0")
      if @trader.tables[at].figures[row][column] + amounts[r][c] < 1 { return none }

      // Cells of other tables, or of this one, may be the same figure.
      earlier = draft.shifts.first_where(shift => shift.figure_id == id)
        else step.shifts.first_where(shift => shift.figure_id == id)
      if earlier is some(shift) {
        if shift.amount != amounts[r][c] { return none }
      } else {
        step.shifts.push(Shift { figure_id: id, amount: amounts[r][c] })
        step.price = step.price.plus(@prices[id])
      }
    }
  }

  step
}

// Mends the sum that leaves the least choice, in each way that it can. If `only` is given, every
// step has to have that amount.
fn Search.extend(edit self, draft: Draft, corners: Corners, only: Int?) {
  trader = @trader
  var gaps = List<(Balance, Mask, [Member])>()
  for balance in draft.balances {
    off = balance.high ^ balance.low
    if off == 0 { continue }
    corner = u8(1) << off.trailing_zeros()
    school = corners.schools[Int(corner > 2)] else panic("a corner has a school")
    gaps.push((balance, corner, trader.members[(balance.sum, school)][..]))
  }

  (balance, corner, members) = gaps.min_by(gap => gap.2.size) else {
    (@best, @limit) = (Move { shifts: draft.shifts, price: draft.price }, Limit.below(draft.price))
    return
  }

  var options = List<(Int, Step)>()
  for Member { at, weight, .. } in members {
    amount = if (balance.high & corner) != 0 { -weight } else { weight }
    if only is some(wanted) and amount != wanted { continue }
    step = @step(draft, corners, at, amount) else continue
    if (step.mask & corner) == 0 or not @limit.allows(draft.price.plus(step.price)) { continue }
    options.push((draft.opened_by(step, trader.grids[at]) else continue, step))
  }

  options.sort_by(((opened, step)) => (opened, step.price))
  for (_, step) in options {
    if @drafts >= if @best is none { effort.drafts_to_find } else { effort.drafts_to_improve } {
      return
    }

    if not @limit.allows(draft.price.plus(step.price)) { continue }
    @drafts += 1
    @extend(draft.after(step, trader.grids[step.at]), corners, only)
  }
}

// Tries to trade the count at `own` with each of these schools, and to make up for it in each of
// these categories. The cheapest first steps go first.
fn Search.try_corners(edit self, own: Place, partners: [Size?], seconds: [Size?]) {
  grid = @trader.grids[own.at]
  var starts = List<(Corners, Step)>()
  for partner in partners {
    for second in seconds {
      corners = Corners {
        schools: [grid.schools[own.cell.row], partner],
        categories: [grid.categories[own.cell.column], second],
      }

      for amount in [1, -1] {
        step = @step(Draft {}, corners, own.at, amount) else continue
        if step.shifts.any(shift => shift.figure_id == @star) { starts.push((corners, step)) }
      }
    }
  }

  starts.sort_by(start => start.1.price)
  var spare = effort.starts_to_improve
  for (corners, step) in starts {
    if not @limit.allows(step.price) or spare == 0 { return }

    // Moving one student seldom meets a dead end, but often hides more than moving two.
    for only in [some(step.amount), none] {
      @drafts = 0
      @extend(Draft {}.after(step, grid), corners, only)
    }

    if @best is not none { spare -= 1 }
  }
}

// The other categories in which the count's school has students, after none at all.
fn Trader.seconds(self, own: Place) -> List<Size?> {
  grid = @grids[own.at]
  var seconds: List<Size?> = [none]
  for column, category in grid.categories {
    if column != own.cell.column and grid.figure_ids[own.cell.row][column] is not none {
      seconds.push(category)
    }
  }

  seconds
}

// Looks for a partner in the count's district, then in its region, and so on, until no Total row
// would be hidden. It starts with the schools that come next. Beyond the district, it only goes on
// to the rest if it has no trade at all.
fn Search.try_count(edit self, own: Place) {
  trader = @trader
  id = trader.grids[own.at].figure_ids[own.cell.row][own.cell.column] else panic("it isn't 0")
  areas = trader.system.figures[id].places
    .filter(place => not trader.tables[place.at].is_total(place.cell))
    .sorted_by(place => trader.grids[place.at].extent)

  seconds = trader.seconds(own)
  @try_corners(own, [none], seconds)
  for level, Place { at, cell } in areas {
    grid = trader.grids[at]
    height = grid.schools.size
    for first in 1..height by effort.partners_at_once {
      var partners = List<Size?>()
      for offset in first..min(first + effort.partners_at_once, height) {
        row = (cell.row + offset) % height
        if grid.figure_ids[row][cell.column] is not none { partners.push(grid.schools[row]) }
      }

      // A second category only saves schools' totals, which isn't worth a long search.
      @try_corners(own, partners, if first == 1 { seconds[..] } else { seconds[..1] })
      if @best?.price.local == 0 { return }
      if @best is not none and level > 0 { break }
    }
  }
}

// Returns the cheapest trade of this star that's found. `prices` has one for each figure.
pub fn Trader.trade(self, star: FigureId, prices: [Price]) -> Move? {
  var search = Search { trader: self, prices, star, limit: keeping_overall_rows }
  Place { at, cell } = @system.figures[star].places[0]
  within = @tables[at].counts_within(cell).map(count => Place { at, cell: count })
  for own in within { search.try_count(own) }

  // If an overall Total row has to change, a partner would only add stars.
  if search.best is none {
    search.limit = any_price
    for own in within { search.try_corners(own, [none], @seconds(own)) }
  }

  search.best
}
