// Looks for a move: a change to some figures after which every equation still holds, and every star
// is still at least 1. If all of those figures are hidden, a reader can't be sure of any of them.
//
// In one table a move is a loop, and hiding.stet finds the best. With sums it can branch, and can
// shift a figure by more than one, and no quick method is known that's always right. So this shifts
// the star by one, picks an equation that's then off, and tries each figure that would bring it
// nearer, until none is off. Each step keeps only the most promising drafts, and the search starts
// again with more of them for as long as effort.stet allows.
import ./counts { Count }
import ./effort
import ./equations { Equation, FigureId, System }
import ./prices { Limit, Price, any_price, free_only }

// Drafts are ranked by their bulk and not by their prices, or one that needs a total would never be
// kept. A total is also a cell, so it has the bulk of three counts. That ratio is a rule of thumb:
// a total should be worth a short detour, and not a long one. The unit is 20 so that a cell's bulk
// can be halved, and a total's 60 shared among up to six sums, with nothing lost to rounding.
const cell_bulk = 20

fn bulk_of(price: Price) -> Int { cell_bulk * (price.cells + 2 * price.totals) }

// An open gap counts for as much as a total, or a draft would sooner wander through the stars for
// nothing than pay to close it. But a figure that's in many sums opens a gap in each, so those
// share one gap's bulk, or no draft would shift it.
fn gap_bulks(system: System) -> List<Int> {
  var sum_counts = List.filled(system.figures.size, 0)
  for equation in system.equations {
    for term in equation.terms { sum_counts[term.figure_id] += Int(equation.is_of_sum) }
  }

  system.equations.map(equation => {
    most = equation.terms.map(term => sum_counts[term.figure_id]).max() else panic("it has terms")
    bulk_of(Price { totals: 1, cells: 1 }) / if equation.is_of_sum { most } else { 1 }
  })
}

pub data Shift { figure_id: FigureId, amount: Int }

pub data Move { shifts: List<Shift>, price: Price }

// `prices` has one for each figure.
pub fn Move.of(take shifts: List<Shift>, prices: [Price]) -> Move {
  var price = Price {}
  for shift in shifts { price = price.plus(prices[shift.figure_id]) }

  Move { shifts, price }
}

// How far an equation is off.
data Gap { equation: Size, amount: Int }

// Each equation has two lists of steps: for when it's too low, and for when it's too high.
fn Gap.side(self) -> Size { 2 * @equation + Int(@amount > 0) }

// An unfinished move. The star's shift is first, and the gaps are in the order of their equations.
data Draft { shifts: List<Shift> = [], gaps: List<Gap> = [], price: Price = Price {} }

fn Draft.shift_of(self, id: FigureId) -> Int {
  @shifts.first_where(shift => shift.figure_id == id)?.amount else 0
}

pub type Finder {
  counts: List<Count>,
  // A figure that's hidden costs nothing.
  pub readonly prices: List<Price>,
  // The gaps that each figure opens by going up by one.
  effects: List<List<Gap>>,
  // The steps that narrow a gap, by its side and cheapest first. Of those that cost nothing, the
  // last to be hidden comes first, since it's likely to have stars around it.
  steps: List<List<Shift>>,
  gap_bulks: List<Int>,
  // The work that's left for wide passes, which all the searches share.
  reserve: Int = effort.first_reserve,
}

// `prices` has one for each figure.
pub fn Finder.new(system: System, take prices: List<Price>) -> Finder {
  var effects = List.filled(prices.size, List<Gap>())
  var steps = List.filled(2 * system.equations.size, List<Shift>())
  for equation, Equation { terms, .. } in system.equations {
    for term in terms.sorted_by(term => prices[term.figure_id]) {
      effects[term.figure_id].push(Gap { equation, amount: term.weight })
      for amount in [1, -1] {
        if system.figures[term.figure_id].count + amount < 1 { continue }
        narrowed = Gap { equation, amount: -amount * term.weight }
        steps[narrowed.side()].push(Shift { figure_id: term.figure_id, amount })
      }
    }
  }

  Finder {
    counts: system.figures.map(figure => figure.count),
    prices,
    effects,
    steps,
    gap_bulks: gap_bulks(system),
  }
}

// Returns false if the figure was hidden already.
pub fn Finder.hide(edit self, id: FigureId) -> Bool {
  if replace(edit @prices[id], Price {}).is_free() { return false }

  for effect in @effects[id] {
    for amount in [1, -1] {
      edit steps = @steps[Gap { ..effect, amount }.side()]
      at = steps.find_where(step => step.figure_id == id) else panic("a larger count can fall")
      steps.insert(0, steps.remove(at))
    }
  }

  true
}

// A step may not undo an earlier one, or take a star below 1.
fn Finder.allows(self, draft: Draft, step: Shift) -> Bool {
  so_far = draft.shift_of(step.figure_id)
  so_far * step.amount >= 0 and @counts[step.figure_id] + so_far + step.amount >= 1
}

fn Finder.after(self, draft: Draft, step: Shift) -> Draft {
  var shifts = copy draft.shifts, gaps = copy draft.gaps, price = draft.price
  if edit shifts.first_where(shift => shift.figure_id == step.figure_id) is some(shift) {
    shift.amount += step.amount
  } else {
    shifts.push(step)
    price = price.plus(@prices[step.figure_id])
  }

  for Gap { equation, amount } in @effects[step.figure_id] {
    at = gaps.partition_point(gap => gap.equation < equation)
    if gaps.get(at)?.equation != equation { gaps.insert(at, Gap { equation, amount: 0 }) }
    gaps[at].amount += amount * step.amount
    if gaps[at].amount == 0 { _ = gaps.remove(at) }
  }

  Draft { shifts, gaps, price }
}

// The lower a draft's rank, the more promising it is.
type Rank = (Int, Int)

// Returns none if the draft can't be finished within the limit.
fn Finder.rank(self, draft: Draft, limit: Limit) -> Rank? {
  var bulk = bulk_of(draft.price), students = draft.price.students
  for gap in draft.gaps {
    next = try @steps[gap.side()].first_where(step => @allows(draft, step))
    least = if draft.shift_of(next.figure_id) == 0 { @prices[next.figure_id] } else { Price {} }
    if not limit.allows(draft.price.plus(least)) { return none }

    // One figure may close several gaps, so each is given only half of its price.
    bulk += bulk_of(least) / 2 + @gap_bulks[gap.equation] * gap.amount.abs()
    students += least.students / 2
  }

  (bulk, students)
}

// The steps that narrow a gap, and that the draft can afford.
fn Finder.options(self, draft: Draft, gap: Gap, limit: Limit) -> [Shift] {
  steps = @steps[gap.side()][..]
  steps[..steps.partition_point(step => limit.allows(draft.price.plus(@prices[step.figure_id])))]
}

type Search {
  finder: read Finder,
  // Once a move is found, only a cheaper one is of interest.
  limit: Limit,
  best: Move? = none,
  work: Int = 0,
  // The least that this pass has paid for a set of gaps, with the star going up or else down.
  paid: Map<(Bool, List<Gap>), Price> = Map(),
  has_skipped: Bool = false,
}

fn Search.add(edit self, draft: Draft, step: Shift, edit found: List<(Rank, Draft)>) {
  next = @finder.after(draft, step)
  @work += next.shifts.size + next.gaps.size
  if not @limit.allows(next.price) { return }
  if next.gaps.is_empty() {
    (@best, @limit) = (Move { shifts: next.shifts, price: next.price }, Limit.below(next.price))
  } else if @finder.rank(next, @limit) is some(rank) {
    found.push((rank, next))
  }
}

// Tries up to `most` ways to narrow the gap that has the fewest.
fn Search.extend(edit self, draft: Draft, most: Int, edit found: List<(Rank, Draft)>) {
  (finder, limit) = (@finder, @limit)
  gap = draft.gaps.min_by(open => finder.options(draft, open, limit).size)
    else panic("a draft has a gap")

  var tried = 0
  for step in finder.options(draft, gap, limit) {
    if not finder.allows(draft, step) { continue }
    if tried == most {
      @has_skipped = true
      break
    }

    tried += 1
    @add(draft, step, edit found)
  }
}

// Keeps the `width` most promising drafts, apart from those whose gaps were reached as cheaply.
fn Search.narrowed(edit self, take found: List<(Rank, Draft)>, width: Int) -> List<Draft> {
  found.sort_by(ranked => ranked.0)
  var kept = List<Draft>()
  for (_, draft) in take found {
    key = (draft.shifts[0].amount > 0, copy draft.gaps)
    if @paid.get(key) is some(price) and price <= draft.price { continue }
    if kept.size == width {
      @has_skipped = true
      break
    }

    @paid[key] = draft.price
    kept.push(draft)
  }

  kept
}

fn Search.has_free_move(self) -> Bool { @best is some(move) and move.price.is_free() }

// Returns whether it left nothing untried.
fn Search.pass(edit self, star: FigureId, width: Int, allowed: Int) -> Bool {
  max_work = @work + allowed
  @has_skipped = false
  @paid.clear()

  var found = List<(Rank, Draft)>()
  @add(Draft {}, Shift { figure_id: star, amount: 1 }, edit found)
  if @finder.counts[star] > 1 {
    @add(Draft {}, Shift { figure_id: star, amount: -1 }, edit found)
  }

  while not found.is_empty() {
    if @work > max_work { return false }
    for ahead, draft in @narrowed(replace(edit found, []), width) {
      @extend(draft, effort.steps_allowed(width, ahead), edit found)
    }
  }

  not @has_skipped
}

// Looks for the cheapest move of this star within the limit.
pub fn Finder.move_within(edit self, star: FigureId, limit: Limit, max_width: Int) -> Move? {
  var search = Search { finder: self, limit }, width = effort.first_width
  while width <= max_width and (width <= effort.assured_width or search.work < @reserve) {
    if search.pass(star, width, effort.work_allowed(width)) or search.has_free_move() { break }

    width *= effort.widening
  }

  (best, work) = (take search.best, search.work)
  @reserve = max(@reserve - work, 0) + effort.reserve_per_search
  best
}

// Looks for a move of this star that needs nothing more to be hidden.
pub fn Finder.free_move(edit self, star: FigureId, max_width: Int) -> Move? {
  @move_within(star, free_only, max_width)
}

// Looks for the move of this star that needs the least to be hidden.
pub fn Finder.cheap_move(edit self, star: FigureId, max_width: Int) -> Move? {
  if @move_within(star, any_price, max_width) is some(move) { return move }

  var search = Search { finder: self, limit: any_price }
  _ = search.pass(star, effort.first_width, effort.last_try_work)
  search.best
}

// Looks for a move of this star that costs no more than the known one, and else returns that.
pub fn Finder.improved(edit self, star: FigureId, known: Move, max_width: Int) -> Move {
  if known.price.overall == 0 and @reserve < effort.reserve_for_overall_rows { return known }
  @move_within(star, Limit.at_most(known.price), max_width) else known
}
