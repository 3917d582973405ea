// Looks for a move: a change to some figures after which every equation still holds, and every star
// is still at least 1. If all of those figures are hidden, a reader can't be sure of any of them.
//
// In one table a move is a loop, and hiding.stet finds the best. With sums it can branch, and can
// shift a figure by more than one, and no quick method is known that's always right. So this shifts
// the star by one, picks an equation that's then off, and tries each figure that would bring it
// nearer, until none is off. Every move can be reached like that. Each step keeps only the most
// promising drafts, and the search starts again with more of them while its allowance lasts.
import ./counts { Count, Table }
import ./equations { Figure, System, Term }

// What would be newly hidden. The fields are compared in order, so totals are the last resort.
data Price { totals: Int = 0, cells: Int = 0, students: Int = 0 }

Price is Ordered

fn Price.of(figure: Figure, tables: [Table]) -> Price {
  totals = figure.places.count(place => tables[place.at].is_total(place.cell))
  Price { totals, cells: figure.places.size, students: figure.places.size * figure.count }
}

fn Price.plus(self, other: Price) -> Price {
  Price {
    totals: @totals + other.totals,
    cells: @cells + other.cells,
    students: @students + other.students,
  }
}

// Drafts are ranked by this and not by their prices, or one that needs a total would never be kept.
fn Price.bulk(self) -> Int { @cells + 2 * @totals }

pub data Shift { figure: Size, amount: Int }

// How far an equation is off.
data Gap { equation: Size, amount: Int }

// An unfinished move. The star's shift is first, and the gaps are in the order of their equations.
data Draft { shifts: List<Shift> = [], gaps: List<Gap> = [], price: Price = Price {} }

fn Draft.shift_of(self, figure: Size) -> Int {
  @shifts.first_where(shift => shift.figure == figure)?.amount else 0
}

pub type Finder {
  counts: List<Count>,
  // A figure that's hidden costs nothing.
  prices: List<Price>,
  // The gaps that each figure opens by going up by one.
  effects: List<List<Gap>>,
  // Each equation's terms, cheapest first. Of the hidden ones, the latest comes first.
  terms: List<List<Term>>,
}

pub fn Finder.new(system: System, tables: [Table]) -> Finder {
  prices = system.figures.map(figure => {
    if counts.is_small(figure.count) { Price {} } else { Price.of(figure, tables) }
  })

  var effects = List.filled(prices.size, List<Gap>())
  for equation, terms in system.equations {
    for term in terms {
      effects[term.figure].push(Gap { equation, amount: term.weight })
    }
  }

  terms = system.equations.map(unsorted => unsorted.sorted_by(term => prices[term.figure]))
  Finder { counts: system.figures.map(figure => figure.count), prices, effects, terms }
}

// Returns false if the figure was hidden already.
pub fn Finder.hide(edit self, figure: Size) -> Bool {
  if replace(edit @prices[figure], Price {}) == Price {} { return false }

  for effect in @effects[figure] {
    edit terms = @terms[effect.equation]
    at = terms.find_where(term => term.figure == figure) else panic("a figure is in its equations")
    terms.insert(0, terms.remove(at))
  }

  true
}

// The step by which this term would narrow the gap, unless that undoes one or takes a star below 1.
fn Finder.step_for(self, draft: Draft, gap: Gap, term: Term) -> Shift? {
  amount = -gap.amount.sign() * term.weight.sign()
  so_far = draft.shift_of(term.figure)
  if so_far * amount < 0 or @counts[term.figure] + so_far + amount < 1 { return none }
  Shift { figure: term.figure, amount }
}

fn Finder.after(self, draft: Draft, step: Shift) -> Draft {
  var shifts = copy draft.shifts, gaps = copy draft.gaps, price = draft.price
  if edit shifts.first_where(shift => shift.figure == step.figure) is some(shift) {
    shift.amount += step.amount
  } else {
    shifts.push(step)
    price = price.plus(@prices[step.figure])
  }

  for Gap { equation, amount } in @effects[step.figure] {
    at = gaps.partition_point(gap => gap.equation < equation)
    if gaps.get(at)?.equation != equation { gaps.insert(at, Gap { equation, amount: 0 }) }
    gaps[at].amount += amount * step.amount
    if gaps[at].amount == 0 { _ = gaps.remove(at) }
  }

  Draft { shifts, gaps, price }
}

// The lower a draft's rank, the more promising it is.
type Rank = (Int, Int)

// Returns none if the draft can't be finished for less than `limit`.
fn Finder.rank(self, draft: Draft, limit: Price) -> Rank? {
  var bulk = 4 * draft.price.bulk(), students = draft.price.students
  for gap in draft.gaps {
    next = try @terms[gap.equation].first_where(term => @step_for(draft, gap, term) is not none)
    least = if draft.shift_of(next.figure) == 0 { @prices[next.figure] } else { Price {} }
    if draft.price.plus(least) >= limit { return none }
    bulk += 2 * least.bulk() + gap.amount.abs()
    students += least.students / 2
  }

  (bulk, students)
}

// The terms of a gap's equation that the draft can afford.
fn Finder.options(self, draft: Draft, gap: Gap, limit: Price) -> [Term] {
  terms = @terms[gap.equation][..]
  terms[..terms.partition_point(term => draft.price.plus(@prices[term.figure]) < limit)]
}

type Search {
  finder: read Finder,
  // A move has to cost less than this to be of interest.
  limit: Price,
  best: List<Shift>? = none,
  // How many more drafts this pass may make.
  allowance: Int = 0,
  // The least that this pass has paid for a set of gaps, with the star going up or else down.
  paid: Map<(Bool, List<Gap>), Price> = Map(),
  has_skipped: Bool = false,
}

fn Search.add(edit self, draft: Draft, step: Shift, edit found: List<(Rank, Draft)>) {
  @allowance -= 1
  next = @finder.after(draft, step)
  if next.price >= @limit { return }
  if next.gaps.is_empty() {
    (@best, @limit) = (next.shifts, next.price)
  } else if @finder.rank(next, @limit) is some(rank) {
    found.push((rank, next))
  }
}

// Tries up to `most` ways to narrow the gap that has the fewest.
fn Search.extend(edit self, draft: Draft, most: Int, edit found: List<(Rank, Draft)>) {
  (finder, limit) = (@finder, @limit)
  gap = draft.gaps.min_by(open => finder.options(draft, open, limit).size)
    else panic("a draft has a gap")

  var tried = 0
  for term in finder.options(draft, gap, limit) {
    step = finder.step_for(draft, gap, term) else continue
    if tried == most {
      @has_skipped = true
      break
    }

    tried += 1
    @add(draft, step, edit found)
  }
}

// Keeps the `width` most promising drafts, apart from those whose gaps were reached as cheaply.
fn Search.narrowed(edit self, take found: List<(Rank, Draft)>, width: Int) -> List<Draft> {
  found.sort_by(ranked => ranked.0)
  var kept = List<Draft>()
  for (_, draft) in take found {
    key = (draft.shifts[0].amount > 0, copy draft.gaps)
    if @paid.get(key) is some(price) and price <= draft.price { continue }
    if kept.size == width {
      @has_skipped = true
      break
    }

    @paid[key] = draft.price
    kept.push(draft)
  }

  kept
}

// How many drafts a pass may make, for each one that it keeps at a step.
const drafts_per_width = 400

// Returns whether it left nothing untried.
fn Search.pass(edit self, star: Size, width: Int) -> Bool {
  (@allowance, @has_skipped) = (width * drafts_per_width, false)
  @paid.clear()

  var found = List<(Rank, Draft)>()
  @add(Draft {}, Shift { figure: star, amount: 1 }, edit found)
  if @finder.counts[star] > 1 {
    @add(Draft {}, Shift { figure: star, amount: -1 }, edit found)
  }

  while not found.is_empty() {
    if @allowance <= 0 { return false }
    for place, draft in @narrowed(replace(edit found, []), width) {
      // A column may have thousands of terms, so the best drafts get to try the most.
      @extend(draft, 8 + 4 * width / (place + 1), edit found)
    }
  }

  not @has_skipped
}

fn Finder.search(self, star: Size, limit: Price, max_width: Int) -> List<Shift>? {
  var search = Search { finder: self, limit }, width = 4
  while width <= max_width and not search.pass(star, width) and search.limit > Price {} {
    width *= 4
  }

  search.best
}

// Looks for a move of this star that needs nothing more to be hidden.
pub fn Finder.free_move(self, star: Size, max_width: Int) -> List<Shift>? {
  @search(star, Price { cells: 1 }, max_width)
}

// Looks for the move of this star that needs the least to be hidden.
pub fn Finder.cheap_move(self, star: Size, max_width: Int) -> List<Shift>? {
  @search(star, Price { totals: Int.max_value() }, max_width)
}
