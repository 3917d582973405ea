// What it costs to hide cells of tables that sums join.
import ./counts { Table }
import ./equations { System }
import ./sums { Place, Sum }

// What would be newly hidden. The fields are compared in order, so totals are the last resort.
pub data Price {
  // Cells in the Total rows that are to be kept. They count among the other totals too.
  overall: Int = 0,
  local: Int = 0,
  totals: Int = 0,
  cells: Int = 0,
  students: Int = 0,
}

pub Price is Ordered

pub fn Price.is_free(self) -> Bool { self == Price {} }

// The prices that a search will consider, which are those below `ceiling`.
pub type Limit { ceiling: Price }

// Every price that isn't free has a cell. One with an overall cell is above all that have none.
pub const free_only = Limit { ceiling: Price { cells: 1 } }
pub const keeping_overall_rows = Limit { ceiling: Price { overall: 1 } }
pub const any_price = Limit { ceiling: Price { overall: Int.max_value() } }

pub fn Limit.below(price: Price) -> Limit { Limit { ceiling: price } }

// Students are compared last, so one more of them makes the very next price.
pub fn Limit.at_most(price: Price) -> Limit { Limit.below(price.plus(Price { students: 1 })) }

pub fn Limit.allows(self, price: Price) -> Bool { price < @ceiling }

// The Total rows of a district or a region are local, and those of the state are overall.
pub type Reach = overall | local

// Each table's reach, by its position.
pub type Reaches = Map<Size, Reach>

// Whether each school has students in only one of the parts, as when they're districts.
fn is_by_area(sum: Sum, tables: [Table]) -> Bool {
  var seen = Set<Text>()
  for part in sum.parts {
    for row, school in tables[part].names.schools {
      if tables[part].has_students(row) and not seen.add(school) { return false }
    }
  }

  true
}

pub fn reaches_of(tables: [Table], given: [Sum]) -> Reaches {
  local = Set.of(given.filter(sum => is_by_area(sum, tables)).flat_map(sum => sum.parts))
  Map.of(sums.members(given).keys(), at => (at, if local.has(at) { Reach.local } else { :overall }))
}

// A price for each figure, with no Total row kept. A small count is hidden already, so it's free.
pub fn plain_prices(system: System, tables: [Table]) -> List<Price> {
  system.figures.map(figure => {
    if counts.is_small(figure.count) { return Price {} }
    Price {
      totals: figure.places.count(place => tables[place.at].is_total(place.cell)),
      cells: figure.places.size,
      students: figure.places.size * figure.count,
    }
  })
}

// The same for sums that cross, where Total rows matter more than other totals.
pub fn crossing_prices(system: System, tables: [Table], reaches: Reaches) -> List<Price> {
  var prices = plain_prices(system, tables)
  for id, figure in system.figures {
    if prices[id].is_free() { continue }
    for Place { at, cell } in figure.places {
      if cell.row < tables[at].names.schools.size { continue }
      match reaches[at] {
        :overall => prices[id].overall += 1
        :local => prices[id].local += 1
      }
    }
  }

  prices
}

pub fn Price.plus(self, other: Price) -> Price {
  Price {
    overall: @overall + other.overall,
    local: @local + other.local,
    totals: @totals + other.totals,
    cells: @cells + other.cells,
    students: @students + other.students,
  }
}
