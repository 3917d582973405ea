// What it costs to hide cells of tables that sums join.
import ./counts { Table }
import ./equations { Figure }
import ./sums { Sum }

// What would be newly hidden. The fields are compared in order, so totals are the last resort.
pub data Price {
  // Cells in the Total rows that are to be kept. They count among the other totals too.
  overall: Int = 0,
  local: Int = 0,
  totals: Int = 0,
  cells: Int = 0,
  students: Int = 0,
}

pub Price is Ordered

pub fn Price.is_free(self) -> Bool { self == Price {} }

// The prices that a search will consider, which are those below `ceiling`.
pub type Limit { ceiling: Price }

// Every price that isn't free has a cell. One with an overall cell is above all that have none.
pub const free_only = Limit { ceiling: Price { cells: 1 } }
pub const keeping_overall_rows = Limit { ceiling: Price { overall: 1 } }
pub const any_price = Limit { ceiling: Price { overall: Int.max_value() } }

pub fn Limit.below(price: Price) -> Limit { Limit { ceiling: price } }

// Students are compared last, so one more of them makes the very next price.
pub fn Limit.at_most(price: Price) -> Limit { Limit.below(price.plus(Price { students: 1 })) }

pub fn Limit.allows(self, price: Price) -> Bool { price < @ceiling }

// The Total rows of a district or a region are local, and those of the state are overall.
pub type Reach = overall | local

// Whether each school has students in only one of the parts, as when they're districts.
fn is_by_area(sum: Sum, tables: [Table]) -> Bool {
  var seen = Set<Text>()
  for part in sum.parts {
    for row, school in tables[part].names.schools {
      if tables[part].has_students(row) and not seen.add(school) { return false }
    }
  }

  true
}

pub fn reaches(tables: [Table], given: [Sum]) -> Map<Size, Reach> {
  local = Set.of(given.filter(sum => is_by_area(sum, tables)).flat_map(sum => sum.parts))
  Map.of(sums.members(given).keys(), at => (at, if local.has(at) { Reach.local } else { :overall }))
}

// `kept` has the tables whose Total rows matter more than other totals.
pub fn Price.of(figure: Figure, tables: [Table], kept: Map<Size, Reach>) -> Price {
  var price = Price { cells: figure.places.size, students: figure.places.size * figure.count }
  for place in figure.places {
    price.totals += Int(tables[place.at].is_total(place.cell))
    if place.cell.row < tables[place.at].names.schools.size { continue }
    price.overall += Int(kept.get(place.at) is some(:overall))
    price.local += Int(kept.get(place.at) is some(:local))
  }

  price
}

pub fn Price.plus(self, other: Price) -> Price {
  Price {
    overall: @overall + other.overall,
    local: @local + other.local,
    totals: @totals + other.totals,
    cells: @cells + other.cells,
    students: @students + other.students,
  }
}
