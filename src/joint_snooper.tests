// A model of someone who has all the tables and knows the sums. It tries values for the stars one
// by one, and backs up when a total can't come out right. It shares no code with the program.
import ./releases { Release }

// A table's position, a row and a column.
pub type Spot = (Int, Int, Int)

// The stars in a row, a column or a cell of a sum, by their numbers, with -1 for the total.
type Rule = List<(Int, Int)>

// How far from the truth a star may still be.
data Range { low: Int, high: Int }

fn rules_for(release: Release, stars: [Spot]) -> List<Rule> {
  var rules = Map<Text, Rule>()
  for number, (t, r, c) in stars {
    (rows, columns) = (release.tables[t].names.rows(), release.tables[t].names.columns())
    rules.get_or_insert("row {t} {r}", [])
      .push((number, if columns[c] == "Total" { -1 } else { 1 }))
    rules.get_or_insert("column {t} {c}", [])
      .push((number, if rows[r] == "Total" { -1 } else { 1 }))
    for s, sum in release.sums {
      sign = if sum.whole == t { -1 } else { sum.parts.count(part => part == t) }
      if sign != 0 {
        rules.get_or_insert("sum {s} {rows[r]} {columns[c]}", []).push((number, sign))
      }
    }
  }

  rules.values()
}

fn Range.times(self, sign: Int) -> Range {
  if sign > 0 { self } else { Range { low: -@high, high: -@low } }
}

// Narrows each star to what the others leave room for. Returns false if there's none.
fn narrow(rules: [Rule], edit ranges: List<Range>) -> Bool {
  var has_changed = true
  while replace(edit has_changed, false) {
    for rule in rules {
      low = rule.sum(((star, sign)) => ranges[star].times(sign).low)
      high = rule.sum(((star, sign)) => ranges[star].times(sign).high)
      if low > 0 or high < 0 { return false }
      for (star, sign) in rule {
        own = ranges[star].times(sign)
        left = Range { low: max(own.low, own.high - high), high: min(own.high, own.low - low) }
        if left != own { has_changed = true }
        ranges[star] = left.times(sign)
      }
    }
  }

  true
}

fn solve(rules: [Rule], take ranges: List<Range>, is_allowed: fn([Range]) -> Bool) -> List<Int>? {
  if not narrow(rules, edit ranges) or not is_allowed(ranges) { return none }

  // The rule that's nearest to being settled goes first, unless the truth would do for all of it.
  open = rules
    .filter(
      rule => rule.sum(((star, sign)) => sign * 0.clamp(ranges[star].low, ranges[star].high)) != 0
    )
    .map(rule => rule.filter(((star, _)) => ranges[star].low < ranges[star].high))
  rule =
    open.min_by(stars => stars.size) else return ranges.map(range => 0.clamp(range.low, range.high))

  star = rule[0].0
  Range { low, high } = ranges[star]
  for value in List.filled_by(high - low + 1, at => low + at).sorted_by(value => value.abs()) {
    var tried = copy ranges
    tried[star] = Range { low: value, high: value }
    if solve(rules, tried, is_allowed) is some(found) { return found }
  }

  none
}

// Returns the stars for which no other value is found, with no star off by more than `reach`.
pub fn known_stars(release: Release, stars: [Spot], reach: Int) -> List<Spot> {
  rules = rules_for(release, stars)
  ranges = stars.map(((t, r, c)) => {
    Range { low: max(-reach, 1 - release.tables[t].figures[r][c]), high: reach }
  })

  var is_in_doubt = List.filled(stars.size, false), known = List<Spot>()
  for number, range in ranges {
    for other in [Range { low: 1, high: range.high }, Range { low: range.low, high: -1 }] {
      if is_in_doubt[number] or other.low > other.high { continue }
      var tried = copy ranges
      tried[number] = other
      for star, offset in solve(rules, tried, _ => true) else [] {
        if offset != 0 { is_in_doubt[star] = true }
      }
    }

    if not is_in_doubt[number] { known.push(stars[number]) }
  }

  known
}

// Whether the star can be off by one, if only cells that `is_allowed` accepts are, by at most one.
pub fn can_move(release: Release, star: Spot, is_allowed: fn([Spot]) -> Bool) -> Bool {
  var spots = List<Spot>()
  for t, source in release.tables {
    for r, row in source.figures {
      for c, count in row {
        if count > 0 { spots.push((t, r, c)) }
      }
    }
  }

  rules = rules_for(release, spots)
  [1, -1].any(offset => {
    ranges = spots.map(((t, r, c)) => {
      low = max(-1, 1 - release.tables[t].figures[r][c])
      if (t, r, c) == star {
        Range { low: max(low, offset), high: offset }
      } else {
        Range { low, high: 1 }
      }
    })

    ranges.all(range => range.low <= range.high)
      and solve(rules, ranges, left => {
        off = List
          .filled_by(spots.size, at => at)
          .filter(at => left[at].low > 0 or left[at].high < 0)
        is_allowed(off.map(at => spots[at]))
      }) is not none
  })
}
