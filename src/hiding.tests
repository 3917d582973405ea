import random
import tasks
import ./counts { Cell, Count, Table }
import ./helpers { Group, table_of }
import ./protection { protect }
import ./snooper

fn extra_cells(rows: List<List<Count>>) -> List<(Int, Int)> {
  cells = protect(table_of(rows)).covers.flat_map(cover => cover.extra)
  cells.map(cell => (Int(cell.row), Int(cell.column))).sorted()
}

test "a lone star gets the three smallest corners of a rectangle" {
  expect extra_cells([[3, 40, 20], [12, 55, 30], [90, 90, 90]]) == [(0, 2), (1, 0), (1, 2)]
}

test "stars that are already there are used" {
  expect extra_cells([[3, 40, 5], [12, 2, 5], [5, 5, 5]]) == [(0, 1), (1, 0)]
}

test "safe stars need nothing more" {
  expect extra_cells([[0, 5], [5, 100]]).is_empty()
  expect extra_cells([[2, 4, 9], [4, 1, 9]]).is_empty()
  expect extra_cells([[1]]).is_empty()
}

test "zeros are never hidden, and totals only as a last resort" {
  expect extra_cells([[3, 50, 0], [0, 60, 70], [80, 0, 90]])
    == [(0, 1), (1, 1), (1, 2), (2, 0), (2, 2)]
  expect extra_cells([[3, 40]]) == [(0, 1), (1, 1)]
  expect extra_cells([[3, 0], [0, 40]]) == [(2, 2)]
}

test "two stars that add up to 2 aren't safe" {
  expect extra_cells([[1, 1, 20], [3, 3, 30], [9, 9, 9]]) == [(0, 2), (1, 2)]
}

test "a star that links two blocks of stars isn't safe" {
  // Every line has two stars or none. But the first two rows less the first two columns give the 4.
  rows: List<List<Count>> = [[2, 2, 4, 9], [2, 2, 9, 9], [9, 5, 2, 2], [9, 9, 2, 2]]
  expect extra_cells(rows) == [(2, 1)]
}

// Checks that no star can be worked out, and that more are added only if one could have been.
fn check_against_snooper(rows: List<List<Count>>) {
  source = table_of(rows)
  grid = rows.map(row => row.map(count => Int(count)))
  extra = extra_cells(rows)
  expect extra.all(((r, c)) => source.figures[r][c] >= 5) and Set.of(extra).size == extra.size

  known_before = snooper.known_stars(grid, (r, c) => 0 < source.figures[r][c] < 5)
  expect extra.is_empty() == known_before.is_empty()
  expect plan(source).covers.all(cover => known_before.has((cover.star.row, cover.star.column)))
  expect snooper.known_stars(grid, (r, c) => 0 < source.figures[r][c] < 5 or extra.has((r, c)))
    == []
}

const telling_counts: List<Count> = [0, 1, 2, 4, 5]

test "no star can be worked out, in any table of up to six counts" {
  set_time_limit(120s)
  (height, width) = each((1, 1), (1, 3), (3, 1), (2, 2), (2, 3), (3, 2))
  kinds = telling_counts.size
  for code in 0..kinds.pow(height * width) {
    check_against_snooper(List.filled_by(height, r => {
      List.filled_by(width, c => telling_counts[code / kinds.pow(r * width + c) % kinds])
    }))
  }
}

test "no star can be worked out, in larger tables" (groups: [[Group; 4]; 4], is_square: Bool) {
  set_time_limit(120s)
  rows = groups.map(row => row.map(group => group.count))
  check_against_snooper(if is_square { rows } else { copy rows[..3] })
}

// Makes a table from a few kinds of school. Each region has its own kinds, and may be one school or
// thousands, so a pattern can repeat for a long time before another one changes the best loops.
fn regional_rows(edit rng: random.Rng) -> List<List<Count>> {
  width = rng.between(3, 8)
  var rows = List<List<Count>>()
  for school_count in [rng.below(3), 3000, rng.below(2) * 3000, rng.below(3)] {
    kinds = List.filled_by(rng.between(1, 4), _ => List.filled_by(width, _ => {
      Count(if rng.below(3) == 0 { rng.below(3) } else { rng.between(5, 99) })
    }))

    for _ in 0..school_count { rows.push(kinds[rng.below(kinds.size)]) }
  }

  rows
}

// There's time to read a table of a few thousand schools many times over, but not once for each.
fn expect_quick_search(rows: List<List<Count>>) {
  source = table_of(rows)
  expect tasks.isolated(limits: tasks.Limits { cpu: :total(1s) }, () => plan(source)) succeeds
}

test "the search takes time in proportion to the schools, whatever their counts" {
  set_time_limit(120s)
  var rng = random.new(1)
  for _ in 0..100 { expect_quick_search(regional_rows(edit rng)) }
}

test "stars that are safe only by falling are quickly found to be" {
  set_time_limit(120s)
  expect_quick_search(List.filled_by(6000, row => [2, if row < 2 { 2 } else { 1 }, 50]))
}

// How many totals, cells and students are newly hidden.
type Price = (Int, Int, Int)

fn with_cell(price: Price, source: Table, cell: Cell) -> Price {
  (price.0 + Int(source.is_total(cell)), price.1 + 1, price.2 + source.at(cell))
}

// Whether the cell is still above 0 once it has added `change` to the balance of its lines.
fn stays_above_zero(source: Table, cell: Cell, change: Int) -> Bool {
  count = source.at(cell)
  count > 0 and (if source.is_subtotal(cell) { count - change } else { count + change }) > 0
}

// A slow model of the least that a loop through the star has to hide, if the star adds `change`. It
// tries every cell again and again, with none of the search's shortcuts.
fn least_price(source: Table, hidden: Set<Cell>, star: Cell, change: Int) -> Price? {
  if not stays_above_zero(source, star, change) { return none }

  (height, width) = (source.figures.size, source.figures[0].size)
  var prices = Map<Int, Price>.of_pairs([(star.row, (0, 0, 0))]), has_changed = true
  while replace(edit has_changed, false) {
    for at in 0..height * width {
      cell = Cell { row: at / width, column: at % width }
      (row, column) = (Int(cell.row), height + cell.column)
      for (from, to, shift) in [(row, column, -change), (column, row, change)] {
        if cell == star or not stays_above_zero(source, cell, shift) { continue }
        before = prices.get(from) else continue
        price = if hidden.has(cell) { before } else { with_cell(before, source, cell) }
        if prices.get(to) is some(known) and known <= price { continue }
        prices[to] = price
        has_changed = true
      }
    }
  }

  prices.get(height + star.column)
}

test "each small count hides the fewest totals, then cells, then students" {
  set_time_limit(120s)
  var rng = random.new(1)
  for _ in 0..500 {
    (width, rarity) = (rng.between(2, 8), rng.between(2, 8))
    source = table_of(List.filled_by(rng.between(2, 16), _ => List.filled_by(width, _ => {
      Count(if rng.below(rarity) == 0 { rng.below(3) } else { rng.between(5, 30) })
    })))

    covers = Map.of(plan(source).covers, cover => (cover.star, cover.extra))
    var hidden = Set.of(source.small_cells())
    for star in source.small_cells() {
      least = [1, -1].filter_map(change => least_price(source, hidden, star, change)).min()
      var paid: Price = (0, 0, 0)
      for cell in covers.get(star) else [] {
        paid = with_cell(paid, source, cell)
        hidden.add(cell)
      }

      expect least == paid
    }
  }
}
