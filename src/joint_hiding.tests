import random
import ./counts { Count }
import ./helpers { check_move, table_of }
import ./joint_snooper { Spot, can_move, known_stars }
import ./releases { Crossing, Release, Shape, by_sex }

fn spot(place: Place) -> Spot { (place.at, place.cell.row, place.cell.column) }

fn small_spots(release: Release) -> List<Spot> {
  var spots = List<Spot>()
  for at, source in release.tables {
    for cell in source.small_cells() { spots.push(spot(Place { at, cell })) }
  }

  spots
}

fn further_spots(release: Release) -> List<Spot> {
  var spots = List<Spot>()
  for at, covers in plan(release.tables, release.sums).covers {
    for cell in covers.flat_map(cover => cover.extra) { spots.push(spot(Place { at, cell })) }
  }

  spots
}

test "the snooper subtracts one table from another" {
  release = by_sex([[3, 40], [12, 55]], [[9, 38], [14, 50]])
  girls: List<Spot> = [(1, 0, 0), (1, 0, 1), (1, 1, 0), (1, 1, 1)]
  expect known_stars(release, girls, 3) == girls
  expect known_stars(release, girls + girls.map(((_, r, c)) => (2, r, c)), 3).is_empty()
  expect can_move(release, girls[0], moved => moved.size <= 8)
  expect not can_move(release, girls[0], moved => moved.size < 8)
}

test "a table with no small count gets stars to protect another's" {
  release = by_sex([[3, 40], [12, 55]], [[9, 38], [14, 50]])
  expect further_spots(release)
    == [(1, 0, 1), (1, 1, 0), (1, 1, 1), (2, 0, 0), (2, 0, 1), (2, 1, 0), (2, 1, 1)]
}

const mixes: List<List<Count>> = [
  [1, 2, 2, 3],
  [0, 1, 1, 2],
  [0, 0, 1, 2, 4, 9],
  [0, 1, 3, 6, 7, 9, 20, 40],
]

fn draw_release(edit rng: random.Rng) -> Release {
  shape = Shape.all[rng.below(Shape.all.size)]
  size = (rng.between(1, 3), rng.between(1, 3))
  releases.draw(edit rng, shape, size, mixes[rng.below(mixes.size)], rng.below(3) == 0)
}

test "no star can be worked out, and more are added only if one could have been" {
  set_time_limit(120s)
  var rng = random.new(1), kept = 0
  for _ in 0..150 {
    release = draw_release(edit rng)
    (small, further) = (small_spots(release), further_spots(release))
    expect known_stars(release, small + further, 4) == []
    expect further.is_empty() == known_stars(release, small, 4).is_empty()
    kept += Int(further.is_empty() and not small.is_empty())
  }

  expect kept >= 10
}

test "the last resort is a true move of its star, in which every figure goes up" (seed: u64) {
  var rng = random.new(seed)
  release = draw_release(edit rng)
  system = System.of(release.tables, release.sums)
  prices = plain_prices(system, release.tables)
  for star in 0..system.figures.size {
    move = doubling(system, release.tables, star, prices)
    check_move(system, prices, star, move)
    expect move.shifts.all(shift => shift.amount > 0)
  }
}

// How many totals, cells and students would be newly hidden.
fn price(release: Release, hidden: Set<Spot>, spots: [Spot]) -> (Int, Int, Int) {
  further = spots.filter(other => not hidden.has(other))
  totals = further.count(((t, r, c)) => release.tables[t].is_total(Cell { row: r, column: c }))
  (totals, further.size, further.sum(((t, r, c)) => release.tables[t].figures[r][c]))
}

test "in simple releases, each small count hides the fewest totals, then cells, then students" {
  set_time_limit(120s)
  var rng = random.new(1)
  for _ in 0..150 {
    shape = [Shape.by_sex, :two_ways, :nested][rng.below(3)]
    size = (rng.between(2, 3), rng.between(2, 3))
    release = releases.draw(edit rng, shape, size, mixes[3], is_by_district: shape == :nested)
    var extra = Map<Spot, List<Spot>>(), hidden = Set.of(small_spots(release))
    for at, covers in plan(release.tables, release.sums).covers {
      for cover in covers {
        star = Place { at: cover.star_table else panic("it's in a sum"), cell: cover.star }
        extra.get_or_insert(spot(star), [])
          .extend(cover.extra.map(cell => spot(Place { at, cell })))
      }
    }

    for star in small_spots(release) {
      spots = extra.get(star) else continue
      paid = price(release, hidden, spots)
      expect not can_move(release, star, moved => price(release, hidden, moved) < paid)
      hidden.extend(spots)
      expect not known_stars(release, hidden.keys(), 4).has(star)
    }
  }
}

// Releases that are only just safe are the hardest to tell from those that aren't.
test "a search finds that a finished release needs nothing more" {
  set_time_limit(120s)
  var rng = random.new(1)
  for shape in [Shape.by_sex, :two_ways, :three_parts, :nested] {
    release = releases.draw(edit rng, shape, (30, 4), mixes[3], is_by_district: shape == :nested)
    system = System.of(release.tables, release.sums)
    stars = Set.of(small_spots(release) + further_spots(release))
    var finder = Finder(system, plain_prices(system, release.tables)), hidden = List<Size>()
    for id, figure in system.figures {
      if stars.has(spot(figure.places[0])) { hidden.push(id) }
    }

    for star in hidden { _ = finder.hide(star) }

    expect hidden.all(star => finder.free_move(star, proving_width) is not none)
  }
}

// The best moves here would hide no total at all. The search only has to beat the last resort.
test "a table that's split in many ways keeps its row of totals" {
  set_time_limit(120s)
  var rng = random.new(1)
  all = List.filled_by(20, r => List.filled_by(4, c => Count(if r == c { 3 } else { 60 })))
  var release = Release { tables: [table_of(all)], sums: [] }
  for _ in 0..16 {
    half = all.map(row => row.map(count => Count(rng.between(0, count))))
    rest = List.filled_by(20, r => List.filled_by(4, c => Count(all[r][c] - half[r][c])))
    release.sums.push(Sum { whole: 0, parts: [release.tables.size, release.tables.size + 1] })
    release.tables.append([table_of(half), table_of(rest)])
  }

  expect further_spots(release).all(((_, row, _)) => row < all.size)
}

test "where sums cross, overall Total rows are shown if the small counts can move without them" {
  set_time_limit(120s)
  var rng = random.new(1), kept = 0
  for _ in 0..60 {
    is_by_district = rng.below(2) == 0
    areas = if is_by_district { Shape.nested } else { :by_sex }
    groups = [Shape.by_sex, :three_parts, :two_ways][rng.below(3)]
    size = (rng.between(2, 4), rng.between(1, 3))
    Crossing { release, overall } =
      releases.draw_crossing(edit rng, (areas, groups), size, mixes[3], is_by_district)

    var totals = Set<Spot>()
    for at in overall {
      figures = release.tables[at].figures
      for column in 0..figures[0].size { totals.add((at, figures.size - 1, column)) }
    }

    small = small_spots(release)
    if small.all(star => can_move(release, star, moved => not moved.any(one => totals.has(one)))) {
      expect further_spots(release).filter(star => totals.has(star)) == []
      kept += Int(not small.is_empty())
    }
  }

  expect kept >= 10
}

test "where sums cross, no star can be worked out, and more are added only if one could have been" {
  set_time_limit(120s)
  var rng = random.new(1), kept = 0
  for _ in 0..100 {
    shapes = ([Shape.by_sex, :nested][rng.below(2)], [Shape.by_sex, :two_ways][rng.below(2)])
    size = (rng.between(1, 3), rng.between(1, 2))
    mix = mixes[rng.below(mixes.size)]
    release = releases.draw_crossing(edit rng, shapes, size, mix, shapes.0 == :nested).release
    (small, further) = (small_spots(release), further_spots(release))
    expect known_stars(release, small + further, 4) == []
    expect further.is_empty() == known_stars(release, small, 4).is_empty()
    kept += Int(further.is_empty() and not small.is_empty())
  }

  expect kept >= 5
}
