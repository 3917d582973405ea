import ./counts { Count }
import ./releases { by_sex }

fn reaches_of_parts(one: List<List<Count>>, other: List<List<Count>>) -> List<Reach> {
  release = by_sex(one, other)
  found = reaches_of(release.tables, release.sums)
  [0, 1, 2].map(at => found[at])
}

test "parts are local if no school has students in two of them" {
  expect reaches_of_parts([[7], [0]], [[0], [9]]) == [:overall, :local, :local]
  expect reaches_of_parts([[7], [1]], [[0], [9]]) == [:overall, :overall, :overall]
}

test "each limit allows just the prices that its name says" {
  star = Price { cells: 1, students: 5 }
  local = Price { local: 9, totals: 9, cells: 9, students: 900 }
  overall = Price { overall: 1, totals: 1, cells: 1, students: 5 }
  tried = [Price {}, star, Price { ..star, students: 6 }, local, overall]
  expect tried.filter(price => free_only.allows(price)) == tried[..1]
  expect tried.filter(price => Limit.below(star).allows(price)) == tried[..1]
  expect tried.filter(price => Limit.at_most(star).allows(price)) == tried[..2]
  expect tried.filter(price => keeping_overall_rows.allows(price)) == tried[..4]
  expect tried.all(price => any_price.allows(price))
}
