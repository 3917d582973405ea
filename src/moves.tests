import ./helpers { first_small, signed_counts }
import ./prices { plain_prices }
import ./releases { Release, by_sex }

// The move is of the first small count in All, Girls and Boys.
fn first_move(girls: List<List<Count>>, boys: List<List<Count>>, is_free: Bool) -> List<Int>? {
  Release { tables, sums: given } = by_sex(girls, boys)
  system = System.of(tables, given)
  star = first_small(system)
  var finder = Finder(system, plain_prices(system, tables))
  move = try if is_free { finder.free_move(star, 64) } else { finder.cheap_move(star, 64) }
  signed_counts(system, move)
}

test "a lone star has no free move, and its cheapest is in the tables with the fewest students" {
  expect first_move([[3, 40], [12, 55]], [[9, 38], [14, 50]], is_free: true) is none
  expect first_move([[3, 40], [12, 55]], [[9, 38], [14, 50]], is_free: false)
    == [3, -40, -12, 55, -9, 38, 14, -50]
}

test "stars that can trade with those of another table have a free move" {
  expect first_move([[3, 4], [2, 3]], [[4, 2], [3, 3]], is_free: true)
    == [3, -4, -2, 3, -4, 2, 3, -3]
}

test "a star that's 1 can only go up" {
  expect first_move([[3, 1], [2, 3]], [[4, 4], [3, 3]], is_free: true)
    == [-3, 1, 2, -3, 4, -4, -3, 3]
  expect first_move([[4, 1], [2, 3]], [[4, 4], [1, 3]], is_free: true) is none
}
