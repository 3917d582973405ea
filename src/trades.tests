import random
import ./counts { Count }
import ./helpers { check_move, first_small, signed_counts }
import ./prices { crossing_prices, reaches_of }
import ./releases { Release, by_sex }

// The trade is of the first small count in All, Girls and Boys.
fn first_trade(girls: List<List<Count>>, boys: List<List<Count>>) -> List<Int>? {
  Release { tables, sums: given } = by_sex(girls, boys)
  system = System.of(tables, given)
  prices = crossing_prices(system, tables, reaches_of(tables, given))
  trade = try Trader(system, tables, given).trade(first_small(system), prices)
  signed_counts(system, trade)
}

test "a trade leaves all the totals alone if a second category lets it" {
  expect first_trade([[3, 40], [12, 55]], [[9, 38], [14, 50]]) == [3, -40, -12, 55, -9, 38, 14, -50]
}

test "a trade hides schools' totals sooner than a Total row" {
  expect first_trade([[3, 40], [12, 0]], [[9, 38], [14, 0]]) == [3, 43, -12, -9, -47, 14]
}

test "a 1 finds the only school that can spare a student, however far off" {
  var girls = List.filled(100, List<Count>.filled(1, 1))
  girls[70][0] = 7
  expect first_trade(girls, List.filled(100, List<Count>.filled(1, 0))) == [1, -7]

  girls[70][0] = 1
  expect first_trade(girls, List.filled(100, List<Count>.filled(1, 0))) == [1, 100]
}

test "a trade is a true move of its star" (seed: u64) {
  set_time_limit(120s)
  var rng = random.new(seed)
  Release { tables, sums: given } = releases.draw_any_crossing(edit rng)
  system = System.of(tables, given)
  prices = crossing_prices(system, tables, reaches_of(tables, given))
  trader = Trader(system, tables, given)
  for star, figure in system.figures {
    if counts.is_small(figure.count) and trader.trade(star, prices) is some(move) {
      check_move(system, prices, star, move)
    }
  }
}
