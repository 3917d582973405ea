import random
import ./counts { Count }
import ./helpers { check_move, table_of }
import ./moves { Finder }
import ./releases { Release }

// All, Girls and Boys. Returns the figures in the first small count's trade, negated if they fall.
fn first_trade(girls: List<List<Count>>, boys: List<List<Count>>) -> List<Int>? {
  all = List.filled_by(girls.size, r => {
    List.filled_by(girls[r].size, c => Count(girls[r][c] + boys[r][c]))
  })

  tables = [table_of(girls), table_of(boys), table_of(all)]
  given = [Sum { whole: 2, parts: [0, 1] }]
  system = System.of(tables, given)
  star = system.figures.find_where(figure => figure.count < 5) else panic("there's a small count")
  finder = Finder(system, tables, prices.reaches(tables, given))
  trade = try Trader(system, tables, given).trade(star, finder.prices)
  trade.shifts
    .sorted_by(shift => shift.figure)
    .map(shift => { shift.amount * system.figures[shift.figure].count })
}

test "a trade leaves all the totals alone if a second category lets it" {
  expect first_trade([[3, 40], [12, 55]], [[9, 38], [14, 50]]) == [3, -40, -12, 55, -9, 38, 14, -50]
}

test "a trade hides schools' totals sooner than a Total row" {
  expect first_trade([[3, 40], [12, 0]], [[9, 38], [14, 0]]) == [3, 43, -12, -9, -47, 14]
}

test "a 1 finds the only school that can spare a student, however far off" {
  var girls = List.filled(100, List<Count>.filled(1, 1))
  girls[70][0] = 7
  expect first_trade(girls, List.filled(100, List<Count>.filled(1, 0))) == [1, -7]

  girls[70][0] = 1
  expect first_trade(girls, List.filled(100, List<Count>.filled(1, 0))) == [1, 100]
}

test "a trade is a true move of its star" (seed: u64) {
  set_time_limit(120s)
  var rng = random.new(seed)
  Release { tables, sums: given } = releases.draw_any_crossing(edit rng)
  system = System.of(tables, given)
  costs = Finder(system, tables, prices.reaches(tables, given)).prices
  trader = Trader(system, tables, given)
  for star, figure in system.figures {
    if counts.is_small(figure.count) and trader.trade(star, costs) is some(move) {
      check_move(system, costs, star, move)
    }
  }
}
