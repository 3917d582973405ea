import random
import ./counts { Count }
import ./helpers { table_of }
import ./moves { Finder }
import ./releases { Release, Shape }

// All, Girls and Boys. Returns the figures in the first small count's trade, negated if they fall.
fn first_trade(girls: List<List<Count>>, boys: List<List<Count>>) -> List<Int>? {
  all = List.filled_by(girls.size, r => {
    List.filled_by(girls[r].size, c => Count(girls[r][c] + boys[r][c]))
  })

  tables = [table_of(girls), table_of(boys), table_of(all)]
  given = [Sum { whole: 2, parts: [0, 1] }]
  system = System.of(tables, given)
  star = system.figures.find_where(figure => figure.count < 5) else panic("there's a small count")
  finder = Finder(system, tables, prices.reaches(tables, given))
  trade = try Trader(system, tables, given).trade(star, finder.prices)
  trade.shifts
    .sorted_by(shift => shift.figure)
    .map(shift => { shift.amount * system.figures[shift.figure].count })
}

test "a trade leaves all the totals alone if a second category lets it" {
  expect first_trade([[3, 40], [12, 55]], [[9, 38], [14, 50]]) == [3, -40, -12, 55, -9, 38, 14, -50]
}

test "a trade hides schools' totals sooner than a Total row" {
  expect first_trade([[3, 40], [12, 0]], [[9, 38], [14, 0]]) == [3, 43, -12, -9, -47, 14]
}

test "a 1 finds the only school that can spare a student, however far off" {
  var girls = List.filled(100, List<Count>.filled(1, 1))
  girls[70][0] = 7
  expect first_trade(girls, List.filled(100, List<Count>.filled(1, 0))) == [1, -7]

  girls[70][0] = 1
  expect first_trade(girls, List.filled(100, List<Count>.filled(1, 0))) == [1, 100]
}

test "a trade shifts its star, keeps every equation, and has its true price" (seed: u64) {
  set_time_limit(120s)
  var rng = random.new(seed)
  shapes = ([Shape.by_sex, :nested][rng.below(2)], Shape.all[rng.below(Shape.all.size)])
  size = (rng.between(1, 4), rng.between(1, 3))
  Release { tables, sums: given } =
    releases.draw_crossing(edit rng, shapes, size, [0, 0, 1, 1, 2, 9], rng.below(2) == 0).release

  system = System.of(tables, given)
  finder = Finder(system, tables, prices.reaches(tables, given))
  trader = Trader(system, tables, given)
  for star, figure in system.figures {
    if not counts.is_small(figure.count) { continue }
    trade = trader.trade(star, finder.prices) else continue
    amounts = Map.of(trade.shifts, shift => (shift.figure, shift.amount))
    expect amounts.has(star) and amounts.size == trade.shifts.size
    expect amounts.all((at, amount) => amount != 0 and system.figures[at].count + amount >= 1)
    expect system.equations.all(equation => {
      equation.terms.sum(term => term.weight * (amounts.get(term.figure) else 0)) == 0
    })

    var price = Price {}
    for at, _ in amounts { price = price.plus(finder.prices[at]) }
    expect trade.price == price
  }
}
