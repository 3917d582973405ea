import random
import ./counts { Count }
import ./helpers { check_move, signed_counts, table_of }
import ./prices { reaches_of }
import ./releases { Release }
import ./sums { Sum }

test "a student's sex can come from one school, and her income from another" {
  // All, Girls, Boys, Low income and Other income, in three schools.
  schools = [[1, 7, 17], [1, 7, 0], [0, 0, 17], [1, 0, 8], [0, 7, 9]]
  tables = schools.map(column => table_of(column.map(count => List.filled(1, Count(count)))))
  given = [Sum { whole: 0, parts: [1, 2] }, Sum { whole: 0, parts: [3, 4] }]
  (system, reaches) = (System.of(tables, given), reaches_of(tables, given))

  var chains = Chains(system, tables, reaches)
  move = chains.find(0, crossing_prices(system, tables, reaches)) else panic("there's a chain")
  expect move.price.overall == 0
  expect signed_counts(system, move) == [1, -7, -8, 9]
}

test "a chain is a true move of its star" (seed: u64) {
  set_time_limit(120s)
  var rng = random.new(seed)
  Release { tables, sums: given } = releases.draw_any_crossing(edit rng)
  (system, reaches) = (System.of(tables, given), reaches_of(tables, given))
  prices = crossing_prices(system, tables, reaches)

  var chains = Chains(system, tables, reaches)
  for star, figure in system.figures {
    if counts.is_small(figure.count) and chains.find(star, prices) is some(move) {
      check_move(system, prices, star, move)
    }
  }
}
