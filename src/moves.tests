import ./helpers { table_of }
import ./sums { Sum }

// The first table is the sum of the other two, and the move is of the first small count.
fn first_move(girls: List<List<Count>>, boys: List<List<Count>>, is_free: Bool) -> List<Int>? {
  all = List.filled_by(girls.size, r => {
    List.filled_by(girls[r].size, c => Count(girls[r][c] + boys[r][c]))
  })

  tables = [table_of(all), table_of(girls), table_of(boys)]
  system = System.of(tables, [Sum { whole: 0, parts: [1, 2] }])
  star = system.figures.find_where(figure => figure.count < 5) else panic("there's a small count")
  var finder = Finder(system, tables)
  shifts = try if is_free { finder.free_move(star, 64) } else { finder.cheap_move(star, 64) }
  shifts
    .sorted_by(shift => shift.figure)
    .map(shift => { shift.amount * system.figures[shift.figure].count })
}

test "a lone star has no free move, and its cheapest is in the tables with the fewest students" {
  expect first_move([[3, 40], [12, 55]], [[9, 38], [14, 50]], is_free: true) is none
  expect first_move([[3, 40], [12, 55]], [[9, 38], [14, 50]], is_free: false)
    == [3, -40, -12, 55, -9, 38, 14, -50]
}

test "stars that can trade with those of another table have a free move" {
  expect first_move([[3, 4], [2, 3]], [[4, 2], [3, 3]], is_free: true)
    == [3, -4, -2, 3, -4, 2, 3, -3]
}

test "a star that's 1 can only go up" {
  expect first_move([[3, 1], [2, 3]], [[4, 4], [3, 3]], is_free: true)
    == [-3, 1, 2, -3, 4, -4, -3, 3]
  expect first_move([[4, 1], [2, 3]], [[4, 4], [1, 3]], is_free: true) is none
}
