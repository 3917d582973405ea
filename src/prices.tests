import ./counts { Count }
import ./helpers { table_of }

fn reaches_of_parts(one: List<List<Count>>, other: List<List<Count>>) -> List<Reach> {
  whole = List.filled_by(2, r => List.filled(1, Count(one[r][0] + other[r][0])))
  tables = [table_of(whole), table_of(one), table_of(other)]
  found = reaches(tables, [Sum { whole: 0, parts: [1, 2] }])
  [0, 1, 2].map(at => found[at])
}

test "parts are local if no school has students in two of them" {
  expect reaches_of_parts([[7], [0]], [[0], [9]]) == [:overall, :local, :local]
  expect reaches_of_parts([[7], [1]], [[0], [9]]) == [:overall, :overall, :overall]
}
