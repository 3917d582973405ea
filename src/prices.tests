import ./counts { Count }
import ./releases { by_sex }

fn reaches_of_parts(one: List<List<Count>>, other: List<List<Count>>) -> List<Reach> {
  release = by_sex(one, other)
  found = reaches(release.tables, release.sums)
  [0, 1, 2].map(at => found[at])
}

test "parts are local if no school has students in two of them" {
  expect reaches_of_parts([[7], [0]], [[0], [9]]) == [:overall, :local, :local]
  expect reaches_of_parts([[7], [1]], [[0], [9]]) == [:overall, :overall, :overall]
}
