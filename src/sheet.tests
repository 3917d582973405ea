import ./helpers { cells_at, table_of }

test "small counts and the extra cells are hidden" {
  public = Sheet.of(table_of([[4, 5], [6, 7]]), Set.of(cells_at([(0, 1), (1, 0), (1, 1)])))
  expect public?.cells == [[none, none, 9], [none, none, 13], [10, 12, 22]]
}

test "a star that's alone in its row or column is refused" {
  source = table_of([[4, 5], [6, 7]])
  expect Sheet.of(source, Set.of(cells_at([each((0, 1), (1, 0))]))) is none
}

test "a hidden total that's alone is refused" {
  expect Sheet.of(table_of([[4, 5], [6, 7]]), Set.of(cells_at([(0, 1), (1, 0), (1, 1), (0, 2)])))
    is none
}
