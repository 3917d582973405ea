import ./helpers { table_of }
import ./protection { protect }

test "a hidden total comes with a warning" {
  expect table_text(protect(table_of([[3, 0], [0, 40]])), :more_stars(1)) == """
    T
      Compared with the old writer: 1 more star, and no other change.
      Small counts:
        S0 / c0 = 3
        S0 / Total = 3
        Total / c0 = 3
      S0 / c0 has only one value that fits the totals. Hidden to protect it:
        Total / Total = 43
      Warning: a total is hidden. Check that no other table gives it away.

    """
}

test "a star that's alone in its column is explained" {
  expect table_text(protect(table_of([[3, 4], [20, 30]])), :more_stars(2))
    .contains("S0 / c0 is the only small count in its column. Hidden to protect it:\n")
}

test "safe stars are listed, with no further cells" {
  expect table_text(protect(table_of([[2, 3], [3, 4]])), :same_bytes) == """
    T
      Compared with the old writer: the same bytes.
      Small counts:
        S0 / c0 = 2
        S0 / c1 = 3
        S1 / c0 = 3
        S1 / c1 = 4

    """
}
