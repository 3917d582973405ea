import ./helpers { table_of }
import ./protection { protect }
import ./source

test "names set the widths, a character at a time" {
  tables = source.read_tables("""
    table,school,category,count
    Reading,École Nord,Below,4
    Reading,École Nord,Meets or exceeds,0
    """)
  expect table_text(protect(tables[0]).public) == """
    Reading
    School          Below  Meets or exceeds      Total
    ----------  ---------  ----------------  ---------
    École Nord          *                 0          *
    ----------  ---------  ----------------  ---------
    Total               *                 0          *
    * Not shown, to protect small groups.

    """
}

test "the largest count fits the narrowest column" {
  lines = table_text(protect(table_of([[each(5, 999_999_999)]])).public)
  expect lines.lines()[1..6].all(line => line.size == 28)
}

test "hidden numbers of any size look the same" {
  huge = table_of([[1, 400_000_000], [400_000_000, 5]])
  even = table_of([[4, 399_999_997], [399_999_997, 8]])
  expect table_text(protect(huge).public) == table_text(protect(even).public)
}
