import ./helpers { table_of }
import ./source

test "names set the widths, a character at a time" {
  tables = source.read_tables("""
    table,school,category,count
    Reading,École Nord,Below,4
    Reading,École Nord,Meets or exceeds,0
    """)
  expect table_text(Sheet.of(tables[0])) == """
    Reading
    School          Below  Meets or exceeds      Total
    ----------  ---------  ----------------  ---------
    École Nord          *                 0          *
    ----------  ---------  ----------------  ---------
    Total               *                 0          *
    * Not shown, to protect small groups.

    """
}

test "the largest count fits the narrowest column" {
  lines = table_text(Sheet.of(table_of([[each(5, 999_999_999)]])))
  expect lines.lines()[1..6].all(line => line.size == 28)
}
