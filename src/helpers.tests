import ./counts { Count, Names, Table }

// Makes a table named T, with the schools S0, S1 and so on, and the categories c0, c1 and so on.
pub fn table_of(rows: List<List<Count>>) -> Table {
  names = Names {
    title: "T",
    schools: List.filled_by(rows.size, row => "S{row}"),
    categories: List.filled_by(rows[0].size, column => "c{column}"),
  }

  Table.of(names, rows) else panic("a test's totals fit")
}

// The counts that generated tables are made of.
pub table Group | count: Count {
  nobody        | 0
  one           | 1
  two           | 2
  four          | 4
  five          | 5
  nine          | 9
  many          | 70
}
