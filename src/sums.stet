// The owner's word that one table is the sum of others, cell by cell.
import ./counts { Cell, Label, Table }

// Tables go by their positions in the counts.
pub data Sum { whole: Size, parts: List<Size> }

// A cell of one of the tables.
pub data Place { at: Size, cell: Cell }

// How much more a cell might hold than it does.
pub data Change { place: Place, amount: Int }

// The positions of the tables that are in any sum, on either side.
pub fn members(sums: [Sum]) -> Set<Size> { Set.of(sums.flat_map(sum => sum.parts + [sum.whole])) }

// Adds up each key's amounts, and leaves out those that come to 0. The keys keep their order.
pub fn balances<K: Key + Copy>(amounts: [(K, Int)]) -> Map<K, Int> {
  var found = Map<K, Int>()
  for (key, amount) in amounts { found.get_or_insert(key, 0) += amount }

  found.retain((_, balance) => balance != 0)
  found
}

fn labeled_figures(source: Table, sign: Int) -> List<(Label, Int)> {
  var figures = List<(Label, Int)>()
  for row, cells in source.figures {
    for column, count in cells {
      figures.push((source.names.label(Cell { row, column }), sign * count))
    }
  }

  figures
}

// Returns a school and a category where the parts don't add up to the whole, if there is one.
pub fn Sum.first_mismatch(self, tables: [Table]) -> Label? {
  figures =
    labeled_figures(tables[@whole], -1) + @parts.flat_map(part => labeled_figures(tables[part], 1))

  // A total is only off if one of its counts is, and that says more.
  balances(figures)
    .keys()
    .min_by(((row, column)) => { Int(row == counts.total_name or column == counts.total_name) })
}
