// The owner's word that one table is the sum of others, cell by cell.
import ./counts { Cell, Table }

// Tables go by their positions in the counts.
pub data Sum { whole: Size, parts: List<Size> }

// A cell of one of the tables.
pub data Place { at: Size, cell: Cell }

// How much more a cell might hold than it does.
pub data Change { place: Place, amount: Int }

// A row's name and a column's, either of which may be Total. Tables are matched by these.
pub type Label = (Text, Text)

// Returns the keys whose amounts don't add up to 0, in the order in which they first appear.
pub fn unbalanced<K: Key + Copy>(amounts: [(K, Int)]) -> List<K> {
  var balances = Map<K, Int>()
  for (key, amount) in amounts { balances.get_or_insert(key, 0) += amount }

  balances.keys().filter(key => balances[key] != 0)
}

fn labeled_figures(source: Table, sign: Int) -> List<(Label, Int)> {
  (rows, columns) = (source.names.rows(), source.names.columns())
  var figures = List<(Label, Int)>()
  for r, row in source.figures {
    for c, count in row { figures.push(((rows[r], columns[c]), sign * count)) }
  }

  figures
}

// Returns a school and a category where the parts don't add up to the whole, if there is one.
pub fn Sum.first_mismatch(self, tables: [Table]) -> Label? {
  figures = labeled_figures(tables[@whole], -1)
    + @parts.flat_map(part => labeled_figures(tables[part], 1))

  // A total is only off if one of its counts is, and that says more.
  unbalanced(figures).min_by(((row, column)) => {
    Int(row == counts.total_name or column == counts.total_name)
  })
}
