// The owner's word that one table is the sum of others, cell by cell.
import ./counts { Cell, Label, Names, Table }

// Tables go by their positions in the counts.
pub data Sum { whole: Size, parts: List<Size> }

// A cell of one of the tables.
pub data Place { at: Size, cell: Cell }

// How much more a cell might hold than it does.
pub data Change { place: Place, amount: Int }

pub spec fn figure_at(figures: [List<Int>], r: Int, c: Int) -> Int {
  if figures.get(r) is some(row) { row.get(c) else 0 } else { 0 }
}

// What a row of figures has under a label, in its columns before `end`.
pub spec fn in_row(names: Names, figures: [List<Int>], label: Label, r: Int, end: Int) -> Int {
  range_list(0, end)
    .sum(c => if names.label_at(r, c) == label { figure_at(figures, r, c) } else { 0 })
}

// The figure that has this label, or 0 if the table lacks its school or its category.
pub spec fn students(names: Names, figures: [List<Int>], label: Label) -> Int {
  range_list(0, names.schools.size + 1)
    .sum(r => in_row(names, figures, label, r, names.categories.size + 1))
}

pub spec fn true_students(tables: [Table], at: Int, label: Label) -> Int {
  if tables.get(at) is some(source) { students(source.names, source.figures, label) } else { 0 }
}

pub spec fn Sum.is_off_at(self, tables: [Table], label: Label) -> Bool {
  true_students(tables, @whole, label) != @parts.sum(at => true_students(tables, at, label))
}

pub spec fn Sum.adds_up(self, tables: [Table]) -> Bool {
  every label: Label { not @is_off_at(tables, label) }
}

pub spec fn Sum.has(self, at: Size) -> Bool { @whole == at or @parts.has(at) }

// The positions of the tables that are in any sum, on either side.
pub fn members(sums: [Sum]) -> Set<Size> {
  claim every at: Size {
    result.has(at) == any sum in sums { sum.has(at) }
  }

  var found = Set<Size>()
  for sum in sums {
    found.add(sum.whole)
    found.extend(sum.parts)
  }

  found
}

pub spec fn net<K: Exact>(amounts: [(K, Int)], key: K) -> Int {
  amounts.sum(entry => if entry.0 == key { entry.1 } else { 0 })
}

// Adds up each key's amounts, and leaves out those that come to 0. The keys keep their order.
pub fn balances<K: Key + Copy>(amounts: [(K, Int)]) -> Map<K, Int> {
  claim every key: K { (result.get(key) else 0) == net(amounts, key) }
  claim every key: K { result.has(key) == (net(amounts, key) != 0) }

  var found = Map<K, Int>()
  for at, (key, amount) in amounts {
    invariant every other: K { (found.get(other) else 0) == net(amounts[..at], other) }

    found.get_or_insert(key, 0) += amount
  }

  found.retain((_, balance) => balance != 0)
  found
}

fn labeled_figures(source: Table) -> List<(Label, Int)> {
  claim every label: Label {
    net(result, label) == students(source.names, source.figures, label)
  }

  spec width = source.names.categories.size + 1
  var figures = List<(Label, Int)>()
  for row, cells in source.figures {
    invariant every label: Label {
      net(figures, label)
        == range_list(0, row).sum(r => in_row(source.names, source.figures, label, r, width))
    }

    spec before = figures
    for column, count in cells {
      invariant every label: Label {
        net(figures, label)
          == net(before, label) + in_row(source.names, source.figures, label, row, column)
      }

      figures.push((source.names.label(Cell { row, column }), count))
    }
  }

  figures
}

// Returns a school and a category where the parts don't add up to the whole, if there is one.
pub fn Sum.first_mismatch(self, tables: [Table]) -> Label? {
  claim if result is some(label) { @is_off_at(tables, label) } else { @adds_up(tables) }

  var figures = labeled_figures(tables[@whole]).map(entry => (entry.0, -entry.1))
  for at, part in @parts {
    invariant every label: Label {
      net(figures, label) + true_students(tables, @whole, label)
        == @parts[..at].sum(other => true_students(tables, other, label))
    }

    figures.append(labeled_figures(tables[part]))
  }

  // A total is only off if one of its counts is, and that says more.
  off = balances(figures).keys()
  off.min_by(((row, column)) => Int(row == counts.total_name or column == counts.total_name))
}
