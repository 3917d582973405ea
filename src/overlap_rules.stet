// The warnings that each table is owed, as the rules word them. Only claims use these.
part of overlap

spec fn owed_for_totals(public: Sheet) -> [Warning] {
  if public.hides_total() { [:hidden_total] } else { [] }
}

spec fn is_sum_of_others(parts: [Int], at: Int) -> Bool {
  0 <= at < parts.size and parts[at] == parts[..at].sum() + parts[at + 1..].sum()
}

// Whether at least two of the other parts have students.
spec fn has_two_others(totals: [Int], at: Int) -> Bool {
  0 <= at < totals.size and totals[..at].count(n => n > 0) + totals[at + 1..].count(n => n > 0) >= 2
}

spec fn is_summed_category(source: Table, c: Int) -> Bool {
  (height, width) = (source.names.schools.size, source.names.categories.size)
  height >= 2
    and width >= 2
    and (every row in source.figures[..height] { is_sum_of_others(row[..width], c) })
    and has_two_others(source.figures[height][..width], c)
}

spec fn column_of(source: Table, c: Int) -> [Int] {
  require 0 <= c <= source.names.categories.size

  source.figures[..source.names.schools.size].map(row => Int(row[c]))
}

spec fn is_summed_school(source: Table, r: Int) -> Bool {
  (height, width) = (source.names.schools.size, source.names.categories.size)
  height >= 2
    and width >= 2
    and (every c in 0..width { is_sum_of_others(column_of(source, c), r) })
    and has_two_others(column_of(source, width), r)
}

// The warnings about the categories before `end`.
spec fn owed_for_categories(source: Table, end: Int) -> [Warning] {
  require end <= source.names.categories.size

  range_list(0, end)
    .filter(c => is_summed_category(source, c))
    .map(c => Warning.summed_category(source.names.categories[c]))
}

// The warnings about the schools before `end`.
spec fn owed_for_schools(source: Table, end: Int) -> [Warning] {
  require end <= source.names.schools.size

  range_list(0, end)
    .filter(r => is_summed_school(source, r))
    .map(r => Warning.summed_school(source.names.schools[r]))
}

spec fn named_counts(source: Table, r: Int) -> [(Text, Count)] {
  require 0 <= r < source.names.schools.size

  categories = source.names.categories
  range_list(0, categories.size).map(c => (categories[c], source.figures[r][c]))
}

// The same name, the same categories in any order, and the same count in each. The row of totals is
// no school.
spec fn is_same_school(one: Table, r: Int, other: Table, s: Int) -> Bool {
  0 <= r < one.names.schools.size
    and 0 <= s < other.names.schools.size
    and one.names.schools[r] == other.names.schools[s]
    and is_permutation(named_counts(one, r), named_counts(other, s))
}

spec fn headings(source: Table) -> [Text] { source.names.categories + ["Total"] }

// Whether a row has a number under the heading `column`.
spec fn row_shows(columns: [Text], cells: [Count?], column: Text) -> Bool {
  any c, cell in cells { cell is not none and columns.get(c) == column }
}

// Whether `other` has a number under that heading, for the school that's in row r of `source`.
spec fn shows(other: Protected, source: Table, r: Int, column: Text) -> Bool {
  any s in 0..other.source.names.schools.size {
    is_same_school(source, r, other.source, s)
      and row_shows(headings(other.source), other.public.cells[s], column)
  }
}

spec fn owed_for_cell(done: Protected, tables: [Protected], r: Int, c: Int) -> [Warning] {
  names = done.source.names
  if not (0 <= r < names.schools.size and 0 <= c <= names.categories.size) { return [] }
  if done.public.cells[r][c] is not none { return [] }

  column = headings(done.source)[c]
  first = tables.find_where(other => shows(other, done.source, r, column)) else return []
  [:shown_elsewhere(names.schools[r], column, tables[first].source.names.title)]
}

// The warnings about the cells in the rows before `end`, in reading order.
spec fn owed_for_rows(done: Protected, tables: [Protected], end: Int) -> [Warning] {
  columns = range_list(0, done.source.names.categories.size + 1)
  range_list(0, end).flat_map(r => columns.flat_map(c => owed_for_cell(done, tables, r, c)))
}

spec fn owed(done: Protected, tables: [Protected]) -> [Warning] {
  (height, width) = (done.source.names.schools.size, done.source.names.categories.size)
  owed_for_totals(done.public)
    + owed_for_categories(done.source, width)
    + owed_for_schools(done.source, height)
    + owed_for_rows(done, tables, height)
}
