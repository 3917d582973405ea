// Why the shortcuts in overlap.stet find just the warnings that are owed.
part of overlap

proof fn category_is_half(source: Table, c: Int) {
  require 0 <= c < source.names.categories.size

  spec width = source.names.categories.size
  spec rows = source.figures[..source.names.schools.size]
  spec totals = source.figures[source.names.schools.size][..width]
  claim is_summed_category(source, c)
    == (rows.size >= 2
      and totals.count(total => total > 0) - Int(totals[c] > 0) >= 2
      and rows.all(row => 2 * row[c] == row[width]))
}

proof fn school_is_half(source: Table, r: Int) {
  require 0 <= r < source.names.schools.size

  spec width = source.names.categories.size
  spec rows = source.figures[..source.names.schools.size]
  spec totals = source.figures[source.names.schools.size][..width]
  claim is_summed_school(source, r)
    == (width >= 2
      and rows.count(row => row[width] > 0) - Int(rows[r][width] > 0) >= 2
      and every c in 0..width { 2 * rows[r][c] == totals[c] })

  prove every c in 0..width {
    is_sum_of_others(column_of(source, c), r) == (2 * rows[r][c] == totals[c])
  }
}

spec fn key(source: Table, r: Int) -> School {
  require 0 <= r < source.names.schools.size

  School { name: source.names.schools[r], counts: named_counts(source, r).sorted() }
}

proof fn keys_agree(one: Table, r: Int, other: Table, s: Int) {
  require 0 <= r < one.names.schools.size, 0 <= s < other.names.schools.size

  claim (key(one, r) == key(other, s)) == is_same_school(one, r, other, s)
}

spec fn look_up(showings: Showings, school: School, column: Text) -> Size? {
  if showings.get(school) is some(shown) { shown.get(column) } else { none }
}

// Whether one of the rows before `end` is that school's, and has a number under that heading.
spec fn shows_key(done: Protected, end: Int, school: School, column: Text) -> Bool {
  any s in 0..done.source.names.schools.size {
    s < end
      and key(done.source, s) == school
      and row_shows(headings(done.source), done.public.cells[s], column)
  }
}

// Whether `after` is `before` with the rows before `end` added, as those of table number `at`.
spec fn adds_rows(before: Showings, after: Showings, done: Protected, end: Int, at: Size) -> Bool {
  every school: School, column: Text {
    first = look_up(before, school, column)
    is_new = first is none and shows_key(done, end, school, column)
    look_up(after, school, column) == if is_new { some(at) } else { first }
  }
}

spec fn is_index_of(showings: Showings, tables: [Protected]) -> Bool {
  every school: School, column: Text {
    look_up(showings, school, column)
      == tables.find_where(done => shows_key(done, done.source.names.schools.size, school, column))
  }
}

proof fn index_agrees(
  showings: Showings,
  tables: [Protected],
  source: Table,
  r: Int,
  column: Text,
) {
  require is_index_of(showings, tables), 0 <= r < source.names.schools.size

  claim look_up(showings, key(source, r), column)
    == tables.find_where(other => shows(other, source, r, column))

  prove every other in tables {
    shows(other, source, r, column)
      == shows_key(other, other.source.names.schools.size, key(source, r), column)
  } by {
    prove every s in 0..other.source.names.schools.size {
      (key(source, r) == key(other.source, s)) == is_same_school(source, r, other.source, s)
    } by {
      keys_agree(source, r, other.source, s)
    }
  }
}

proof fn range_keeps<T: Exact>(end: Int, at: Int, items: fn(Int) -> [T], item: T) {
  require 0 <= at < end, items(at).has(item)

  claim range_list(0, end).flat_map(i => items(i)).has(item)

  if at < end - 1 { range_keeps(end - 1, at, items, item) }
}

proof fn cell_is_listed(done: Protected, tables: [Protected], r: Int, c: Int) {
  require 0 <= r < done.source.names.schools.size, 0 <= c <= done.source.names.categories.size
  require owed_for_cell(done, tables, r, c).size == 1

  spec warning = owed_for_cell(done, tables, r, c)[0]
  claim owed(done, tables).has(warning)

  spec end = done.source.names.categories.size + 1
  range_keeps(end, c, d => owed_for_cell(done, tables, r, d), warning)
  range_keeps(
    done.source.names.schools.size,
    r,
    s => range_list(0, end).flat_map(d => owed_for_cell(done, tables, s, d)),
    warning,
  )
}
