// Why the check in joint_guessing.stet is right. The truth plus a move is a guess that fits.
part of joint_guessing

// What the check finds

spec fn is_index_of(index: [List<Size>], table_count: Int, given: [Sum]) -> Bool {
  index.size == table_count and every at, listed in index {
    every s, sum in given { not sum.has(at) or listed.has(s) }
  }
}

spec fn has_place(tables: [Table], place: Place) -> Bool {
  place.at < tables.size
    and place.cell.row <= tables[place.at].names.schools.size
    and place.cell.column <= tables[place.at].names.categories.size
}

spec fn is_inside(tables: [Table], move: [Change]) -> Bool {
  every change in move { has_place(tables, change.place) }
}

spec fn shift(move: [Change], at: Int, r: Int, c: Int) -> Int {
  move.sum(change => {
    Place { at: t, cell } = change.place
    if t == at and cell.row == r and cell.column == c { change.amount } else { 0 }
  })
}

spec fn shifts(move: [Change], place: Place) -> Bool {
  shift(move, place.at, place.cell.row, place.cell.column) != 0
}

spec fn row_gap(tables: [Table], move: [Change], at: Int, r: Int) -> Int {
  move.sum(change => {
    Place { at: t, cell } = change.place
    is_total = tables.get(at) is some(source) and cell.column == source.names.categories.size
    if t != at or cell.row != r { 0 } else if is_total { -change.amount } else { change.amount }
  })
}

spec fn column_gap(tables: [Table], move: [Change], at: Int, c: Int) -> Int {
  move.sum(change => {
    Place { at: t, cell } = change.place
    is_total = tables.get(at) is some(source) and cell.row == source.names.schools.size
    if t != at or cell.column != c { 0 } else if is_total { -change.amount } else { change.amount }
  })
}

spec fn labeled_amount(tables: [Table], change: Change, label: Label) -> Int {
  Place { at, cell } = change.place
  is_labeled =
    tables.get(at) is some(source) and source.names.label_at(cell.row, cell.column) == label
  if is_labeled { change.amount } else { 0 }
}

spec fn sum_gap(tables: [Table], sum: Sum, move: [Change], label: Label) -> Int {
  move.sum(change => {
    weight = sum.parts.count(part => part == change.place.at) - Int(sum.whole == change.place.at)
    weight * labeled_amount(tables, change, label)
  })
}

spec fn has_no_gap(tables: [Table], sum: Sum, move: [Change]) -> Bool {
  every label: Label { sum_gap(tables, sum, move, label) == 0 }
}

proof fn untouched_sum_has_no_gap(tables: [Table], sum: Sum, move: [Change]) {
  require every change in move { not sum.has(change.place.at) }

  claim has_no_gap(tables, sum, move)
}

spec fn is_balanced(tables: [Table], given: [Sum], move: [Change]) -> Bool {
  is_inside(tables, move)
    and (every at: Size, row: Size { row_gap(tables, move, at, row) == 0 })
    and (every at: Size, column: Size { column_gap(tables, move, at, column) == 0 })
    and every sum in given { has_no_gap(tables, sum, move) }
}

spec fn true_figure(tables: [Table], place: Place) -> Int {
  source = tables.get(place.at) else return 0
  figure_at(source.figures, place.cell.row, place.cell.column)
}

spec fn leaves_students(tables: [Table], move: [Change]) -> Bool {
  every place: Place {
    if shifts(move, place) {
      true_figure(tables, place) >= 1
        and true_figure(tables, place) + shift(move, place.at, place.cell.row, place.cell.column)
          >= 1
    }
  }
}

spec fn are_all_moved(
  tables: [Table],
  given: [Sum],
  moves: [List<Change>],
  moved: Set<Place>,
) -> Bool {
  (every move in moves {
    is_balanced(tables, given, move) and leaves_students(tables, move)
  })
    and every place: Place {
      moved.has(place) == any move in moves { shifts(move, place) }
    }
}

// From a move to a guess

spec fn is_shifted(source: Table, at: Int, move: [Change], guess: Guess) -> Bool {
  guess.figures.size == source.figures.size and every r, row in guess.figures {
    row.size == source.names.categories.size + 1
      and every c, guessed in row { guessed == source.figures[r][c] + shift(move, at, r, c) }
  }
}

spec fn shifted(tables: [Table], move: [Change], at: Int) -> Guess {
  opaque

  claim if 0 <= at < tables.size { is_shifted(tables[at], at, move, result) }

  source = tables.get(at) else return Guess { figures: [] }
  Guess {
    figures: range_list(0, source.figures.size).map(
      r => range_list(0, source.names.categories.size + 1)
        .map(c => figure_at(source.figures, r, c) + shift(move, at, r, c))
    ),
  }
}

// What the move adds to a table's cells in some of its rows and columns.
spec fn shift_within(move: [Change], at: Int, top: Int, bottom: Int, left: Int, right: Int) -> Int {
  move.sum(change => {
    Place { at: t, cell } = change.place
    is_within = t == at and top <= cell.row < bottom and left <= cell.column < right
    if is_within { change.amount } else { 0 }
  })
}

proof fn row_adds_up(tables: [Table], move: [Change], at: Size, guess: Guess, r: Size) {
  require is_inside(tables, move), at < tables.size, is_shifted(tables[at], at, move, guess)
  require r < guess.figures.size, row_gap(tables, move, at, r) == 0

  spec last = tables[at].names.categories.size
  claim guess.figures[r][last] == guess.figures[r][..last].sum()

  (guessed, truth) = (guess.figures[r], tables[at].figures[r])
  prove every n in 0..last {
    shift_within(move, at, r, r + 1, 0, n + 1)
      == shift_within(move, at, r, r + 1, 0, n) + shift(move, at, r, n)
  }

  prove every n in 0..=last {
    guessed[..n].sum() == truth[..n].sum() + shift_within(move, at, r, r + 1, 0, n)
  }

  prove row_gap(tables, move, at, r) + shift(move, at, r, last)
    == shift_within(move, at, r, r + 1, 0, last)
}

proof fn column_adds_up(tables: [Table], move: [Change], at: Size, guess: Guess, c: Size) {
  require is_inside(tables, move), at < tables.size, is_shifted(tables[at], at, move, guess)
  require c <= tables[at].names.categories.size, column_gap(tables, move, at, c) == 0

  spec last = tables[at].names.schools.size
  claim guess.figures[last][c] == guess.figures[..last].sum(row => row[c])

  truth = tables[at].figures

  prove every n in 0..=last {
    guess.figures[..n].sum(row => row[c])
      == truth[..n].sum(row => row[c]) + shift_within(move, at, 0, n, c, c + 1)
  }

  prove column_gap(tables, move, at, c) + shift(move, at, last, c)
    == shift_within(move, at, 0, last, c, c + 1)
}

// What the move adds under a label, in a table's cells that come before this one in reading order.
spec fn shift_before(
  tables: [Table],
  move: [Change],
  label: Label,
  at: Int,
  r: Int,
  c: Int,
) -> Int {
  move.sum(change => {
    Place { at: t, cell } = change.place
    is_before = t == at and (cell.row < r or cell.row == r and cell.column < c)
    if is_before { labeled_amount(tables, change, label) } else { 0 }
  })
}

spec fn labeled_shift(tables: [Table], move: [Change], label: Label, at: Int) -> Int {
  move.sum(change => if change.place.at == at { labeled_amount(tables, change, label) } else { 0 })
}

proof fn row_is_shifted(
  tables: [Table],
  move: [Change],
  label: Label,
  at: Size,
  guess: Guess,
  r: Int,
  end: Int,
) {
  require at < tables.size, is_shifted(tables[at], at, move, guess)
  require 0 <= r < guess.figures.size, 0 <= end <= tables[at].names.categories.size + 1
  decreases end

  spec source = tables[at]
  claim sums.in_row(source.names, guess.figures, label, r, end)
      + shift_before(tables, move, label, at, r, 0)
    == sums.in_row(source.names, source.figures, label, r, end)
      + shift_before(tables, move, label, at, r, end)

  if end == 0 { return }
  row_is_shifted(tables, move, label, at, guess, r, end - 1)
  if source.names.label_at(r, end - 1) == label {
    prove shift_before(tables, move, label, at, r, end)
      == shift_before(tables, move, label, at, r, end - 1) + shift(move, at, r, end - 1)
  } else {
    prove shift_before(tables, move, label, at, r, end)
      == shift_before(tables, move, label, at, r, end - 1)
  }
}

proof fn rows_are_shifted(
  tables: [Table],
  move: [Change],
  label: Label,
  at: Size,
  guess: Guess,
  end: Int,
) {
  require is_inside(tables, move), at < tables.size, is_shifted(tables[at], at, move, guess)
  require 0 <= end <= guess.figures.size
  decreases end

  spec source = tables[at]
  spec width = source.names.categories.size + 1
  claim range_list(0, end).sum(r => sums.in_row(source.names, guess.figures, label, r, width))
    == range_list(0, end).sum(r => sums.in_row(source.names, source.figures, label, r, width))
      + shift_before(tables, move, label, at, end, 0)

  if end == 0 { return }
  rows_are_shifted(tables, move, label, at, guess, end - 1)
  row_is_shifted(tables, move, label, at, guess, end - 1, width)
  prove shift_before(tables, move, label, at, end - 1, width)
    == shift_before(tables, move, label, at, end, 0)
}

spec fn are_shifted(tables: [Table], move: [Change], guesses: Guesses) -> Bool {
  guesses.tables.size == tables.size
    and every at, guess in guesses.tables { is_shifted(tables[at], at, move, guess) }
}

proof fn table_is_shifted(
  tables: [Table],
  move: [Change],
  label: Label,
  guesses: Guesses,
  at: Size,
) {
  require is_inside(tables, move), are_shifted(tables, move, guesses)

  claim guesses.students(tables, at, label)
    == sums.true_students(tables, at, label) + labeled_shift(tables, move, label, at)

  if at >= tables.size { return }
  height = tables[at].figures.size
  rows_are_shifted(tables, move, label, at, guesses.tables[at], height)
  prove shift_before(tables, move, label, at, height, 0) == labeled_shift(tables, move, label, at)
}

spec fn shift_of_parts(tables: [Table], move: [Change], label: Label, parts: [Size]) -> Int {
  move.sum(
    change => parts.count(part => part == change.place.at) * labeled_amount(tables, change, label)
  )
}

proof fn parts_are_shifted(
  tables: [Table],
  move: [Change],
  label: Label,
  guesses: Guesses,
  parts: [Size],
) {
  require is_inside(tables, move), are_shifted(tables, move, guesses)
  decreases parts.size

  claim parts.sum(at => guesses.students(tables, at, label))
    == parts.sum(at => sums.true_students(tables, at, label))
      + shift_of_parts(tables, move, label, parts)

  last = parts.last() else return
  others = parts[..parts.size - 1]
  parts_are_shifted(tables, move, label, guesses, others)
  table_is_shifted(tables, move, label, guesses, last)
}

proof fn sum_is_kept(tables: [Table], move: [Change], guesses: Guesses, sum: Sum) {
  require is_inside(tables, move), are_shifted(tables, move, guesses)
  require sum.adds_up(tables), has_no_gap(tables, sum, move)

  claim guesses.keeps(tables, sum)

  prove every label: Label {
    guesses.students(tables, sum.whole, label)
      == sum.parts.sum(at => guesses.students(tables, at, label))
  } by {
    parts_are_shifted(tables, move, label, guesses, sum.parts)
    table_is_shifted(tables, move, label, guesses, sum.whole)
    prove sum_gap(tables, sum, move, label) + labeled_shift(tables, move, label, sum.whole)
      == shift_of_parts(tables, move, label, sum.parts)
  }
}

// Whether the guess adds up, and is the truth apart from some cells that moved and are at least 1.
pub spec fn changes_only(source: Table, at: Size, moved: Set<Place>, guess: Guess) -> Bool {
  counts.adds_up(guess.figures, source.names.schools.size, source.names.categories.size)
    and every r, row in source.figures {
      every c, count in row {
        guess.figures[r][c] == count
          or (guess.figures[r][c] >= 1
            and moved.has(Place { at, cell: Cell { row: r, column: c } }))
      }
    }
}

pub spec fn Guesses.change_only(self, tables: [Table], given: [Sum], moved: Set<Place>) -> Bool {
  @tables.size == tables.size
    and (every at, source in tables { changes_only(source, at, moved, @tables[at]) })
    and every sum in given { not sum.adds_up(tables) or @keeps(tables, sum) }
}

pub spec fn varies(tables: [Table], given: [Sum], moved: Set<Place>, place: Place) -> Bool {
  true_figure(tables, place) >= 1 and any guesses: Guesses {
    guesses.change_only(tables, given, moved)
      and guesses.differs(tables, place.at, place.cell.row, place.cell.column)
  }
}

pub spec fn all_vary(tables: [Table], given: [Sum], moved: Set<Place>) -> Bool {
  every place in moved { varies(tables, given, moved, place) }
}

proof fn guess_changes_only(
  tables: [Table],
  given: [Sum],
  move: [Change],
  moved: Set<Place>,
  at: Size,
  guess: Guess,
) {
  require is_balanced(tables, given, move), leaves_students(tables, move)
  require every place: Place { not shifts(move, place) or moved.has(place) }
  require at < tables.size, is_shifted(tables[at], at, move, guess)

  claim changes_only(tables[at], at, moved, guess)

  source = tables[at]
  (height, width) = (source.names.schools.size, source.names.categories.size)
  prove every r in 0..=height { guess.figures[r][width] == guess.figures[r][..width].sum() } by {
    row_adds_up(tables, move, at, guess, r)
  }

  prove every c in 0..=width {
    guess.figures[height][c] == guess.figures[..height].sum(row => row[c])
  } by {
    column_adds_up(tables, move, at, guess, c)
  }

  prove every r in 0..=height {
    every c in 0..=width {
      guess.figures[r][c] == source.figures[r][c]
        or (guess.figures[r][c] >= 1 and moved.has(Place { at, cell: Cell { row: r, column: c } }))
    }
  } by {
    place = Place { at, cell: Cell { row: r, column: c } }
    prove shifts(move, place) == (guess.figures[r][c] != source.figures[r][c])
  }
}

proof fn move_makes_guess(
  tables: [Table],
  given: [Sum],
  move: [Change],
  moved: Set<Place>,
  place: Place,
) {
  require is_balanced(tables, given, move), leaves_students(tables, move), shifts(move, place)
  require every other: Place { not shifts(move, other) or moved.has(other) }

  claim varies(tables, given, moved, place)

  guesses = Guesses { tables: range_list(0, tables.size).map(at => shifted(tables, move, at)) }
  prove every at in 0..tables.size { changes_only(tables[at], at, moved, guesses.tables[at]) } by {
    guess_changes_only(tables, given, move, moved, at, guesses.tables[at])
  }

  prove every sum in given {
    if sum.adds_up(tables) { guesses.keeps(tables, sum) }
  } by {
    sum_is_kept(tables, move, guesses, sum)
  }

  prove guesses.change_only(tables, given, moved)
}

proof fn moves_make_guesses(
  tables: [Table],
  given: [Sum],
  moves: [List<Change>],
  moved: Set<Place>,
) {
  require are_all_moved(tables, given, moves, moved)

  claim all_vary(tables, given, moved)

  prove every place in moved {
    every move in moves {
      if shifts(move, place) { varies(tables, given, moved, place) }
    }
  } by {
    move_makes_guess(tables, given, move, moved, place)
  }
}

// From the cells that move to the stars

pub spec fn are_stars(cells: [List<Count?>], at: Size, moved: Set<Place>) -> Bool {
  every r, row in cells {
    every c, cell in row {
      (cell is none) == moved.has(Place { at, cell: Cell { row: r, column: c } })
    }
  }
}

spec fn varies_alone(source: Table, at: Size, moved: Set<Place>, r: Int, c: Int) -> Bool {
  figure_at(source.figures, r, c) >= 1 and any guess: Guess {
    changes_only(source, at, moved, guess)
      and figure_at(guess.figures, r, c) != figure_at(source.figures, r, c)
  }
}

pub spec fn all_vary_alone(source: Table, at: Size, moved: Set<Place>) -> Bool {
  every place in moved {
    place.at != at or varies_alone(source, at, moved, place.cell.row, place.cell.column)
  }
}

pub proof fn table_varies_alone(tables: [Table], given: [Sum], moved: Set<Place>, at: Size) {
  require all_vary(tables, given, moved), at < tables.size

  claim all_vary_alone(tables[at], at, moved)
}

// Whether the cells are the source's, with no 0 behind a star, and with a star wherever one moved.
spec fn hides_moved(source: Table, cells: [List<Count?>], at: Size, moved: Set<Place>) -> Bool {
  guessing.shows(cells, source) and every r, row in cells {
    every c, cell in row {
      if cell is none {
        source.figures[r][c] >= 1
      } else {
        not moved.has(Place { at, cell: Cell { row: r, column: c } })
      }
    }
  }
}

pub proof fn member_is_safe(source: Table, cells: [List<Count?>], at: Size, moved: Set<Place>) {
  require guessing.shows(cells, source), are_stars(cells, at, moved)
  require all_vary_alone(source, at, moved)

  claim guessing.is_safe(source, cells)

  prove every r, row in cells {
    every c, cell in row {
      if cell is none { varies_alone(source, at, moved, r, c) }
    }
  }

  prove every guess: Guess {
    if changes_only(source, at, moved, guess) { guess.fits(source, cells) }
  }
}

pub spec fn is_member(given: [Sum], at: Size) -> Bool {
  any sum in given { sum.has(at) }
}

// What the checks have found of a table: it's safe by itself, and its stars are the cells that
// move, unless it's in no sum.
pub spec fn is_checked(
  source: Table,
  cells: [List<Count?>],
  given: [Sum],
  at: Size,
  moved: Set<Place>,
) -> Bool {
  guessing.shows(cells, source)
    and guessing.is_safe(source, cells)
    and if is_member(given, at) {
      are_stars(cells, at, moved)
    } else {
      every place in moved { place.at != at }
    }
}

spec fn all_hide_moved(sources: [Table], cells: [List<List<Count?>>], moved: Set<Place>) -> Bool {
  cells.size == sources.size
    and every at, source in sources { hides_moved(source, cells[at], at, moved) }
}

proof fn moved_star_is_in_doubt(
  sources: [Table],
  cells: [List<List<Count?>>],
  given: [Sum],
  moved: Set<Place>,
  place: Place,
) {
  require all_hide_moved(sources, cells, moved), varies(sources, given, moved, place)
  require every sum in given { sum.adds_up(sources) }

  claim is_in_doubt(sources, cells, given, place.at, place.cell.row, place.cell.column)
}

spec fn truth_except(sources: [Table], at: Int, guess: Guess) -> Guesses {
  opaque

  claim result.tables.size == sources.size and every t, source in sources {
    result.tables[t] == if t == at { guess } else { Guess { figures: source.figures } }
  }

  Guesses {
    tables: range_list(0, sources.size).map(t => {
      if t != at and sources.get(t) is some(source) {
        Guess { figures: source.figures }
      } else {
        guess
      }
    }),
  }
}

// A guess at a table that's in no sum goes with the truth about all the others.
proof fn lone_guess_fits(
  sources: [Table],
  cells: [List<List<Count?>>],
  given: [Sum],
  moved: Set<Place>,
  at: Size,
  guess: Guess,
) {
  require all_hide_moved(sources, cells, moved), every sum in given { sum.adds_up(sources) }
  require at < sources.size, not is_member(given, at), guess.fits(sources[at], cells[at])

  spec guesses = truth_except(sources, at, guess)
  claim guesses.fits(sources, cells, given)

  prove every t: Size, label: Label {
    t == at or guesses.students(sources, t, label) == sums.true_students(sources, t, label)
  }
}

proof fn lone_star_is_in_doubt(
  sources: [Table],
  cells: [List<List<Count?>>],
  given: [Sum],
  moved: Set<Place>,
  at: Size,
  r: Size,
  c: Size,
) {
  require all_hide_moved(sources, cells, moved), every sum in given { sum.adds_up(sources) }
  require has_place(sources, Place { at, cell: Cell { row: r, column: c } })
  require not is_member(given, at), guessing.is_in_doubt(sources[at], cells[at], r, c)

  claim is_in_doubt(sources, cells, given, at, r, c)

  prove every guess: Guess {
    if guess.fits(sources[at], cells[at]) and guess.figures[r][c] != sources[at].figures[r][c] {
      is_in_doubt(sources, cells, given, at, r, c)
    }
  } by {
    lone_guess_fits(sources, cells, given, moved, at, guess)
  }
}

pub proof fn all_are_safe(
  sources: [Table],
  cells: [List<List<Count?>>],
  given: [Sum],
  moved: Set<Place>,
) {
  require cells.size == sources.size, all_vary(sources, given, moved)
  require every at, source in sources { is_checked(source, cells[at], given, at, moved) }
  require every sum in given { sum.adds_up(sources) }

  claim is_safe(sources, cells, given)

  prove all_hide_moved(sources, cells, moved)
  prove every at, rows in cells {
    every r, row in rows {
      every c, cell in row {
        if cell is none { is_in_doubt(sources, cells, given, at, r, c) }
      }
    }
  } by {
    if is_member(given, at) {
      moved_star_is_in_doubt(sources, cells, given, moved, Place {
        at,
        cell: Cell { row: r, column: c },
      })
    } else {
      lone_star_is_in_doubt(sources, cells, given, moved, at, r, c)
    }
  }
}
