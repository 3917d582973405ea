// The public CSV file of each count's share of its row. It's made from Sheets alone, so it can't
// tell a reader anything that the tables don't.
import ./counts { Count, Names }
import ./guessing { Guess }
import ./protection { Protected }
import ./sheet { Sheet }

type Percent = Decimal(1)

// Halves round up.
fn share(count: Count, total: Count) -> Percent {
  require total > 0

  Percent.units((2000 * count + total) / (2 * total))
}

// A count and its percent would give away a hidden total, as 30 and 30.9 give 97. Only a count of 0
// says nothing, since it's 0.0 of any total, and no star is 0.
table percent_text(count: Count?, total: Count?) -> Text {
  none       | _           => "*"
  _          | some(0)     => ""
  some(0)    | _           => "0.0"
  _          | none        => "*"
  some(part) | some(whole) => share(part, whole).text()
}

fn percent_at(public: Sheet, row: Size, column: Size) -> Text {
  percent_text(public.cells[row][column], public.cells[row][public.names.categories.size])
}

// Whether the text is that count's share of the total, to the nearest tenth with halves going up.
spec fn is_percent_of(text: Str, count: Int, total: Int) -> Bool {
  if total == 0 { return text == "" }
  Percent.read(text) is some(percent)
    and 2 * total * percent.units - total <= 2000 * count < 2 * total * percent.units + total
}

// Every percent that's shown is right for the source counts. One has a star only if its count does,
// or if its count isn't 0 and its total does.
pub proof fn percents_are_right(done: Protected, row: Size, column: Size) {
  require row <= done.source.names.schools.size, column < done.source.names.categories.size

  spec (figures, cells) = (done.source.figures[row], done.public.cells[row])
  spec last = done.source.names.categories.size
  claim if cells[column] is none or (figures[column] > 0 and cells[last] is none) {
    percent_at(done.public, row, column) == "*"
  } else {
    is_percent_of(percent_at(done.public, row, column), figures[column], figures[last])
  }
}

// A reader's guess that fits a table fits its percents too. So they rule out no guess, and a star
// that can't be worked out without them can't be with them, with or without sums.
pub proof fn percents_rule_out_no_guess(done: Protected, guess: Guess, row: Size, column: Size) {
  require row <= done.source.names.schools.size, column < done.source.names.categories.size
  require guess.fits(done.source, done.public.cells)

  claim percent_at(done.public, row, column) == "*"
    or is_percent_of(
      percent_at(done.public, row, column),
      guess.figures[row][column],
      guess.figures[row][done.source.names.categories.size],
    )
}

// A spreadsheet may run a cell that begins like this, even if it's quoted.
fn is_formula(name: Str) -> Bool { name.get(0) is some('=' | '+' | '-' | '@') }

pub spec fn has_formula(names: Names) -> Bool {
  is_formula(names.title)
    or (any school in names.schools { is_formula(school) })
    or any category in names.categories { is_formula(category) }
}

// Returns a name that mustn't be in the percents, if there is one.
pub fn find_formula(names: Names) -> Text? {
  claim (result is not none) == has_formula(names)

  if is_formula(names.title) { return names.title }
  names.schools.first_where(name => is_formula(name))
    else names.categories.first_where(name => is_formula(name))
}

// csv.Writer would also quote a name that starts with a byte-order mark.
fn name_text(name: Str) -> Text {
  if name.has(',') or name.has('"') { "\"{name.replace("\"", "\"\"")}\"" } else { name }
}

pub fn document(sheets: [Sheet]) -> Text {
  var text = "table,school,category,percent\n"
  for public in sheets {
    title = name_text(public.names.title)
    for row, school in public.names.rows() {
      start = "{title},{name_text(school)}"
      for column, category in public.names.categories {
        text.add("{start},{name_text(category)},{percent_at(public, row, column)}\n")
      }
    }
  }

  text
}
