// The public CSV file of each count's share of its row. It's made from Sheets alone, so it can't
// tell a reader anything that the tables don't.
import ./counts { Count }
import ./sheet { Sheet }

type Percent = Decimal(1)

// Halves round up.
fn share(count: Count, total: Count) -> Percent {
  require total > 0

  Percent.units((2000 * count + total) / (2 * total))
}

// A count and its percent would give away a hidden total, as 30 and 30.9 give 97. Only a count of 0
// says nothing, since it's 0.0 of any total, and no star is 0.
table percent_text(count: Count?, total: Count?) -> Text {
  none       | _           => "*"
  _          | some(0)     => ""
  some(0)    | _           => "0.0"
  _          | none        => "*"
  some(part) | some(whole) => share(part, whole).text()
}

fn percent_at(public: Sheet, row: Size, column: Size) -> Text {
  percent_text(public.cells[row][column], public.cells[row][public.names.categories.size])
}

// csv.Writer would also quote a name that starts with a byte-order mark.
fn name_text(name: Str) -> Text {
  if name.has(',') or name.has('"') { "\"{name.replace("\"", "\"\"")}\"" } else { name }
}

pub fn document(sheets: [Sheet]) -> Text {
  var text = "table,school,category,percent\n"
  for public in sheets {
    title = name_text(public.names.title)
    for row, school in public.names.rows() {
      start = "{title},{name_text(school)}"
      for column, category in public.names.categories {
        text.add("{start},{name_text(category)},{percent_at(public, row, column)}\n")
      }
    }
  }

  text
}
