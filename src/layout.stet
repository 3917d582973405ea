// The fixed text layout, byte for byte as legacy/old_writer.py writes it. Only names set the
// widths.
import ./counts { Cell, Count, Table }
import ./sheet { Sheet }

const number_width = 9
const school_heading = "School"
const legend = "* Not shown, to protect small groups."

data Widths { name: Int, columns: List<Int> }

fn Widths.of(names: counts.Names) -> Widths {
  var name = school_heading.size
  for school in names.schools { name = max(name, school.char_count()) }
  Widths { name, columns: names.columns().map(heading => max(heading.char_count(), number_width)) }
}

fn Widths.line(self, name: Str, fields: [Text]) -> Text {
  var line = name.pad_end(@name)
  for column, field in fields { line.add("  {field.pad_start(@columns[column])}") }
  line + "\n"
}

fn Widths.dashes(self) -> Text {
  @line("-".repeat(@name), @columns.map(width => "-".repeat(width)))
}

fn cell_text(cell: Count?) -> Text {
  claim result.to_int() == cell.map(count => Int(count))
  claim result.size <= number_width

  if cell is some(count) { "{count}" } else { "*" }
}

pub fn table_text(public: Sheet) -> Text {
  widths = Widths.of(public.names)
  var text = "{public.names.title}\n"
  text.add(widths.line(school_heading, public.names.columns()))
  text.add(widths.dashes())
  for row, name in public.names.rows() {
    if row == public.names.schools.size { text.add(widths.dashes()) }
    text.add(widths.line(name, public.cells[row].map(cell => cell_text(cell))))
  }

  text + "{legend}\n"
}

// Nothing in a table's text, padding included, depends on the size of a hidden number. Two tables
// that differ only behind their stars are written with the same bytes.
pub proof fn hidden_numbers_leave_no_trace(one: Table, other: Table, extra: Set<Cell>) {
  require one.names == other.names
  require every row, figures in one.figures {
    every column, count in figures {
      count == other.figures[row][column]
        or extra.has(Cell { row, column })
        or (1 <= count <= 4 and 1 <= other.figures[row][column] <= 4)
    }
  }

  claim if Sheet.of(one, extra) is some(a) and Sheet.of(other, extra) is some(b) {
    table_text(a) == table_text(b)
  }
}

// Puts a blank line between each table's text and the next.
pub fn document(tables: [Text]) -> Text { tables.join("\n") }

// Cuts a document at its blank lines. No table has one, since no name is blank.
pub fn split_document(text: Str) -> List<Str> { text.split_text("\n\n").list() }
