// Reads the department's CSV files. COUNTS has a line for each table, school and category, and SUMS
// has one for each part of a sum. No message here quotes a count, since messages end up in logs.
import csv
import ./counts { Count, Label, Names, Table }
import ./sums { Sum }

pub data Invalid { message: Text }

data Entry { title: Text, school: Text, category: Text, count: Count }

// Whether a reader would take the name for Total. Pasted text often brings blanks that don't show.
fn reads_as_total(name: Str) -> Bool {
  lowered = name.lower_ascii()
  (before, some(after)) = lowered.cut_text(counts.total_name.lower_ascii()) else return false
  before.is_blank() and after.is_blank()
}

// Returns why a name can't be printed so that the old reader reads it back, or none if it can.
fn name_problem(column: Str, name: Str) -> Str? {
  if name.is_blank() { return "is blank" }
  if name.char_list().any(char => char.is_unsafe_to_print()) { return "has a control character" }
  if name != name.trim() { return "begins or ends with a space" }
  if column is "school" | "category" and reads_as_total(name) {
    return "is named Total, but totals are worked out and not given"
  }

  none
}

fn invalid_line(reader: csv.Reader, problem: Str) -> Invalid {
  Invalid { message: "line {reader.line}: {problem}" }
}

fn cell(reader: csv.Reader, column: Str) -> Text {
  reader.get(column) else fail Invalid { message: "there's no column named {column}" }
}

fn read_name(reader: csv.Reader, column: Str) -> Text {
  name = cell(reader, column)
  if name_problem(column, name) is some(problem) {
    fail invalid_line(reader, "the {column} {problem}")
  }

  name
}

fn parse_count(text: Str) -> Count? { Count.of(try text.parse_digits(10)) }

fn read_entry(reader: csv.Reader) -> Entry {
  Entry {
    title: read_name(reader, "table"),
    school: read_name(reader, "school"),
    category: read_name(reader, "category"),
    count: parse_count(cell(reader, "count"))
      else fail invalid_line(reader, "the count isn't a whole number from 0 to 999,999,999"),
  }
}

// Two lines that differ only in their counts are refused in the same words.
pub proof fn refused_line_keeps_its_count(one: csv.Reader, other: csv.Reader) {
  require one.line == other.line, one.get("table") == other.get("table")
  require one.get("school") == other.get("school"), one.get("category") == other.get("category")
  require (one.get("count") is none) == (other.get("count") is none)

  claim if read_entry(one) fails a and read_entry(other) fails b { a.message == b.message }
}

// The counts that have been read for one table. Sets keep names in the order of their first lines.
type Draft {
  schools: Set<Text> = Set(),
  categories: Set<Text> = Set(),
  counts: Map<(Text, Text), Count> = Map(),
}

fn Draft.finish(self, title: Str) -> Table {
  // A refusal quotes only names.
  claim if fails Invalid { message } {
    message == "{title}: the counts add up to more than 999,999,999" or any school in @schools {
      any category in @categories {
        message == "{title}: there's no count for {school}, {category}"
      }
    }
  }

  names = Names { title, schools: @schools.keys(), categories: @categories.keys() }
  rows = names.schools.map(school => names.categories.map(category => {
    @counts.get((school, category))
      else fail Invalid { message: "{title}: there's no count for {school}, {category}" }
  }))

  Table.of(names, rows)
    else fail Invalid { message: "{title}: the counts add up to more than 999,999,999" }
}

fn read_drafts(text: Str) -> Map<Text, Draft> {
  var drafts = Map<Text, Draft>(), reader = csv.named_reader(text, ',')
  while reader.next() {
    Entry { title, school, category, count } = read_entry(reader)
    edit draft = drafts.get_or_insert(title, Draft {})
    if draft.counts.has((school, category)) {
      fail invalid_line(reader, "there's already a count for {school}, {category}")
    }

    draft.schools.add(school)
    draft.categories.add(category)
    draft.counts[(school, category)] = count
  }

  drafts
}

pub fn read_tables(text: Str) -> List<Table> {
  // A ParseError is just a line number and a kind of mistake.
  drafts = read_drafts(text) catch csv.ParseError(e) { fail Invalid { message: "{e}" } }
  if drafts.is_empty() { fail Invalid { message: "there are no counts" } }
  drafts.map((title, draft) => draft.finish(title))
}

// Returns the position of the table that a line of SUMS names in this column.
fn read_position(reader: csv.Reader, column: Str, positions: Map<Text, Size>) -> Size {
  title = read_name(reader, column)
  positions.get(title) else fail invalid_line(reader, "the counts have no table named {title}")
}

// Returns the parts of each sum, by its table's position and its `by`.
fn read_parts(text: Str, tables: [Table]) -> Map<(Size, Text), Set<Size>> {
  var positions = Map<Text, Size>()
  for at, counted in tables { positions[counted.names.title] = at }

  var parts = Map<(Size, Text), Set<Size>>(), reader = csv.named_reader(text, ',')
  while reader.next() {
    whole = read_position(reader, "table", positions)
    split = read_name(reader, "by")
    part = read_position(reader, "part", positions)
    title = tables[part].names.title
    if part == whole { fail invalid_line(reader, "{title} can't be its own part") }
    if not parts.get_or_insert((whole, split), Set()).add(part) {
      fail invalid_line(reader, "{title} is already a part of this sum")
    }
  }

  parts
}

fn checked_sum(tables: [Table], whole: Size, split: Str, parts: Set<Size>) -> Sum {
  claim if succeeds { result.adds_up(tables) }

  // It's only refused where it's off, and the refusal quotes only names.
  claim if fails Invalid { message } {
    any label: Label {
      Sum { whole, parts: parts.keys() }.is_off_at(tables, label)
        and message
          == "{tables[whole].names.title} by {split} doesn't add up at {label.0} / {label.1}"
    }
  }

  sum = Sum { whole, parts: parts.keys() }
  if sum.first_mismatch(tables) is some((school, category)) {
    title = tables[whole].names.title
    fail Invalid { message: "{title} by {split} doesn't add up at {school} / {category}" }
  }

  sum
}

// Sums and their parts are in the order of their first lines.
pub fn read_sums(text: Str, tables: [Table]) -> List<Sum> {
  claim if succeeds {
    every sum in result { sum.adds_up(tables) }
  }

  found = read_parts(text, tables) catch csv.ParseError(e) { fail Invalid { message: "{e}" } }
  if found.is_empty() { fail Invalid { message: "there are no sums" } }
  found.map(((whole, split), parts) => checked_sum(tables, whole, split, parts))
}
