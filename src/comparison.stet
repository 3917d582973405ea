// Compares the new output with the old writer's, as the old reader sees them. The old writer reads
// the CSV text for itself, so this also checks how the counts were read and added up.
import ./counts { Count, Table }
import ./guessing
import ./layout
import ./legacy { Legacy, Reading }
import ./protection { Protected }

table Problem       | text: Str {
  writer_failed     | "the old writer failed"
  old_unreadable    | "the old reader can't read the old tables"
  new_unreadable    | "the old reader can't read the new tables"
  misread           | "the old reader misreads the new tables"
  other_table_count | "the old writer has another number of tables"
  other_contents    | "the old writer has other names or numbers"
  other_bytes       | "the old writer has other bytes"
}

// It has no room for what an old program said, since Python's errors quote the values at fault.
pub type Mismatch { problem: Problem, title: Text? = none }

pub fn Mismatch.message(self) -> Text {
  if @title is some(title) { "{title}: {@problem.text}" } else { @problem.text }
}

// The only way in which a table may differ from the old one is by having more stars.
pub type Outcome = same_bytes | more_stars(Int)

fn star_count(reading: Reading) -> Int { reading.cells.sum(row => row.count(cell => cell is none)) }

fn old_cell(count: Count) -> Count? {
  if counts.is_small(count) { none } else { count }
}

// The old writer has to show every count that isn't small, so this also checks the further hidden
// ones.
fn old_reading(source: Table) -> Reading {
  claim result.names == source.names and result.cells == guessing.small_starred(source)

  cells = source.figures.map(row => row.map(count => old_cell(count)))
  Reading { names: source.names, cells }
}

fn compare_table(
  done: Protected,
  before: Reading,
  after: Reading,
  has_same_bytes: Bool,
) -> Outcome {
  claim if succeeds { before.cells == guessing.small_starred(done.source) }
  claim if succeeds { (result is :same_bytes) == done.covers.is_empty() }
  claim if succeeds and done.covers.is_empty() { has_same_bytes }

  title = done.source.names.title
  if before != old_reading(done.source) { fail Mismatch { problem: :other_contents, title } }

  if not done.covers.is_empty() { return :more_stars(star_count(after) - star_count(before)) }
  if not has_same_bytes { fail Mismatch { problem: :other_bytes, title } }

  :same_bytes
}

// Returns an outcome for each of the tables, from which `new_text` was written.
pub fn compare(counts_csv: Str, tables: [Protected], new_text: Str) -> List<Outcome> {
  // The old reader finds exactly the protected cells in the new text.
  claim if succeeds {
    any Legacy.read(text) returned readings {
      text == new_text and readings.size == tables.size and every at, done in tables {
        readings[at].names == done.public.names and readings[at].cells == done.public.cells
      }
    }
  }

  // It finds the same counts and totals in the old writer's text, wherever they aren't small.
  claim if succeeds {
    any Legacy.read(text) returned readings {
      (any Legacy.write(input) returned old_text { input == counts_csv and text == old_text })
        and readings.size == tables.size
        and every at, done in tables { readings[at].cells == guessing.small_starred(done.source) }
    }
  }

  // A table that needs no extra hiding has the old writer's bytes, unless a sum gave it more stars.
  claim if succeeds {
    any Legacy.write(input) returned old_text {
      input == counts_csv and every at, done in tables {
        guessing.needs_more_stars(done.source)
          or (done.is_in_sum and not done.covers.is_empty())
          or layout.split_document(new_text)[at] == layout.split_document(old_text)[at]
      }
    }
  }

  // A mismatch quotes nothing but a table's title.
  claim if fails Mismatch { title: some(title), .. } {
    any done in tables { title == done.source.names.title }
  }

  old_text = Legacy.write(counts_csv) catch _ { fail Mismatch { problem: :writer_failed } }
  before = Legacy.read(old_text) catch _ { fail Mismatch { problem: :old_unreadable } }
  after = Legacy.read(new_text) catch _ { fail Mismatch { problem: :new_unreadable } }
  if after != tables.map(done => Reading { names: done.public.names, cells: done.public.cells }) {
    fail Mismatch { problem: :misread }
  }

  old_tables = layout.split_document(old_text)
  new_tables = layout.split_document(new_text)
  if [before.size, old_tables.size, new_tables.size].any(size => size != tables.size) {
    fail Mismatch { problem: :other_table_count }
  }

  var outcomes = List<Outcome>()
  for at, done in tables {
    outcomes.push(compare_table(done, before[at], after[at], old_tables[at] == new_tables[at]))
  }

  outcomes
}
