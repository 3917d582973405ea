// Compares the new output with the old writer's, as the old reader sees them. The old writer reads
// the CSV text for itself, so this also checks how the counts were read and added up.
import ./counts { Count }
import ./layout
import ./legacy { Legacy, Reading }
import ./sheet { Sheet }

pub data Mismatch { message: Text }

// The only way in which a table may differ from the old one is by having more stars.
pub type Outcome = same_bytes | more_stars(Int)

// Whether `after` is `before`, or a star in its place.
fn is_kept_or_starred(before: Count?, after: Count?) -> Bool { after is none or after == before }

fn only_adds_stars(before: Reading, after: Reading) -> Bool {
  before.names == after.names
    and before.cells.size == after.cells.size
    and every r, row in before.cells {
      row.size == after.cells[r].size
        and every c, cell in row { is_kept_or_starred(cell, after.cells[r][c]) }
    }
}

fn star_count(reading: Reading) -> Int { reading.cells.sum(row => row.count(cell => cell is none)) }

fn compare_table(before: Reading, after: Reading, has_same_bytes: Bool) -> Outcome {
  title = after.names.title
  if not only_adds_stars(before, after) {
    fail Mismatch { message: "{title}: the old writer has other names or numbers" }
  }

  added = star_count(after) - star_count(before)
  if added > 0 { return :more_stars(added) }
  if not has_same_bytes {
    fail Mismatch { message: "{title}: the old writer has other bytes" }
  }

  :same_bytes
}

// Returns an outcome for each of the sheets, from which `new_text` was written.
pub fn compare(counts_csv: Str, sheets: [Sheet], new_text: Str) -> List<Outcome> {
  (old_text, before, after) = {
    written = Legacy.write(counts_csv)
    (written, Legacy.read(written), Legacy.read(new_text))
  } catch e {
    fail Mismatch { message: "the old program failed: {e.message}" }
  }

  if after != sheets.map(public => Reading { names: public.names, cells: public.cells }) {
    fail Mismatch { message: "the old reader misreads the new tables" }
  }

  old_tables = layout.split_document(old_text)
  new_tables = layout.split_document(new_text)
  if [before.size, old_tables.size, new_tables.size].any(size => size != sheets.size) {
    fail Mismatch { message: "the old writer has another number of tables" }
  }

  List.filled_by(sheets.size, at => {
    compare_table(before[at], after[at], old_tables[at] == new_tables[at])
  })
}
