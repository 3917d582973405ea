// Makes up input files for the scenes in this folder, and finds the stars in what they publish.
import random
import ../counts { Count, Names, Table }
import ../helpers { Group }
import ../joint_snooper { Spot }
import ../releases { Release }

fn draw_count(edit rng: random.Rng) -> Count { Group.all[rng.below(Group.all.size)].count }

// Four schools' counts in three categories. The first category and the first school may be sums.
pub fn draw_schools(edit rng: random.Rng) -> List<List<Count>> {
  var rows = List.filled_by(4, _ => List.filled_by(3, _ => draw_count(edit rng)))
  if rng.below(2) == 0 {
    for edit row in rows { row[0] = row[1] + row[2] }
  }

  if rng.below(2) == 0 {
    last = rng.between(1, 3)
    rows[0] = List.filled_by(3, c => Count(rows[1..last + 1].sum(row => row[c])))
  }

  rows
}

// Takes some of the `known` schools, in any order. Now and then it changes a name or a count, drops
// a category or puts the counts under the wrong ones, to make a row that's only nearly the same.
pub fn draw_table(edit rng: random.Rng, title: Text, known: [List<Count>]) -> Table {
  var rows: List<Int> = [0, 1, 2, 3], columns: List<Int> = [0, 1, 2]
  rng.shuffle(edit rows)
  rng.shuffle(edit columns)
  rows.truncate(rng.between(1, 4))
  if rng.below(8) == 0 { columns.truncate(rng.between(1, 2)) }

  var schools = rows.map(r => "S{r}"), categories = columns.map(c => "c{c}")
  var cells = rows.map(r => columns.map(c => known[r][c]))
  match rng.below(10) {
    0 => schools[0] = "Other"
    1 => categories[0] = "other"
    2 => cells[0][0] += 1
    3 => cells[0].reverse()
    else => {}
  }

  Table.of(Names { title, schools, categories }, cells) else panic("a test's totals fit")
}

pub fn csv_of(tables: [Table]) -> Text {
  var text = "table,school,category,count\n"
  for drawn in tables {
    for r, school in drawn.names.schools {
      for c, category in drawn.names.categories {
        text.add("{drawn.names.title},{school},{category},{drawn.figures[r][c]}\n")
      }
    }
  }

  text
}

pub fn sums_csv_of(release: Release) -> Text {
  var text = "table,by,part\n"
  for s, sum in release.sums {
    for part in sum.parts { text.add("T{sum.whole},way {s},T{part}\n") }
  }

  text
}

// The stars in the tables' texts. Every name has to be one word.
pub fn stars_in(texts: [Str]) -> List<Spot> {
  var stars = List<Spot>()
  for t, text in texts {
    for r, row in text.lines()[3..].filter(line => line.starts_with("S") or line.starts_with("T")) {
      for c, field in row.words().list()[1..] {
        if field == "*" { stars.push((t, r, c)) }
      }
    }
  }

  stars
}
