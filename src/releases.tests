// Makes up releases: tables, and the sums that join them.
import random
import ./counts { Count, Names, Table }
import ./helpers { table_of }
import ./sums { Sum }

pub data Release { tables: List<Table>, sums: List<Sum> }

// The tables All, Girls and Boys, in that order.
pub fn by_sex(girls: List<List<Count>>, boys: List<List<Count>>) -> Release {
  all = List.filled_by(girls.size, r => {
    List.filled_by(girls[r].size, c => Count(girls[r][c] + boys[r][c]))
  })

  tables = [table_of(all), table_of(girls), table_of(boys)]
  Release { tables, sums: [Sum { whole: 0, parts: [1, 2] }] }
}

// Each student is in one of a few smallest groups. A table adds up some of those, which are given
// by their letters, and a sum is the position of its table and then those of its parts.
pub type Shape = by_sex | two_ways | three_parts | nested | crossed | twins | circle | triangle

table groups_of(shape: Shape) -> Str {
  :by_sex      => "ab a b"
  :two_ways    => "abcd ab cd ac bd"
  :three_parts => "a b c abc"
  :nested      => "a b ab abc c"
  :crossed     => "abcd ab cd ac bd a b c d"
  :twins       => "aab a a b"
  :circle      => "ab a b ab"
  :triangle    => "ab bc ac a b c"
}

table sums_of(shape: Shape) -> Str {
  :by_sex      => "012"
  :two_ways    => "012 034"
  :three_parts => "3012"
  :nested      => "201 324"
  :crossed     => "012 034 156 278 357 468"
  :twins       => "0123 12"
  :circle      => "012 03 30"
  :triangle    => "034 145 235"
}

// The positions of the tables in each of the shape's sums, with the whole first.
fn positions_in(shape: Shape) -> List<List<Size>> {
  sums_of(shape).words().map(digits => digits.bytes.map(digit => Size(Int(digit - '0'))))
}

fn sum_of(positions: [Size]) -> Sum { Sum { whole: positions[0], parts: copy positions[1..] } }

// Leaves out some of the schools that have nobody, and puts the names in any order.
fn table_from(edit rng: random.Rng, title: Text, rows: List<List<Count>>) -> Table {
  var kept = List.filled_by(rows.size, r => r), columns = List.filled_by(rows[0].size, c => c)
  rng.shuffle(edit kept)
  rng.shuffle(edit columns)
  kept = kept[..1] + kept[1..].filter(r => rows[r].sum() > 0 or rng.below(4) == 0)
  names = Names { title, schools: kept.map(r => "S{r}"), categories: columns.map(c => "c{c}") }
  Table.of(names, kept.map(r => columns.map(c => rows[r][c]))) else panic("a test's totals fit")
}

// If `is_by_district`, each school has students in just one of the smallest groups.
pub fn draw(
  edit rng: random.Rng,
  shape: Shape,
  size: (Int, Int),
  counts: [Count],
  is_by_district: Bool = false,
) -> Release {
  (height, width) = size
  letters = Set.of(groups_of(shape).replace(" ", "").bytes).keys()
  homes = List.filled_by(height, _ => letters[rng.below(letters.size)])
  smallest = Map.of(
    letters,
    letter => (
      letter,
      List.filled_by(height, r => {
        List.filled_by(width, _ => {
          if is_by_district and homes[r] != letter {
            Count(0)
          } else {
            counts[rng.below(counts.size)]
          }
        })
      }),
    ),
  )

  var tables = List<Table>()
  for groups in groups_of(shape).words() {
    rows = List.filled_by(height, r => List.filled_by(width, c => {
      Count(groups.bytes.sum(letter => smallest[letter][r][c]))
    }))

    tables.push(table_from(edit rng, "T{tables.size}", rows))
  }

  Release { tables, sums: positions_in(shape).map(positions => sum_of(positions)) }
}

// Has a table for each pair of an area and a group, and every sum of either shape among them.
pub data Crossing {
  release: Release,
  // The tables that aren't for just some of the districts.
  overall: Set<Size>,
}

// Unless `is_by_district`, the areas are just another way to split each school.
pub fn draw_crossing(
  edit rng: random.Rng,
  shapes: (Shape, Shape),
  size: (Int, Int),
  counts: [Count],
  is_by_district: Bool,
) -> Crossing {
  (areas, groups) = (groups_of(shapes.0).words().list(), groups_of(shapes.1).words().list())
  (height, width) = size
  districts = Set.of(areas.join("").bytes).keys()
  homes = List.filled_by(height, _ => districts[rng.below(districts.size)])

  var smallest = Map<(u8, u8, Int, Int), Count>(), tables = List<Table>(), overall = Set<Size>()
  for area in areas {
    for group in groups {
      rows = List.filled_by(height, r => List.filled_by(width, c => {
        within = area.bytes.filter(district => not is_by_district or homes[r] == district)
        Count(within.sum(district => group.bytes.sum(letter => {
          smallest.get_or_insert((district, letter, r, c), counts[rng.below(counts.size)])
        })))
      }))

      if not is_by_district or area.size == districts.size { overall.add(tables.size) }
      tables.push(table_from(edit rng, "T{tables.size}", rows))
    }
  }

  var joined = List<List<Size>>()
  for area in 0..areas.size {
    for sum in positions_in(shapes.1) { joined.push(sum.map(at => Size(area * groups.size + at))) }
  }

  for group in 0..groups.size {
    for sum in positions_in(shapes.0) { joined.push(sum.map(at => Size(at * groups.size + group))) }
  }

  sums = joined.map(positions => sum_of(positions))
  Crossing { release: Release { tables, sums }, overall }
}

// A small crossing with odd sums, and many zeros and ones.
pub fn draw_any_crossing(edit rng: random.Rng) -> Release {
  shapes = ([Shape.by_sex, :nested][rng.below(2)], Shape.all[rng.below(Shape.all.size)])
  size = (rng.between(1, 4), rng.between(1, 3))
  draw_crossing(edit rng, shapes, size, [0, 0, 1, 1, 2, 9], rng.below(2) == 0).release
}
