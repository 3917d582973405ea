// A slow model of someone who reads all the published tables beside the true counts, and notes the
// hidden totals and the students that appear twice. It's written from the rules' words, and shares
// no logic with the program.
import ./counts { Table }

// A table's cells by their names, as (school, category).
data Page { source: Table, counts: Map<(Text, Text), Int>, stars: List<(Text, Text)> }

// Every name has to be one word.
fn Page.of(source: Table, published: Str) -> Page {
  lines = published.lines().map(line => line.words().map(word => copy word))
  var counts = Map<(Text, Text), Int>(), stars = List<(Text, Text)>()
  for r, fields in lines[3..lines.size - 1].filter(fields => not fields[0].starts_with("-")) {
    for c in 1..fields.size {
      counts[(fields[0], lines[1][c])] = source.figures[r][c - 1]
      if fields[c] == "*" { stars.push((fields[0], lines[1][c])) }
    }
  }

  Page { source, counts, stars }
}

fn hidden_totals(page: Page) -> List<Text> {
  if page.stars.all(((school, category)) => school != "Total" and category != "Total") { return [] }
  ["  Warning: a total is hidden. Check that no other table gives it away."]
}

fn has_same_school(one: Page, other: Page, school: Text) -> Bool {
  (ours, theirs) = (one.source.names, other.source.names)
  ours.schools.has(school)
    and theirs.schools.has(school)
    and Set.of(ours.categories) == Set.of(theirs.categories)
    and ours.categories.all(name => one.counts[(school, name)] == other.counts[(school, name)])
}

fn shown_elsewhere(page: Page, pages: [Page]) -> List<Text> {
  var lines = List<Text>()
  for (school, category) in page.stars {
    showing = pages.filter(other => {
      has_same_school(page, other, school) and not other.stars.has((school, category))
    })

    if showing.first() is some(first) {
      title = first.source.names.title
      lines.push("  Warning: {school} / {category} is hidden here, but shown in {title}.")
    }
  }

  lines
}

// The names in `parts` whose count is the sum of the other parts', in each of the `places`.
fn sums(parts: [Text], places: [Text], count: fn(Text, Text) -> Int) -> List<Text> {
  parts.filter(part => {
    others = parts.filter(other => other != part)
    parts.size >= 2
      and places.size >= 2
      and others.count(other => places.any(place => count(other, place) > 0)) >= 2
      and places.all(place => count(part, place) == others.sum(other => count(other, place)))
  })
}

fn counted_twice(page: Page) -> List<Text> {
  (schools, categories) = (page.source.names.schools, page.source.names.categories)
  ending = "so students may be counted twice."
  sums(categories, schools, (category, school) => page.counts[(school, category)])
      .map(name => "  Warning: {name} is the sum of the other categories, {ending}")
    + sums(schools, categories, (school, category) => page.counts[(school, category)])
      .map(name => "  Warning: {name} is the sum of the other schools, {ending}")
}

// Returns the lines that each table's part of the explanation has to end with.
pub fn warnings(sources: [Table], published: Str) -> List<List<Text>> {
  texts = published.split_text("\n\n").list()
  pages = List.filled_by(sources.size, at => Page.of(sources[at], texts[at]))
  pages.map(page => hidden_totals(page) + counted_twice(page) + shown_elsewhere(page, pages))
}
