// What --percents writes, and the names that it refuses.
import random
import server/scenarios { CommandResult, read_file, run_command }
import ../counts { Table }
import ../joint_snooper { Spot }
import ../main {
  command, counts_by_sex, counts_csv, published, refused, sums_by_sex, warned, with_files,
  with_percents, with_sums,
}
import ../releases { Shape }
import ./samples { csv_of, stars_in, sums_csv_of }

test "a row that has no star gets its percents, as in the README" with scenarios {
  cedar = "Reading,Cedar,Below,21\nReading,Cedar,Meets,104"
  with_files(counts_csv.replace("Maths,Alder,Entered,43", cedar), () => {
    expect run_command(with_percents) == CommandResult {}
    expect read_file("percents.csv") == """
      table,school,category,percent
      Reading,Alder,Below,*
      Reading,Alder,Meets,*
      Reading,Birch,Below,*
      Reading,Birch,Meets,*
      Reading,Cedar,Below,16.8
      Reading,Cedar,Meets,83.2
      Reading,Total,Below,15.3
      Reading,Total,Meets,84.7

      """
  })
}

test "the percents have the stars that a sum adds" with scenarios {
  counted = counts_by_sex.lines().filter(line => not line.contains("Cedar")).join("\n") + """

    All,Cedar,Below,50
    All,Cedar,Meets,150
    Girls,Cedar,Below,20
    Girls,Cedar,Meets,80
    Boys,Cedar,Below,30
    Boys,Cedar,Meets,70
    """
  with_files(counted, sums_by_sex, () => {
    expect run_command("{with_percents} --sums sums.csv") == CommandResult {}
    expect read_file("percents.csv") == """
      table,school,category,percent
      All,Alder,Below,13.3
      All,Alder,Meets,86.7
      All,Birch,Below,19.8
      All,Birch,Meets,80.2
      All,Cedar,Below,25.0
      All,Cedar,Meets,75.0
      All,Total,Below,20.9
      All,Total,Meets,79.1
      Girls,Alder,Below,*
      Girls,Alder,Meets,*
      Girls,Birch,Below,*
      Girls,Birch,Meets,*
      Girls,Cedar,Below,20.0
      Girls,Cedar,Meets,80.0
      Girls,Total,Below,16.7
      Girls,Total,Meets,83.3
      Boys,Alder,Below,*
      Boys,Alder,Meets,*
      Boys,Birch,Below,*
      Boys,Birch,Meets,*
      Boys,Cedar,Below,30.0
      Boys,Cedar,Meets,70.0
      Boys,Total,Below,25.1
      Boys,Total,Meets,74.9

      """
  })
}

// Tries every percent, and takes the nearest, or the higher of two.
fn model_percent(count: Int, total: Int) -> Text {
  if total == 0 { return "" }
  var best = 0
  for tenths in 0..=1000 {
    if (tenths * total - 1000 * count).abs() <= (best * total - 1000 * count).abs() {
      best = tenths
    }
  }

  "{best / 10}.{best % 10}"
}

fn model_percents(tables: [Table], stars: [Spot]) -> Text {
  var text = "table,school,category,percent\n"
  for t, drawn in tables {
    last = drawn.names.categories.size
    for r, school in drawn.names.rows() {
      for c, category in drawn.names.categories {
        (count, total) = (drawn.figures[r][c], drawn.figures[r][last])
        is_star = stars.has((t, r, c)) or (count > 0 and stars.has((t, r, last)))
        percent = if is_star { "*" } else { model_percent(count, total) }
        text.add("{drawn.names.title},{school},{category},{percent}\n")
      }
    }
  }

  text
}

test "any release has the model's percents, and they change nothing else" (seed: u64)
    with scenarios {
  set_time_limit(120s)
  var rng = random.new(seed)
  shape = Shape.all[rng.below(Shape.all.size)]
  size = (rng.between(1, 3), rng.between(1, 4))
  release = releases.draw(edit rng, shape, size, [0, 0, 0, 1, 2, 5, 11, 75], rng.below(3) == 0)
  plain = if rng.below(2) == 0 { command } else { with_sums }
  with_files(csv_of(release.tables), sums_csv_of(release), () => {
    result = run_command(plain)
    (tables, why) = (read_file("tables.txt") else "", read_file("why.txt"))
    for name in ["tables.txt", "why.txt"] { scenarios.remove_file(name) }

    expect run_command("{plain} --percents percents.csv") == result
    expect read_file("tables.txt") == tables and read_file("why.txt") == why
    stars = stars_in(tables.split_text("\n\n").list())
    expect read_file("percents.csv") == model_percents(release.tables, stars)
  })
}

fn refused_as_formula(name: Str) -> CommandResult {
  refused(2, "counts.csv: a spreadsheet could take \"{name}\" in the percents for a formula")
}

test "a school named =1+1 is refused with --percents, and accepted without" with scenarios {
  with_files(counts_csv.replace("Birch", "=1+1"), () => {
    expect run_command(with_percents) == refused_as_formula("=1+1")
    expect ["tables.txt", "why.txt", "percents.csv"].all(name => read_file(name) is none)
    expect run_command(command) == CommandResult {}
    expect read_file("tables.txt") == published.replace("Birch", "=1+1 ")
  })
}

test "a name may have a formula's signs after its start" with scenarios {
  input = """
    table,school,category,count
    Grades 3-5,Alder@Home,Below,30
    Grades 3-5,Alder@Home,Meets+,67
    Grades 3-5,Birch,Below,3
    Grades 3-5,Birch,Meets+,0
    Grades 3-5,Cedar,Below,400
    Grades 3-5,Cedar,Meets+,500
    """
  with_files(input, () => {
    expect run_command(with_percents) == warned
    expect read_file("percents.csv") == """
      table,school,category,percent
      Grades 3-5,Alder@Home,Below,*
      Grades 3-5,Alder@Home,Meets+,*
      Grades 3-5,Birch,Below,*
      Grades 3-5,Birch,Meets+,0.0
      Grades 3-5,Cedar,Below,44.4
      Grades 3-5,Cedar,Meets+,55.6
      Grades 3-5,Total,Below,43.3
      Grades 3-5,Total,Meets+,56.7

      """
  })
}

test "a name of any kind is refused just if it begins as a formula does" with scenarios {
  name = each("=", "+", "-", "@", "*", "'", "é") + each("", "A1, B2")
  replaced = each("Maths", "Birch", "Entered")
  with_files(counts_csv.replace(replaced, "\"{name}\""), () => {
    result = run_command(with_percents)
    if "=+-@".bytes.has(name[0]) {
      expect result == refused_as_formula(name)
      expect ["tables.txt", "why.txt", "percents.csv"].all(file => read_file(file) is none)
    } else {
      expect result == CommandResult {}
    }
  })
}
