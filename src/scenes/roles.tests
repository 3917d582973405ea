// Runs that name one file twice, by any path or link.
import file_details
import system
import server/scenarios { CommandResult, read_file, run_command }
import ../main {
  command, counts_by_sex, counts_csv, refused, sums_by_sex, with_files, with_percents, with_sums,
}

const shared_required = "COUNTS, --out and --explanation have to be three different files"
const shared_sums = "SUMS, --out and --explanation have to be three different files"
const shared_percents = "--percents and each other input or output have to be different files"

fn make_link(link: Str, target: Str) {
  scenarios.main_host().edit_disk(disk => {
    with Fs, Disk, FileInfo, FileControl = edit disk {
      file_details.make_symlink(system.any_path(target), "./{link}")
    }
  })
}

fn has_saved_nothing() -> Bool {
  ["tables.txt", "why.txt", "percents.csv"].all(name => read_file(name) is none)
}

test "the counts, the tables and the explanation need a file each" with scenarios {
  (out, private) = each(("./counts.csv", "b"), ("a", "./counts.csv"), ("a", "a"), ("a", "./a"))
  with_files(() => {
    expect run_command("counts.csv --out {out} --explanation {private}")
      == refused(2, shared_required)
    expect read_file("counts.csv") == counts_csv
    expect read_file("a") is none and read_file("b") is none
  })
}

test "neither output can be saved over the sums" with scenarios {
  (out, private) = each(("sums.csv", "a"), ("a", "./sums.csv"))
  with_files(counts_by_sex, sums_by_sex, () => {
    expect run_command("counts.csv --sums sums.csv --out {out} --explanation {private}")
      == refused(2, shared_sums)
    expect read_file("sums.csv") == sums_by_sex and read_file("a") is none
  })
}

test "the percents can't be saved over any other file" with scenarios {
  path = each("", "./") + each("counts.csv", "sums.csv", "tables.txt", "why.txt")
  with_files(counts_by_sex, sums_by_sex, () => {
    expect run_command("{with_sums} --percents {path}") == refused(2, shared_percents)
    expect read_file("counts.csv") == counts_by_sex and read_file("sums.csv") == sums_by_sex
    expect has_saved_nothing()
  })
}

test "one file can have both the counts and the sums" with scenarios {
  both = "table,school,category,count,by,part\nNorth,Alder,Meets,40,area,County\n"
    + "County,Alder,Meets,40,area,North\n"
  with_files(both, () => {
    expect run_command("{command} --sums counts.csv") == CommandResult {}
  })
}

test "the percents can't be linked to another output that isn't there yet" with scenarios {
  other = each("tables.txt", "why.txt")
  (link, target) = each(("percents.csv", other), (other, "percents.csv"))
  with_files(() => {
    make_link(link, target)
    expect run_command(with_percents) == refused(2, shared_percents)
    expect read_file(target) == ""
  })
}

test "whatever fails, a link never brings the explanation to the public name" with scenarios {
  (link, target) = each(("why.txt", "tables.txt"), ("tables.txt", "why.txt"))
  with_files(() => {
    make_link(link, target)
    result = simulate(() => run_command(command))
    expect result.exit_code != 0
    expect (read_file("tables.txt") else "") == ""
  })
}

test "whatever fails, a link never joins the percents to another output" with scenarios {
  other = each("tables.txt", "why.txt")
  (link, target) = each(("percents.csv", other), (other, "percents.csv"))
  with_files(() => {
    make_link(link, target)
    expect simulate(() => run_command(with_percents)).exit_code != 0
    expect (read_file(target) else "") == ""
  })
}

test "the counts are read once the required files differ, and before any other is looked up"
    with scenarios {
  incomplete = refused(2, "counts.csv: Reading: there's no count for Birch, Meets")
  with_files(counts_csv.replace("Reading,Birch,Meets,55\n", ""), () => {
    expect run_command("counts.csv --out why.txt --explanation ./why.txt")
      == refused(2, shared_required)
    expect run_command("{command} --sums why.txt") == incomplete
    expect run_command("{command} --percents why.txt") == incomplete
    expect has_saved_nothing()
  })
}

test "the sums are looked up and read before the percents are looked up" with scenarios {
  with_files(counts_by_sex, "table,by,part\n", () => {
    expect run_command("{command} --sums why.txt --percents why.txt") == refused(2, shared_sums)
    expect run_command("{with_sums} --percents sums.csv")
      == refused(2, "sums.csv: there are no sums")
    expect has_saved_nothing()
  })
}

test "a path that makes no sense is a bad option, unless it's the percents'" with scenarios {
  (line, exit_code) = each(
    ("counts.csv --out counts.csv/a --explanation why.txt", 2),
    ("counts.csv --out tables.txt --explanation counts.csv/a", 2),
    ("{command} --sums counts.csv/a", 2),
    ("{command} --percents counts.csv/a", 3),
  )
  with_files(() => {
    expect run_command(line) == refused(exit_code, `"counts.csv/a": it isn't a folder`)
    expect has_saved_nothing()
  })
}

test "a link to the explanation is reported before a link to the percents" with scenarios {
  with_files(() => {
    make_link("tables.txt", "why.txt")
    make_link("percents.csv", "why.txt")
    expect run_command(with_percents) == refused(2, shared_required)
  })
}
