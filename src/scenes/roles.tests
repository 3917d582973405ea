// Runs that name one file twice, by any path or link.
import file_details
import system
import server/scenarios { CommandResult, read_file, run_command }
import ../main {
  command, counts_by_sex, counts_csv, refused, sums_by_sex, with_files, with_percents, with_sums,
}

fn refused_as_shared() -> CommandResult {
  refused(2, "--percents and each other input or output have to be different files")
}

fn make_link(link: Str, target: Str) {
  scenarios.main_host().edit_disk(disk => {
    with Fs, Disk, FileInfo, FileControl = edit disk {
      file_details.make_symlink(system.any_path(target), "./{link}")
    }
  })
}

test "no file can have two roles" with scenarios {
  (out, private) = each(("./counts.csv", "b"), ("a", "./counts.csv"), ("a", "a"), ("a", "./a"))
  with_files(() => {
    expect run_command("counts.csv --out {out} --explanation {private}")
      == refused(2, "COUNTS, --out and --explanation have to be three different files")
    expect read_file("counts.csv") == counts_csv
    expect read_file("a") is none and read_file("b") is none
  })
}

test "neither output can be saved over the sums" with scenarios {
  (out, private) = each(("sums.csv", "a"), ("a", "./sums.csv"))
  with_files(counts_by_sex, sums_by_sex, () => {
    expect run_command("counts.csv --sums sums.csv --out {out} --explanation {private}")
      == refused(2, "SUMS, --out and --explanation have to be three different files")
    expect read_file("sums.csv") == sums_by_sex and read_file("a") is none
  })
}

test "the percents can't be saved over any other file" with scenarios {
  path = each("", "./") + each("counts.csv", "sums.csv", "tables.txt", "why.txt")
  with_files(counts_by_sex, sums_by_sex, () => {
    expect run_command("{with_sums} --percents {path}") == refused_as_shared()
    expect read_file("counts.csv") == counts_by_sex and read_file("sums.csv") == sums_by_sex
    expect read_file("tables.txt") is none and read_file("why.txt") is none
  })
}

test "the percents can't be linked to another output that isn't there yet" with scenarios {
  other = each("tables.txt", "why.txt")
  (link, target) = each(("percents.csv", other), (other, "percents.csv"))
  with_files(() => {
    make_link(link, target)
    expect run_command(with_percents) == refused_as_shared()
    expect read_file(target) == ""
  })
}

test "whatever fails, a link never brings the explanation to the public name" with scenarios {
  (link, target) = each(("why.txt", "tables.txt"), ("tables.txt", "why.txt"))
  with_files(() => {
    make_link(link, target)
    result = simulate(() => run_command(command))
    expect result.exit_code != 0
    expect (read_file("tables.txt") else "") == ""
  })
}

test "whatever fails, a link never joins the percents to another output" with scenarios {
  other = each("tables.txt", "why.txt")
  (link, target) = each(("percents.csv", other), (other, "percents.csv"))
  with_files(() => {
    make_link(link, target)
    expect simulate(() => run_command(with_percents)).exit_code != 0
    expect (read_file(target) else "") == ""
  })
}
