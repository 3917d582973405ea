// What's left on the disk by a run that fails, or by two at once.
import server/scenarios { read_file, run_command, write_file }
import ../legacy { Legacy }
import ../main {
  command, counts_csv, explained, percents_csv, published, refused, with_files, with_percents,
}

test "nothing is saved if the old writer disagrees" with scenarios {
  Legacy.write.answer_next(published.replace("67", "68"))
  with_files(() => {
    expect run_command(command) == refused(1, "Reading: the old writer has other names or numbers")
    expect read_file("tables.txt") is none and read_file("why.txt") is none
  })
}

test "no percents are saved after a refusal or a failed comparison" with scenarios {
  Legacy.write.answer_next(published.replace("67", "68"))
  with_files(() => {
    expect run_command(with_percents).exit_code == 1
    expect run_command("{with_percents} --sums missing.csv").exit_code == 2
    write_file("counts.csv", "{counts_csv}\nMaths,Birch,Entered,many")
    expect run_command(with_percents).exit_code == 2
    expect read_file("percents.csv") is none
  })
}

test "an output that can't be saved is reported" with scenarios {
  with_files(() => {
    expect run_command("counts.csv --out no/tables.txt --explanation why.txt")
      == refused(3, `"no/tables.txt": no such file or folder`)
    expect run_command("counts.csv --out tables.txt --explanation no/why.txt")
      == refused(3, `"no/why.txt": no such file or folder`)
    expect read_file("tables.txt") is none
  })
}

test "percents that can't be saved are reported, and no tables are saved" with scenarios {
  (path, reason) = each(
    ("missing/percents.csv", "no such file or folder"),
    ("counts.csv/percents.csv", "it isn't a folder"),
  )
  with_files(() => {
    expect run_command("{command} --percents {path}") == refused(3, "\"{path}\": {reason}")
    expect read_file("tables.txt") is none
  })
}

test "whatever fails, each file is whole, and new tables have their explanation" with scenarios {
  with_files(() => {
    write_file("tables.txt", "old tables")
    write_file("why.txt", "old explanation")
    result = simulate(() => run_command(command))
    (tables, why) = (read_file("tables.txt"), read_file("why.txt"))
    expect (tables == published and why == explained)
      or (result.exit_code != 0
        and tables == "old tables"
        and (why == "old explanation" or why == explained))
  })
}

test "whatever fails, the percents are whole, and new tables have them" with scenarios {
  with_files(() => {
    for name in ["tables.txt", "why.txt", "percents.csv"] { write_file(name, "old") }
    result = simulate(() => run_command(with_percents))
    saved = (read_file("why.txt"), read_file("percents.csv"), read_file("tables.txt"))
    expect saved == (explained, percents_csv, published)
      or (result.exit_code != 0
        and (saved == ("old", "old", "old")
          or saved == (explained, "old", "old")
          or saved == (explained, percents_csv, "old")))
  })
}

test "two runs at once leave whole files" with scenarios {
  with_files(() => scenarios.check_concurrent(command, command))
}

test "two runs at once leave whole percents" with scenarios {
  with_files(() => scenarios.check_concurrent(with_percents, with_percents))
}
