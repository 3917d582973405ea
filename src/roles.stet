// No file may have two roles. Otherwise an input could be lost, or the explanation be published.
part of main

type Role = counts | sums | out | explanation | percents

// Returns none if the role's option isn't given.
fn path_of(options: Options, role: Role) -> Path? {
  // The claims below share this with the code, so a slip in it wouldn't show there.
  claim if role is :counts { result == options.counts.path() }
  claim if role is :sums { result == options.sums?.path() }
  claim if role is :out { result == options.out.path() }
  claim if role is :explanation { result == options.explanation.path() }
  claim if role is :percents { result == options.percents?.path() }

  match role {
    :counts => options.counts.path()
    :sums => options.sums?.path()
    :out => options.out.path()
    :explanation => options.explanation.path()
    :percents => options.percents?.path()
  }
}

const shared_required = "COUNTS, --out and --explanation have to be three different files"
const shared_sums = "SUMS, --out and --explanation have to be three different files"
const shared_percents = "--percents and each other input or output have to be different files"

// A run compares its files in these rounds, in this order, with other work in between. If a path
// can't be looked up, the run fails at the round's stage. By the percents' round the other files
// have been looked up, so a path that fails there is one that can't be saved.
table Round        | message: Str    | stage: Stage | is_for_links: Bool {
  required         | shared_required | :reading     | false
  sums             | shared_sums     | :reading     | false
  percents         | shared_percents | :saving      | false
  explanation_link | shared_required | :saving      | true
  percents_link    | shared_percents | :saving      | true
}

// Of two outputs, the one that's saved later comes first, and so is looked up first. Otherwise
// another run could replace both in between, and the second could get the first's old inode and be
// taken for it.
table pairs_in(round: Round) -> List<(Role, Role)> {
  :required         => [(:counts, :out), (:counts, :explanation), (:out, :explanation)]
  :sums             => [(:sums, :out), (:sums, :explanation)]
  :percents         => [
    (:percents, :counts),
    (:percents, :sums),
    (:out, :percents),
    (:percents, :explanation),
  ]
  :explanation_link => [(:out, :explanation)]
  :percents_link    => [(:out, :percents), (:percents, :explanation)]
}

spec fn is_output(role: Role) -> Bool { role is :out | :explanation | :percents }

spec fn are_paired(one: Role, other: Role, is_for_links: Bool) -> Bool {
  any round: Round {
    round.is_for_links == is_for_links
      and (pairs_in(round).has((one, other)) or pairs_in(round).has((other, one)))
  }
}

// Each output is compared with every other file, and then with every other output for links. Only
// the two inputs may be one file.
claim every output: Role, other: Role {
  if is_output(output) and other != output {
    are_paired(output, other, false) and (are_paired(output, other, true) or not is_output(other))
  }
}

// `is_within` also compares files that don't exist yet.
fn is_same_place(one: Path, other: Path) -> Bool {
  claim if succeeds and not result { io.is_same_file(one, other) returned false }

  io.is_same_file(one, other) or (io.is_within(one, other) and io.is_within(other, one))
}

spec fn were_found_apart(options: Options, round: Round, pair: (Role, Role)) -> Bool {
  if path_of(options, pair.0) is some(one) and path_of(options, pair.1) is some(other) {
    if round.is_for_links {
      io.is_same_file(one, other) returned false
    } else {
      is_same_place(one, other) returned false
    }
  }
}

fn refuse_shared(options: Options, round: Round) {
  claim if succeeds {
    every pair in pairs_in(round) { were_found_apart(options, round, pair) }
  }

  for (first, second) in pairs_in(round) {
    one = path_of(options, first) else continue
    other = path_of(options, second) else continue
    is_shared = {
      if round.is_for_links { io.is_same_file(one, other) } else { is_same_place(one, other) }
    } catch e {
      fail Failure { stage: round.stage, message: "{e}" }
    }

    if is_shared { fail Failure { stage: :reading, message: round.message } }
  }
}

spec fn were_compared(options: Options) -> Bool {
  refuse_shared(options, :required) returned _
    and refuse_shared(options, :sums) returned _
    and refuse_shared(options, :percents) returned _
}

// If one name is a link to another, which is missing, that only shows once the file is there. So
// it's made empty first, and a failure at any point leaves nothing private under a public name.
fn refuse_links(options: Options) {
  claim before refuse_shared(_, round) {
    if round == :explanation_link {
      io.stat(options.explanation.path()) returned some(_)
        or io.save_private(options.explanation.path(), _) returned _
    } else {
      options.percents is some(file)
        and (io.stat(file.path()) returned some(_) or save_percents(file.path(), _) returned _)
    }
  }

  claim if succeeds {
    refuse_shared(options, :explanation_link) returned _
      and (options.percents is none or refuse_shared(options, :percents_link) returned _)
  }

  private = options.explanation.path()
  if io.stat(private) is none { io.save_private(private, "") }
  refuse_shared(options, :explanation_link)

  file = options.percents else return
  if io.stat(file.path()) is none { save_percents(file.path(), "") }
  refuse_shared(options, :percents_link)
}
