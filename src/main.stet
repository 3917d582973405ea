// school-results COUNTS [--sums SUMS] --out TABLES --explanation PRIVATE [--percents PERCENTS]
//
// Writes the tables of student counts that the department publishes, their percents, and a private
// explanation of their stars.
import cli
import io
import system
import ./comparison
import ./counts { Table }
import ./explanation
import ./layout
import ./overlap
import ./percents
import ./protection { Protected }
import ./source
import ./sums { Sum }

part roles

// Writes tables of student counts, with small groups hidden.
data Options {
  counts: cli.File,       // a CSV file with the columns table, school, category and count
  sums: cli.File?,        // a CSV file of tables that add up, with the columns table, by and part
  out: cli.File,          // where to save the tables, which are public
  explanation: cli.File,  // where to save the explanation, which is private
  percents: cli.File?,    // where to save a CSV file of percents, which is public
}

Options is cli.Cli {
  counts as "COUNTS",
  sums as "--sums SUMS",
  out as "--out TABLES",
  explanation as "--explanation PRIVATE",
  percents as "--percents PERCENTS"
}

table Stage | exit_code: u8 {
  comparing | 1
  reading   | 2
  saving    | 3
}

data Failure { stage: Stage, message: Text }

const notice: LogLine = "school-results: read the warnings in the explanation before you publish"

// Returns no sums if the option isn't given.
fn read_sums(options: Options, sources: [Table]) -> List<Sum> {
  claim if succeeds {
    every sum in result { sum.adds_up(sources) }
  }

  // They're the sums in that file.
  claim if succeeds and options.sums is some(named) {
    any io.read_text(path, _) returned text {
      path == named.path()
        and any source.read_sums(parsed, _) returned found { parsed == text and found == result }
    }
  }

  claim if options.sums is none { succeeds and result.is_empty() }

  file = options.sums else return []
  sums_csv = io.read_text(file.path()) catch e { fail Failure { stage: :reading, message: "{e}" } }
  source.read_sums(sums_csv, sources) catch e {
    fail Failure { stage: :reading, message: "{file.text()}: {e.message}" }
  }
}

fn refuse_formulas(options: Options, sources: [Table]) {
  claim fails
    == (options.percents is not none
      and any counted in sources { percents.has_formula(counted.names) })

  if options.percents is none { return }
  for counted in sources {
    name = percents.find_formula(counted.names) else continue
    problem = "a spreadsheet could take \"{name}\" in the percents for a formula"
    fail Failure { stage: :reading, message: "{options.counts.text()}: {problem}" }
  }
}

data Inputs { counts_csv: Text, sources: List<Table>, given: List<Sum> }

// Of two mistakes, the one that comes first here is reported.
fn read_inputs(options: Options) -> Inputs {
  refuse_shared(options, :required)
  counts_csv = io.read_text(options.counts.path()) catch e {
    fail Failure { stage: :reading, message: "{e}" }
  }

  sources = source.read_tables(counts_csv) catch e {
    fail Failure { stage: :reading, message: "{options.counts.text()}: {e.message}" }
  }

  refuse_formulas(options, sources)
  refuse_shared(options, :sums)
  given = read_sums(options, sources)
  refuse_shared(options, :percents)
  Inputs { counts_csv, sources, given }
}

// These two have names so that the claims below can tell the public files apart.
fn save_tables(path: Path, text: Str) {
  claim before io.save(to, saved, _) { to == path and saved == text.bytes }
  claim succeeds == io.save returned _

  io.save(path, text)
}

fn save_percents(path: Path, text: Str) {
  claim before io.save(to, saved, _) { to == path and saved == text.bytes }
  claim succeeds == io.save returned _

  io.save(path, text)
}

// The explanation goes first and the tables last, so that there are never new tables without the
// other files.
fn save(options: Options, tables: [Protected], published: Str, explained: Str) {
  refuse_links(options)
  io.save_private(options.explanation.path(), explained)
  if options.percents is some(file) {
    save_percents(file.path(), percents.document(tables.map(done => done.public)))
  }

  save_tables(options.out.path(), published)
}

// Returns whether the explanation has a warning.
fn run(options: Options) -> Bool {
  claim if succeeds { save_tables returned _ }

  Inputs { counts_csv, sources, given } = read_inputs(options)
  tables = protection.protect_all(sources, given)
  published = layout.document(tables.map(done => layout.table_text(done.public)))
  outcomes = comparison.compare(counts_csv, tables, published) catch e {
    fail Failure { stage: :comparing, message: e.message() }
  }

  warnings = overlap.warnings(tables)
  explained = explanation.text(tables, outcomes, warnings, published, given)
  save(options, tables, published, explained) catch io.Error(e) {
    fail Failure { stage: :saving, message: "{e}" }
  }

  warnings.any(found => not found.is_empty())
}

fn main() -> u8 {
  // A run that saves its tables exits with 0, and speaks exactly if one of them has a warning.
  claim not save_tables returned _ or result == 0
  claim not save_tables returned _ or any overlap.warnings(_) returned found {
    (io.report called) == any warnings in found { warnings.size > 0 }
  }

  options = cli.read<Options>("school-results", reject_repeats: true) catch e {
    return cli.report(e)
  }

  has_warning = run(options) catch e {
    return io.report(e.stage.exit_code, "school-results: {system.unquoted_line(e.message)}")
  }

  if not has_warning { return 0 }
  io.report(0, notice)
}

// The claims from here on are about a whole run. They follow it from what's read to what's printed.

// The sums are read for the options that were given.
claim before read_sums(options, _) { cli.read<Options>(_, _, _, _, _) returned options }

// The old writer is given the text of the COUNTS file.
claim before comparison.compare(counts_csv, _, _) {
  any cli.read<Options>(_, _, _, _, _) returned options {
    any io.read_text(path, _) returned text { path == options.counts.path() and text == counts_csv }
  }
}

// Nobody can work out a star from the tables that are compared and the sums that were read.
claim before comparison.compare(_, tables, _) {
  any read_sums(_, sources) returned given {
    protection.are_safe_together(tables, given)
      and any protection.protect_all(counted, summed) returned protected {
        counted == sources and summed == given and protected == tables
      }
  }
}

// The text that's compared is made from the public sheets alone.
claim before comparison.compare(_, tables, text) {
  text == layout.document(tables.map(done => layout.table_text(done.public)))
}

// The explanation is of the tables that were compared.
claim before explanation.text(tables, outcomes, _, published, _) {
  any comparison.compare(_, compared, text) returned found {
    compared == tables and text == published and found == outcomes
  }
}

// It's given the warnings that were found in those tables.
claim before explanation.text(tables, _, warnings, _, _) {
  any overlap.warnings(searched) returned found { searched == tables and found == warnings }
}

// The explanation is saved at --explanation. That file is made empty, or gets its text once it's
// been found not to be another file.
claim before io.save_private(path, saved) {
  any cli.read<Options>(_, _, _, _, _) returned options {
    path == options.explanation.path()
      and were_compared(options)
      and (saved.is_empty() or refuse_links(options) returned _)
  }
}

// The percents are saved at --percents, and only after the comparison. That file is made empty, or
// gets the percents of the sheets that were compared once it's been found not to be another file.
claim before save_percents(path, saved) {
  any cli.read<Options>(_, _, _, _, _) returned options {
    options.percents is some(file)
      and path == file.path()
      and were_compared(options)
      and (saved.is_empty() or refuse_links(options) returned _)
      and any comparison.compare(_, tables, _) returned _ {
        saved.is_empty() or saved == percents.document(tables.map(done => done.public))
      }
  }
}

// No name in them could be run by a spreadsheet.
claim before percents.document(sheets) {
  every public in sheets { not percents.has_formula(public.names) }
}

// The file of tables only ever gets text that has passed the comparison with the old writer.
claim before save_tables(_, saved) { comparison.compare(new_text: saved) returned _ }

// The tables are saved at --out, once that's been found not to be another file.
claim before save_tables(path, _) {
  any cli.read<Options>(_, _, _, _, _) returned options {
    path == options.out.path() and were_compared(options) and refuse_links(options) returned _
  }
}

// Their own explanation has been saved by then.
claim before save_tables(_, saved) {
  any explanation.text(_, _, _, published, _) returned explained {
    published == saved and any io.save_private(_, kept) returned _ { kept == explained.bytes }
  }
}

// If the percents were asked for, no tables are saved without them.
claim before save_tables(_, _) {
  any cli.read<Options>(_, _, _, _, _) returned options {
    options.percents is none or any comparison.compare(_, tables, _) returned _ {
      any save_percents(_, saved) returned _ {
        saved == percents.document(tables.map(done => done.public))
      }
    }
  }
}

// Nothing else writes a file.
claim never uses files except [files.read, io.save, io.save_private]
claim never uses io.save except [save_tables, save_percents]

// Nothing is printed but the help and one message, so no other code can show a count.
claim never uses Stdout except [cli.read, cli.report]
claim never uses Log except [cli.report, io.report]
claim before io.report(_, _) { not io.report called }

// The only message of a run that succeeds has fixed words, and comes after the tables are saved.
claim before io.report(code, message) {
  if code == 0 { save_tables returned _ and message == notice }
}
