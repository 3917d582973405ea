// school-results COUNTS --out TABLES
//
// Writes the tables of student counts that the department publishes.
import cli
import io
import system
import ./counts
import ./layout
import ./sheet { Sheet }
import ./source

// Writes tables of student counts, with small groups hidden.
data Options {
  counts: cli.File,  // a CSV file with the columns table, school, category and count
  out: cli.File,     // where to save the tables, which are public
}

Options is cli.Cli { counts as "COUNTS", out as "--out TABLES" }

table Stage | exit_code: u8 {
  reading   | 2
  saving    | 3
}

data Failure { stage: Stage, message: Text }

fn read_tables(file: cli.File) -> List<counts.Table> {
  text = io.read_text(file.path()) catch e { fail Failure { stage: :reading, message: "{e}" } }
  source.read_tables(text) catch e {
    fail Failure { stage: :reading, message: "{file.text()}: {e.message}" }
  }
}

fn run(options: Options) {
  tables = read_tables(options.counts)
  text = layout.document(tables.map(each_table => layout.table_text(Sheet.of(each_table))))
  io.save(options.out.path(), text) catch e { fail Failure { stage: :saving, message: "{e}" } }
}

fn main() -> u8 {
  options = cli.read<Options>("school-results") catch e { return cli.report(e) }
  run(options) catch e {
    return io.report(e.stage.exit_code, "school-results: {system.unquoted_line(e.message)}")
  }

  0
}
