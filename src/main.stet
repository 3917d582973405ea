// school-results COUNTS --out TABLES --explanation PRIVATE
//
// Writes the tables of student counts that the department publishes, and a private explanation of
// their stars.
import cli
import io
import system
import ./comparison
import ./explanation
import ./layout
import ./protection { protect }
import ./source

// Writes tables of student counts, with small groups hidden.
data Options {
  counts: cli.File,       // a CSV file with the columns table, school, category and count
  out: cli.File,          // where to save the tables, which are public
  explanation: cli.File,  // where to save the explanation, which is private
}

Options is cli.Cli {
  counts as "COUNTS", out as "--out TABLES", explanation as "--explanation PRIVATE"
}

table Stage | exit_code: u8 {
  comparing | 1
  reading   | 2
  saving    | 3
}

data Failure { stage: Stage, message: Text }

fn run(options: Options) {
  counts_csv = io.read_text(options.counts.path()) catch e {
    fail Failure { stage: :reading, message: "{e}" }
  }

  sources = source.read_tables(counts_csv) catch e {
    fail Failure { stage: :reading, message: "{options.counts.text()}: {e.message}" }
  }

  tables = sources.map(counted => protect(counted))
  sheets = tables.map(done => done.public)
  published = layout.document(sheets.map(public => layout.table_text(public)))
  outcomes = comparison.compare(counts_csv, sheets, published) catch e {
    fail Failure { stage: :comparing, message: e.message }
  }

  // The explanation goes first, so that there are never new tables without one.
  {
    io.save_private(options.explanation.path(), explanation.text(tables, outcomes, published))
    io.save(options.out.path(), published)
  } catch e {
    fail Failure { stage: :saving, message: "{e}" }
  }
}

fn main() -> u8 {
  options = cli.read<Options>("school-results") catch e { return cli.report(e) }
  run(options) catch e {
    return io.report(e.stage.exit_code, "school-results: {system.unquoted_line(e.message)}")
  }

  0
}
