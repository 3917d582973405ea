// The old Python writer and reader, which are in legacy/. legacy.py answers this port.
import glue
import ./counts { Count, Names }

// A table as the old reader sees it, with none for a star.
pub data Reading { names: Names, cells: List<List<Count?>> }

pub port Legacy {
  write(counts_csv: Str) readonly -> Text fails glue.LibraryError
  read(published: Str) readonly -> List<Reading> fails glue.LibraryError
}
