// Joins the search for cells to hide to the check of what it found.
import ./counts { Table }
import ./hiding { Cover }
import ./sheet { Sheet }

// Only `public` may be published.
pub data Protected { source: Table, covers: List<Cover>, public: Sheet }

pub fn protect(source: Table) -> Protected {
  claim result.source == source and result.public.names == source.names
  claim every r, row in result.public.cells {
    every c, cell in row {
      if cell is some(count) { count == source.figures[r][c] }
    }
  }

  covers = hiding.covers(source)
  public = Sheet.of(source, Set.of(covers.flat_map(cover => cover.extra)))
    else panic("every star is on a loop, so none is alone in its row or column")
  Protected { source, covers, public }
}
