// Joins the search for cells to hide to the checks of what it found.
import ./counts { Cell, Table }
import ./guessing
import ./hiding { Cover, Plan }
import ./sheet { Sheet }

// Only `public` may be published.
pub type Protected {
  pub readonly source: Table,
  pub readonly covers: List<Cover>,
  pub readonly public: Sheet,
}
  // Every visible number equals the source's.
  claim @public.names == @source.names and guessing.shows(@public.cells, @source)
  // No zero is hidden, and no star can be worked out.
  claim guessing.is_safe(@source, @public.cells)
  // Further cells are hidden if a small count could be worked out, and only then.
  claim @covers.is_empty() == not guessing.needs_more_stars(@source)
  claim if @covers.is_empty() { @public.cells == guessing.small_starred(@source) }
  // The covers list each further hidden cell once, and no other cell.
  claim every cell: Cell {
    further_cells(@covers).count_of(cell)
      == Int(@public.hides(cell) and not @source.is_small_at(cell))
  }

pub spec fn further_cells(covers: [Cover]) -> [Cell] { covers.flat_map(cover => cover.extra) }

type Flaw = listed_twice | lone_star | unsafe_star | needless_star

pub fn protect(source: Table) -> Protected {
  claim result.source == source

  checked(source, hiding.plan(source)) catch flaw {
    panic("the search chose cells that fail a check: {flaw}")
  }
}

fn checked(source: Table, plan: Plan) -> Protected {
  claim if succeeds { result.source == source }

  extra = plan.covers.flat_map(cover => cover.extra)
  public = Sheet.of(source, distinct_further_cells(source, extra)) else fail Flaw.lone_star
  if not guessing.check_safe(source, public.cells, plan.falling) { fail Flaw.unsafe_star }
  if plan.covers.first() is some(cover) and not guessing.check_given_away(source, cover.star) {
    fail Flaw.needless_star
  }

  prove if plan.covers.is_empty() { public.cells == guessing.small_starred(source) }
  Protected { source, covers: plan.covers, public }
}

fn distinct_further_cells(source: Table, extra: [Cell]) -> Set<Cell> {
  claim if succeeds {
    every cell: Cell { extra.count_of(cell) == Int(result.has(cell)) }
  }

  claim if succeeds {
    every cell in result { source.has(cell) and not source.is_small_at(cell) }
  }

  var seen = Set<Cell>()
  for cell in extra {
    if counts.is_small(source.at(cell)) or not seen.add(cell) { fail Flaw.listed_twice }
  }

  seen
}
