// Joins the search for cells to hide to the checks of what it found.
import ./counts { Table }
import ./guessing
import ./hiding { Cover, Plan }
import ./sheet { Sheet }

// Only `public` may be published.
pub type Protected {
  pub readonly source: Table,
  pub readonly covers: List<Cover>,
  pub readonly public: Sheet,
}
  // Every visible number equals the source's.
  claim @public.names == @source.names and guessing.shows(@public.cells, @source)
  // No zero is hidden, and no star can be worked out.
  claim guessing.is_safe(@source, @public.cells)

type Flaw = lone_star | unsafe_star

pub fn protect(source: Table) -> Protected {
  claim result.source == source

  checked(source, hiding.plan(source)) catch flaw {
    panic("the search chose cells that fail a check: {flaw}")
  }
}

fn checked(source: Table, plan: Plan) -> Protected {
  extra = plan.covers.flat_map(cover => cover.extra)
  public = Sheet.of(source, Set.of(extra)) else fail Flaw.lone_star
  if not guessing.check_safe(source, public.cells, plan.falling) { fail Flaw.unsafe_star }
  Protected { source, covers: plan.covers, public }
}
