// Joins the search for cells to hide to the checks of what it found.
import ./counts { Table }
import ./guessing
import ./hiding { Cover, Plan }
import ./sheet { Sheet }

// Only `public` may be published.
pub type Protected {
  pub readonly source: Table,
  pub readonly covers: List<Cover>,
  pub readonly public: Sheet,
}
  // Every visible number equals the source's.
  claim @public.names == @source.names and guessing.shows(@public.cells, @source)
  // No zero is hidden, and no star can be worked out.
  claim guessing.is_safe(@source, @public.cells)
  // Further cells are hidden if a small count could be worked out, and only then.
  claim @covers.is_empty() == not guessing.needs_more_stars(@source)
  claim if @covers.is_empty() { @public.cells == guessing.small_starred(@source) }

type Flaw = lone_star | unsafe_star | needless_star

pub fn protect(source: Table) -> Protected {
  claim result.source == source

  checked(source, hiding.plan(source)) catch flaw {
    panic("the search chose cells that fail a check: {flaw}")
  }
}

fn checked(source: Table, plan: Plan) -> Protected {
  claim if succeeds { result.source == source }

  extra = plan.covers.flat_map(cover => cover.extra)
  public = Sheet.of(source, Set.of(extra)) else fail Flaw.lone_star
  if not guessing.check_safe(source, public.cells, plan.falling) { fail Flaw.unsafe_star }
  if plan.covers.first() is some(cover) and not guessing.check_given_away(source, cover.star) {
    fail Flaw.needless_star
  }

  prove if plan.covers.is_empty() { public.cells == guessing.small_starred(source) }
  Protected { source, covers: plan.covers, public }
}
