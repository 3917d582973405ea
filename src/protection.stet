// Joins the search for cells to hide to the checks of what it found.
import ./counts { Cell, Table }
import ./guessing
import ./hiding { Cover, Plan }
import ./joint_guessing
import ./joint_hiding
import ./sheet { Sheet }
import ./sums { Place, Sum }

// Only `public` may be published.
pub type Protected {
  pub readonly source: Table,
  pub readonly covers: List<Cover>,
  pub readonly public: Sheet,
  pub readonly is_in_sum: Bool = false,
}
  // Every visible number equals the source's.
  claim @public.names == @source.names and guessing.shows(@public.cells, @source)
  // No zero is hidden, and no star can be worked out.
  claim guessing.is_safe(@source, @public.cells)
  // Further cells are hidden if a small count could be worked out, and only then. A table that's in
  // a sum may also need them for the sake of the others.
  claim if @covers.is_empty() { not guessing.needs_more_stars(@source) }
  claim @covers.is_empty() or @is_in_sum or guessing.needs_more_stars(@source)
  claim if @covers.is_empty() { @public.cells == guessing.small_starred(@source) }
  // The covers list each further hidden cell once, and no other cell.
  claim every cell: Cell {
    further_cells(@covers).count_of(cell)
      == Int(@public.hides(cell) and not @source.is_small_at(cell))
  }

pub spec fn further_cells(covers: [Cover]) -> [Cell] { covers.flat_map(cover => cover.extra) }

type Flaw = listed_twice | lone_star | unsafe_star | needless_star

pub fn protect(source: Table) -> Protected {
  claim result.source == source

  checked(source, hiding.plan(source)) catch flaw {
    panic("the search chose cells that fail a check: {flaw}")
  }
}

fn checked(source: Table, plan: Plan) -> Protected {
  claim if succeeds { result.source == source }

  extra = plan.covers.flat_map(cover => cover.extra)
  public = Sheet.of(source, distinct_further_cells(source, extra)) else fail Flaw.lone_star
  if not guessing.check_safe(source, public.cells, plan.falling) { fail Flaw.unsafe_star }
  if plan.covers.first() is some(cover) and not guessing.check_given_away(source, cover.star) {
    fail Flaw.needless_star
  }

  prove if plan.covers.is_empty() { public.cells == guessing.small_starred(source) }
  Protected { source, covers: plan.covers, public }
}

// Tables that sums join are protected together, and each of the others by itself.
pub fn protect_all(sources: [Table], given: [Sum]) -> List<Protected> {
  checked_together(sources, given, joint_hiding.plan(sources, given)) catch flaw {
    panic("the search chose cells that fail a check: {flaw}")
  }
}

fn checked_together(sources: [Table], given: [Sum], plan: joint_hiding.Plan) -> List<Protected> {
  members = sums.members(given)
  moved = joint_guessing.moved_places(sources, given, plan.moves) else fail Flaw.unsafe_star
  if not moved.all(place => members.has(place.at)) { fail Flaw.unsafe_star }

  var tables = List<Protected>()
  for at, source in sources {
    tables.push(
      if members.has(at) {
        checked_member(source, at, plan.covers[at], moved)
      } else {
        protect(source)
      }
    )
  }

  tables
}

// The stars have to be just the cells that move. If one that moved were shown, it would rule out
// its moves.
fn checked_member(source: Table, at: Size, covers: [Cover], moved: Set<Place>) -> Protected {
  extra = covers.flat_map(cover => cover.extra)
  public = Sheet.of(source, distinct_further_cells(source, extra)) else fail Flaw.lone_star
  for row, cells in public.cells {
    for column, cell in cells {
      if (cell is none) != moved.has(Place { at, cell: Cell { row, column } }) {
        fail Flaw.unsafe_star
      }
    }
  }

  Protected { source, covers, public, is_in_sum: true }
}

fn distinct_further_cells(source: Table, extra: [Cell]) -> Set<Cell> {
  claim if succeeds {
    every cell: Cell { extra.count_of(cell) == Int(result.has(cell)) }
  }

  claim if succeeds {
    every cell in result { source.has(cell) and not source.is_small_at(cell) }
  }

  var seen = Set<Cell>()
  for cell in extra {
    if counts.is_small(source.at(cell)) or not seen.add(cell) { fail Flaw.listed_twice }
  }

  seen
}
