// Joins the search for cells to hide to the checks of what it found.
import ./counts { Cell, Table }
import ./guessing
import ./hiding { Cover, Plan }
import ./joint_guessing
import ./joint_hiding
import ./sheet { Sheet }
import ./sums { Place, Sum }

// Only `public` may be published.
pub type Protected {
  pub readonly source: Table,
  pub readonly covers: List<Cover>,
  pub readonly public: Sheet,
  pub readonly is_in_sum: Bool = false,
}
  // Every visible number equals the source's.
  claim @public.names == @source.names and guessing.shows(@public.cells, @source)
  // No zero is hidden, and no star can be worked out.
  claim guessing.is_safe(@source, @public.cells)
  // Further cells are hidden if a small count could be worked out, and only then. A table that's in
  // a sum may also need them for the sake of the others.
  claim if @covers.is_empty() { not guessing.needs_more_stars(@source) }
  claim @covers.is_empty() or @is_in_sum or guessing.needs_more_stars(@source)
  claim if @covers.is_empty() { @public.cells == guessing.small_starred(@source) }
  // The covers list each further hidden cell once, and no other cell.
  claim every cell: Cell {
    further_cells(@covers).count_of(cell)
      == Int(@public.hides(cell) and not @source.is_small_at(cell))
  }

pub spec fn further_cells(covers: [Cover]) -> [Cell] { covers.flat_map(cover => cover.extra) }

type Flaw = listed_twice | lone_star | unsafe_star | needless_star

pub fn protect(source: Table) -> Protected {
  claim result.source == source and not result.is_in_sum

  checked(source, hiding.plan(source)) catch flaw {
    panic("the search chose cells that fail a check: {flaw}")
  }
}

fn checked(source: Table, plan: Plan) -> Protected {
  claim if succeeds { result.source == source and not result.is_in_sum }

  extra = plan.covers.flat_map(cover => cover.extra)
  public = Sheet.of(source, distinct_further_cells(source, extra)) else fail Flaw.lone_star
  if not guessing.check_safe(source, public.cells, plan.falling) { fail Flaw.unsafe_star }
  if plan.covers.first() is some(cover) and not guessing.check_given_away(source, cover.star) {
    fail Flaw.needless_star
  }

  prove if plan.covers.is_empty() { public.cells == guessing.small_starred(source) }
  Protected { source, covers: plan.covers, public }
}

// Whether no star can be worked out from all these tables and the sums.
pub spec fn are_safe_together(tables: [Protected], given: [Sum]) -> Bool {
  sources = tables.map(done => done.source)
  joint_guessing.is_safe(sources, tables.map(done => done.public.cells), given)
}

// Whether there's a table for each source, which says rightly whether it's in a sum.
spec fn are_made_from(tables: [Protected], sources: [Table], given: [Sum]) -> Bool {
  tables.size == sources.size and every at, done in tables {
    done.source == sources[at] and done.is_in_sum == joint_guessing.is_member(given, at)
  }
}

// Tables that sums join are protected together, and each of the others by itself.
pub fn protect_all(sources: [Table], given: [Sum]) -> List<Protected> {
  proved require every sum in given { sum.adds_up(sources) }

  claim are_made_from(result, sources, given) and are_safe_together(result, given)

  // A table that's in no sum gets just what it would without any.
  claim every at, done in result { done.is_in_sum or done == protect(sources[at]) }

  checked_together(sources, given, joint_hiding.plan(sources, given)) catch flaw {
    panic("the search chose cells that fail a check: {flaw}")
  }
}

fn checked_together(sources: [Table], given: [Sum], plan: joint_hiding.Plan) -> List<Protected> {
  proved require every sum in given { sum.adds_up(sources) }

  claim if succeeds {
    are_made_from(result, sources, given) and are_safe_together(result, given)
  }

  claim if succeeds {
    every at, done in result { done.is_in_sum or done == protect(sources[at]) }
  }

  members = sums.members(given)
  moved = joint_guessing.moved_places(sources, given, plan.moves) else fail Flaw.unsafe_star
  if not moved.all(place => members.has(place.at)) { fail Flaw.unsafe_star }

  var tables = List<Protected>()
  for at, source in sources {
    invariant are_made_from(tables, sources[..at], given)
    invariant every t, done in tables { done.is_in_sum or done == protect(sources[t]) }
    invariant every t, done in tables {
      joint_guessing.is_checked(sources[t], done.public.cells, given, t, moved)
    }

    proof joint_guessing.table_varies_alone(sources, given, moved, at)
    tables.push(
      if members.has(at) {
        checked_member(source, at, plan.covers[at], moved)
      } else {
        protect(source)
      }
    )
  }

  prove tables.map(done => done.source) == sources
  proof joint_guessing.all_are_safe(sources, tables.map(done => done.public.cells), given, moved)
  tables
}

// The stars have to be just the cells that move. If one that moved were shown, it would rule out
// its moves.
fn checked_member(source: Table, at: Size, covers: [Cover], moved: Set<Place>) -> Protected {
  proved require joint_guessing.all_vary_alone(source, at, moved)

  claim if succeeds { result.source == source and result.is_in_sum }
  claim if succeeds { joint_guessing.are_stars(result.public.cells, at, moved) }

  extra = covers.flat_map(cover => cover.extra)
  public = Sheet.of(source, distinct_further_cells(source, extra)) else fail Flaw.lone_star
  for row, cells in public.cells {
    for column, cell in cells {
      if (cell is none) != moved.has(Place { at, cell: Cell { row, column } }) {
        fail Flaw.unsafe_star
      }
    }
  }

  proof joint_guessing.member_is_safe(source, public.cells, at, moved)
  prove if covers.is_empty() { public.cells == guessing.small_starred(source) }
  Protected { source, covers, public, is_in_sum: true }
}

fn distinct_further_cells(source: Table, extra: [Cell]) -> Set<Cell> {
  claim if succeeds {
    every cell: Cell { extra.count_of(cell) == Int(result.has(cell)) }
  }

  claim if succeeds {
    every cell in result { source.has(cell) and not source.is_small_at(cell) }
  }

  var seen = Set<Cell>()
  for cell in extra {
    if counts.is_small(source.at(cell)) or not seen.add(cell) { fail Flaw.listed_twice }
  }

  seen
}
