// Chooses the further cells to hide.
//
// A star is safe if its number could be one more or one less, with every visible number the same.
// That takes a loop of stars, which turns from a row into a column and back, and whose numbers can
// all move by one so that the totals still hold:
//
//     * +1    * -1    43
//     * -1    * +1    67
//
// Zeros are always shown, so no star can be 0, and a star that's 1 can only go up.
//
// Rows and columns are both called lines here. They're the nodes of a graph, whose edges are the
// cells where they cross. For each small count in turn, we find the loop that hides the least. That
// hides nothing if the count is safe already. There's always a loop, since a count, its two totals
// and the grand total can go up together.
import graph
import ./counts { Cell, Table }

// The cells in `extra` are hidden because the small count at `star` would be given away otherwise.
pub data Cover { star: Cell, extra: List<Cell> }

// `falling` lets the plan be checked. Every star is on a loop in which these go down and the rest
// go up.
pub data Plan { covers: List<Cover>, falling: Set<Cell> }

// What a path would newly hide. The fields are compared in order, so totals are the last resort.
data Cost { totals: Int = 0, cells: Int = 0, students: Int = 0 }

Cost is Ordered

// The rows are numbered first, and then the columns.
type Line = Size

// The cheapest known way to a line.
data Arrival { cost: Cost, previous: Line }

// `is_up` is the way in which the star shifts the balance.
data Route { cost: Cost, lines: List<Line>, is_up: Bool }

type Planner {
  source: read Table,
  is_hidden: List<List<Bool>>,
  // For each line, the lines that cross it at a hidden cell.
  hidden_crossings: List<List<Line>>,
  // Lines that are on the same loop are joined. Within a group, stars lead from any line to any
  // other in either direction, so a search can stop as soon as it reaches its goal's group.
  groups: graph.UnionFind = graph.UnionFind.new(),
  falling: Set<Cell> = Set(),
}

fn Planner.new(source: Table) -> Planner {
  Planner {
    source,
    is_hidden: source.figures.map(row => List.filled(row.size, false)),
    hidden_crossings: List.filled(source.figures.size + source.figures[0].size, List<Line>()),
  }
}

// Returns false if the cell was hidden already.
fn Planner.hide(edit self, cell: Cell) -> Bool {
  if replace(edit @is_hidden[cell.row][cell.column], true) { return false }
  column = @column_line(cell)
  @hidden_crossings[cell.row].push(column)
  @hidden_crossings[column].push(cell.row)
  true
}

fn Planner.row_count(self) -> Size { @source.figures.size }

fn Planner.is_row(self, line: Line) -> Bool { line < @row_count() }

fn Planner.column_line(self, cell: Cell) -> Line { @row_count() + cell.column }

fn Planner.crossing(self, one: Line, other: Line) -> Cell {
  Cell { row: min(one, other), column: max(one, other) - @row_count() }
}

// A line's balance is its counts less its total, so a subtotal has to move the opposite way.
fn Planner.rises(self, cell: Cell, is_up: Bool) -> Bool { is_up != @source.is_subtotal(cell) }

// Whether a loop can go through this cell and shift its lines' balance up, or else down.
fn Planner.can_shift(self, cell: Cell, is_up: Bool) -> Bool {
  @source.at(cell) >= if @rises(cell, is_up) { 1 } else { 2 }
}

fn Planner.cost_through(self, cost: Cost, cell: Cell) -> Cost {
  if @is_hidden[cell.row][cell.column] { return cost }
  Cost {
    totals: cost.totals + Int(@source.is_total(cell)),
    cells: cost.cells + 1,
    students: cost.students + @source.at(cell),
  }
}

// The lines that are worth trying after reaching `line` at this cost. If hiding one more cell can't
// beat `best`, that's only those behind a star, which saves reading a whole column for each school.
fn Planner.next_lines(self, line: Line, cost: Cost, best: Route?) -> List<Line> {
  if best is some(route) and route.cost <= Cost { ..cost, cells: cost.cells + 1 } {
    return @hidden_crossings[line]
  }

  if @is_row(line) {
    List.filled_by(@source.figures[line].size, column => @row_count() + column)
  } else {
    List.filled_by(@row_count(), row => row)
  }
}

fn lines_back_from(end: Line, start: Line, arrivals: Map<Line, Arrival>) -> List<Line> {
  var lines: List<Line> = [end], line = end
  while line != start {
    line = (arrivals.get(line) else panic("a route's lines were reached")).previous
    lines.push(line)
  }

  lines
}

// Looks for a route from the star's row to its column's group, by Dijkstra's algorithm, for a loop
// in which the star shifts the balance up, or else down. Replaces `best` if it finds a cheaper one.
fn Planner.search(edit self, star: Cell, is_up: Bool, edit best: Route?) {
  if not @can_shift(star, is_up) { return }

  goal = @groups.find(@column_line(star))
  var arrivals = Map<Line, Arrival>(), queue = Heap<(Cost, Line)>()
  arrivals[star.row] = Arrival { cost: Cost {}, previous: star.row }
  queue.push((Cost {}, star.row), (a, b) => a < b)

  while queue.pop((a, b) => a < b) is some((cost, line)) {
    if best is some(route) and route.cost <= cost { return }
    if arrivals.get(line) is some(known) and known.cost < cost { continue }

    // Each cell undoes the shift of the one before, so the shifts alternate with the lines.
    shifts_up = is_up != @is_row(line)
    for next in @next_lines(line, cost, best) {
      cell = @crossing(line, next)
      if cell == star or not @can_shift(cell, shifts_up) { continue }

      next_cost = @cost_through(cost, cell)
      if best is some(route) and route.cost <= next_cost { continue }
      if arrivals.get(next) is some(known) and known.cost <= next_cost { continue }

      arrivals[next] = Arrival { cost: next_cost, previous: line }
      if @groups.find(next) == goal {
        best = Route { cost: next_cost, lines: lines_back_from(next, star.row, arrivals), is_up }
      } else {
        queue.push((next_cost, next), (a, b) => a < b)
      }
    }
  }
}

// Notes which of a new loop's cells go down, before its groups are joined. Those inside a group
// keep their directions, which already lead from any of its lines to any other.
fn Planner.note_falling(edit self, star: Cell, route: Route) {
  if not @rises(star, route.is_up) { @falling.add(star) }
  for step in 1..route.lines.size {
    (from, to) = (route.lines[step], route.lines[step - 1])
    cell = @crossing(from, to)
    if @groups.find(from) != @groups.find(to) and not @rises(cell, route.is_up != @is_row(from)) {
      @falling.add(cell)
    }
  }
}

// Puts the star on a loop, and returns the cells that had to be hidden for that.
fn Planner.protect(edit self, star: Cell) -> List<Cell> {
  if @groups.find(star.row) == @groups.find(@column_line(star)) { return [] }

  var best: Route? = none
  for is_up in [true, false] { @search(star, is_up, edit best) }
  route = best else panic("a count can always go up along with its totals")
  @note_falling(star, route)

  var extra = List<Cell>()
  for step in reverse 1..route.lines.size {
    (from, to) = (route.lines[step], route.lines[step - 1])
    _ = @groups.union(from, to)
    cell = @crossing(from, to)
    if @hide(cell) { extra.push(cell) }
  }

  extra
}

// Returns what has to be hidden besides the small counts, which is nothing if they're all safe.
pub fn plan(source: Table) -> Plan {
  small = source.small_cells()
  var planner = Planner.new(source), covers = List<Cover>()
  for star in small { _ = planner.hide(star) }

  for star in small {
    extra = planner.protect(star)
    if not extra.is_empty() { covers.push(Cover { star, extra }) }
  }

  Plan { covers, falling: planner.falling }
}
