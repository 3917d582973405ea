// Chooses the further cells to hide.
//
// A star is safe if its number could be one more or one less, with every visible number the same.
// That takes a loop of stars, which turns from a row into a column and back, and whose numbers can
// all move by one so that the totals still hold:
//
//     * +1    * -1    43
//     * -1    * +1    67
//
// Zeros are always shown, so no star can be 0, and a star that's 1 can only go up.
//
// Rows and columns are both called lines here. They're the nodes of a graph, whose edges are the
// cells where they cross. For each small count in turn, we find the loop that hides the least. That
// hides nothing if the count is safe already. There's always a loop, since a count, its two totals
// and the grand total can go up together.
//
// A table may have thousands of schools, so few searches can afford to read a whole column. Nearly
// all of them just join the star's row to a group of columns, and take no longer than that row.
import graph
import ./counts { Cell, Table }

// The cells in `extra` are hidden because the small count at `star` would be given away otherwise.
// In a table that's in a sum, `star_table` is the position of the table that has that count.
pub data Cover { star: Cell, extra: List<Cell>, star_table: Size? = none }

// `falling` lets the plan be checked. Every star is on a loop in which these go down and the rest
// go up.
pub data Plan { covers: List<Cover>, falling: Set<Cell> }

// What a path would newly hide. The fields are compared in order, so totals are the last resort.
// `is_down` is the way in which the star shifts the balance on that path, so up wins a tie.
data Cost { totals: Int = 0, cells: Int = 0, students: Int = 0, is_down: Bool }

Cost is Ordered

// The rows are numbered first, and then the columns.
type Line = Size

// The cheapest known way to a line.
data Arrival { cost: Cost, previous: Line }

// They're kept by their line and their cost's `is_down`.
type Arrivals = Map<(Line, Bool), Arrival>

data Route { cost: Cost, lines: List<Line> }

type Planner {
  source: read Table,
  is_hidden: List<List<Bool>>,
  // For each line, the lines that cross it at a hidden cell.
  hidden_crossings: List<List<Line>>,
  // Lines that are on the same loop are joined. Within a group, stars lead from any line to any
  // other in either direction, so a search can stop as soon as it reaches its goal's group.
  groups: graph.UnionFind = graph.UnionFind.new(),
  falling: Set<Cell> = Set(),
  // Saved answers of `columns_leading_to`.
  leading_columns: Map<(Line, Bool), Set<Line>> = Map(),
}

fn Planner.new(source: Table) -> Planner {
  Planner {
    source,
    is_hidden: source.figures.map(row => List.filled(row.size, false)),
    hidden_crossings: List.filled(source.figures.size + source.figures[0].size, List<Line>()),
  }
}

// Returns false if the cell was hidden already.
fn Planner.hide(edit self, cell: Cell) -> Bool {
  if replace(edit @is_hidden[cell.row][cell.column], true) { return false }
  column = @column_line(cell)

  // This opens no new way between columns if the row's other stars are all in this column's group.
  group = @groups.find(column)
  for other in @hidden_crossings[cell.row] {
    if @groups.find(other) != group {
      @leading_columns.clear()
      break
    }
  }

  @hidden_crossings[cell.row].push(column)
  @hidden_crossings[column].push(cell.row)
  true
}

fn Planner.row_count(self) -> Size { @source.figures.size }

fn Planner.is_row(self, line: Line) -> Bool { line < @row_count() }

fn Planner.column_line(self, cell: Cell) -> Line { @row_count() + cell.column }

fn Planner.crossing(self, one: Line, other: Line) -> Cell {
  Cell { row: min(one, other), column: max(one, other) - @row_count() }
}

// A line's balance is its counts less its total, so a subtotal has to move the opposite way.
fn Planner.rises(self, cell: Cell, is_up: Bool) -> Bool { is_up != @source.is_subtotal(cell) }

// Whether a loop can go through this cell and shift its lines' balance up, or else down.
fn Planner.can_shift(self, cell: Cell, is_up: Bool) -> Bool {
  @source.at(cell) >= if @rises(cell, is_up) { 1 } else { 2 }
}

fn Planner.cost_through(self, cost: Cost, cell: Cell) -> Cost {
  if @is_hidden[cell.row][cell.column] { return cost }
  Cost {
    ..cost,
    totals: cost.totals + Int(@source.is_total(cell)),
    cells: cost.cells + 1,
    students: cost.students + @source.at(cell),
  }
}

// Each cell undoes the shift of the one before, so the shifts alternate with the lines.
fn Planner.shifts_up_from(self, line: Line, is_down: Bool) -> Bool { is_down == @is_row(line) }

// The columns from which a path can get to `goal` by stars alone.
fn Planner.columns_leading_to(self, goal: Line, is_down: Bool) -> Set<Line> {
  var found = Set.of([goal]), waiting: List<Line> = [goal]
  while waiting.pop() is some(line) {
    for previous in @hidden_crossings[line] {
      is_open = @can_shift(@crossing(previous, line), @shifts_up_from(previous, is_down))
      if is_open and found.add(previous) { waiting.push(previous) }
    }
  }

  found.retain(line => not @is_row(line))
  found
}

fn Planner.leads_to(edit self, column: Line, goal: Line, is_down: Bool) -> Bool {
  if @leading_columns.get((goal, is_down)) is some(columns) { return columns.has(column) }

  found = @columns_leading_to(goal, is_down)
  @leading_columns[(goal, is_down)] = found
  found.has(column)
}

// The lines that are worth trying after reaching `line` at this cost. If hiding one more cell can't
// beat `best`, that's only those behind a star, and none if stars don't lead on to the goal.
fn Planner.next_lines(edit self, line: Line, goal: Line, cost: Cost, best: Route?) -> List<Line> {
  if best is some(route) and route.cost <= Cost { ..cost, cells: cost.cells + 1 } {
    is_promising = @is_row(line) or @leads_to(line, goal, cost.is_down)
    return if is_promising { @hidden_crossings[line] } else { [] }
  }

  if @is_row(line) {
    List.filled_by(@source.figures[line].size, column => @row_count() + column)
  } else {
    List.filled_by(@row_count(), row => row)
  }
}

fn route_to(end: Line, start: Line, cost: Cost, arrivals: Arrivals) -> Route {
  var lines: List<Line> = [end], line = end
  while line != start {
    line = (arrivals.get((line, cost.is_down)) else panic("a route's lines were reached")).previous
    lines.push(line)
  }

  Route { cost, lines }
}

// Finds the cheapest route from the star's row to its column's group, by Dijkstra's algorithm. Both
// ways of shifting the star share one queue, so that a cheap route for either cuts the other short.
fn Planner.search(edit self, star: Cell) -> Route {
  goal = @column_line(star)
  goal_group = @groups.find(goal)
  var arrivals: Arrivals = Map(), queue = Heap<(Cost, Line)>(), best: Route? = none
  for is_down in [false, true] {
    if not @can_shift(star, not is_down) { continue }
    arrivals[(star.row, is_down)] = Arrival { cost: Cost { is_down }, previous: star.row }
    queue.push((Cost { is_down }, star.row), (a, b) => a < b)
  }

  while queue.pop((a, b) => a < b) is some((cost, line)) {
    if best is some(route) and route.cost <= cost { break }
    if arrivals.get((line, cost.is_down)) is some(known) and known.cost < cost { continue }

    shifts_up = @shifts_up_from(line, cost.is_down)
    for next in @next_lines(line, goal, cost, best) {
      cell = @crossing(line, next)
      if cell == star or not @can_shift(cell, shifts_up) { continue }

      next_cost = @cost_through(cost, cell)
      if best is some(route) and route.cost <= next_cost { continue }
      if arrivals.get((next, cost.is_down)) is some(known) and known.cost <= next_cost { continue }

      arrivals[(next, cost.is_down)] = Arrival { cost: next_cost, previous: line }
      if @groups.find(next) == goal_group {
        best = route_to(next, star.row, next_cost, arrivals)
      } else {
        queue.push((next_cost, next), (a, b) => a < b)
      }
    }
  }

  best else panic("a count can always go up along with its totals")
}

// Notes which of a new loop's cells go down, before its groups are joined. Those inside a group
// keep their directions, which already lead from any of its lines to any other.
fn Planner.note_falling(edit self, star: Cell, route: Route) {
  if not @rises(star, not route.cost.is_down) { @falling.add(star) }
  for step in 1..route.lines.size {
    (from, to) = (route.lines[step], route.lines[step - 1])
    cell = @crossing(from, to)
    falls = not @rises(cell, @shifts_up_from(from, route.cost.is_down))
    if falls and @groups.find(from) != @groups.find(to) { @falling.add(cell) }
  }
}

// Puts the star on a loop, and returns the cells that had to be hidden for that.
fn Planner.protect(edit self, star: Cell) -> List<Cell> {
  if @groups.find(star.row) == @groups.find(@column_line(star)) { return [] }

  route = @search(star)
  @note_falling(star, route)

  var extra = List<Cell>()
  for step in reverse 1..route.lines.size {
    cell = @crossing(route.lines[step], route.lines[step - 1])
    if @hide(cell) { extra.push(cell) }
  }

  // This comes last, since `hide` relies on the stars inside a group being there already.
  for line in route.lines { _ = @groups.union(star.row, line) }

  extra
}

// Returns what has to be hidden besides the small counts, which is nothing if they're all safe.
pub fn plan(source: Table) -> Plan {
  small = source.small_cells()
  var planner = Planner.new(source), covers = List<Cover>()
  for star in small { _ = planner.hide(star) }

  for star in small {
    extra = planner.protect(star)
    if not extra.is_empty() { covers.push(Cover { star, extra }) }
  }

  Plan { covers, falling: planner.falling }
}
