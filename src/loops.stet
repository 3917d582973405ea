// Loops through the cells of a grid, which turn from a row into a column and back. This module
// knows nothing of counts, and shares no code with the search in hiding.stet, which it checks.
part proofs/loops

// How a loop may pass through a cell: from its row to its column, or from its column to its row.
pub data Ways { to_column: Bool, to_row: Bool }

pub data Grid { height: Size, width: Size, ways: List<List<Ways>> }
  where ways.size == height, every row in ways { row.size == width }

fn Grid.is_one_way(self) -> Bool {
  @ways.all(row => row.all(cell => not (cell.to_column and cell.to_row)))
}

// Each cell's amount goes from its row to its column, or the other way if it's negative.
pub spec data Flow { amounts: List<List<Int>> }

pub spec fn Flow.at(self, row: Int, column: Int) -> Int {
  if @amounts.get(row) is some(amounts) { amounts.get(column) else 0 } else { 0 }
}

// Whether the flow only takes open ways.
pub spec fn Grid.allows(self, flow: Flow) -> Bool {
  every r in 0..@height {
    every c in 0..@width {
      (flow.at(r, c) <= 0 or @ways[r][c].to_column) and (flow.at(r, c) >= 0 or @ways[r][c].to_row)
    }
  }
}

pub spec fn Grid.row_sum(self, flow: Flow, row: Int) -> Int {
  range_list(0, @width).sum(c => flow.at(row, c))
}

pub spec fn Grid.column_sum(self, flow: Flow, column: Int) -> Int {
  range_list(0, @height).sum(r => flow.at(r, column))
}

// Whether as much leaves each row and column as enters it.
pub spec fn Grid.balances(self, flow: Flow) -> Bool {
  (every r in 0..@height { @row_sum(flow, r) == 0 })
    and every c in 0..@width { @column_sum(flow, c) == 0 }
}

pub spec fn Grid.is_unit(self, flow: Flow) -> Bool {
  every r in 0..@height {
    every c in 0..@width { -1 <= flow.at(r, c) <= 1 }
  }
}

// Whether a flow can go round through this cell, with no more than 1 in any cell.
pub spec fn Grid.is_on_loop(self, row: Int, column: Int) -> Bool {
  any flow: Flow {
    @allows(flow) and @balances(flow) and @is_unit(flow) and flow.at(row, column) != 0
  }
}

// Whether every open cell is on a loop. That's so if each row is reached by just the lines that it
// reaches. It reads each cell a fixed number of times, however many loops there are.
pub fn Grid.is_all_loops(self) -> Bool {
  require @is_one_way()

  claim if result {
    every r in 0..@height {
      every c in 0..@width {
        if @ways[r][c].to_column or @ways[r][c].to_row { @is_on_loop(r, c) }
      }
    }
  }

  var done = Set<Line>()
  for row in 0..@height {
    invariant every line in done { @has_ways_back(line) }

    start = Line.row(row)
    if done.has(start) { continue }
    (ahead, behind) = (@reached(start, :ahead), @reached(start, :behind))
    if ahead != behind { return false }
    proof group_has_ways_back(self, start, ahead)
    done.add_all(ahead)
  }

  prove every r in 0..@height {
    every c in 0..@width {
      if @ways[r][c].to_column or @ways[r][c].to_row { @is_on_loop(r, c) }
    }
  } by {
    way_back_makes_loop(self, r, c)
  }

  true
}

// Whether no flow can go round through this cell, since the other cells give it no way back.
pub fn Grid.is_on_no_loop(self, row: Size, column: Size) -> Bool {
  require row < @height, column < @width

  claim if result {
    every flow: Flow {
      if @allows(flow) and @balances(flow) { flow.at(row, column) == 0 }
    }
  }

  var ways = copy @ways
  ways[row][column] = Ways { to_column: false, to_row: false }
  others = Grid { height: @height, width: @width, ways }

  after_column = others.reached(:column(column), :ahead)
  after_row = others.reached(:row(row), :ahead)
  proof closed_lines_stop_flow(self, others, row, column, after_column)
  proof closed_lines_stop_flow(self, others, row, column, after_row)
  not (@ways[row][column].to_column and after_column.has(:row(row)))
    and not (@ways[row][column].to_row and after_row.has(:column(column)))
}

type Line = row(Size) | column(Size)

// A search follows the open ways, or else goes against them.
type Direction = ahead | behind

fn Grid.leads(self, from: Line, to: Line) -> Bool {
  match (from, to) {
    (:row(r), :column(c)) => r < @height and c < @width and @ways[r][c].to_column
    (:column(c), :row(r)) => r < @height and c < @width and @ways[r][c].to_row
    else => false
  }
}

fn Grid.is_next(self, line: Line, other: Line, direction: Direction) -> Bool {
  if direction is :ahead { @leads(line, other) } else { @leads(other, line) }
}

fn Grid.neighbors(self, line: Line, direction: Direction) -> List<Line> {
  claim every other: Line { result.has(other) == @is_next(line, other, direction) }

  crossing = match line {
    :row(_) => List.filled_by(@width, c => Line.column(c))
    :column(_) => List.filled_by(@height, r => Line.row(r))
  }

  crossing.filter(other => @is_next(line, other, direction))
}

fn Grid.reached(self, start: Line, direction: Direction) -> Set<Line> {
  claim result.has(start) and @is_closed(result, direction)
  claim every line in result { @is_reached(start, line, direction) }

  var found = Set.of([start]), waiting: List<Line> = [start]
  proof walk_links(self, Walk { lines: [start] })
  while waiting.pop() is some(line) {
    invariant found.has(start) and every next in waiting { found.has(next) }
    invariant every seen in found { @is_reached(start, seen, direction) }
    invariant every seen in found { waiting.has(seen) or @has_neighbors(found, seen, direction) }

    neighbors = @neighbors(line, direction)
    for at, next in neighbors {
      invariant found.has(start) and found.has(line) and every other in waiting { found.has(other) }
      invariant every seen in found { @is_reached(start, seen, direction) }
      invariant every seen in found {
        seen == line or waiting.has(seen) or @has_neighbors(found, seen, direction)
      }

      invariant every other in neighbors[..at] { found.has(other) }

      proof step_is_reached(self, start, line, next, direction)
      if found.add(next) { waiting.push(next) }
    }
  }

  found
}
