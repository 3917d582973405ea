// Why the searches in loops.stet are right.
part of loops

// What a search finds

spec data Walk { lines: List<Line> }

spec fn Grid.is_walk(self, lines: [Line]) -> Bool {
  lines.size > 0 and every i in 1..lines.size { @leads(lines[i - 1], lines[i]) }
}

spec fn Grid.goes(self, lines: [Line], from: Line, to: Line) -> Bool {
  @is_walk(lines) and lines[0] == from and lines[lines.size - 1] == to
}

spec fn Grid.links(self, from: Line, to: Line) -> Bool {
  any walk: Walk { @goes(walk.lines, from, to) }
}

spec fn Grid.is_reached(self, start: Line, line: Line, direction: Direction) -> Bool {
  if direction is :ahead { @links(start, line) } else { @links(line, start) }
}

spec fn Grid.has_neighbors(self, lines: Set<Line>, line: Line, direction: Direction) -> Bool {
  every other: Line {
    if @is_next(line, other, direction) { lines.has(other) }
  }
}

spec fn Grid.is_closed(self, lines: Set<Line>, direction: Direction) -> Bool {
  every line in lines { @has_neighbors(lines, line, direction) }
}

// Whether each step to or from this line has a walk back.
spec fn Grid.has_ways_back(self, line: Line) -> Bool {
  every other: Line {
    (not @leads(line, other) or @links(other, line))
      and (not @leads(other, line) or @links(line, other))
  }
}

proof fn walk_links(grid: Grid, walk: Walk) {
  require grid.is_walk(walk.lines)

  claim grid.links(walk.lines[0], walk.lines[walk.lines.size - 1])
}

proof fn links_join(grid: Grid, a: Line, b: Line, c: Line) {
  require grid.links(a, b), grid.links(b, c)

  claim grid.links(a, c)

  prove every one: Walk {
    every other: Walk {
      if grid.goes(one.lines, a, b) and grid.goes(other.lines, b, c) { grid.links(a, c) }
    }
  } by {
    walk_links(grid, Walk { lines: one.lines + other.lines[1..] })
  }
}

proof fn step_is_reached(grid: Grid, start: Line, line: Line, next: Line, direction: Direction) {
  require grid.is_reached(start, line, direction), grid.is_next(line, next, direction)

  claim grid.is_reached(start, next, direction)

  if direction is :ahead {
    walk_links(grid, Walk { lines: [line, next] })
    links_join(grid, start, line, next)
  } else {
    walk_links(grid, Walk { lines: [next, line] })
    links_join(grid, next, line, start)
  }
}

proof fn group_has_ways_back(grid: Grid, start: Line, group: Set<Line>) {
  require grid.is_closed(group, :ahead), grid.is_closed(group, :behind)
  require every line in group { grid.links(start, line) and grid.links(line, start) }

  claim every line in group { grid.has_ways_back(line) }

  prove every one in group {
    every other in group { grid.links(one, other) }
  } by {
    links_join(grid, one, start, other)
  }
}

// From a walk to a flow. A walk that leaves no line twice uses no cell twice, so it can carry 1.

spec fn has_no_repeats(lines: [Line]) -> Bool {
  every j in 0..lines.size {
    every i in 0..j { lines[i] != lines[j] }
  }
}

spec fn Grid.without_detours(self, walk: [Line]) -> [Line] {
  require @is_walk(walk)
  decreases walk.size

  claim @goes(result, walk[0], walk[walk.size - 1]) and has_no_repeats(result)

  if walk.size == 1 { return walk }
  (path, last) = (@without_detours(walk[..walk.size - 1]), walk[walk.size - 1])
  if path.find(last) is some(at) { path[..at + 1] } else { path + [last] }
}

spec fn Grid.with_amount(self, flow: Flow, row: Int, column: Int, amount: Int) -> Flow {
  opaque

  claim every r in 0..@height {
    every c in 0..@width {
      result.at(r, c) == if r == row and c == column { amount } else { flow.at(r, c) }
    }
  }

  Flow {
    amounts: range_list(0, @height)
      .map(r => range_list(0, @width)
        .map(c => if r == row and c == column { amount } else { flow.at(r, c) })),
  }
}

spec fn Grid.flow_along(self, walk: [Line]) -> Flow {
  decreases walk.size

  if walk.size < 2 { return Flow { amounts: [] } }
  before = @flow_along(walk[..walk.size - 1])
  match (walk[walk.size - 2], walk[walk.size - 1]) {
    (:row(r), :column(c)) => @with_amount(before, r, c, 1)
    (:column(c), :row(r)) => @with_amount(before, r, c, -1)
    else => before
  }
}

spec fn Grid.carries_one(self, flow: Flow, from: Line, to: Line) -> Bool {
  (every r in 0..@height {
    @row_sum(flow, r) == Int(from == :row(r)) - Int(to == :row(r))
  })
    and every c in 0..@width {
      @column_sum(flow, c) == Int(to == :column(c)) - Int(from == :column(c))
    }
}

spec fn Grid.leaves_only(self, flow: Flow, lines: [Line]) -> Bool {
  every r in 0..@height {
    every c in 0..@width {
      (flow.at(r, c) <= 0 or lines.has(:row(r))) and (flow.at(r, c) >= 0 or lines.has(:column(c)))
    }
  }
}

proof fn amount_changes_sums(grid: Grid, flow: Flow, row: Int, column: Int, amount: Int) {
  require 0 <= row < grid.height, 0 <= column < grid.width, flow.at(row, column) == 0

  spec next = grid.with_amount(flow, row, column, amount)
  claim every r in 0..grid.height {
    grid.row_sum(next, r) == grid.row_sum(flow, r) + if r == row { amount } else { 0 }
  } by {
    sum_differs_at(range_list(0, grid.width), column, c => next.at(r, c), c => flow.at(r, c))
  }

  claim every c in 0..grid.width {
    grid.column_sum(next, c) == grid.column_sum(flow, c) + if c == column { amount } else { 0 }
  } by {
    sum_differs_at(range_list(0, grid.height), row, r => next.at(r, c), r => flow.at(r, c))
  }
}

proof fn walk_carries_one(grid: Grid, walk: [Line]) {
  require grid.is_one_way(), grid.is_walk(walk), has_no_repeats(walk[..walk.size - 1])
  decreases walk.size

  spec flow = grid.flow_along(walk)
  claim grid.allows(flow) and grid.is_unit(flow)
  claim grid.leaves_only(flow, walk[..walk.size - 1])
  claim grid.carries_one(flow, walk[0], walk[walk.size - 1])

  if walk.size < 2 { return }
  shorter = walk[..walk.size - 1]
  walk_carries_one(grid, shorter)
  prove not shorter[..shorter.size - 1].has(walk[walk.size - 2])
  prove grid.leads(walk[walk.size - 2], walk[walk.size - 1])
  match (walk[walk.size - 2], walk[walk.size - 1]) {
    (:row(r), :column(c)) => amount_changes_sums(grid, grid.flow_along(shorter), r, c, 1)
    (:column(c), :row(r)) => amount_changes_sums(grid, grid.flow_along(shorter), r, c, -1)
    else => {}
  }
}

// The open cell and a walk back from it make the loop.
proof fn way_back_makes_loop(grid: Grid, row: Size, column: Size) {
  require grid.is_one_way(), row < grid.height, column < grid.width, grid.has_ways_back(:row(row))
  require grid.ways[row][column].to_column or grid.ways[row][column].to_row

  claim grid.is_on_loop(row, column)

  (from, to) = if grid.ways[row][column].to_column {
    (Line.row(row), Line.column(column))
  } else {
    (Line.column(column), Line.row(row))
  }

  prove every back: Walk {
    if grid.goes(back.lines, to, from) { grid.is_on_loop(row, column) }
  } by {
    path = grid.without_detours(back.lines)
    round = path + [to]
    walk_carries_one(grid, round)
  }
}

// From a closed set of lines to no flow. As much leaves the set as enters it, and nothing can leave
// it but through the one cell. So nothing can enter it through that cell.

spec fn differs_only_at(grid: Grid, others: Grid, row: Int, column: Int) -> Bool {
  others.height == grid.height
    and others.width == grid.width
    and 0 <= row < grid.height
    and 0 <= column < grid.width
    and every r in 0..grid.height {
      every c in 0..grid.width {
        (r == row and c == column) or others.ways[r][c] == grid.ways[r][c]
      }
    }
}

spec fn has_row(lines: Set<Line>, r: Int) -> Bool { Size.of(r) is some(n) and lines.has(:row(n)) }

spec fn has_column(lines: Set<Line>, c: Int) -> Bool {
  Size.of(c) is some(n) and lines.has(:column(n))
}

spec fn from_rows(flow: Flow, lines: Set<Line>, r: Int, c: Int) -> Int {
  if has_row(lines, r) { flow.at(r, c) } else { 0 }
}

spec fn into_columns(flow: Flow, lines: Set<Line>, r: Int, c: Int) -> Int {
  if has_column(lines, c) { flow.at(r, c) } else { 0 }
}

spec fn leaving(flow: Flow, lines: Set<Line>, r: Int, c: Int) -> Int {
  from_rows(flow, lines, r, c) - into_columns(flow, lines, r, c)
}

spec fn Grid.leaving_in_row(self, flow: Flow, lines: Set<Line>, r: Int) -> Int {
  range_list(0, @width).sum(c => leaving(flow, lines, r, c))
}

proof fn nothing_leaves_in_all(grid: Grid, flow: Flow, lines: Set<Line>) {
  require grid.balances(flow)

  claim range_list(0, grid.height).sum(r => grid.leaving_in_row(flow, lines, r)) == 0

  (rows, columns) = (range_list(0, grid.height), range_list(0, grid.width))
  prove every r in rows { columns.sum(c => from_rows(flow, lines, r, c)) == 0 } by {
    sum_scaled(
      columns,
      Int(has_row(lines, r)),
      c => flow.at(r, c),
      c => from_rows(flow, lines, r, c),
    )
  }

  prove every c in columns { rows.sum(r => into_columns(flow, lines, r, c)) == 0 } by {
    sum_scaled(
      rows,
      Int(has_column(lines, c)),
      r => flow.at(r, c),
      r => into_columns(flow, lines, r, c),
    )
  }

  prove every r in rows {
    -grid.leaving_in_row(flow, lines, r) == columns.sum(c => into_columns(flow, lines, r, c))
  }

  sum_by_rows_or_columns(
    rows,
    columns,
    (r, c) => into_columns(flow, lines, r, c),
    r => -grid.leaving_in_row(flow, lines, r),
    _ => 0,
  )
}

proof fn closed_lines_stop_flow(
  grid: Grid,
  others: Grid,
  row: Size,
  column: Size,
  lines: Set<Line>,
) {
  require differs_only_at(grid, others, row, column), others.is_closed(lines, :ahead)

  claim every flow: Flow {
    if grid.allows(flow) and grid.balances(flow) { leaving(flow, lines, row, column) >= 0 }
  } by {
    (rows, columns) = (range_list(0, grid.height), range_list(0, grid.width))
    prove every r in 0..grid.height {
      every c in 0..grid.width {
        if r != row or c != column { leaving(flow, lines, r, c) <= 0 }
      }
    } by {
      prove others.is_next(:row(r), :column(c), :ahead) == grid.ways[r][c].to_column
      prove others.is_next(:column(c), :row(r), :ahead) == grid.ways[r][c].to_row
    }

    prove every r in 0..grid.height {
      if r != row { grid.leaving_in_row(flow, lines, r) <= 0 }
    }

    sum_is_at_most_term(grid.width, column, c => leaving(flow, lines, row, c))
    sum_is_at_most_term(grid.height, row, r => grid.leaving_in_row(flow, lines, r))
    nothing_leaves_in_all(grid, flow, lines)
  }
}

proof fn sum_is_at_most_term(size: Int, at: Int, term: fn(Int) -> Int) {
  require 0 <= at < size, every i in 0..size { i == at or term(i) <= 0 }

  claim range_list(0, size).sum(term) <= term(at)
}
