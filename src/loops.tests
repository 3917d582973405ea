// In a picture, > is open from the row to the column, < the other way, = both, and . neither.
fn grid_of(picture: [Str]) -> Grid {
  ways = picture.map(row => row.bytes.map(mark => Ways {
    to_column: mark is '>' | '=',
    to_row: mark is '<' | '=',
  }))

  Grid { height: picture.size, width: picture[0].size, ways }
}

test "rectangles and longer loops are found" {
  expect grid_of(["..", ".."]).is_all_loops()
  expect grid_of(["><", "<>"]).is_all_loops()
  expect grid_of(["><.", ".><", "<.>"]).is_all_loops()
  expect grid_of(["><..", "<>..", "..><", "..<>"]).is_all_loops()
}

test "a dead end, a wrong way and a link between two loops are on no loop" {
  expect not grid_of([each(">", "<")]).is_all_loops()
  expect not grid_of(["><", "><"]).is_all_loops()
  expect not grid_of(["><>.", "<>..", "..><", "..<>"]).is_all_loops()
  expect not grid_of(["><..", "<>..", "..><", "..<."]).is_all_loops()
}

test "a cell is on a loop if the others lead back, in a way that it allows" {
  expect not grid_of(each(["><", "<>"], ["<>", "><"], ["=<", "<>"], ["=>", "><"]))
    .is_on_no_loop(0, 0)
  expect grid_of(each(["=.", ".."], ["==", "=."], [">>", "><"], ["=>", "=>"], [".=", "=="]))
    .is_on_no_loop(0, 0)
}
