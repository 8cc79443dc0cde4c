import ./helpers { at, listed }

fn neighbors_of(layout: Layout, x: Int, y: Int) -> Text { listed(neighbors(layout, at(x, y))) }

test "a cell's neighbors, clockwise from the top" {
  expect neighbors_of(:square, 3, 3) == "3,2 4,3 3,4 2,3"

  pushed_east = "4,2 4,3 4,4 3,4 2,3 3,2"
  expect neighbors_of(:hex_odd_rows, 3, 3) == pushed_east
  expect neighbors_of(:hex_even_rows, 3, 3) == "3,2 4,3 3,4 2,4 2,3 2,2"

  pushed_south = "3,2 4,3 4,4 3,4 2,4 2,3"
  expect neighbors_of(:hex_odd_columns, 3, 3) == pushed_south
  expect neighbors_of(:hex_even_columns, 3, 3) == "3,2 4,2 4,3 3,4 2,3 2,2"
}

test "each of the four arrow keys leads to a neighbor on every layout" {
  layout = each(Layout.all)
  cell = Cell { x: each(-1..3), y: each(-1..3) }
  for key in [Direction.north, :east, :south, :west] {
    expect neighbors(layout, cell).has(next_cell(layout, cell, key))
  }
}

test "distance counts the rings of neighbors around a cell" {
  layout = each(Layout.all)
  center = Cell { x: each(0..2), y: each(0..2) }
  var seen = Set.of([center]), ring: List<Cell> = [center]
  for steps in 0..6 {
    expect ring.all(cell => distance(layout, center, cell) == steps)
    ring = ring.flat_map(cell => neighbors(layout, cell))
    ring.retain(cell => seen.add(cell))
  }
}
