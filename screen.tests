import ./board { Board }
import ./grid { Direction }
import ./helpers { at }

fn squared_gap(a: Point, b: Point) -> F64 { (a.x - b.x).powi(2) + (a.y - b.y).powi(2) }

test "the centers of neighbors are one unit apart" {
  layout = each(Layout.all)
  cell = at(each(0..2), each(0..2))
  for side in Direction.all.filter(side => grid.has_side(layout, side)) {
    neighbor = grid.next_cell(layout, cell, side)
    expect (squared_gap(center(layout, cell), center(layout, neighbor)) - 1.0).abs() < 1e-9
  }
}

test "a point is in the cell with the nearest center, all over the board and around it" {
  layout = each(Layout.all)
  board = Board.new(layout, 3, 3, _ => 1)
  cells = List.filled_by(81, i => at(i % 9 - 3, i / 9 - 3))
  for i in 0..100 * 100 {
    // These steps never land on a border between two cells.
    point = Point { x: F64(i % 100) * 0.0503 - 0.7001, y: F64(i / 100) * 0.0507 - 0.7001 }
    closest = cells.min_by(cell => squared_gap(board.center(cell), point)) else panic("no cells")
    expect board.cell_at(point) == if board.has(closest) { closest } else { none }
  }
}

test "a square owns its top and left borders" {
  board = Board.new(:square, 2, 2, _ => 1)
  expect board.cell_at(Point { x: 0.0, y: 1.0 }) == at(0, 1)
  expect board.cell_at(Point { x: 2.0, y: 1.0 }) is none
}

test "a point that's huge or not a number is off the board" {
  board = Board.new(each(Layout.all), 2, 2, _ => 1)
  odd = each(0.0 / 0.0, F64.infinity(), -F64.infinity(), 1e300, 9e18, -9e18, 7e16)
  expect board.cell_at(each(Point { x: odd, y: 0.5 }, Point { x: 0.5, y: odd })) is none
}
