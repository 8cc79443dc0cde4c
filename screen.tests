import ./board { Board }
import ./grid { Direction }
import ./helpers { at }

fn squared_gap(a: Point, b: Point) -> F64 { (a.x - b.x).powi(2) + (a.y - b.y).powi(2) }

test "the centers of neighbors are one unit apart" {
  layout = each(Layout.all)
  cell = at(each(0..2), each(0..2))
  for side in Direction.all.filter(side => grid.has_side(layout, side)) {
    neighbor = grid.next_cell(layout, cell, side)
    expect (squared_gap(center(layout, cell), center(layout, neighbor)) - 1.0).abs() < 1e-9
  }
}

test "a point is in the cell with the nearest center, all over the board and around it" {
  layout = each(Layout.all)
  board = Board.new(layout, 3, 3, _ => 1)
  cells = List.filled_by(81, i => at(i % 9 - 3, i / 9 - 3))
  for i in 0..100 * 100 {
    // These steps never land on a border between two cells.
    point = Point { x: F64(i % 100) * 0.0503 - 0.7001, y: F64(i / 100) * 0.0507 - 0.7001 }
    closest = cells.min_by(cell => squared_gap(board.center(cell), point)) else panic("no cells")
    expect board.cell_at(point) == if board.has(closest) { closest } else { none }
  }
}

test "the picture of a board touches its top and left edges" {
  // A cell's sides are 0.5 from its center, and a hexagon's corners are further.
  corner = 0.5 / F64(30).to_radians().cos()
  (layout, left, top) = each(
    (Layout.square, 0.5, 0.5),
    (Layout.hex_odd_rows, 0.5, corner),
    (Layout.hex_even_rows, 0.5, corner),
    (Layout.hex_odd_columns, corner, 0.5),
    (Layout.hex_even_columns, corner, 0.5),
  )

  centers = List.filled_by(4, i => center(layout, at(i % 2, i / 2)))
  expect centers.map(point => point.x).min() is some(x) and (x - left).abs() < 1e-9
  expect centers.map(point => point.y).min() is some(y) and (y - top).abs() < 1e-9
}

test "however far a cell is from the top left, it owns the circle inside it" {
  layout = each(Layout.all)
  cell = at(each(0, 1, 63, 1000, 999_999), each(0, 1, 63, 1000, 999_999))
  middle = center(layout, cell)
  for degrees in 0..360 by 15 {
    angle = F64(degrees).to_radians()
    point = Point { x: middle.x + 0.499 * angle.cos(), y: middle.y + 0.499 * angle.sin() }
    expect cell_at(layout, point) == cell
  }
}

test "a square owns its top and left borders" {
  board = Board.new(:square, 2, 2, _ => 1)
  expect board.cell_at(Point { x: 0.0, y: 1.0 }) == at(0, 1)
  expect board.cell_at(Point { x: 2.0, y: 1.0 }) is none
}

test "a point that's huge or not a number is off the board" {
  board = Board.new(each(Layout.all), 2, 2, _ => 1)
  odd = each(0.0 / 0.0, F64.infinity(), -F64.infinity(), 1e300, 9e18, -9e18, 7e16)
  expect board.cell_at(each(Point { x: odd, y: 0.5 }, Point { x: 0.5, y: odd })) is none
}
