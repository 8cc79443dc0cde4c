// How square and hexagonal cells lie beside each other.

// A cell's column and row. x grows to the east, and y to the south.
pub data Cell { x: Int, y: Int }

Cell is Shown {
  fn text(self) -> Text { "({@x}, {@y})" }
}

// Hexagons in rows have a point at the top, and the odd or even rows are pushed half a cell east.
// Hexagons in columns have a flat top, and the odd or even columns are pushed half a cell south.
pub type Layout = square | hex_odd_rows | hex_even_rows | hex_odd_columns | hex_even_columns

pub table Direction | dx: Int | dy: Int {
  north             | 0       | -1
  north_east        | 1       | -1
  east              | 1       | 0
  south_east        | 1       | 1
  south             | 0       | 1
  south_west        | -1      | 1
  west              | -1      | 0
  north_west        | -1      | -1
}

// Whether a cell has a side that faces this way.
pub table has_side(layout: Layout, direction: Direction) -> Bool {
  :square                               | :north or :east or :south or :west => true
  :square                               | _                                  => false
  :hex_odd_rows or :hex_even_rows       | :north or :south                   => false
  :hex_odd_columns or :hex_even_columns | :east or :west                     => false
  _                                     | _                                  => true
}

// Returns the next cell in a direction. Where a hexagon has a corner and not a side, that's the
// neighbor in the same column or row, so that four arrow keys are enough on every layout.
pub fn next_cell(layout: Layout, cell: Cell, direction: Direction) -> Cell {
  proved require is_in_range(cell)
  claim leads_to(layout, cell, direction, result)
  claim layout is :square or are_adjacent(layout, cell, result)

  var dx = direction.dx, dy = direction.dy
  if dx != 0 and dy != 0 {
    // Half of a slanting step is already made by the push of one row or column.
    already_made = if is_pushed(layout, cell) { -1 } else { 1 }
    match layout {
      :square => {}
      :hex_odd_rows | :hex_even_rows => if dx == already_made { dx = 0 }
      :hex_odd_columns | :hex_even_columns => if dy == already_made { dy = 0 }
    }
  }

  Cell { x: cell.x + dx, y: cell.y + dy }
}

pub fn neighbors(layout: Layout, cell: Cell) -> List<Cell> {
  proved require is_in_range(cell)
  claim every other: Cell { result.has(other) == are_adjacent(layout, cell, other) }

  var found = List<Cell>()
  found.reserve(6)
  for side in Direction.all {
    if has_side(layout, side) { found.push(next_cell(layout, cell, side)) }
  }

  found
}

// Whether a cell is in a row or a column that's pushed by half a cell.
pub fn is_pushed(layout: Layout, cell: Cell) -> Bool {
  match layout {
    :square => false
    :hex_odd_rows => cell.y % 2 != 0
    :hex_even_rows => cell.y % 2 == 0
    :hex_odd_columns => cell.x % 2 != 0
    :hex_even_columns => cell.x % 2 == 0
  }
}

// Returns the number of steps between two cells, if nothing is in the way.
pub fn distance(layout: Layout, a: Cell, b: Cell) -> Int {
  proved require is_in_range(a) and is_in_range(b)
  claim result == steps_between(layout, a, b)

  (q, r) = offset_between(layout, a, b)
  if layout is :square { q.abs() + r.abs() } else { max(max(q.abs(), r.abs()), (q + r).abs()) }
}

// Returns a number that grows with a cell's distance from the straight line through a and b.
pub fn drift(layout: Layout, a: Cell, b: Cell, cell: Cell) -> i128 {
  proved require is_in_range(a) and is_in_range(b) and is_in_range(cell)

  (line_q, line_r) = offset_between(layout, a, b)
  (q, r) = offset_between(layout, a, cell)
  cross = i128(q) * line_r - i128(r) * line_q
  max(cross, -cross)
}

// Measures from a to b along two straight axes. For hexagons these are "axial coordinates".
fn offset_between(layout: Layout, a: Cell, b: Cell) -> (Int, Int) {
  proved require is_in_range(a) and is_in_range(b)

  dx = b.x - a.x
  dy = b.y - a.y
  match layout {
    :square => (dx, dy)
    :hex_odd_rows => (dx - (b.y.floor_div(2) - a.y.floor_div(2)), dy)
    :hex_even_rows => (dx - ((b.y + 1).floor_div(2) - (a.y + 1).floor_div(2)), dy)
    :hex_odd_columns => (dx, dy - (b.x.floor_div(2) - a.x.floor_div(2)))
    :hex_even_columns => (dx, dy - ((b.x + 1).floor_div(2) - (a.x + 1).floor_div(2)))
  }
}

// Whether a cell is no further out than the largest board reaches, so that nothing above overflows.
pub spec fn is_in_range(cell: Cell) -> Bool {
  cell.x.abs() <= Size.largest() and cell.y.abs() <= Size.largest()
}

// Whether two cells share a side. This is what claims mean by "adjacent", and it shares nothing
// with the code above.
pub spec fn are_adjacent(layout: Layout, a: Cell, b: Cell) -> Bool {
  match layout {
    :square => (a.x - b.x).abs() + (a.y - b.y).abs() == 1
    :hex_odd_rows => hexagons_touch(a.x, a.y, b.x, b.y)
    :hex_even_rows => hexagons_touch(a.x, a.y + 1, b.x, b.y + 1)
    :hex_odd_columns => hexagons_touch(a.y, a.x, b.y, b.x)
    :hex_even_columns => hexagons_touch(a.y, a.x + 1, b.y, b.x + 1)
  }
}

// Hexagons lie in lines, with the odd lines pushed forward by half a cell. Two of them touch if
// they're a whole cell apart in one line, or half a cell apart in neighboring lines.
spec fn hexagons_touch(place_a: Int, line_a: Int, place_b: Int, line_b: Int) -> Bool {
  half_cells = (2 * place_a + line_a.floor_mod(2) - 2 * place_b - line_b.floor_mod(2)).abs()
  (line_a == line_b and half_cells == 2) or ((line_a - line_b).abs() == 1 and half_cells == 1)
}

// Where a cell is drawn. Along a line of hexagons this counts half cells, and otherwise whole ones.
spec fn drawn_at(layout: Layout, cell: Cell) -> (Int, Int) {
  match layout {
    :square => (cell.x, cell.y)
    :hex_odd_rows => (2 * cell.x + cell.y.floor_mod(2), cell.y)
    :hex_even_rows => (2 * cell.x - cell.y.floor_mod(2), cell.y)
    :hex_odd_columns => (cell.x, 2 * cell.y + cell.x.floor_mod(2))
    :hex_even_columns => (cell.x, 2 * cell.y - cell.x.floor_mod(2))
  }
}

// Whether `to` is a neighbor of `from`, and is drawn in this direction from it.
pub spec fn faces(layout: Layout, from: Cell, side: Direction, to: Cell) -> Bool {
  (from_x, from_y) = drawn_at(layout, from)
  (to_x, to_y) = drawn_at(layout, to)
  are_adjacent(layout, from, to)
    and (to_x - from_x).clamp(-1, 1) == side.dx
    and (to_y - from_y).clamp(-1, 1) == side.dy
}

// Whether a cell is drawn exactly halfway between two others.
pub spec fn is_midway(layout: Layout, a: Cell, cell: Cell, b: Cell) -> Bool {
  (a_x, a_y) = drawn_at(layout, a)
  (x, y) = drawn_at(layout, cell)
  (b_x, b_y) = drawn_at(layout, b)
  a_x + b_x == 2 * x and a_y + b_y == 2 * y
}

// Whether an arrow key leads from one cell to another. It crosses the side that it points at, and
// if it points at a corner, it counts rows and columns.
pub spec fn leads_to(layout: Layout, from: Cell, key: Direction, to: Cell) -> Bool {
  if has_side(layout, key) { return faces(layout, from, key, to) }
  to.x == from.x + key.dx and to.y == from.y + key.dy
}

// What `distance` returns, in arithmetic that can't overflow.
pub spec fn steps_between(layout: Layout, a: Cell, b: Cell) -> Int {
  claim result >= 0 and (a != b or result == 0)

  match layout {
    :square => (a.x - b.x).abs() + (a.y - b.y).abs()
    :hex_odd_rows => hexagon_steps(a.x, a.y, b.x, b.y)
    :hex_even_rows => hexagon_steps(a.x, a.y + 1, b.x, b.y + 1)
    :hex_odd_columns => hexagon_steps(a.y, a.x, b.y, b.x)
    :hex_even_columns => hexagon_steps(a.y, a.x + 1, b.y, b.x + 1)
  }
}

spec fn hexagon_steps(place_a: Int, line_a: Int, place_b: Int, line_b: Int) -> Int {
  along = (place_b - line_b.floor_div(2)) - (place_a - line_a.floor_div(2))
  across = line_b - line_a
  max(max(along.abs(), across.abs()), (along + across).abs())
}

pub proof fn a_step_gains_at_most_one(layout: Layout, from: Cell, to: Cell, goal: Cell) {
  require are_adjacent(layout, from, to)
  claim steps_between(layout, from, goal) <= steps_between(layout, to, goal) + 1
}
