// The cells that a route may use, and what each costs to enter.
import ./grid { Cell, Layout }
import ./screen { Point }

// What a cell costs to enter, what a route costs, or a budget.
pub type Cost = Int where it >= 0

// A rectangle of cells. It never changes, and its copies share their memory.
pub type Board {
  pub readonly layout: Layout,
  pub readonly width: Size,
  pub readonly height: Size,
  rows: Frozen<List<List<Cost?>>>,
  // No cell costs less than this, which lets a search skip the ways that can't be afforded.
  least_cost: Cost,
}
  claim @rows.size == @height and every row in @rows { row.size == @width }
  claim every row in @rows {
    every cell_cost in row {
      if cell_cost is some(cost) { @least_cost <= cost }
    }
  }

// Asks cost_of what each cell costs to enter. It returns none for one that's impassable.
pub fn Board.new(layout: Layout, width: Size, height: Size, cost_of: fn(Cell) -> Cost?) -> Board {
  claim result.layout == layout and result.width == width and result.height == height
  claim every cell: Cell {
    if 0 <= cell.x < width and 0 <= cell.y < height {
      result.has(cell) and result.cost(cell) == cost_of(cell)
    } else {
      not result.has(cell) and result.cost(cell) is none
    }
  }

  rows = List.filled_by(height, y => List.filled_by(width, x => cost_of(Cell { x, y })))
  Board { layout, width, height, least_cost: least_cost_in(rows), rows: Frozen.of(rows) }
}

fn least_cost_in(rows: [List<Cost?>]) -> Cost {
  claim every row in rows {
    every cell_cost in row {
      if cell_cost is some(cost) { result <= cost }
    }
  }

  var least: Cost = Int.max_value()
  for row in rows {
    for cell_cost in row {
      if cell_cost is some(cost) { least = min(least, cost) }
    }
  }

  least
}

pub fn Board.has(self, cell: Cell) -> Bool { 0 <= cell.x < @width and 0 <= cell.y < @height }

// Returns what a cell costs to enter, or none if it's impassable or off the board.
pub fn Board.cost(self, cell: Cell) -> Cost? {
  row = try @rows.get(cell.y)
  try row.get(cell.x)
}

// Returns the cells of the board that share a side with this one, passable or not. A cell that's
// off the board has none.
pub fn Board.neighbors(self, cell: Cell) -> List<Cell> {
  claim every other: Cell { result.has(other) == @are_neighbors(cell, other) }

  if not @has(cell) { return [] }
  var found = grid.neighbors(@layout, cell)
  found.retain(other => @has(other))
  found
}

// Returns the cell under a mouse or a finger, or none if that's off the board.
pub fn Board.cell_at(self, point: Point) -> Cell? {
  claim if result is some(cell) { @has(cell) }

  cell = try screen.cell_at(@layout, point)
  if @has(cell) { cell } else { none }
}

// Returns where to draw a cell.
pub fn Board.center(self, cell: Cell) -> Point { screen.center(@layout, cell) }

// Returns the cost of entering each cell after the first.
internal fn Board.cost_along(self, chain: [Cell]) -> Cost {
  proved require @is_chain(chain)
  proved require @total(chain) <= Int.max_value()
  claim result == @total(chain)

  var total = 0
  for at in 1..chain.size {
    // An importer's proof needs this step, to see that the sum can't overflow.
    invariant total == @total(chain[..at])

    total += @cost(chain[at]) else never
  }

  total
}

// Returns an amount that no way from a to b can cost less than. Its last step has to pay for b.
// Without that, a search for a dear cell would first try all of the cheaper ground around it.
internal fn Board.least_cost_between(self, a: Cell, b: Cell) -> i128 {
  proved require @has(a) and @has(b)
  claim result == @estimate(a, b)

  steps = grid.distance(@layout, a, b)
  if steps == 0 { return 0 }

  // No way leads to an impassable cell, so any amount is right for one.
  i128(@least_cost) * (steps - 1) + (@cost(b) else 0)
}

// Claims are written in these terms.

pub spec fn Board.are_neighbors(self, a: Cell, b: Cell) -> Bool {
  @has(a) and @has(b) and grid.are_adjacent(@layout, a, b)
}

// Whether there's at least one cell, all are passable, and each is adjacent to the one before.
pub spec fn Board.is_chain(self, cells: [Cell]) -> Bool {
  cells.size > 0
    and (every cell in cells { @cost(cell) is not none })
    and every i in 1..cells.size { grid.are_adjacent(@layout, cells[i - 1], cells[i]) }
}

pub spec fn Board.price(self, cell: Cell) -> Int { @cost(cell) else 0 }

// What it costs to enter each cell after the first.
pub spec fn Board.total(self, cells: [Cell]) -> Int {
  claim result >= 0

  if cells.size <= 1 { return 0 }
  @total(cells[..cells.size - 1]) + @price(cells[cells.size - 1])
}

pub spec fn Board.estimate(self, a: Cell, b: Cell) -> Int {
  claim result >= 0 and (a != b or result == 0)

  steps = grid.steps_between(@layout, a, b)
  if steps == 0 { 0 } else { @least_cost * (steps - 1) + @price(b) }
}

pub proof fn a_step_costs_what_it_gains(board: Board, from: Cell, to: Cell, goal: Cell) {
  require grid.are_adjacent(board.layout, from, to), board.cost(to) is not none
  claim board.estimate(from, goal) <= board.price(to) + board.estimate(to, goal)

  grid.a_step_gains_at_most_one(board.layout, from, to, goal)
}
