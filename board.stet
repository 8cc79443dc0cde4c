// The cells that a route may use, and what each step between them costs.
part terms/board, proofs/board

import ./grid { Cell, Layout }
import ./screen { Point }

// What a cell costs to enter, a toll, what a route costs, or a budget.
pub type Cost = Int where it >= 0

// A rectangle of cells. It never changes, and its copies share their memory.
pub type Board {
  pub readonly layout: Layout,
  pub readonly width: Size,
  pub readonly height: Size,
  rows: Frozen<List<List<Cost?>>>,
  // No cell costs less than this, which lets a search skip the ways that can't be afforded.
  least_cost: Cost,
  // Only the crossings that are closed or have a toll, so a board takes no room for the others.
  tolls: Frozen<Map<(Cell, Cell), Cost?>>,
  halting: Frozen<Set<Cell>>,
}
  claim @rows.size == @height and every row in @rows { row.size == @width }
  claim every row in @rows {
    every cell_cost in row {
      if cell_cost is some(cost) { @least_cost <= cost }
    }
  }

// Asks cost_of what each cell costs to enter. It returns none for one that's impassable. Every
// crossing is open and free, and no cell is halting.
pub fn Board.new(layout: Layout, width: Size, height: Size, cost_of: fn(Cell) -> Cost?) -> Board {
  claim result.layout == layout and result.width == width and result.height == height
  claim every cell: Cell {
    if 0 <= cell.x < width and 0 <= cell.y < height {
      result.has(cell) and result.cost(cell) == cost_of(cell)
    } else {
      not result.has(cell) and result.cost(cell) is none
    }
  }

  claim every from: Cell {
    every to: Cell {
      result.toll(from, to) == if result.are_neighbors(from, to) { 0 } else { none }
    }
  }

  claim every cell: Cell { not result.is_halting(cell) }

  rows = List.filled_by(height, y => List.filled_by(width, x => cost_of(Cell { x, y })))
  Board {
    layout,
    width,
    height,
    least_cost: least_cost_in(rows),
    rows: Frozen.of(rows),
    tolls: Frozen.of(Map()),
    halting: Frozen.of(Set()),
  }
}

// Returns this board with new crossings in place of its own. It asks toll_of for the toll from each
// cell to each of its neighbors, which is 0 for a free crossing, and none for a closed one.
pub fn Board.with_crossings(self, toll_of: fn(Cell, Cell) -> Cost?) -> Board {
  claim result.has_cells_of(self)
  claim every cell: Cell { result.is_halting(cell) == @is_halting(cell) }
  claim every from: Cell {
    every to: Cell {
      result.toll(from, to) == if @are_neighbors(from, to) { toll_of(from, to) } else { none }
    }
  }

  var tolls = Map<(Cell, Cell), Cost?>()
  for y in 0..@height {
    invariant @are_tolls_so_far(tolls, toll_of, Cell { x: 0, y }, [])

    for x in 0..@width {
      invariant @are_tolls_so_far(tolls, toll_of, Cell { x, y }, [])

      from = Cell { x, y }
      neighbors = @neighbors(from)
      for at, to in neighbors {
        invariant @are_tolls_so_far(tolls, toll_of, from, neighbors[..at])

        toll = toll_of(from, to)
        if toll != 0 { tolls[(from, to)] = toll }
      }
    }
  }

  Board { ..self, tolls: Frozen.of(tolls) }
}

// Whether `tolls` has just the crossings out of the cells before `next`, row by row, and those from
// `next` to the cells in `done`. It may leave out one that's free.
spec fn Board.are_tolls_so_far(
  self,
  tolls: Map<(Cell, Cell), Cost?>,
  toll_of: fn(Cell, Cell) -> Cost?,
  next: Cell,
  done: [Cell],
) -> Bool {
  every from: Cell {
    every to: Cell {
      is_done = (from.y, from.x) < (next.y, next.x) or (from == next and done.has(to))
      if is_done and @are_neighbors(from, to) {
        toll_of(from, to) == if tolls.get((from, to)) is some(toll) { toll } else { 0 }
      } else {
        not tolls.has((from, to))
      }
    }
  }
}

// Returns this board with new halting cells in place of its own. A route may enter one, but never
// goes on from it. A cell that's impassable or off the board isn't marked.
pub fn Board.with_halting(self, cells: [Cell]) -> Board {
  claim result.has_cells_of(self)
  claim every from: Cell {
    every to: Cell { result.toll(from, to) == @toll(from, to) }
  }

  claim every cell: Cell {
    result.is_halting(cell) == (cells.has(cell) and @cost(cell) is not none)
  }

  Board { ..self, halting: Frozen.of(Set.of(cells.filter(cell => @cost(cell) is not none))) }
}

fn least_cost_in(rows: [List<Cost?>]) -> Cost {
  claim every row in rows {
    every cell_cost in row {
      if cell_cost is some(cost) { result <= cost }
    }
  }

  var least: Cost = Int.max_value()
  for row in rows {
    for cell_cost in row {
      if cell_cost is some(cost) { least = min(least, cost) }
    }
  }

  least
}

pub fn Board.has(self, cell: Cell) -> Bool { 0 <= cell.x < @width and 0 <= cell.y < @height }

// Returns what a cell costs to enter, or none if it's impassable or off the board.
pub fn Board.cost(self, cell: Cell) -> Cost? {
  row = try @rows.get(cell.y)
  try row.get(cell.x)
}

// Returns the toll for a step from one cell to another, or none if that crossing is closed, or if
// they aren't neighbors on the board.
pub fn Board.toll(self, from: Cell, to: Cell) -> Cost? {
  claim result == if @are_neighbors(from, to) { @neighbor_toll(from, to) } else { none }

  if @neighbors(from).has(to) { @neighbor_toll(from, to) } else { none }
}

// The same, for cells that are known to be neighbors.
fn Board.neighbor_toll(self, from: Cell, to: Cell) -> Cost? {
  if @tolls.get((from, to)) is some(toll) { toll } else { 0 }
}

pub fn Board.is_halting(self, cell: Cell) -> Bool { @halting.has(cell) }

// Returns the cells of the board that share a side with this one, passable or not. A cell that's
// off the board has none.
pub fn Board.neighbors(self, cell: Cell) -> List<Cell> {
  claim every other: Cell { result.has(other) == @are_neighbors(cell, other) }

  if not @has(cell) { return [] }
  var found = grid.neighbors(@layout, cell)
  found.retain(other => @has(other))
  found
}

// Returns the cell under a mouse or a finger, or none if that's off the board.
pub fn Board.cell_at(self, point: Point) -> Cell? {
  claim if result is some(cell) { @has(cell) }

  cell = try screen.cell_at(@layout, point)
  if @has(cell) { cell } else { none }
}

// Returns where to draw a cell.
pub fn Board.center(self, cell: Cell) -> Point { screen.center(@layout, cell) }

// Returns what a step to an adjacent cell costs, or none if no budget allows it.
internal fn Board.step_cost(self, from: Cell, to: Cell) -> Cost? {
  claim if @is_open(from, to) and @spec_step_cost(from, to) <= Int.max_value() {
    result is some(cost) and cost == @spec_step_cost(from, to)
  } else {
    result is none
  }

  cost = try @cost(to)
  try cost.checked_add(try @neighbor_toll(from, to))
}

// Returns the cost of all of a chain's steps.
internal fn Board.cost_along(self, chain: [Cell]) -> Cost {
  proved require @is_chain(chain)
  proved require @spec_cost_along(chain) <= Int.max_value()
  claim result == @spec_cost_along(chain)

  var total = 0
  for at in 1..chain.size {
    // An importer's proof needs this step, to see that the sum can't overflow.
    invariant total == @spec_cost_along(chain[..at])

    proof cost_along_splits(self, chain, at)
    total += @step_cost(chain[at - 1], chain[at]) else never
  }

  total
}

// Returns an amount that no way from a to b can cost less than. Its last step has to pay for b.
// Without that, a search for a dear cell would first try all of the cheaper ground around it.
internal fn Board.least_cost_between(self, a: Cell, b: Cell) -> i128 {
  proved require @has(a) and @has(b)
  claim result == @spec_least_cost_between(a, b)

  steps = grid.distance(@layout, a, b)
  if steps == 0 { return 0 }

  // No way leads to an impassable cell, so any amount is right for one.
  i128(@least_cost) * (steps - 1) + (@cost(b) else 0)
}
