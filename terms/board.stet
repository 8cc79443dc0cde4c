// The terms that claims about a board are written in.
part of board

pub spec fn Board.are_neighbors(self, a: Cell, b: Cell) -> Bool {
  @has(a) and @has(b) and grid.are_adjacent(@layout, a, b)
}

// Whether two boards have the same layout, size and cell costs.
pub spec fn Board.has_cells_of(self, other: Board) -> Bool {
  @layout == other.layout
    and @width == other.width
    and @height == other.height
    and every cell: Cell { @cost(cell) == other.cost(cell) }
}

// Whether a step to an adjacent cell enters a passable one, by a crossing that isn't closed.
pub spec fn Board.is_open(self, from: Cell, to: Cell) -> Bool {
  @cost(to) is not none and @neighbor_toll(from, to) is not none
}

// Whether there's at least one cell, all are passable, and each is an open step from the one
// before. Only the first and the last may be halting.
pub spec fn Board.is_chain(self, cells: [Cell]) -> Bool {
  cells.size > 0
    and (every cell in cells { @cost(cell) is not none })
    and (every i in 1..cells.size { grid.are_adjacent(@layout, cells[i - 1], cells[i]) })
    and (every i in 1..cells.size { @is_open(cells[i - 1], cells[i]) })
    and every i in 1..cells.size - 1 { not @is_halting(cells[i]) }
}

// A term named `spec_f` specifies the function `f`, in plain numbers that can't overflow. These
// count an impassable cell or a closed crossing as 0, so a claim needs `is_open` or `is_chain` too.

pub spec fn Board.spec_cost(self, cell: Cell) -> Int { @cost(cell) else 0 }

// A step costs the cell that it enters, plus its toll.
pub spec fn Board.spec_step_cost(self, from: Cell, to: Cell) -> Int {
  @spec_cost(to) + (@neighbor_toll(from, to) else 0)
}

// What all of the steps between these cells cost.
pub spec fn Board.spec_cost_along(self, cells: [Cell]) -> Int {
  claim result >= 0

  if cells.size <= 1 { return 0 }
  @spec_cost_along(cells[..cells.size - 1])
    + @spec_step_cost(cells[cells.size - 2], cells[cells.size - 1])
}

pub spec fn Board.spec_least_cost_between(self, a: Cell, b: Cell) -> Int {
  claim result >= 0 and (a != b or result == 0)

  steps = grid.steps_between(@layout, a, b)
  if steps == 0 { 0 } else { @least_cost * (steps - 1) + @spec_cost(b) }
}
