part of board

pub proof fn a_step_costs_what_it_gains(board: Board, from: Cell, to: Cell, goal: Cell) {
  require grid.are_adjacent(board.layout, from, to), board.cost(to) is not none
  claim board.spec_least_cost_between(from, goal)
    <= board.spec_cost(to) + board.spec_least_cost_between(to, goal)

  grid.a_step_gains_at_most_one(board.layout, from, to, goal)
}

pub proof fn cost_along_splits(board: Board, cells: [Cell], at: Int) {
  require 0 <= at < cells.size
  claim board.spec_cost_along(cells)
    == board.spec_cost_along(cells[..at + 1]) + board.spec_cost_along(cells[at..])

  if at < cells.size - 1 { cost_along_splits(board, cells[..cells.size - 1], at) }
}

// The board's edges never make a straight way go round.
proof fn a_neighbor_is_nearer(board: Board, cell: Cell, goal: Cell) {
  require board.has(cell), board.has(goal), cell != goal
  claim any next: Cell {
    board.are_neighbors(cell, next)
      and grid.steps_between(board.layout, next, goal)
        < grid.steps_between(board.layout, cell, goal)
  }

  spec x = cell.x + (goal.x - cell.x).clamp(-1, 1)
  spec y = cell.y + (goal.y - cell.y).clamp(-1, 1)
  prove any next in [Cell { x, y: cell.y }, Cell { x: cell.x, y }, Cell { x, y }] {
    board.are_neighbors(cell, next)
      and grid.steps_between(board.layout, next, goal)
        < grid.steps_between(board.layout, cell, goal)
  } by {
    cases board.layout
  }
}

pub proof fn the_straight_way_is_unique(board: Board, a: [Cell], b: [Cell]) {
  require board.is_straight(a), board.is_straight(b), a[0] == b[0], a.last() == b.last()
  claim a == b

  straight_ways_agree(board, a, b, min(a.size, b.size))
}

proof fn straight_ways_agree(board: Board, a: [Cell], b: [Cell], size: Int) {
  require board.is_straight(a), board.is_straight(b), a[0] == b[0], a.last() == b.last()
  require 0 < size <= min(a.size, b.size)
  claim every at in 0..size { a[at] == b[at] }

  if size > 1 { straight_ways_agree(board, a, b, size - 1) }
}

pub proof fn no_chain_is_shorter_than_the_distance(board: Board, cells: [Cell], at: Int) {
  require board.is_chain(cells), 0 <= at < cells.size
  decreases cells.size - at
  claim grid.steps_between(board.layout, cells[at], cells[cells.size - 1]) <= cells.size - 1 - at

  if at < cells.size - 1 {
    no_chain_is_shorter_than_the_distance(board, cells, at + 1)
    grid.a_step_gains_at_most_one(board.layout, cells[at], cells[at + 1], cells[cells.size - 1])
  }
}
