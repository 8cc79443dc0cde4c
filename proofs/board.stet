part of board

pub proof fn a_step_costs_what_it_gains(board: Board, from: Cell, to: Cell, goal: Cell) {
  require grid.are_adjacent(board.layout, from, to), board.cost(to) is not none
  claim board.spec_least_cost_between(from, goal)
    <= board.spec_cost(to) + board.spec_least_cost_between(to, goal)

  grid.a_step_gains_at_most_one(board.layout, from, to, goal)
}

pub proof fn cost_along_splits(board: Board, cells: [Cell], at: Int) {
  require 0 <= at < cells.size
  claim board.spec_cost_along(cells)
    == board.spec_cost_along(cells[..at + 1]) + board.spec_cost_along(cells[at..])

  if at < cells.size - 1 { cost_along_splits(board, cells[..cells.size - 1], at) }
}

pub proof fn no_chain_is_shorter_than_the_distance(board: Board, cells: [Cell], at: Int) {
  require board.is_chain(cells), 0 <= at < cells.size
  decreases cells.size - at
  claim grid.steps_between(board.layout, cells[at], cells[cells.size - 1]) <= cells.size - 1 - at

  if at < cells.size - 1 {
    no_chain_is_shorter_than_the_distance(board, cells, at + 1)
    grid.a_step_gains_at_most_one(board.layout, cells[at], cells[at + 1], cells[cells.size - 1])
  }
}
