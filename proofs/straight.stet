part of search

// The board's edges never make a straight way go round.
proof fn a_neighbor_is_nearer(board: Board, cell: Cell, goal: Cell) {
  require board.has(cell), board.has(goal), cell != goal
  claim any next: Cell {
    board.are_neighbors(cell, next)
      and grid.steps_between(board.layout, next, goal)
        < grid.steps_between(board.layout, cell, goal)
  }

  spec x = cell.x + (goal.x - cell.x).clamp(-1, 1)
  spec y = cell.y + (goal.y - cell.y).clamp(-1, 1)
  prove any next in [Cell { x, y: cell.y }, Cell { x: cell.x, y }, Cell { x, y }] {
    board.are_neighbors(cell, next)
      and grid.steps_between(board.layout, next, goal)
        < grid.steps_between(board.layout, cell, goal)
  } by {
    cases board.layout
  }
}

proof fn the_straight_way_is_unique(board: Board, a: [Cell], b: [Cell]) {
  require is_straight(board, a), is_straight(board, b), a[0] == b[0], a.last() == b.last()
  claim a == b

  straight_ways_agree(board, a, b, min(a.size, b.size))
}

proof fn straight_ways_agree(board: Board, a: [Cell], b: [Cell], size: Int) {
  require is_straight(board, a), is_straight(board, b), a[0] == b[0], a.last() == b.last()
  require 0 < size <= min(a.size, b.size)
  claim every at in 0..size { a[at] == b[at] }

  if size > 1 { straight_ways_agree(board, a, b, size - 1) }
}
