// The terms that claims about the straight way are written in.
part of search

// Whether this is the straight way between its ends. It ignores all costs and obstacles.
pub spec fn is_straight(board: Board, way: [Cell]) -> Bool {
  way.size > 0 and every at in 1..way.size {
    is_straight_step(board, way[0], way[way.size - 1], way[at - 1], way[at])
  }
}

spec fn is_straight_step(board: Board, start: Cell, goal: Cell, from: Cell, to: Cell) -> Bool {
  board.has(start)
    and board.has(goal)
    and from != goal
    and board.are_neighbors(from, to)
    and every other: Cell {
      if board.are_neighbors(from, other) {
        step_rank(board, start, goal, to) <= step_rank(board, start, goal, other)
      }
    }
}

// Whether this is the straight way to its end, unless that one is barred or dearer.
pub spec fn prefers_straight(board: Board, leg: [Cell], way: [Cell]) -> Bool {
  every other: Way {
    if is_way(board, leg, board.spec_cost_along(way), other.cells)
        and other.cells.last() == way.last() {
      not is_straight(board, other.cells) or other.cells == way
    }
  }
}

// Whether a way is a chain that doesn't enter the leg, and costs no more than a limit.
spec fn Search.spec_can_take(self, way: [Cell], limit: Int) -> Bool {
  @board.is_chain(way)
    and @board.spec_cost_along(way) <= limit
    and every at in 1..way.size { not @taken.has(way[at]) }
}
