// The *straight way* between two cells is the one that a jump takes if every cell costs 1 and
// nothing is in the way. That's where a quick pointer went, so `cheapest_way` returns it wherever
// it's allowed and as cheap as any.
part of search

// Returns the straight way to the goal, or none if it's barred or costs more than a limit.
fn Search.straight_way_within(self, goal: Cell, limit: Cost) -> List<Cell>? {
  proved require @board.has(goal) and @board.cost(@start) is not none and @taken.has(@start)
  claim if result is some(way) {
    @spec_can_take(way, limit)
      and way[0] == @start
      and way[way.size - 1] == goal
      and way.size == grid.steps_between(@board.layout, @start, goal) + 1
      and has_no_repeats(way)
  }

  claim every other: Way {
    if is_straight(@board, other.cells)
        and other.cells[0] == @start
        and other.cells.last() == goal {
      if result is some(way) { way == other.cells } else { not @spec_can_take(other.cells, limit) }
    }
  }

  way = straight_way(@board, @start, goal)
  prove every other: Way {
    if is_straight(@board, other.cells)
        and other.cells[0] == @start
        and other.cells.last() == goal {
      other.cells == way
    }
  } by {
    the_straight_way_is_unique(@board, other.cells, way)
  }

  if @can_take(way, limit) { way } else { none }
}

fn straight_way(board: Board, start: Cell, goal: Cell) -> List<Cell> {
  proved require board.has(start) and board.has(goal)
  claim is_straight(board, result) and result[0] == start and result[result.size - 1] == goal
  claim result.size == grid.steps_between(board.layout, start, goal) + 1
  claim every at, cell in result {
    grid.steps_between(board.layout, cell, goal) == result.size - 1 - at
  }

  spec steps = grid.steps_between(board.layout, start, goal)
  var way: List<Cell> = [start], cell = start
  while cell != goal {
    decreases grid.steps_between(board.layout, cell, goal)
    invariant board.has(cell) and way.size > 0 and way[0] == start and way[way.size - 1] == cell
    invariant every at, earlier in way {
      grid.steps_between(board.layout, earlier, goal) == steps - at
    }

    invariant every at in 1..way.size { is_straight_step(board, start, goal, way[at - 1], way[at]) }

    cell = straight_step(board, start, goal, cell)
    way.push(cell)
  }

  way
}

fn straight_step(board: Board, start: Cell, goal: Cell, from: Cell) -> Cell {
  proved require board.has(start) and board.has(goal) and board.has(from) and from != goal
  claim is_straight_step(board, start, goal, from, result)
  claim grid.steps_between(board.layout, result, goal)
    == grid.steps_between(board.layout, from, goal) - 1

  proof a_neighbor_is_nearer(board, from, goal)
  next = board.neighbors(from).min_by(cell => step_rank(board, start, goal, cell)) else never
  proof grid.a_step_gains_at_most_one(board.layout, from, next, goal)
  next
}

// This alone decides which way is the straight one. Each step goes to the neighbor for which it's
// least: the nearest to the goal, and then to the line between the ends. The cell settles any last
// tie. Only where that way is barred or dearer does `comes_first` decide what a route gets.
fn step_rank(board: Board, start: Cell, goal: Cell, cell: Cell) -> (Int, i128, Int, Int) {
  proved require board.has(start) and board.has(goal) and board.has(cell)

  (
    grid.distance(board.layout, cell, goal),
    grid.drift(board.layout, start, goal, cell),
    cell.y,
    cell.x,
  )
}

// Whether each step between these adjacent cells is allowed, and they cost no more than a limit.
fn Search.can_take(self, way: [Cell], limit: Cost) -> Bool {
  proved require way.size > 0 and way[0] == @start and @taken.has(@start)
  proved require @board.cost(@start) is not none
  proved require every at in 1..way.size { grid.are_adjacent(@board.layout, way[at - 1], way[at]) }
  claim result == @spec_can_take(way, limit)

  var left = limit
  for at in 1..way.size {
    invariant @board.is_chain(way[..at])
      and left == limit - @board.spec_cost_along(way[..at])
      and left >= 0
    invariant every done in 1..at { not @taken.has(way[done]) }

    proof cost_along_splits(@board, way, at)
    if @cannot_leave(way[at - 1]) or @taken.has(way[at]) { return false }
    price = @board.step_cost(way[at - 1], way[at]) else return false
    if price > left { return false }
    left -= price
  }

  true
}
