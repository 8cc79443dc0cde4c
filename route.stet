// A route that follows a pointer: the events that change it, and what a game reads to draw it.
part reroute, terms/route, proofs/route

import ./arrow { Piece }
import ./board { Board, Cost, cost_along_splits }
import ./grid { Cell, Direction }
import ./search

pub type Route {
  pub readonly board: Board,
  pub readonly budget: Cost,
  // The starting cell, and then each cell that's entered.
  pub readonly cells: List<Cell>,
  // The positions in `cells` of the waypoints, in order. A *leg* runs from the start or a pin to
  // the next pin or the end. Only the last leg follows the pointer.
  pub readonly pins: List<Size>,
  // The last cell of the board that was pointed at, whether or not the route could follow.
  pub readonly pointer: Cell,
} where cells.size > 0
  claim @board.is_chain(@cells)
  claim @board.spec_cost_along(@cells) <= @budget
  claim every i, pin in @pins {
    0 < pin < @cells.size and every j in 0..i { @pins[j] < pin }
  }
  claim every pin in @pins { not @board.is_halting(@cells[pin]) }
  claim repeats_only_across_pins(@cells, @pins)
  claim @board.has(@pointer)
  claim every method { @cells[0] == old @cells[0] and identical(@board, old @board) }
  claim every method except [set_budget, insist_on_budget] { @budget == old @budget }

// What a move of the pointer did to the route. After the first four, it ends at the pointer. After
// the others, it's as it was.
pub type Outcome =
  | unchanged
  | extended
  | shortened
  | rerouted
  | out_of_reach
  | impassable
  | off_board

// The starting cell is impassable or off the board.
pub data BadStart { cell: Cell }

BadStart is Shown {
  fn text(self) -> Text {
    "a route can't start at {@cell}, which is impassable or off the board"
  }
}

pub fn Route.new(take board: Board, start: Cell, budget: Cost) -> Route fails BadStart {
  claim fails == (board.cost(start) is none)
  claim if succeeds {
    result.cells == [start]
      and result.pins.is_empty()
      and result.pointer == start
      and result.budget == budget
      and identical(result.board, old board)
  }

  if board.cost(start) is none { fail BadStart { cell: start } }
  Route { board, budget, cells: [start], pins: [], pointer: start }
}

pub fn Route.end(self) -> Cell {
  claim @cells.last() == result

  @cells[@cells.size - 1]
}

// The starting cell is free, and each step costs the cell that it enters plus its toll.
pub fn Route.cost(self) -> Cost {
  claim result == @board.spec_cost_along(@cells) and result <= @budget

  @board.cost_along(@cells)
}

pub fn Route.budget_left(self) -> Cost {
  claim @board.spec_cost_along(@cells) + result == @budget

  @budget - @cost()
}

// Whether the route has entered a halting cell, and so can't go on from its end.
pub fn Route.is_halted(self) -> Bool {
  claim result == @halts_at(@cells.size - 1)

  @cells.size > 1 and @board.is_halting(@end())
}

// Returns the arrow's pieces, one for each of the route's cells.
pub fn Route.pieces(self) -> List<Piece> {
  claim result.size == @cells.size
  claim every at, piece in result { arrow.is_piece_at(@board.layout, @cells, @pins, at, piece) }
  claim every at, piece in result { arrow.is_shape_at(@board.layout, @cells, at, piece.shape()) }
  claim every piece in result { piece.is_pinned or piece.shape() is not :u_turn }

  arrow.pieces(@board.layout, @cells, @pins)
}

// Returns the position in `cells` where the last leg begins.
fn Route.anchor(self) -> Size {
  claim (result == 0 or @pins.has(result)) and every pin in @pins { pin <= result }

  @pins.last() else 0
}

// Returns what the route costs up to its last pin.
fn Route.pinned_cost(self) -> Cost {
  claim result == @board.spec_cost_along(@cells[..@anchor() + 1])

  @board.cost_along(@cells[..@anchor() + 1])
}

// Returns the most that a way may cost if it follows the route's cells up to `at`, which cost
// `spent`. The caller adds those up, since only it knows the quickest way to.
fn Route.allowance_after(self, at: Size, spent: Cost) -> Cost {
  proved require at < @cells.size and spent == @board.spec_cost_along(@cells[..at + 1])
  claim result == @budget - spent

  @budget - spent
}

// Moves the pointer to a cell, however far away, and makes the route end there if it can.
pub fn Route.point_at(edit self, cell: Cell) -> ignorable Outcome {
  claim @has_followed(old self, cell) and @is_reported_as(old self, cell, result)

  if not @board.has(cell) { return :off_board }
  @pointer = cell
  if @board.cost(cell) is none { return :impassable }

  last = @cells.size - 1
  if @cells[@anchor()..].find(cell) is some(offset) {
    at = @anchor() + offset
    @continue_from(at, [cell])
    return if at == last { :unchanged } else { :shortened }
  }

  // A traced step is kept, even where going round is cheaper.
  whole_cost = @cost()
  if @board.neighbors(@end()).has(cell) and @cost_after_step(whole_cost, cell) is not none {
    @continue_from(last, [@end(), cell])
    return :extended
  }

  Branch { at, way } = @last_branch_to(whole_cost, cell) else return :out_of_reach
  proof branch_leaves_at_once(self, at, way)
  @continue_from(at, way)
  if at == last { :extended } else { :rerouted }
}

// Returns what the route would cost after one more step, into a neighbor of its end that isn't on
// its last leg. Returns none if that step isn't allowed or can't be afforded.
fn Route.cost_after_step(self, spent: Cost, cell: Cell) -> Cost? {
  proved require spent == @board.spec_cost_along(@cells)
  proved require @board.are_neighbors(@end(), cell) and not @cells[@anchor()..].has(cell)
  claim (result is not none) == @can_step_to(cell)
  claim if result is some(cost) { cost == @board.spec_cost_along(@cells + [cell]) }

  if @is_halted() { return none }
  step = try @board.step_cost(@end(), cell)
  if step <= @budget - spent { spent + step } else { none }
}

// Replaces the route's cells from `at` on with a way that begins there.
fn Route.continue_from(edit self, at: Size, way: [Cell]) {
  proved require @can_follow(at, way) and search.has_no_repeats(way)
  claim @cells == old @cells[..at] + way

  proof splice(@board, @cells, at, way)
  @cells.truncate(at)
  @cells.extend(way)
}

// Moves the pointer by one cell, as an arrow key does. The pointer stops at the board's edge, but
// may cross cells that the route can't, and the route catches up on the other side.
pub fn Route.press(edit self, key: Direction) -> ignorable Outcome {
  claim any cell: Cell {
    grid.leads_to(@board.layout, old @pointer, key, cell)
      and @has_followed(old self, cell)
      and @is_reported_as(old self, cell, result)
  }

  @point_at(grid.next_cell(@board.layout, @pointer, key))
}

// Makes the route's end a waypoint, so that the pointer can't change the route up to there. Returns
// false, and does nothing, if the route ends at its start or at a pin, or is halted.
pub fn Route.pin(edit self) -> ignorable Bool {
  claim @cells == old @cells
  claim result == (@cells.size - 1 > (old self).anchor() and not (old self).is_halted())
  claim @pins == if result { old @pins + [@cells.size - 1] } else { old @pins }
  claim @pointer == old @pointer

  last = @cells.size - 1
  if last == @anchor() or @is_halted() { return false }
  @pins.push(last)
  true
}

// Removes the last pin, or returns false if there's none. The route is kept, apart from any loop
// that only the pin allowed, and then follows the pointer with its new freedom.
pub fn Route.unpin(edit self) -> ignorable Bool {
  claim result == (old @pins.size > 0) and @pins == (old @pins)[..max(old @pins.size - 1, 0)]
  claim (old @cells)[..@anchor() + 1].is_prefix_of(@cells)
  claim @end() == (old self).end() or @end() == old @pointer
  claim @pointer == old @pointer and (result or @cells == old @cells)
  claim if result {
    any joined: Route {
      joined.is_joined(old self) and @has_followed(joined, @pointer)
    }
  }

  // A route that's at the pointer, and doesn't cross itself, loses none of its detours.
  claim if (old self).end() == @pointer and search.has_no_repeats(old @cells) {
    @cells == old @cells
  }

  if @pins.is_empty() { return false }
  @join_last_legs()
  @point_at(@pointer)
  true
}

// Removes the last pin, and the earliest loop through it, as if the last leg had been traced
// without the pin and had cut the leg before it.
fn Route.join_last_legs(edit self) {
  require @pins.size > 0
  claim @is_joined(old self) and @end() == (old self).end()
  claim (old @cells)[..@anchor() + 1].is_prefix_of(@cells)

  pin = @anchor()
  earlier_pin = @pins.get(@pins.size - 2) else 0
  last_leg = Set.of(@cells[pin..])

  // The legs always meet, since both have the pin.
  leaves = earlier_pin + (@cells[earlier_pin..].find_where(cell => last_leg.has(cell)) else never)
  rejoins = pin + (@cells[pin..].find(@cells[leaves]) else never)

  proof loop_can_go(@board, @cells, leaves, rejoins)
  proof joined_leg_has_no_repeats(@cells, @pins, leaves, rejoins)
  _ = @pins.pop()
  @cells.remove_range(leaves, rejoins)
}

// Gives the route a new budget. It's cut back to its longest beginning that's affordable, and then
// follows the pointer. Returns false, and does nothing, if the budget can't pay for the route up to
// its last pin. To remove pins instead, call `insist_on_budget`.
pub fn Route.set_budget(edit self, budget: Cost) -> Bool {
  claim result == (@board.spec_cost_along((old @cells)[..(old self).anchor() + 1]) <= budget)
  claim @budget == if result { budget } else { old @budget }
  claim @pointer == old @pointer and @pins == old @pins
  claim (old @cells)[..@anchor() + 1].is_prefix_of(@cells)
  claim if @budget == old @budget {
    identical(self, old self)
  } else {
    any cut: Route {
      cut.is_cut_to(old self, budget) and @has_followed(cut, @pointer)
    }
  }

  if budget < @budget and @pinned_cost() > budget { return false }
  @insist_on_budget(budget)
  true
}

// Does what `set_budget` does, but is never refused. The cut removes any pins that the budget can't
// pay to reach.
pub fn Route.insist_on_budget(edit self, budget: Cost) {
  claim @budget == budget and @pointer == old @pointer
  claim (old @cells)[..@anchor() + 1].is_prefix_of(@cells)
  claim if @budget == old @budget {
    identical(self, old self)
  } else {
    any cut: Route {
      cut.is_cut_to(old self, budget) and @has_followed(cut, @pointer)
    }
  }

  if budget == @budget { return }
  last = @last_affordable(budget)

  // Calling `unpin` would follow the pointer before the cut, and so replace what was drawn.
  @pins.retain(pin => pin <= last)
  @cells.truncate(last + 1)
  @budget = budget
  @point_at(@pointer)
}

// Returns the position in `cells` where the longest beginning that a budget can pay for ends.
fn Route.last_affordable(self, budget: Cost) -> Size {
  claim result < @cells.size
  claim every at in 0..@cells.size {
    (@board.spec_cost_along(@cells[..at + 1]) <= budget) == (at <= result)
  }

  var last = @cells.size - 1, cost = @cost()
  while cost > budget {
    invariant 0 <= last < @cells.size and cost == @board.spec_cost_along(@cells[..last + 1])
    invariant every at in last + 1..@cells.size {
      @board.spec_cost_along(@cells[..at + 1]) > budget
    }

    cost -= @board.step_cost(@cells[last - 1], @cells[last]) else never
    last -= 1
  }

  last
}

// Starts again, with no pins and the pointer on the starting cell.
pub fn Route.reset(edit self) {
  claim @cells == [old @cells[0]] and @pins.is_empty() and @pointer == old @cells[0]

  @pins.clear()
  @cells.truncate(1)
  @pointer = @cells[0]
}

// Returns the cells that the route can still go on to from its end, with the budget that's left.
// Each has the cost that the whole route would have, if that cell were pointed at next.
pub fn Route.reachable(self) -> Map<Cell, Cost> {
  claim every cell: Cell {
    result.has(cell) == (cell != @end() and @can_reach(@cells.size - 1, cell))
  }

  claim every cell, cost in result { @is_next_cost(cell, cost) }

  claim not @is_halted() or result.is_empty()

  if @is_halted() { return Map() }
  spent = @cost()
  var costs = @costs_from(@cells.size - 1, spent)
  _ = costs.swap_remove(@end())

  // Pointing at a neighbor takes the step there if it can, which may not be the cheapest way.
  neighbors = @board.neighbors(@end())
  spec least = costs
  for at, cell in neighbors {
    invariant every other: Cell { costs.has(other) == least.has(other) }
    invariant every other, cost in costs {
      if neighbors[..at].has(other) and @can_step_to(other) {
        cost == @board.spec_cost_along(@cells + [other])
      } else {
        cost == least[other]
      }
    }

    if costs.has(cell) and @cost_after_step(spent, cell) is some(cost) { costs[cell] = cost }
  }

  costs
}

// Returns all the cells that the route can follow the pointer to, even if that takes a cut or a
// reroute. Each has the least that a route through the pins can cost. Moving the pointer doesn't
// change this, but a change of the pins or of the budget does.
pub fn Route.range(self) -> Map<Cell, Cost> {
  claim every cell: Cell { result.has(cell) == @can_reach(@anchor(), cell) }
  claim every cell, cost in result { @is_least_cost(@anchor(), cell, cost) }

  @costs_from(@anchor(), @pinned_cost())
}

// Returns the least that the route could cost to each cell, if it went on from its cells up to
// `at`, which cost `spent`.
fn Route.costs_from(self, at: Size, spent: Cost) -> Map<Cell, Cost> {
  require @anchor() <= at < @cells.size
  proved require spent == @board.spec_cost_along(@cells[..at + 1]) and not @halts_at(at)
  claim every cell: Cell { result.has(cell) == @can_reach(at, cell) }
  claim every cell, cost in result { @is_least_cost(at, cell, cost) }

  search.costs_within(@board, @cells[@anchor()..at + 1], @allowance_after(at, spent), spent)
}
