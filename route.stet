// A route that follows a pointer.
import ./arrow { Piece }
import ./board { Board, Cost }
import ./grid { Cell, Direction }
import ./search

pub type Route {
  pub readonly board: Board,
  pub readonly budget: Cost,
  // The starting cell, and then each cell that's entered.
  pub readonly cells: List<Cell>,
  // The positions in `cells` of the waypoints, in order. A *leg* runs from the start or a pin to
  // the next pin or the end. Only the last leg follows the pointer.
  pub readonly pins: List<Size>,
  // The last cell of the board that was pointed at, whether or not the route could follow.
  pub readonly pointer: Cell,
} where cells.size > 0

// What a move of the pointer did to the route. After the first four, it ends at the pointer. After
// the others, it's as it was.
pub type Outcome =
  | unchanged
  | extended
  | shortened
  | rerouted
  | out_of_reach
  | impassable
  | off_board

// The starting cell is impassable or off the board.
pub data BadStart { cell: Cell }

BadStart is Shown {
  fn text(self) -> Text {
    "a route can't start at {@cell}, which is impassable or off the board"
  }
}

pub fn Route.new(take board: Board, start: Cell, budget: Cost) -> Route fails BadStart {
  if board.cost(start) is none { fail BadStart { cell: start } }
  Route { board, budget, cells: [start], pins: [], pointer: start }
}

pub fn Route.end(self) -> Cell { @cells[@cells.size - 1] }

// The starting cell is free, and every other is paid for as it's entered.
pub fn Route.cost(self) -> Cost { @board.cost_along(@cells) }

pub fn Route.budget_left(self) -> Cost { @budget - @cost() }

// Returns the arrow's pieces, one for each of the route's cells.
pub fn Route.pieces(self) -> List<Piece> { arrow.pieces(@board.layout, @cells, @pins) }

// Returns the position in `cells` where the last leg begins.
fn Route.anchor(self) -> Size { @pins.last() else 0 }

// Moves the pointer to a cell, however far away, and makes the route end there if it can.
pub fn Route.point_at(edit self, cell: Cell) -> ignorable Outcome {
  if not @board.has(cell) { return :off_board }
  @pointer = cell
  if @board.cost(cell) is none { return :impassable }

  last = @cells.size - 1
  if @cells[@anchor()..].find(cell) is some(offset) {
    at = @anchor() + offset
    @cells.truncate(at + 1)
    return if at == last { :unchanged } else { :shortened }
  }

  Branch { at, way } = @last_branch_to(cell) else return :out_of_reach
  @cells.truncate(at + 1)
  @cells.extend(way[1..])
  if at == last { :extended } else { :rerouted }
}

// Moves the pointer by one cell, as an arrow key does. The pointer stops at the board's edge, but
// may cross cells that the route can't, and the route catches up on the other side.
pub fn Route.press(edit self, key: Direction) -> ignorable Outcome {
  @point_at(grid.next_cell(@board.layout, @pointer, key))
}

// Makes the route's end a waypoint, so that the pointer can't change the route up to there. Returns
// false, and does nothing, if the route ends at its start or at a pin.
pub fn Route.pin(edit self) -> ignorable Bool {
  last = @cells.size - 1
  if last == @anchor() { return false }
  @pins.push(last)
  true
}

// Removes the last pin, or returns false if there's none. The route is kept, apart from any loop
// that only the pin allowed, and then follows the pointer with its new freedom.
pub fn Route.unpin(edit self) -> ignorable Bool {
  if @pins.is_empty() { return false }
  @join_last_legs()
  @point_at(@pointer)
  true
}

// Removes the last pin, and the largest loop through it, as if the last leg had been traced without
// the pin and had cut the leg before it.
fn Route.join_last_legs(edit self) {
  pin = @pins.pop() else panic("there's a pin")
  later = Set.of(@cells[pin..])
  var leaves = @anchor(), rejoins = pin
  while not later.has(@cells[leaves]) { leaves += 1 }
  while @cells[rejoins] != @cells[leaves] { rejoins += 1 }
  @cells.remove_range(leaves, rejoins)
}

// Starts again, with no pins and the pointer on the starting cell.
pub fn Route.reset(edit self) {
  @pins.clear()
  @cells.truncate(1)
  @pointer = @cells[0]
}

// Returns the cells that the route can still go on to from its end, with the budget that's left.
// Each has the cost that the whole route would have, if that cell were pointed at next.
pub fn Route.reachable(self) -> Map<Cell, Cost> {
  var costs = @costs_from(@cells.size - 1)
  _ = costs.swap_remove(@end())
  costs
}

// Returns all the cells that the route can follow the pointer to, even if that takes a cut or a
// reroute. Each has the least that a route through the pins can cost. Only the pins change this.
pub fn Route.range(self) -> Map<Cell, Cost> { @costs_from(@anchor()) }

fn Route.costs_from(self, at: Size) -> Map<Cell, Cost> {
  spent = @board.cost_along(@cells[..at + 1])
  search.costs_within(@board, @cells[@anchor()..at + 1], @budget - spent, spent)
}

// A way that leaves the route at one of its cells.
data Branch { at: Size, way: List<Cell> }

// Finds the longest beginning of the route that can still reach a goal that isn't on its last leg.
fn Route.last_branch_to(self, goal: Cell) -> Branch? {
  last = @cells.size - 1
  if @way_from(last, goal) is some(way) { return Branch { at: last, way } }
  if last == @anchor() { return none }

  // If one beginning can reach the goal then so can each shorter one, by following the route. So a
  // binary search finds the longest.
  var best = Branch { at: @anchor(), way: try @way_from(@anchor(), goal) }, too_far = last
  while too_far - best.at > 1 {
    middle = best.at + (too_far - best.at) / 2
    match @way_from(middle, goal) {
      some(way) => best = Branch { at: middle, way }
      none => too_far = middle
    }
  }

  best
}

// Returns the cheapest way to the goal that could follow the route's cells up to `at`.
fn Route.way_from(self, at: Size, goal: Cell) -> List<Cell>? {
  allowance = @budget - @board.cost_along(@cells[..at + 1])
  search.cheapest_way(@board, @cells[@anchor()..at + 1], allowance, goal)
}
