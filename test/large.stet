// Runs the slowest kinds of event on boards of a million cells, and prints how long each takes.
// Every scene fails on a wrong answer. A scene named `time_…` only prints its times, and one named
// `…is_quick…` also fails if its event is too slow beside another that it times.
import drawroute { Board, Cell, Cost, Outcome, Route }
import random

const side = 1000
const last = side - 1
const plenty = 1_000_000_000

fn at(x: Int, y: Int) -> Cell { Cell { x, y } }

fn timed(what: Str, is_right: fn() -> Bool) -> ignorable Duration {
  began = Clock.monotonic()
  if not is_right() { panic("wrong answer: {what}") }
  taken = Clock.monotonic() - began
  Console.print("{what}: {taken}")
  taken
}

fn timed_move(what: Str, edit route: Route, cell: Cell, outcome: Outcome) -> ignorable Duration {
  timed(what, () => route.point_at(cell) == outcome)
}

// Points at a cell, which has to drop this many of the route's cells. That may take three times as
// long as listing the range. A busy machine can slow either, so it gets three tries.
fn check_short_reroute(what: Str, edit route: Route, cell: Cell, dropped: Size) {
  (drawn, kept) = (copy route, route.cells.size - dropped)
  for _ in 0..3 {
    route = copy drawn
    listing = timed("list the range {what}", () => route.range().has(cell))
    rerouting = timed("drop {dropped} {what}", () => {
      route.point_at(cell) == :rerouted
        and route.cells[..kept] == drawn.cells[..kept]
        and route.cells[kept] != drawn.cells[kept]
    })

    if rerouting <= listing * 3 { return }
  }

  panic("too slow: drop {dropped} {what}")
}

// The only gap in a wall that runs from west to east.
const gap = at(300, 499)

// Returns a route that runs along the south of that wall, from the west edge to a column.
fn along_a_wall(end_x: Int, cost_of: fn(Cell) -> Cost) -> Route {
  board = Board.new(:square, side, side, cell => {
    if cell.y == gap.y and cell != gap { none } else { cost_of(cell) }
  })

  var route = Route.new(board, at(0, gap.y + 1), plenty)
  route.point_at(at(end_x, gap.y + 1))
  route
}

// One corridor winds through the whole board. A door is one more cell that's passable.
fn corridor(door: Cell? = none) -> Board {
  Board.new(:square, side, side, cell => {
    is_corridor = cell.y % 2 == 0 or cell.x == if cell.y % 4 == 1 { last } else { 0 }
    if is_corridor or cell == door { 1 } else { none }
  })
}

// Adds a zone of control along the middle row, which leaves ten cells open at the east end.
fn with_guards(board: Board) -> Board {
  board.with_halting(List.filled_by(side - 10, x => at(x, 500)))
}

// For comparison, a board of a large game's size.
fn time_redraws_on_a_small_board() {
  var rng = random.new(1)
  board = Board.new(:hex_odd_rows, 64, 64, _ => 1 + rng.below(3))
  var route = Route.new(board, at(32, 32), 30)
  timed("1,000 jumps and redraws on 64 by 64", () => {
    for _ in 0..1000 {
      route.point_at(at(16 + rng.below(32), 16 + rng.below(32)))
      if route.pieces().size + route.reachable().size > 64 * 64 { return false }
    }

    true
  })
}

fn time_moves_on_open_ground() {
  var route = Route.new(Board.new(:square, side, side, _ => 1), at(0, 0), 2 * last + 2)
  timed("trace 1,000 steps", () => {
    for _ in 0..last { route.press(:east) }
    route.press(:south) == :extended
  })

  timed_move("jump across open ground", edit route, at(last, last), :extended)
  timed_move("reroute across open ground", edit route, at(0, last), :rerouted)
  timed("list a range of a million cells", () => route.range().size == side * side)
}

fn time_reroutes_on_rough_ground() {
  var rng = random.new(1)
  board = Board.new(:hex_odd_rows, side, side, _ => 1 + rng.below(9))
  var route = Route.new(board, at(0, 0), 5000)
  timed_move("jump across rough hexagons", edit route, at(last, last), :extended)
  timed_move("reroute across rough hexagons", edit route, at(0, last), :rerouted)
  timed("lower the budget, which reroutes again", () => {
    route.set_budget(route.cost() - 500) and route.end() == at(0, last)
  })
}

// The floor is free, apart from one row.
fn time_steps_beside_free_ground() {
  board = Board.new(:square, side, side, cell => if cell.y == 500 { 1 } else { 0 })
  var route = Route.new(board, at(0, 500), plenty)
  timed("trace 1,000 steps beside free ground", () => {
    for _ in 0..last { route.press(:east) }
    route.cost() == last
  })
}

// The route is a wall across the board, so each search from beyond the gap floods half of it.
fn time_backing_up_to_a_gap() {
  var route = along_a_wall(last, _ => 1)
  timed_move("back up to the only gap in a wall", edit route, at(last, 0), :rerouted)
}

fn time_events_on_a_long_route() {
  var route = Route.new(corridor(), at(0, 0), plenty)
  timed_move("bridge half a million cells", edit route, at(0, last), :extended)
  timed("list their pieces", () => route.pieces().size == 500_500)
  timed("cut them all with a budget of 0", () => route.set_budget(0) and route.cells.size == 1)
  timed("catch up with the largest budget", () => {
    route.set_budget(Int.max_value()) and route.cells.size == 500_500
  })

  route.pin()
  timed_move("return over them", edit route, at(1, 0), :extended)
  timed("remove the pin", () => route.unpin() and route.cells.size == 2)
}

// Every crossing is closed or has a toll, which is the most that a board can hold.
fn time_moves_among_tolls() {
  var rng = random.new(1), board = Board.new(:hex_odd_rows, side, side, _ => 1)
  timed("set six million crossings", () => {
    board = board.with_crossings((_, _) => if rng.below(10) == 0 { none } else { 1 + rng.below(8) })
    board.toll(at(0, 0), at(1, 0)) != 0
  })

  var route = Route.new(with_guards(board), at(0, 0), plenty)
  timed_move("jump among tolls into a zone of control", edit route, at(0, 500), :extended)
  timed_move("reroute round it", edit route, at(0, 501), :rerouted)
  timed("list the cells reachable among tolls", () => route.reachable().size > 0)
}

// The budget only just reaches the far corner, so all three searches cover the board. This may take
// about four times as long as listing the range, as README.md says.
fn time_a_short_reroute_on_a_tight_budget() {
  var rng = random.new(1)
  var route =
    Route.new(Board.new(:hex_odd_rows, side, side, _ => 1 + rng.below(9)), at(40, 0), plenty)
  for _ in 0..28 { route.press(:west) }
  var preview = copy route
  preview.point_at(at(last, last))
  for _ in 0..2 { route.press(:west) }
  route.insist_on_budget(preview.cost())
  timed("list the range of a tight budget", () => route.range().has(at(last, last)))
  timed_move("drop 2 with a tight budget", edit route, at(last, last), :rerouted)
}

// The pointer goes one cell south, out of a long zone of control.
fn a_short_reroute_is_quick_from_a_halt() {
  board = Board.new(:square, side, side, _ => 1).with_crossings((_, _) => 1)
  var route = Route.new(with_guards(board), at(0, 0), 1_000_000)
  route.point_at(at(0, 500))
  check_short_reroute("beside a zone of control", edit route, at(0, 501), 1)
  is_right = route.cells[499] == at(0, 499) and route.cells.has(at(990, 500))
  if not (is_right and route.cells.size == 2482 and route.cost() == 4962) {
    panic("wrong answer: the way round a zone of control")
  }
}

// The route has passed a door near the corridor's end. The range is small once there's a pin, and
// so is each search, but the route is still half a million cells.
fn a_short_reroute_is_quick_on_a_long_route() {
  door = at(5, last)
  var route = Route.new(corridor(door).with_crossings((_, _) => 1), at(0, 0), plenty)
  route.point_at(at(20, last - 1))
  for is_pinned in [false, true] {
    if is_pinned { route.pin() }
    for dropped in 1..=2 {
      var passed = copy route
      passed.point_at(at(door.x - dropped, last - 1))
      passed.insist_on_budget(passed.cost() + 4)
      check_short_reroute("of half a million cells", edit passed, door, dropped)
    }
  }
}

// The route walls itself off from the gap, and the far corner is dear. So a search tries all of the
// even ground on its side before it gives up or goes in.
fn a_short_reroute_is_quick_behind_a_wall() {
  for dropped in 1..=2 {
    var route =
      along_a_wall(gap.x + dropped, cell => if cell.x - cell.y == last - 1 { 9 } else { 1 })
    check_short_reroute("on even ground", edit route, at(last, 0), dropped)
  }
}

// The pointer rests on a cell that's walled in, so following it with the old budget is slow.
fn insisting_is_quick_with_many_pins() {
  walls = [at(last - 1, last), at(last, last - 1)]
  board = Board.new(:square, side, side, cell => if walls.has(cell) { none } else { 1 })
  var route = Route.new(board, at(0, 0), 5000)
  for _ in 0..40 {
    route.press(:east)
    route.pin()
  }

  route.press(:south)
  pointing = timed_move("point at a walled-in cell", edit route, at(last, last), :out_of_reach)
  insisting = timed("insist on a budget that removes 40 pins", () => {
    route.insist_on_budget(0)
    route.cells == [at(0, 0)] and route.pins.is_empty()
  })

  if insisting >= pointing { panic("insisting took longer than pointing") }
}

fn main() {
  time_redraws_on_a_small_board()
  time_moves_on_open_ground()
  time_reroutes_on_rough_ground()
  time_steps_beside_free_ground()
  time_backing_up_to_a_gap()
  time_events_on_a_long_route()
  time_moves_among_tolls()
  time_a_short_reroute_on_a_tight_budget()

  a_short_reroute_is_quick_from_a_halt()
  a_short_reroute_is_quick_on_a_long_route()
  a_short_reroute_is_quick_behind_a_wall()
  insisting_is_quick_with_many_pins()
}
