// Zones of control, as an importer uses them.
import drawroute { Board, Direction, Route }
import ../helpers { at, board_of, listed }

fn guarded(rows: [Str]) -> Board { board_of(rows).with_halting([at(1, 0)]) }

test "a route halts in a zone of control, and is rerouted to get beyond it" {
  var route = Route.new(guarded(["1111", "1111"]), at(0, 0), 5)
  expect route.reachable().get(at(1, 0)) == 1
  expect route.press(:east) == :extended and listed(route.cells) == "0,0 1,0"
  expect route.is_halted() and route.reachable().is_empty()
  expect not route.pin() and route.pins == []

  range = route.range()
  expect range.get(at(1, 0)) == 1 and range.get(at(2, 0)) == 4 and range.get(at(3, 0)) == 5
  expect route.press(:east) == :rerouted and listed(route.cells) == "0,0 0,1 1,1 2,1 2,0"
  expect route.cost() == 4 and not route.is_halted()
}

test "a route may leave a halting cell that it starts on, but halts if it comes back" {
  var route = Route.new(guarded(["111"]), at(1, 0), 9)
  expect not route.is_halted() and route.reachable().size == 2
  route.press(:east)
  route.pin()
  route.press(:west)
  expect listed(route.cells) == "1,0 2,0 1,0" and route.cost() == 2 and route.is_halted()
  expect route.press(:west) == :out_of_reach
  expect route.unpin() and listed(route.cells) == "1,0 0,0"
  expect route.cost() == 1 and not route.is_halted()
}

test "a route that's cut back to a halting start may leave it again" {
  var route = Route.new(guarded(["111"]), at(1, 0), 9)
  route.press(:east)
  expect route.press(:west) == :shortened and not route.is_halted()
  expect route.press(:west) == :extended
}

test "a halted route doesn't go on even over free cells, but can be cut" {
  var route = Route.new(guarded(["000"]), at(0, 0), 9)
  route.press(:east)
  expect route.point_at(at(1, 0)) == :unchanged and route.reachable().is_empty()
  expect route.press(:east) == :out_of_reach and route.is_halted()
  expect route.point_at(at(0, 0)) == :shortened and not route.is_halted()
}

test "hexagons have tolls and zones of control too" {
  board = board_of(["1111", "1111"], :hex_odd_rows)
    .with_crossings((from, to) => if (from, to) == (at(1, 1), at(2, 1)) { 2 } else { 0 })
    .with_halting([at(1, 0)])

  var route = Route.new(board, at(0, 0), 5)
  for key in [Direction.south_east, :east, :east] { route.press(key) }
  expect listed(route.cells) == "0,0 0,1 1,1 2,1" and route.cost() == 5
  expect route.point_at(at(3, 0)) == :rerouted
  expect listed(route.cells) == "0,0 0,1 1,1 2,0 3,0" and route.cost() == 4
}
