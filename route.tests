import ./grid { Layout }
import ./helpers { at, board_of, drawn, field, listed }

test "a route starts on a passable cell, which is free" {
  board = board_of(["9#"])
  route = Route.new(board, at(0, 0), 0)
  expect listed(route.cells) == "0,0" and route.cost() == 0

  start = each(at(1, 0), at(2, 0), at(0, -1))
  expect Route.new(board, start, 9) fails BadStart { .. }
}

test "a detour is kept as it was traced" {
  var route = drawn(board_of(["121", "341"]), 12, "0,1 1,1")
  expect route.point_at(at(1, 0)) == :extended
  expect listed(route.cells) == "0,0 0,1 1,1 1,0"
  expect route.cost() == 9 and route.budget_left() == 3
}

test "skipped cells are bridged from the route's end" {
  var route = drawn(board_of(["1111", "1191", "1111"]), 9, "0,1 0,2")
  expect route.point_at(at(3, 1)) == :extended
  expect listed(route.cells) == "0,0 0,1 0,2 1,2 2,2 3,2 3,1"
}

test "moving back onto the route cuts it off there" {
  var route = drawn(field(5, 3), 9, "0,1 1,1 1,0 2,0")
  expect route.point_at(at(2, 0)) == :unchanged
  expect route.point_at(at(1, 1)) == :shortened
  expect listed(route.cells) == "0,0 0,1 1,1" and route.cost() == 2
  expect route.point_at(at(0, 0)) == :shortened
  expect listed(route.cells) == "0,0"
}

test "a cell that can't be reached leaves the route as it was" {
  var route = drawn(board_of(["11#1", "1111"]), 3, "0,1 1,1")
  expect route.point_at(at(2, 0)) == :impassable
  expect route.point_at(at(3, 1)) == :out_of_reach
  expect route.point_at(each(at(4, 0), at(Int.min_value(), Int.max_value()))) == :off_board
  expect listed(route.cells) == "0,0 0,1 1,1"
}

test "when the budget runs out, only the end is rerouted" {
  // There are two detours, and the budget can keep only the first.
  var route = drawn(field(5, 3), 7, "0,1 1,1 1,0 2,0 2,1 3,1 3,0")
  expect route.budget_left() == 0
  expect route.point_at(at(4, 0)) == :rerouted
  expect listed(route.cells) == "0,0 0,1 1,1 1,0 2,0 3,0 4,0"
}

test "a reroute may keep nothing but the start" {
  var route = drawn(field(5, 3), 4, "0,1 0,2")
  expect route.point_at(at(4, 0)) == :rerouted
  expect listed(route.cells) == "0,0 1,0 2,0 3,0 4,0"
}

test "a reroute may take a shortcut back to the cells that it dropped" {
  var route = drawn(board_of(["1111", "111#"]), 4, "0,1 1,1 2,1 2,0")
  expect route.point_at(at(3, 0)) == :rerouted
  expect listed(route.cells) == "0,0 1,0 2,0 3,0"
}

test "a route backs out of a dead end, and doesn't cross itself" {
  var route = drawn(board_of(["1111", "#1##"]), 99, "3,0")
  expect route.point_at(at(1, 1)) == :rerouted
  expect listed(route.cells) == "0,0 1,0 1,1"
}

test "arrow keys trace a route, and take it back" {
  var route = drawn(field(5, 3), 9)
  for key in [Direction.south, :east, :north] { expect route.press(key) == :extended }
  expect route.press(:south) == :shortened
  expect route.press(:south_east) == :extended
  expect listed(route.cells) == "0,0 0,1 1,1 2,1 2,2"
}

test "arrow keys carry the pointer over a wall, but not off the board" {
  var route = drawn(board_of(["1#1", "111"]), 9)
  expect route.press(:north) == :off_board and route.pointer == at(0, 0)
  expect route.press(:east) == :impassable and route.pointer == at(1, 0)
  expect route.press(:east) == :extended
  expect listed(route.cells) == "0,0 0,1 1,1 2,1 2,0"
}

test "on hexagons in rows, the down arrow zigzags down one column" {
  var route = Route.new(field(5, 3, each(:hex_odd_rows, :hex_even_rows)), at(2, 0), 2)
  route.press(:south)
  route.press(:south)
  expect listed(route.cells) == "2,0 2,1 2,2"
}

test "on hexagons, a slanting arrow crosses the side that it points at" {
  (layout, cells) = each(
    (Layout.hex_odd_rows, "0,0 0,1 1,2 1,1 2,0"),
    (Layout.hex_even_rows, "0,0 1,1 1,2 2,1 2,0"),
    (Layout.hex_odd_columns, "0,0 1,0 2,1 3,0 4,0"),
    (Layout.hex_even_columns, "0,0 1,1 2,1 3,1 4,0"),
  )

  route = drawn(field(5, 3, layout), 4, "south_east south_east north_east north_east")
  expect listed(route.cells) == cells
}

test "a reroute stops at the last pin" {
  var route = drawn(field(5, 3), 6, "0,2")
  expect route.pin()
  route.point_at(at(3, 2))
  expect route.point_at(at(2, 0)) == :rerouted
  expect listed(route.cells) == "0,0 0,1 0,2 1,2 2,2 2,1 2,0"
  expect route.point_at(at(3, 0)) == :out_of_reach
}

test "moving back cuts the route as far as the pin, and then goes on over the pinned part" {
  var route = drawn(board_of(["1231"]), 9, "2,0")
  route.pin()
  route.press(:east)
  expect route.press(:west) == :shortened and route.pins == [2]
  expect route.press(:west) == :extended
  expect listed(route.cells) == "0,0 1,0 2,0 1,0" and route.cost() == 7
}

test "the start needs no pin, and no place is pinned twice" {
  var route = drawn(field(5, 3), 9)
  expect not route.pin() and not route.unpin()
  route.press(:east)
  expect route.pin() and not route.pin() and route.pins == [1]
}

test "removing a pin keeps the detour through it" {
  var route = drawn(field(5, 3), 9, "0,1 1,1")
  route.pin()
  route.point_at(at(1, 0))
  expect route.unpin() and route.pins == []
  expect listed(route.cells) == "0,0 0,1 1,1 1,0"
}

test "removing a pin removes the trip out to it and back" {
  var route = drawn(board_of(["1111", "#1##"]), 9, "3,0")
  route.pin()
  route.point_at(at(1, 1))
  expect listed(route.cells) == "0,0 1,0 2,0 3,0 2,0 1,0 1,1"
  route.unpin()
  expect listed(route.cells) == "0,0 1,0 1,1"
}

test "of two loops through a pin, the one that begins first is removed, even if it's smaller" {
  var route = drawn(field(4, 6), 99, "0,1 3,1")
  route.pin()
  for (x, y) in [(3, 0), (1, 0), (1, 1), (1, 5), (2, 5), (2, 1)] { route.point_at(at(x, y)) }
  route.unpin()
  expect listed(route.cells) == "0,0 0,1 1,1 1,2 1,3 1,4 1,5 2,5 2,4 2,3 2,2 2,1"
}

test "removing a pin lets the route reach a pointer that was too far" {
  var route = drawn(field(5, 3), 3, "0,2")
  route.pin()
  expect route.point_at(at(3, 0)) == :out_of_reach
  route.unpin()
  expect listed(route.cells) == "0,0 1,0 2,0 3,0"
}

test "a reset route is as good as new" {
  var route = drawn(field(5, 3), 9, "0,2")
  route.pin()
  route.point_at(at(3, 0))
  route.reset()
  expect route == drawn(field(5, 3), 9)
}

test "the reachable cells shrink as the budget is spent, and the range only with a pin" {
  var route = drawn(board_of(["1121", "1#11"]), 4, "1,0")
  expect route.reachable() == Map.of_pairs([(at(2, 0), 3), (at(3, 0), 4), (at(2, 1), 4)])
  expect listed(route.range().keys().sorted_by(cell => (cell.y, cell.x)))
    == "0,0 1,0 2,0 3,0 0,1 2,1"

  range = route.range()
  route.point_at(at(3, 0))
  expect route.reachable().is_empty() and route.range() == range
  route.pin()
  expect route.range() == Map.of_pairs([(at(3, 0), 4)])
}

test "the range has a cell's least cost, and pointing at it costs more if a detour is kept" {
  var route = drawn(field(5, 3), 9, "0,2")
  expect route.range().get(at(2, 0)) == 2 and route.reachable().get(at(2, 0)) == 6
  route.point_at(at(2, 0))
  expect route.cost() == 6
}
