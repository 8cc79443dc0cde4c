// Changes the budget while a route is being drawn, as an importer does.
import drawroute { Route }
import ../helpers { at, board_of, drawn, field, listed }

fn detour() -> Route { drawn(field(4, 2), 8, "south east north east east") }

test "a dash catches up with a pointer that was out of reach" {
  var route = drawn(field(6, 1), 2, "east east east east")
  expect route.end() == at(2, 0) and route.pointer == at(4, 0)
  expect route.set_budget(5) and listed(route.cells) == "0,0 1,0 2,0 3,0 4,0"
  expect route.cost() == 4 and route.budget_left() == 1
  expect route.reachable() == Map.of_pairs([(at(5, 0), 5)])
}

test "a detour that still fits is left as it is" {
  var route = detour()
  expect route.set_budget(5) and listed(route.cells) == "0,0 0,1 1,1 1,0 2,0 3,0"
  expect route.budget_left() == 0 and route.reachable().is_empty()
  expect route.set_budget(9) and route.cells == detour().cells
  expect route.reachable() == Map.of_pairs([(at(3, 1), 6), (at(2, 1), 7)])
}

test "a detour that a lower budget dropped doesn't come back with a higher one" {
  var route = detour()
  for budget in [4, 8] {
    expect route.set_budget(budget)
    expect listed(route.cells) == "0,0 1,0 2,0 3,0" and route.cost() == 3
  }
}

test "a route that can't reach the pointer any more keeps its longest affordable beginning" {
  var route = detour()
  expect route.set_budget(2) and listed(route.cells) == "0,0 0,1 1,1"
  expect route.set_budget(0) and listed(route.cells) == "0,0" and route.pointer == at(3, 0)
  expect route.set_budget(3) and listed(route.cells) == "0,0 1,0 2,0 3,0"
}

test "the longest affordable beginning includes the free cells at its end" {
  var route = drawn(board_of(["10010"]), 1, "east east east east")
  expect route.set_budget(0) and listed(route.cells) == "0,0 1,0 2,0"
}

test "a lower budget goes round a river, and a higher one wades to a pointer beside the end" {
  river = field(3, 2).with_crossings((from, to) => {
    if (from, to) == (at(0, 0), at(1, 0)) { 3 } else { 0 }
  })

  var route = drawn(river, 4, "east")
  expect listed(route.cells) == "0,0 1,0" and route.cost() == 4
  expect route.set_budget(3) and listed(route.cells) == "0,0 0,1 1,1 1,0" and route.cost() == 3
  expect route.set_budget(0) and route.set_budget(4) and listed(route.cells) == "0,0 1,0"
}

test "a higher budget takes a halted route round a zone of control" {
  var route = drawn(field(4, 2).with_halting([at(1, 0)]), 3, "east east")
  expect route.is_halted() and route.end() == at(1, 0) and route.pointer == at(2, 0)
  expect route.set_budget(4) and listed(route.cells) == "0,0 0,1 1,1 2,1 2,0"
  expect route.cost() == 4 and not route.is_halted()
}

test "a higher budget leaves the route as it is, while the pointer is on a wall" {
  var route = drawn(board_of(["111#"]), 3, "east east east")
  expect route.end() == at(2, 0) and route.pointer == at(3, 0)
  expect route.set_budget(1) and listed(route.cells) == "0,0 1,0"
  expect route.set_budget(3) and listed(route.cells) == "0,0 1,0" and route.pointer == at(3, 0)
  expect route.reachable() == Map.of_pairs([(at(2, 0), 2)])
}

test "starting again keeps the new budget" {
  var route = detour()
  expect route.set_budget(3)
  route.reset()
  expect listed(route.cells) == "0,0" and route.budget_left() == 3
  expect route.reachable().get(at(3, 0)) == 3 and not route.reachable().has(at(3, 1))
  expect route.point_at(at(3, 1)) == :out_of_reach and not route.range().has(at(3, 1))
}

test "on hexagons, a budget may go down, and then up to the largest" {
  board = field(4, 2, :hex_odd_rows)
  var route = drawn(board, 5, "south_east east east north_east")
  expect listed(route.cells) == "0,0 0,1 1,1 2,1 3,0" and route.cost() == 4
  expect route.set_budget(3) and listed(route.cells) == "0,0 1,0 2,0 3,0"
  expect route.set_budget(9223372036854775807) and listed(route.cells) == "0,0 1,0 2,0 3,0"
  expect route.budget_left() == 9223372036854775804
}

// The detour, with a pin on its third cell, which costs 2 to get to.
fn pinned_detour() -> Route { drawn(field(4, 2), 8, "south east pin north east east") }

test "a lower budget may cut a route back as far as its last pin, which stays" {
  var route = pinned_detour()
  expect route.set_budget(4) and listed(route.cells) == "0,0 0,1 1,1 1,0 2,0"
  expect route.set_budget(2) and listed(route.cells) == "0,0 0,1 1,1" and route.pins == [2]
}

test "a budget that can't pay for the pinned part is refused until the pin is removed" {
  var route = pinned_detour()
  budget = each(0, 1)
  expect not route.set_budget(budget) and route == pinned_detour()
  expect route.unpin() and route.set_budget(budget) and route.cost() == budget
}

test "insisting keeps just the pins that a budget can pay for, even at the route's very end" {
  var route = drawn(field(7, 1), 6, each("2,0 pin 4,0 pin 6,0", "2,0 pin 4,0 pin 6,0 pin"))
  route.insist_on_budget(3)
  expect route.budget == 3 and route.end() == at(3, 0) and route.pins == [2]
  route.insist_on_budget(2)
  expect route.end() == at(2, 0) and route.pins == [2]
  route.insist_on_budget(1)
  expect listed(route.cells) == "0,0 1,0" and route.pins == []
}

test "after insisting has removed a pin, the route follows the pointer" {
  var route = drawn(field(4, 2), 8, "south east north east")
  expect route.pin() and route.cost() == 4
  route.press(:east)
  route.insist_on_budget(3)
  expect listed(route.cells) == "0,0 1,0 2,0 3,0" and route.cost() == 3 and route.pins == []
}

test "insisting keeps the beginning that was drawn, if the pointer is out of reach" {
  var route = drawn(field(5, 3), 4, "south south pin")
  expect route.point_at(at(4, 0)) == :out_of_reach

  before = route
  expect not route.set_budget(1) and route == before
  route.insist_on_budget(1)
  expect listed(route.cells) == "0,0 0,1" and route.pins == [] and route.pointer == at(4, 0)
}

test "insisting on less than a trip out and back cuts it off at the pointer" {
  var route = drawn(field(5, 1), 8, "4,0 pin 1,0")
  expect route.cost() == 7
  route.insist_on_budget(3)
  expect listed(route.cells) == "0,0 1,0" and route.cost() == 1 and route.pins == []
  expect route.reachable() == Map.of_pairs([(at(2, 0), 2), (at(3, 0), 3)])
}

test "a budget of 0 pays for a pin that's free to reach" {
  var route = drawn(board_of(["1011"]), 2, "east pin east pin east")
  route.insist_on_budget(0)
  expect listed(route.cells) == "0,0 1,0" and route.pins == [1] and route.pointer == at(3, 0)
  expect route.range() == Map.of_pairs([(at(1, 0), 0)])
}
