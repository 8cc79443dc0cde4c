// Walls, rivers and ledges, as an importer uses them.
import drawroute { Board, Cell, Cost, Route }
import ../helpers { at, field, listed }

// Gives a board one crossing that isn't free.
fn with_crossing(board: Board, from: Cell, to: Cell, toll: Cost?) -> Board {
  board.with_crossings((a, b) => if (a, b) == (from, to) { toll } else { 0 })
}

fn river() -> Board { with_crossing(field(3, 2), at(0, 0), at(1, 0), 3) }

test "a route goes round a wall if it can, and the pointer passes over it" {
  wall = [at(0, 0), at(1, 0)]
  board = field(3, 2).with_crossings((a, b) => if wall.has(a) and wall.has(b) { none } else { 0 })
  var route = Route.new(board, at(0, 0), 3)
  expect route.press(:east) == :extended
  expect listed(route.cells) == "0,0 0,1 1,1 1,0" and route.cost() == 3

  route = Route.new(board, at(0, 0), 2)
  expect route.press(:east) == :out_of_reach
  expect listed(route.cells) == "0,0" and route.pointer == at(1, 0)
}

test "a traced step wades, and is shown at that price, though going round is cheaper" {
  var route = Route.new(river(), at(0, 0), 4)
  expect route.reachable()
    == Map.of_pairs([(at(0, 1), 1), (at(1, 1), 2), (at(2, 1), 3), (at(1, 0), 4), (at(2, 0), 4)])
  expect route.range().get(at(1, 0)) == 3
  expect route.press(:east) == :extended
  expect listed(route.cells) == "0,0 1,0" and route.cost() == 4
}

test "a reroute doesn't wade from the beginning that it keeps, if going round is cheaper" {
  board = Board.new(:square, 3, 3, cell => if cell == at(1, 0) { 9 } else { 1 })
  var route = Route.new(with_crossing(board, at(0, 1), at(1, 1), 3), at(0, 1), 4)
  route.press(:north)
  expect route.point_at(at(1, 1)) == :rerouted
  expect listed(route.cells) == "0,1 0,2 1,2 1,1"
}

test "removing a pin wades to a pointer that rests beside the route's end" {
  // The trip to the west and back leaves too little to wade or to go round.
  var route = Route.new(with_crossing(field(3, 2), at(1, 0), at(2, 0), 3), at(1, 0), 4)
  route.press(:west)
  route.pin()
  route.press(:east)
  expect route.press(:east) == :out_of_reach
  expect route.unpin() and listed(route.cells) == "1,0 2,0" and route.cost() == 4
}

test "a step that's too dear to wade goes round" {
  var route = Route.new(river(), at(0, 0), 3)
  expect route.reachable().get(at(1, 0)) == 3
  expect route.press(:east) == :extended and listed(route.cells) == "0,0 0,1 1,1 1,0"
}

test "a jump takes the cheapest way, counting tolls" {
  var route = Route.new(river(), at(0, 0), 9)
  expect route.point_at(at(2, 0)) == :extended and route.cost() == 4

  // The way through (2, 1) is as cheap and as short, but further from the straight line.
  expect listed(route.cells) == "0,0 0,1 1,1 1,0 2,0"
}

test "a route is cut back over a ledge, but can't walk back up it" {
  var route = Route.new(with_crossing(field(3, 1), at(1, 0), at(0, 0), none), at(0, 0), 5)
  route.press(:east)
  expect route.press(:west) == :shortened and listed(route.cells) == "0,0"
  route.press(:east)
  route.pin()
  expect route.press(:west) == :out_of_reach and listed(route.cells) == "0,0 1,0"
  expect route.unpin() and listed(route.cells) == "0,0"
}

test "a cut refunds a toll, and walking back after a pin pays that direction's" {
  board = field(2, 1).with_crossings((from, to) => if from.x < to.x { 2 } else { 5 })
  var route = Route.new(board, at(0, 0), 9)
  expect route.press(:east) == :extended and route.cost() == 3
  expect route.press(:west) == :shortened and route.cost() == 0
  route.press(:east)
  route.pin()
  expect route.press(:west) == :extended and route.cost() == 9
}

test "the largest toll is affordable only into a free cell" {
  most: Cost = Int.max_value()
  var route = Route.new(with_crossing(field(2, 1), at(0, 0), at(1, 0), most), at(0, 0), most)
  expect route.reachable().is_empty() and route.press(:east) == :out_of_reach

  free = Board.new(:square, 2, 1, _ => 0)
  route = Route.new(with_crossing(free, at(0, 0), at(1, 0), most), at(0, 0), most)
  expect route.press(:east) == :extended and route.budget_left() == 0
}
