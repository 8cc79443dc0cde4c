// README.md's examples and the extremes of a board, as an importer meets them.
import drawroute { BadStart, Board, Cell, Cost, Route }
import ../helpers { at, field, listed }

test "the README's example" {
  wall = Cell { x: 2, y: 1 }
  board = Board.new(:square, 5, 3, cell => if cell == wall { none } else { 1 })
  var route = Route.new(board, Cell { x: 0, y: 0 }, 6)
  expect route.press(:south) == :extended
  expect route.point_at(Cell { x: 1, y: 2 }) == :extended
  expect route.point_at(Cell { x: 4, y: 0 }) == :rerouted
  expect "{route.cells}" == "[(0, 0), (0, 1), (1, 1), (1, 0), (2, 0), (3, 0), (4, 0)]"
  expect route.cost() == 6 and route.reachable().is_empty()
}

test "the README's wall, ledge, river and zone of control" {
  (ground, enemy) = (field(7, 1), Cell { x: 6, y: 0 })
  terrain = ground.with_crossings((from, to) => match (from.x, to.x) {
    (0, 1) | (1, 0) if from.y == 0 => none
    (4, 3) => none
    (2, 3) | (3, 2) => 3
    else => 0
  })

  board = terrain.with_halting(terrain.neighbors(enemy))
  var route = Route.new(board, Cell { x: 1, y: 0 }, 99)
  expect route.point_at(Cell { x: 4, y: 0 }) == :extended and route.cost() == 6
  expect route.range().size == 5
  route.pin()
  expect route.reachable() == Map.of_pairs([(Cell { x: 5, y: 0 }, 7)])
}

// The wall, the river and its bridge in demo/obstacles.stet.
fn demo_toll(from: Cell, to: Cell) -> Cost? {
  match (min(from.x, to.x), max(from.x, to.x)) {
    (0, 1) if from.y == 0 => none
    (2, 3) if from.y != 1 => 3
    else => 0
  }
}

test "an enemy that's moved in the README's way blocks its new cell, and frees its old one" {
  enemy = at(5, 1)
  ground = Board.new(:square, 7, 3, cell => if cell == enemy { none } else { 1 })
  terrain = ground.with_crossings(demo_toll)
  board = terrain.with_halting(terrain.neighbors(enemy))
  var route = Route.new(board, at(4, 1), 12)
  expect route.point_at(at(6, 1)) == :out_of_reach and route.point_at(enemy) == :impassable
  expect route.point_at(at(5, 0)) == :extended and listed(route.cells) == "4,1 4,0 5,0"
  expect route.cost() == 2 and route.is_halted()
}

test "a board with no cells has nowhere to start" {
  board = field(each(0, 3), 0)
  expect Route.new(board, Cell { x: 0, y: 0 }, 9) fails BadStart { .. }
}

test "the largest budget can be spent to the last unit" {
  half = Int.max_value() / 2
  board = Board.new(:square, 5, 1, cell => if cell.x < 3 { half } else { 1 })
  var route = Route.new(board, Cell { x: 0, y: 0 }, Int.max_value())
  expect route.reachable().size == 3
  expect route.point_at(Cell { x: 3, y: 0 }) == :extended and route.budget_left() == 0
  route.pin()
  expect route.press(each(:east, :west)) == :out_of_reach and route.range().size == 1
}

test "the README's check accepts a click only if the route ends on the cell that was clicked" {
  board = Board.new(:square, 5, 3, cell => if cell == Cell { x: 1, y: 1 } { none } else { 1 })
  var route = Route.new(board, Cell { x: 0, y: 0 }, 3)
  route.point_at(Cell { x: 2, y: 0 })

  cell = Cell { x: each(-1..=5), y: each(-1..=3) }
  outcome = route.point_at(cell)
  is_move = route.end() == cell
  expect is_move == (outcome is :extended | :shortened | :rerouted | :unchanged)
}
