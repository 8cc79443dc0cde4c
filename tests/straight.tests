// Jumps over slopes, rivers and marsh, as an importer makes them.
import drawroute { Board, Cell, Cost, Layout, Route }
import ../helpers { at, listed }

// Starts at the top left, and jumps to the bottom right.
fn jumped(board: Board, budget: Cost) -> Route {
  var route = Route.new(board, at(0, 0), budget)
  route.point_at(at(board.width - 1, board.height - 1))
  route
}

// Goes east and south by turns.
fn stairs(size: Size) -> List<Cell> { List.filled_by(size, i => at((i + 1) / 2, i / 2)) }

fn river(bridge_row: Int?) -> Board {
  Board.new(:square, 7, 7, _ => 1).with_crossings((from, to) => match (from.x, to.x) {
    (2, 3) | (3, 2) if from.y != bridge_row => 3
    else => 0
  })
}

test "a jump down a slope goes straight" {
  slope = Board.new(:square, 9, 9, _ => 1).with_crossings((from, to) => Int(to.y > from.y))
  route = jumped(slope, 24)
  expect listed(route.cells) == listed(stairs(17)) and route.cost() == 24
}

test "a jump over a river goes straight" {
  route = jumped(river(none), 20)
  expect listed(route.cells) == listed(stairs(13)) and route.cost() == 15
}

test "a jump leaves the straight way for a bridge that's cheaper" {
  route = jumped(river(6), 20)
  expect route.cells.has(at(2, 6)) and route.cells.has(at(3, 6)) and route.cost() == 12
}

test "a jump over a strip of marsh goes straight, on hexagons too" {
  layout = each(Layout.square, :hex_odd_rows)
  marsh = Board.new(layout, 7, 4, cell => if cell.x == 2 { 4 } else { 1 })
  open = Board.new(layout, 7, 4, _ => 1)
  expect listed(jumped(marsh, 99).cells) == listed(jumped(open, 99).cells)
}
