// Jumps and reroutes over slopes, rivers and marsh, as an importer makes them.
import drawroute { Board, Cell, Layout }
import ../helpers { at, drawn, field, listed }

// Goes east and south by turns.
fn stairs(size: Size) -> List<Cell> { List.filled_by(size, i => at((i + 1) / 2, i / 2)) }

// Each step south has a toll of 1.
fn slope(side: Size) -> Board {
  field(side, side).with_crossings((from, to) => Int(to.y > from.y))
}

fn river(bridge_row: Int?) -> Board {
  field(7, 7).with_crossings((from, to) => match (from.x, to.x) {
    (2, 3) | (3, 2) if from.y != bridge_row => 3
    else => 0
  })
}

test "a jump down a slope goes straight" {
  route = drawn(slope(9), 24, "8,8")
  expect listed(route.cells) == listed(stairs(17)) and route.cost() == 24
}

test "a jump over a river goes straight" {
  route = drawn(river(none), 20, "6,6")
  expect listed(route.cells) == listed(stairs(13)) and route.cost() == 15
}

test "a jump leaves the straight way for a bridge that's cheaper" {
  route = drawn(river(6), 20, "6,6")
  expect route.cells.has(at(2, 6)) and route.cells.has(at(3, 6)) and route.cost() == 12
}

test "a jump over a strip of marsh goes straight, on hexagons too" {
  layout = each(Layout.square, :hex_odd_rows)
  marsh = Board.new(layout, 7, 4, cell => if cell.x == 2 { 4 } else { 1 })
  open = field(7, 4, layout)
  expect listed(drawn(marsh, 99, "6,3").cells) == listed(drawn(open, 99, "6,3").cells)
}

test "a reroute goes straight down a slope" {
  var route = drawn(slope(4), 9, "south south east north")
  expect route.cost() == 6 and route.point_at(at(3, 3)) == :rerouted
  expect listed(route.cells) == "0,0 0,1 0,2 1,2 2,2 2,3 3,3" and route.cost() == 9
}

test "a halting cell bars the straight way" {
  expect listed(drawn(field(2, 2), 2, "1,1").cells) == "0,0 1,0 1,1"

  route = drawn(field(2, 2).with_halting([at(1, 0)]), 2, "1,1")
  expect listed(route.cells) == "0,0 0,1 1,1" and route.cost() == 2 and not route.is_halted()
}

test "a jump over a river goes straight on flat-topped hexagons" {
  board = field(5, 3, :hex_odd_columns).with_crossings((from, to) => match (from.x, to.x) {
    (1, 2) | (2, 1) => 3
    else => 0
  })

  route = drawn(board, 8, "4,2")
  expect listed(route.cells) == "0,0 1,0 2,1 3,1 4,2" and route.cost() == 7
  expect route.reachable() == Map.of_pairs([(at(3, 2), 8), (at(4, 1), 8)])
}
