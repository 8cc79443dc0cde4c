// Jumps over slopes, rivers and marsh, as an importer makes them.
import drawroute { Board, Cell, Layout }
import ../helpers { at, drawn, field, listed }

// Goes east and south by turns.
fn stairs(size: Size) -> List<Cell> { List.filled_by(size, i => at((i + 1) / 2, i / 2)) }

fn river(bridge_row: Int?) -> Board {
  field(7, 7).with_crossings((from, to) => match (from.x, to.x) {
    (2, 3) | (3, 2) if from.y != bridge_row => 3
    else => 0
  })
}

test "a jump down a slope goes straight" {
  slope = field(9, 9).with_crossings((from, to) => Int(to.y > from.y))
  route = drawn(slope, 24, "8,8")
  expect listed(route.cells) == listed(stairs(17)) and route.cost() == 24
}

test "a jump over a river goes straight" {
  route = drawn(river(none), 20, "6,6")
  expect listed(route.cells) == listed(stairs(13)) and route.cost() == 15
}

test "a jump leaves the straight way for a bridge that's cheaper" {
  route = drawn(river(6), 20, "6,6")
  expect route.cells.has(at(2, 6)) and route.cells.has(at(3, 6)) and route.cost() == 12
}

test "a jump over a strip of marsh goes straight, on hexagons too" {
  layout = each(Layout.square, :hex_odd_rows)
  marsh = Board.new(layout, 7, 4, cell => if cell.x == 2 { 4 } else { 1 })
  open = field(7, 4, layout)
  expect listed(drawn(marsh, 99, "6,3").cells) == listed(drawn(open, 99, "6,3").cells)
}
