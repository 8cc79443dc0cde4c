// Boards and routes written as text, for the other tests.
import ./board { Board, Cost }
import ./grid { Cell, Direction, Layout }
import ./route { Route }

pub fn at(x: Int, y: Int) -> Cell { Cell { x, y } }

// A board where every cell costs 1.
pub fn field(width: Size, height: Size, layout: Layout = :square) -> Board {
  Board.new(layout, width, height, _ => 1)
}

// A digit is a cell's cost, and # is a wall.
pub fn board_of(rows: [Str], layout: Layout = :square) -> Board {
  Board.new(layout, rows[0].size, rows.size, cell => cost_of(rows[cell.y][cell.x]))
}

fn cost_of(symbol: u8) -> Cost? { Int(try symbol.to_digit(10)) }

// Starts at the top left, and makes each move in turn. The moves "south pin 3,0" press a key, pin
// the route's end and point at a cell.
pub fn drawn(board: Board, budget: Cost, moves: Str = "") -> Route {
  var route = Route.new(board, at(0, 0), budget)
  for move in moves.words() {
    if move == "pin" {
      expect route.pin()
    } else if Direction.from_name(move) is some(key) {
      route.press(key)
    } else {
      route.point_at(cell_of(move) else panic("not a move: {move}"))
    }
  }

  route
}

fn cell_of(text: Str) -> Cell? {
  (x, y) = text.cut(',')
  at(try x.to_int(), try (try y).to_int())
}

// Writes cells as in "0,0 1,0".
pub fn listed(cells: [Cell]) -> Text { cells.map(cell => "{cell.x},{cell.y}").join(" ") }
