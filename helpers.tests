// Boards drawn as text, for the other tests.
import ./board { Board, Cost }
import ./grid { Cell, Layout }

pub fn at(x: Int, y: Int) -> Cell { Cell { x, y } }

// A digit is a cell's cost, and # is a wall.
pub fn board_of(rows: [Str], layout: Layout = :square) -> Board {
  Board.new(layout, rows[0].size, rows.size, cell => cost_of(rows[cell.y][cell.x]))
}

fn cost_of(symbol: u8) -> Cost? { Int(try symbol.to_digit(10)) }

// Writes cells as in "0,0 1,0".
pub fn listed(cells: [Cell]) -> Text { cells.map(cell => "{cell.x},{cell.y}").join(" ") }
