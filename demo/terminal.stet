// Plays a few events on a square board, and prints the route after each.
import drawroute { Board, Cell, Cost, Direction, Piece, Route }

// . is grass, ~ is a marsh and # is a wall.
const terrain = [
  "....#....",
  "..~.#.~~.",
  "..~...~..",
  ".........",
]

table cost_of(ground: u8) -> Cost? {
  '#'  => none
  '~'  => 3
  else => 1
}

fn main() {
  board = Board.new(:square, 9, 4, cell => cost_of(terrain[cell.y][cell.x]))
  var route = Route.new(board, Cell { x: 0, y: 0 }, 13)

  for key in [Direction.south, :south, :east, :north, :north] { route.press(key) }
  show("The arrow keys trace a detour", route)

  route.point_at(Cell { x: 5, y: 2 })
  show("The mouse jumps ahead, and the gap is bridged", route)

  route.point_at(Cell { x: 7, y: 0 })
  show("It goes on, and the detour has to go", route)

  route.point_at(Cell { x: 3, y: 2 })
  route.pin()
  show("It moves back, and pins a waypoint", route)

  route.point_at(Cell { x: 0, y: 3 })
  show("The route goes on from the pin", route)
}

// Draws the arrow over the terrain, with + on the cells that are still reachable.
fn show(caption: Str, route: Route) {
  Console.print("{caption} (cost {route.cost()} of {route.budget})")
  pieces = Map.of(route.pieces(), piece => (piece.cell, piece))
  reachable = route.reachable()

  for y, row in terrain {
    var line = ""
    for x, ground in row.bytes {
      cell = Cell { x, y }
      if pieces.get(cell) is some(piece) {
        line.add(symbol(piece) + if opens(piece, :east) { "─" } else { " " })
      } else {
        line.add(if reachable.has(cell) { "+ " } else { "{Char(ground)} " })
      }
    }

    Console.print("  {line.trim_end()}")
  }
}

fn opens(piece: Piece, side: Direction) -> Bool { piece.entry == side or piece.exit == side }

fn symbol(piece: Piece) -> Text {
  if piece.is_pinned { return "◆" }
  match piece.shape() {
    :dot | :tail | :u_turn => "●"
    :straight => if opens(piece, :east) { "─" } else { "│" }
    :bend if opens(piece, :north) => if opens(piece, :east) { "╰" } else { "╯" }
    :bend => if opens(piece, :east) { "╭" } else { "╮" }
    :head if opens(piece, :west) => "▶"
    :head if opens(piece, :east) => "◀"
    :head => if opens(piece, :north) { "▼" } else { "▲" }
  }
}
