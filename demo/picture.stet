// Follows a mouse across a board of hexagons, and prints the result as an SVG picture.
import drawroute { Board, Cell, Point, Route }
import math { tau }

const pixels_per_cell = 60.0

// A digit is a cell's cost, and # is a wall.
const terrain = [
  "111#111111",
  "131#113311",
  "133#111311",
  "1111111#11",
  "1131111#11",
  "1111131111",
]

fn main() {
  board = Board.new(:hex_odd_rows, 10, 6, cell => Int(try terrain[cell.y][cell.x].to_digit(10)))
  var route = Route.new(board, Cell { x: 0, y: 0 }, 15)

  mouse_moved(edit route, 30.0, 140.0)
  mouse_moved(edit route, 120.0, 295.0)
  route.pin()
  mouse_moved(edit route, 270.0, 140.0)
  mouse_moved(edit route, 330.0, 35.0)

  Console.print(`<svg xmlns="http://www.w3.org/2000/svg" viewBox="0 0 10.5 5.5" width="630">`)
  draw_board(route)
  draw_arrow(route)
  Console.print("</svg>")
}

fn mouse_moved(edit route: Route, x: F64, y: F64) {
  point = Point { x: x / pixels_per_cell, y: y / pixels_per_cell }
  if route.board.cell_at(point) is some(cell) { route.point_at(cell) }
}

// Each cell that's still reachable shows what the route would cost if it ended there.
fn draw_board(route: Route) {
  reachable = route.reachable()
  for y in 0..route.board.height {
    for x in 0..route.board.width {
      cell = Cell { x, y }
      center = route.board.center(cell)
      color = match route.board.cost(cell) {
        none => "#4a4e57"
        some(1) => "#dcebc4"
        some(_) => "#8fb58a"
      }

      polygon(center, 6, 0.56, tau / 4.0, color)
      if reachable.get(cell) is some(cost) {
        polygon(center, 6, 0.3, tau / 4.0, "#4f8fd9")
        place = "x='{center.x.to_fixed(3)}' y='{(center.y + 0.09).to_fixed(3)}'"
        Console.print(
          "<text {place} font-size='0.26' text-anchor='middle' fill='white'>{cost}</text>"
        )
      }
    }
  }
}

fn draw_arrow(route: Route) {
  points = route.cells.map(cell => coordinates(route.board.center(cell))).join(" ")
  style = "fill='none' stroke='#d9482b' stroke-width='0.18' stroke-linejoin='round'"
  Console.print("<polyline points='{points}' {style}/>")

  for at, piece in route.pieces() {
    center = route.board.center(piece.cell)
    if piece.entry is none { polygon(center, 24, 0.22, 0.0, "#d9482b") }
    if piece.shape() is :head {
      before = route.board.center(route.cells[at - 1])
      polygon(center, 3, 0.34, (center.y - before.y).atan2(center.x - before.x), "#d9482b")
    }

    if piece.is_pinned { polygon(center, 4, 0.26, 0.0, "#f2b01e") }
  }
}

// Draws a regular polygon, whose first corner is at an angle from its center.
fn polygon(center: Point, sides: Size, radius: F64, angle: F64, color: Str) {
  corners = List.filled_by(sides, i => {
    turn = angle + tau * F64(i) / F64(sides)
    coordinates(Point { x: center.x + radius * turn.cos(), y: center.y + radius * turn.sin() })
  })

  Console.print("<polygon points='{corners.join(" ")}' fill='{color}'/>")
}

fn coordinates(point: Point) -> Text { "{point.x.to_fixed(3)},{point.y.to_fixed(3)}" }
