// Leads a route round a wall, over a river and into a zone of control, and prints it on the way.
import drawroute { Board, Cell, Cost, Direction, Route }

const enemy = Cell { x: 5, y: 0 }

// The wall and the river both run from north to south. The river has a bridge in the middle row.
fn toll_of(from: Cell, to: Cell) -> Cost? {
  match (min(from.x, to.x), max(from.x, to.x)) {
    (0, 1) if from.y == 0 => none
    (2, 3) if from.y != 1 => 3
    else => 0
  }
}

fn main() {
  ground = Board.new(:square, 7, 3, cell => if cell == enemy { none } else { 1 })
  board = ground.with_crossings(toll_of).with_halting(ground.neighbors(enemy))
  var route = Route.new(board, Cell { x: 0, y: 0 }, 12)

  route.press(:east)
  route.press(:east)
  show("The pointer passes over the wall, and the route goes round", route)

  route.press(:east)
  show("A traced step wades the river, though the bridge is cheaper", route)

  route.press(:east)
  show("The route halts beside the enemy", route)

  route.point_at(Cell { x: 6, y: 1 })
  show("Pointing beyond the enemy reroutes it", route)
}

// Draws the route as arrows, and each cell that's still reachable as what the route would cost
// there. A halting cell is in brackets.
fn show(caption: Str, route: Route) {
  halted = if route.is_halted() { ", halted" } else { "" }
  Console.print("{caption} (cost {route.cost()} of {route.budget}{halted})")

  var labels = Map<Cell, Text>()
  labels[enemy] = "E"
  for cell, cost in route.reachable() { labels[cell] = "{cost}" }
  for piece in route.pieces() { labels[piece.cell] = arrow(piece.exit) }

  for y in 0..route.board.height {
    var line = ""
    for x in 0..route.board.width {
      cell = Cell { x, y }
      if x > 0 {
        line.add(border(route.board.toll(Cell { x: x - 1, y }, cell)))
      }

      label = (labels.get(cell) else ".").pad_start(2)
      line.add(if route.board.is_halting(cell) { "[{label}]" } else { " {label} " })
    }

    Console.print(line.trim_end())
  }
}

table border(toll: Cost?) -> Str {
  none => "#"
  0    => " "
  else => "~"
}

table arrow(exit: Direction?) -> Str {
  :north => "^"
  :east  => ">"
  :south => "v"
  :west  => "<"
  else   => "@"
}
