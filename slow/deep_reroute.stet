// Times the slowest event that's known. The route has walled off a door beside its start, so each
// of a reroute's searches tries the whole board, and pays to look up every toll.
import drawroute { Board, Cell, Route }
import random

const side = 1000

fn main() {
  ground = Board.new(:hex_odd_rows, side, side, cell => {
    if cell.y == 1 and cell.x != 0 { none } else { 1 }
  })

  var rng = random.new(1)
  board = ground.with_crossings((_, _) => 1 + rng.below(8))
  var route = Route.new(board, Cell { x: 0, y: 2 }, 1_000_000_000)
  for _ in 1..side { route.press(:east) }

  began = Clock.monotonic()
  if route.point_at(Cell { x: side - 1, y: 0 }) != :rerouted { panic("wrong answer") }
  Console.print("back up 1,000 cells among tolls: {Clock.monotonic() - began}")
}
