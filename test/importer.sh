#!/bin/sh
# Adds the package to a new program, and proves there what README.md says that an importer can.
# That takes a few steps which the package's own proofs don't need, so only this shows one missing.
. test/new_program.inc

cat > src/main.stet <<'END'
import games/drawroute { Board, Cell, Cost, Direction, Layout, Point, Route }

// Between them, these two make every public call, with any arguments.
fn begin(
  layout: Layout,
  side: Size,
  cost: Cost?,
  toll: Cost?,
  halting: [Cell],
  start: Cell,
  budget: Cost,
) -> Route {
  claim never panics
  claim terminates

  board = Board.new(layout, side, side, _ => cost)
  Route.new(board.with_crossings((_, _) => toll).with_halting(halting), start, budget)
}

fn play(edit route: Route, cell: Cell, key: Direction, point: Point, budget: Cost) {
  claim never panics
  claim terminates

  _ = (route.board.has(cell), route.board.cost(cell))
  _ = (route.board.cell_at(point), route.board.center(cell))
  _ = (route.board.neighbors(cell), route.board.toll(route.pointer, cell))
  _ = (route.board.is_halting(cell), route.is_halted())
  _ = (route.end(), route.cost(), route.budget_left(), route.reachable(), route.range())
  _ = route.pieces().map(piece => piece.shape())
  route.unpin()
  route.pin()
  route.point_at(cell)
  route.press(key)
  _ = route.set_budget(budget)
  route.insist_on_budget(budget)
  route.reset()
}

fn main() {
  var route = begin(:square, 5, 1, 2, [Cell { x: 1, y: 1 }], Cell { x: 0, y: 0 }, 9)
  play(edit route, Cell { x: 3, y: 0 }, :south, Point { x: 0.5, y: 0.5 }, 2)
}
END

stet prove --thorough
