# drawroute
A Stet package that follows a pointer across square or hexagonal cells, and builds a route within a
movement budget, as in a tactics game or a robot planner. It keeps the person's own detours for as
long as they're affordable. You pass it events, and draw what it returns.

Add it to your program with `stet add PATH/TO/drawroute games/drawroute`.

```stet
import games/drawroute { Board, Cell, Route }

fn main() {
  // Each cell costs 1 to enter, apart from one wall.
  wall = Cell { x: 2, y: 1 }
  board = Board.new(:square, 5, 3, cell => if cell == wall { none } else { 1 })
  var route = Route.new(board, Cell { x: 0, y: 0 }, 6)

  route.press(:south)                  // A detour begins.
  route.point_at(Cell { x: 1, y: 2 })  // The mouse jumps, and the gap is bridged.
  route.point_at(Cell { x: 4, y: 0 })  // That's too far, so the end is rerouted.

  Console.print("{route.cells}")
  Console.print("cost {route.cost()}, and {route.reachable().size} cells still reachable")
  for piece in route.pieces() { Console.print("{piece.cell} {piece.shape().name}") }
}
```

There are two demos to start from. `stet run demo/terminal.stet` draws a route on squares after each
of a few events, and `stet run demo/picture.stet > route.svg` follows a mouse across hexagons.

```
The mouse jumps ahead, and the gap is bridged (cost 11 of 13)
  ● ╭───╮ # + . . .
  │ │ ~ │ # + ~ ~ .
  ╰─╯ ~ ╰───▶ ~ . .
  . . . . + + + . .
It goes on, and the detour has to go (cost 13 of 13)
  ● . . . # ╭───▶ .
  │ . ~ . # │ ~ ~ .
  ╰─────────╯ ~ . .
  . . . . . . . . .
```

## The board
`Board.new(layout, width, height, cost_of)` asks once what each cell costs to enter. A cost is a
whole number from 0 up, or none for an impassable cell. A negative cost or budget panics, so check a
number from outside with `Cost.of(n)`. A `Cell` is a column `x` and a row `y`, from the top left.

| Layout | Cells |
|-|-|
| `:square` | Squares, with four neighbors each |
| `:hex_odd_rows`, `:hex_even_rows` | Hexagons with a point at the top. Those rows are pushed half a cell east |
| `:hex_odd_columns`, `:hex_even_columns` | Hexagons with a flat top. Those columns are pushed half a cell south |

`board.cell_at(point)` returns the cell under a mouse, and `board.center(cell)` says where to draw
one. In a `Point`, the centers of two neighbors are 1 apart.

## The route
`Route.new(board, start, budget)` fails with `BadStart` unless the start is passable, so don't mark
the moving unit's own cell as blocked. The start is free. A route is a plain value, so a copy of it
serves as a preview or an undo step. If the board or the budget changes, make a new one.

| Event | What it does |
|-|-|
| `point_at(cell)` | Moves the pointer. On the unpinned part of the route, it cuts the route there. Elsewhere it keeps the longest beginning that can reach the cell, and adds the cheapest way from there. |
| `press(direction)` | Moves the pointer by one cell, in any of eight directions. The four arrow keys work on hexagons too. |
| `pin()` | Makes the route's end a waypoint. Nothing up to there changes, and the route may now go back over that part. |
| `unpin()` | Removes the last pin, and any loop through it. The route then follows the pointer again. |
| `reset()` | Goes back to the start, with no pins. |

The first two return an `Outcome`. After `:extended`, `:shortened`, `:rerouted` or `:unchanged`, the
route ends at that cell. After `:out_of_reach`, `:impassable` or `:off_board`, it's as it was, so
check that `route.end() == route.pointer` before you treat a click as a move.

| To draw | Read |
|-|-|
| The route | `cells`, `end()`, `pointer`, and `pins`, which are positions in `cells` |
| Its cost | `cost()`, `budget_left()` |
| The arrow | `pieces()`. Each has a `cell`, the sides of its `entry` and `exit`, `is_pinned`, and a `shape()`: `:dot`, `:tail`, `:straight`, `:bend`, `:u_turn` or `:head` |
| Where it can still go | `reachable()`, a Map from each cell that the route can go on to, to what it would then cost |
| Where the pointer can lead it | `range()`, the same from the last pin or the start, so it includes cuts and reroutes |

## Speed
A search's work depends on the cells that it looks at, and on the route's length. On a board of 64
by 64, a jump with its pieces and reachable cells took about 0.1 ms. On a million cells, a step took
about 10 µs, and a search of the whole board half a second. A reroute may search about log2 of the
route's length times, which took 5 s for a route right across a million cells of rough ground.

## What's proved, and what's tested
These are proved of every call that returns. "Can reach" means within the budget, by any chain of
passable cells that doesn't cross what's kept of the route since its last pin.
- The route always begins at its start, and is a chain of adjacent passable cells. It comes back to
  a cell only with a pin in between.
- `cost()` is what its cells cost to enter, and is never over the budget.
- If any beginning of the route that includes its pins can reach the cell given to `point_at`, the
  route ends there, and keeps the longest such beginning. Otherwise the route is unchanged.
- Pointing at the unpinned part cuts the route off exactly there.
- `point_at` changes nothing up to the last pin, and `unpin` nothing up to the pin before.
- `reachable()` and `range()` have exactly the cells that can be reached, each with its least cost.

The proofs take a cell's cost from `board.cost`. That it returns what you gave the board is only
tested. So are these: that the way added is the cheapest and then the shortest, which loop `unpin`
removes, which of the outcomes is reported, the arrow keys, `reset`, `budget_left`, the arrow's
pieces, and the conversion of points. Most are compared with a slow model, on random boards of every
layout. Searches aren't proved to end, and some indexes and sums are checked at run time.
