# drawroute
This Stet package lets a person draw a unit's route with the mouse or the arrow keys, as in a
tactics game or a robot planner. It follows the pointer across square or hexagonal cells, stays
within a movement budget, and keeps the person's own detours for as long as they're affordable.

## Drawing a route
Add the package to your program with `stet add PATH/TO/drawroute games/drawroute`. Then make a
`Board` that says what each cell costs, and start a `Route` on it. Pass each move of the pointer to
the route, and draw what it returns. The package reads no input and draws nothing itself.

Here is a whole program. Save it as src/main.stet, and run it with `stet run`.

```stet
import games/drawroute { Board, Cell, Route }

fn main() {
  // Each cell costs 1 to enter, apart from one wall.
  wall = Cell { x: 2, y: 1 }
  board = Board.new(:square, 5, 3, cell => if cell == wall { none } else { 1 })
  var route = Route.new(board, Cell { x: 0, y: 0 }, 6)

  route.press(:south)                  // A detour begins.
  route.point_at(Cell { x: 1, y: 2 })  // The mouse jumps, and the gap is bridged.
  route.point_at(Cell { x: 4, y: 0 })  // That's too far, so the end is rerouted.

  Console.print("{route.cells}")
  Console.print("cost {route.cost()}, and {route.reachable().size} cells still reachable")
  for piece in route.pieces() { Console.print("{piece.cell} {piece.shape().name}") }
}
```

It prints the route's cells, its cost and the pieces of its arrow. The route has kept the beginning
of the detour, through (0, 1) and (1, 1), and has dropped the rest to stay within its budget of 6.

```text
[(0, 0), (0, 1), (1, 1), (1, 0), (2, 0), (3, 0), (4, 0)]
cost 6, and 0 cells still reachable
(0, 0) tail
(0, 1) bend
(1, 1) bend
(1, 0) bend
(2, 0) straight
(3, 0) straight
(4, 0) head
```

The demos show how to draw a route. `stet run demo/picture.stet > route.svg` follows a mouse across
hexagons. `stet run demo/terminal.stet` prints a route on squares after each of a few events, with
`#` for a wall, `~` for marsh and `+` for a cell that's still reachable. Here are two of them.

```
The mouse jumps ahead, and the gap is bridged (cost 11 of 13)
  ● ╭───╮ # + . . .
  │ │ ~ │ # + ~ ~ .
  ╰─╯ ~ ╰───▶ ~ . .
  . . . . + + + . .
It goes on, and the detour has to go (cost 13 of 13)
  ● . . . # ╭───▶ .
  │ . ~ . # │ ~ ~ .
  ╰─────────╯ ~ . .
  . . . . . . . . .
```

## The board
`Board.new(layout, width, height, cost_of)` asks once what each cell costs to enter. A cost is a
whole number from 0 up, or none for an impassable cell. A negative cost, toll or budget panics, so
check a number from outside with `Cost.of(n)`. A `Cell` is a column `x` and a row `y`, from the top
left.

| Layout | Cells |
|-|-|
| `:square` | Squares, with four neighbors each |
| `:hex_odd_rows`, `:hex_even_rows` | Hexagons with a point at the top. Those rows are pushed half a cell east |
| `:hex_odd_columns`, `:hex_even_columns` | Hexagons with a flat top. Those columns are pushed half a cell south |

`board.cell_at(point)` returns the cell under a mouse, and `board.center(cell)` says where to draw
one. In a `Point`, the centers of two neighbors are 1 apart.

## Walls, rivers, ledges and zones of control
Each of these calls returns a new board, which shares the cells of the old one. It replaces all of
the old board's crossings, or all of its marks, and keeps the rest.

| To set | Call | Read it back with |
|-|-|-|
| Crossings | `board.with_crossings(toll_of)`, which asks once for the toll from each cell to each neighbor. That's a whole number from 0 up, or none if the crossing is closed | `toll(from, to)`, which is also none if they aren't neighbors |
| Halting cells | `board.with_halting(cells)`, which skips any that are impassable or off the board | `is_halting(cell)` |

`board.neighbors(cell)` lists the cells beside one, to draw its crossings or to mark its zone.

This example has a wall, a ledge, a river and an enemy. The enemy blocks the cell that it stands on,
and the cells beside it are its zone of control.

```stet
enemy = Cell { x: 5, y: 0 }

// When the enemy moves, do all the rest again, since the cell that it blocks is in the ground.
ground = Board.new(:square, 7, 3, cell => if cell == enemy { none } else { 1 })
terrain = ground.with_crossings((from, to) => match (from.x, to.x) {
  (0, 1) | (1, 0) if from.y == 0 => none  // A wall is closed both ways,
  (4, 3) => none                          // and a ledge only one way.
  (2, 3) | (3, 2) => 3                    // A river has a toll.
  else => 0
})

board = terrain.with_halting(terrain.neighbors(enemy))
```

A route keeps the board that it was given, so after an enemy moves, make a new route too.

- **A step costs the cell that it enters plus its toll.** A sum too large to hold is unaffordable.
- **No route takes a closed crossing.** The pointer passes over one, and the route goes round if it
  can. Moving back still cuts the route and refunds its tolls, even against a ledge. But walking
  back after a pin takes real steps, which must be open and paid for.
- **A traced step is kept.** Pointing at a neighbor of the route's end takes that very step if it's
  allowed and affordable, so a player can wade where going round is cheaper.
- **A route may enter a halting cell, but never goes on from it.** Then `route.is_halted()` is true,
  no cells are still reachable, and `pin()` returns false. Pointing beyond it reroutes. A route may
  leave a halting cell that it starts on, but halts if it comes back there after a pin.

`stet run demo/obstacles.stet` has a wall `#`, a river `~` with a bridge, and an enemy `E` whose
zone is in brackets. Each number is what the route would cost if that cell were pointed at next.

```
The pointer passes over the wall, and the route goes round (cost 4 of 12)
  v #  >    @ ~  8  [ 8]   E  [12]
  >    ^    5    6    7  [ 8]  11
  8    7    6 ~  7    8    9   10
The route halts beside the enemy (cost 9 of 12, halted)
  v #  >    > ~  >  [ @]   E  [ .]
  >    ^    .    .    .  [ .]   .
  .    .    . ~  .    .    .    .
```

## The route
`Route.new(board, start, budget)` fails with `BadStart` unless the start is passable, so don't mark
the moving unit's own cell as blocked. The start is free. A route is a plain value, so a copy of it
serves as a preview or an undo step. If the board changes, make a new one.

A *pin* is a waypoint that the person has fixed, and a *beginning* is the route up to one of its
cells. When the route can't go on to the pointer from its end, it's *rerouted*: it drops some of its
last cells, and goes on from an earlier one.

| Event | What it does |
|-|-|
| `point_at(cell)` | It moves the pointer. On the unpinned part of the route, it cuts the route there. Beside the route's end, it takes that step if it can. Otherwise it keeps the longest beginning that can reach the cell, and adds the cheapest way from there. |
| `press(direction)` | It moves the pointer by one cell, in any of eight directions. On squares, a slanting key crosses a corner, and the gap is bridged. On hexagons, a key that faces a corner goes to the neighbor in the same row or column, so the four arrow keys are enough. |
| `pin()` | It pins the route's end. Nothing up to there changes, and the route may now go back over that part. At the start, at the last pin or on a halted route, it does nothing and returns false. |
| `unpin()` | It removes the last pin, and any loop through it. The route then follows the pointer again. |
| `reset()` | It goes back to the start, with no pins. |
| `set_budget(budget)` | It cuts the route back to what the new budget can pay for, and follows the pointer again. It returns false if the pinned part costs more, as the next section explains. |
| `insist_on_budget(budget)` | It does the same, but is never refused. The cut removes any pins that the budget can't pay to reach. |

Where a jump or a reroute adds a way, it's the *straight way* if that's allowed and no other is
cheaper, even over a river or down a slope. That's the way that a jump would take if every cell cost
1 and nothing were in the way. Otherwise it's a cheapest way, with the fewest steps of those.

`point_at` and `press` return an `Outcome`. After `:extended`, `:shortened`, `:rerouted` or
`:unchanged`, the route ends at that cell. After `:out_of_reach`, `:impassable` or `:off_board`,
it's as it was, so before you treat a click on `cell` as a move, check that `route.end() == cell`.
Don't use `pointer` for that, since a click off the board leaves it where it was.

| To draw | Read |
|-|-|
| The route | `cells`, `end()`, `is_halted()`, `pointer`, and `pins`, which are positions in `cells` |
| Its cost | `cost()`, `budget_left()` |
| The arrow | `pieces()`. Each has a `cell`, the sides of its `entry` and `exit`, `is_pinned`, and a `shape()`: `:dot`, `:tail`, `:straight`, `:bend`, `:u_turn` or `:head` |
| Where it can still go | `reachable()`, a Map from each cell that the route can go on to, to what it would cost if that cell were pointed at next |
| Where the pointer can lead it | `range()`, a Map that also has the cells that take a cut or a reroute. Each has the least that a route through the pins can cost, and a route that keeps a detour or wades costs more |

## Changing the budget
When the player switches on a dash, or sets points aside for an attack, call
`route.set_budget(budget)` with any whole number from 0 up.

- **A route that costs more is first cut back** to its longest beginning that's affordable.
- **Cut or not, it then follows the pointer,** as if that cell were pointed at again. So a higher
  budget catches up with a pointer that was out of reach. The pointer doesn't move.
- **Everything after that uses the new budget,** even after `reset()`. A detour that a lower budget
  dropped doesn't come back with a higher one.
- **A budget that can't pay for the route up to its last pin is refused.** The call returns false
  and changes nothing, so the old budget still applies. With no pins, it's never refused.

If the budget has to apply whatever is pinned, insist on it:

```stet
route.insist_on_budget(budget)
```

That's never refused. It cuts the route as it was drawn, which removes just the pins that the budget
can't pay to reach, and only then follows the pointer. So the route is a beginning of what was
drawn, or it ends at the pointer. Where `set_budget` would have accepted the budget, the two do the
same. Don't call `unpin()` to make a budget fit, since each call follows the pointer with the old
budget, and may replace what was drawn.

## Speed
On a board of a game's size, you can call the package on every move of the mouse. On 64 by 64, a
jump with its pieces and reachable cells takes about 0.2 ms. The times here are for a native build,
and they vary about twofold between machines and between runs.

On a very large board, what matters is how many cells the budget reaches, since one search may look
at all of them. If that's a million cells, `range()` takes about half a second.

- **A step to a neighbor needs no search,** if it's allowed and affordable.
- **Any other move may search the whole range,** even a jump of two cells, and so may a new budget.
  A cell that's out of reach is searched for each time that it's pointed at, so call `point_at` only
  when the mouse enters another cell.
- **A short reroute, which drops only the last cell or two, searches at most three times,** however
  long the route is. It can take about four times as long as `range()`. A reroute that drops more
  may search many more times, which takes several seconds on a million cells.
- **Tolls take time and memory.** With one on every crossing of a million hexagons, the board takes
  400 MB, and searches take about three times as long. A free crossing takes no memory.

### Limits
- **The slowest event that's been timed took from 17 s to 33 s.** It rerouted all of a route of
  1,000 cells, on a million hexagons with a toll on every crossing (slow/deep_reroute.stet). A
  longer route or a larger board can take longer.
- **A web page's build is several times slower.** JavaScript mostly took five to ten times as long,
  and that event took 113 s there.
- **A step slows as the route grows very long.** At half a million cells it took 1.5 ms, or up to
  50 ms with a toll on every crossing.
- **A toll on every crossing of 1700 by 1700 hexagons runs a web page's build out of memory,** which
  ends the process. A native build copes.

## What's proved, and what's tested
Most of the rules above are proved, which means that `stet prove` shows them to hold for every
input. The rest, such as speed and where cells are drawn on the screen, are only tested. The lists
below say which is which.

A route, or a beginning of one, *can reach* a cell if it can go on to it from its end, within the
budget and through adjacent passable cells. It may not take a closed crossing, go on from a halting
cell that it entered, or cross its own path since the last pin.

**Proved of every board and route**
- Every call ends, and none panics, on any board and with any cell or point.
- A board has the layout, the size, the costs, the crossings and the halting cells that you gave it.
  `neighbors` has exactly the adjacent cells on the board, and `cell_at` never returns one off it.
- The route always begins at its start, and is a chain of adjacent passable cells. It comes back to
  a cell only with a pin in between.
- It never takes a closed crossing, and never goes on from a halting cell that it entered.
  `is_halted()` says whether it has entered one.
- `cost()` is what its cells cost to enter plus its tolls, and is never over the budget.
  `budget_left()` is the rest.

**Proved of `point_at` and `press`**
- Nothing up to the last pin changes.
- Pointing at the unpinned part cuts the route off exactly there.
- Pointing at any other neighbor of the route's end takes that step, if it's allowed and affordable.
- Otherwise the route keeps its longest beginning that includes the pins and can reach the cell. It
  adds the cheapest way from there, and of those the shortest. If no such beginning can reach the
  cell, the route is unchanged.
- If the straight way from there is allowed and as cheap as any, it's the one that's added.
- Finding a reroute that drops at most two cells takes at most three searches, and so does finding
  that a cell is out of reach.
- The `Outcome` says what happened. `pointer` moves to the cell, unless that's off the board.
- `press` points at the cell beside the pointer, across the side that the key faces. A key that
  faces a corner goes by rows and columns.

**Proved of pins and budgets**
- `pin` adds a pin at the end and changes nothing else. It's refused only at the start, at the last
  pin and on a halted route.
- `unpin` removes the last pin, and any loop through it. Of several loops, it removes the one that
  begins first. The route then follows the pointer as `point_at` does, and nothing up to the pin
  before changes.
- `reset` leaves just the start, with no pins and the pointer on it.
- `set_budget` is refused exactly when the route up to its last pin costs more than that budget. It
  then changes nothing, and nor does setting the budget that the route already has.
- Any other budget cuts the route to its longest affordable beginning, which then follows the
  pointer as `point_at` does. The pointer, the pins and the route up to them stay as they were.
- A new budget leaves a route as it was drawn, if it ends at the pointer and is still affordable.
- `insist_on_budget` does just what `set_budget` does, wherever that isn't refused. Otherwise it
  makes the same cut, and then follows the pointer in the same way.
- After insisting, the route is a beginning of what was drawn, or it ends at the pointer. It has
  just the pins that the budget can pay to reach, and the route up to them is as it was.
- Only `set_budget` and `insist_on_budget` change the budget.

**Proved of what you draw**
- `reachable()` has exactly the cells that the route can reach, apart from its own end. Pointing at
  one extends the route to it, and the whole route then costs what was shown.
- `range()` has exactly the cells that the route could reach if it were cut back to its last pin, or
  to its start if it has none. Each has the least that the whole route could then cost to get there.
  Pointing at it may cost more.
- `pieces()` has a piece for each cell, whose sides face the cells before and after it, and whose
  shape and pin agree with the route. A U-turn is always at a pin.

**Where the proofs stop**
- They say that a call ends, and not how soon. They count a reroute's searches only if it drops at
  most two cells, and don't say how long a search takes. Tests limit the cells that one looks at for
  a step, and for a jump on open ground. test/large.stet prints the times on a million cells, and
  checks those of some short reroutes, and of insisting on a budget.
- They don't cover running out of memory, or a panic or an endless loop in your `cost_of` or
  `toll_of`. A negative cost, toll, budget or size panics at the line where you pass it.
- That a board has your costs and crossings is proved if `cost_of` and `toll_of` change nothing.
  It's only tested for those that do, as by drawing random numbers.

**Only tested**
- The straight way keeps to the line that's drawn between its ends. It's proved only that any two
  cells have just one, and that it has the fewest steps.
- The first example prints what's shown, and those for moving an enemy and insisting on a budget do
  what's promised. test/readme.sh runs their text.
- Each `Direction` points the way that its name says.
- `cell_at` returns the cell under a point, and `center` says where a cell is drawn.
- Setting the same budget skips following the pointer, and following it would have changed nothing.

Random games also compare all of the events, and what they return, with a slow model. They're played
on every layout, with and without crossings and halting cells.

`stet add` doesn't run these proofs, so it still mentions three loops that may not end. To prove in
your own program that the package neither panics nor hangs, put `claim never panics` and
`claim terminates` on your function that calls it, as test/importer.sh does. A `must not panic` or
`must terminate` line in your program can't use the package's proofs, and is refused.
