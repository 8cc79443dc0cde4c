# Reviews

## 2027-01-09, at 93beb04
One bug, in the loop that README.md gives for a refused budget. No single call gave a wrong answer.
Unless a case says otherwise, cells are squares that cost 1, and the start is (0,0).

### Bug: the README's loop for a refused budget can replace the route that the player drew
The loop is `while not route.set_budget(budget) { route.unpin() }`.

- **Input.** 5 by 3, budget 4. Press south twice, and pin (0,2). Point at (4,0), which is out of
  reach, so the route stays (0,0) (0,1) (0,2). Run the loop with a budget of 1.
- **Right answer.** (0,0) (0,1). The ticket cuts a route back to its longest beginning that's
  affordable, and the pointer is still out of reach, so by rule 4 in NOTES.md it stays there.
- **What it did.** (0,0) (1,0), with no warning. The player drew south and the route now goes east.
  It was never drawn or shown, and it doesn't end at the pointer.

The same loop can take minutes.

- **Input.** 1000 by 1000, budget 5000, with (998,999) and (999,998) impassable. Press east and pin,
  40 times, and then press south. Point at the walled-in (999,999). Run the loop with a budget of 0.
- **Right answer.** Just (0,0), in no more than the 3 s that pointing there took, since that budget
  reaches no other cell.
- **What it did.** It gave (0,0) after 131 s. With 5 pins it took 18 s. With 40 pins and the largest
  budget, it took 4.7 s on 256 by 256, and 0.09 s on 64 by 64.

### For the owner to decide
- **Should a budget that can't pay for the pinned part be refused?** This is the open question in
  NOTES.md. The ticket allows any budget from 0 up. On 7 by 1 with a budget of 6, pin (4,0).
  `set_budget(3)` returns false, and pointing at (6,0) then spends all 6. So a game that discards
  the result lets a unit spend points that it has set aside, though the compiler does demand `_ =`
  for that. A game that handles the result as the README shows can meet the bug above.
- **Is an event that takes seconds a "hang" under rule 12?** README.md admits these. On a million
  cells, a walled-in cell took 3 to 4 s each time that it was pointed at, and a budget that forced a
  reroute among tolls took 8 s. The walled-in cell took 0.1 s on 256 by 256, and 2 ms on 64 by 64.
- **Does a planner need very long traced routes?** A step takes longer as the route grows: 1.5 ms at
  half a million cells, where README.md gives 10 µs for a step. Sweeping a field one cell at a time
  took 0.03 s on 64 by 64, 9 s on 256 by 256, and 126 s on 500 by 500. Nobody draws that by hand.
- **Should a negative cost, toll or budget still panic?** It's documented, and the ticket asks for
  it for a budget. A cost of -1 and a budget of `budget_left() - 9` each stopped the program at the
  caller's line, so a game has to check before it subtracts points for an attack.

### What was tried, with no fault found
All of it was done from separate programs that import the package.
- 6,000 random games of 80 events, against a new model in Python. They had all five layouts, free
  cells, costs and budgets up to the largest Int, closed crossings, tolls, halting cells, pins, new
  budgets and pointers far off the board. Every outcome, route, cost, piece, `reachable()` and
  `range()` agreed, and following the pointer again would never have changed a route.
- 490,000 mouse points on and around small boards, including borders, and 5,000 jumps across even
  ground, with and without tolls. No way strayed more than 0.71 of a cell from the straight line.
- A million cells as a square, a strip, a single line and a maze, and boards that are all ties.
- The README's first example, the three demos, an empty board, and changing a Route's fields from
  outside, which is refused. One game on each layout gave the same output natively, in JavaScript
  and in WebAssembly.
- Four faults planted in a scratch copy, in a board's costs and tolls and in `cell_at`. `stet prove`
  refused each.

## 2027-01-09, at 262cb2e
A second review, which looked where the first didn't. One bug, again in what README.md tells a game
to do. No single call gave a wrong answer. The first review's bug is still open.

### Bug: the README's way to move an enemy lets a route walk through it
The example says "When the enemy moves, only this has to be done again", of
`board = terrain.with_halting(terrain.neighbors(enemy))`.

- **Input.** The ground and crossings of demo/obstacles.stet, where the enemy's cell, (5,0), is
  impassable. The enemy moves to (5,1), and the game runs that line. Start a route beside it, on
  (4,1), with a budget of 12, and point at (6,1).
- **Right answer.** `:out_of_reach`. That's what the demo's board gives when it's made afresh with
  the enemy on (5,1), since the enemy and its zone then block the whole column.
- **What it did.** `:extended`, to (4,1) (5,1) (6,1) at cost 2, straight through the enemy. Pointing
  at (5,0), which the enemy has left, gives `:impassable`, where the fresh board gives (4,1) (4,0)
  (5,0). A game that never blocks the enemy's cell gets the same route through it.

### For the owner to decide
- **Is a slope "open ground"?** NOTES.md says that on open ground a way follows the straight line.
  Take 9 by 9 squares that cost 1, with a toll of 1 on every step south, and a budget of 24. A jump
  from (0,0) to (8,8) goes along the top edge and down the east one, though the diagonal is as cheap
  and as short. With that toll on the steps east too, it takes the diagonal. A river or a strip of
  marsh that costs the same wherever it's crossed bends a way too, by up to 11 cells on 20 by 20.
- **Is a key that takes a minute a "hang" under rule 12?** The first review asked this of 8 s.
  README.md admits that a reroute searches many times, but its times are all native, and the longest
  is 5 s. Take the million hexagons of `obstacles()` in test/large.stet, point at the halting cell
  (0,500), and press south. The reroute drops just one cell of the route. It took 11 s natively and
  82 s in JavaScript, ten times as long as `range()` of the whole board. The same case took 55 s
  natively on 2000 by 2000, and on 256 by 256 it took 0.5 s natively and 2 s in JavaScript.
- **Do large boards have to fit in JavaScript?** A toll on every crossing of 1700 by 1700 hexagons
  ended the process, out of memory at 4 GB. Natively it ran in under 3 s.
- **Should a game be able to save or send a route's cells?** `json.encode(route.cells)` doesn't
  compile, nor does JSON for a record that holds Cells, and the game can't add the missing line for
  Cell itself. It has to convert each cell, as to `(x, y)`. The spec doesn't ask for this.

### What was tried, with no fault found
All of it was done from separate programs that import the package.
- 1,500 random games of 40 events, with costs, tolls and budgets around 2^31, 2^53 and the largest
  Int. The development, optimized, JavaScript and WebAssembly builds printed the same. Each event
  was also previewed on a copy, and some were undone. No copy changed another.
- 42,000 jumps on all five layouts, with walls, marsh, cheap cells, closed crossings, tolls or
  halting cells scattered beside a clear straight line. No way strayed more than 0.71 of a cell.
- test/large.stet in JavaScript and WebAssembly, and 64 tasks drawing routes on one board.
- A negative cost from a named function and from a Map, and a negative size. Each stopped at the
  caller's line. Building a Route with `..` from outside is refused, and a start at the ends of Int
  fails with `BadStart`.
- `stet release` of the README's first example, and `stet prove deps` there.
