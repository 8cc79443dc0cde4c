# Notes

## Open questions about the spec
- **May a route cross itself?** The spec says only that moving back onto an unpinned part cuts the
  route. Here the part from the last pin on never visits a cell twice, so a beginning "can still
  reach the pointer" only by a way that doesn't cross that part of it. Otherwise a pointer that
  jumped behind the start would draw a route that goes out and comes back over itself.
- **What does moving onto a pinned part do?** Here the route goes on over it, and pays for those
  cells again. That's how a person draws a trip into a dead end and out again.
- **Which cells are "still reachable"?** Here they're the ones that the route can go on to from its
  end. The cells that a reroute could reach are offered too, under another name.
- **Are squares that touch at a corner adjacent?** Here they aren't.

## Rules that must always hold
1. My route begins at my starting cell, and is a chain of adjacent passable cells.
2. The cost that I'm shown is what its cells cost to enter, and is never over my budget.
3. If the cell that I point at can be reached, the route ends there. If it can't, the route stays
   as it was.
4. My detours are kept while I can afford them: a reroute keeps the longest beginning of my route
   that can still reach the pointer.
5. Moving back onto an unpinned part of the route cuts it off there.
6. Nothing up to my last pin changes until I remove the pin.
7. The arrow and the reachable cells that I'm shown agree with the route.
8. No move of my mouse, and no key, makes the game hang or panic.

## Other rules that a user would notice
- Of equally cheap ways, the one with the fewest steps is added. On open ground it follows the
  straight line to the pointer.
- A detour that a reroute dropped doesn't come back when the pointer does.
- The pointer may rest on a wall or out of reach, and arrow keys go on from there. It never leaves
  the board: an event off the board changes nothing.
- On squares, a slanting arrow moves the pointer across a corner, and the gap is bridged. On
  hexagons, an arrow towards a corner goes to the neighbor in the same row or column.
- `pin` pins the route's end even if the pointer is elsewhere. It does nothing at the start or twice
  in one place, and returns false, as `unpin` does when there's no pin.
- `reachable()` leaves out the route's end, and `range()` includes the last pin or the start.
