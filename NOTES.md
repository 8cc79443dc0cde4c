# Notes

## Open questions about the spec
- **Is a limit of three searches enough for a short reroute?** The ticket asks for at most three
  times as long as listing the range. Dropping two cells takes three searches: from the end, from
  the cell before it, and from the cell that's kept. Each can take a little longer than the listing,
  so a jump from corner to corner, with a budget that only just pays for it, took up to 3.9 times as
  long. Here that's accepted, since doing better would take a different kind of search.

## Rules that must always hold
1. My route begins at my starting cell, and is a chain of adjacent passable cells. Squares that
   touch only at a corner aren't adjacent.
2. My route never takes a closed crossing, and never goes on from a halting cell that it entered.
3. The cost that I'm shown is its cells plus its tolls, and is never over my budget.
4. If the cell that I point at can be reached, the route ends there. If it can't, the route stays
   as it was.
5. A step that I trace from the route's end is taken if it's allowed and affordable, even where
   going round is cheaper. After a pin is removed, a pointer beside the route's end gets that very
   step too.
6. My detours are kept while I can afford them: a reroute keeps the longest beginning of my route
   that can still reach the pointer.
7. From my last pin on, my route never visits a cell twice. So a beginning can reach the pointer
   only by a way that doesn't cross that part of it.
8. Moving back onto an unpinned part of the route cuts it off there and refunds its tolls, even
   against a one-way crossing.
9. Nothing up to my last pin changes until I remove the pin, or insist on a budget that can't pay to
   reach it. Moving onto that part goes on over it by real steps, which must be open and paid for.
10. The arrow and the reachable cells that I'm shown agree with the route. The cells "still
    reachable" are those that it can go on to from its end, so a halted route has none.
11. Pointing at a cell that's shown as still reachable extends my route to it, at exactly the cost
    shown.
12. No move of my mouse, and no key, makes the game hang or panic.
13. If my route ends at the pointer and I can still afford it, a new budget leaves it exactly as I
    drew it.
14. Setting the budget that I already have changes nothing.
15. What README.md tells my game to do, when an enemy moves or a budget is refused, gives the
    answers that it promises. After an enemy moves, they're those of a board that's made afresh.
16. Setting a budget that can't pay for my route up to its last pin is refused, and changes nothing.
17. Insisting on a budget is never refused. Afterwards my route is a beginning of what I drew, or it
    ends at the pointer. Every pin that the budget can pay for stays, with the route up to it.
18. Where a budget wouldn't have been refused, insisting on it does just what setting it does.
19. If the straight way is allowed and as cheap as any, it's the way that a jump or a reroute adds.
    That's the way that a jump takes between the same cells on a board of the same layout and size,
    where every cell costs 1 and nothing is in the way.
20. A reroute that drops only the last cell or two searches at most three times, however long my
    route is, and should take at most three times as long as listing the range.

## Other rules that a user would notice
- Where the straight way is barred or dearer, a cheapest way with the fewest steps is added.
- A detour that a reroute dropped doesn't come back when the pointer does, and one that a lower
  budget dropped doesn't come back with a higher one.
- A new budget first cuts the route back to its longest beginning that's affordable. Cut or not, the
  route then follows the pointer, which doesn't move. Starting again keeps the new budget.
- The pointer may rest on an impassable cell or out of reach, and arrow keys go on from there. It
  passes over closed crossings freely. It never leaves the board: an event off the board changes
  nothing.
- On squares, a slanting arrow moves the pointer across a corner, and the gap is bridged. On
  hexagons, an arrow towards a corner goes to the neighbor in the same row or column.
- `pin` pins the route's end even if the pointer is elsewhere. It does nothing at the start, twice
  in one place or on a halted route, and returns false, as `unpin` does when there's no pin.
- `reachable()` leaves out the route's end, and `range()` includes the last pin or the start.
- A step whose cell and toll add up to more than an Int holds is unaffordable.
- A route may leave a halting cell that it starts on, and halts if it comes back there after a pin.
  Removing the pin removes that loop, so the route may leave again.
- A halting mark on an impassable cell is dropped, so it isn't read back. A crossing into or out of
  an impassable cell is read back as it was given.
