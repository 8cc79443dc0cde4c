# Notes

## Rules that must always hold
1. My route begins at my starting cell, and is a chain of adjacent passable cells. Squares that
   touch only at a corner aren't adjacent. It never takes a closed crossing, and never goes on from
   a halting cell that it entered.
2. The cost that I'm shown is the route's cells plus its tolls, and is never over my budget.
3. If the cell that I point at can be reached, the route ends there. If it can't, the route stays
   as it was.
4. A step that I trace from the route's end is taken if it's allowed and affordable, even where
   going round is cheaper. After a pin is removed, a pointer beside the route's end gets that very
   step too.
5. My detours are kept while I can afford them: a reroute keeps the longest beginning of my route
   that can still reach the pointer. From my last pin on, my route never visits a cell twice, so a
   beginning can reach the pointer only by a way that doesn't cross that part of it.
6. If the straight way is allowed and as cheap as any, it's the way that a jump or a reroute adds.
   That's the way that a jump takes between the same cells on a board of the same layout and size,
   where every cell costs 1 and nothing is in the way.
7. Moving back onto an unpinned part of the route cuts it off there and refunds its tolls, even
   against a one-way crossing. Moving onto a pinned part goes on over it by real steps, which must
   be open and paid for.
8. A pin stays, with the route up to it, until I remove it or insist on a budget that can't pay to
   reach it. Setting such a budget is refused, and changes nothing. Insisting is never refused, and
   leaves a beginning of what I drew, or a route that ends at the pointer. With any other budget,
   setting and insisting do the same.
9. A budget leaves my route exactly as I drew it, if the route ends at the pointer and I can still
   afford it. Setting the budget that I already have changes nothing at all.
10. The arrow and the reachable cells that I'm shown agree with the route. The cells "still
    reachable" are those that it can go on to from its end, so a halted route has none. Pointing at
    one extends my route to it, at exactly the cost shown.
11. No move of my mouse, and no key, makes the game hang or panic.
12. A short reroute, which drops only the last cell or two, searches at most three times, however
    long my route is.
13. What README.md tells my game to do, when an enemy moves or a budget is refused, gives the
    answers that it promises. After an enemy moves, they're those of a board that's made afresh.

## Other rules that a user would notice
- A detour that a reroute dropped doesn't come back when the pointer does.
- The pointer may rest on an impassable cell or out of reach, and arrow keys go on from there.
- `pin` pins the route's end even if the pointer is elsewhere.
- `unpin` does nothing, and returns false, when there's no pin.
- `range()` includes the last pin, or the start if there's no pin.
- If a route has halted by coming back to its start after a pin, removing the pin removes that loop,
  so the route may leave again.
- A crossing into or out of an impassable cell is read back as it was given.
