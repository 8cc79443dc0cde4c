// Finds where a route has to branch off to get to the pointer, and the way on from there.
part of route

// A way that leaves the route at one of its cells.
data Branch { at: Size, way: List<Cell> }

// Finds the longest beginning of the route that can still reach a goal that isn't on its last leg.
fn Route.last_branch_to(self, spent: Cost, goal: Cell) -> Branch? {
  proved require spent == @board.spec_cost_along(@cells)
  proved require @board.has(goal) and goal != @end()
  claim if result is some(branch) {
    @is_branch_to(branch, goal) and @none_reach(branch.at + 1, goal)
  }

  claim if result is none { @none_reach(@anchor(), goal) }

  // Each search may look at the whole range, so only a reroute that drops more than two cells may
  // take more than three.
  claim Route.way_from.calls.size <= 3 or (result is some(branch) and branch.at < @cells.size - 3)

  last = @cells.size - 1
  if not @is_halted() and @way_from(spent, last, goal) is some(way) {
    return Branch { at: last, way }
  }

  if last == @anchor() { return none }

  // If one beginning can reach the goal then so can each shorter one, by following the route. So a
  // binary search finds the longest. It begins near the end, so that dropping a cell or two is
  // quick however long the route is.
  near = max(last - 2, @anchor())
  var (best, too_far) = match @way_from(spent, near, goal) {
    some(way) => (Branch { at: near, way }, last)
    none if near == @anchor() => return none
    none => (Branch { at: @anchor(), way: try @way_from(spent, @anchor(), goal) }, near)
  }

  while too_far - best.at > 1 {
    // The longest beginning ends at or after the best so far, and before `too_far`.
    invariant @is_branch_to(best, goal) and @none_reach(too_far, goal) and best.at < too_far <= last
    invariant too_far <= last - 2 or Route.way_from.calls.size + (too_far - best.at) <= 4

    middle = best.at + (too_far - best.at) / 2
    match @way_from(spent, middle, goal) {
      some(way) => best = Branch { at: middle, way }
      none => too_far = middle
    }
  }

  best
}

// Returns the cheapest way to the goal that could follow the route's cells up to `at`.
fn Route.way_from(self, spent: Cost, at: Size, goal: Cell) -> List<Cell>? {
  require @anchor() <= at < @cells.size
  proved require spent == @board.spec_cost_along(@cells)
  proved require @board.has(goal) and not @halts_at(at)
  claim if result is some(way) {
    @is_best_way(at, way) and way[way.size - 1] == goal and search.has_no_repeats(way)
  }

  claim if result is some(way) { @prefers_straight(at, way) }
  claim if result is none { @none_reach(at, goal) }

  // An importer's proof needs this step, to see that a beginning is within the budget too.
  proof cost_along_splits(@board, @cells, at)

  // Only what's dropped is added up, since the part that's pinned may be far longer than a search.
  allowance = @budget - spent + @board.cost_along(@cells[at..])
  way = search.cheapest_way(@board, @cells[@anchor()..at + 1], allowance, goal)
  proof later_beginnings_reach_less(self, at, goal)
  way
}
