// Finds where a route has to branch off to get to the pointer, and the way on from there.
//
// If one beginning of the route can reach a goal then so can each shorter one, by following the
// route. So a few searches find the longest, and each may look at the whole range.
part of route

// A *short* reroute drops at most this many cells. It may search once from each cell that could be
// the last that it keeps, however long the route is.
const short_drop = 2
const short_searches = short_drop + 1

// README.md promises these numbers, so they aren't there to be tuned.
claim short_drop == 2 and short_searches == 3

// A way that leaves the route at one of its cells.
data Branch { at: Size, way: List<Cell> }

// Finds the longest beginning of the route that can still reach a goal that isn't on its last leg.
fn Route.last_branch_to(self, whole_cost: Cost, goal: Cell) -> Branch? {
  proved require whole_cost == @board.spec_cost_along(@cells)
  proved require @board.has(goal) and goal != @end()
  claim if result is some(branch) {
    @is_branch_to(branch, goal) and @none_reach(branch.at + 1, goal)
  }

  claim if result is none { @none_reach(@anchor(), goal) }
  claim Route.way_from.calls.size <= short_searches
    or (result is some(branch) and @cells.size - 1 - branch.at > short_drop)

  // Try the whole route, then the least that a short reroute keeps, and then the least that any
  // does. The answer is between the first of those that reaches the goal and the one before it.
  last = @cells.size - 1
  var too_far = if @is_halted() { last } else { last + 1 }
  for at in [last, max(last - short_drop, @anchor()), @anchor()] {
    if at >= too_far { continue }
    if @way_from(at, whole_cost, goal) is some(way) {
      return @last_branch_between(Branch { at, way }, too_far, whole_cost, goal)
    }

    too_far = at
  }

  none
}

// Finds the same by a binary search, given one branch to the goal and a position that's too far.
fn Route.last_branch_between(
  self,
  take first: Branch,
  too_far: Size,
  whole_cost: Cost,
  goal: Cell,
) -> Branch {
  proved require whole_cost == @board.spec_cost_along(@cells) and @board.has(goal)
  proved require @is_branch_to(first, goal) and @none_reach(too_far, goal)
  proved require first.at < too_far <= @cells.size

  // The route's end may be halted, so it's never one of the positions between the two.
  proved require too_far < @cells.size or first.at == @cells.size - 1
  claim @is_branch_to(result, goal) and @none_reach(result.at + 1, goal) and result.at < too_far

  // No position between the two is tried twice.
  claim Route.way_from.calls.size < too_far - old first.at

  var best = first, limit = too_far
  while limit - best.at > 1 {
    invariant @is_branch_to(best, goal)
      and @none_reach(limit, goal)
      and old first.at <= best.at < limit <= too_far
    invariant Route.way_from.calls.size + (limit - best.at) <= too_far - old first.at

    middle = best.at + (limit - best.at) / 2
    match @way_from(middle, whole_cost, goal) {
      some(way) => best = Branch { at: middle, way }
      none => limit = middle
    }
  }

  best
}

// Returns the cheapest way to the goal that could follow the route's cells up to `at`.
fn Route.way_from(self, at: Size, whole_cost: Cost, goal: Cell) -> List<Cell>? {
  require @anchor() <= at < @cells.size
  proved require whole_cost == @board.spec_cost_along(@cells)
  proved require @board.has(goal) and not @halts_at(at)
  claim if result is some(way) {
    @is_best_way(at, way) and way[way.size - 1] == goal and search.has_no_repeats(way)
  }

  claim if result is some(way) { @prefers_straight(at, way) }
  claim if result is none { @none_reach(at, goal) }

  // Only what's dropped is added up, since the part that's pinned may be far longer than a search.
  spent = whole_cost - @board.cost_along(@cells[at..])
  way = search.cheapest_way(@board, @cells[@anchor()..at + 1], @allowance_after(at, spent), goal)
  proof later_beginnings_reach_less(self, at, goal)
  way
}
