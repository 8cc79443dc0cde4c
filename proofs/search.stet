part of search

// Whether a mark is cheaper than a way with this cost, or as cheap and no longer.
spec fn is_as_good(mark: Mark, cost: Int, steps: Int) -> Bool {
  mark.cost < cost or (mark.cost == cost and mark.steps <= steps)
}

// Each mark but the start's is one allowed step on from a better mark.
spec fn Search.are_sound(self, marks: Map<Cell, Mark>) -> Bool {
  marks.get(@start) is some(first)
    and first.cost == 0
    and first.steps == 0
    and every cell, mark in marks {
      mark.cost <= @allowance and (cell == @start or @is_sound_step(marks, cell, mark))
    }
}

spec fn Search.is_sound_step(self, marks: Map<Cell, Mark>, cell: Cell, mark: Mark) -> Bool {
  marks.get(mark.previous) is some(before)
    and (before.cost + @board.spec_step_cost(mark.previous, cell), before.steps + 1)
      <= (mark.cost, mark.steps)
    and grid.are_adjacent(@board.layout, mark.previous, cell)
    and @board.is_open(mark.previous, cell)
    and not @cannot_leave(mark.previous)
    and not @taken.has(cell)
}

// Whether each cell's mark points to the cell before it.
spec fn Search.follows(self, marks: Map<Cell, Mark>, way: [Cell]) -> Bool {
  way.size > 0
    and (every cell in way { marks.has(cell) })
    and every i in 1..way.size { way[i] != @start and marks[way[i]].previous == way[i - 1] }
}

// The way that `way_to` would return.
spec fn Search.marked_way(self, marks: Map<Cell, Mark>, end: Cell) -> [Cell] {
  require @are_sound(marks), marks.has(end)
  decreases (marks[end].cost, marks[end].steps)
  claim @follows(marks, result) and result[0] == @start and result[result.size - 1] == end

  if end == @start { [end] } else { @marked_way(marks, marks[end].previous) + [end] }
}

// The marks get worse all along a way, so it can't come back to a cell.
proof fn marks_lead_to_a_way(search: Search, marks: Map<Cell, Mark>, way: [Cell]) {
  require search.are_sound(marks), search.follows(marks, way), way[0] == search.start
  require search.board.cost(search.start) is not none

  spec last = marks[way[way.size - 1]]
  claim search.board.is_chain(way) and has_no_repeats(way)
  claim (search.board.spec_cost_along(way), way.size - 1) <= (last.cost, last.steps)
  claim every i in 1..way.size { not search.taken.has(way[i]) }
  claim every i in 0..way.size - 1 { is_better(marks[way[i]], last) }

  if way.size > 1 { marks_lead_to_a_way(search, marks, way[..way.size - 1]) }
}

spec fn Search.spec_least_cost_left(self, cell: Cell) -> Int {
  if @goal is some(goal) { @board.spec_least_cost_between(cell, goal) } else { 0 }
}

spec fn Search.steps_left(self, cell: Cell) -> Int {
  if @goal is some(goal) { grid.steps_between(@board.layout, cell, goal) } else { 0 }
}

// If a step into a cell is worth taking after the mark `here`, then its mark is at least that good.
spec fn Search.is_covered(
  self,
  marks: Map<Cell, Mark>,
  from: Cell,
  here: Mark,
  cell: Cell,
) -> Bool {
  cost = here.cost + @board.spec_step_cost(from, cell)
  not @board.is_open(from, cell)
    or @taken.has(cell)
    or cost + @spec_least_cost_left(cell) > @allowance
    or (marks.get(cell) is some(mark) and is_as_good(mark, cost, here.steps + 1))
}

spec fn Search.is_expanded(self, marks: Map<Cell, Mark>, cell: Cell, mark: Mark) -> Bool {
  @cannot_leave(cell) or every next: Cell {
    if grid.are_adjacent(@board.layout, cell, next) { @is_covered(marks, cell, mark, next) }
  }
}

spec fn Search.is_lead_for(self, lead: Lead, cell: Cell, mark: Mark) -> Bool {
  lead.cell == cell
    and lead.cost == mark.cost
    and lead.best_cost == mark.cost + @spec_least_cost_left(cell)
    and lead.best_steps == mark.steps + @steps_left(cell)
}

// A marked cell has been expanded with its present mark, or is waiting to be.
spec fn Search.is_handled(
  self,
  marks: Map<Cell, Mark>,
  leads: [Lead],
  cell: Cell,
  mark: Mark,
) -> Bool {
  @is_expanded(marks, cell, mark) or any lead in leads { @is_lead_for(lead, cell, mark) }
}

// Each lead's cell has a mark, and one that's on the goal promises no more than the goal's mark.
spec fn Search.are_marked(self, leads: [Lead], marks: Map<Cell, Mark>) -> Bool {
  every lead in leads {
    marks.get(lead.cell) is some(mark)
      and (lead.cell != @goal or is_as_good(mark, lead.best_cost, lead.best_steps))
  }
}

spec fn is_in_order(leads: [Lead]) -> Bool { is_heap(leads, comes_first) }

// Whether the goal's mark is as good as any way could be that has come to a cell like this.
spec fn Search.is_beaten(self, marks: Map<Cell, Mark>, cell: Cell, cost: Int, steps: Int) -> Bool {
  @goal is some(goal)
    and marks.get(goal) is some(best)
    and is_as_good(best, cost + @spec_least_cost_left(cell), steps + @steps_left(cell))
}

spec fn Search.are_complete(self, marks: Map<Cell, Mark>) -> Bool {
  every cell, mark in marks {
    @is_expanded(marks, cell, mark) or @is_beaten(marks, cell, mark.cost, mark.steps)
  }
}

// Once a search has ended, a way that could go on to the goal is no better than the mark at its
// end, or else can't improve on the goal's.
proof fn no_way_is_missed(search: Search, marks: Map<Cell, Mark>, way: [Cell]) {
  require search.are_sound(marks), search.are_complete(marks)
  require search.board.is_chain(way), way[0] == search.start
  require every i in 1..way.size { not search.taken.has(way[i]) }

  spec end = way[way.size - 1]
  spec cost = search.board.spec_cost_along(way)
  claim if cost + search.spec_least_cost_left(end) <= search.allowance {
    (marks.get(end) is some(mark) and is_as_good(mark, cost, way.size - 1))
      or search.is_beaten(marks, end, cost, way.size - 1)
  }

  if way.size > 1 {
    no_way_is_missed(search, marks, way[..way.size - 1])
    if search.goal is some(goal) {
      a_step_costs_what_it_gains(search.board, way[way.size - 2], end, goal)
      grid.a_step_gains_at_most_one(search.board.layout, way[way.size - 2], end, goal)
    }
  }
}

// A search ends because each lead is queued for a new mark or a better one.
spec fn Search.progress(self, marks: Map<Cell, Mark>, leads: Int) -> (Int, Int, Int, Int) {
  (@unmarked(marks), sum_of_costs(marks), sum_of_steps(marks), leads)
}

spec fn Search.unmarked(self, marks: Map<Cell, Mark>) -> Int {
  claim if @are_sound(marks) { result >= 0 } by { marks_fit_the_board(self, marks) }

  @board.width * @board.height - marks.size
}

spec fn sum_of_costs(marks: Map<Cell, Mark>) -> Int {
  claim result >= 0

  marks.values().sum(mark => mark.cost)
}

spec fn sum_of_steps(marks: Map<Cell, Mark>) -> Int {
  claim result >= 0

  marks.values().sum(mark => mark.steps)
}

proof fn marks_fit_the_board(search: Search, marks: Map<Cell, Mark>) {
  require search.are_sound(marks)
  claim marks.size <= search.board.width * search.board.height

  spec width = search.board.width
  pigeonhole_in_range(marks.keys(), cell => cell.y * width + cell.x, 0, width * search.board.height)
}

// A mark has no more steps than there are better marks, so counting steps can't overflow.
spec fn are_ranked(marks: Map<Cell, Mark>) -> Bool {
  opaque
  every _, mark in marks { mark.steps <= rank(marks, mark) }
}

spec fn rank(marks: Map<Cell, Mark>, mark: Mark) -> Int {
  claim 0 <= result <= marks.size

  marks.values().count(other => is_better(other, mark))
}

proof fn marks_stay_ranked(
  before: Map<Cell, Mark>,
  after: Map<Cell, Mark>,
  from: Cell,
  cell: Cell,
  mark: Mark,
) {
  require are_ranked(before), before.has(from), is_better(before[from], mark)
  require mark.steps == before[from].steps + 1
  require not before.has(cell) or is_better(mark, before[cell])
  require after.entry_list() == map_with_entry(before.entry_list(), cell, mark)
  claim are_ranked(after)

  prove every other: Mark { rank(before, other) <= rank(after, other) }
}
