part of search

// Each mark but the start's is one allowed step on from a better mark.
spec fn Search.are_sound(self, marks: Map<Cell, Mark>) -> Bool {
  marks.get(@start) is some(first)
    and first.cost == 0
    and first.steps == 0
    and every cell, mark in marks {
      mark.cost <= @allowance and (cell == @start or @is_sound_step(marks, cell, mark))
    }
}

spec fn Search.is_sound_step(self, marks: Map<Cell, Mark>, cell: Cell, mark: Mark) -> Bool {
  marks.get(mark.previous) is some(before)
    and is_better(before, mark)
    and before.cost + @board.price(cell) <= mark.cost
    and grid.are_adjacent(@board.layout, mark.previous, cell)
    and @board.cost(cell) is not none
    and not @taken.has(cell)
}

// Whether each cell's mark points to the cell before it.
spec fn Search.follows(self, marks: Map<Cell, Mark>, way: [Cell]) -> Bool {
  way.size > 0
    and (every cell in way { marks.has(cell) })
    and every i in 1..way.size { way[i] != @start and marks[way[i]].previous == way[i - 1] }
}

// The way that `way_to` would return.
spec fn Search.marked_way(self, marks: Map<Cell, Mark>, end: Cell) -> [Cell] {
  require @are_sound(marks), marks.has(end)
  decreases (marks[end].cost, marks[end].steps)
  claim @follows(marks, result) and result[0] == @start and result[result.size - 1] == end

  if end == @start { [end] } else { @marked_way(marks, marks[end].previous) + [end] }
}

// The marks get worse all along a way, so it can't come back to a cell.
proof fn marks_lead_to_a_way(search: Search, marks: Map<Cell, Mark>, way: [Cell]) {
  require search.are_sound(marks), search.follows(marks, way), way[0] == search.start
  require search.board.cost(search.start) is not none
  claim search.board.is_chain(way) and has_no_repeats(way)
  claim search.board.total(way) <= marks[way[way.size - 1]].cost
  claim every i in 1..way.size { not search.taken.has(way[i]) }
  claim every i in 0..way.size - 1 { is_better(marks[way[i]], marks[way[way.size - 1]]) }

  if way.size > 1 { marks_lead_to_a_way(search, marks, way[..way.size - 1]) }
}

spec fn Search.estimate(self, cell: Cell) -> Int {
  if @goal is some(goal) { @board.estimate(cell, goal) } else { 0 }
}

// If a step into a cell is worth taking once `spent` is gone, then its mark is at least that good.
spec fn Search.is_covered(self, marks: Map<Cell, Mark>, spent: Int, cell: Cell) -> Bool {
  cost = spent + @board.price(cell)
  @board.cost(cell) is none
    or @taken.has(cell)
    or cost + @estimate(cell) > @allowance
    or (marks.get(cell) is some(mark) and mark.cost <= cost)
}

spec fn Search.is_expanded(self, marks: Map<Cell, Mark>, cell: Cell, cost: Int) -> Bool {
  every next: Cell {
    if grid.are_adjacent(@board.layout, cell, next) { @is_covered(marks, cost, next) }
  }
}

// A marked cell has been expanded at its present cost, or is waiting to be.
spec fn Search.is_handled(
  self,
  marks: Map<Cell, Mark>,
  leads: [Lead],
  cell: Cell,
  cost: Int,
) -> Bool {
  @is_expanded(marks, cell, cost) or any lead in leads { lead.cell == cell and lead.cost == cost }
}

spec fn are_marked(leads: [Lead], marks: Map<Cell, Mark>) -> Bool {
  every lead in leads { marks.has(lead.cell) }
}

spec fn Search.are_complete(self, marks: Map<Cell, Mark>) -> Bool {
  every cell, mark in marks { @is_expanded(marks, cell, mark.cost) }
}

// Once the queue is empty, the marks are as good as any way that could go on to the goal.
proof fn no_way_is_missed(search: Search, marks: Map<Cell, Mark>, way: [Cell]) {
  require search.are_sound(marks), search.are_complete(marks)
  require search.board.is_chain(way), way[0] == search.start
  require every i in 1..way.size { not search.taken.has(way[i]) }

  spec end = way[way.size - 1]
  claim if search.board.total(way) + search.estimate(end) <= search.allowance {
    marks.get(end) is some(mark) and mark.cost <= search.board.total(way)
  }

  if way.size > 1 {
    no_way_is_missed(search, marks, way[..way.size - 1])
    if search.goal is some(goal) {
      a_step_costs_what_it_gains(search.board, way[way.size - 2], end, goal)
    }
  }
}
