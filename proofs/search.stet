part of search

// Each mark but the start's is one allowed step on from a better mark.
spec fn Search.are_sound(self, marks: Map<Cell, Mark>) -> Bool {
  marks.get(@start) is some(first)
    and first.cost == 0
    and first.steps == 0
    and every cell, mark in marks {
      mark.cost <= @allowance and (cell == @start or @is_sound_step(marks, cell, mark))
    }
}

spec fn Search.is_sound_step(self, marks: Map<Cell, Mark>, cell: Cell, mark: Mark) -> Bool {
  marks.get(mark.previous) is some(before)
    and is_better(before, mark)
    and before.cost + @board.price(cell) <= mark.cost
    and grid.are_adjacent(@board.layout, mark.previous, cell)
    and @board.cost(cell) is not none
    and not @taken.has(cell)
}

// Whether each cell's mark points to the cell before it.
spec fn Search.follows(self, marks: Map<Cell, Mark>, way: [Cell]) -> Bool {
  way.size > 0
    and (every cell in way { marks.has(cell) })
    and every i in 1..way.size { way[i] != @start and marks[way[i]].previous == way[i - 1] }
}

// The marks get worse all along a way, so it can't come back to a cell.
proof fn marks_lead_to_a_way(search: Search, marks: Map<Cell, Mark>, way: [Cell]) {
  require search.are_sound(marks), search.follows(marks, way), way[0] == search.start
  require search.board.cost(search.start) is not none
  claim search.board.is_chain(way) and has_no_repeats(way)
  claim search.board.total(way) <= marks[way[way.size - 1]].cost
  claim every i in 1..way.size { not search.taken.has(way[i]) }
  claim every i in 0..way.size - 1 { is_better(marks[way[i]], marks[way[way.size - 1]]) }

  if way.size > 1 { marks_lead_to_a_way(search, marks, way[..way.size - 1]) }
}
