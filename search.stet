// Finds the cheapest way on from the end of a leg, which is the part of a route since its last pin.
// A way begins with the leg's last cell, and then never enters the leg. It may leave that cell even
// if it's halting, so a route that has halted doesn't search from its end.
//
// This is the A* algorithm. It keeps its marks in a Map, so its work depends on the cells that it
// looks at, and not on the size of the board.
part straight, terms/search, terms/straight, proofs/search, proofs/straight

import ./board {
  Board, Cost, a_step_costs_what_it_gains, no_chain_is_shorter_than_the_distance, cost_along_splits,
}
import ./grid { Cell }

// The best way to a cell that has been found so far.
data Mark { cost: Cost, steps: Size, previous: Cell }

// A cell whose neighbors are still to be looked at.
data Lead {
  cell: Cell,
  cost: Cost,
  // The least that a whole way through this cell could cost, and its fewest steps.
  best_cost: i128,
  best_steps: Int,
  steps_left: Int,
  drift: i128,
}

// The order in which leads are followed. It decides between equally good ways only where the
// straight way is barred or dearer, since `cheapest_way` otherwise returns that. Among equal leads,
// the search presses on with the one that's nearest to the goal, and then to the line between the
// ends, so that a way round an obstacle doesn't stray far. The cell settles any last tie.
fn comes_first(a: Lead, b: Lead) -> Bool {
  (a.best_cost, a.best_steps, a.steps_left, a.drift, a.cell.y, a.cell.x)
    < (b.best_cost, b.best_steps, b.steps_left, b.drift, b.cell.y, b.cell.x)
}

// With no goal, a search marks all the cells that it can afford.
type Search { board: Board, start: Cell, taken: Set<Cell>, allowance: Cost, goal: Cell? }
  claim @board.has(@start) and if @goal is some(goal) { @board.has(goal) }

fn Search.new(take board: Board, leg: [Cell], allowance: Cost, goal: Cell?) -> Search {
  require leg.size > 0
  proved require board.is_chain(leg) and if goal is some(cell) { board.has(cell) }

  Search { board, start: leg[leg.size - 1], taken: Set.of(leg), allowance, goal }
}

// Returns the cheapest way to the goal, and of those the shortest, or none if there's no way that
// costs at most the allowance. If the straight way is allowed and as cheap as any, it returns that.
pub fn cheapest_way(board: Board, leg: [Cell], allowance: Cost, goal: Cell) -> List<Cell>? {
  require leg.size > 0
  proved require board.is_chain(leg) and board.has(goal)
  claim if result is some(way) {
    is_way(board, leg, allowance, way) and way[way.size - 1] == goal and has_no_repeats(way)
  }

  claim if result is some(way) { is_best_way(board, leg, allowance, way) }
  claim if result is some(way) { prefers_straight(board, leg, way) }
  claim if result is none {
    every way: Way {
      not (is_way(board, leg, allowance, way.cells) and way.cells.last() == goal)
    }
  }

  search = Search(board, leg, allowance, goal)
  marks = search.explore()
  prove every other: Way {
    if is_way(board, leg, allowance, other.cells) and other.cells.last() == goal {
      marks.get(goal) is some(mark)
        and is_as_good(mark, board.spec_cost_along(other.cells), other.cells.size - 1)
        and grid.steps_between(board.layout, search.start, goal) < other.cells.size
    }
  } by {
    no_way_is_missed(search, marks, other.cells)
    no_chain_is_shorter_than_the_distance(board, other.cells, 0)
  }

  best = try marks.get(goal)

  // The marks give the least cost, but may lead along another way than the straight one that's as
  // cheap. That's because a search puts off a toll that every way has to pay, as on a slope.
  if search.straight_way_within(goal, best.cost) is some(straight) { return straight }

  way = search.way_to(marks, goal)
  proof marks_lead_to_a_way(search, marks, way)
  way
}

// Returns each cell that a way can end on within the allowance, with the least that the way costs
// added to `spent`.
pub fn costs_within(board: Board, leg: [Cell], allowance: Cost, spent: Cost) -> Map<Cell, Cost> {
  require leg.size > 0
  proved require board.is_chain(leg) and spent + allowance <= Int.max_value()
  claim every way: Way {
    if is_way(board, leg, allowance, way.cells) {
      result.get(way.cells[way.cells.size - 1]) is some(cost)
        and cost <= spent + board.spec_cost_along(way.cells)
    }
  }

  claim every cell, cost in result {
    any way: Way {
      is_way(board, leg, allowance, way.cells)
        and way.cells.last() == cell
        and spent + board.spec_cost_along(way.cells) <= cost
    }
  }

  search = Search(board, leg, allowance, none)
  marks = search.explore()
  prove every way: Way {
    if is_way(board, leg, allowance, way.cells) {
      marks.get(way.cells[way.cells.size - 1]) is some(mark)
        and mark.cost <= board.spec_cost_along(way.cells)
    }
  } by {
    no_way_is_missed(search, marks, way.cells)
  }

  prove every cell, mark in marks {
    spec way = Way { cells: search.marked_way(marks, cell) }
    is_way(board, leg, allowance, way.cells)
      and way.cells.last() == cell
      and board.spec_cost_along(way.cells) <= mark.cost
  } by {
    marks_lead_to_a_way(search, marks, search.marked_way(marks, cell))
  }

  var costs = Map<Cell, Cost>()
  for cell, mark in marks {
    invariant every other: Cell {
      if marks.has(other) and not _rest.has(other) {
        costs.get(other) is some(cost) and cost == spent + marks[other].cost
      } else {
        not costs.has(other)
      }
    }

    costs[cell] = spent + mark.cost
  }

  costs
}

// Marks cells until it has the best way to the goal, or there are no more that it can afford.
fn Search.explore(self) -> Map<Cell, Mark> {
  claim @are_sound(result) and @are_complete(result)

  var marks = Map<Cell, Mark>(), leads = Heap<Lead>(), swept_size = 0
  marks[@start] = Mark { cost: 0, steps: 0, previous: @start }
  leads.push(@lead_at(@start, marks[@start]), comes_first)

  while leads.pop(comes_first) is some(lead) {
    decreases (@unmarked(marks), sum_of_costs(marks), sum_of_steps(marks), leads.size)
    invariant @are_sound(marks) and @are_marked(leads.items(), marks)
    invariant is_in_order(leads.items()) and are_ranked(marks)
    invariant every cell, mark in marks { @is_handled(marks, leads.items(), cell, mark) }

    if lead.cell == @goal { break }

    if is_stale(lead, marks) { continue }
    @expand(lead.cell, edit marks, edit leads)

    // On even ground, stale leads would pile up behind the others and make each pop slow.
    if leads.size > 2 * swept_size {
      drop_stale(edit leads, marks)
      swept_size = leads.size
    }
  }

  marks
}

// A cell is queued again when a cheaper way to it is found, and its older lead is then stale.
fn is_stale(lead: Lead, marks: Map<Cell, Mark>) -> Bool {
  proved require marks.has(lead.cell)

  marks[lead.cell].cost < lead.cost
}

fn drop_stale(edit leads: Heap<Lead>, marks: Map<Cell, Mark>) {
  proved require every lead in leads.items() { marks.has(lead.cell) }
  claim is_in_order(leads.items()) and leads.size <= old leads.size
  claim every lead in leads.items() { (old leads).items().has(lead) }
  claim every lead in (old leads).items() { is_stale(lead, marks) or leads.items().has(lead) }

  fresh = leads.unordered().filter(lead => not is_stale(lead, marks))

  // An importer's proof needs this step, to see that no other lead is lost.
  prove every lead in leads.items() { is_stale(lead, marks) or fresh.has(lead) }
  leads = Heap.of(fresh, comes_first)
}

// Marks and queues each neighbor of a cell, if the way through that cell is its best so far.
fn Search.expand(self, from: Cell, edit marks: Map<Cell, Mark>, edit leads: Heap<Lead>) {
  proved require @are_sound(marks) and @are_marked(leads.items(), marks) and marks.has(from)
  proved require is_in_order(leads.items()) and are_ranked(marks)
  proved require every cell, mark in marks {
    cell == from or @is_handled(marks, leads.items(), cell, mark)
  }

  claim @are_sound(marks) and @are_marked(leads.items(), marks) and is_in_order(leads.items())
  claim every cell, mark in marks { @is_handled(marks, leads.items(), cell, mark) }
  claim are_ranked(marks)
  claim @progress(marks, leads.size) <= @progress(old marks, old leads.size)

  if @cannot_leave(from) { return }

  here = marks[from]
  neighbors = grid.neighbors(@board.layout, from)
  for at, cell in neighbors {
    invariant @are_sound(marks) and @are_marked(leads.items(), marks) and marks.get(from) == here
    invariant is_in_order(leads.items()) and are_ranked(marks)
    invariant @progress(marks, leads.size) <= @progress(old marks, old leads.size)
    invariant every done in neighbors[..at] { @is_covered(marks, from, here, done) }
    invariant every other, mark in marks {
      other == from or @is_handled(marks, leads.items(), other, mark)
    }

    price = @board.step_cost(from, cell) else continue
    if price > @allowance - here.cost { continue }

    mark = Mark { cost: here.cost + price, steps: here.steps + 1, previous: from }
    if marks.get(cell) is some(known) and not is_better(mark, known) { continue }
    if @taken.has(cell) or @least_cost_left(cell) > @allowance - mark.cost { continue }
    spec earlier = marks
    marks[cell] = mark
    proof marks_stay_ranked(earlier, marks, from, cell, mark)
    leads.push(@lead_at(cell, mark), comes_first)
  }
}

// A way never goes on from a halting cell, unless that's where it begins.
fn Search.cannot_leave(self, cell: Cell) -> Bool { @board.is_halting(cell) and cell != @start }

fn is_better(a: Mark, b: Mark) -> Bool {
  a.cost < b.cost or (a.cost == b.cost and a.steps < b.steps)
}

fn Search.least_cost_left(self, cell: Cell) -> i128 {
  proved require @board.has(cell)
  claim result == @spec_least_cost_left(cell)

  @board.least_cost_between(cell, @goal else return 0)
}

fn Search.lead_at(self, cell: Cell, mark: Mark) -> Lead {
  proved require @board.has(cell)
  claim @is_lead_for(result, cell, mark)

  target = @goal else cell
  steps_left = grid.distance(@board.layout, cell, target)
  Lead {
    cell,
    cost: mark.cost,
    best_cost: @least_cost_left(cell) + mark.cost,
    best_steps: mark.steps + steps_left,
    steps_left,
    drift: grid.drift(@board.layout, @start, target, cell),
  }
}

// Follows the marks back from a cell to the start.
fn Search.way_to(self, marks: Map<Cell, Mark>, end: Cell) -> List<Cell> {
  proved require @are_sound(marks) and marks.has(end)
  claim @follows(marks, result) and result[0] == @start and result[result.size - 1] == end

  var backward: List<Cell> = [end], cell = end
  while cell != @start {
    decreases (marks[cell].cost, marks[cell].steps)
    invariant backward.size > 0 and backward[0] == end and backward[backward.size - 1] == cell
    invariant every earlier in backward { marks.has(earlier) }
    invariant every i in 1..backward.size {
      backward[i - 1] != @start and marks[backward[i - 1]].previous == backward[i]
    }

    cell = marks[cell].previous
    backward.push(cell)
  }

  backward.reversed()
}
