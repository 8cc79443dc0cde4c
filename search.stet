// Finds the cheapest way on from the end of a leg, which is the part of a route since its last pin.
// A way begins with the leg's last cell, and then never enters the leg.
//
// This is the A* algorithm. It keeps its marks in a Map, so its work depends on the cells that it
// looks at, and not on the size of the board.
import ./board { Board, Cost }
import ./grid { Cell, Direction }

// The best way to a cell that has been found so far.
data Mark { cost: Cost, steps: Size, previous: Cell }

// A cell whose neighbors are still to be looked at.
data Lead {
  cell: Cell,
  cost: Cost,
  // The least that a whole way through this cell could cost, and its fewest steps.
  best_cost: i128,
  best_steps: Int,
  steps_left: Int,
  drift: i128,
}

// Among equally good ways, the search presses on with the one that's nearest to the goal and to
// the straight line, since that's where a quick pointer went. The cell settles any last tie.
fn comes_first(a: Lead, b: Lead) -> Bool {
  (a.best_cost, a.best_steps, a.steps_left, a.drift, a.cell.y, a.cell.x)
    < (b.best_cost, b.best_steps, b.steps_left, b.drift, b.cell.y, b.cell.x)
}

// Returns the cheapest way to the goal, and of those the shortest, or none if there's no way that
// costs at most the allowance.
pub fn cheapest_way(board: Board, leg: [Cell], allowance: Cost, goal: Cell) -> List<Cell>? {
  require leg.size > 0

  marks = explore(board, leg, allowance, goal)
  if marks.has(goal) { way_to(marks, leg[leg.size - 1], goal) } else { none }
}

// Returns each cell that a way can end on within the allowance, with the least that the way costs
// added to `spent`.
pub fn costs_within(board: Board, leg: [Cell], allowance: Cost, spent: Cost) -> Map<Cell, Cost> {
  require leg.size > 0

  var costs = Map<Cell, Cost>()
  for cell, mark in explore(board, leg, allowance, none) { costs[cell] = spent + mark.cost }
  costs
}

// Marks cells until it has the best way to the goal. With no goal, it marks all that it can afford.
fn explore(board: Board, leg: [Cell], allowance: Cost, goal: Cell?) -> Map<Cell, Mark> {
  require leg.size > 0

  start = leg[leg.size - 1]
  taken = Set.of(leg)
  var marks = Map<Cell, Mark>(), leads = Heap<Lead>()
  marks[start] = Mark { cost: 0, steps: 0, previous: start }
  leads.push(lead_at(board, start, goal, start, marks[start]), comes_first)

  while leads.pop(comes_first) is some(lead) {
    if lead.cell == goal { break }
    here = marks[lead.cell]
    if here.cost < lead.cost { continue }

    for side in Direction.all {
      if not grid.has_side(board.layout, side) { continue }
      cell = grid.next_cell(board.layout, lead.cell, side)
      price = board.cost(cell) else continue
      if least_cost_left(board, cell, goal) + here.cost + price > allowance { continue }

      mark = Mark { cost: here.cost + price, steps: here.steps + 1, previous: lead.cell }
      if marks.get(cell) is some(known) and not is_better(mark, known) { continue }
      if taken.has(cell) { continue }
      marks[cell] = mark
      leads.push(lead_at(board, start, goal, cell, mark), comes_first)
    }
  }

  marks
}

fn is_better(a: Mark, b: Mark) -> Bool { (a.cost, a.steps) < (b.cost, b.steps) }

fn least_cost_left(board: Board, cell: Cell, goal: Cell?) -> i128 {
  board.least_cost_between(cell, goal else return 0)
}

fn lead_at(board: Board, start: Cell, goal: Cell?, cell: Cell, mark: Mark) -> Lead {
  target = goal else cell
  steps_left = grid.distance(board.layout, cell, target)
  Lead {
    cell,
    cost: mark.cost,
    best_cost: least_cost_left(board, cell, goal) + mark.cost,
    best_steps: mark.steps + steps_left,
    steps_left,
    drift: grid.drift(board.layout, start, target, cell),
  }
}

fn way_to(marks: Map<Cell, Mark>, start: Cell, goal: Cell) -> List<Cell> {
  var way: List<Cell> = [goal], cell = goal
  while cell != start {
    cell = marks[cell].previous
    way.push(cell)
  }

  way.reverse()
  way
}
