// The terms that a route's claims are written in.
part of route

// Whether this is what a route becomes when a cell is pointed at.
pub spec fn Route.has_followed(self, before: Route, cell: Cell) -> Bool {
  // Nothing up to the last pin changes.
  keeps_pins = @pins == before.pins and before.cells[..before.anchor() + 1].is_prefix_of(@cells)

  // Moving back onto the unpinned part cuts the route off there.
  is_cut = every at in before.anchor()..before.cells.size {
    if before.cells[at] == cell { @cells == before.cells[..at + 1] }
  }

  // If any beginning of the route can reach the cell, then the route does, and keeps that
  // beginning.
  keeps_beginning = every at in 0..before.cells.size {
    if before.can_reach(at, cell) {
      @end() == cell and before.cells[..at + 1].is_prefix_of(@cells)
    }
  }

  // A step from the end is taken if it can be.
  keeps_step = not before.can_step_to(cell) or @cells == before.cells + [cell]

  // Otherwise the longest such beginning is followed by the cheapest way, and of those the
  // shortest. That's the straight way, unless it's barred or dearer.
  adds_best_way = before.can_step_to(cell) or every at in 0..before.cells.size {
    if before.can_reach(at, cell) and before.none_reach(at + 1, cell) {
      at < @cells.size
        and before.is_best_way(at, @cells[at..])
        and before.prefers_straight(at, @cells[at..])
    }
  }

  // If none can, the route stays as it was.
  is_kept = not before.none_reach(0, cell) or @cells == before.cells

  keeps_pins
    and is_cut
    and keeps_beginning
    and keeps_step
    and adds_best_way
    and is_kept
    and @pointer == if @board.has(cell) { cell } else { before.pointer }
}

// Whether an outcome says what became of a route when a cell was pointed at, or why nothing did.
pub spec fn Route.is_reported_as(self, before: Route, cell: Cell, outcome: Outcome) -> Bool {
  is_true = match outcome {
    :unchanged => @cells == before.cells
    :extended => before.cells.is_prefix_of(@cells) and @cells.size > before.cells.size
    :shortened => @cells.is_prefix_of(before.cells) and @cells.size < before.cells.size
    :rerouted => not before.cells.is_prefix_of(@cells) and not @cells.is_prefix_of(before.cells)
    :out_of_reach => @board.cost(cell) is not none
    :impassable => @board.has(cell) and @board.cost(cell) is none
    :off_board => not @board.has(cell)
  }

  is_true and (@end() == cell) == (outcome is :unchanged | :extended | :shortened | :rerouted)
}

// Whether this is a route without its last pin, and without the earliest loop through that pin. It
// goes on from the first cell of the earlier leg that the last leg visits.
pub spec fn Route.is_joined(self, before: Route) -> Bool {
  pin = before.anchor()
  @pins + [pin] == before.pins
    and identical(@board, before.board)
    and @budget == before.budget
    and @pointer == before.pointer
    and any leaves in @anchor()..pin + 1 {
      (every i in @anchor()..leaves { not before.cells[pin..].has(before.cells[i]) })
        and any rejoins in pin..before.cells.size {
          before.cells[leaves] == before.cells[rejoins]
            and @cells == before.cells[..leaves] + before.cells[rejoins..]
        }
    }
}

// Whether this is a route with a new budget, and just the longest beginning that it can pay for,
// with the pins on that beginning.
pub spec fn Route.is_cut_to(self, before: Route, budget: Int) -> Bool {
  @budget == budget
    and identical(@board, before.board)
    and @pins == before.pins.filter(pin => pin < @cells.size)
    and @pointer == before.pointer
    and @cells.is_prefix_of(before.cells)
    and every at in @cells.size..before.cells.size {
      @board.spec_cost_along(before.cells[..at + 1]) > budget
    }
}

// Whether the route's cell at `at` is a halting one that it entered, and didn't just start on.
pub spec fn Route.halts_at(self, at: Int) -> Bool {
  0 < at < @cells.size and @board.is_halting(@cells[at])
}

// Whether a way may replace the route's cells from `at` on. It keeps the pins and the budget,
// doesn't go on from where the route halts, and doesn't cross what's left of the last leg.
pub spec fn Route.can_follow(self, at: Int, way: [Cell]) -> Bool {
  @anchor() <= at < @cells.size
    and (way.size == 1 or not @halts_at(at))
    and search.is_way(
      @board,
      @cells[@anchor()..at + 1],
      @budget - @board.spec_cost_along(@cells[..at + 1]),
      way,
    )
}

// Whether a single step from the route's end into a cell is allowed and affordable.
pub spec fn Route.can_step_to(self, cell: Cell) -> Bool {
  @can_follow(@cells.size - 1, [@end(), cell])
}

// Whether the route's cells up to `at` can be continued to a goal, by any way at all.
pub spec fn Route.can_reach(self, at: Int, goal: Cell) -> Bool {
  any way: search.Way { @can_follow(at, way.cells) and way.cells.last() == goal }
}

// Whether no beginning that includes the cell at `from` can be continued to a goal.
pub spec fn Route.none_reach(self, from: Int, goal: Cell) -> Bool {
  every at in from..@cells.size { not @can_reach(at, goal) }
}

// Whether a way may follow from `at`, and no other to its end is cheaper, or as cheap and shorter.
pub spec fn Route.is_best_way(self, at: Int, way: [Cell]) -> Bool {
  @can_follow(at, way) and every other: search.Way {
    if @can_follow(at, other.cells) and other.cells.last() == way.last() {
      (@board.spec_cost_along(way), way.size)
        <= (@board.spec_cost_along(other.cells), other.cells.size)
    }
  }
}

// What `search.prefers_straight` says, of a way that follows the route's cells up to `at`.
pub spec fn Route.prefers_straight(self, at: Int, way: [Cell]) -> Bool {
  opaque
  @anchor() <= at < @cells.size and search.prefers_straight(@board, @cells[@anchor()..at + 1], way)
}

// Whether this is the least that the route can cost, if it's continued from `at` to a goal.
pub spec fn Route.is_least_cost(self, at: Int, goal: Cell, cost: Int) -> Bool {
  require 0 <= at < @cells.size

  onward = cost - @board.spec_cost_along(@cells[..at + 1])
  (any way: search.Way {
    @can_follow(at, way.cells)
      and way.cells.last() == goal
      and @board.spec_cost_along(way.cells) == onward
  })
    and every way: search.Way {
      if @can_follow(at, way.cells) and way.cells.last() == goal {
        onward <= @board.spec_cost_along(way.cells)
      }
    }
}

// Whether this is what the route costs with a step into a cell, or failing that, the cheapest way.
pub spec fn Route.is_next_cost(self, cell: Cell, cost: Int) -> Bool {
  if @can_step_to(cell) { return cost == @board.spec_cost_along(@cells + [cell]) }
  @is_least_cost(@cells.size - 1, cell, cost)
}

// Whether there's a pin between every two visits to one cell.
pub spec fn repeats_only_across_pins(cells: [Cell], pins: [Size]) -> Bool {
  every j in 0..cells.size {
    every i in 0..j {
      if cells[i] == cells[j] {
        any pin in pins { i < pin < j }
      }
    }
  }
}
