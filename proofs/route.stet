part of route

spec fn Route.is_branch_to(self, branch: Branch, goal: Cell) -> Bool {
  @is_best_way(branch.at, branch.way)
    and @prefers_straight(branch.at, branch.way)
    and branch.way.last() == goal
    and search.has_no_repeats(branch.way)
}

proof fn splice(board: Board, cells: [Cell], at: Int, way: [Cell]) {
  require 0 <= at < cells.size, board.is_chain(cells), board.is_chain(way), way[0] == cells[at]
  require at == 0 or way.size == 1 or not board.is_halting(cells[at])
  claim board.is_chain(cells[..at] + way)
  claim board.spec_cost_along(cells[..at] + way)
    == board.spec_cost_along(cells[..at + 1]) + board.spec_cost_along(way)
}

proof fn loop_can_go(board: Board, cells: [Cell], leaves: Int, rejoins: Int) {
  require 0 <= leaves <= rejoins < cells.size, cells[leaves] == cells[rejoins]
  require board.is_chain(cells)
  claim board.is_chain(cells[..leaves] + cells[rejoins..])
  claim board.spec_cost_along(cells[..leaves] + cells[rejoins..]) <= board.spec_cost_along(cells)
}

proof fn joined_leg_has_no_repeats(cells: [Cell], pins: [Size], leaves: Int, rejoins: Int) {
  require pins.size > 0, repeats_only_across_pins(cells, pins)

  spec earlier = pins[..pins.size - 1]
  spec anchor = earlier.last() else 0
  spec pin = pins[pins.size - 1]

  require anchor <= leaves <= pin <= rejoins < cells.size, cells[leaves] == cells[rejoins]
  require every other in earlier { other <= anchor }
  require every i in anchor..leaves { not cells[pin..].has(cells[i]) }

  claim repeats_only_across_pins(cells[..leaves] + cells[rejoins..], earlier)
}

// An earlier cell can follow the route to a later one, and then take that cell's way.
proof fn can_branch_earlier(route: Route, early: Int, late: Int, way: [Cell]) {
  require route.anchor() <= early <= late, route.can_follow(late, way)

  spec longer = route.cells[early..late] + way
  claim route.can_follow(early, longer)
  claim route.can_reach(early, way[way.size - 1])

  splice(route.board, route.cells[early..late + 1], late - early, way)
  cost_along_splits(route.board, route.cells[..late + 1], early)
}

proof fn later_beginnings_reach_less(route: Route, early: Int, goal: Cell) {
  require route.anchor() <= early
  claim route.can_reach(early, goal) or route.none_reach(early, goal)

  prove every late in early..route.cells.size {
    every way: search.Way {
      if route.can_follow(late, way.cells) and way.cells.last() == goal {
        route.can_reach(early, goal)
      }
    }
  } by {
    can_branch_earlier(route, early, late, way.cells)
  }
}

// A way that began with the route's own next step could have left from that cell instead.
proof fn branch_leaves_at_once(route: Route, at: Int, way: [Cell]) {
  require route.can_follow(at, way), search.has_no_repeats(way)
  claim if way.size > 1 and at + 1 < route.cells.size and way[1] == route.cells[at + 1] {
    route.can_reach(at + 1, way[way.size - 1])
  }

  if way.size > 1 and at + 1 < route.cells.size and way[1] == route.cells[at + 1] {
    cost_along_splits(route.board, way, 1)
  }
}
