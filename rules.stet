// What a player relies on, said only with the calls that a game makes. The route's own claims could
// share a mistake with its code, so these check them from outside. `stet prove` proves this file,
// and nothing imports or runs it.
import ./drawroute { Board, Cell, Cost, Route }

pub proof fn a_route_takes_no_closed_crossing(route: Route, at: Int) {
  require 0 < at < route.cells.size
  claim route.board.toll(route.cells[at - 1], route.cells[at]) is not none
}

pub proof fn a_route_ends_in_any_halting_cell_that_it_enters(route: Route, at: Int) {
  require 0 < at < route.cells.size, route.board.is_halting(route.cells[at])
  claim at == route.cells.size - 1 and route.is_halted()
}

pub proof fn a_route_costs_its_cells_and_tolls(route: Route) {
  claim route.cost() == cells_and_tolls(route.board, route.cells) and route.cost() <= route.budget

  a_chain_costs_its_cells_and_tolls(route.board, route.cells)
}

spec fn cells_and_tolls(board: Board, cells: [Cell]) -> Int {
  range_list(1, cells.size).sum(at => {
    (board.cost(cells[at]) else 0) + (board.toll(cells[at - 1], cells[at]) else 0)
  })
}

proof fn a_chain_costs_its_cells_and_tolls(board: Board, cells: [Cell]) {
  require board.is_chain(cells)
  claim board.spec_cost_along(cells) == cells_and_tolls(board, cells)

  if cells.size > 1 {
    a_chain_costs_its_cells_and_tolls(board, cells[..cells.size - 1])
  }
}

pub fn a_reachable_cell_costs_what_was_shown(edit route: Route, cell: Cell) -> Bool {
  claim result

  shown = route.reachable().get(cell) else return true
  route.point_at(cell) is :extended and route.end() == cell and route.cost() == shown
}

pub fn a_new_budget_keeps_an_affordable_route_to_the_pointer(
  edit route: Route,
  budget: Cost,
) -> Bool {
  require route.end() == route.pointer, route.cost() <= budget
  claim result and route.budget == budget
  claim route.cells == old route.cells and route.pins == old route.pins

  route.set_budget(budget)
}

pub fn the_same_budget_changes_nothing(edit route: Route) -> Bool {
  claim result and identical(route, old route)

  route.set_budget(route.budget)
}

pub fn setting_a_budget_changes_nothing_up_to_a_pin(edit route: Route, budget: Cost) {
  claim route.pins == old route.pins
  claim every pin in route.pins { route.cells[..pin + 1] == (old route.cells)[..pin + 1] }

  _ = route.set_budget(budget)
}

pub fn insisting_keeps_what_was_drawn_or_ends_at_the_pointer(edit route: Route, budget: Cost) {
  claim route.cells.is_prefix_of(old route.cells) or route.end() == old route.pointer

  route.insist_on_budget(budget)
}

pub fn insisting_keeps_just_the_pins_that_it_can_pay_for(edit route: Route, budget: Cost) {
  claim route.pins.all(pin => (old route.pins).has(pin))
  claim every pin in old route.pins {
    spec drawn = (old route.cells)[..pin + 1]
    if route.board.spec_cost_along(drawn) <= budget {
      route.pins.has(pin) and drawn.is_prefix_of(route.cells)
    } else {
      not route.pins.has(pin)
    }
  }

  route.insist_on_budget(budget)
}

pub fn insisting_does_what_an_accepted_budget_does(route: Route, budget: Cost) -> Bool {
  claim result

  var set = copy route, insisted = copy route
  insisted.insist_on_budget(budget)
  if not set.set_budget(budget) { return true }
  (set.cells, set.pins, set.pointer, set.budget)
    == (insisted.cells, insisted.pins, insisted.pointer, insisted.budget)
}
