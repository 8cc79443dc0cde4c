// Compares the package with a slow model of the spec, which calls none of its code.
import drawroute { Board, Cell, Cost, Direction, Layout, Outcome, Route, Shape }
import random

type Model {
  layout: Layout,
  costs: Map<Cell, Int>,  // The passable cells.
  width: Int,
  height: Int,
  budget: Int,
  cells: List<Cell>,
  pointer: Cell,
  pins: List<Int> = [],
  closed: Set<(Cell, Cell)> = Set(),
  tolls: Map<(Cell, Cell), Int> = Map(),
  halting: List<Cell> = [],
}

// Where a cell is drawn, if neighbors are 1 apart.
fn Model.position(self, cell: Cell) -> (F64, F64) {
  (x, y) = (F64(cell.x), F64(cell.y))
  match @layout {
    :square => (x, y)
    :hex_odd_rows => (x + F64(cell.y.floor_mod(2)) / 2.0, y * 0.866)
    :hex_even_rows => (x - F64(cell.y.floor_mod(2)) / 2.0, y * 0.866)
    :hex_odd_columns => (x * 0.866, y + F64(cell.x.floor_mod(2)) / 2.0)
    :hex_even_columns => (x * 0.866, y - F64(cell.x.floor_mod(2)) / 2.0)
  }
}

fn Model.touch(self, a: Cell, b: Cell) -> Bool {
  (ax, ay) = @position(a)
  (bx, by) = @position(b)
  0.9 < (ax - bx).powi(2) + (ay - by).powi(2) < 1.1
}

// Whether a side of a cell is the one that's drawn facing another, or both are missing.
fn Model.faces(self, cell: Cell, side: Direction?, other: Cell?) -> Bool {
  (x, y) = @position(cell)
  (other_x, other_y) = @position(other else return side is none)
  north_south = if other_y < y { "north" } else if other_y > y { "south" } else { "" }
  east_west = if other_x < x { "west" } else if other_x > x { "east" } else { "" }
  side?.name == "{north_south}_{east_west}".trim_chars("_")
}

// Returns the cell that an arrow key leads to from the pointer, even if it's off the board.
fn Model.aim(self, key: Direction) -> Cell {
  Cell { x, y } = @pointer
  around = List.filled_by(9, i => Cell { x: x - 1 + i % 3, y: y - 1 + i / 3 })
  neighbor = around.first_where(cell => @touch(@pointer, cell) and @faces(@pointer, key, cell))
  if neighbor is some(cell) { return cell }

  // The key points at a corner, so it counts rows and columns.
  Cell {
    x: x + Int(key.name.contains("east")) - Int(key.name.contains("west")),
    y: y + Int(key.name.contains("south")) - Int(key.name.contains("north")),
  }
}

// Returns the shape of the line that's drawn through one of the route's cells.
fn Model.shape(self, at: Int) -> Shape {
  if @cells.size == 1 { return :dot }
  before = @cells.get(at - 1) else return :tail
  after = @cells.get(at + 1) else return :head
  if before == after { return :u_turn }

  // Two steps take you 2 away only if they're in line. The widest bend takes you 1.73.
  (ax, ay) = @position(before)
  (bx, by) = @position(after)
  if (ax - bx).hypot(ay - by) > 1.9 { :straight } else { :bend }
}

fn Model.step_cost(self, from: Cell, to: Cell) -> Int {
  @costs[to] + (@tolls.get((from, to)) else 0)
}

fn Model.cost(self, cells: [Cell]) -> Int {
  var total = 0
  for i in 1..cells.size { total += @step_cost(cells[i - 1], cells[i]) }
  total
}

fn Model.allows(self, from: Cell, to: Cell) -> Bool {
  @touch(from, to) and @costs.has(to) and not @closed.has((from, to))
}

// Whether a route of this many cells has entered a halting one, if it ends here.
fn Model.halts(self, end: Cell, size: Int) -> Bool { size > 1 and @halting.has(end) }

fn Model.is_halted(self) -> Bool { @halts(@cells[@cells.size - 1], @cells.size) }

fn Model.last_pin(self) -> Int { @pins.last() else 0 }

// Returns the least cost and size of a route to each cell, if it begins with the first `kept`
// cells.
fn Model.best_routes(self, kept: Int) -> Map<Cell, (Int, Int)> {
  var best = Map.of_pairs([(@cells[kept - 1], (@cost(@cells[..kept]), kept))])
  loop {
    before = copy best
    for cell, _ in @costs {
      if @cells[@last_pin()..kept].has(cell) { continue }
      for from, known in before {
        if @halts(from, known.1) or not @allows(from, cell) { continue }
        offer = (known.0 + @step_cost(from, cell), known.1 + 1)
        is_better = not best.has(cell) or offer < best[cell]
        if offer.0 <= @budget and is_better { best[cell] = offer }
      }
    }

    if best == before { return best }
  }
}

// Returns what the route would cost with one more step, if that's allowed and affordable.
fn Model.cost_with_step(self, cell: Cell) -> Int? {
  if @is_halted() or not @allows(@cells[@cells.size - 1], cell) { return none }
  cost = @cost(@cells + [cell])
  if cost <= @budget { cost } else { none }
}

// Returns the fewest steps from each cell of the board to a goal, if nothing is in the way.
fn Model.steps_to(self, goal: Cell) -> Map<Cell, Int> {
  var steps = Map.of_pairs([(goal, 0)])
  for ring in 0..@width + @height {
    inner = steps.filter((_, count) => count == ring).keys()
    for cell in @all_cells() {
      if not steps.has(cell) and inner.any(other => @touch(cell, other)) { steps[cell] = ring + 1 }
    }
  }

  steps
}

fn Model.all_cells(self) -> List<Cell> {
  List.filled_by(@width * @height, i => Cell { x: i % @width, y: i / @width })
}

// Each step is one nearer to the goal, and as near to the drawn line as it can be. Of two such, it
// takes the one in the upper row, or else the one on the left.
fn Model.straight_way(self, start: Cell, goal: Cell) -> List<Cell> {
  ((ax, ay), (bx, by), steps) = (@position(start), @position(goal), @steps_to(goal))
  var way: List<Cell> = [start]
  while way.last() is some(end) and end != goal {
    nearer = @all_cells().filter(cell => @touch(end, cell) and steps[cell] < steps[end])
    next = nearer.min_by(cell => {
      (x, y) = @position(cell)
      (1000.0 * ((bx - ax) * (y - ay) - (by - ay) * (x - ax))).abs().round()
    })

    way.push(next else panic("the board is all in one piece"))
  }

  way
}

// Whether a route takes only allowed steps, goes on from no halting cell, and doesn't cross itself
// from the last pin on.
fn Model.is_allowed(self, cells: [Cell]) -> Bool {
  for i in 1..cells.size {
    if not @allows(cells[i - 1], cells[i]) or @halts(cells[i - 1], i) { return false }
  }

  Set.of(cells[@last_pin()..]).size == cells.size - @last_pin()
}

// Makes a move, and returns its outcome. Where the straight way is barred or dearer, the spec
// allows any of several equally good ways, so the model checks the one in `actual` and then takes
// it.
fn Model.point_at(edit self, cell: Cell, actual: [Cell]) -> Outcome {
  if not (0 <= cell.x < @width and 0 <= cell.y < @height) { return :off_board }
  @pointer = cell
  if not @costs.has(cell) { return :impassable }
  if @cells.last() == cell { return :unchanged }
  if @cells[@last_pin()..].has(cell) {
    while @cells.last() != cell { _ = @cells.pop() }
    return :shortened
  }

  if @cost_with_step(cell) is not none {
    @cells.push(cell)
    return :extended
  }

  for kept in reverse @last_pin() + 1..=@cells.size {
    best = @best_routes(kept).get(cell) else continue
    expect actual.first_items(kept) == @cells[..kept] and actual.last() == cell
    expect (@cost(actual), actual.size) == best
    straight = @cells[..kept - 1] + @straight_way(@cells[kept - 1], cell)
    if @is_allowed(straight) and @cost(straight) == best.0 { expect actual == straight }

    outcome: Outcome = if kept == @cells.size { :extended } else { :rerouted }
    @cells = copy actual
    return outcome
  }

  :out_of_reach
}

fn Model.pin(edit self) -> Bool {
  if @cells.size == 1 or @pins.has(@cells.size - 1) or @is_halted() { return false }
  @pins.push(@cells.size - 1)
  true
}

// Traces the cells after the pin again, one at a time, without it.
fn Model.unpin(edit self, actual: [Cell]) -> Bool {
  pin = @pins.pop() else return false
  for cell in @cells.split_off(pin + 1) {
    while @cells[@last_pin()..].has(cell) { _ = @cells.pop() }
    @cells.push(cell)
  }

  _ = @point_at(@pointer, actual)
  true
}

// It follows the pointer even if the budget is the same, where the package does nothing.
fn Model.set_budget(edit self, budget: Int, actual: [Cell]) -> Bool {
  if @cost(@cells[..@last_pin() + 1]) > budget { return false }
  while @cost(@cells) > budget { _ = @cells.pop() }
  @budget = budget
  _ = @point_at(@pointer, actual)
  true
}

fn Model.insist_on_budget(edit self, budget: Int, actual: [Cell]) {
  while not @set_budget(budget, actual) { _ = @pins.pop() }
}

fn Model.reset(edit self) {
  @pointer = @cells[0]
  @cells = [@pointer]
  @pins = []
}

fn Model.expect_matches(self, route: Route) {
  expect route.cells == @cells and route.cost() == @cost(@cells) and route.cost() <= @budget
  expect route.budget == @budget and route.budget_left() == @budget - route.cost()
  for i in 1..@cells.size { expect @allows(@cells[i - 1], @cells[i]) }
  for size in 1..@cells.size { expect not @halts(@cells[size - 1], size) }
  expect route.is_halted() == @is_halted()
  expect route.pointer == @pointer and route.pins.map(pin => Int(pin)) == @pins
  expect Set.of(@cells[@last_pin()..]).size == @cells.size - @last_pin()

  pieces = route.pieces()
  expect pieces.map(piece => piece.cell) == @cells
  for i, piece in pieces {
    expect @faces(piece.cell, piece.entry, @cells.get(i - 1))
    expect @faces(piece.cell, piece.exit, @cells.get(i + 1))
    expect piece.is_pinned == @pins.has(i) and (piece.is_pinned or piece.shape() is not :u_turn)
    expect piece.shape() == @shape(i)
  }

  var onward = @best_routes(@cells.size).filter((cell, _) => cell != route.end())
  for cell in onward.keys() {
    if @cost_with_step(cell) is some(cost) { onward[cell] = (cost, @cells.size + 1) }
  }

  expect_same_costs(route.reachable(), onward)
  expect_same_costs(route.range(), @best_routes(@last_pin() + 1))
}

fn expect_same_costs(actual: Map<Cell, Cost>, best: Map<Cell, (Int, Int)>) {
  expect actual.size == best.size and actual.all((cell, cost) => best.get(cell)?.0 == cost)
}

// Makes a board of up to 6 by 6 cells, with some walls. On some boards, some cells are free.
fn random_model(layout: Layout, edit rng: random.Rng) -> Model {
  (width, height) = (2 + rng.below(5), 1 + rng.below(6))
  (least, spread) = (rng.below(3), 1 + rng.below(4))
  start = Cell { x: rng.below(width), y: rng.below(height) }
  var costs = Map<Cell, Int>()
  for y in 0..height {
    for x in 0..width {
      cell = Cell { x, y }
      if cell == start or rng.below(6) > 0 { costs[cell] = least + rng.below(spread) }
    }
  }

  Model { layout, costs, width, height, budget: rng.below(25), cells: [start], pointer: start }
}

// Closes some crossings and gives others a toll, each direction by itself. Marks some cells as
// halting, which may include the start.
fn Model.add_obstacles(edit self, edit rng: random.Rng) {
  cells = @costs.keys()
  for from in cells {
    if rng.below(6) == 0 { @halting.push(from) }
    for to in cells.filter(cell => @touch(from, cell)) {
      match rng.below(8) {
        0 => @closed.add((from, to))
        1 | 2 => @tolls[(from, to)] = rng.below(7)
        else => {}
      }
    }
  }
}

fn Model.with_obstacles(self, board: Board) -> Board {
  board.with_halting(@halting).with_crossings((from, to) => {
    if @closed.has((from, to)) { none } else { @tolls.get((from, to)) else 0 }
  })
}

// Most moves are short, so that the route wanders as a traced one does.
fn cell_near(cell: Cell, edit rng: random.Rng) -> Cell {
  reach = if rng.below(4) == 0 { 5 } else { 1 }
  Cell {
    x: cell.x - reach + rng.below(2 * reach + 1),
    y: cell.y - reach + rng.below(2 * reach + 1),
  }
}

// Most budgets are near to what the route costs, where they make a difference.
fn random_budget(route: Route, edit rng: random.Rng) -> Cost {
  match rng.below(8) {
    0 => route.budget
    1 => Int.max_value()
    2 | 3 => rng.below(25)
    else => max(route.cost() - 4 + rng.below(9), 0)
  }
}

// What a player can do in a turn. The more weight an event has, the more often it's picked.
table Event        | weight: Int {
  pin              | 4
  unpin            | 4
  reset            | 1
  press            | 12
  point_at         | 27
  set_budget       | 16
  insist_on_budget | 8
}

const drawing_events: List<Event> = [:pin, :unpin, :reset, :press, :point_at]

fn random_event(events: [Event], edit rng: random.Rng) -> Event {
  lots = events.flat_map(event => List.filled(event.weight, event))
  lots[rng.below(lots.size)]
}

// Cells always have costs, and some are walls. Obstacles are crossings and halting cells.
type Terrain = cells_only | obstacles

// Takes random turns on a random board, and returns what each `point_at` did.
fn play(layout: Layout, seed: Int, terrain: Terrain, events: [Event]) -> List<Outcome> {
  var rng = random.new(seed), outcomes = List<Outcome>()
  var model = random_model(layout, edit rng)
  var board = Board.new(layout, model.width, model.height, cell => model.costs.get(cell))
  if terrain is :obstacles {
    model.add_obstacles(edit rng)
    board = model.with_obstacles(board)
  }

  var route = Route.new(board, model.cells[0], model.budget)

  for _ in 0..60 {
    match random_event(events, edit rng) {
      :pin => expect route.pin() == model.pin()
      :unpin => {
        was_pinned = route.unpin()
        expect was_pinned == model.unpin(route.cells)
      }
      :reset => {
        route.reset()
        model.reset()
      }
      :press => {
        key = Direction.all[rng.below(8)]
        outcome = route.press(key)
        expect outcome == model.point_at(model.aim(key), route.cells)
      }
      :point_at => {
        cell = cell_near(route.end(), edit rng)
        (reachable, range) = (route.reachable(), route.range())
        outcome = route.point_at(cell)
        expect reachable.get(cell) == if outcome is :extended { route.cost() } else { none }
        expect range.has(cell) == (route.end() == cell)
        expect outcome == model.point_at(cell, route.cells)
        outcomes.push(outcome)
      }
      :set_budget => {
        (before, budget) = (route, random_budget(route, edit rng))
        is_set = route.set_budget(budget)
        expect is_set == model.set_budget(budget, route.cells)
        if before.end() == before.pointer and before.cost() <= budget {
          expect route.cells == before.cells
        }
      }
      :insist_on_budget => {
        budget = random_budget(route, edit rng)
        var set = copy route
        route.insist_on_budget(budget)
        model.insist_on_budget(budget, route.cells)
        if set.set_budget(budget) { expect route == set }
      }
    }

    model.expect_matches(route)
  }

  outcomes
}

test "a route agrees with the model" (layout: Layout, seed: u32) {
  _ = play(layout, seed, :cells_only, drawing_events)
}

test "a route agrees with the model among obstacles" (layout: Layout, seed: u32) {
  _ = play(layout, seed, :obstacles, drawing_events)
}

test "a route agrees with the model as its budget changes" (layout: Layout, seed: u32) {
  _ = play(layout, seed, each(Terrain.all), Event.all)
}

test "on a plain board, every jump takes the model's straight way" {
  (layout, (width, height)) = (each(Layout.all), each((1, 5), (5, 1), (2, 6), (6, 2), (6, 7)))
  board = Board.new(layout, width, height, _ => 1)
  corner = Cell { x: 0, y: 0 }
  model = Model { layout, costs: Map(), width, height, budget: 0, cells: [corner], pointer: corner }
  for start in model.all_cells() {
    for goal in model.all_cells() {
      var route = Route.new(board, start, 99)
      route.point_at(goal)
      expect route.cells == model.straight_way(start, goal)
    }
  }
}

// Each toll depends only on the rows or the columns that it's between, as for a slope or a river.
// So many ways are equally cheap, and pay their tolls at different times.
test "jumps and reroutes over slopes and rivers agree with the model" (layout: Layout, seed: u32) {
  var rng = random.new(seed)
  var model = random_model(layout, edit rng)
  across = List.filled_by(36, _ => rng.below(3))
  down = List.filled_by(36, _ => rng.below(3))
  for from in model.all_cells() {
    model.costs[from] = 1
    for to in model.all_cells().filter(cell => model.touch(from, cell)) {
      model.tolls[(from, to)] = across[6 * from.x + to.x] + down[6 * from.y + to.y]
    }
  }

  board = model.with_obstacles(Board.new(layout, model.width, model.height, _ => 1))
  var route = Route.new(board, model.cells[0], model.budget)
  for _ in 0..20 {
    cell = Cell { x: rng.below(model.width), y: rng.below(model.height) }
    outcome = route.point_at(cell)
    expect outcome == model.point_at(cell, route.cells)
    model.expect_matches(route)
  }
}

test "the model's games meet every outcome often, on every layout" {
  (layout, terrain) = (each(Layout.all), each(Terrain.all))
  var outcomes = List<Outcome>()
  for seed in 0..100 { outcomes.append(play(layout, seed, terrain, drawing_events)) }
  for outcome in Outcome.all { expect outcomes.count(met => met == outcome) >= 30 }
}
