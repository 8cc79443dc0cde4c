import random
import ./grid { Layout }
import ./helpers { at, board_of, listed }

fn way(board: Board, leg: [Cell], allowance: Cost, goal: Cell) -> Text {
  listed(cheapest_way(board, leg, allowance, goal) else return "none")
}

test "a way goes around what's dear, and may use the whole allowance" {
  board = board_of(["191", "111"])
  expect way(board, [at(0, 0)], each(4, 99), at(2, 0)) == "0,0 0,1 1,1 2,1 2,0"
  expect way(board, [at(0, 0)], 3, at(2, 0)) == "none"
}

test "a way goes around its own leg, and not through walls" {
  leg = [at(1, 0), at(2, 0)]
  expect way(board_of(["111", "111"]), leg, 9, at(0, 0)) == "2,0 2,1 1,1 0,1 0,0"
  expect way(board_of(["111", "1#1"]), leg, 9, at(0, 0)) == "none"
}

test "on open ground a way follows the straight line" {
  cost: Cost = each(0, 1)
  board = Board.new(:square, 7, 4, _ => cost)
  expect way(board, [at(0, 0)], 99, at(6, 2)) == "0,0 1,0 2,0 2,1 3,1 4,1 5,1 5,2 6,2"
}

// How far a cell's center is drawn from the line through two others, times their distance.
fn off_line(board: Board, from: Cell, to: Cell, cell: Cell) -> F64 {
  (a, b, c) = (board.center(from), board.center(to), board.center(cell))
  ((b.x - a.x) * (c.y - a.y) - (b.y - a.y) * (c.x - a.x)).abs()
}

test "on open ground of every layout, each step is as near to the drawn line as it could be" {
  layout = each(Layout.all)

  // Beyond a wall there may be cheaper ground, which makes the search look further around.
  (ground, beyond): (Cost, Cost) = each((0, 0), (1, 1), (3, 1), (3, 0))
  board = Board.new(layout, 10, 8, cell => match cell.x {
    8 => none
    9 => beyond
    else => ground
  })

  cells = List.filled_by(64, i => at(i % 8, i / 8))
  start = each(at(0, 0), at(3, 4), at(4, 3), at(7, 7))
  for goal in cells {
    found = cheapest_way(board, [start], 99, goal) else panic("the ground is open")
    length = grid.distance(layout, start, goal)
    expect found.size == length + 1

    for rival in cells {
      step = grid.distance(layout, start, rival)
      if step + grid.distance(layout, rival, goal) > length { continue }
      expect off_line(board, start, goal, found[step]) < off_line(board, start, goal, rival) + 1e-9
    }
  }
}

test "across open ground, a search marks only the cells beside its way" {
  layout = each(Layout.all)
  board = Board.new(layout, 60, 60, _ => 1)
  goal = each(at(59, 59), at(59, 23), at(31, 59))
  marks = Search(board, [at(0, 0)], 1000, goal).explore()
  expect marks.has(goal) and marks.size <= 4 * grid.distance(layout, at(0, 0), goal)
}

test "a step from free ground onto a cell with a cost marks only the cells beside it" {
  board = Board.new(:square, 60, 60, cell => if cell == at(31, 30) { 1 } else { 0 })
  marks = Search(board, [at(30, 30)], 9, at(31, 30)).explore()
  expect marks.has(at(31, 30)) and marks.size <= 5
}

// Makes a board of 15 by 15 cells. Most have the least cost, and the rest are dearer or are walls.
fn patchy_board(layout: Layout, seed: u32) -> Board {
  var rng = random.new(seed)
  least = rng.below(3)
  Board.new(layout, 15, 15, cell => match rng.below(8) {
    0 if cell != at(7, 7) => none
    1 | 2 => least + rng.below(1000)
    else => least
  })
}

test "whatever the ground, a step looks no further than one cell" (
  layout: Layout,
  seed: u32,
  allowance: Cost,
) {
  (board, start) = (patchy_board(layout, seed), at(7, 7))
  for goal in grid.neighbors(layout, start) {
    price = board.cost(goal) else continue
    marks = Search(board, [start], allowance, goal).explore()
    expect marks.has(goal) == (price <= allowance)
    expect marks.all((cell, _) => grid.distance(layout, start, cell) <= 1)
  }
}

// Every way to the goal has to pay for it, so its cost is no reason to look for another.
test "a dearer goal makes a search mark no more cells" (layout: Layout, seed: u32, extra: u16) {
  (board, start) = (patchy_board(layout, seed), at(7, 7))
  for goal in [at(0, 0), at(9, 7), at(4, 12)] {
    price = board.cost(goal) else continue
    dearer = Board.new(layout, 15, 15, cell => {
      if cell == goal { price + extra } else { board.cost(cell) }
    })

    marks = Search(board, [start], Int.max_value(), goal).explore()
    expect Search(dearer, [start], Int.max_value(), goal).explore().size <= marks.size
  }
}

test "hexagons have slanting steps" {
  board = board_of(["111", "111", "111"], :hex_odd_rows)
  expect way(board, [at(0, 0)], 2, at(1, 2)) == "0,0 0,1 1,2"
}

test "of two ways that cost the same, the shorter is taken" {
  expect way(board_of(["121", "002", "000"]), [at(0, 0)], 9, at(2, 0)) == "0,0 1,0 2,0"
}

test "the largest costs don't overflow" {
  board = Board.new(:square, 3, 1, _ => Int.max_value())
  expect way(board, [at(0, 0)], Int.max_value(), at(1, 0)) == "0,0 1,0"
  expect way(board, [at(0, 0)], Int.max_value(), at(2, 0)) == "none"
}
