import ./helpers { at, board_of, listed }

test "a board has the costs that it was given" {
  board = board_of(["12#", "045"])
  expect board.width == 3 and board.height == 2
  expect board.cost(at(1, 0)) == 2 and board.cost(at(0, 1)) == 0 and board.cost(at(2, 1)) == 5
  expect board.has(at(2, 0)) and board.cost(at(2, 0)) is none
}

test "each cell's cost is asked for once, and kept" {
  var asked = List<Cell>()
  board = Board.new(:square, 3, 2, cell => {
    asked.push(cell)
    asked.size
  })

  expect asked.size == 6 and Set.of(asked).size == 6
  for i, cell in asked { expect board.cost(cell) == i + 1 }
}

test "a cell off the board is impassable" {
  board = board_of(["111", "111"])
  cell = each(at(-1, 1), at(3, 0), at(0, -1), at(0, 2), at(Int.max_value(), Int.min_value()))
  expect not board.has(cell) and board.cost(cell) is none
}

test "a cell's neighbors are on the board, and may be impassable" {
  expect listed(board_of(["1#1", "111"]).neighbors(at(0, 0))) == "1,0 0,1"
  expect listed(board_of(["111", "111"], :hex_odd_rows).neighbors(at(1, 0))) == "2,0 1,1 0,1 0,0"

  outside = each(at(-1, 0), at(Int.max_value(), Int.min_value()))
  expect board_of(["11"], each(Layout.all)).neighbors(outside).is_empty()
}

test "a crossing is read back as it was given, in each direction" {
  plain = board_of(["12#"])
  board = plain.with_crossings((from, to) => if from.x < to.x { 5 + from.x } else { none })
  expect board.toll(at(0, 0), at(1, 0)) == 5 and board.toll(at(1, 0), at(2, 0)) == 6
  expect board.toll(at(1, 0), at(0, 0)) is none and board.cost(at(1, 0)) == 2

  for free in [plain, board.with_crossings((_, _) => 0)] {
    expect free.toll(at(0, 0), at(1, 0)) == 0 and free.toll(at(1, 0), at(0, 0)) == 0
    expect free.tolls.is_empty()
  }
}

test "each crossing is asked for once, and kept" {
  layout = each(Layout.all)
  var asked = List<(Cell, Cell)>()
  board = board_of(["111", "111"], layout).with_crossings((from, to) => {
    asked.push((from, to))
    asked.size
  })

  expect asked.size == if layout is :square { 14 } else { 18 }
  for i, (from, to) in asked { expect board.toll(from, to) == i + 1 }
}

test "there's no crossing between cells that aren't neighbors on the board" {
  board = board_of(["111", "111"])
  other = each(at(0, 0), at(1, 1), at(2, 0), at(-1, 0), at(Int.max_value(), Int.min_value()))
  expect board.toll(at(0, 0), other) is none and board.toll(other, at(0, 0)) is none
}

test "halting marks are read back, and replace the earlier ones" {
  board = board_of(["111"]).with_halting([at(2, 0), at(0, 0), at(2, 0)])
  expect board.is_halting(at(0, 0)) and not board.is_halting(at(1, 0))

  moved = board.with_halting([at(1, 0)])
  expect moved.is_halting(at(1, 0)) and not moved.is_halting(at(0, 0))
}

test "marking a cell that's impassable or off the board changes nothing" {
  board = board_of(["1#"])
  expect board.with_halting([at(1, 0), at(2, 0), at(Int.min_value(), 0)]) == board
}

test "crossings and halting cells can be given in either order" {
  (board, cells) = (board_of(["11"]), [at(1, 0)])
  both = board.with_halting(cells).with_crossings((_, _) => 2)
  expect both.is_halting(at(1, 0)) and both.toll(at(0, 0), at(1, 0)) == 2
  expect both == board.with_crossings((_, _) => 2).with_halting(cells)
}

test "the least cost between two cells goes by the last cell and the cheapest" {
  expect board_of(["9#9", "992"]).least_cost_between(at(0, 0), at(2, 1)) == 6
  expect board_of(["9#9", "992"]).least_cost_between(at(2, 1), at(0, 0)) == 13

  dearest = Board.new(:square, 3, 1, _ => Int.max_value())
  expect dearest.least_cost_between(at(0, 0), at(2, 0)) == 2 * i128(Int.max_value())
}
