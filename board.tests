import ./helpers { at, board_of, listed }

test "a board has the costs that it was given" {
  board = board_of(["12#", "045"])
  expect board.width == 3 and board.height == 2
  expect board.cost(at(1, 0)) == 2 and board.cost(at(0, 1)) == 0 and board.cost(at(2, 1)) == 5
  expect board.has(at(2, 0)) and board.cost(at(2, 0)) is none
}

test "each cell's cost is asked for once, and kept" {
  var asked = List<Cell>()
  board = Board.new(:square, 3, 2, cell => {
    asked.push(cell)
    asked.size
  })

  expect asked.size == 6 and Set.of(asked).size == 6
  for i, cell in asked { expect board.cost(cell) == i + 1 }
}

test "a cell off the board is impassable" {
  board = board_of(["111", "111"])
  cell = each(at(-1, 1), at(3, 0), at(0, -1), at(0, 2), at(Int.max_value(), Int.min_value()))
  expect not board.has(cell) and board.cost(cell) is none
}

test "a cell's neighbors are on the board, and may be impassable" {
  expect listed(board_of(["1#1", "111"]).neighbors(at(0, 0))) == "1,0 0,1"
  expect listed(board_of(["111", "111"], :hex_odd_rows).neighbors(at(1, 0))) == "2,0 1,1 0,1 0,0"

  outside = each(at(-1, 0), at(Int.max_value(), Int.min_value()))
  expect board_of(["11"], each(Layout.all)).neighbors(outside).is_empty()
}

test "the least cost between two cells goes by the last cell and the cheapest" {
  expect board_of(["9#9", "992"]).least_cost_between(at(0, 0), at(2, 1)) == 6
  expect board_of(["9#9", "992"]).least_cost_between(at(2, 1), at(0, 0)) == 13

  dearest = Board.new(:square, 3, 1, _ => Int.max_value())
  expect dearest.least_cost_between(at(0, 0), at(2, 0)) == 2 * i128(Int.max_value())
}
