import ./helpers { at, board_of, listed }

fn way(board: Board, leg: [Cell], allowance: Cost, goal: Cell) -> Text {
  listed(cheapest_way(board, leg, allowance, goal) else return "none")
}

test "a way goes around what's dear, and may use the whole allowance" {
  board = board_of(["191", "111"])
  expect way(board, [at(0, 0)], each(4, 99), at(2, 0)) == "0,0 0,1 1,1 2,1 2,0"
  expect way(board, [at(0, 0)], 3, at(2, 0)) == "none"
}

test "a way goes around its own leg, and not through walls" {
  leg = [at(1, 0), at(2, 0)]
  expect way(board_of(["111", "111"]), leg, 9, at(0, 0)) == "2,0 2,1 1,1 0,1 0,0"
  expect way(board_of(["111", "1#1"]), leg, 9, at(0, 0)) == "none"
}

test "on open ground a way follows the straight line" {
  cost: Cost = each(0, 1)
  board = Board.new(:square, 7, 4, _ => cost)
  expect way(board, [at(0, 0)], 99, at(6, 2)) == "0,0 1,0 2,0 2,1 3,1 4,1 5,1 5,2 6,2"
}

test "hexagons have slanting steps" {
  board = board_of(["111", "111", "111"], :hex_odd_rows)
  expect way(board, [at(0, 0)], 2, at(1, 2)) == "0,0 0,1 1,2"
}

test "of two ways that cost the same, the shorter is taken" {
  expect way(board_of(["121", "002", "000"]), [at(0, 0)], 9, at(2, 0)) == "0,0 1,0 2,0"
}

test "the largest costs don't overflow" {
  board = Board.new(:square, 3, 1, _ => Int.max_value())
  expect way(board, [at(0, 0)], Int.max_value(), at(1, 0)) == "0,0 1,0"
  expect way(board, [at(0, 0)], Int.max_value(), at(2, 0)) == "none"
}
