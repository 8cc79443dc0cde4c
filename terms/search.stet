// The terms that a search's claims are written in.
part of search

// A list of cells of any length, for claims about all ways.
pub spec data Way { cells: List<Cell> }

// Whether a chain goes on from the end of a leg within an allowance, and doesn't enter the leg.
pub spec fn is_way(board: Board, leg: [Cell], allowance: Int, way: [Cell]) -> Bool {
  board.is_chain(way)
    and way[0] == leg.last()
    and board.spec_cost_along(way) <= allowance
    and every i in 1..way.size { not leg.has(way[i]) }
}

// Whether no way to the same cell is cheaper, or as cheap and shorter.
pub spec fn is_best_way(board: Board, leg: [Cell], allowance: Int, way: [Cell]) -> Bool {
  every other: Way {
    if is_way(board, leg, allowance, other.cells) and other.cells.last() == way.last() {
      (board.spec_cost_along(way), way.size)
        <= (board.spec_cost_along(other.cells), other.cells.size)
    }
  }
}

pub spec fn has_no_repeats(cells: [Cell]) -> Bool {
  every j in 0..cells.size {
    every i in 0..j { cells[i] != cells[j] }
  }
}
