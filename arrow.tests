import ./helpers { at }

fn described(layout: Layout, cells: [Cell], pins: [Size] = []) -> List<Text> {
  pieces(layout, cells, pins).map(piece => {
    pin = if piece.is_pinned { " pinned" } else { "" }
    "{piece.shape().name} {piece.entry?.name else "-"} {piece.exit?.name else "-"}{pin}"
  })
}

expect described(:square, [at(4, 4)]) == ["dot - -"]

test "an arrow has a tail, a body and a head" {
  expect described(:square, [at(0, 0), at(1, 0), at(2, 0), at(2, 1)])
    == ["tail - east", "straight west east", "bend west south", "head north -"]
}

test "a straight line of hexagons is straight, though its columns change unevenly" {
  expect described(:hex_odd_rows, [at(0, 0), at(0, 1), at(1, 2), at(0, 3)]) == [
    "tail - south_east",
    "straight north_west south_east",
    "bend north_west south_west",
    "head north_east -",
  ]
}

test "a piece is straight only between opposite sides" {
  // Direction.all goes around the compass.
  (entry, turn) = (each(0..8), each(0..8))
  exit = (entry + turn) % 8
  piece = Piece {
    cell: at(0, 0),
    entry: Direction.all[entry],
    exit: Direction.all[exit],
    is_pinned: true,
  }

  expect piece.shape() == if turn == 0 { :u_turn } else if turn == 4 { :straight } else { :bend }
}

test "a cell that's entered twice has two pieces, and only the pinned visit is marked" {
  expect described(:square, [at(0, 0), at(1, 0), at(2, 0), at(1, 0)], [1, 2])
    == ["tail - east", "straight west east pinned", "u_turn west west pinned", "head east -"]
}
