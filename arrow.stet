// Turns a route into the pieces of an arrow, one for each cell, to draw as sprites or lines.
import ./grid { Cell, Direction, Layout }

pub data Piece {
  cell: Cell,
  // The side of the cell that faces the previous one, or none at the route's start.
  entry: Direction?,
  // The side that faces the next one, or none at the route's end.
  exit: Direction?,
  is_pinned: Bool,
}

// A dot is a whole route that hasn't left its start. A U-turn happens only at a pin.
pub type Shape = dot | tail | straight | bend | u_turn | head

pub fn Piece.shape(self) -> Shape {
  match (@entry, @exit) {
    (none, none) => :dot
    (none, some(_)) => :tail
    (some(_), none) => :head
    (some(entry), some(exit)) => {
      is_opposite = entry.dx == -exit.dx and entry.dy == -exit.dy
      if is_opposite { :straight } else if entry == exit { :u_turn } else { :bend }
    }
  }
}

pub fn pieces(layout: Layout, cells: [Cell], pins: [Size]) -> List<Piece> {
  proved require every i in 1..cells.size { grid.are_adjacent(layout, cells[i - 1], cells[i]) }
  proved require every cell in cells { grid.is_in_range(cell) }
  claim result.size == cells.size
  claim every at, piece in result { is_piece_at(layout, cells, pins, at, piece) }

  pinned = Set.of(pins)
  var arrow = List<Piece>()
  for at, cell in cells {
    entry = side_facing(layout, cell, cells.get(at - 1))
    exit = side_facing(layout, cell, cells.get(at + 1))
    arrow.push(Piece { cell, entry, exit, is_pinned: pinned.has(at) })
  }

  arrow
}

fn side_facing(layout: Layout, cell: Cell, neighbor: Cell?) -> Direction? {
  proved require if neighbor is some(other) { grid.are_adjacent(layout, cell, other) }
  proved require grid.is_in_range(cell)
  claim is_side_facing(layout, cell, result, neighbor)

  if neighbor is none { return none }
  for side in Direction.all {
    if grid.has_side(layout, side) and grid.next_cell(layout, cell, side) == neighbor {
      return side
    }
  }

  never  // A route's cells are adjacent.
}

// Claims are written in these terms.

// Whether this is the piece to draw for one of a route's cells.
pub spec fn is_piece_at(
  layout: Layout,
  cells: [Cell],
  pins: [Size],
  at: Int,
  piece: Piece,
) -> Bool {
  cells.get(at) == piece.cell
    and is_side_facing(layout, piece.cell, piece.entry, cells.get(at - 1))
    and is_side_facing(layout, piece.cell, piece.exit, cells.get(at + 1))
    and piece.is_pinned == any pin in pins { pin == at }
}

// Whether a side of a cell is the one that's drawn facing a neighbor, or both are missing.
spec fn is_side_facing(layout: Layout, cell: Cell, side: Direction?, neighbor: Cell?) -> Bool {
  other = neighbor else return side is none
  side is some(direction) and grid.faces(layout, cell, direction, other)
}

// Whether a shape is that of the line which is drawn through one of a route's cells.
pub spec fn is_shape_at(layout: Layout, cells: [Cell], at: Int, shape: Shape) -> Bool {
  match (cells.get(at - 1), cells.get(at), cells.get(at + 1)) {
    (_, none, _) => false
    (none, _, none) => shape is :dot
    (none, _, some(_)) => shape is :tail
    (some(_), _, none) => shape is :head
    (some(before), some(cell), some(after)) => {
      if before == after { return shape is :u_turn }
      if grid.is_midway(layout, before, cell, after) { shape is :straight } else { shape is :bend }
    }
  }
}
