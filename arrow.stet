// Turns a route into the pieces of an arrow, one for each cell, to draw as sprites or lines.
import ./grid { Cell, Direction, Layout }

pub data Piece {
  cell: Cell,
  // The side of the cell that faces the previous one, or none at the route's start.
  entry: Direction?,
  // The side that faces the next one, or none at the route's end.
  exit: Direction?,
  is_pinned: Bool,
}

// A dot is a whole route that hasn't left its start. A U-turn happens only at a pin.
pub type Shape = dot | tail | straight | bend | u_turn | head

pub fn Piece.shape(self) -> Shape {
  match (@entry, @exit) {
    (none, none) => :dot
    (none, some(_)) => :tail
    (some(_), none) => :head
    (some(entry), some(exit)) => {
      is_opposite = entry.dx == -exit.dx and entry.dy == -exit.dy
      if is_opposite { :straight } else if entry == exit { :u_turn } else { :bend }
    }
  }
}

pub fn pieces(layout: Layout, cells: [Cell], pins: [Size]) -> List<Piece> {
  pinned = Set.of(pins)
  var arrow = List<Piece>()
  for at, cell in cells {
    entry = side_facing(layout, cell, cells.get(at - 1))
    exit = side_facing(layout, cell, cells.get(at + 1))
    arrow.push(Piece { cell, entry, exit, is_pinned: pinned.has(at) })
  }

  arrow
}

fn side_facing(layout: Layout, cell: Cell, neighbor: Cell?) -> Direction? {
  if neighbor is none { return none }
  for side in Direction.all {
    if grid.has_side(layout, side) and grid.next_cell(layout, cell, side) == neighbor {
      return side
    }
  }

  panic("a route's cells are adjacent")
}
