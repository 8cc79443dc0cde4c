// Converts between cells and the places where they're drawn.
import ./grid { Cell, Layout }

// A place in the picture of a board, measured from its top left. The unit is the distance between
// the centers of two neighbors, so divide a position in pixels by that.
pub data Point { x: F64, y: F64 }

const line_spacing = F64(3).sqrt() / 2.0   // From one row or column of hexagons to the next.
const corner_radius = 1.0 / F64(3).sqrt()  // From a hexagon's center to a corner.

pub fn center(layout: Layout, cell: Cell) -> Point {
  (x, y) = (F64(cell.x), F64(cell.y))
  margin = if grid.is_pushed(layout, cell) { 1.0 } else { 0.5 }
  match layout {
    :square => Point { x: x + 0.5, y: y + 0.5 }
    :hex_odd_rows | :hex_even_rows => Point { x: x + margin, y: y * line_spacing + corner_radius }
    :hex_odd_columns | :hex_even_columns => Point {
      x: x * line_spacing + corner_radius,
      y: y + margin,
    }
  }
}

// Returns the cell that a point is in, or none if it's not a number or no board could reach it.
pub fn cell_at(layout: Layout, point: Point) -> Cell? {
  match layout {
    :square => cell_of(point.x, point.y)
    :hex_odd_rows | :hex_even_rows =>
      nearest(layout, point, try cell_of(point.x, point.y / line_spacing))
    :hex_odd_columns | :hex_even_columns =>
      nearest(layout, point, try cell_of(point.x / line_spacing, point.y))
  }
}

fn cell_of(column: F64, row: F64) -> Cell? {
  Cell { x: try Size.of(try column.floor().to_int()), y: try Size.of(try row.floor().to_int()) }
}

// A hexagon is the points that are nearer to its center than to any other. The rough guess may be
// one too far in each direction, since hexagons stick out into the next row and column.
fn nearest(layout: Layout, point: Point, rough: Cell) -> Cell? {
  require rough.x >= 0 and rough.y >= 0

  Cell { x, y } = rough
  candidates = [rough, Cell { x: x - 1, y }, Cell { x, y: y - 1 }, Cell { x: x - 1, y: y - 1 }]
  candidates.min_by(cell => {
    middle = center(layout, cell)
    (middle.x - point.x).powi(2) + (middle.y - point.y).powi(2)
  })
}
