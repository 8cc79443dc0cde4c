// Follows a pointer across square or hexagonal cells, to build a route within a movement budget.

pub module

import ./board as boards
import ./grid

pub type Board = boards.Board
pub type Cell = grid.Cell
pub type Cost = boards.Cost
pub type Direction = grid.Direction
pub type Layout = grid.Layout
