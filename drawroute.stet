// Follows a pointer across square or hexagonal cells, to build a route within a movement budget.

pub module

// A game calls this on each move of the mouse.
must not panic
must terminate

import ./arrow
import ./board
import ./grid
import ./route
import ./screen

pub type Board = board.Board
pub type Cell = grid.Cell
pub type Cost = board.Cost
pub type Direction = grid.Direction
pub type Layout = grid.Layout

pub type BadStart = route.BadStart
pub type Outcome = route.Outcome
pub type Route = route.Route

pub type Piece = arrow.Piece
pub type Point = screen.Point
pub type Shape = arrow.Shape
