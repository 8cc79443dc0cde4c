#!/bin/sh
# Runs what README.md tells a game to do, from the README's own text, and checks what it promises.
. test/new_program.inc

# Prints the first block in a language after a line that begins with these words.
block_after() {
  sed -n "/^$2/,\$p" "$package/README.md" | sed "1,/^\`\`\`$1\$/d" | sed '/^```$/,$d'
}

# Prints such a block of code, indented to go in a function.
code_after() { block_after stet "$1" | sed 's/^/  /'; }

# The first example is a whole program.
block_after stet '## Drawing a route' > src/main.stet
stet run > printed
block_after text '## Drawing a route' | diff - printed

# The others go in tests, which have their own imports.
echo 'fn main() {}' > src/main.stet

cat > src/main.tests <<END
import games/drawroute { Board, Cell, Cost, Layout, Route }
import random

// Runs the whole example, and then moves the enemy twice. After each move, it runs the part that
// has to be done again.
fn boards_as_enemy_moves(first: Cell, second: Cell) -> (Board, Board) {
  var enemy = first
  var ground = Board.new(:square, 7, 3, cell => if cell == enemy { none } else { 1 })
  var terrain = ground, board = ground
$(code_after '## Walls')
  expect enemy == Cell { x: 5, y: 0 } and board.has(enemy) and board.cost(enemy) is none

  enemy = first
$(code_after '## Walls' | sed -n '/When the enemy moves/,$p')
  before = copy board

  enemy = second
$(code_after '## Walls' | sed -n '/When the enemy moves/,$p')
  (before, board)
}

test "wherever an enemy moves, the board is the same as one that's made afresh" {
  cells = List.filled_by(21, i => Cell { x: i % 7, y: i / 7 })
  for first in cells {
    for enemy in cells {
      (before, board) = boards_as_enemy_moves(first, enemy)
      fresh = Board.new(:square, 7, 3, cell => if cell == enemy { none } else { 1 })
        .with_crossings((from, to) => before.toll(from, to))
        .with_halting(before.neighbors(enemy))

      for cell in cells {
        expect board.cost(cell) == fresh.cost(cell)
        expect board.is_halting(cell) == fresh.is_halting(cell)
        expect cells.all(to => board.toll(cell, to) == fresh.toll(cell, to))
      }
    }
  }
}

fn insist(edit route: Route, budget: Cost) {
$(code_after '## Changing the budget')
}

// Wanders over rough ground and pins some cells. The pointer often ends up out of reach.
fn random_route(layout: Layout, seed: u32) -> Route {
  var rng = random.new(seed)
  board = Board.new(layout, 6, 6, _ => rng.below(4))
  var route = Route.new(board, Cell { x: 0, y: 0 }, rng.below(20))
  for _ in 0..rng.below(8) {
    route.point_at(Cell { x: rng.below(6), y: rng.below(6) })
    if rng.below(2) == 0 { route.pin() }
  }

  route
}

test "insisting keeps what was drawn or ends at the pointer, and keeps the pins it can pay for" (
  layout: Layout,
  seed: u32,
) {
  drawn = random_route(layout, seed)
  for budget in 0..24 {
    var route = copy drawn
    insist(edit route, budget)
    expect route.budget == budget and route.pointer == drawn.pointer
    expect route.cells == drawn.cells.first_items(route.cells.size) or route.end() == drawn.pointer
    expect route.pins == drawn.pins.filter(pin => {
      drawn.cells[1..pin + 1].sum(cell => drawn.board.cost(cell) else panic("a wall")) <= budget
    })

    for pin in route.pins { expect route.cells[..pin + 1] == drawn.cells[..pin + 1] }
  }
}
END

stet test --thorough
