#!/bin/sh
# Runs what README.md tells a game to do, from the README's own text, and checks what it promises.
set -eu

package=$PWD
program=$(mktemp -d)
trap 'rm -rf "$program"' EXIT
cd "$program"
stet new . tool empty
stet add "$package" games/drawroute

# Prints the first block of code after a line that begins with these words.
code_after() {
  sed -n "/^$1/,/^\`\`\`\$/p" "$package/README.md" | sed '1,/^```stet$/d; $d; s/^/  /'
}

cat > src/main.tests <<END
import games/drawroute { Board, Cell }

// Runs the whole example, moves the enemy, and runs the part that has to be done again.
fn boards_as_enemy_moves(first: Cell, second: Cell) -> (Board, Board) {
  var enemy = first
  var ground = Board.new(:square, 7, 3, cell => if cell == enemy { none } else { 1 })
  var terrain = ground, board = ground
$(code_after '## Walls')
  before = copy board

  enemy = second
$(code_after '## Walls' | sed -n '/When the enemy moves/,$p')
  (before, board)
}

test "wherever an enemy moves, the board is the same as one that's made afresh" {
  cells = List.filled_by(21, i => Cell { x: i % 7, y: i / 7 })
  for first in cells {
    for enemy in cells {
      (before, board) = boards_as_enemy_moves(first, enemy)
      fresh = Board.new(:square, 7, 3, cell => if cell == enemy { none } else { 1 })
        .with_crossings((from, to) => before.toll(from, to))
        .with_halting(before.neighbors(enemy))

      for cell in cells {
        expect board.cost(cell) == fresh.cost(cell)
        expect board.is_halting(cell) == fresh.is_halting(cell)
        expect cells.all(to => board.toll(cell, to) == fresh.toll(cell, to))
      }
    }
  }
}
END

stet test
