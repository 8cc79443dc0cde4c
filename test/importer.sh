#!/bin/sh
# Adds the package to a new program, and proves there what README.md says that an importer can.
# That takes steps which the package's own `stet prove` doesn't need, and `--prune` would delete.
set -eu

package=$PWD
program=$(mktemp -d)
trap 'rm -rf "$program"' EXIT
cd "$program"
stet new . tool empty
stet add "$package" games/drawroute

cat > src/main.stet <<'END'
import games/drawroute { Board, Cell, Route }

fn hover(edit route: Route, cell: Cell) {
  claim never panics
  claim terminates

  route.point_at(cell)
}

fn main() {
  var route = Route.new(Board.new(:square, 5, 3, _ => 1), Cell { x: 0, y: 0 }, 9)
  hover(edit route, Cell { x: 3, y: 0 })
}
END

stet prove --thorough
