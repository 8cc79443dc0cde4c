#!/bin/sh
# A negative budget has to stop the program at the caller's line, and not inside the package.
set -eu

package=$PWD
program=$(mktemp -d)
trap 'rm -rf "$program"' EXIT
cd "$program"
stet new . tool empty
stet add "$package" games/drawroute

cat > src/main.stet <<'END'
import games/drawroute { Board, Cell, Route }

fn main() {
  board = Board.new(:square, 2, 1, _ => 1)
  var route = Route.new(board, Cell { x: 0, y: 0 }, 1)
  _ = route.set_budget(Env.args().size - 1)
}
END

stet run src/main.stet -- zero
if stet run src/main.stet 2> errors; then exit 1; fi
cat errors
grep -q '^stopped: Where at src/main.stet:6$' errors
