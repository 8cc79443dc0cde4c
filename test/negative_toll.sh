#!/bin/sh
# A negative toll has to stop the program at the caller's line, and not inside the package.
set -eu

package=$PWD
program=$(mktemp -d)
trap 'rm -rf "$program"' EXIT
cd "$program"
stet new . tool empty
stet add "$package" games/drawroute

cat > src/main.stet <<'END'
import games/drawroute { Board }

fn main() {
  board = Board.new(:square, 2, 1, _ => 1)
  _ = board.with_crossings((_, _) => Env.args().size - 1)
}
END

stet run src/main.stet -- free
if stet run src/main.stet 2> errors; then exit 1; fi
cat errors
grep -q '^stopped: Where at src/main.stet:5$' errors
