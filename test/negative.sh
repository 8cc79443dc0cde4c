#!/bin/sh
# A negative budget or toll has to stop the program at the line that passes it, not in the package.
. test/new_program.inc

# Runs a line of code in which the number is 0, which is fine, and then -1, which has to stop there.
stops_at() {
  cat > src/main.stet <<END
import games/drawroute { Board, Cell, Route }

fn main() {
  board = Board.new(:square, 2, 1, _ => 1)
  var route = Route.new(board, Cell { x: 0, y: 0 }, 1)
  $1
  route.reset()
}
END

  stet run src/main.stet -- zero
  if stet run src/main.stet 2> errors; then exit 1; fi
  cat errors
  grep -q '^stopped: Where at src/main.stet:6$' errors
}

stops_at '_ = route.set_budget(Env.args().size - 1)'
stops_at '_ = board.with_crossings((_, _) => Env.args().size - 1)'
