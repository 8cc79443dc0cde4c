# The setup that each shell script here begins with. It adds the package to a new program, and moves
# to that program's folder, which is removed at the end. $package is the package's own folder.
# This file has no #! line, so that it isn't run as a test itself.
set -eu

package=$PWD
program=$(mktemp -d)
trap 'rm -rf "$program"' EXIT
cd "$program"
stet new . tool empty
stet add "$package" games/drawroute
