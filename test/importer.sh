#!/bin/sh
# A program that imports the package can be released without proving the solver again, whatever its
# items are. A `must not panic` line here, or a `proved require` on a `pub` function, would end that.
set -e
package=$PWD
folder=$(mktemp -d)
trap 'rm -rf "$folder"' EXIT

stet new "$folder/user" tool empty
cd "$folder/user"
stet add "$package" local/pairings
rm -f src/*.tests
cat > src/main.stet <<'END'
import local/pairings { Pair }

type Seat = numbered(Int) | named(Text)

fn main() {
  seats: List<Seat> = [:numbered(1), :named("aisle"), :numbered(2)]
  allowed = [Pair { first: seats[0], second: seats[1], weight: 7 }]
  Console.print("{pairings.solve(seats, allowed).total_weight}")
}
END

stet release > release.log 2>&1 || { cat release.log; exit 1; }
if grep '^Proved' release.log; then exit 1; fi
test "$(out/main)" = 7
