#!/bin/sh
# A program that imports the package can be released without proving the solver again, whatever its
# items are. A `must not panic` line here, or a `proved require` on a `pub` function, would end that.
set -e
package=$PWD
folder=$(mktemp -d)
trap 'rm -rf "$folder"' EXIT

stet new "$folder/user" tool empty
cd "$folder/user"
stet add "$package" local/pairings
rm -f src/*.tests
cat > src/main.stet <<'END'
import local/pairings { Pair, Refusal, Rejection, Solution, Terms }

type Seat = numbered(Int) | named(Text)

// Callers name every case and every field, so adding one to these types would break them.
fn weight_of(seats: [Seat], allowed: [Pair<Seat>]) -> Int fails Rejection {
  solution = pairings.solve(seats, allowed) catch refusal { return index_in(refusal) }
  Solution { pairs, unpaired: _, total_weight, certificate } = solution
  pairings.verify(allowed, :most_weight, pairs, certificate) catch rejection {
    match rejection {
      :item_used_twice(_) | :pair_not_allowed(_) | :repeated_item(_) => fail rejection
      :negative_item_value(_) | :bad_odd_set(_) | :wrong_bonus => fail rejection
      :item_has_no_value(_) | :pair_not_covered(_) | :bound_not_reached => fail rejection
    }
  }

  total_weight
}

fn index_in(refusal: Refusal) -> Int {
  match refusal {
    :repeated_item(index) | :unknown_item(index) | :paired_with_itself(index) => index
    :weight_out_of_range(index, _) => index
  }
}

fn main() {
  seats: List<Seat> = [:numbered(1), :named("aisle"), :numbered(2)]
  allowed = [Pair { first: seats[0], second: seats[1], weight: 7 }]
  kept = pairings.solve_keeping(seats, allowed, :most_weight, allowed).pairs
  kept_with = pairings.solve_keeping_with(seats, allowed, :most_weight, Terms {}, kept).pairs
  terms = Terms<Seat> { required: [seats[2]] }
  _ = pairings.solve_with(seats, allowed, :most_weight, terms) catch pairings.Impossible(failure) {
    Console.print("{weight_of(seats, allowed)} {failure.reason.groups.size} {kept_with.size}")
    return
  }
}
END

stet release > release.log 2>&1 || { cat release.log; exit 1; }
if grep '^Proved' release.log; then exit 1; fi
test "$(out/main)" = "7 1 1"
