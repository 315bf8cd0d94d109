#!/bin/sh
# Checks that a program with a key type of its own can add the package and be released, and that
# doing so proves nothing of the package's again.
set -eu

package=$PWD
folder=$(mktemp -d)
trap 'rm -r "$folder"' EXIT
cd "$folder"

mkdir src
cp "$package/package.stet" .
cat > src/main.stet <<'END'
import local/rangepicks { Collection, Range }
import random

data Shelf { aisle: Text, level: Int }

Shelf is Ordered

fn shelf(aisle: Str, level: Int) -> Shelf { Shelf { aisle, level } }

fn main() {
  var shop = Collection<Shelf, Text>.new(), rng = random.new(1)
  pen = shop.add(shelf("a", 1), "pen", 1)
  mug = shop.add(shelf("b", 1), "cup", 2)
  _ = shop.add(shelf("b", 2), "cap", 0)
  _ = shop.set_value(mug, "mug")
  _ = shop.set_weight(mug, 4)
  _ = shop.remove(shop.find(shelf("a", 1)) else panic("the pen is there"))
  Console.print("{shop.size()} {shop.get(pen) is none}")

  ranges = [Range.at_least(shelf("b", 0)), Range.only(shelf("b", 1))]
  with_repeats = shop.pick_with_replacement(ranges, 2, edit rng).entries
  without_repeats = shop.pick_without_replacement(ranges, 2, edit rng).entries
  Console.print((with_repeats + without_repeats).map(pick => pick.value).join(" "))
  kept = shop.pick_keeping(ranges, 2, [pen, mug], edit rng).entries
  Console.print(kept.map(pick => pick.value).join(" "))

  var pool = shop.within(ranges)
  Console.print("{pool.total_weight} {pool.winner(3).value}")
  Console.print("{pool.remove_winner(0).value} {pool.entries().size}")

  Console.print("{pool.size()} {pool.pickable_count()} {pool.position_of(mug) is none}")
  pages = pool.page(0, 9) + pool.page_after(pen, 9) + pool.page_before(mug, 9)
  Console.print("{pool.entry_at(0) is none} {pages.map(entry => entry.value).join(" ")}")
}
END

stet add "$package" local/rangepicks
stet release > report 2>&1 || { cat report; exit 1; }

# The program has no claims, so any that the release proved were the package's.
grep -q '^release: passed' report
if grep '^Proved' report; then exit 1; fi

[ "$(out/main)" = '2 true
mug mug mug
mug
4 mug
mug 1
1 0 true
false cap cap' ]
