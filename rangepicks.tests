import random
import sim
import ./tests/checks { expect_wins, panics }
import ./tests/shop { Shop, names }

test "entries that have the same key are all kept, and find gives the oldest" {
  var shop = Collection<Int, Text>.new()
  mug = shop.add(12, "mug", 3)
  _ = shop.add(5, "pen", 1)
  cap = shop.add(12, "cap", 0)
  expect shop.size() == 3
  expect shop.get(mug)?.value == "mug" and shop.get(cap)?.value == "cap"
  expect shop.find(12) == mug
  expect shop.find(each(4, 6, 13)) is none
}

test "an entry that would overflow the total weight is refused" {
  var shop = Collection<Int, Text>.new()
  _ = shop.add(1, "anvil", Int.max_value() - 1)
  expect shop.add(2, "mug", 2) fails TooHeavy {}
  expect shop.size() == 1
  _ = shop.add(2, "pen", 1)
  _ = shop.add(3, "cap", 0)
  expect "{TooHeavy {}}" == "the weights would add up to more than 9223372036854775807"
}

test "an edit changes only the entry that it names, even among equal keys" {
  var shop = Collection<Int, Text>.new()
  mug = shop.add(12, "mug", 3)
  cap = shop.add(12, "cap", 4)
  expect shop.set_weight(cap, 9) == 4
  expect shop.set_value(cap, "hat") == "cap"
  expect shop.remove(cap) is some(Entry { key: 12, value: "hat", weight: 9, .. })
  expect shop.remove(mug) is some(Entry { key: 12, value: "mug", weight: 3, .. })
}

test "a removed entry's id finds nothing, even when its key is used again" {
  var shop = Collection<Int, Text>.new()
  mug = shop.add(12, "mug", 3)
  _ = shop.remove(mug)
  cap = shop.add(12, "cap", 4)
  expect shop.get(mug) is none and shop.remove(mug) is none
  expect shop.set_weight(mug, 1) is none and shop.set_value(mug, "jug") is none
  expect shop.get(cap) is some(Entry { value: "cap", weight: 4, .. })
}

test "a new weight that would overflow the total is refused" {
  var shop = Collection<Int, Text>.new()
  anvil = shop.add(1, "anvil", Int.max_value() - 5)
  _ = shop.add(2, "pen", 1)
  expect shop.set_weight(anvil, Int.max_value()) fails TooHeavy {}
  expect shop.set_weight(anvil, Int.max_value() - 1) == Int.max_value() - 5
}

test "overlapping, repeated and unsorted ranges count each entry once" {
  shop = Shop.new().products
  pool = shop.within([Range.between(12, 30), Range.at_most(12), Range.only(12), Range.only(12)])
  expect names(pool.entries()) == "pen mug cap pad lamp"
  expect pool.total_weight == 10
}

test "the entries between two ranges are left out" {
  shop = Shop.new().products
  pool = shop.within([Range.greater_than(12), Range.less_than(12)])
  expect names(pool.entries()) == "pen lamp rug desk"
  expect pool.total_weight == 2
}

test "no ranges, or only empty ones, have no entries" {
  shop = Shop.new().products
  expect shop.within([]).entries() == []
  expect shop.within([Range.between(30, 5), Range.half_open(12, 12), Range.only(13)]).entries()
    == []
}

test "each entry wins with as many tickets as its weight" {
  shop = Shop.new().products
  pool = shop.within([Range.between(5, 12), Range.between(12, 30)])
  winners = List.filled_by(pool.total_weight, ticket => copy pool.winner(ticket).value)
  expect winners.join(" ") == "pen mug mug cap cap cap cap pad pad pad"
}

test "picks with replacement come up in proportion to their weights" {
  var rng = random.new(1)
  ranges = [Range.between(10, 12), Range.at_least(12)]
  picks = Shop.new().products.pick_with_replacement(ranges, 15_000, edit rng)
  expect picks.total_weight == 10 and picks.entries.size == 15_000

  // The largest of these counts has a standard deviation of 60.
  shares = [("desk", 1500), ("mug", 3000), ("pad", 4500), ("cap", 6000)]
  expect_wins(picks.entries.map(pick => pick.value), shares, 200)
}

test "there are no picks from ranges that weigh nothing" {
  var rng = random.new(1)
  ranges = [Range.only(each(13, 30))]
  nothing = Picks<Int, Text> { entries: [], total_weight: 0 }
  expect Shop.new().products.pick_with_replacement(ranges, 3, edit rng) == nothing
  expect Shop.new().products.pick_without_replacement(ranges, 3, edit rng) == nothing
}

test "a light entry keeps its one ticket beside the heaviest weights" {
  var shop = Collection<Int, Text>.new()
  half = Int.max_value() / 2
  _ = shop.add(Int.min_value(), "anvil", half)
  _ = shop.add(0, "feather", 1)
  _ = shop.add(Int.max_value(), "piano", half)
  pool = shop.within([Range.all()])
  expect pool.total_weight == Int.max_value()
  winners = [0, half - 1, half, half + 1, 2 * half].map(ticket => copy pool.winner(ticket).value)
  expect winners.join(" ") == "anvil anvil feather piano piano"
}

test "asking for too many without replacement gives each entry that has weight, once" (seed: Int) {
  var rng = random.new(seed)
  shop = Shop.new().products
  ranges = [Range.at_most(12), Range.between(12, 50)]
  picks = shop.pick_without_replacement(ranges, Int.max_value(), edit rng)
  expect names(picks.entries.sorted_by(pick => pick.weight)) == "pen mug pad cap"
  expect picks.total_weight == 10

  // The picks are all still in the collection.
  everything = shop.within([Range.all()])
  expect names(everything.entries()) == "pen mug cap pad lamp rug desk"
    and everything.total_weight == 11
}

test "the second pick without replacement is weighted among those that are left" {
  var rng = random.new(1)
  shop = Shop.new().products
  pairs = List.filled_by(12_600, _ => {
    names(shop.pick_without_replacement([Range.between(12, 30)], 2, edit rng).entries)
  })

  // The weights are 2, 4 and 3, so "mug cap" has a chance of 2/9 * 4/7. The largest of these counts
  // has a standard deviation of 50.
  shares = [
    ("mug cap", 1600),
    ("mug pad", 1200),
    ("cap mug", 2240),
    ("cap pad", 3360),
    ("pad mug", 1400),
    ("pad cap", 2800),
  ]
  expect_wins(pairs, shares, 150)
}

test "asking for no picks still gives the total weight" {
  var rng = random.new(1)
  just_the_total = Picks<Int, Text> { entries: [], total_weight: 11 }
  expect Shop.new().products.pick_with_replacement([Range.all()], 0, edit rng) == just_the_total
  expect Shop.new().products.pick_without_replacement([Range.all()], 0, edit rng) == just_the_total
}

test "removing a winner from one pool leaves it in another" {
  shop = Shop.new().products
  var first = shop.within([Range.all()]), second = shop.within([Range.all()])
  expect first.remove_winner(0).value == "pen"
  expect first.remove_winner(0).value == "mug"
  expect second.remove_winner(1).value == "mug"
  expect names(first.entries()) == "cap pad lamp rug desk" and first.total_weight == 8
  expect names(second.entries()) == "pen cap pad lamp rug desk" and second.total_weight == 9
}

type Draw = winner | remove_winner

// Draws from the whole shop, less its first few winners. The ticket is only known at run time here.
fn draw(kind: Draw, removed: Size, ticket: Int) -> Text {
  shop = Shop.new().products
  var pool = shop.within([Range.all()])
  for _ in 0..removed { _ = pool.remove_winner(0) }
  match kind {
    :winner => pool.winner(ticket).value
    :remove_winner => pool.remove_winner(ticket).value
  }
}

test "a ticket that's outside the pool panics" {
  sim.allow_panics(2)
  kind = each(Draw.all)
  (removed, last) = each((0, 10), (1, 9))
  expect draw(kind, removed, last) == "desk"
  for ticket in [-1, last + 1] {
    expect panics(() => { _ = draw(kind, removed, ticket) })
  }
}

unique type Voucher { number: Int }

test "values that can't be copied are kept, drawn, counted and given back" {
  var vouchers = Collection<Int, Voucher>.new()
  ids = List.filled_by(200, number => vouchers.add(-number, Voucher { number }, 1))
  expect vouchers.within([Range.at_least(-70)]).winner(1).value.number == 69
  pool = vouchers.within([Range.at_least(-70)])
  expect pool.size() == 71 and pool.pickable_count() == 71
  expect pool.entry_at(2)?.value.number == 68 and pool.position_of(ids[68]) == 2
  for number, id in ids { expect vouchers.remove(id)?.value.number == number }
}
