import random

test "entries that have the same key are all kept, and find gives the oldest" {
  var shop = Collection<Int, Text>.new()
  mug = shop.add(12, "mug", 3)
  _ = shop.add(5, "pen", 1)
  cap = shop.add(12, "cap", 0)
  expect shop.size() == 3
  expect shop.get(mug)?.value == "mug" and shop.get(cap)?.value == "cap"
  expect shop.find(12) == mug
  expect shop.find(each(4, 6, 13)) is none
}

test "an entry that would overflow the total weight is refused" {
  var shop = Collection<Int, Text>.new()
  _ = shop.add(1, "anvil", Int.max_value() - 1)
  expect shop.add(2, "mug", 2) fails TooHeavy {}
  expect shop.size() == 1
  _ = shop.add(2, "pen", 1)
  _ = shop.add(3, "cap", 0)
  expect "{TooHeavy {}}" == "the weights would add up to more than 9223372036854775807"
}

test "an edit changes only the entry that it names, even among equal keys" {
  var shop = Collection<Int, Text>.new()
  mug = shop.add(12, "mug", 3)
  cap = shop.add(12, "cap", 4)
  expect shop.set_weight(cap, 9) == 4
  expect shop.set_value(cap, "hat") == "cap"
  expect shop.remove(cap) is some(Entry { key: 12, value: "hat", weight: 9, .. })
  expect shop.remove(mug) is some(Entry { key: 12, value: "mug", weight: 3, .. })
}

test "a removed entry's id finds nothing, even when its key is used again" {
  var shop = Collection<Int, Text>.new()
  mug = shop.add(12, "mug", 3)
  _ = shop.remove(mug)
  cap = shop.add(12, "cap", 4)
  expect shop.get(mug) is none and shop.remove(mug) is none
  expect shop.set_weight(mug, 1) is none and shop.set_value(mug, "jug") is none
  expect shop.get(cap) is some(Entry { value: "cap", weight: 4, .. })
}

test "a new weight that would overflow the total is refused" {
  var shop = Collection<Int, Text>.new()
  anvil = shop.add(1, "anvil", Int.max_value() - 5)
  _ = shop.add(2, "pen", 1)
  expect shop.set_weight(anvil, Int.max_value()) fails TooHeavy {}
  expect shop.set_weight(anvil, Int.max_value() - 1) == Int.max_value() - 5
}

fn small_shop() -> Collection<Int, Text> {
  var shop = Collection<Int, Text>.new()
  products = [
    (30, "lamp", 8),
    (5, "pen", 1),
    (12, "mug", 2),
    (12, "cap", 4),
    (20, "jug", 0),
    (90, "desk", 16),
  ]
  for (price, name, weight) in products { _ = shop.add(price, name, weight) }
  shop
}

fn names(found: [Entry<Int, Text>]) -> Text { found.map(entry => entry.value).join(" ") }

test "overlapping, repeated and unsorted ranges count each entry once" {
  shop = small_shop()
  pool = shop.within([Range.between(12, 30), Range.at_most(12), Range.only(12), Range.only(12)])
  expect names(pool.entries()) == "pen mug cap jug lamp"
  expect pool.total_weight == 15
}

test "the entries between two ranges are left out" {
  shop = small_shop()
  pool = shop.within([Range.greater_than(12), Range.less_than(12)])
  expect names(pool.entries()) == "pen jug lamp desk"
  expect pool.total_weight == 25
}

test "no ranges, or only empty ones, have no entries" {
  shop = small_shop()
  expect shop.within([]).entries() == []
  expect shop.within([Range.between(30, 5), Range.half_open(12, 12), Range.only(13)]).entries()
    == []
}

test "each entry wins with as many tickets as its weight" {
  shop = small_shop()
  pool = shop.within([Range.between(5, 12), Range.between(12, 20)])
  winners = List.filled_by(pool.total_weight, ticket => copy pool.winner(ticket).value)
  expect winners.join(" ") == "pen mug mug cap cap cap cap"
}

test "picks with replacement come up in proportion to their weights" {
  var rng = random.new(1)
  picks =
    small_shop().pick_with_replacement([Range.at_most(12), Range.between(12, 30)], 15_000, edit rng)
  expect picks.total_weight == 15 and picks.entries.size == 15_000

  var wins = Map<Text, Int>()
  for pick in picks.entries { wins.increment(pick.value) }
  expect wins.keys().sorted() == ["cap", "lamp", "mug", "pen"]

  // The largest of these counts has a standard deviation of 61.
  for (name, expected) in [("pen", 1000), ("mug", 2000), ("cap", 4000), ("lamp", 8000)] {
    expect (wins[name] - expected).abs() < 200
  }
}

test "there are no picks from ranges that weigh nothing" {
  var rng = random.new(1)
  ranges = [Range.only(each(13, 20))]
  nothing = Picks<Int, Text> { entries: [], total_weight: 0 }
  expect small_shop().pick_with_replacement(ranges, 3, edit rng) == nothing
  expect small_shop().pick_without_replacement(ranges, 3, edit rng) == nothing
}

test "a light entry keeps its one ticket beside the heaviest weights" {
  var shop = Collection<Int, Text>.new()
  half = Int.max_value() / 2
  _ = shop.add(Int.min_value(), "anvil", half)
  _ = shop.add(0, "feather", 1)
  _ = shop.add(Int.max_value(), "piano", half)
  pool = shop.within([Range.all()])
  expect pool.total_weight == Int.max_value()
  winners = [0, half - 1, half, half + 1, 2 * half].map(ticket => copy pool.winner(ticket).value)
  expect winners.join(" ") == "anvil anvil feather piano piano"
}

test "asking for too many without replacement gives each entry that has weight, once" (seed: Int) {
  var rng = random.new(seed)
  shop = small_shop()
  picks =
    shop.pick_without_replacement([Range.at_most(20), Range.between(12, 30)], 1 << 56, edit rng)
  expect names(picks.entries.sorted_by(pick => pick.weight)) == "pen mug cap lamp"
  expect picks.total_weight == 15

  // The picks are all still in the collection.
  everything = shop.within([Range.all()])
  expect names(everything.entries()) == "pen mug cap jug lamp desk"
    and everything.total_weight == 31
}

test "the second pick without replacement is weighted among those that are left" {
  var rng = random.new(1), wins = Map<Text, Int>()
  shop = small_shop()
  for _ in 0..10_500 {
    wins.increment(names(shop.pick_without_replacement([Range.at_most(20)], 2, edit rng).entries))
  }

  // The weights are 1, 2 and 4, so "pen mug" has a chance of 1/7 * 2/6. The largest of these counts
  // has a standard deviation of 50.
  pairs = [
    ("pen mug", 500),
    ("pen cap", 1000),
    ("mug pen", 600),
    ("mug cap", 2400),
    ("cap pen", 2000),
    ("cap mug", 4000),
  ]
  expect wins.size == pairs.size
  for (pair, expected) in pairs { expect (wins[pair] - expected).abs() < 150 }
}

test "asking for no picks still gives the total weight" {
  var rng = random.new(1)
  just_the_total = Picks<Int, Text> { entries: [], total_weight: 31 }
  expect small_shop().pick_with_replacement([Range.all()], 0, edit rng) == just_the_total
  expect small_shop().pick_without_replacement([Range.all()], 0, edit rng) == just_the_total
}

test "removing a winner from one pool leaves it in another" {
  shop = small_shop()
  var first = shop.within([Range.all()]), second = shop.within([Range.all()])
  expect first.remove_winner(0).value == "pen"
  expect first.remove_winner(0).value == "mug"
  expect second.remove_winner(1).value == "mug"
  expect names(first.entries()) == "cap jug lamp desk" and first.total_weight == 28
  expect names(second.entries()) == "pen cap jug lamp desk" and second.total_weight == 29
}

unique type Voucher { number: Int }

test "values that can't be copied are kept, drawn, counted and given back" {
  var vouchers = Collection<Int, Voucher>.new()
  ids = List.filled_by(200, number => vouchers.add(-number, Voucher { number }, 1))
  expect vouchers.within([Range.at_least(-70)]).winner(1).value.number == 69
  pool = vouchers.within([Range.at_least(-70)])
  expect pool.size() == 71 and pool.pickable_count() == 71
  expect pool.entry_at(2)?.value.number == 68 and pool.position_of(ids[68]) == 2
  for number, id in ids { expect vouchers.remove(id)?.value.number == number }
}
