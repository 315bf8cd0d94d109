// Examples of picks that keep some entries, as a user sees them.

import random { Rng }
import rangepicks { Picks, Range }
import ./checks { expect_wins, is_unused }
import ./shop { Shop, names }

fn Shop.keeping(
  self,
  ranges: [Range<Int>],
  count: Int,
  keep: Str,
  edit rng: Rng,
) -> Picks<Int, Text> {
  @products.pick_keeping(ranges, count, keep.words().map(name => @ids[name]), edit rng)
}

test "the kept entries come first, and the rest are drawn until none is left" (seed: Int) {
  var rng = random.new(seed)
  picks = Shop.new().keeping([Range.at_most(12)], each(4, 9, Int.max_value()), "cap pen", edit rng)
  expect names(picks.entries) is "cap pen mug pad" | "cap pen pad mug"
  expect picks.total_weight == 10
}

test "with more to keep than the count, the first are kept and nothing is drawn" {
  var rng = random.new(1)
  (count, expected) = each((2, "desk pad"), (0, ""))
  picks = Shop.new().keeping([Range.all()], count, "desk pad mug", edit rng)
  expect names(picks.entries) == expected and picks.total_weight == 11
  expect is_unused(rng)
}

test "a kept entry is as it is now, and a removed one takes up no place" (seed: Int) {
  var shop = Shop.new(), rng = random.new(seed)
  _ = shop.products.set_value(shop.ids["cap"], "hat")
  _ = shop.products.set_weight(shop.ids["cap"], 6)
  _ = shop.products.remove(shop.ids["mug"])
  picks = shop.keeping([Range.only(12)], 2, "mug cap", edit rng)
  expect picks.entries.map(pick => "{pick.key} {pick.value} {pick.weight}")
    == ["12 hat 6", "12 pad 3"]
  expect picks.total_weight == 9
}

fn from_ten() -> List<Range<Int>> { [Range.between(10, 50), Range.at_least(12)] }

test "a fresh draw is the one that it would be if the kept entry weighed nothing" (seed: Int) {
  var shop = Shop.new(), rng = random.new(seed), plain_rng = random.new(seed)
  picks = shop.keeping(from_ten(), 2, "cap", edit rng)
  expect picks.total_weight == 10 and picks.entries[0].value == "cap"

  _ = shop.products.set_weight(shop.ids["cap"], 0)
  plain = shop.products.pick_without_replacement(from_ten(), 1, edit plain_rng)
  expect picks.entries[1..] == plain.entries and rng.next() == plain_rng.next()
}

test "a fresh draw is weighted among the entries that weren't kept" {
  var rng = random.new(1)
  shop = Shop.new()
  pairs = List.filled_by(6000, _ => names(shop.keeping(from_ten(), 2, "cap", edit rng).entries))

  // The largest of these counts has a standard deviation of 39.
  expect_wins(pairs, [("cap pad", 3000), ("cap mug", 2000), ("cap desk", 1000)], 120)
}

test "with nothing to keep, it's a pick without replacement" (seed: Int) {
  var rng = random.new(seed), plain_rng = random.new(seed)
  shop = Shop.new()
  picks = shop.keeping([Range.all()], 3, "", edit rng)
  expect picks == shop.products.pick_without_replacement([Range.all()], 3, edit plain_rng)
  expect picks.total_weight == 11 and rng.next() == plain_rng.next()
}

test "an entry that's outside the ranges, weighs nothing or is named again takes up no place" {
  var rng = random.new(1)
  ranges = [Range.only(12), Range.between(30, 50)]
  keep = each("pen pad desk mug", "lamp pad rug mug", "pad pad mug pad")
  picks = Shop.new().keeping(ranges, 2, keep, edit rng)
  expect names(picks.entries) == "pad mug" and picks.total_weight == 9
  expect is_unused(rng)
}

test "an entry between two ranges isn't kept, and no ranges keep nothing" {
  var rng = random.new(1)
  shop = Shop.new()
  ends = [Range.less_than(12), Range.greater_than(12)]
  expect names(shop.keeping(ends, 9, "mug desk cap pad pen", edit rng).entries) == "desk pen"
  expect shop.keeping([], 9, "mug pen", edit rng).entries == []
  expect is_unused(rng)
}

test "entries are kept when the weights add up to the largest Int" {
  var shop = Shop.new(), rng = random.new(1)
  shop.add(20, "anvil", Int.max_value() - 11)
  picks = shop.keeping([Range.greater_than(12)], 3, each("desk anvil", "desk"), edit rng)
  expect names(picks.entries) == "desk anvil" and picks.total_weight == Int.max_value() - 10
}
