// Examples of what an edit changes and what it leaves alone, as a user sees them.

import random
import rangepicks { Range, TooHeavy }
import sim
import ./checks { is_unused, panics }
import ./shop { Shop, names }

// Its size, its pickable count and its total weight, over all keys.
fn Shop.totals(self) -> (Int, Int, Int) {
  pool = @products.within([Range.all()])
  (pool.size(), pool.pickable_count(), pool.total_weight)
}

fn Shop.listed(self) -> Text { names(@products.within([Range.all()]).entries()) }

test "a copy takes the same ids, and its edits leave the original alone" {
  shop = Shop.new()
  var other = copy shop
  _ = other.products.remove(shop.ids["cap"])
  _ = other.products.set_weight(shop.ids["lamp"], 5)
  expect other.listed() == "pen mug pad lamp rug desk" and other.totals() == (6, 5, 12)
  expect shop.listed() == "pen mug cap pad lamp rug desk" and shop.totals() == (7, 5, 11)
  expect shop.products.get(shop.ids["cap"])?.value == "cap"
}

test "picks stay as they were after an edit, and their ids find the edited entry" (seed: Int) {
  var shop = Shop.new(), rng = random.new(seed)
  picks = shop.products.pick_with_replacement([Range.at_least(50)], 3, edit rng)
  _ = shop.products.set_value(shop.ids["desk"], "table")
  _ = shop.products.set_weight(shop.ids["desk"], 7)
  expect names(picks.entries) == "desk desk desk"
  expect picks.entries.all(pick => pick.weight == 1) and picks.total_weight == 1
  expect shop.products.get(picks.entries[0].id())?.value == "table"
}

test "an emptied shop has nothing to pick, and its old ids still mark their places" {
  var shop = Shop.new(), rng = random.new(1)
  for id in shop.ids.values() { _ = shop.products.remove(id) }
  expect shop.totals() == (0, 0, 0)

  all = [Range<Int>.all()]
  expect shop.products.pick_with_replacement(all, 3, edit rng).entries == []
  expect shop.products.pick_without_replacement(all, 3, edit rng).entries == []
  expect shop.products.pick_keeping(all, 3, [shop.ids["cap"]], edit rng).entries == []
  expect is_unused(rng)

  shop.add(12, "jar", 1)
  expect shop.products.get(shop.ids["mug"]) is none
  pool = shop.products.within(all)
  expect names(pool.page_after(shop.ids["pad"], 9)) == "jar"
  expect pool.page_before(shop.ids["pad"], 9) == []
  expect names(pool.page_before(shop.ids["lamp"], 9)) == "jar"
}

test "a weight that's too heavy changes no count, and fits once a removal makes room" {
  var shop = Shop.new()
  shop.add(20, "anvil", 9_223_372_036_854_775_796)
  expect shop.products.set_weight(shop.ids["lamp"], 1) fails TooHeavy {}
  expect shop.totals() == (8, 6, Int.max_value())

  _ = shop.products.remove(shop.ids["pen"])
  expect shop.products.set_weight(shop.ids["lamp"], 1) == 0
  expect shop.totals() == (7, 6, Int.max_value())
  expect shop.products.within([Range.all()]).winner(9_223_372_036_854_775_805).value == "lamp"
}

test "entries that came and went make no difference to a seed's picks" (seed: Int) {
  var used = Shop.new().products, rng = random.new(seed), fresh_rng = random.new(seed)
  ids = List.filled_by(10_000, n => used.add(n % 100, "filler", 1))
  for id in ids { _ = used.remove(id) }

  fresh = Shop.new().products
  all = [Range<Int>.all()]
  expect used.pick_with_replacement(all, 4, edit rng)
    == fresh.pick_with_replacement(all, 4, edit fresh_rng)
  expect used.pick_without_replacement(all, 4, edit rng)
    == fresh.pick_without_replacement(all, 4, edit fresh_rng)
  expect rng.next() == fresh_rng.next()
}

type Edit = add | set_weight

// The weight is only known at run time here.
fn weigh(kind: Edit, weight: Int) {
  var shop = Shop.new()
  match kind {
    :add => shop.add(12, "jar", weight)
    :set_weight => { _ = shop.products.set_weight(shop.ids["mug"], weight) }
  }
}

test "a negative weight panics" {
  sim.allow_panics(1)
  kind = each(Edit.all)
  expect panics(() => weigh(kind, -1)) and not panics(() => weigh(kind, 0))
}
