// Examples of counts, positions and pages, as a user sees them.

import rangepicks { Pool, Range }
import sim
import ./checks { panics }
import ./shop { Shop, names }

fn Shop.two_ends(self) -> Pool<Int, Text> {
  @products.within([Range.at_least(50), Range.at_most(12)])
}

// It asks no more of K than a Pool does, as a caller's own generic code may.
fn counts<K: Owned, V: Owned>(pool: Pool<K, V>) -> (Int, Int) {
  (pool.size(), pool.pickable_count())
}

test "every edit shows in the next pool's counts" {
  var shop = Shop.new()
  ranges = [Range.between(10, 50), Range.at_least(40)]
  expect counts(shop.products.within(ranges)) == (6, 4)
  expect shop.products.within(ranges).total_weight == 10

  for (name, weight) in [("lamp", 5), ("rug", 1), ("mug", 0)] {
    _ = shop.products.set_weight(shop.ids[name], weight)
  }

  expect counts(shop.products.within(ranges)) == (6, 5)
  _ = shop.products.remove(shop.ids["cap"])
  expect counts(shop.products.within(ranges)) == (5, 4)
}

test "a pool of no ranges, or of one that ends before it starts, is empty" {
  shop = Shop.new()
  pool = shop.products.within([Range.between(50, 10)][..each(0, 1)])
  expect counts(pool) == (0, 0)
  expect pool.entry_at(0) is none and pool.page(0, 9) == []
  id = shop.ids["lamp"]
  expect pool.position_of(id) is none
  expect pool.page_after(id, 9) == [] and pool.page_before(id, 9) == []
}

test "positions count across the ranges, and a page is short or empty at the end" {
  shop = Shop.new()
  pool = shop.two_ends()
  expect names(pool.page(2, 3)) == "cap pad rug"
  expect names(pool.page(5, each(1_000_000_000_000_000, Int.max_value()))) == "desk"
  expect pool.page(each(6, 1000, Int.max_value()), each(3, Int.max_value())) == []
  expect pool.page(2, 0) == []
  expect pool.entry_at(4)?.value == "rug"
  expect pool.entry_at(each(6, Int.max_value())) is none
  expect pool.position_of(shop.ids["desk"]) == 5 and pool.position_of(shop.ids["lamp"]) is none
}

test "a removed winner leaves its own pool, and later entries move up" {
  shop = Shop.new()
  var pool = shop.two_ends()
  expect pool.remove_winner(3).value == "cap"
  expect counts(pool) == (5, 4)
  expect names(pool.page(1, 3)) == "mug pad rug"
  expect pool.position_of(shop.ids["cap"]) is none and pool.position_of(shop.ids["desk"]) == 4
  expect names(pool.page_after(shop.ids["cap"], 2)) == "pad rug"

  while pool.total_weight > 0 { _ = pool.remove_winner(0) }
  expect counts(pool) == (1, 0) and pool.entry_at(0)?.value == "rug"
  expect counts(shop.two_ends()) == (6, 5)
}

test "counts, positions and pages leave out the winners at both ends and in the middle" {
  shop = Shop.new()
  var pool = shop.products.within([Range.at_least(50), Range.only(5), Range.only(12)])
  for (ticket, name) in [(9, "pad"), (7, "desk"), (0, "pen")] {
    expect pool.remove_winner(ticket).value == name
  }

  expect names(pool.entries()) == "mug cap rug" and counts(pool) == (3, 2)
  expect pool.total_weight == 6
  expect pool.position_of(shop.ids["rug"]) == 2 and names(pool.page(1, 9)) == "cap rug"
  expect names(pool.page_after(shop.ids["pen"], 9)) == "mug cap rug"
  expect names(pool.page_after(shop.ids["pad"], 9)) == "rug"
  expect pool.page_before(shop.ids["mug"], 9) == []
  expect names(pool.page_before(shop.ids["desk"], 2)) == "cap rug"
}

test "the pages beside an id have the nearest entries, even if its own is outside the ranges" {
  shop = Shop.new()
  pool = shop.two_ends()
  expect names(pool.page_after(shop.ids["lamp"], each(5, Int.max_value()))) == "rug desk"
  expect names(pool.page_before(shop.ids["lamp"], 2)) == "cap pad"
  expect names(pool.page_before(shop.ids["rug"], each(9, Int.max_value()))) == "pen mug cap pad"
  expect pool.page_after(shop.ids["desk"], 9) == [] and pool.page_before(shop.ids["pen"], 9) == []
  expect pool.page_after(shop.ids["cap"], 0) == [] and pool.page_before(shop.ids["cap"], 0) == []
}

test "a removed entry's id still marks its place in a new pool" {
  var shop = Shop.new()
  expect names(shop.products.within([Range.all()]).page(0, 3)) == "pen mug cap"
  for name in ["cap", "pen"] { _ = shop.products.remove(shop.ids[name]) }
  shop.add(12, "jar", 1)
  shop.add(1, "pin", 1)

  pool = shop.products.within([Range.all()])
  expect names(pool.page_after(shop.ids["cap"], 3)) == "pad jar lamp"
  expect names(pool.page_before(shop.ids["cap"], 5)) == "pin mug"
  expect pool.position_of(shop.ids["cap"]) is none and pool.position_of(shop.ids["jar"]) == 3
}

type Question = entry_at | page_from | page_limit | page_after | page_before

// Asks with a number in place of a position or a limit.
fn ask(question: Question, number: Int) {
  shop = Shop.new()
  pool = shop.two_ends()
  match question {
    :entry_at => { _ = pool.entry_at(number) }
    :page_from => { _ = pool.page(number, 0) }
    :page_limit => { _ = pool.page(9, number) }
    :page_after => { _ = pool.page_after(shop.ids["desk"], number) }
    :page_before => { _ = pool.page_before(shop.ids["pen"], number) }
  }
}

test "a negative position or limit panics" {
  sim.allow_panics(1)
  question = each(Question.all)
  expect panics(() => ask(question, -1)) and not panics(() => ask(question, 0))
}
