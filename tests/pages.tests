// Examples of counts, positions and pages, as a user sees them.

import rangepicks { Collection, Entry, Id, Pool, Range }
import sim
import tasks

type Shop { products: Collection<Int, Text> = Collection.new(), ids: Map<Text, Id<Int>> = Map() }

fn Shop.new() -> Shop {
  var shop = Shop {}
  products = [
    (12, "mug", 2),
    (90, "desk", 1),
    (5, "pen", 1),
    (12, "cap", 4),
    (30, "lamp", 0),
    (12, "pad", 3),
    (50, "rug", 0),
  ]
  for (price, name, weight) in products { shop.add(price, name, weight) }
  shop
}

fn Shop.add(edit self, price: Int, name: Str, weight: Int) {
  @ids[name] = @products.add(price, name, weight)
}

fn Shop.two_ends(self) -> Pool<Int, Text> {
  @products.within([Range.at_least(50), Range.at_most(12)])
}

fn names(page: [Entry<Int, Text>]) -> Text { page.map(entry => entry.value).join(" ") }

// It asks no more of K than a Pool does, as a caller's own generic code may.
fn counts<K: Owned, V: Owned>(pool: Pool<K, V>) -> (Int, Int) {
  (pool.size(), pool.pickable_count())
}

test "every edit shows in the next pool's counts" {
  var shop = Shop.new()
  ranges = [Range.between(10, 50), Range.at_least(40)]
  expect counts(shop.products.within(ranges)) == (6, 4)
  expect shop.products.within(ranges).total_weight == 10

  for (name, weight) in [("lamp", 5), ("rug", 1), ("mug", 0)] {
    _ = shop.products.set_weight(shop.ids[name], weight)
  }

  expect counts(shop.products.within(ranges)) == (6, 5)
  _ = shop.products.remove(shop.ids["cap"])
  expect counts(shop.products.within(ranges)) == (5, 4)
}

test "a pool of no ranges, or of one that ends before it starts, is empty" {
  shop = Shop.new()
  pool = shop.products.within([Range.between(50, 10)][..each(0, 1)])
  expect counts(pool) == (0, 0)
  expect pool.entry_at(0) is none and pool.page(0, 9) == []
}

test "positions count across the ranges, and a page is short or empty at the end" {
  shop = Shop.new()
  pool = shop.two_ends()
  expect names(pool.page(2, 3)) == "cap pad rug"
  expect names(pool.page(5, each(1_000_000_000_000_000, Int.max_value()))) == "desk"
  expect pool.page(each(6, 1000, Int.max_value()), each(3, Int.max_value())) == []
  expect pool.page(2, 0) == []
  expect pool.entry_at(4)?.value == "rug"
  expect pool.entry_at(each(6, Int.max_value())) is none
}

test "a removed winner leaves its own pool, and later entries move up" {
  shop = Shop.new()
  var pool = shop.two_ends()
  expect pool.remove_winner(3).value == "cap"
  expect counts(pool) == (5, 4)
  expect names(pool.page(1, 3)) == "mug pad rug"

  while pool.total_weight > 0 { _ = pool.remove_winner(0) }
  expect counts(pool) == (1, 0) and pool.entry_at(0)?.value == "rug"
  expect counts(shop.two_ends()) == (6, 5)
}

type Question = entry_at | page_from | page_limit

// Asks with a number in place of a position or a limit.
fn ask(question: Question, number: Int) {
  shop = Shop.new()
  pool = shop.two_ends()
  match question {
    :entry_at => { _ = pool.entry_at(number) }
    :page_from => { _ = pool.page(number, 0) }
    :page_limit => { _ = pool.page(9, number) }
  }
}

fn panics(question: Question, number: Int) -> Bool {
  tasks.isolated(() => ask(question, number)) catch _ { return true }
  false
}

test "a negative position or limit panics" {
  sim.allow_panics(1)
  question = each(Question.all)
  expect panics(question, -1) and not panics(question, 0)
}
