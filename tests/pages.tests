// Examples of counts, positions and pages, as a user sees them.

import rangepicks { Collection, Id, Pool, Range }

type Shop { products: Collection<Int, Text> = Collection.new(), ids: Map<Text, Id<Int>> = Map() }

fn Shop.new() -> Shop {
  var shop = Shop {}
  products = [
    (12, "mug", 2),
    (90, "desk", 1),
    (5, "pen", 1),
    (12, "cap", 4),
    (30, "lamp", 0),
    (12, "pad", 3),
    (50, "rug", 0),
  ]
  for (price, name, weight) in products { shop.add(price, name, weight) }
  shop
}

fn Shop.add(edit self, price: Int, name: Str, weight: Int) {
  @ids[name] = @products.add(price, name, weight)
}

fn Shop.two_ends(self) -> Pool<Int, Text> {
  @products.within([Range.at_least(50), Range.at_most(12)])
}

// It asks no more of K than a Pool does, as a caller's own generic code may.
fn counts<K: Owned, V: Owned>(pool: Pool<K, V>) -> (Int, Int) {
  (pool.size(), pool.pickable_count())
}

test "every edit shows in the next pool's counts" {
  var shop = Shop.new()
  ranges = [Range.between(10, 50), Range.at_least(40)]
  expect counts(shop.products.within(ranges)) == (6, 4)
  expect shop.products.within(ranges).total_weight == 10

  for (name, weight) in [("lamp", 5), ("rug", 1), ("mug", 0)] {
    _ = shop.products.set_weight(shop.ids[name], weight)
  }

  expect counts(shop.products.within(ranges)) == (6, 5)
  _ = shop.products.remove(shop.ids["cap"])
  expect counts(shop.products.within(ranges)) == (5, 4)
}

test "a pool of no ranges, or of one that ends before it starts, is empty" {
  shop = Shop.new()
  pool = shop.products.within([Range.between(50, 10)][..each(0, 1)])
  expect counts(pool) == (0, 0)
}

test "a removed winner leaves its own pool, and later entries move up" {
  shop = Shop.new()
  var pool = shop.two_ends()
  expect pool.remove_winner(3).value == "cap"
  expect counts(pool) == (5, 4)

  while pool.total_weight > 0 { _ = pool.remove_winner(0) }
  expect counts(pool) == (1, 0)
  expect counts(shop.two_ends()) == (6, 5)
}
