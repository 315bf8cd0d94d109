import /tests/checks { expect_wins }
import /tests/shop { Shop, names }

fn keep_pen_and_dismiss_cap(shop: Shop, count: Int, edit rng: Rng) -> Text {
  (keep, dismissed) = ([shop.ids["pen"]], [shop.ids["cap"]])
  names(pick_except(shop.products, [Range.at_most(12)], count, keep, dismissed, edit rng))
}

test "a dismissed product never comes back, and the others share its chance" {
  var rng = random.new(1)
  shop = Shop.new()
  pairs = List.filled_by(5000, _ => keep_pen_and_dismiss_cap(shop, 2, edit rng))

  // These counts have a standard deviation of 35.
  expect_wins(pairs, [("pen mug", 2000), ("pen pad", 3000)], 110)
  expect shop.products.get(shop.ids["cap"])?.weight == 4
}

test "asking for too many gives all but the dismissed product" (seed: Int) {
  var rng = random.new(seed)
  picks = keep_pen_and_dismiss_cap(Shop.new(), each(9, Int.max_value()), edit rng)
  expect picks is "pen mug pad" | "pen pad mug"
}

test "dismissing a product that's gone gives no extra pick" (seed: Int) {
  var shop = Shop.new(), rng = random.new(seed)
  _ = shop.products.remove(shop.ids["cap"])
  expect keep_pen_and_dismiss_cap(shop, 2, edit rng) is "pen mug" | "pen pad"
}

// There are few prices and weights, so that ties and zeros are common.
type Price = Int where 0 <= it <= 6
type Stock = Int where 0 <= it <= 3
type Count = Int where 0 <= it <= 12

// A u8 chooses a product, so an id may be gone, outside the ranges, repeated, or in both lists.
test "the picks and the generator are those of a shop whose dismissed products weigh nothing" (
  products: List<(Price, Stock)>,
  ends: [(Price, Price); 2],
  choices: [List<u8>; 3],
  count: Count,
  seed: Int,
) {
  var shop = Collection<Int, Text>.new()
  ids = [shop.add(3, "pen", 1)] + products.map(((price, stock)) => shop.add(price, "mug", stock))
  chosen = choices.map(list => list.map(n => ids[Int(n) % ids.size]))
  (removed, keep, dismissed) = (chosen[0], chosen[1], chosen[2])
  for id in removed.first_items(2) { _ = shop.remove(id) }

  var edited = copy shop, rng = random.new(seed), edited_rng = random.new(seed)
  for id in dismissed { _ = edited.set_weight(id, 0) }

  ranges = ends.map(((low, high)) => Range<Int>.between(low, high))
  expect pick_except(shop, ranges, count, keep, dismissed, edit rng)
    == edited.pick_keeping(ranges, count, keep, edit edited_rng).entries
  expect rng.next() == edited_rng.next()
}
