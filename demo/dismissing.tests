import /tests/shop { Shop, names }

fn keep_pen_and_dismiss_cap(shop: Shop, count: Int, edit rng: Rng) -> Text {
  (keep, dismissed) = ([shop.ids["pen"]], [shop.ids["cap"]])
  names(pick_except(shop.products, [Range.at_most(12)], count, keep, dismissed, edit rng))
}

test "a dismissed product never comes back, and the others share its chance" {
  var rng = random.new(1), wins = Map<Text, Int>()
  shop = Shop.new()
  for _ in 0..5000 { wins.increment(keep_pen_and_dismiss_cap(shop, 2, edit rng)) }

  // These counts have a standard deviation of 35.
  expect wins.keys().sorted() == ["pen mug", "pen pad"]
  expect (wins["pen pad"] - 3000).abs() < 110
  expect shop.products.get(shop.ids["cap"])?.weight == 4
}

test "asking for too many gives all but the dismissed product" (seed: Int) {
  var rng = random.new(seed)
  picks = keep_pen_and_dismiss_cap(Shop.new(), each(9, Int.max_value()), edit rng)
  expect picks is "pen mug pad" | "pen pad mug"
}

test "dismissing a product that's gone gives no extra pick" (seed: Int) {
  var shop = Shop.new(), rng = random.new(seed)
  _ = shop.products.remove(shop.ids["cap"])
  expect keep_pen_and_dismiss_cap(shop, 2, edit rng) is "pen mug" | "pen pad"
}
