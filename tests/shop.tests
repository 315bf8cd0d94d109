// The small shop that the examples start from.

import rangepicks { Collection, Entry, Id }

pub data Shop {
  products: Collection<Int, Text> = Collection.new(),
  ids: Map<Text, Id<Int>> = Map(),
}

pub fn Shop.new() -> Shop {
  var shop = Shop {}
  products = [
    (12, "mug", 2),
    (90, "desk", 1),
    (5, "pen", 1),
    (12, "cap", 4),
    (30, "lamp", 0),
    (12, "pad", 3),
    (50, "rug", 0),
  ]
  for (price, name, weight) in products { shop.add(price, name, weight) }
  shop
}

pub fn Shop.add(edit self, price: Int, name: Str, weight: Int) {
  @ids[name] = @products.add(price, name, weight)
}

pub fn names(entries: [Entry<Int, Text>]) -> Text { entries.map(entry => entry.value).join(" ") }
