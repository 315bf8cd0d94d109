test "after a restart, what was saved finds its own product or nothing, and pages on from there" {
  var catalog = Catalog.new()
  mug = add_product(edit catalog, 1, 5, "mug")
  cap = add_product(edit catalog, 2, 5, "cap")
  _ = add_product(edit catalog, 3, 5, "pad")
  remove_product(edit catalog, mug)

  catalog = restart(catalog)
  expect look_up(catalog, cap) == "cap" and page_on(catalog, cap, 20) == ["pad"]
  expect look_up(catalog, mug) is none and page_on(catalog, mug, 20) == ["cap", "pad"]
}

// There are few prices, so that most products share theirs.
type Price = Int where 0 <= it <= 3

// A u8 chooses one of the products that were ever added.
type Step = add(Price) | remove(u8) | restart

data Product { price: Int, number: Int, saved: Saved, is_gone: Bool = false }

fn Product.place(self) -> (Int, Int) { (@price, @number) }

fn Product.name(self) -> Text { "product {@number}" }

test "whatever was saved keeps its product and its place, across any edits and restarts" (
  steps: List<Step>,
  limit: u8,
) {
  var catalog = Catalog.new(), products = List<Product>()
  for step in steps {
    match step {
      :add(price) => {
        number = products.size
        saved = add_product(edit catalog, number, price, "product {number}")
        products.push(Product { price, number, saved })
      }
      :remove(choice) => if not products.is_empty() {
        edit product = products[Int(choice) % products.size]
        remove_product(edit catalog, product.saved)
        product.is_gone = true
      }
      :restart => catalog = restart(catalog)
    }
  }

  left = products.filter(product => not product.is_gone).sorted_by(product => product.place())
  for product in products {
    later = left.filter(other => other.place() > product.place()).map(other => other.name())
    expect look_up(catalog, product.saved) == if product.is_gone { none } else { product.name() }
    expect page_on(catalog, product.saved, limit) == later.first_items(limit)
  }
}

test "a range of prices has every product at both of its ends, and a page on can stop there" {
  var catalog = Catalog.new()
  for number, price in [9, 10, 10, 50, 50, 51] {
    _ = add_product(edit catalog, number, price, "product {number}")
  }

  last = (50, Int.max_value())
  expect catalog.within([Range.between((10, Int.min_value()), last)]).size() == 4
  expect catalog.within([Range { low: :excluding((10, 1)), high: :including(last) }]).size() == 3
}
