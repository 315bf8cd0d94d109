import rangepicks { Collection, Range }

// A product's price and then its number. This is what a link or a session holds.
type Saved = (Int, Int)
type Catalog = Collection<Saved, Text>

fn add_product(edit catalog: Catalog, number: Int, price: Int, name: Str) -> Saved {
  _ = catalog.add((price, number), name, 1)
  (price, number)
}

fn remove_product(edit catalog: Catalog, saved: Saved) {
  if catalog.find(saved) is some(id) { _ = catalog.remove(id) }
}

fn look_up(catalog: Catalog, saved: Saved) -> Text? { catalog.get(try catalog.find(saved))?.value }

fn page_on(catalog: Catalog, saved: Saved, limit: Int) -> List<Text> {
  catalog.within([Range.greater_than(saved)]).page(0, limit).map(entry => entry.value)
}

// A real program would write the entries out, and add them again when it starts.
fn restart(catalog: Catalog) -> Catalog {
  var rebuilt = Catalog.new()
  for entry in catalog.within([Range.all()]).entries() {
    _ = rebuilt.add(entry.key, entry.value, entry.weight)
  }

  rebuilt
}

fn main() {
  var catalog = Catalog.new()
  mug = add_product(edit catalog, 1, 5, "mug")
  cap = add_product(edit catalog, 2, 5, "cap")
  _ = add_product(edit catalog, 3, 5, "pad")
  remove_product(edit catalog, mug)

  catalog = restart(catalog)
  for saved in [cap, mug] {
    found = look_up(catalog, saved) else "nothing"
    Console.print("{found}, then {page_on(catalog, saved, 20).join(" ")}")
  }
}
