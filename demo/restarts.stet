import rangepicks { Collection, Entry, Id, Range }

type Catalog = Collection<Int, Text>

// What a link or a session holds for a product.
type Saved = Id<Int>

fn add_product(edit catalog: Catalog, _number: Int, price: Int, name: Str) -> Saved {
  catalog.add(price, name, 1)
}

fn look_up(catalog: Catalog, saved: Saved) -> Text? { catalog.get(saved)?.value }

fn page_on(catalog: Catalog, saved: Saved, limit: Int) -> List<Text> {
  catalog.within([Range.all()]).page_after(saved, limit).map(entry => entry.value)
}

// A real program would write the entries out, and add them again when it starts.
fn restart(catalog: Catalog) -> Catalog {
  var rebuilt = Catalog.new()
  for entry in catalog.within([Range.all()]).entries() {
    _ = rebuilt.add(entry.key, entry.value, entry.weight)
  }

  rebuilt
}

fn remove_product(edit catalog: Catalog, saved: Saved) { _ = catalog.remove(saved) }

fn main() {
  var catalog = Catalog.new()
  mug = add_product(edit catalog, 1, 5, "mug")
  cap = add_product(edit catalog, 2, 5, "cap")
  _ = add_product(edit catalog, 3, 5, "pad")
  remove_product(edit catalog, mug)

  catalog = restart(catalog)
  for saved in [cap, mug] {
    found = look_up(catalog, saved) else "nothing"
    Console.print("{found}, then {page_on(catalog, saved, 20).join(" ")}")
  }
}
