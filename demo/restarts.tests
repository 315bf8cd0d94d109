test "after a restart, what was saved finds its own product or nothing, and pages on from there" {
  var catalog = Catalog.new()
  mug = add_product(edit catalog, 1, 5, "mug")
  cap = add_product(edit catalog, 2, 5, "cap")
  _ = add_product(edit catalog, 3, 5, "pad")
  remove_product(edit catalog, mug)

  catalog = restart(catalog)
  expect look_up(catalog, cap) == "cap" and page_on(catalog, cap, 20) == ["pad"]
  expect look_up(catalog, mug) is none and page_on(catalog, mug, 20) == ["cap", "pad"]
}
