test "entries that have the same key are all kept, and find gives the oldest" {
  var shop = Collection<Int, Text>.new()
  mug = shop.add(12, "mug", 3)
  _ = shop.add(5, "pen", 1)
  cap = shop.add(12, "cap", 0)
  expect shop.size() == 3
  expect shop.get(mug)?.value == "mug" and shop.get(cap)?.value == "cap"
  expect shop.find(12) == mug
  expect shop.find(each(4, 6, 13)) is none
}

test "an entry that would overflow the total weight is refused" {
  var shop = Collection<Int, Text>.new()
  _ = shop.add(1, "anvil", Int.max_value() - 1)
  expect shop.add(2, "mug", 2) fails TooHeavy {}
  expect shop.size() == 1
  _ = shop.add(2, "pen", 1)
  _ = shop.add(3, "cap", 0)
  expect "{TooHeavy {}}" == "the weights would add up to more than 9223372036854775807"
}
