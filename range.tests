fn keys_in(range: Range<Int>) -> List<Int> { [1, 2, 3, 4, 5].filter(key => range.has(key)) }

test "each kind of range includes or excludes its ends as its name says" {
  expect keys_in(Range.all()) == [1, 2, 3, 4, 5]
  expect keys_in(Range.between(2, 4)) == [2, 3, 4]
  expect keys_in(Range.half_open(2, 4)) == [2, 3]
  expect keys_in(Range.only(3)) == [3]
  expect keys_in(Range.at_least(3)) == [3, 4, 5]
  expect keys_in(Range.greater_than(3)) == [4, 5]
  expect keys_in(Range.at_most(3)) == [1, 2, 3]
  expect keys_in(Range.less_than(3)) == [1, 2]
  expect keys_in(Range { low: :excluding(2), high: :including(4) }) == [3, 4]
}

test "a range that ends before it starts has no keys" {
  expect keys_in(Range.between(4, 2)) == []
  expect keys_in(Range.half_open(3, 3)) == []
}
