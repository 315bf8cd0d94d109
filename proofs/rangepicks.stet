// The lemmas for rangepicks.stet.

part of rangepicks

proof fn weightless_has_no_winners<K, V>(rest: [Entry<K, V>]) {
  claim if weight_of(rest) == 0 { rest.count(entry => entry.weight > 0) == 0 }
}

// Entries that were taken out of a list are distinct if the list's were.
proof fn taken_are_distinct<K: Equal, V>(
  taken: [Entry<K, V>],
  rest: [Entry<K, V>],
  all: [Entry<K, V>],
) {
  require is_permutation(taken + rest, all), are_distinct(all)
  claim are_distinct(taken)
}
