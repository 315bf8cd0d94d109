// What a fair draw is, defined on a plain list. Nothing here is compiled.
//
// Each entry holds as many tickets as its weight. The tickets are numbered from 0, in the entries'
// order, and a draw chooses one of them, each equally likely.

import random { Rng }
import ./entry { Entry, weight_of }

// The position of the entry that holds a ticket.
pub spec fn holder<K, V>(entries: [Entry<K, V>], ticket: Int) -> Int {
  claim 0 <= result <= entries.size
  claim if 0 <= ticket < weight_of(entries) { result < entries.size and entries[result].weight > 0 }

  first = entries.first() else return 0
  if ticket < first.weight { 0 } else { 1 + holder(entries[1..], ticket - first.weight) }
}

// An entry wins with exactly as many of the tickets as its weight, so its chance is its weight over
// the total.
pub proof fn chance_is_exact<K, V>(entries: [Entry<K, V>], at: Int) {
  require 0 <= at < entries.size
  claim range_list(0, weight_of(entries)).count(ticket => holder(entries, ticket) == at)
    == entries[at].weight

  wins_among_first(entries, at, weight_of(entries))
}

// Counts the entry's wins among the first `count` tickets.
proof fn wins_among_first<K, V>(entries: [Entry<K, V>], at: Int, count: Int) {
  require 0 <= at < entries.size, count >= 0
  decreases count
  claim range_list(0, count).count(ticket => holder(entries, ticket) == at)
    == min(max(count - weight_of(entries[..at]), 0), entries[at].weight)

  if count > 0 {
    wins_among_first(entries, at, count - 1)
    tickets_are_in_a_row(entries, at, count - 1)
  }
}

proof fn tickets_are_in_a_row<K, V>(entries: [Entry<K, V>], at: Int, ticket: Int) {
  require 0 <= at < entries.size, ticket >= 0
  claim (holder(entries, ticket) == at)
    == (0 <= ticket - weight_of(entries[..at]) < entries[at].weight)
}

pub proof fn holder_of_joined<K, V>(front: [Entry<K, V>], back: [Entry<K, V>], ticket: Int) {
  require ticket >= 0
  claim holder(front + back, ticket)
    == if ticket < weight_of(front) {
      holder(front, ticket)
    } else {
      front.size + holder(back, ticket - weight_of(front))
    }

  if front.first() is some(first) and ticket >= first.weight {
    holder_of_joined(front[1..], back, ticket - first.weight)
  }
}

// The winners of `count` draws, each of which is among all the entries.
pub spec fn draws_with_replacement<K, V>(
  entries: [Entry<K, V>],
  count: Int,
  rng: Rng,
) -> [Entry<K, V>] {
  if count <= 0 or not (0 < weight_of(entries) <= Int.max_value()) { return [] }
  var next = rng
  ticket = next.below(weight_of(entries))
  [entries[holder(entries, ticket)]] + draws_with_replacement(entries, count - 1, next)
}

// The winners of `count` draws, each of which is among the entries that haven't won yet.
pub spec fn draws_without_replacement<K, V>(
  entries: [Entry<K, V>],
  count: Int,
  rng: Rng,
) -> [Entry<K, V>] {
  if count <= 0 or not (0 < weight_of(entries) <= Int.max_value()) { return [] }
  var next = rng
  ticket = next.below(weight_of(entries))
  at = holder(entries, ticket)
  [entries[at]] + draws_without_replacement(entries.without(at), count - 1, next)
}
