// What a fair draw is, defined on a plain list. Nothing here is compiled.
//
// Each entry holds as many tickets as its weight. The tickets are numbered from 0, in the entries'
// order, and a draw chooses one of them, each equally likely.

import random { Rng }
import ../entry { Entry, are_distinct, pickable_in, weight_of }

// The index of the entry that holds a ticket.
pub spec fn holder<K, V>(entries: [Entry<K, V>], ticket: Int) -> Int {
  claim 0 <= result <= entries.size
  claim if 0 <= ticket < weight_of(entries) { result < entries.size and entries[result].weight > 0 }

  first = entries.first() else return 0
  if ticket < first.weight { 0 } else { 1 + holder(entries[1..], ticket - first.weight) }
}

// An entry wins with exactly as many of the tickets as its weight, so its chance is its weight over
// the total.
pub proof fn chance_is_exact<K, V>(entries: [Entry<K, V>], at: Int) {
  require 0 <= at < entries.size
  claim range_list(0, weight_of(entries)).count(ticket => holder(entries, ticket) == at)
    == entries[at].weight

  wins_among_first(entries, at, weight_of(entries))
}

// Counts the entry's wins among the first `count` tickets.
proof fn wins_among_first<K, V>(entries: [Entry<K, V>], at: Int, count: Int) {
  require 0 <= at < entries.size, count >= 0
  decreases count
  claim range_list(0, count).count(ticket => holder(entries, ticket) == at)
    == min(max(count - weight_of(entries[..at]), 0), entries[at].weight)

  if count > 0 {
    wins_among_first(entries, at, count - 1)
    tickets_are_in_a_row(entries, at, count - 1)
  }
}

pub proof fn tickets_are_in_a_row<K, V>(entries: [Entry<K, V>], at: Int, ticket: Int) {
  require 0 <= at < entries.size, ticket >= 0
  claim (holder(entries, ticket) == at)
    == (0 <= ticket - weight_of(entries[..at]) < entries[at].weight)
}

// The number of a ticket among those that its entry holds.
pub spec fn offset_in<K, V>(entries: [Entry<K, V>], ticket: Int) -> Int {
  ticket - weight_of(entries[..holder(entries, ticket)])
}

// Two lists have different numbers for one ticket of one entry.
pub spec fn is_same_ticket<K, V>(
  entries: [Entry<K, V>],
  ticket: Int,
  others: [Entry<K, V>],
  other: Int,
) -> Bool {
  0 <= ticket < weight_of(entries)
    and 0 <= other < weight_of(others)
    and identical(entries[holder(entries, ticket)], others[holder(others, other)])
    and offset_in(entries, ticket) == offset_in(others, other)
}

// The tickets of `part` are those of `all` from `start` on.
pub spec fn has_tickets_from<K, V>(part: [Entry<K, V>], all: [Entry<K, V>], start: Int) -> Bool {
  opaque

  every ticket in 0..weight_of(part) { is_same_ticket(part, ticket, all, start + ticket) }
}

pub proof fn has_this_ticket<K, V>(
  part: [Entry<K, V>],
  all: [Entry<K, V>],
  start: Int,
  ticket: Int,
) {
  require has_tickets_from(part, all, start), 0 <= ticket < weight_of(part)
  claim is_same_ticket(part, ticket, all, start + ticket)
}

pub proof fn middle_has_tickets<K, V>(
  front: [Entry<K, V>],
  middle: [Entry<K, V>],
  back: [Entry<K, V>],
  all: [Entry<K, V>],
  start: Int,
) {
  spec skipped = weight_of(front)

  require has_tickets_from(front + middle + back, all, start)

  claim has_tickets_from(middle, all, start + skipped)

  prove every ticket in 0..weight_of(middle) {
    is_same_ticket(middle, ticket, all, start + skipped + ticket)
  } by {
    ticket_of_middle(front, middle, back, ticket)
  }
}

pub proof fn ticket_of_middle<K, V>(
  front: [Entry<K, V>],
  middle: [Entry<K, V>],
  back: [Entry<K, V>],
  ticket: Int,
) {
  spec all = front + middle + back
  spec at = holder(middle, ticket)

  require 0 <= ticket < weight_of(middle)

  claim is_same_ticket(middle, ticket, all, weight_of(front) + ticket)
  claim holder(all, weight_of(front) + ticket) == front.size + at

  tickets_are_in_a_row(middle, at, ticket)
  prove identical(all[..front.size + at], front + middle[..at])
  tickets_are_in_a_row(all, front.size + at, weight_of(front) + ticket)
}

// The winners of `count` draws, each of which is among all the entries.
pub spec fn draws_with_replacement<K, V>(
  entries: [Entry<K, V>],
  count: Int,
  rng: Rng,
) -> [Entry<K, V>] {
  if count <= 0 or not (0 < weight_of(entries) <= Int.max_value()) { return [] }
  var next = rng
  ticket = next.below(weight_of(entries))
  [entries[holder(entries, ticket)]] + draws_with_replacement(entries, count - 1, next)
}

// The winners of `count` draws, each of which is among the entries that haven't won yet.
pub spec fn draws_without_replacement<K, V>(
  entries: [Entry<K, V>],
  count: Int,
  rng: Rng,
) -> [Entry<K, V>] {
  if count <= 0 or not (0 < weight_of(entries) <= Int.max_value()) { return [] }
  var next = rng
  ticket = next.below(weight_of(entries))
  at = holder(entries, ticket)
  [entries[at]] + draws_without_replacement(entries.without(at), count - 1, next)
}

// The generator after the draws of `draws_with_replacement`.
pub spec fn rng_with_replacement<K, V>(entries: [Entry<K, V>], count: Int, rng: Rng) -> Rng {
  if count <= 0 or not (0 < weight_of(entries) <= Int.max_value()) { return rng }
  var next = rng
  _ = next.below(weight_of(entries))
  rng_with_replacement(entries, count - 1, next)
}

// The generator after the draws of `draws_without_replacement`.
pub spec fn rng_without_replacement<K, V>(entries: [Entry<K, V>], count: Int, rng: Rng) -> Rng {
  if count <= 0 or not (0 < weight_of(entries) <= Int.max_value()) { return rng }
  var next = rng
  ticket = next.below(weight_of(entries))
  rng_without_replacement(entries.without(holder(entries, ticket)), count - 1, next)
}

// Each of the picks is one of the entries, and has some weight.
pub spec fn are_picks_from<K, V>(picks: [Entry<K, V>], entries: [Entry<K, V>]) -> Bool {
  every pick in picks {
    pick.weight > 0 and any entry in entries { identical(entry, pick) }
  }
}

pub proof fn draws_are_eligible<K, V>(entries: [Entry<K, V>], count: Int, rng: Rng) {
  spec draws = draws_with_replacement(entries, count, rng)

  require count >= 0, weight_of(entries) <= Int.max_value()

  claim draws.size == if weight_of(entries) > 0 { count } else { 0 }
  claim are_picks_from(draws, entries)

  decreases count

  if count > 0 and weight_of(entries) > 0 {
    draws_are_eligible(entries, count - 1, after_draw(rng, weight_of(entries)))
  }
}

pub proof fn draws_never_repeat<K: Equal, V>(entries: [Entry<K, V>], count: Int, rng: Rng) {
  spec draws = draws_without_replacement(entries, count, rng)
  spec total = weight_of(entries)

  require count >= 0, total <= Int.max_value(), are_distinct(entries)

  claim draws.size == min(count, entries.count(entry => entry.weight > 0))
  claim are_picks_from(draws, entries) and are_distinct(draws)

  decreases count

  if count > 0 and total > 0 {
    spec at = holder(entries, drawn_ticket(rng, total))
    draws_never_repeat(entries.without(at), count - 1, after_draw(rng, total))
  }

  weightless_has_no_winners(entries)
}

// Once every entry that has weight has won, a larger count changes nothing.
pub proof fn draws_stop_at_all<K, V>(entries: [Entry<K, V>], count: Int, rng: Rng) {
  spec all = pickable_in(entries)
  spec total = weight_of(entries)

  require count >= all

  claim identical(
    draws_without_replacement(entries, count, rng),
    draws_without_replacement(entries, all, rng),
  )
  claim identical(
    rng_without_replacement(entries, count, rng),
    rng_without_replacement(entries, all, rng),
  )

  decreases count

  if 0 < total <= Int.max_value() {
    spec rest = entries.without(holder(entries, drawn_ticket(rng, total)))
    draws_stop_at_all(rest, count - 1, after_draw(rng, total))
  }
}

// The entries that have some weight.
pub spec fn with_weight<K, V>(entries: [Entry<K, V>]) -> [Entry<K, V>] {
  entries.filter(entry => entry.weight > 0)
}

// Entries of weight zero make no difference to the draws.
pub proof fn draws_ignore_weightless<K, V>(entries: [Entry<K, V>], count: Int, rng: Rng) {
  spec pickable = with_weight(entries)
  spec total = weight_of(entries)

  claim identical(
    draws_without_replacement(entries, count, rng),
    draws_without_replacement(pickable, count, rng),
  )
  claim identical(
    rng_without_replacement(entries, count, rng),
    rng_without_replacement(pickable, count, rng),
  )

  decreases count

  if count > 0 and 0 < total <= Int.max_value() {
    spec ticket = drawn_ticket(rng, total)
    holder_ignores_weightless(entries, ticket)
    draws_ignore_weightless(
      entries.without(holder(entries, ticket)),
      count - 1,
      after_draw(rng, total),
    )
  }
}

proof fn holder_ignores_weightless<K, V>(entries: [Entry<K, V>], ticket: Int) {
  spec pickable = with_weight(entries)
  spec at = holder(entries, ticket)
  spec in_pickable = holder(pickable, ticket)

  require 0 <= ticket < weight_of(entries)

  claim in_pickable < pickable.size and identical(pickable[in_pickable], entries[at])
  claim identical(pickable.without(in_pickable), with_weight(entries.without(at)))

  spec front = with_weight(entries[..at])
  prove identical(entries, entries[..at] + [entries[at]] + entries[at + 1..])
  weightless_add_nothing(entries[..at])
  tickets_are_in_a_row(entries, at, ticket)
  tickets_are_in_a_row(pickable, front.size, ticket)
}

proof fn weightless_add_nothing<K, V>(entries: [Entry<K, V>]) {
  claim weight_of(with_weight(entries)) == weight_of(entries)
  decreases entries.size

  if entries.size > 0 { weightless_add_nothing(entries[..entries.size - 1]) }
}

proof fn weightless_has_no_winners<K, V>(entries: [Entry<K, V>]) {
  claim if weight_of(entries) == 0 { entries.count(entry => entry.weight > 0) == 0 }
}

spec fn drawn_ticket(rng: Rng, total: Int) -> Int {
  require 0 < total <= Int.max_value()

  var next = rng
  next.below(total)
}

spec fn after_draw(rng: Rng, total: Int) -> Rng {
  require 0 < total <= Int.max_value()

  var next = rng
  _ = next.below(total)
  next
}
