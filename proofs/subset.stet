// Some of a list's entries and their tickets, as a pool stands for them. Nothing here is compiled.

import ../entry { Entry, are_in_order, comes_before, weight_of }
import ../runs { without_run }
import ./parts { between }
import ./tickets { holder, is_same_ticket, offset_in, tickets_are_in_a_row }

// `is_in` says which of the entries it has.
pub spec data Subset<K, V> { all: List<Entry<K, V>>, is_in: List<Bool> }

pub spec fn Subset.has(self, at: Int) -> Bool {
  0 <= at < min(@all.size, @is_in.size) and @is_in[at]
}

pub spec fn Subset.without(self, at: Int) -> Subset<K, V> {
  require @has(at)

  Subset { all: @all, is_in: @is_in.with_item_at(at, false) }
}

// The number that an entry's first ticket has in the whole list.
pub spec fn Subset.origin(self, at: Int) -> Int { weight_of(@all[..max(min(at, @all.size), 0)]) }

// Its entries among the first `end` of the list.
pub spec fn Subset.entries(self, end: Int) -> [Entry<K, V>] {
  decreases end

  if end <= 0 { return [] }
  if @has(end - 1) { @entries(end - 1) + [@all[end - 1]] } else { @entries(end - 1) }
}

// The numbers that those entries' tickets have in the whole list.
pub spec fn Subset.tickets(self, end: Int) -> [Int] {
  decreases end

  if end <= 0 { return [] }
  if @has(end - 1) {
    @tickets(end - 1) + range_list(@origin(end - 1), @origin(end))
  } else {
    @tickets(end - 1)
  }
}

pub proof fn Subset.origins_never_fall(self, low: Int, high: Int) {
  require low <= high
  claim 0 <= @origin(low) <= @origin(high) <= weight_of(@all)
}

pub proof fn Subset.origin_of_next(self, at: Int) {
  require 0 <= at < @all.size
  claim @origin(at + 1) == @origin(at) + @all[at].weight
}

pub proof fn Subset.has_a_ticket_per_weight(self, end: Int) {
  require 0 <= end <= @all.size
  claim @tickets(end).size == weight_of(@entries(end)) <= @origin(end)
  claim @entries(end).size <= end
  decreases end

  if end > 0 { @has_a_ticket_per_weight(end - 1) }
}

pub proof fn Subset.grows_at_its_end(self, low: Int, high: Int) {
  require 0 <= low <= high <= @all.size
  claim @entries(low).is_prefix_of(@entries(high)) and @tickets(low).is_prefix_of(@tickets(high))
  claim every k in @tickets(low).size..@tickets(high).size { @tickets(high)[k] >= @origin(low) }
  decreases high

  if low < high { @grows_at_its_end(low, high - 1) }
}

pub proof fn Subset.tickets_are_below(self, end: Int) {
  require 0 <= end <= @all.size
  claim every ticket in @tickets(end) { ticket < @origin(end) }
  decreases end

  if end > 0 { @tickets_are_below(end - 1) }
}

pub proof fn Subset.has_none_between(self, low: Int, high: Int) {
  require 0 <= low <= high, every at in low..high { not @has(at) }
  claim identical(@entries(high), @entries(low)) and @tickets(high) == @tickets(low)
  decreases high

  if low < high { @has_none_between(low, high - 1) }
}

pub proof fn Subset.has_all_between(self, low: Int, high: Int) {
  require 0 <= low <= high, every at in low..high { @has(at) }
  claim @entries(high).size == @entries(low).size + high - low
  claim identical(@entries(high), @entries(low) + between(@all, low, high))
  claim @tickets(high) == @tickets(low) + range_list(@origin(low), @origin(high))
  decreases high

  if low < high { @has_all_between(low, high - 1) }
}

pub proof fn Subset.stays_in_order<K: Ordered, V>(self, end: Int) {
  require are_in_order(@all), 0 <= end <= @all.size
  claim are_in_order(@entries(end))
  claim every entry in @entries(end) {
    every at in end..@all.size { comes_before(entry, @all[at].key, @all[at].serial) }
  }

  decreases end

  if end > 0 { @stays_in_order(end - 1) }
}

pub proof fn Subset.has_only_its_own(self, end: Int) {
  claim every entry in @entries(end) {
    any at in 0..end { @has(at) and identical(@all[at], entry) }
  }

  decreases end

  if end > 0 { @has_only_its_own(end - 1) }
}

// Where one of its entries lies in it.
pub proof fn Subset.has_entry_at(self, at: Int) {
  spec contents = @entries(@all.size)
  spec position = @entries(at).size
  spec first = @tickets(at).size
  spec tickets = @tickets(@all.size)

  require @has(at)

  claim position < contents.size and identical(contents[position], @all[at])
  claim weight_of(contents[..position]) == first
  claim first + @all[at].weight <= tickets.size
  claim every k in first..first + @all[at].weight { tickets[k] == @origin(at) + k - first }

  @grows_at_its_end(at + 1, @all.size)
  @has_a_ticket_per_weight(at)
}

// The index in the whole list of the entry that holds one of the subset's tickets.
spec fn Subset.owner(self, ticket: Int, end: Int) -> Int {
  decreases end
  claim if 0 <= ticket < @tickets(end).size {
    @has(result) and @tickets(result).size <= ticket < @tickets(result + 1).size
  }

  if end <= 0 {
    0
  } else if ticket >= @tickets(end - 1).size {
    end - 1
  } else {
    @owner(ticket, end - 1)
  }
}

// A ticket has the same holder in the subset as its origin has in the whole list.
pub proof fn Subset.has_same_holder(self, ticket: Int) {
  spec contents = @entries(@all.size)
  spec origin = @tickets(@all.size)[ticket]
  spec at = holder(@all, origin)

  require 0 <= ticket < @tickets(@all.size).size

  claim is_same_ticket(contents, ticket, @all, origin)
  claim @has(at) and holder(contents, ticket) == @entries(at).size
  claim @tickets(at).size == ticket - offset_in(@all, origin)

  spec owner = @owner(ticket, @all.size)
  @has_entry_at(owner)
  @origin_of_next(owner)
  tickets_are_in_a_row(@all, owner, origin)
  tickets_are_in_a_row(contents, @entries(owner).size, ticket)
}

pub proof fn Subset.loses_one_entry(self, at: Int, end: Int) {
  spec rest = @without(at)
  spec first = @tickets(at).size

  require @has(at), 0 <= end <= @all.size

  claim if end <= at {
    identical(rest.entries(end), @entries(end)) and rest.tickets(end) == @tickets(end)
  } else {
    @entries(at).size < @entries(end).size
      and identical(rest.entries(end), @entries(end).without(@entries(at).size))
      and first + @all[at].weight <= @tickets(end).size
      and rest.tickets(end) == without_run(@tickets(end), first, @all[at].weight)
  }

  decreases end

  if end > 0 { @loses_one_entry(at, end - 1) }
}
