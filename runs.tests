import random

fn Runs.depth(self) -> Int { 1 + (@parts.first()?.depth() else 0) }

// Of the collection's first `count` tickets, the runs should find just these.
fn expect_tickets(runs: Runs, tickets: [Int], count: Size) {
  var expected = List<Weight?>.filled(count, none)
  for ticket, origin in tickets { expected[origin] = ticket }
  expect List.filled_by(count, origin => runs.ticket_of(origin)) == expected
  expect List.filled_by(count, origin => runs.search(origin).0)
    == List.filled_by(count, origin => tickets.partition_point(number => number < origin))
}

test "the tickets after a gap are numbered afresh" {
  var runs = Runs.new(10, 20)
  runs.remove(2, 3)
  runs.remove(0, 1)
  runs.remove(6, 0)
  expect List.filled_by(6, ticket => runs.origin_of(ticket)) == [11, 15, 16, 17, 18, 19]
  expect List.filled_by(6, ticket => runs.run_from(ticket).start) == [11, 15, 16, 17, 18, 19]
  expect List.filled_by(6, ticket => runs.run_from(ticket).end) == [12, 20, 20, 20, 20, 20]
  expect [11, 15, 19].map(origin => runs.ticket_of(origin)) == [some(0), some(1), some(5)]
  expect runs.ticket_of(each(0, 10, 12, 14, 20, Int.max_value())) is none
}

test "thousands of removals, at the front, the back or anywhere, behave like a list's" {
  side = each(0, 1, 2)
  var rng = random.new(1), runs = Runs.new(5, 6005), tickets = List.filled_by(6000, n => 5 + n)
  while not tickets.is_empty() {
    first = [0, tickets.size - 1, rng.below(tickets.size)][side]
    count = if tickets.get(first + 1) == tickets[first] + 1 { 1 + rng.below(2) } else { 1 }
    runs.remove(first, count)
    tickets.remove_range(first, first + count)
    if rng.below(100) == 0 {
      expect List.filled_by(tickets.size, ticket => runs.origin_of(ticket)) == tickets
      expect_tickets(runs, tickets, 6010)
    }
  }

  expect runs.sums.total() == 0 and runs.depth() == 4
}
