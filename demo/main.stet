// A program that uses the package, for a shop's window and for a log viewer.

import random { Rng }
import rangepicks { Collection, Picks, Range, Weight }
import time

type Usd = Decimal(2)

// A product's weight is the number in stock, so one that has sold out is never shown.
const products: List<(Usd, Text, Weight)> = [
  (2.50, "pencil", 90),
  (9.99, "notebook", 40),
  (12.00, "mug", 25),
  (12.00, "cap", 10),
  (15.50, "umbrella", 0),
  (19.99, "scarf", 15),
  (24.00, "teapot", 5),
  (35.00, "lamp", 20),
  (50.00, "backpack", 8),
  (240.00, "desk", 2),
]

fn main() {
  var rng = random.new(Random.bytes(8).load_le64(0))
  show_catalog(edit rng)
  show_log(edit rng)
}

fn show_catalog(edit rng: Rng) {
  var catalog = Collection<Usd, Text>.new()
  for (price, name, stock) in products { _ = catalog.add(price, name, stock) }

  affordable = [Range<Usd>.between(10.00, 50.00)]
  picks = catalog.pick_without_replacement(affordable, 5, edit rng)
  print_products("Five products from $10 to $50", picks)

  for pick in picks.entries { _ = catalog.set_weight(pick.id(), 0) }
  print_products(
    "What's left once those sell out",
    catalog.pick_without_replacement(affordable, 5, edit rng),
  )
}

fn print_products(title: Str, picks: Picks<Usd, Text>) {
  Console.print("{title} ({picks.total_weight} in stock):")
  for pick in picks.entries { Console.print("  ${pick.key} {pick.value}") }
}

fn show_log(edit rng: Rng) {
  monday = time.parse("2027-01-04T00:00:00Z") else panic("the date is valid")

  // There's an event each minute for a week, and errors are 50 times as likely to be shown.
  var log = Collection<Moment, Text>.new()
  for minute in 0..7 * 24 * 60 {
    at = monday + 1m * minute
    _ = if minute % 100 == 0 { log.add(at, "error", 50) } else { log.add(at, "request", 1) }
  }

  // The two ranges share two hours, whose events count only once.
  tuesday = Range.half_open(monday + 24h, monday + 48h)
  outage = Range.half_open(monday + 46h, monday + 52h)
  picks = log.pick_with_replacement([tuesday, outage], 5, edit rng)
  Console.print("Five events from Tuesday or the outage (of total weight {picks.total_weight}):")
  for pick in picks.entries { Console.print("  {pick.key} {pick.value}") }
}
