// Asking for more picks than any collection could give, or for fewer than none, as a user sees it.

import random { Rng }
import rangepicks { Picks, Range }
import sim
import ./checks { is_unused, panics }
import ./shop { Shop, names }

type Kind = with_replacement | without_replacement | keeping_desk

// The count is only known at run time here.
fn Shop.pick(self, kind: Kind, range: Range<Int>, count: Int, edit rng: Rng) -> Picks<Int, Text> {
  match kind {
    :with_replacement => @products.pick_with_replacement([range], count, edit rng)
    :without_replacement => @products.pick_without_replacement([range], count, edit rng)
    :keeping_desk => @products.pick_keeping([range], count, [@ids["desk"]], edit rng)
  }
}

test "a huge count gives the picks and the generator of a count of all five" (seed: Int) {
  var rng = random.new(seed), five_rng = random.new(seed)
  shop = Shop.new()
  kind = each(Kind.without_replacement, Kind.keeping_desk)
  picks = shop.pick(kind, Range.all(), each(Int.max_value(), 72_057_594_037_927_937), edit rng)
  expect names(picks.entries.sorted_by(pick => pick.value)) == "cap desk mug pad pen"
  expect picks.total_weight == 11
  expect kind != :keeping_desk or picks.entries[0].value == "desk"
  expect picks == shop.pick(kind, Range.all(), 5, edit five_rng) and rng.next() == five_rng.next()
}

test "the largest count can be written into each call" (seed: Int) {
  var rng = random.new(seed), five_rng = random.new(seed)
  shop = Shop.new()
  picks = shop.products.pick_without_replacement([Range.all()], Int.max_value(), edit rng)
  expect picks == shop.pick(:without_replacement, Range.all(), 5, edit five_rng)

  kept = shop.products.pick_keeping([Range.all()], Int.max_value(), [shop.ids["desk"]], edit rng)
  expect kept == shop.pick(:keeping_desk, Range.all(), 5, edit five_rng)

  weightless = [Range.between(30, 50)]
  expect shop.products.pick_with_replacement(weightless, Int.max_value(), edit rng).entries == []
  expect rng.next() == five_rng.next()
}

test "the largest count gives no picks from a range that weighs nothing" {
  var rng = random.new(1)
  picks = Shop.new().pick(each(Kind.all), Range.between(30, 50), Int.max_value(), edit rng)
  expect picks.entries == [] and picks.total_weight == 0
  expect is_unused(rng)
}

fn ask_for(kind: Kind, range: Range<Int>, count: Int) {
  var rng = random.new(1)
  _ = Shop.new().pick(kind, range, count, edit rng)
}

test "a negative count panics, even where there's nothing to pick" {
  sim.allow_panics(1)
  kind = each(Kind.all)
  range = each(Range<Int>.all(), Range.between(30, 50))
  expect panics(() => ask_for(kind, range, -1)) and not panics(() => ask_for(kind, range, 0))
}
