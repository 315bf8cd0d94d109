import random { Rng }
import rangepicks { Collection, Entry, Id, Range }

fn pick_except(
  shop: Collection<Int, Text>,
  ranges: [Range<Int>],
  count: Int,
  keep: [Id<Int>],
  dismissed: [Id<Int>],
  edit rng: Rng,
) -> List<Entry<Int, Text>> {
  require count >= 0

  // Only an entry that could be picked takes up a place, and only once.
  hidden = Set.of(dismissed).keys().filter(id => {
    shop.get(id) is some(entry) and entry.weight > 0 and ranges.any(range => range.has(entry.key))
  })

  picks = shop.pick_keeping(ranges, count.saturating_add(hidden.size), hidden + keep, edit rng)
  picks.entries[hidden.size..]
}

fn main() {
  var shop = Collection<Int, Text>.new(), rng = random.new(1)
  for price, name in ["pen", "mug", "cap", "pad", "lamp", "desk"] { _ = shop.add(price, name, 1) }

  shown = shop.pick_without_replacement([Range.all()], 5, edit rng).entries
  Console.print(shown.map(pick => pick.value).join(" "))

  ids = shown.map(pick => pick.id())  // Dismiss the first, and keep the other four.
  next = pick_except(shop, [Range.all()], 5, ids[1..], ids[..1], edit rng)
  Console.print(next.map(pick => pick.value).join(" "))
}
