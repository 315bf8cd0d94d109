// A list that's kept in parts, as a node's children keep its items. Nothing here is compiled.

pub spec fn joined<T: Exact>(parts: [List<T>]) -> [T] { parts.flat_map(part => part) }

pub proof fn joined_around<T: Exact>(parts: [List<T>], at: Int) {
  require 0 <= at < parts.size
  claim identical(joined(parts), joined(parts[..at]) + parts[at] + joined(parts[at + 1..]))
  claim identical(joined(parts[..at + 1]), joined(parts[..at]) + parts[at])
}

pub proof fn joined_with_part<T: Exact>(parts: [List<T>], at: Int, part: List<T>) {
  require 0 <= at < parts.size
  claim identical(
    joined(parts.with_item_at(at, part)),
    joined(parts[..at]) + part + joined(parts[at + 1..]),
  )

  prove identical(parts.with_item_at(at, part), parts[..at] + [part] + parts[at + 1..])
}

// The items from `start` up to but not including `end`, or as many of those as there are.
pub spec fn between<T: Exact>(items: [T], start: Int, end: Int) -> [T] {
  if max(start, 0) < min(end, items.size) { items[max(start, 0)..min(end, items.size)] } else { [] }
}

pub proof fn between_grows<T: Exact>(front: [T], middle: [T], back: [T], start: Int, end: Int) {
  spec all = front + middle + back

  claim identical(
    between(all, start, min(end, front.size + middle.size)),
    between(all, start, min(end, front.size))
      + between(middle, start - front.size, end - front.size),
  )
}

// The list has these items from `start` on.
pub spec fn is_part_of<T: Exact>(part: [T], all: [T], start: Int) -> Bool {
  0 <= start <= all.size - part.size and identical(all[start..start + part.size], part)
}

// The parts, with one of them cut in two.
pub spec fn with_part_split<T: Exact>(
  parts: [List<T>],
  at: Int,
  first: [T],
  second: [T],
) -> [List<T>] {
  require 0 <= at < parts.size

  parts[..at] + [first, second] + parts[at + 1..]
}

pub proof fn joined_after_split<T: Exact>(parts: [List<T>], at: Int, first: [T], second: [T]) {
  require 0 <= at < parts.size
  claim identical(
    joined(with_part_split(parts, at, first, second)),
    joined(parts[..at]) + first + second + joined(parts[at + 1..]),
  )
}
