// What a collection stores, and the order that it's kept in.

// How likely an entry is to be picked, compared with the others. Zero means never.
pub type Weight = Int where it >= 0

// The serial number counts the entries that were added to the collection before this one. It tells
// apart entries that have the same key.
pub data Entry<K, V> { key: K, value: V, weight: Weight, serial: Size }

// Names an entry. It has the key too, so that the entry can be found with no second index.
pub data Id<K> { key: K, serial: Size }

// Returns the id that `add` gave this entry.
pub fn Entry.id<K: Copy, V>(self) -> Id<K> { Id { key: @key, serial: @serial } }

pub fn has_id<K: Equal, V>(entry: Entry<K, V>, id: Id<K>) -> Bool {
  entry.serial == id.serial and entry.key == id.key
}

// Entries are ordered by key, and those with the same key from oldest to newest.
pub fn comes_before<K: Ordered, V>(entry: Entry<K, V>, key: K, serial: Size) -> Bool {
  entry.key < key or (entry.key == key and entry.serial < serial)
}

pub spec fn comes_after<K: Ordered, V>(entry: Entry<K, V>, key: K, serial: Size) -> Bool {
  entry.key > key or (entry.key == key and entry.serial > serial)
}

// The index of the first entry that has this id, or the list's size if none has.
pub spec fn index_of<K: Equal, V>(entries: [Entry<K, V>], id: Id<K>) -> Int {
  opaque

  claim 0 <= result <= entries.size
  claim result == entries.size or has_id(entries[result], id)
  claim every at in 0..result { not has_id(entries[at], id) }

  entries.find_where(entry => has_id(entry, id)) else entries.size
}

// One of the entries has this id.
pub spec fn is_among<K: Equal, V>(entries: [Entry<K, V>], id: Id<K>) -> Bool {
  any entry in entries { has_id(entry, id) }
}

pub spec fn are_in_order<K: Ordered, V>(entries: [Entry<K, V>]) -> Bool {
  every j in 0..entries.size {
    every i in 0..j { comes_before(entries[i], entries[j].key, entries[j].serial) }
  }
}

pub proof fn only_one_has_id<K: Ordered, V>(entries: [Entry<K, V>], id: Id<K>) {
  require are_in_order(entries)
  claim every at, entry in entries { has_id(entry, id) == (at == index_of(entries, id)) }
}

spec fn are_same<K: Equal, V>(a: Entry<K, V>, b: Entry<K, V>) -> Bool {
  a.key == b.key and a.serial == b.serial
}

// No two of the entries have the same id.
pub spec fn are_distinct<K: Equal, V>(entries: [Entry<K, V>]) -> Bool {
  every j in 0..entries.size {
    every i in 0..j { not are_same(entries[i], entries[j]) }
  }
}

pub spec fn weight_of<K, V>(entries: [Entry<K, V>]) -> Int { entries.sum(entry => entry.weight) }

// The number of entries that have some weight.
pub spec fn pickable_in<K, V>(entries: [Entry<K, V>]) -> Int {
  entries.count(entry => entry.weight > 0)
}
