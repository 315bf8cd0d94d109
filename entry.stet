// What a collection stores.

// How likely an entry is to be picked, compared with the others. Zero means never.
pub type Weight = Int where it >= 0

// The serial number counts the entries that were added to the collection before this one. It tells
// apart entries that have the same key.
pub data Entry<K, V> { key: K, value: V, weight: Weight, serial: Int }

pub spec fn weight_of<K, V>(entries: [Entry<K, V>]) -> Int { entries.sum(entry => entry.weight) }
