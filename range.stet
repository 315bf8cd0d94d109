// Ranges of keys. A query takes a list of them, which stands for their union.

// One end of a range.
pub type Bound<K> = unbounded | including(K) | excluding(K)

// The keys from `low` to `high`. A range whose ends are the wrong way round has no keys.
pub data Range<K: Key + Ordered> { low: Bound<K>, high: Bound<K> }

// Every key.
pub fn Range.all() -> Range<K> { Range { low: :unbounded, high: :unbounded } }

// The keys from `low` to `high`, including both.
pub fn Range.between(take low: K, take high: K) -> Range<K> {
  Range { low: :including(low), high: :including(high) }
}

// The keys from `start` up to but not including `end`, as from one midnight to the next.
pub fn Range.half_open(take start: K, take end: K) -> Range<K> {
  Range { low: :including(start), high: :excluding(end) }
}

// Just this key.
pub fn Range.only<K: Key + Ordered + Copy>(key: K) -> Range<K> { Range.between(key, key) }

pub fn Range.at_least(take key: K) -> Range<K> { Range { low: :including(key), high: :unbounded } }

pub fn Range.greater_than(take key: K) -> Range<K> {
  Range { low: :excluding(key), high: :unbounded }
}

pub fn Range.at_most(take key: K) -> Range<K> { Range { low: :unbounded, high: :including(key) } }

pub fn Range.less_than(take key: K) -> Range<K> { Range { low: :unbounded, high: :excluding(key) } }

// Whether the key lies inside the range.
pub fn Range.has(self, key: K) -> Bool { not @starts_after(key) and not @ends_before(key) }

// Whether the key is too low for the range.
pub fn Range.starts_after(self, key: K) -> Bool {
  match @low {
    :unbounded => false
    :including(low) => key < low
    :excluding(low) => key <= low
  }
}

// Whether the key is too high for the range.
pub fn Range.ends_before(self, key: K) -> Bool {
  match @high {
    :unbounded => false
    :including(high) => key > high
    :excluding(high) => key >= high
  }
}
