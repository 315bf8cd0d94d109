// An editable ordered collection that draws weighted random entries from any union of key ranges.

pub module

import ./range

// The keys from `low` to `high`. A query takes a list of ranges, which stands for their union.
pub type Range<K: Key + Ordered> = range.Range<K>

// One end of a Range: `:unbounded`, `:including(key)` or `:excluding(key)`.
pub type Bound<K> = range.Bound<K>
