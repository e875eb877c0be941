// Transactions over ordered keys in memory, which take no locks and are checked when they commit.

pub module

import ./core/range

pub type Bound<K> = range.Bound<K>
pub type Range<K: Key + Ordered + Copy + Owned> = range.Range<K>

// The range of the texts that start with `prefix`.
pub fn with_prefix(prefix: Str) -> Range<Text> { range.with_prefix(prefix) }
