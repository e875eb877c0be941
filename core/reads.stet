// What a transaction has read.

import ./range { Range, is_in_any, merged }

pub data Reads<K: Key + Ordered + Copy + Owned> {
  keys: Set<K> = Set(),
  ranges: List<Range<K>> = [],
}

// The same reads, with ranges that overlap or meet merged into one.
pub fn Reads.with_merged_ranges(take self) -> Reads<K> {
  claim every key: K { result.covers(key) == (old self).covers(key) }

  @ranges = merged(@ranges)
  self
}

pub spec fn Reads.covers(self, key: K) -> Bool { @keys.has(key) or is_in_any(key, @ranges) }
