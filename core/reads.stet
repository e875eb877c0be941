// What a transaction has read.

import ./range { Range, is_in_any }

pub data Reads<K: Key + Ordered + Copy + Owned> {
  keys: Set<K> = Set(),
  ranges: List<Range<K>> = [],
}

pub spec fn Reads.covers(self, key: K) -> Bool { @keys.has(key) or is_in_any(key, @ranges) }
