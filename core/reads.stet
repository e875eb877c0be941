// What a transaction has read.

import ./range { Range }

pub data Reads<K: Key + Ordered + Copy + Owned> {
  keys: Set<K> = Set(),
  ranges: List<Range<K>> = [],
}

pub spec fn Reads.covers(self, key: K) -> Bool {
  @keys.has(key) or any range in @ranges { range.has(key) }
}
