// What a transaction has read.

pub data Reads<K: Key + Ordered + Copy + Owned> { keys: Set<K> = Set() }

pub spec fn Reads.covers(self, key: K) -> Bool { @keys.has(key) }
