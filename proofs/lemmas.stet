// Steps in the proofs of the laws.

part of proved

// Two scans are equal if each has all of the other's entries, up to where it stopped.
proof fn scans_agree<K: Key + Ordered + Copy + Owned, V: Equal + Copy + Owned>(
  first: [Entry<K, V>],
  second: [Entry<K, V>],
  limit: Size,
  order: Order,
) {
  require is_in_order(first, order),
    is_in_order(second, order),
    first.size <= limit,
    second.size <= limit
  require keeps_up(first, second, limit, order), keeps_up(second, first, limit, order)
  claim first == second

  if first.size > 0 and second.size > 0 { scans_agree(first[1..], second[1..], limit - 1, order) }
}

spec fn keeps_up<K: Key + Ordered + Copy + Owned, V: Equal + Copy + Owned>(
  scan: [Entry<K, V>],
  other: [Entry<K, V>],
  limit: Size,
  order: Order,
) -> Bool {
  every entry in other {
    scan.has(entry)
      or (scan.size == limit and every found in scan { precedes(found.key, entry.key, order) })
  }
}

// A commit compares a key's values before and after itself, and not with the one that the waiter
// began with. That's enough, since the waiter's clears couldn't tell the two earlier ones apart.
proof fn stays_fresh<K: Key + Ordered + Copy + Owned, V: Copy + Owned>(
  before: Store<K, V>,
  after: Store<K, V>,
  waiter: Waiter,
  sleeper: Transaction<K, V>,
) {
  require before.began(sleeper), not before.is_stale(sleeper), before.has_counts_of(waiter, sleeper)
  require every key: K {
    not after.has_disturbed(before, waiter, key)
      and (before.awaits(waiter, key) or not sleeper.has_read(key))
      and (after.differs_at(before, key) or identical(after.value_of(key), before.value_of(key)))
  }

  claim not after.is_stale(sleeper)

  prove every key: K { not sleeper.would_miscount(key, before.value_of(key)) }
  prove every key: K { not sleeper.would_miscount(key, after.value_of(key)) }
}
