// The laws that span several calls. Each is a function that makes those calls, and is only here to
// be proved.

import ./core/range { precedes }
import ./core/tree { is_in_order }
import ./optimistic { Entry, Order, Range, Store, Transaction }

pub type Action<K: Key + Ordered + Copy + Owned, V> =
  | get(K)
  | put(K, V)
  | remove(K)
  | scan(Range<K>, Size, Order)

// Committed transactions give the same results as running them one at a time, in commit order.
//
// `early` begins before any number of other commits. `alone` takes the same actions, but begins
// after them, at the moment when `early` commits. If that's accepted, then the two got the same
// answers, and the store holds just what `alone` would have left.
fn commits_as_if_alone<K: Key + Ordered + Copy + Owned, V: Equal + Copy + Owned>(
  edit store: Store<K, V>,
  actions: [Action<K, V>],
  take others: List<Transaction<K, V>>,
) -> ProofOnly<Bool> {
  claim result

  var early = store.begin()
  for other in take others {
    invariant store.began(early)

    _ = store.commit(other) catch _ { continue }
  }

  var alone = store.begin(), agreed = true
  for action in actions {
    invariant are_twins(store, early, alone)
    invariant agreed or store.is_stale(early)

    if not act_in_both(store, edit early, edit alone, action) { agreed = false }
  }

  _ = store.commit(early) catch _ { return proof_only(true) }
  proof_only(agreed and every key: K { identical(store.value_of(key), alone.sees(key)) })
}

// Returns whether the two got the same answer.
fn act_in_both<K: Key + Ordered + Copy + Owned, V: Equal + Copy + Owned>(
  store: Store<K, V>,
  edit early: Transaction<K, V>,
  edit alone: Transaction<K, V>,
  action: Action<K, V>,
) -> Bool {
  proved require are_twins(store, early, alone)
  claim are_twins(store, early, alone)
  claim every key: K {
    if (old early).has_read(key) { early.has_read(key) }
  }

  claim if store.is_stale(old early) or not result { store.is_stale(early) }

  match action {
    :get(key) => return early.get(key) == alone.get(key)
    :put(key, value) => {
      early.put(key, value)
      alone.put(key, value)
    }
    :remove(key) => {
      early.remove(key)
      alone.remove(key)
    }
    :scan(keys, limit, order) => {
      first = early.scan(keys, limit, order)
      second = alone.scan(keys, limit, order)
      prove if not store.is_stale(early) { first == second } by {
        prove every key: K {
          if early.has_read(key) { identical(early.sees(key), alone.sees(key)) }
        }

        scans_agree(first, second, limit, order)
      }

      return first == second
    }
  }

  true
}

// Both have made the same writes, and `alone` began with the store as it is now.
spec fn are_twins<K: Key + Ordered + Copy + Owned, V: Copy + Owned>(
  store: Store<K, V>,
  early: Transaction<K, V>,
  alone: Transaction<K, V>,
) -> Bool {
  store.began(early) and every key: K {
    identical(alone.began_with(key), store.value_of(key))
      and early.has_written(key) == alone.has_written(key)
      and if early.has_written(key) { identical(early.sees(key), alone.sees(key)) }
  }
}

// Two scans are equal if each has all of the other's entries, up to where it stopped.
proof fn scans_agree<K: Key + Ordered + Copy + Owned, V: Equal + Copy + Owned>(
  first: [Entry<K, V>],
  second: [Entry<K, V>],
  limit: Size,
  order: Order,
) {
  require is_in_order(first, order),
    is_in_order(second, order),
    first.size <= limit,
    second.size <= limit
  require keeps_up(first, second, limit, order), keeps_up(second, first, limit, order)
  claim first == second

  if first.size > 0 and second.size > 0 {
    prove first[0] == second[0]
    prove keeps_up(first[1..], second[1..], limit - 1, order)
    prove keeps_up(second[1..], first[1..], limit - 1, order)
    scans_agree(first[1..], second[1..], limit - 1, order)
  }
}

spec fn keeps_up<K: Key + Ordered + Copy + Owned, V: Equal + Copy + Owned>(
  scan: [Entry<K, V>],
  other: [Entry<K, V>],
  limit: Size,
  order: Order,
) -> Bool {
  every entry in other {
    scan.has(entry)
      or (scan.size == limit and every found in scan { precedes(found.key, entry.key, order) })
  }
}

// A generic function is proved for the types that it's called with.

pub fn laws_for_numbers(
  edit store: Store<Int, Int>,
  actions: [Action<Int, Int>],
  take others: List<Transaction<Int, Int>>,
) {
  _ = commits_as_if_alone(edit store, actions, others)
}
