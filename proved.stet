// The laws that span several calls. Each is a function that makes those calls, and is only here to
// be proved.

import ./core/range { precedes }
import ./core/tree { is_in_order }
import ./optimistic { Entry, Order, Range, Store, Transaction, Wait, Waiter }

pub type Action<K: Key + Ordered + Copy + Owned, V> =
  | get(K)
  | put(K, V)
  | remove(K)
  | scan(Range<K>, Size, Order)

// Some actions, which are either taken directly or in a branch that then waits and is given up.
pub data Branch<K: Key + Ordered + Copy + Owned, V> {
  actions: List<Action<K, V>>,
  is_given_up: Bool,
}

// Committed transactions give the same results as running them one at a time, in commit order.
//
// `early` begins before any number of other commits. `alone` takes the same actions, but begins
// after them, at the moment when `early` commits. If that's accepted, then the two got the same
// answers, and the store holds just what `alone` would have left.
fn commits_as_if_alone<K: Key + Ordered + Copy + Owned, V: Equal + Copy + Owned>(
  edit store: Store<K, V>,
  branches: [Branch<K, V>],
  take others: List<Transaction<K, V>>,
) -> ProofOnly<Bool> {
  claim result

  var early = store.begin()
  for other in take others {
    invariant store.began(early)

    _ = store.commit(other) catch _ { continue }
  }

  var alone = store.begin(), agreed = true
  for branch in branches {
    // The two stay in step, and their answers only differ once `early` is sure to be refused.
    invariant are_twins(store, early, alone)
    invariant agreed or store.is_stale(early)

    if not branch_in_both(store, edit early, edit alone, branch) { agreed = false }
  }

  _ = store.commit(early) catch _ { return proof_only(true) }
  proof_only(agreed and every key: K { identical(store.value_of(key), alone.sees(key)) })
}

// This and the next two return whether both transactions got the same answers.
fn branch_in_both<K: Key + Ordered + Copy + Owned, V: Equal + Copy + Owned>(
  store: Store<K, V>,
  edit early: Transaction<K, V>,
  edit alone: Transaction<K, V>,
  branch: Branch<K, V>,
) -> Bool {
  proved require are_twins(store, early, alone)
  claim are_twins(store, early, alone)
  claim if store.is_stale(old early) or not result { store.is_stale(early) }

  // A branch that's given up leaves no writes behind.
  claim if branch.is_given_up {
    every key: K {
      identical(early.sees(key), (old early).sees(key))
        and early.has_written(key) == (old early).has_written(key)
    }
  }

  if not branch.is_given_up {
    return run_in_both(store, edit early, edit alone, branch.actions)
  }

  var agreed = true
  early.or_else(
    early_branch => {
      alone.or_else(
        alone_branch => {
          agreed = run_in_both(store, edit early_branch, edit alone_branch, branch.actions)
          fail Wait {}
        },
        _ => {},
      )

      fail Wait {}
    },
    _ => {},
  ) catch Wait {} {}

  agreed
}

fn run_in_both<K: Key + Ordered + Copy + Owned, V: Equal + Copy + Owned>(
  store: Store<K, V>,
  edit early: Transaction<K, V>,
  edit alone: Transaction<K, V>,
  actions: [Action<K, V>],
) -> Bool {
  spec were_twins = are_twins(store, old early, old alone)

  claim if were_twins { are_twins(store, early, alone) }
  claim if were_twins and (store.is_stale(old early) or not result) { store.is_stale(early) }

  var agreed = true
  for action in actions {
    if not act_in_both(store, edit early, edit alone, action) { agreed = false }
  }

  agreed
}

fn act_in_both<K: Key + Ordered + Copy + Owned, V: Equal + Copy + Owned>(
  store: Store<K, V>,
  edit early: Transaction<K, V>,
  edit alone: Transaction<K, V>,
  action: Action<K, V>,
) -> Bool {
  spec were_twins = are_twins(store, old early, old alone)

  claim if were_twins { are_twins(store, early, alone) }
  claim if were_twins and (store.is_stale(old early) or not result) { store.is_stale(early) }

  match action {
    :get(key) => return early.get(key) == alone.get(key)
    :put(key, value) => {
      early.put(key, value)
      alone.put(key, value)
    }
    :remove(key) => {
      early.remove(key)
      alone.remove(key)
    }
    :scan(keys, limit, order) => {
      first = early.scan(keys, limit, order)
      second = alone.scan(keys, limit, order)
      prove if were_twins and not store.is_stale(early) { first == second } by {
        prove every key: K {
          if early.has_read(key) { identical(early.sees(key), alone.sees(key)) }
        }

        scans_agree(first, second, limit, order)
      }

      return first == second
    }
  }

  true
}

// Both have made the same writes, and `alone` began with the store as it is now.
spec fn are_twins<K: Key + Ordered + Copy + Owned, V: Copy + Owned>(
  store: Store<K, V>,
  early: Transaction<K, V>,
  alone: Transaction<K, V>,
) -> Bool {
  store.began(early) and every key: K {
    identical(alone.began_with(key), store.value_of(key))
      and early.has_written(key) == alone.has_written(key)
      and if early.has_written(key) { identical(early.sees(key), alone.sees(key)) }
  }
}

// Two scans are equal if each has all of the other's entries, up to where it stopped.
proof fn scans_agree<K: Key + Ordered + Copy + Owned, V: Equal + Copy + Owned>(
  first: [Entry<K, V>],
  second: [Entry<K, V>],
  limit: Size,
  order: Order,
) {
  require is_in_order(first, order),
    is_in_order(second, order),
    first.size <= limit,
    second.size <= limit
  require keeps_up(first, second, limit, order), keeps_up(second, first, limit, order)
  claim first == second

  if first.size > 0 and second.size > 0 { scans_agree(first[1..], second[1..], limit - 1, order) }
}

spec fn keeps_up<K: Key + Ordered + Copy + Owned, V: Equal + Copy + Owned>(
  scan: [Entry<K, V>],
  other: [Entry<K, V>],
  limit: Size,
  order: Order,
) -> Bool {
  every entry in other {
    scan.has(entry)
      or (scan.size == limit and every found in scan { precedes(found.key, entry.key, order) })
  }
}

// What another transaction may do to the store.
pub type Event<K: Key + Ordered + Copy + Owned, V: Copy + Owned> =
  | commit(Transaction<K, V>)
  | wait(Transaction<K, V>)
  | cancel(Waiter)

// Waiting transactions never miss a relevant change.
//
// `tx` may have begun many commits ago, and other transactions do anything after its wait. Unless
// it has been turned back or named by then, each key that it read still has the value that it began
// with.
fn misses_no_change<K: Key + Ordered + Copy + Owned, V: Copy + Owned>(
  edit store: Store<K, V>,
  take tx: Transaction<K, V>,
  take events: List<Event<K, V>>,
) -> ProofOnly<Bool> {
  spec sleeper = old tx

  proved require store.began(tx)
  claim result

  waiter = store.wait(tx) catch _ { return proof_only(true) }
  for event in take events {
    invariant store.is_waiting(waiter)
    invariant every key: K {
      if sleeper.has_read(key) { store.awaits(waiter, key) }
    }

    invariant store.began(sleeper) and not store.is_stale(sleeper)

    match take event {
      :commit(other) => {
        wakeups = store.commit(other) catch _ { continue }
        if wakeups.any(wakeup => wakeup.waiter == waiter) { return proof_only(true) }
      }
      :wait(other) => _ = store.wait(other) catch _ { continue }
      :cancel(other) => if other != waiter { _ = store.cancel(other) }
    }
  }

  proof_only(
    store.is_waiting(waiter) and every key: K {
      if sleeper.has_read(key) { identical(store.value_of(key), sleeper.began_with(key)) }
    }
  )
}

// A store never gives out the same waiter twice, and a waiter that has gone stays gone.
//
// A task that has been woken may not run until much later. If its waiter had been given to another
// by then, it would go back to sleep, or cancel the other's wait.
fn never_reuses_a_waiter<K: Key + Ordered + Copy + Owned, V: Copy + Owned>(
  edit store: Store<K, V>,
  take tx: Transaction<K, V>,
  take events: List<Event<K, V>>,
) -> ProofOnly<Bool> {
  claim result

  waiter = store.wait(tx) catch _ { return proof_only(true) }
  var has_gone = false
  for event in take events {
    invariant store.has_given(waiter) and store.is_waiting(waiter) != has_gone

    match take event {
      :commit(other) => {
        wakeups = store.commit(other) catch _ { continue }
        if wakeups.any(wakeup => wakeup.waiter == waiter) {
          if has_gone { return proof_only(false) }
          has_gone = true
        }
      }
      :wait(other) => {
        next = store.wait(other) catch _ { continue }
        if next == waiter { return proof_only(false) }
      }
      :cancel(other) => {
        _ = store.cancel(other)
        if other == waiter { has_gone = true }
      }
    }
  }

  proof_only(store.is_waiting(waiter) != has_gone)
}

// A generic function is proved for the types that it's called with.

pub fn laws_for_numbers(
  branches: [Branch<Int, Int>],
  take others: List<Transaction<Int, Int>>,
  edit store: Store<Int, Int>,
  take tx: Transaction<Int, Int>,
  take events: List<Event<Int, Int>>,
  take later_events: List<Event<Int, Int>>,
) {
  proved require store.began(tx)

  _ = misses_no_change(edit store, tx, events)
  _ = never_reuses_a_waiter(edit store, store.begin(), later_events)
  _ = commits_as_if_alone(edit store, branches, others)
}

pub fn laws_for_texts(
  branches: [Branch<Text, Text>],
  take others: List<Transaction<Text, Text>>,
  edit store: Store<Text, Text>,
  take tx: Transaction<Text, Text>,
  take events: List<Event<Text, Text>>,
  take later_events: List<Event<Text, Text>>,
) {
  proved require store.began(tx)

  _ = misses_no_change(edit store, tx, events)
  _ = never_reuses_a_waiter(edit store, store.begin(), later_events)
  _ = commits_as_if_alone(edit store, branches, others)
}
