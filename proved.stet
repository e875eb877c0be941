// The laws that span several calls. Each is a function that makes those calls, and is only here to
// be proved. They're in the order of "What's proved" in README.md, which names each one:
//
//     commits_as_if_alone     A transaction commits as if it had run alone at that moment.
//     scan_has_one_answer     Running alone gives a scan only one right answer.
//     leaves_no_writes        A branch keeps its changes only if it returns.
//     adjusts_unrefused       A transaction that only adjusts is never refused.
//     clears_just_its_range   A clear removes each entry in its range, and no other.
//     clears_despite_updates  A clear by itself is refused just when an entry has come or gone.
//     misses_no_change        A waiter never misses a change.
//     never_reuses_a_waiter   A store never gives out the same waiter twice.
//
// What they're built from is in proofs/. A new law has to be called in proofs/key_types.stet.

part proofs/histories, proofs/key_types, proofs/lemmas, proofs/running_alone

import ./core/adjustments { Adjustment }
import ./core/range { precedes }
import ./core/snapshot { is_reached }
import ./core/sorted_keys { is_ascending }
import ./core/tree { is_in_order }
import ./optimistic { Entry, Order, Range, Store, Transaction, Verdict, Wait, Waiter }

// A transaction commits as if it had run alone at that moment.
//
// `tx` begins before any number of other commits. If its own is accepted, then its history is just
// what would have happened had it run alone at that moment, and the store holds what that leaves.
fn commits_as_if_alone<K: Key + Ordered + Copy + Owned, V: Equal + Copy + Owned>(
  edit store: Store<K, V>,
  history: History<K, V>,
  take others: List<Transaction<K, V>>,
) -> ProofOnly<Bool> {
  claim result

  var tx = store.begin()
  for other in take others {
    invariant store.began(tx)

    _ = store.commit(other) catch _ { continue }
  }

  spec before = store
  value = perform(store, edit tx, proof_only(Writes<K, V>.nothing), history) catch _ {
    return proof_only(true)
  }

  _ = store.commit(tx) catch _ { return proof_only(true) }
  proof_only(
    run_alone(before, Writes<K, V>.nothing, history) is some(run)
      and run.ending == :returned(value)
      and every key: K {
        identical(store.value_of(key), value_after(before, run.writes, key))
          and store.differs_at(before, key)
            == (is_written(before, run.writes, key)
              and (before.value_of(key) is not none or store.value_of(key) is not none))
      }
  )
}

// Running alone leaves no room: a scan has only one right answer.
proof fn scan_has_one_answer<K: Key + Ordered + Copy + Owned, V: Equal + Copy + Owned>(
  store: Store<K, V>,
  writes: Writes<K, V>,
  scan: Scan<K, V>,
  other: Scan<K, V>,
) {
  spec are_right = is_right(store, writes, scan) and is_right(store, writes, other)
  spec ask_alike = (scan.keys, scan.limit, scan.order) == (other.keys, other.limit, other.order)

  claim if ask_alike and are_right { scan.found == other.found }

  if ask_alike and are_right { scans_agree(scan.found, other.found, scan.limit, scan.order) }
}

// A branch keeps its changes only if it returns.
//
// One that's given up leaves no writes or adjustments, even in a transaction that will be refused.
fn leaves_no_writes<K: Key + Ordered + Copy + Owned, V: Equal + Copy + Owned>(
  store: Store<K, V>,
  edit tx: Transaction<K, V>,
  writes: ProofOnly<Writes<K, V>>,
  first: History<K, V>,
  second: History<K, V>?,
) -> Int fails Wait | Declined | OtherHistory {
  claim if fails { tx.has_same_draft(old tx) }

  other = second else return tx.attempt(inner => perform(store, edit inner, writes, first))
  tx.or_else(
    inner => perform(store, edit inner, writes, first),
    inner => perform(store, edit inner, writes, other),
  )
}

// A transaction that only adjusts is never refused, whatever is committed meanwhile.
fn adjusts_unrefused<K: Key + Ordered + Copy + Owned, V: Copy + Owned>(
  edit store: Store<K, V>,
  adjustments: [Adjustment<K, V>],
  take others: List<Transaction<K, V>>,
) -> Bool {
  claim result

  var tx = store.begin()
  for adjustment in adjustments {
    match adjustment {
      :key(key, rule) => tx.adjust(key, rule)
      :range(keys, rule) => tx.adjust_range(keys, rule)
    }
  }

  for other in take others {
    _ = store.commit(other) catch _ { continue }
  }

  _ = store.commit(tx) catch _ { return false }
  true
}

// A clear removes each entry in its range, and does nothing to any other key.
//
// No entry outlives a clear that commits, even one that came after `tx` began. Outside the range,
// the commit does just what it would have done without the clear.
fn clears_just_its_range<K: Key + Ordered + Copy + Owned, V: Copy + Owned>(
  edit store: Store<K, V>,
  take tx: Transaction<K, V>,
  keys: Range<K>,
) {
  proved require store.began(tx)
  claim if succeeds {
    every key: K {
      if keys.has(key) {
        store.value_of(key) is none
      } else {
        identical(store.value_of(key), (old tx).would_leave(key, (old store).value_of(key)))
          and if store.differs_at(old store, key) {
            (old tx).would_write(key, (old store).value_of(key))
          }
      }
    }
  }

  _ = tx.clear(keys)
  _ = store.commit(tx)
}

// A clear by itself is refused just when an entry has come or gone, and never for an update.
fn clears_despite_updates<K: Key + Ordered + Copy + Owned, V: Copy + Owned>(
  earlier: Store<K, V>,
  edit store: Store<K, V>,
  keys: Range<K>,
) {
  claim fails == any key: K {
    keys.has(key) and (earlier.value_of(key) is none) != ((old store).value_of(key) is none)
  }

  var tx = earlier.begin()
  _ = tx.clear(keys)
  _ = store.commit(tx)
}

// A waiter never misses a change.
//
// `tx` may have begun many commits ago, and other transactions do anything after its wait. Unless
// it has been turned back or named by then, each key that it read still has the value that it began
// with, and its clears would find the same entries.
fn misses_no_change<K: Key + Ordered + Copy + Owned, V: Copy + Owned>(
  edit store: Store<K, V>,
  take tx: Transaction<K, V>,
  take events: List<Event<K, V>>,
) -> ProofOnly<Bool> {
  spec sleeper = old tx

  proved require store.began(tx)
  claim result

  waiter = store.wait(tx) catch _ { return proof_only(true) }
  for event in take events {
    invariant store.is_waiting(waiter) and store.has_counts_of(waiter, sleeper)
    invariant every key: K {
      if sleeper.has_read(key) { store.awaits(waiter, key) }
    }

    invariant store.began(sleeper) and not store.is_stale(sleeper)

    match take event {
      :commit(other) => {
        spec before = store
        wakeups = store.commit(other) catch _ { continue }
        if wakeups.any(wakeup => wakeup.waiter == waiter) { return proof_only(true) }
        proof stays_fresh(before, store, waiter, sleeper)
      }
      :wait(other) => _ = store.wait(other) catch _ { continue }
      :cancel(other) => if other != waiter { _ = store.cancel(other) }
    }
  }

  proof_only(
    store.is_waiting(waiter) and every key: K {
      not sleeper.would_miscount(key, store.value_of(key))
        and if sleeper.has_read(key) { identical(store.value_of(key), sleeper.began_with(key)) }
    }
  )
}

// A store never gives out the same waiter twice, and a waiter that has gone stays gone.
//
// A task that has been woken may not run until much later. If its waiter had been given to another
// by then, it would go back to sleep, or cancel the other's wait.
fn never_reuses_a_waiter<K: Key + Ordered + Copy + Owned, V: Copy + Owned>(
  edit store: Store<K, V>,
  take tx: Transaction<K, V>,
  take events: List<Event<K, V>>,
) -> ProofOnly<Bool> {
  claim result

  waiter = store.wait(tx) catch _ { return proof_only(true) }
  var has_gone = false
  for event in take events {
    invariant store.has_given(waiter) and store.is_waiting(waiter) != has_gone

    match take event {
      :commit(other) => {
        wakeups = store.commit(other) catch _ { continue }
        if wakeups.any(wakeup => wakeup.waiter == waiter) {
          if has_gone { return proof_only(false) }
          has_gone = true
        }
      }
      :wait(other) => {
        next = store.wait(other) catch _ { continue }
        if next == waiter { return proof_only(false) }
      }
      :cancel(other) => {
        _ = store.cancel(other)
        if other == waiter { has_gone = true }
      }
    }
  }

  proof_only(store.is_waiting(waiter) != has_gone)
}
