// A store that tasks share, and a loop that runs a transaction until it commits.
//
//     shared port Bank = SharedStore<Text, Int>     // Or `locked port`, for several cores.
//
//     with Bank = SharedStore<Text, Int>.new() {
//       atomically(Bank, tx => tx.put("ann", (tx.get("ann") else 0) + 1))
//     }

pub module

import tasks
import ./core/waiters { is_named }
import ./optimistic { Conflict, Store, Transaction, Wait, Waiter }

pub port type SharedStore<K: Key + Ordered + Copy + Owned, V: Copy + Owned> {
  store: Store<K, V>,
  alarms: Map<Waiter, tasks.Notify>,  // What each waiter's task is sleeping on.
}
  // Every waiter can be woken, and no alarm outlives its waiter.
  claim every waiter: Waiter { @alarms.has(waiter) == @store.is_waiting(waiter) }

// The task was canceled, or passed its deadline. Its transaction wasn't committed.
pub data Canceled {}

Canceled is Shown {
  fn text(self) -> Text { "the transaction was canceled before it committed" }
}

// Runs `body` in a transaction, commits that, and returns the body's result.
//
// After a conflict, the body is run again. If it fails with Wait, it's run again once something
// that it read has changed. So it shouldn't do anything outside `tx` that mustn't be repeated. If
// it fails in another way, its writes are dropped and the failure is passed on.
pub fn atomically<K: Key + Ordered + Copy + Owned, V: Copy + Owned, T: Owned, E>(
  store: port SharedStore<K, V>,
  body: fn(edit Transaction<K, V>) -> T fails Wait | E,
) -> T fails Canceled | E uses tasks, Random {
  while tasks.yield_now() {
    var tx = store.begin()
    outcome = body(edit tx) catch Wait {
      sleep_until_changed(store, tx)
      continue
    }

    // A cancel may have cut one of the body's own waits short, and left its work half done.
    if tasks.is_canceled() { break }
    store.commit(tx) catch Conflict(_) { continue }
    return outcome
  }

  fail Canceled {}
}

// This also returns if the task is canceled.
fn sleep_until_changed<K: Key + Ordered + Copy + Owned, V: Copy + Owned>(
  store: port SharedStore<K, V>,
  take tx: Transaction<K, V>,
) {
  alarm = tasks.Notify.new()
  waiter = store.wait(tx, alarm) catch Conflict(_) { return }
  if not alarm.wait_until(forever, () => not store.is_waiting(waiter)) { store.cancel(waiter) }
}

pub fn SharedStore.new() -> SharedStore<K, V> { SharedStore { store: Store.new(), alarms: Map() } }

// Returns a copy of a key's committed value, outside any transaction.
pub fn SharedStore.get(self, key: K) -> V? { @store.get(key) }

// Opens a transaction, for a caller that wants to see its conflicts and handle them itself.
pub fn SharedStore.begin(self) -> Transaction<K, V> { @store.begin() }

// Commits a transaction as `Store.commit` does, and wakes the tasks that were waiting for it.
pub fn SharedStore.commit(edit self, take tx: Transaction<K, V>) fails Conflict<K>
    uses tasks, Random {
  wakeups = @store.commit(tx)
  for at, wakeup in wakeups {
    invariant every waiter: Waiter {
      @alarms.has(waiter) == (@store.is_waiting(waiter) or is_named(waiter, wakeups[at..]))
    }

    alarm = @alarms.swap_remove(wakeup.waiter) else panic("each waiter has an alarm")
    alarm.wake_all()
  }
}

// The number of tasks that are asleep in `atomically`.
pub fn SharedStore.waiting_count(self) -> Int { @alarms.size }

internal fn SharedStore.wait(edit self, take tx: Transaction<K, V>, alarm: tasks.Notify) -> Waiter
    fails Conflict<K> uses Random {
  waiter = @store.wait(tx)
  @alarms[waiter] = alarm
  waiter
}

internal fn SharedStore.is_waiting(self, waiter: Waiter) -> Bool { @store.is_waiting(waiter) }

internal fn SharedStore.cancel(edit self, waiter: Waiter) {
  _ = @store.cancel(waiter)
  _ = @alarms.swap_remove(waiter)
}
