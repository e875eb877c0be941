// A store that tasks share, and a loop that runs a transaction until it commits.
//
//     shared port Bank = SharedStore<Text, Int>     // Or `locked port`, for several cores.
//
//     with Bank = SharedStore<Text, Int>.new() {
//       atomically(Bank, tx => tx.put("ann", (tx.get("ann") else 0) + 1))
//     }

pub module

import tasks
import ./core/waiters { is_named }
import ./optimistic { Conflict, Store, Transaction, Wait, Waiter }

pub port type SharedStore<K: Key + Ordered + Copy + Owned, V: Copy + Owned> {
  store: Store<K, V>,
  alarms: Map<Waiter, Alarm>,
  unchecked: Size,  // The alarms that `forget_stopped` has yet to look at, counting from the first.
}
  // Every waiter can be woken, and no alarm outlives its waiter.
  claim every waiter: Waiter { @alarms.has(waiter) == @store.is_waiting(waiter) }

// What a waiter's task is sleeping on, and the unit of work that the task is part of.
data Alarm { bell: tasks.Notify, unit: tasks.UnitId }

fn Alarm.ring(self) uses tasks { @bell.wake_all() }

// Whether a panic or a limit stopped the task in its sleep.
fn Alarm.is_abandoned(self) -> Bool uses tasks { @unit.has_ended() }

// The task was canceled, or passed its deadline. Its transaction wasn't committed.
pub data Canceled {}

Canceled is Shown {
  fn text(self) -> Text { "the transaction was canceled before it committed" }
}

// How many refused commits it takes to give up.
pub type RefusalLimit = Int where it >= 1

// Runs `body` in a transaction, commits that, and returns the body's result.
//
// After a conflict, the body is run again. If it fails with Wait, it's run again once something
// that it read has changed. So it shouldn't do anything outside `tx` that mustn't be repeated. If
// it fails in another way, its writes are dropped and the failure is passed on.
pub fn atomically<K: Key + Ordered + Copy + Owned, V: Copy + Owned, T: Owned, E>(
  store: port SharedStore<K, V>,
  body: fn(edit Transaction<K, V>) -> T fails Wait | E,
) -> T fails Canceled | E uses tasks, Random {
  retry(store, body, _ => {})
}

// Like `atomically`, but once `max_refusals` commits have been refused, this fails with the last
// conflict, and has written nothing. Waits don't count.
//
// `body` lists this call's own failures too, or a caller whose body has them couldn't catch them.
pub fn atomically_or_give_up<K: Key + Ordered + Copy + Owned, V: Copy + Owned, T: Owned, E>(
  store: port SharedStore<K, V>,
  max_refusals: RefusalLimit,
  body: fn(edit Transaction<K, V>) -> T fails Wait | Conflict<K> | Canceled | E,
) -> T fails Conflict<K> | Canceled | E uses tasks, Random {
  var refusals = 0
  retry(store, body, conflict => {
    refusals += 1
    if refusals == max_refusals { fail conflict }
  })
}

// `on_refusal` ends the loop by failing.
fn retry<K: Key + Ordered + Copy + Owned, V: Copy + Owned, T: Owned, E>(
  store: port SharedStore<K, V>,
  body: fn(edit Transaction<K, V>) -> T fails Wait | E,
  on_refusal: fn(Conflict<K>) fails E,
) -> T fails Canceled | E uses tasks, Random {
  while tasks.yield_now() {
    var tx = store.begin()
    outcome = body(edit tx) catch Wait {
      sleep_until_changed(store, tx)
      continue
    }

    // A cancel may have cut one of the body's own waits short, and left its work half done.
    if tasks.is_canceled() { break }
    store.commit(tx) catch Conflict(conflict) {
      on_refusal(conflict)
      continue
    }

    return outcome
  }

  fail Canceled {}
}

// This also returns if the task is canceled.
fn sleep_until_changed<K: Key + Ordered + Copy + Owned, V: Copy + Owned>(
  store: port SharedStore<K, V>,
  take tx: Transaction<K, V>,
) {
  bell = tasks.Notify.new()
  waiter = store.wait(tx, bell) catch Conflict(_) { return }
  if not bell.wait_until(forever, () => not store.is_waiting(waiter)) { store.cancel(waiter) }
}

pub fn SharedStore.new() -> SharedStore<K, V> {
  SharedStore { store: Store.new(), alarms: Map(), unchecked: 0 }
}

// Returns a copy of a key's committed value, outside any transaction.
pub fn SharedStore.get(self, key: K) -> V? { @store.get(key) }

// Opens a transaction, for a caller that wants to see its conflicts and handle them itself.
pub fn SharedStore.begin(self) -> Transaction<K, V> { @store.begin() }

// Commits a transaction as `Store.commit` does, and wakes the tasks that were waiting for it. If a
// rule panics here, that ends the program, as any panic in a shared edit does.
pub fn SharedStore.commit(edit self, take tx: Transaction<K, V>) fails Conflict<K>
    uses tasks, Random {
  // No task is left asleep without its alarm.
  claim every waiter, alarm in old @alarms { @keeps(waiter, alarm) or is_done_with(alarm) }

  wakeups = @store.commit(tx)
  for at, wakeup in wakeups {
    invariant every waiter: Waiter {
      @alarms.has(waiter) == (@store.is_waiting(waiter) or is_named(waiter, wakeups[at..]))
    }

    invariant every waiter, each in old @alarms { @keeps(waiter, each) or is_done_with(each) }

    alarm = @alarms.swap_remove(wakeup.waiter) else panic("each waiter has an alarm")
    alarm.ring()
  }

  @forget_stopped()
}

// The number of tasks that are asleep in `atomically`. This looks at each one.
pub fn SharedStore.waiting_count(self) -> Int uses tasks {
  @alarms.count((_, alarm) => not alarm.is_abandoned())
}

internal fn SharedStore.wait(edit self, take tx: Transaction<K, V>, bell: tasks.Notify) -> Waiter
    fails Conflict<K> uses tasks, Random {
  claim if succeeds {
    @alarms.get(result) is some(alarm) and identical(alarm.bell, bell)
  }

  claim every other, alarm in old @alarms { @keeps(other, alarm) or is_done_with(alarm) }

  @forget_stopped()
  waiter = @store.wait(tx)
  @alarms[waiter] = Alarm { bell, unit: tasks.current_unit() }
  waiter
}

internal fn SharedStore.is_waiting(self, waiter: Waiter) -> Bool { @store.is_waiting(waiter) }

internal fn SharedStore.cancel(edit self, waiter: Waiter) {
  claim every other, alarm in old @alarms { other == waiter or @keeps(other, alarm) }

  _ = @store.cancel(waiter)
  _ = @alarms.swap_remove(waiter)
}

// A task that a panic or a limit stops can't cancel its waiter, so each commit and each wait looks
// at the next two. That's more than a wait adds, so those that were left behind can't pile up.
//
// It goes from the last to the first, since a removal moves the last alarm into the gap.
fn SharedStore.forget_stopped(edit self) uses tasks {
  claim every waiter, alarm in old @alarms { @keeps(waiter, alarm) or is_done_with(alarm) }

  for _ in 0..2 {
    invariant every waiter, alarm in old @alarms { @keeps(waiter, alarm) or is_done_with(alarm) }

    if @alarms.is_empty() { return }
    if not 0 < @unchecked <= @alarms.size { @unchecked = @alarms.size }
    @unchecked -= 1
    if @alarms.value_at(@unchecked).is_abandoned() { @cancel(@alarms.key_at(@unchecked)) }
  }
}

// The claims above are written in terms of these definitions.

spec fn SharedStore.keeps(self, waiter: Waiter, alarm: Alarm) -> Bool {
  identical(@alarms.get(waiter), some(alarm))
}

spec fn is_done_with(alarm: Alarm) -> Bool {
  Alarm.ring(alarm) called or Alarm.is_abandoned(alarm) returned true
}
