// What the tests, the scripts and the benchmark have in common. It only uses the package's public
// calls, since test/importer.sh also builds it in another project.

import optimistic { Conflict, Range, Store, Transaction, Verdict, Wait, Waiter, Wakeup }
import tasks

pub type Numbers = Store<Int, Int>
pub type Tx = Transaction<Int, Int>

// Rules to adjust by.

pub fn add(value: Int?, amount: Int) -> Verdict<Int> { :set((value else 0) + amount) }
pub fn add_to_entry(_key: Int, value: Int, amount: Int) -> Verdict<Int> { :set(value + amount) }

pub fn drop_zero(_key: Int, value: Int) -> Verdict<Int> {
  if value == 0 { :remove } else { :leave }
}

// Calls in a transaction.

// Unlike adjusting by `add`, this reads the key, which has to be there.
pub fn get_and_add(edit tx: Tx, key: Int, amount: Int) {
  tx.put(key, (tx.get(key) else panic("key {key} is missing")) + amount)
}

// Makes these calls in a branch, and then gives it up.
pub fn give_up(edit tx: Tx, calls: fn(edit Tx)) {
  tx.attempt(branch => {
    calls(edit branch)
    fail Wait {}
  }) catch Wait {
    return
  }

  panic("the branch's failure wasn't passed on")
}

// Lets the other tasks run, even in the middle of a transaction.
pub fn pause() { _ = tasks.sleep(1ms) }

// Whole transactions. Each of these panics at a conflict.

pub fn must_commit<K: Key + Ordered + Copy + Owned + Shown, V: Copy + Owned>(
  edit store: Store<K, V>,
  take tx: Transaction<K, V>,
) -> ignorable List<Wakeup<K>> {
  store.commit(tx) catch conflict { panic_at(conflict) }
}

pub fn must_wait(edit store: Numbers, take tx: Tx) -> ignorable Waiter {
  store.wait(tx) catch conflict { panic_at(conflict) }
}

fn panic_at<K: Key + Ordered + Copy + Owned + Shown>(conflict: Conflict<K>) -> never {
  panic("no conflict was expected, but {conflict}")
}

// Commits these calls in a transaction of their own.
pub fn commit<K: Key + Ordered + Copy + Owned + Shown, V: Copy + Owned>(
  edit store: Store<K, V>,
  calls: fn(edit Transaction<K, V>),
) -> ignorable List<Wakeup<K>> {
  var tx = store.begin()
  calls(edit tx)
  must_commit(edit store, tx)
}

pub fn commit_puts<K: Key + Ordered + Copy + Owned + Shown, V: Copy + Owned>(
  edit store: Store<K, V>,
  entries: [(K, V)],
) -> ignorable List<Wakeup<K>> {
  commit(edit store, tx => for (key, value) in entries { tx.put(key, value) })
}

// Makes these calls in a transaction of their own, which then waits.
pub fn wait_after(edit store: Numbers, calls: fn(edit Tx)) -> ignorable Waiter {
  var tx = store.begin()
  calls(edit tx)
  must_wait(edit store, tx)
}

pub fn wait_for(edit store: Numbers, key: Int) -> ignorable Waiter {
  wait_after(edit store, tx => _ = tx.get(key))
}

// Stores.

pub fn store_of<K: Key + Ordered + Copy + Owned + Shown, V: Copy + Owned>(
  entries: [(K, V)],
) -> Store<K, V> {
  var store = Store<K, V>.new()
  commit_puts(edit store, entries)
  store
}

pub fn contents(store: Numbers) -> List<(Int, Int)> {
  var tx = store.begin()
  tx.scan(Range {}).map(entry => (entry.key, entry.value))
}
