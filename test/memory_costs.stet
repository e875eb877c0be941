// Checks that the store lets go of what has gone, and that short clears take little memory.

import optimistic { Range }
import tasks
import ./support/timing { many, ones }
import /tests/helpers { Numbers, commit, wait_after, wait_for }

// Keys, transactions and waiters come and go, while the store never holds more than one of each.
fn churn() {
  var store = Numbers.new()
  for key in 0..many {
    wait_for(edit store, key)
    _ = store.cancel(wait_for(edit store, -1 - key))
    wait_after(edit store, tx => _ = tx.scan(Range {}))
    commit(edit store, tx => {
      tx.remove(key - 1)
      tx.put(key, 0)
    })
  }
}

fn clear_one_by_one() {
  var store = ones(50_000)
  commit(edit store, tx => for key in 0..50_000 { _ = tx.clear(Range<Int>.between(key, key + 1)) })
}

fn check_churn() {
  tasks.isolated(limits: tasks.Limits { memory: 1 << 20 }, churn)
}

fn check_short_clears() {
  tasks.isolated(limits: tasks.Limits { memory: 36 << 20 }, clear_one_by_one)
}

fn main() {
  check_churn()
  check_short_clears()
}
