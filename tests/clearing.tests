// Clearing ranges in a plain store. clearing_after_rules.tests has the rules that a check runs.

import optimistic { Conflict, Range, Wakeup }
import ./helpers { Numbers, Tx, add, commit, contents, give_up, store_of, wait_for }

const digits = Range<Int>.between(1, 10)

test "a clear removes the entries in its range, and says how many there were" {
  var store = store_of([(1, 10), (2, 20), (9, 90), (10, 100)]), tx = store.begin()
  expect tx.clear(Range<Int>.between(9, 2)) == 0
  expect tx.clear(digits) == 3
  expect tx.clear(digits) == 0
  expect tx.get(2) is none
  expect tx.scan(Range {}).map(entry => entry.key) == [10]
  expect store.get(2) == 20

  _ = store.commit(tx)
  expect contents(store) == [(10, 100)]
}

test "a clear takes its place among puts, removes and adjustments" {
  var store = store_of([(1, 10), (2, 20), (3, 30)]), tx = store.begin()
  tx.remove(1)
  tx.put(4, 40)
  tx.adjust(5, add(_, 5))
  expect tx.clear(digits) == 4
  tx.put(2, 7)
  tx.adjust(3, add(_, 1))

  // The count would be the same after any of these.
  if each(false, true) {
    commit(edit store, other => {
      other.remove(1)
      for key in 2..=5 { other.put(key, 99) }
    })
  }

  _ = store.commit(tx)
  expect contents(store) == [(2, 7), (3, 1)]
}

test "updates to the entries don't get a clear refused" {
  var store = store_of([(1, 10), (2, 20), (3, 30)]), tx = store.begin()
  tx.put(0, tx.clear(digits))
  expect tx.get(2) is none
  commit(edit store, other => {
    other.put(2, 99)
    other.adjust(3, add(_, 1))
    other.put(10, 5)
  })

  _ = store.commit(tx)
  expect contents(store) == [(0, 3), (10, 5)]
}

fn clear_and_give_up(edit tx: Tx, count: Int) {
  give_up(edit tx, branch => { expect branch.clear(Range {}) == count })
}

test "a branch that's given up clears nothing" {
  var store = store_of([(1, 10), (2, 20)]), tx = store.begin()
  tx.put(3, 30)
  clear_and_give_up(edit tx, 3)
  _ = store.commit(tx)
  expect contents(store) == [(1, 10), (2, 20), (3, 30)]
}

test "a clear touches the entries that go, and no other keys" {
  var store = store_of([(1, 10), (2, 20), (10, 100)]), reader = store.begin()
  waiters = [2, 3, 10, 1].map(key => wait_for(edit store, key))
  _ = reader.get(1)

  expect commit(edit store, tx => _ = tx.clear(digits))
    == [Wakeup { waiter: waiters[0], key: 2 }, Wakeup { waiter: waiters[3], key: 1 }]
  expect store.is_waiting(waiters[1]) and store.is_waiting(waiters[2])
  expect store.commit(reader) fails Conflict { key: 1, change: :removed, .. }
}

test "an entry that comes or goes gets a clear refused" {
  var store = store_of([(1, 10), (2, 20)]), tx = store.begin()
  expect tx.clear(digits) == 2
  is_added = each(true, false)
  commit(edit store, other => {
    other.put(1, 11)
    if is_added { other.put(3, 30) } else { other.remove(2) }
  })

  expected = if is_added {
    Conflict<Int> { key: 3, change: :added, scanned: digits }
  } else {
    Conflict<Int> { key: 2, change: :removed, scanned: digits }
  }

  _ = store.commit(tx) catch conflict {
    expect conflict == expected and store.get(1) == 11
    return
  }

  panic("a stale count was committed")
}

test "a count from a branch that was given up is still checked, whatever is written later" {
  var store = store_of([(1, 10)]), tx = store.begin()
  clear_and_give_up(edit tx, 1)
  tx.put(2, 20)
  expect tx.clear(digits) == 2

  commit(edit store, other => other.put(1, 11))
  expect store.check(tx) succeeds
  commit(edit store, other => other.put(2, 21))
  expect store.wait(tx) fails Conflict { key: 2, change: :added, .. }
}

test "a transaction that waits clears nothing, and is woken when an entry comes or goes" {
  var store = store_of([(1, 10), (2, 20)]), tx = store.begin()
  expect tx.clear(digits) == 2
  waiter = store.wait(tx)
  expect contents(store) == [(1, 10), (2, 20)]

  expect commit(edit store, other => for key in [0, 1, 10] { other.put(key, 5) }).is_empty()
  if each(true, false) {
    expect commit(edit store, other => other.put(3, 30)) == [Wakeup { waiter, key: 3 }]
  } else {
    expect commit(edit store, other => other.remove(2)) == [Wakeup { waiter, key: 2 }]
  }
}

test "a clear works with tuples as keys, and optional values that can't be compared" {
  entries: List<((Text, Int), Numbers?)> = [
    (("a", 1), some(Numbers.new())),
    (("a", 2), none),
    (("b", 1), none),
  ]
  var store = store_of(entries), tx = store.begin()
  expect tx.clear(Range { end: :excluding(("b", 0)) }) == 2
  _ = store.commit(tx)
  expect store.get(("a", 2)) is none and store.get(("b", 1)) is some(none)
}
