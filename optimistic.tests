// The basic calls of a plain store. README.md says what each file in tests/ adds to these.

import ./tests/helpers { commit, commit_puts, store_of }

fn bank(balances: [(Text, Int)]) -> Store<Text, Int> { store_of(balances) }

// Gets, puts and removes.

test "writes stay private until they're committed" {
  var store = bank([("ann", 10), ("bo", 5)]), tx = store.begin()
  tx.put("cy", 1)
  tx.remove("bo")
  expect tx.get("cy") == 1 and tx.get("bo") is none
  expect store.get("cy") is none and store.get("bo") == 5

  _ = store.commit(tx)
  expect store.get("ann") == 10 and store.get("cy") == 1 and store.get("bo") is none
}

test "an update isn't lost, and the refused transaction writes nothing" {
  var store = bank([("ann", 10)]), first = store.begin(), second = store.begin()
  first.put("ann", (first.get("ann") else 0) + 1)
  second.put("ann", (second.get("ann") else 0) + 2)
  second.put("receipt", 2)

  _ = store.commit(first)
  expect store.check(second) fails Conflict { key: "ann", change: :overwritten, .. }
  expect store.commit(second) fails Conflict { key: "ann", change: :overwritten, .. }
  expect store.get("ann") == 11 and store.get("receipt") is none
}

test "two doctors can't each go off call because the other is on" {
  var store = bank([("ann", 1), ("bo", 1)]), ann = store.begin(), bo = store.begin()
  if ann.get("bo") is not none { ann.remove("ann") }
  if bo.get("ann") is not none { bo.remove("bo") }

  _ = store.commit(ann)
  expect store.commit(bo) fails Conflict { key: "ann", change: :removed, .. }
}

test "finding no key is a read, even in a transaction that writes nothing" {
  var store = bank([]), tx = store.begin()
  expect tx.get("ann") is none
  commit_puts(edit store, [("ann", 1)])
  expect store.commit(tx) fails Conflict { key: "ann", change: :added, .. }
}

test "writes to the same key don't conflict, and the last commit wins" {
  var store = bank([("ann", 10)]), tx = store.begin()
  tx.put("ann", 1)
  expect tx.get("ann") == 1
  commit_puts(edit store, [("ann", 2)])
  _ = store.commit(tx)
  expect store.get("ann") == 1
}

test "a transaction that's going to be refused still sees one consistent state" {
  var store = bank([("ann", 10), ("bo", 0)]), audit = store.begin(), transfer = store.begin()
  expect audit.get("ann") == 10
  transfer.put("ann", 0)
  transfer.put("bo", 10)
  _ = store.commit(transfer)
  expect audit.get("bo") == 0
}

test "a key that's absent again, or was never there, doesn't cause a refusal" {
  var store = bank([]), tx = store.begin()
  expect tx.get("ann") is none and tx.get("bo") is none
  commit_puts(edit store, [("ann", 1)])
  commit(edit store, other => other.remove("ann"))
  commit(edit store, other => other.remove("bo"))
  expect store.commit(tx) succeeds
}

test "a commit is later if it follows the begin, even if it comes before the read" {
  var store = bank([("ann", 10)]), tx = store.begin()
  commit_puts(edit store, [("ann", 20)])
  expect tx.get("ann") == 10
  expect store.commit(tx) fails Conflict { key: "ann", change: :overwritten, .. }
}

test "a conflict explains itself" {
  conflict = Conflict<Text> { key: "ann", change: :removed }
  expect "{conflict}" == "ann was read, and then removed by another commit"

  phantom = Conflict<Int> { key: 3, change: :added, scanned: Range<Int>.between(1, 5) }
  expect "{phantom}" == "[1, 5) was scanned, and then 3 was added by another commit"
}

// Scans.

fn keys_of(entries: [Entry<Text, Int>]) -> Text { entries.map(entry => entry.key).join(" ") }

test "a scan sees its transaction's own writes, in order" {
  var store = bank([("b", 1), ("d", 2), ("f", 3)]), tx = store.begin()
  tx.remove("b")
  tx.put("c", 7)
  tx.put("d", 8)
  expect tx.scan(Range {}).map(entry => entry.value) == [7, 8, 3]
  expect keys_of(tx.scan(Range<Text>.between("a", "f"))) == "c d"
  expect keys_of(tx.scan(Range {}, limit: 2, order: :descending)) == "f d"
}

test "a new key inside a scanned range is a conflict, even if the scan found nothing" {
  var store = bank([("room1/9", 1)]), first = store.begin(), second = store.begin()
  if first.scan(with_prefix("room2/")).is_empty() { first.put("room2/ann", 1) }
  if second.scan(with_prefix("room2/")).is_empty() { second.put("room2/bo", 1) }

  _ = store.commit(first)
  _ = store.commit(second) catch conflict {
    expect conflict == Conflict { key: "room2/ann", change: :added, scanned: with_prefix("room2/") }
  }

  expect store.get("room2/bo") is none
}

// Scans from b up to h among the keys b, d, f and h. Then another commit writes each of a to i in
// turn, and this returns the keys that got the scan refused.
fn keys_that_conflict(limit: Size, order: Order, value: Int?) -> Text {
  var named = ""
  for key in "a b c d e f g h i".words() {
    var store = bank([("b", 1), ("d", 1), ("f", 1), ("h", 1)]), tx = store.begin()
    _ = tx.scan(Range<Text>.between("b", "h"), limit, order)
    commit(edit store, other => match value {
      some(kept) => other.put(key, kept)
      none => other.remove(key)
    })

    _ = store.commit(tx) catch conflict { named.add(conflict.key) }
  }

  named
}

test keys_that_conflict {
  9, :ascending, 1     => "bcdefg"
  9, :ascending, none  => "bdf"
  4, :ascending, 1     => "bcdefg"
  3, :ascending, 1     => "bcdef"
  2, :ascending, 1     => "bcd"
  2, :descending, 1    => "defg"
  1, :descending, none => "f"
  0, :ascending, 1     => ""
}

// Branches.

data Closed {}

// This writes before it knows whether it can go on, so that there's something to undo.
fn withdraw(edit tx: Transaction<Text, Int>, name: Str, amount: Int) -> Text {
  tx.put("tried {name}", amount)
  balance = tx.get(name) else fail Closed {}
  if balance < amount { fail Wait {} }
  tx.put(name, balance - amount)
  name
}

fn withdraw_from_either(edit tx: Transaction<Text, Int>, amount: Int) -> Text {
  tx.or_else(
    branch => withdraw(edit branch, "ann", amount),
    branch => withdraw(edit branch, "bo", amount),
  )
}

test "the second branch runs only if the first waits, and without the first one's writes" {
  var store = bank([("ann", 5), ("bo", 20)]), tx = store.begin()
  expect withdraw_from_either(edit tx, 2) == "ann"
  expect tx.get("tried bo") is none

  expect withdraw_from_either(edit tx, 10) == "bo"
  _ = store.commit(tx)
  expect store.get("ann") == 3 and store.get("bo") == 10
  expect store.get("tried ann") == 2 and store.get("tried bo") == 10
}

test "what an abandoned branch read is still checked" {
  var store = bank([("ann", 5), ("bo", 20)]), tx = store.begin()
  expect withdraw_from_either(edit tx, 10) == "bo"
  commit_puts(edit store, [("ann", 50)])
  expect store.commit(tx) fails Conflict { key: "ann", .. }
}

test "a branch's own failure is passed on, and undoes its writes" {
  var store = bank([("bo", 20)]), tx = store.begin()
  expect withdraw_from_either(edit tx, 10) fails Closed {}
  expect keys_of(tx.scan(Range {})) == "bo"
}

test "branches nest, and an outer one takes back what an inner one kept" {
  var store = bank([("ann", 5), ("bo", 20)]), tx = store.begin()
  expect tx.attempt(branch => {
    _ = withdraw_from_either(edit branch, 15)
    withdraw_from_either(edit branch, 15)
  }) fails Wait {}

  expect keys_of(tx.scan(Range {})) == "ann bo" and tx.get("bo") == 20
}

// Waiting.

test "a waiter is named once, by the first commit that touches what either branch read" {
  var store = bank([("ann", 5), ("bo", 5)]), tx = store.begin()
  expect withdraw_from_either(edit tx, 10) fails Wait {}
  tx.put("note", 1)
  waiter = store.wait(tx)
  expect store.get("note") is none

  expect commit_puts(edit store, [("cy", 50)]).is_empty()
    and commit_puts(edit store, [("note", 2)]).is_empty()
  expect store.is_waiting(waiter)

  key: Text = each("ann", "bo")
  expect commit_puts(edit store, [(key, 50)]) == [Wakeup { waiter, key }]
  expect not store.is_waiting(waiter)
  expect commit_puts(edit store, [("ann", 60)]).is_empty()
    and commit_puts(edit store, [("bo", 60)]).is_empty()
}

test "a change between the read and the wait isn't missed" {
  var store = bank([("ann", 5)]), tx = store.begin()
  expect withdraw(edit tx, "ann", 10) fails Wait {}
  commit_puts(edit store, [("ann", 50)])
  expect store.wait(tx) fails Conflict { key: "ann", .. }
}

test "a waiter on an empty range is woken by a key that appears in it" {
  var store = bank([]), tx = store.begin()
  expect tx.scan(with_prefix("jobs/"), limit: 1).is_empty()
  waiter = store.wait(tx)

  expect commit_puts(edit store, [("jobs0", 1)]).is_empty()
    and commit(edit store, other => other.remove("jobs/1")).is_empty()
  expect commit_puts(edit store, [("jobs/1", 1)]) == [Wakeup<Text> { waiter, key: "jobs/1" }]
}

test "a canceled waiter isn't named" {
  var store = bank([]), tx = store.begin()
  expect tx.get("ann") is none
  waiter = store.wait(tx)
  expect store.cancel(waiter) and not store.cancel(waiter)
  expect commit_puts(edit store, [("ann", 1)]).is_empty()
}

test "a waiter that has gone isn't mistaken for a later one" {
  var store = bank([]), first = store.begin()
  expect first.get("ann") is none
  gone = store.wait(first)
  if each(true, false) {
    expect store.cancel(gone)
  } else {
    expect commit_puts(edit store, [("ann", 1)]).size == 1
  }

  var second = store.begin()
  expect second.get("bo") is none
  waiter = store.wait(second)
  expect waiter != gone and not store.is_waiting(gone) and not store.cancel(gone)
  expect commit_puts(edit store, [("bo", 1)]) == [Wakeup<Text> { waiter, key: "bo" }]
}

// Other stores, and copies of this one.

test "another store's transaction is accepted if its reads hold here" {
  var store = bank([("bo", 5)]), tx = bank([("cy", 1)]).begin()
  expect tx.get("ann") is none
  tx.put("ann", 10)
  _ = store.commit(tx)
  expect store.get("ann") == 10 and store.get("bo") == 5 and store.get("cy") is none
}

test "another store's writes don't pass for those that a transaction read" {
  var first = bank([])
  var second = if each(true, false) { copy first } else { bank([]) }
  commit_puts(edit first, [("ann", 10)])
  commit_puts(edit second, [("ann", 500)])

  var tx = first.begin()
  if each(true, false) { _ = tx.get("ann") } else { _ = tx.scan(Range {}) }
  tx.put("ann", 11)
  if each(true, false) {
    expect second.commit(tx) fails Conflict { key: "ann", change: :overwritten, .. }
  } else {
    expect second.wait(tx) fails Conflict { key: "ann", change: :overwritten, .. }
  }

  expect second.get("ann") == 500
}

test "a store that's put back to an earlier copy refuses what read the lost writes" {
  var store = bank([("bo", 1)])
  saved = copy store
  commit_puts(edit store, [("ann", 10)])
  var reads_lost = store.begin(), reads_kept = store.begin()
  expect reads_lost.get("ann") == 10 and reads_kept.get("bo") == 1

  store = saved
  commit_puts(edit store, [("ann", 500)])
  expect store.commit(reads_lost) fails Conflict { key: "ann", .. }
  expect store.commit(reads_kept) succeeds
}

test "another store's waiter cancels nothing" {
  var store = bank([]), other = copy store, tx = store.begin()
  expect tx.get("ann") is none
  waiter = store.wait(tx)
  stranger = other.wait(other.begin())

  expect not store.is_waiting(stranger) and not store.cancel(stranger)
  expect commit_puts(edit store, [("ann", 1)]) == [Wakeup<Text> { waiter, key: "ann" }]
}
