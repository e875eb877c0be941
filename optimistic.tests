type Bank = Store<Text, Int>

fn bank(balances: [(Text, Int)]) -> Bank {
  var store = Bank.new()
  for (name, balance) in balances { store.set(name, balance) }
  store
}

// Commits one write in a transaction of its own. A value of none removes the key.
fn Store.set(edit self, key: K, take value: V?) {
  var tx = @begin()
  if value is some(kept) { tx.put(key, kept) } else { tx.remove(key) }
  @commit(tx) catch _ { panic("a transaction that reads nothing can't be refused") }
}

test "writes stay private until they're committed" {
  var store = bank([("ann", 10), ("bo", 5)]), tx = store.begin()
  tx.put("cy", 1)
  tx.remove("bo")
  expect tx.get("cy") == 1 and tx.get("bo") is none
  expect store.get("cy") is none and store.get("bo") == 5

  store.commit(tx)
  expect store.get("ann") == 10 and store.get("cy") == 1 and store.get("bo") is none
}

test "an update isn't lost, and the refused transaction writes nothing" {
  var store = bank([("ann", 10)]), first = store.begin(), second = store.begin()
  first.put("ann", (first.get("ann") else 0) + 1)
  second.put("ann", (second.get("ann") else 0) + 2)
  second.put("receipt", 2)

  store.commit(first)
  expect store.check(second) fails Conflict { key: "ann", change: :overwritten, .. }
  expect store.commit(second) fails Conflict { key: "ann", change: :overwritten, .. }
  expect store.get("ann") == 11 and store.get("receipt") is none
}

test "two doctors can't each go off call because the other is on" {
  var store = bank([("ann", 1), ("bo", 1)]), ann = store.begin(), bo = store.begin()
  if ann.get("bo") is not none { ann.remove("ann") }
  if bo.get("ann") is not none { bo.remove("bo") }

  store.commit(ann)
  expect store.commit(bo) fails Conflict { key: "ann", change: :removed, .. }
}

test "finding no key is a read, even in a transaction that writes nothing" {
  var store = bank([]), tx = store.begin()
  expect tx.get("ann") is none
  store.set("ann", 1)
  expect store.commit(tx) fails Conflict { key: "ann", change: :added, .. }
}

test "writes to the same key don't conflict, and the last commit wins" {
  var store = bank([("ann", 10)]), tx = store.begin()
  tx.put("ann", 1)
  expect tx.get("ann") == 1
  store.set("ann", 2)
  store.commit(tx)
  expect store.get("ann") == 1
}

test "a transaction that's going to be refused still sees one consistent state" {
  var store = bank([("ann", 10), ("bo", 0)]), audit = store.begin(), transfer = store.begin()
  expect audit.get("ann") == 10
  transfer.put("ann", 0)
  transfer.put("bo", 10)
  store.commit(transfer)
  expect audit.get("bo") == 0
}

test "a key that's absent again, or was never there, doesn't cause a refusal" {
  var store = bank([]), tx = store.begin()
  expect tx.get("ann") is none and tx.get("bo") is none
  store.set("ann", 1)
  store.set("ann", none)
  store.set("bo", none)
  expect store.commit(tx) succeeds
}

test "a conflict explains itself" {
  conflict = Conflict<Text> { key: "ann", change: :removed }
  expect "{conflict}" == "ann was read, and then removed by another commit"
}
