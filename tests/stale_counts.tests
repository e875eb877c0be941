// A rule that's safe when its transaction runs alone is safe when its count is out of date too.

import optimistic { Conflict, Store, Transaction, Verdict, with_prefix }
import optimistic/sharing { SharedStore, atomically }
import ./helpers { commit, store_of }

type Tx = Transaction<Text, u64>

shared port Site = SharedStore<Text, u64>

fn subtract(total: u64?, amount: u64) -> Verdict<u64> { :set((total else 0) - amount) }

// The counter always equals the number of logins, so subtracting that never overflows.
fn open_account(edit tx: Tx, counter: Str) {
  tx.put(counter, 2)
  tx.put("7/logins/a", 1)
  tx.put("7/logins/b", 1)
}

fn close_account(edit tx: Tx, counter: Str) -> Int {
  told = tx.clear(with_prefix("7/logins/"))
  tx.adjust(counter, subtract(_, u64(told)))
  _ = tx.clear(with_prefix("7/"))
  told
}

fn sign_out(edit tx: Tx, counter: Str) {
  tx.remove("7/logins/a")
  tx.adjust(counter, subtract(_, 1))
}

type Call = commit | check | wait

fn Call.make(self, edit store: Store<Text, u64>, take tx: Tx) {
  match self {
    :commit => _ = store.commit(tx)
    :check => store.check(tx)
    :wait => _ = store.wait(tx)
  }
}

test "a stale count is refused before a rule that was given it can overflow" {
  counter = each("7/count", "7/total")  // One sorts before the logins, and one after.
  var store = Store<Text, u64>.new()
  commit(edit store, tx => open_account(edit tx, counter))

  var tx = store.begin()
  expect close_account(edit tx, counter) == 2
  commit(edit store, other => sign_out(edit other, counter))

  each(Call.all).make(edit store, tx) catch conflict {
    expect conflict.key == "7/logins/a" and conflict.change == :removed
    expect conflict.scanned == with_prefix("7/logins/")
    expect store.get(counter) == 1 and store.get("7/logins/b") == 1
    var reader = store.begin()
    expect reader.scan(with_prefix("")).size == 2
    return
  }

  panic("a stale count was accepted")
}

test "the retry loop runs a body again if its count was stale"
    with Site = SharedStore<Text, u64>.new() {
  atomically(Site, tx => open_account(edit tx, "7/count"))
  var runs = 0
  told = atomically(Site, tx => {
    runs += 1
    count = close_account(edit tx, "7/count")
    if runs == 1 { atomically(Site, other => sign_out(edit other, "7/count")) }
    count
  })

  expect runs == 2 and told == 1
  expect atomically(Site, tx => tx.scan(with_prefix(""))).is_empty()
}

fn subtract_from_entry(_key: Str, value: u64, amount: u64) -> Verdict<u64> { :set(value - amount) }

// A check tries some of the touched keys first, and the one that matters may be anywhere.
test "a stale count is refused among many updates, wherever its key is" {
  login_count = each(12, 20)
  gone = "7/logins/{each(0..login_count)}"
  logins = List.filled_by(login_count, n => "7/logins/{n}")
  counters = List.filled_by(300, n => "7/counts/{n}")
  var store = store_of((logins + counters).map(key => (key, u64(login_count))))

  var tx = store.begin(), other = store.begin()
  told = tx.clear(with_prefix("7/logins/"))
  tx.adjust_range(with_prefix("7/counts/"), subtract_from_entry(_, _, u64(told)))
  _ = tx.clear(with_prefix("7/"))
  other.adjust_range(with_prefix("7/"), subtract_from_entry(_, _, 1))
  other.remove(gone)
  _ = store.commit(other)

  store.check(tx) catch Conflict(conflict) {
    expect conflict.key == gone
    return
  }

  panic("a stale count was accepted")
}
