// To check a clear's count, the rules that were given before it are run again. These test which
// values they're run on, and what happens if one panics.

import optimistic { Conflict, Range, Store, Transaction, Verdict, Wakeup, with_prefix }
import runtime
import sim
import tasks
import optimistic/sharing { SharedStore, atomically }
import ./helpers {
  Numbers, Tx, add, commit, commit_puts, contents, drop_zero, give_up, store_of, wait_after,
}

const digits = Range<Int>.between(1, 10)

test "an update only refuses or wakes a clear if an earlier rule makes it change the count" {
  var store = store_of([(1, 10), (2, 20)]), tx = store.begin(), sleeper = store.begin()
  expect count_down_and_clear(edit tx) == 2 and count_down_and_clear(edit sleeper) == 2
  waiter = store.wait(sleeper)

  expect commit(edit store, other => for key in 1..=2 { other.put(key, 5) }).is_empty()
  expect store.check(tx) succeeds
  expect commit(edit store, other => other.put(2, 1)) == [Wakeup { waiter, key: 2 }]
  expect store.check(tx) fails Conflict { key: 2, change: :overwritten, .. }
}

fn count_down_and_clear(edit tx: Tx) -> Int {
  tx.adjust(2, add(_, -1))
  tx.adjust_range(digits, drop_zero)
  tx.clear(digits)
}

test "a store and its copy each run a waiter's rule on their own values" {
  var original = store_of([(1, 5)])
  waiter = wait_after(edit original, tx => {
    tx.adjust_range(Range<Int>.between(0, 10), drop_zero)
    expect tx.clear(Range<Int>.between(0, 10)) == 1
  })

  var duplicate = copy original
  expect commit_puts(edit duplicate, [(1, 0)]) == [Wakeup { waiter, key: 1 }]
  expect commit_puts(edit original, [(1, 7)]).is_empty() and original.is_waiting(waiter)
  expect commit_puts(edit original, [(2, 3)]) == [Wakeup { waiter, key: 2 }]
}

test "checking a count doesn't run a rule on a value that had been replaced or cleared" {
  var store = store_of([(1, 10), (2, 20)]), tx = store.begin()
  tx.put(1, 0)
  tx.adjust(1, add(_, 1))
  expect tx.clear(digits) == 2
  tx.adjust(2, add(_, 1))
  if each(false, true) { expect tx.clear(Range<Int>.between(20, 30)) == 0 }
  expect tx.clear(digits) == 1

  // Adding to these would overflow.
  commit(edit store, other => for key in 1..=2 { other.put(key, Int.max_value()) })
  _ = store.commit(tx)
  expect contents(store).is_empty()
}

test "nor does it run a rule on a value that a branch replaced before it cleared" {
  var store = store_of([(1, 10)]), tx = store.begin()
  tx.adjust(1, add(_, 1))
  tx.attempt(branch => {
    branch.put(1, 0)
    if each(false, true) {
      give_up(edit branch, inner => { expect inner.clear(Range {}) == 1 })
    }

    expect branch.clear(digits) == 1
  })

  commit(edit store, other => other.put(1, Int.max_value()))
  _ = store.commit(tx)
  expect contents(store).is_empty()
}

test "a range's first change gets a clear refused before a rule is run on the others" {
  var store = store_of([(2, 20)]), tx = store.begin()
  for key in 1..=2 { tx.adjust(key, add(_, -1)) }
  tx.adjust_range(digits, drop_zero)
  expect tx.clear(digits) == 2

  commit(edit store, other => {
    other.put(1, 1)
    other.put(2, Int.min_value())  // Subtracting from this would overflow.
  })

  expect store.commit(tx) fails Conflict { key: 1, change: :added, .. }
}

// A rule that's safe when its transaction runs alone is safe when its count is out of date too.

type SiteTx = Transaction<Text, u64>

shared port Site = SharedStore<Text, u64>

fn subtract(total: u64?, amount: u64) -> Verdict<u64> { :set((total else 0) - amount) }

// The counter always equals the number of logins, so subtracting that never overflows.
fn open_account(edit tx: SiteTx, counter: Str) {
  tx.put(counter, 2)
  tx.put("7/logins/a", 1)
  tx.put("7/logins/b", 1)
}

fn close_account(edit tx: SiteTx, counter: Str) -> Int {
  told = tx.clear(with_prefix("7/logins/"))
  tx.adjust(counter, subtract(_, u64(told)))
  _ = tx.clear(with_prefix("7/"))
  told
}

fn sign_out(edit tx: SiteTx, counter: Str) {
  tx.remove("7/logins/a")
  tx.adjust(counter, subtract(_, 1))
}

type Call = commit | check | wait

fn Call.make(self, edit store: Store<Text, u64>, take tx: SiteTx) {
  match self {
    :commit => _ = store.commit(tx)
    :check => store.check(tx)
    :wait => _ = store.wait(tx)
  }
}

test "a stale count is refused before a rule that was given it can overflow" {
  counter = each("7/count", "7/total")  // One sorts before the logins, and one after.
  var store = Store<Text, u64>.new()
  commit(edit store, tx => open_account(edit tx, counter))

  var tx = store.begin()
  expect close_account(edit tx, counter) == 2
  commit(edit store, other => sign_out(edit other, counter))

  each(Call.all).make(edit store, tx) catch conflict {
    expect conflict.key == "7/logins/a" and conflict.change == :removed
    expect conflict.scanned == with_prefix("7/logins/")
    expect store.get(counter) == 1 and store.get("7/logins/b") == 1
    var reader = store.begin()
    expect reader.scan(with_prefix("")).size == 2
    return
  }

  panic("a stale count was accepted")
}

test "the retry loop runs a body again if its count was stale"
    with Site = SharedStore<Text, u64>.new() {
  atomically(Site, tx => open_account(edit tx, "7/count"))
  var runs = 0
  told = atomically(Site, tx => {
    runs += 1
    count = close_account(edit tx, "7/count")
    if runs == 1 { atomically(Site, other => sign_out(edit other, "7/count")) }
    count
  })

  expect runs == 2 and told == 1
  expect atomically(Site, tx => tx.scan(with_prefix(""))).is_empty()
}

fn subtract_from_entry(_key: Str, value: u64, amount: u64) -> Verdict<u64> { :set(value - amount) }

// A check tries some of the touched keys first, and the one that matters may be anywhere.
test "a stale count is refused among many updates, wherever its key is" {
  login_count = each(12, 20)
  gone = "7/logins/{each(0..login_count)}"
  logins = List.filled_by(login_count, n => "7/logins/{n}")
  counters = List.filled_by(300, n => "7/counts/{n}")
  var store = store_of((logins + counters).map(key => (key, u64(login_count))))

  var tx = store.begin(), other = store.begin()
  told = tx.clear(with_prefix("7/logins/"))
  tx.adjust_range(with_prefix("7/counts/"), subtract_from_entry(_, _, u64(told)))
  _ = tx.clear(with_prefix("7/"))
  other.adjust_range(with_prefix("7/"), subtract_from_entry(_, _, 1))
  other.remove(gone)
  _ = store.commit(other)

  store.check(tx) catch Conflict(conflict) {
    expect conflict.key == gone
    return
  }

  panic("a stale count was accepted")
}

// A rule that would panic if its transaction ran alone also panics when it's run to check a count.

fn add_one(value: Int?) -> Verdict<Int> {
  :set((value else 0).checked_add(1) else panic("the rule overflowed"))
}

fn add_and_clear(edit tx: Tx) {
  tx.adjust(1, add_one)
  _ = tx.clear(Range<Int>.between(0, 10))
}

fn panics_in_rule(call: concurrent fn() fails Conflict<Int>) -> Bool {
  sim.allow_panics(1)
  tasks.isolated(call) catch tasks.StopReport(_) {
    return runtime.last_stop()?.message == "the rule overflowed"
  }

  false
}

test "a waiter's rule panics in the other commit" {
  var store = Numbers.new()
  wait_after(edit store, add_and_clear)

  value = each(Int.max_value() - 1, Int.max_value())
  has_panicked = panics_in_rule(() => {
    var own = copy store
    commit_puts(edit own, [(1, value)])
  })

  expect has_panicked == (value == Int.max_value())
}

test "a rule from a branch that was given up panics in its transaction's commit" {
  value = each(Int.max_value() - 1, Int.max_value())
  has_panicked = panics_in_rule(() => {
    var store = Numbers.new(), tx = store.begin()
    give_up(edit tx, add_and_clear)
    commit_puts(edit store, [(1, value)])
    Log.line("the other transaction has committed")
    _ = store.commit(tx)
  })

  expect Log.line.calls.size == 1 and has_panicked == (value == Int.max_value())
}

test "that transaction would also have panicked alone" {
  store = store_of([(1, Int.max_value())])
  expect panics_in_rule(() => {
    var tx = store.begin()
    give_up(edit tx, add_and_clear)
  })
}
