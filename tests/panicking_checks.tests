// A rule that would panic if its transaction ran alone also panics when it's run to check a count.

import optimistic { Range, Store, Transaction, Verdict, Wait }
import runtime
import sim
import tasks

type Numbers = Store<Int, Int>
type Tx = Transaction<Int, Int>

fn add_one(value: Int?) -> Verdict<Int> {
  :set((value else 0).checked_add(1) else panic("the rule overflowed"))
}

fn add_and_clear(edit tx: Tx) {
  tx.adjust(1, add_one)
  _ = tx.clear(Range<Int>.between(0, 10))
}

fn add_and_clear_in_vain(edit tx: Tx) {
  tx.attempt(branch => {
    add_and_clear(edit branch)
    fail Wait {}
  }) catch Wait {}
}

fn put(edit store: Numbers, value: Int) {
  var tx = store.begin()
  tx.put(1, value)
  _ = store.commit(tx)
}

fn panics_in_rule(call: concurrent fn() fails optimistic.Conflict<Int>) -> Bool {
  sim.allow_panics(1)
  tasks.isolated(call) catch tasks.StopReport(_) {
    return runtime.last_stop()?.message == "the rule overflowed"
  }

  false
}

test "a waiter's rule panics in the other commit" {
  var store = Numbers.new(), tx = store.begin()
  add_and_clear(edit tx)
  _ = store.wait(tx)

  value = each(Int.max_value() - 1, Int.max_value())
  has_panicked = panics_in_rule(() => {
    var own = copy store
    put(edit own, value)
  })

  expect has_panicked == (value == Int.max_value())
}

test "a rule from a branch that was given up panics in its transaction's commit" {
  value = each(Int.max_value() - 1, Int.max_value())
  has_panicked = panics_in_rule(() => {
    var store = Numbers.new(), tx = store.begin()
    add_and_clear_in_vain(edit tx)
    put(edit store, value)
    Log.line("the other transaction has committed")
    _ = store.commit(tx)
  })

  expect Log.line.calls.size == 1 and has_panicked == (value == Int.max_value())
}

test "that transaction would also have panicked alone" {
  var store = Numbers.new()
  put(edit store, Int.max_value())
  expect panics_in_rule(() => {
    var tx = store.begin()
    add_and_clear_in_vain(edit tx)
  })
}
