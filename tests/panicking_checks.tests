// A rule that would panic if its transaction ran alone also panics when it's run to check a count.

import optimistic { Range, Verdict }
import runtime
import sim
import tasks
import ./helpers { Numbers, Tx, commit_puts, give_up, store_of, wait_after }

fn add_one(value: Int?) -> Verdict<Int> {
  :set((value else 0).checked_add(1) else panic("the rule overflowed"))
}

fn add_and_clear(edit tx: Tx) {
  tx.adjust(1, add_one)
  _ = tx.clear(Range<Int>.between(0, 10))
}

fn panics_in_rule(call: concurrent fn() fails optimistic.Conflict<Int>) -> Bool {
  sim.allow_panics(1)
  tasks.isolated(call) catch tasks.StopReport(_) {
    return runtime.last_stop()?.message == "the rule overflowed"
  }

  false
}

test "a waiter's rule panics in the other commit" {
  var store = Numbers.new()
  wait_after(edit store, add_and_clear)

  value = each(Int.max_value() - 1, Int.max_value())
  has_panicked = panics_in_rule(() => {
    var own = copy store
    commit_puts(edit own, [(1, value)])
  })

  expect has_panicked == (value == Int.max_value())
}

test "a rule from a branch that was given up panics in its transaction's commit" {
  value = each(Int.max_value() - 1, Int.max_value())
  has_panicked = panics_in_rule(() => {
    var store = Numbers.new(), tx = store.begin()
    give_up(edit tx, add_and_clear)
    commit_puts(edit store, [(1, value)])
    Log.line("the other transaction has committed")
    _ = store.commit(tx)
  })

  expect Log.line.calls.size == 1 and has_panicked == (value == Int.max_value())
}

test "that transaction would also have panicked alone" {
  store = store_of([(1, Int.max_value())])
  expect panics_in_rule(() => {
    var tx = store.begin()
    give_up(edit tx, add_and_clear)
  })
}
