// Checks that waiters don't slow the commits beside them.

import optimistic { Order, Range, Verdict, Wakeup }
import ./support/timing {
  expect_alike, expect_count, few, increment, many, ones, put_all, time, time_transactions,
}
import /tests/helpers { Numbers, Tx, commit, commit_puts, give_up, wait_after, wait_for }

fn check_crowds(small: Numbers) {
  var crowded = copy small
  for n in 0..50_000 { wait_for(edit crowded, -1 - n) }
  for _ in 0..50_000 {
    waiter = wait_after(edit crowded, tx => _ = tx.scan(Range { end: :excluding(0) }))
    _ = crowded.cancel(waiter)
  }

  expect_alike(
    "writing beside waiters on other keys, and ones that have gone",
    () => (time_transactions(small, increment), time_transactions(crowded, increment)),
  )

  var watched = copy small
  for n in 0..10_000 {
    wait_after(edit watched, tx => _ = tx.scan(Range<Int>.between(many + n, many + n + 1)))
  }

  expect_alike("a large commit beside waiters on ranges", () => {
    var alone = copy small, beside = copy watched
    (
      time(() => commit(edit alone, other => put_all(edit other, 20_000, 0))),
      time(() => commit(edit beside, other => put_all(edit other, 20_000, 0))),
    )
  })
}

// The store, with a waiter that made this many calls on keys that the timed writes don't use.
fn with_waiter(take store: Numbers, count: Int, call: fn(edit Tx, Int)) -> Numbers {
  wait_after(edit store, tx => for n in 0..count { call(edit tx, few + n) })
  store
}

// However many calls a waiter's scans took, they cost later commits no more than what they covered.
fn check_waiter(store: Numbers, job: Str, call: fn(edit Tx, Int)) {
  short = with_waiter(store, 100, call)
  long = with_waiter(store, 50_000, call)
  expect_alike(
    "writing beside a waiter after {job}",
    () => (time_transactions(short, increment), time_transactions(long, increment)),
  )
}

fn check_long_waiters(large: Numbers) {
  queue = Range<Int> { start: :including(few) }
  for order in Order.all {
    check_waiter(large, "draining a queue in {order.name} order", (tx, _) => {
      tx.remove(tx.scan(queue, limit: 1, order: order)[0].key)
    })
  }

  check_waiter(large, "repeating a scan", (tx, _) => _ = tx.scan(queue, limit: 1))
  check_waiter(large, "turning pages", (tx, key) => {
    _ = tx.scan(Range { start: :excluding(key) }, limit: 1)
  })

  check_waiter(large, "scans that overlap, in no order", (tx, key) => {
    low = few + key * 7919 % 1000
    _ = tx.scan(Range<Int>.between(low, low + 2))
  })

  check_waiter(large, "scans in branches that were given up", (tx, key) => {
    give_up(edit tx, branch => _ = branch.scan(Range<Int>.between(key, key + 1)))
  })

  // The writes beside this one update the entries that it counted.
  check_waiter(large, "clearing ever longer ranges", (tx, key) => {
    _ = tx.clear(Range<Int>.between(0, key))
  })
}

fn remove_listed(key: Int, _value: Int, listed: Set<Int>) -> Verdict<Int> {
  if listed.has(key) { :remove } else { :leave }
}

// Times updates beside a waiter whose rule was given these ids, and looks up just one.
fn time_beside_rule(ids: Set<Int>) -> Duration {
  var store = ones(10)
  waiter = wait_after(edit store, tx => {
    tx.adjust_range(Range<Int>.between(0, 10), remove_listed(_, _, ids))
    expect_count(edit tx, 0, 10, 10)
  })

  cost = time(() => for value in 0..1000 { commit_puts(edit store, [(1, value)]) })
  wakeups = commit(edit store, tx => tx.remove(1))
  if wakeups != [Wakeup { waiter, key: 1 }] { panic("the waiter wasn't named for key 1") }
  cost
}

fn check_large_argument() {
  short = Set.of(List.filled_by(10, n => 100 + n))
  long = Set.of(List.filled_by(1_000_000, n => 100 + n))
  expect_alike(
    "updating beside a waiter whose rule has a large argument",
    () => (time_beside_rule(short), time_beside_rule(long)),
  )
}

fn main() {
  check_crowds(ones(few))
  check_long_waiters(ones(many))
  check_large_argument()
}
