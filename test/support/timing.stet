// What the scripts that check costs have in common.

import optimistic { Range }
import unix
import /tests/helpers { Numbers, Tx, commit }

const max_ratio = 10

// This leaves out the time that other programs take, such as the scripts that run beside this one.
pub fn cpu_time() -> Duration { 1us * (unix.Process.read_clock(:thread) / 1000) }

pub fn time(work: fn()) -> Duration {
  start = cpu_time()
  work()
  cpu_time() - start
}

// `measure` returns a baseline and a cost. A busy machine can spoil one try, but seldom five.
pub fn expect_alike(job: Str, measure: fn() -> (Duration, Duration)) {
  var baseline = forever, cost = forever
  for _ in 0..5 {
    (next_baseline, next_cost) = measure()
    baseline = min(baseline, next_baseline)
    cost = min(cost, next_cost)
  }

  Console.print("{job}: {cost}, against {baseline}")
  if cost > baseline * max_ratio { panic("{job} took {cost}, against {baseline}") }
}

pub fn expect_count(edit tx: Tx, low: Int, high: Int, count: Int) {
  told = tx.clear(Range<Int>.between(low, high))
  if told != count { panic("a clear found {told} entries, and not {count}") }
}

pub fn put_all(edit tx: Tx, count: Int, value: Int) {
  for key in 0..count { tx.put(key, value) }
}

// A store whose keys from 0 up to `count` each hold 1.
pub fn ones(count: Int) -> Numbers {
  var store = Numbers.new()
  commit(edit store, tx => put_all(edit tx, count, 1))
  store
}
