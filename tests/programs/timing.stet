// What the scripts that check costs have in common.

import optimistic { Range, Store, Transaction, Verdict }
import unix

const max_ratio = 10

pub type Numbers = Store<Int, Int>
pub type Tx = Transaction<Int, Int>

// This leaves out the time that other programs take, such as the scripts that run beside this one.
pub fn cpu_time() -> Duration { 1us * (unix.Process.read_clock(:thread) / 1000) }

pub fn time(work: fn()) -> Duration {
  start = cpu_time()
  work()
  cpu_time() - start
}

// `measure` returns a baseline and a cost. A busy machine can spoil one try, but seldom five.
pub fn expect_alike(job: Str, measure: fn() -> (Duration, Duration)) {
  var baseline = forever, cost = forever
  for _ in 0..5 {
    (next_baseline, next_cost) = measure()
    baseline = min(baseline, next_baseline)
    cost = min(cost, next_cost)
  }

  Console.print("{job}: {cost}, against {baseline}")
  if cost > baseline * max_ratio { panic("{job} took {cost}, against {baseline}") }
}

pub fn commit(edit store: Numbers, take tx: Tx) {
  _ = store.commit(tx) catch conflict { panic("no job has a conflict, but {conflict}") }
}

pub fn add(value: Int?, amount: Int) -> Verdict<Int> { :set((value else 0) + amount) }
pub fn add_to_entry(_key: Int, value: Int, amount: Int) -> Verdict<Int> { :set(value + amount) }

pub fn expect_count(edit tx: Tx, low: Int, high: Int, count: Int) {
  told = tx.clear(Range<Int>.between(low, high))
  if told != count { panic("a clear found {told} entries, and not {count}") }
}
