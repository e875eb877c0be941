// What the scripts that check costs have in common.
//
// Each check compares two timings, so the machine's speed doesn't matter. They should be about
// equal, and the sizes are such that a step which took linear time would set them 100 times apart.

import optimistic { Range }
import unix
import /tests/helpers { Numbers, Tx, commit, get_and_add }

const max_ratio = 10
const tries = 5  // A busy machine can spoil one try, but seldom five.

pub const few = 500       // The keys in a small store.
pub const many = 200_000  // The keys in a large one.
pub const rounds = 2000   // How often a quick call is repeated, to time it.

// This leaves out the time that other programs take, such as the scripts that run beside this one.
pub fn cpu_time() -> Duration { 1us * (unix.Process.read_clock(:thread) / 1000) }

pub fn time(work: fn()) -> Duration {
  start = cpu_time()
  work()
  cpu_time() - start
}

pub fn best_of_tries(measure: fn() -> Duration) -> Duration {
  var best = forever
  for _ in 0..tries { best = min(best, measure()) }
  best
}

// `measure` returns a baseline and a cost, and the best of each is compared.
pub fn expect_alike(job: Str, measure: fn() -> (Duration, Duration)) {
  var baseline = forever, cost = forever
  for _ in 0..tries {
    (next_baseline, next_cost) = measure()
    baseline = min(baseline, next_baseline)
    cost = min(cost, next_cost)
  }

  Console.print("{job}: {cost}, against {baseline}")
  if cost > baseline * max_ratio { panic("{job} took {cost}, against {baseline}") }
}

pub fn expect_count(edit tx: Tx, low: Int, high: Int, count: Int) {
  told = tx.clear(Range<Int>.between(low, high))
  if told != count { panic("a clear found {told} entries, and not {count}") }
}

pub fn put_all(edit tx: Tx, count: Int, value: Int) {
  for key in 0..count { tx.put(key, value) }
}

// A store whose keys from 0 up to `count` each hold 1.
pub fn ones(count: Int) -> Numbers {
  var store = Numbers.new()
  commit(edit store, tx => put_all(edit tx, count, 1))
  store
}

pub fn increment(edit tx: Tx, key: Int) { get_and_add(edit tx, key, 1) }

pub fn time_transactions(take store: Numbers, body: fn(edit Tx, Int)) -> Duration {
  time(() => for round in 0..rounds { commit(edit store, tx => body(edit tx, round % few)) })
}

pub fn check_store_size(small: Numbers, large: Numbers, job: Str, body: fn(edit Tx, Int)) {
  expect_alike(
    "{job}, in a large store",
    () => (time_transactions(small, body), time_transactions(large, body)),
  )
}

// However many keys have come since a look at an empty store, refusing it costs the same.
pub fn check_refusal(small: Numbers, large: Numbers, job: Str, look: fn(edit Tx)) {
  var tx = Numbers.new().begin()
  look(edit tx)
  expect_alike(
    "refusing {job} after many keys came",
    () => (time_refusals(small, tx), time_refusals(large, tx)),
  )
}

fn time_refusals(store: Numbers, tx: Tx) -> Duration {
  time(
    () => for _ in 0..rounds {
      store.check(tx) catch _ { continue }
      panic("the added keys weren't noticed")
    }
  )
}
