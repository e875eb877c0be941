// Checks what README.md says about costs.
//
// Each check compares two timings, so the machine's speed doesn't matter. They should be about
// equal, and the sizes are such that a step which took linear time would set them 100 times apart.

import optimistic { Order, Range, Store, Verdict, Wakeup }
import tasks
import ./support/timing { cpu_time, expect_alike, expect_count, ones, put_all, time }
import /tests/helpers {
  Numbers, Tx, add, add_to_entry, commit, commit_puts, get_and_add, give_up, must_commit,
  wait_after, wait_for,
}

const few = 500
const many = 200_000
const rounds = 2000

fn time_transactions(take store: Numbers, body: fn(edit Tx, Int)) -> Duration {
  time(() => for round in 0..rounds { commit(edit store, tx => body(edit tx, round % few)) })
}

fn increment(edit tx: Tx, key: Int) { get_and_add(edit tx, key, 1) }

fn check_store_size(small: Numbers, large: Numbers, job: Str, body: fn(edit Tx, Int)) {
  expect_alike(
    "{job}, in a large store",
    () => (time_transactions(small, body), time_transactions(large, body)),
  )
}

fn check_small_transactions(small: Numbers, large: Numbers) {
  check_store_size(small, large, "reading and writing a key", increment)
  check_store_size(small, large, "adjusting a key and a short range", (tx, key) => {
    tx.adjust(key, add(_, 1))
    tx.adjust_range(Range<Int>.between(key, key + 3), add_to_entry(_, _, 1))
  })

  check_store_size(small, large, "removing and putting back a key", (tx, key) => {
    tx.remove(key)
    tx.put(key, 0)
  })

  check_store_size(small, large, "scanning a short range", (tx, key) => {
    _ = tx.scan(Range<Int>.between(key, key + 3))
    _ = tx.scan(Range { start: :including(many - 3) })
  })

  for order in Order.all {
    check_store_size(small, large, "one {order.name} entry", (tx, _) => {
      _ = tx.scan(Range {}, limit: 1, order: order)
    })
  }
}

// Times branches that are given up, in a transaction that has already made a lot of calls.
fn time_branches(store: Numbers, earlier_calls: Int) -> Duration {
  var tx = store.begin()
  for key in 0..earlier_calls {
    tx.adjust(key, add(_, 1))
    increment(edit tx, key)
  }

  time(() => for _ in 0..rounds { give_up(edit tx, branch => increment(edit branch, 0)) })
}

fn check_commit(store: Numbers, job: Str, call: fn(edit Tx, Int)) {
  expect_alike("committing after {job}", () => {
    var target = copy store, tx = target.begin()
    calls = time(() => for n in 0..10_000 { call(edit tx, n) })
    start = cpu_time()
    must_commit(edit target, tx)
    (calls, cpu_time() - start)
  })
}

fn check_long_transactions(small: Numbers, large: Numbers) {
  expect_alike(
    "a branch of a long transaction",
    () => (time_branches(small, few), time_branches(large, 50_000)),
  )

  check_commit(large, "reads and writes", increment)
  check_commit(large, "separate scans", (tx, n) => {
    low = n * 7919 % 10_000 * 10  // They come in no order.
    _ = tx.scan(Range<Int>.between(low, low + 5))
  })

  // Each of these scans covers all that the ones before it did.
  for order in Order.all {
    check_commit(large, "draining a queue in {order.name} order", (tx, _) => {
      tx.remove(tx.scan(Range {}, limit: 1, order: order)[0].key)
    })
  }
}

// Times one transaction of this many calls, along with its commit.
fn time_calls(take store: Numbers, count: Int, call: fn(edit Tx, Int)) -> Duration {
  time(() => commit(edit store, tx => for n in 0..count { call(edit tx, n) }))
}

fn check_calls(
  store: Numbers,
  job: Str,
  count: Int,
  baseline: fn(edit Tx, Int),
  call: fn(edit Tx, Int),
) {
  expect_alike(job, () => (time_calls(store, count, baseline), time_calls(store, count, call)))
}

fn scan_and_put(edit tx: Tx, keys: Range<Int>) {
  for entry in tx.scan(keys) { tx.put(entry.key, entry.value + 1) }
}

fn check_adjustments(small: Numbers, large: Numbers) {
  check_calls(
    large,
    "adjusting many keys",
    20_000,
    (tx, n) => tx.put(n, 1),
    (tx, n) => tx.adjust(n, add(_, 1)),
  )

  check_calls(
    small,
    "adjusting one key again and again",
    many,
    (tx, n) => tx.put(0, n),
    (tx, n) => tx.adjust(0, add(_, n)),
  )

  check_calls(
    small,
    "getting a key after each adjustment",
    50_000,
    (tx, _) => increment(edit tx, 0),
    (tx, _) => {
      tx.adjust(0, add(_, 1))
      _ = tx.get(0)
    },
  )

  check_calls(
    large,
    "adjusting every entry",
    1,
    (tx, _) => scan_and_put(edit tx, Range {}),
    (tx, _) => tx.adjust_range(Range {}, add_to_entry(_, _, 1)),
  )

  check_calls(
    large,
    "adjusting many short ranges",
    20_000,
    (tx, n) => scan_and_put(edit tx, Range<Int>.between(n, n + 2)),
    (tx, n) => tx.adjust_range(Range<Int>.between(n, n + 2), add_to_entry(_, _, 1)),
  )

  // These ranges are empty to the transaction, though the store still has their keys.
  check_calls(
    large,
    "adjusting ranges whose keys were removed",
    20_000,
    (tx, n) => {
      tx.remove(n)
      scan_and_put(edit tx, Range<Int>.between(0, n))
    },
    (tx, n) => {
      tx.remove(n)
      tx.adjust_range(Range<Int>.between(0, n), add_to_entry(_, _, 1))
    },
  )
}

fn scan_and_remove(edit tx: Tx, keys: Range<Int>) -> Int {
  entries = tx.scan(keys)
  for entry in entries { tx.remove(entry.key) }
  entries.size
}

type Way = by_removes | by_clear

fn Way.empty(self, edit tx: Tx, low: Int, high: Int) -> Int {
  keys = Range<Int>.between(low, high)
  if self is :by_clear { tx.clear(keys) } else { scan_and_remove(edit tx, keys) }
}

type Clearing = whole_store | short_ranges | growing_ranges | after_adjusting | given_up

fn Clearing.call(self, edit tx: Tx, n: Int, way: Way) {
  match self {
    :whole_store => _ = way.empty(edit tx, 0, many)
    :short_ranges => _ = way.empty(edit tx, 2 * n, 2 * n + 2)
    :growing_ranges => _ = way.empty(edit tx, 0, n)
    :after_adjusting => {
      tx.adjust(n, add(_, 1))
      tx.adjust(-1, add(_, way.empty(edit tx, 0, n + 1)))
    }
    :given_up => {
      tx.adjust(n, add(_, 1))
      give_up(edit tx, branch => _ = way.empty(edit branch, n, n + 1))
    }
  }
}

// Times a transaction that begins in one store, and commits in a later one.
fn time_clearing(start: Numbers, take end: Numbers, job: Clearing, way: Way) -> Duration {
  time(() => {
    var tx = start.begin()
    for n in 0..20_000 { job.call(edit tx, n, way) }
    must_commit(edit end, tx)
  })
}

fn check_clears(small: Numbers, large: Numbers) {
  var updated = copy large
  commit(edit updated, other => put_all(edit other, 20_000, 0))
  for job in Clearing.all {
    for (others, end) in [("alone", copy large), ("beside updates", copy updated)] {
      expect_alike(
        "clearing, {job.name}, {others}",
        () => (
          time_clearing(large, large, job, :by_removes),
          time_clearing(large, end, job, :by_clear),
        ),
      )
    }
  }

  check_store_size(small, large, "clearing and putting back a key", (tx, key) => {
    tx.put(key, tx.clear(Range<Int>.between(key, key + 1)))
  })

  // The writes beside this one update the entries that it counted.
  check_waiter(large, "clearing ever longer ranges", (tx, key) => {
    _ = tx.clear(Range<Int>.between(0, key))
  })
}

// Times clearing one value of this many bytes, which another commit has updated.
fn time_clearing_value(size: Int) -> Duration {
  var store = Store<Int, Text>.new(), start = copy store
  for letter in ["a", "b"] {
    start = store
    commit_puts(edit store, [(0, letter.repeat(size))])
  }

  time(
    () => for _ in 0..rounds {
      var tx = start.begin(), end = copy store
      _ = tx.clear(Range {})
      must_commit(edit end, tx)
    }
  )
}

// Times refusing a look at an empty store, once this many keys have been added.
fn time_refusals(added: Int, look: fn(edit Tx)) -> Duration {
  var store = Numbers.new(), tx = store.begin()
  look(edit tx)
  commit(edit store, other => put_all(edit other, added, 0))
  time(
    () => for _ in 0..rounds {
      store.check(tx) catch _ { continue }
      panic("the added keys weren't noticed")
    }
  )
}

fn check_refusal(job: Str, look: fn(edit Tx)) {
  expect_alike(
    "refusing {job} after many keys came",
    () => (time_refusals(few, look), time_refusals(many, look)),
  )
}

fn adjust_and_clear(edit tx: Tx, keys: Range<Int>) {
  tx.adjust_range(keys, add_to_entry(_, _, 1))
  _ = tx.clear(keys)
}

fn check_refused_clears() {
  check_refusal("a clear", tx => _ = tx.clear(Range {}))
  check_refusal("a clear that follows a rule", tx => adjust_and_clear(edit tx, Range {}))

  // The rule can't be run until the first clear has passed, though one of its keys was touched.
  for key in [0, 400] {
    check_refusal("a clear that follows one of key {key} and a rule", tx => {
      tx.remove(key)
      _ = tx.clear(Range<Int>.between(key, key + 1))
      adjust_and_clear(edit tx, Range {})
    })
  }
}

fn check_waiters(small: Numbers) {
  var crowded = copy small
  for n in 0..50_000 { wait_for(edit crowded, -1 - n) }
  for _ in 0..50_000 {
    waiter = wait_after(edit crowded, tx => _ = tx.scan(Range { end: :excluding(0) }))
    _ = crowded.cancel(waiter)
  }

  expect_alike(
    "writing beside waiters on other keys, and ones that have gone",
    () => (time_transactions(small, increment), time_transactions(crowded, increment)),
  )

  var watched = copy small
  for n in 0..10_000 {
    wait_after(edit watched, tx => _ = tx.scan(Range<Int>.between(many + n, many + n + 1)))
  }

  expect_alike("a large commit beside waiters on ranges", () => {
    var alone = copy small, beside = copy watched
    (
      time(() => commit(edit alone, other => put_all(edit other, 20_000, 0))),
      time(() => commit(edit beside, other => put_all(edit other, 20_000, 0))),
    )
  })
}

// Times writes to other keys, beside a waiter that made this many calls before it gave up.
fn time_beside_waiter(store: Numbers, count: Int, call: fn(edit Tx, Int)) -> Duration {
  var watched = copy store
  wait_after(edit watched, tx => for n in 0..count { call(edit tx, few + n) })
  time_transactions(watched, increment)
}

// However many calls a waiter's scans took, they cost later commits no more than what they covered.
fn check_waiter(store: Numbers, job: Str, call: fn(edit Tx, Int)) {
  expect_alike(
    "writing beside a waiter after {job}",
    () => (time_beside_waiter(store, 100, call), time_beside_waiter(store, 50_000, call)),
  )
}

fn check_long_waiters(large: Numbers) {
  queue = Range<Int> { start: :including(few) }
  for order in Order.all {
    check_waiter(large, "draining a queue in {order.name} order", (tx, _) => {
      tx.remove(tx.scan(queue, limit: 1, order: order)[0].key)
    })
  }

  check_waiter(large, "repeating a scan", (tx, _) => _ = tx.scan(queue, limit: 1))
  check_waiter(large, "turning pages", (tx, key) => {
    _ = tx.scan(Range { start: :excluding(key) }, limit: 1)
  })

  check_waiter(large, "scans that overlap, in no order", (tx, key) => {
    low = few + key * 7919 % 1000
    _ = tx.scan(Range<Int>.between(low, low + 2))
  })

  check_waiter(large, "scans in branches that were given up", (tx, key) => {
    give_up(edit tx, branch => _ = branch.scan(Range<Int>.between(key, key + 1)))
  })
}

fn remove_listed(key: Int, _value: Int, listed: Set<Int>) -> Verdict<Int> {
  if listed.has(key) { :remove } else { :leave }
}

// Times updates beside a waiter whose rule was given this many ids, and looks up just one.
fn time_beside_rule(id_count: Int) -> Duration {
  var store = ones(10)
  waiter = wait_after(edit store, tx => {
    ids = Set.of(List.filled_by(id_count, n => 100 + n))
    tx.adjust_range(Range<Int>.between(0, 10), remove_listed(_, _, ids))
    expect_count(edit tx, 0, 10, 10)
  })

  cost = time(() => for value in 0..1000 { commit_puts(edit store, [(1, value)]) })
  wakeups = commit(edit store, tx => tx.remove(1))
  if wakeups != [Wakeup { waiter, key: 1 }] { panic("the waiter wasn't named for key 1") }
  cost
}

// Keys, transactions and waiters come and go, while the store never holds more than one of each.
fn churn() {
  var store = Numbers.new()
  for key in 0..many {
    wait_for(edit store, key)
    _ = store.cancel(wait_for(edit store, -1 - key))
    wait_after(edit store, tx => _ = tx.scan(Range {}))
    commit(edit store, tx => {
      tx.remove(key - 1)
      tx.put(key, 0)
    })
  }
}

fn clear_one_by_one() {
  var store = ones(50_000)
  commit(edit store, tx => for key in 0..50_000 { _ = tx.clear(Range<Int>.between(key, key + 1)) })
}

fn main() {
  small = ones(few)
  large = ones(many)
  check_small_transactions(small, large)
  check_long_transactions(small, large)
  check_adjustments(small, large)
  check_clears(small, large)
  expect_alike(
    "clearing a large value",
    () => (time_clearing_value(1), time_clearing_value(1 << 23)),
  )
  check_refusal("a scan", tx => _ = tx.scan(Range {}))
  check_refused_clears()
  check_waiters(small)
  check_long_waiters(large)
  expect_alike(
    "updating beside a waiter whose rule has a large argument",
    () => (time_beside_rule(10), time_beside_rule(1_000_000)),
  )
  tasks.isolated(limits: tasks.Limits { memory: 1 << 20 }, churn)
  tasks.isolated(limits: tasks.Limits { memory: 36 << 20 }, clear_one_by_one)
}
