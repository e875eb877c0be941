// Checks that clearing costs about as much as scanning and removing, and is refused quickly.

import optimistic { Range, Store }
import ./support/timing {
  best_of_tries, check_refusal, check_store_size, expect_alike, few, many, ones, put_all, rounds,
  time,
}
import /tests/helpers { Numbers, Tx, add, add_to_entry, commit, commit_puts, give_up, must_commit }

fn scan_and_remove(edit tx: Tx, keys: Range<Int>) -> Int {
  entries = tx.scan(keys)
  for entry in entries { tx.remove(entry.key) }
  entries.size
}

type Way = by_removes | by_clear

fn Way.empty(self, edit tx: Tx, low: Int, high: Int) -> Int {
  keys = Range<Int>.between(low, high)
  if self is :by_clear { tx.clear(keys) } else { scan_and_remove(edit tx, keys) }
}

type Clearing = whole_store | short_ranges | growing_ranges | after_adjusting | given_up

fn Clearing.call(self, edit tx: Tx, n: Int, way: Way) {
  match self {
    :whole_store => _ = way.empty(edit tx, 0, many)
    :short_ranges => _ = way.empty(edit tx, 2 * n, 2 * n + 2)
    :growing_ranges => _ = way.empty(edit tx, 0, n)
    :after_adjusting => {
      tx.adjust(n, add(_, 1))
      tx.adjust(-1, add(_, way.empty(edit tx, 0, n + 1)))
    }
    :given_up => {
      tx.adjust(n, add(_, 1))
      give_up(edit tx, branch => _ = way.empty(edit branch, n, n + 1))
    }
  }
}

// Times a transaction that begins in one store, and commits in a later one.
fn time_clearing(start: Numbers, take end: Numbers, job: Clearing, way: Way) -> Duration {
  time(() => {
    var tx = start.begin()
    for n in 0..20_000 { job.call(edit tx, n, way) }
    must_commit(edit end, tx)
  })
}

fn check_clears(small: Numbers, large: Numbers) {
  var updated = copy large
  commit(edit updated, other => put_all(edit other, 20_000, 0))
  for job in Clearing.all {
    baseline = best_of_tries(() => time_clearing(large, large, job, :by_removes))
    for (others, end) in [("alone", copy large), ("beside updates", copy updated)] {
      expect_alike(
        "clearing, {job.name}, {others}",
        () => (baseline, time_clearing(large, end, job, :by_clear)),
      )
    }
  }

  check_store_size(small, large, "clearing and putting back a key", (tx, key) => {
    tx.put(key, tx.clear(Range<Int>.between(key, key + 1)))
  })
}

// Times clearing one value of this many bytes, which another commit has updated.
fn time_clearing_value(size: Int) -> Duration {
  var store = Store<Int, Text>.new(), start = copy store
  for letter in ["a", "b"] {
    start = store
    commit_puts(edit store, [(0, letter.repeat(size))])
  }

  time(
    () => for _ in 0..rounds {
      var tx = start.begin(), end = copy store
      _ = tx.clear(Range {})
      must_commit(edit end, tx)
    }
  )
}

fn check_large_value() {
  expect_alike(
    "clearing a large value",
    () => (time_clearing_value(1), time_clearing_value(1 << 23)),
  )
}

fn adjust_and_clear(edit tx: Tx, keys: Range<Int>) {
  tx.adjust_range(keys, add_to_entry(_, _, 1))
  _ = tx.clear(keys)
}

fn check_refused_clears(small: Numbers, large: Numbers) {
  check_refusal(small, large, "a clear", tx => _ = tx.clear(Range {}))
  check_refusal(
    small,
    large,
    "a clear that follows a rule",
    tx => adjust_and_clear(edit tx, Range {}),
  )

  // The rule can't be run until the first clear has passed, though one of its keys was touched.
  for key in [0, 400] {
    check_refusal(small, large, "a clear that follows one of key {key} and a rule", tx => {
      tx.remove(key)
      _ = tx.clear(Range<Int>.between(key, key + 1))
      adjust_and_clear(edit tx, Range {})
    })
  }
}

fn main() {
  small = ones(few)
  large = ones(many)
  check_clears(small, large)
  check_large_value()
  check_refused_clears(small, large)
}
