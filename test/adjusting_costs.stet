// Checks that adjusting costs about as much as putting, however large the store is.

import optimistic { Range }
import ./support/timing { check_store_size, expect_alike, few, increment, many, ones, time }
import /tests/helpers { Numbers, Tx, add, add_to_entry, commit }

fn check_short_adjustments(small: Numbers, large: Numbers) {
  check_store_size(small, large, "adjusting a key and a short range", (tx, key) => {
    tx.adjust(key, add(_, 1))
    tx.adjust_range(Range<Int>.between(key, key + 3), add_to_entry(_, _, 1))
  })
}

// Times one transaction of this many calls, along with its commit.
fn time_calls(take store: Numbers, count: Int, call: fn(edit Tx, Int)) -> Duration {
  time(() => commit(edit store, tx => for n in 0..count { call(edit tx, n) }))
}

fn check_calls(
  store: Numbers,
  job: Str,
  count: Int,
  baseline: fn(edit Tx, Int),
  call: fn(edit Tx, Int),
) {
  expect_alike(job, () => (time_calls(store, count, baseline), time_calls(store, count, call)))
}

fn scan_and_put(edit tx: Tx, keys: Range<Int>) {
  for entry in tx.scan(keys) { tx.put(entry.key, entry.value + 1) }
}

fn check_many_adjustments(small: Numbers, large: Numbers) {
  check_calls(
    large,
    "adjusting many keys",
    20_000,
    (tx, n) => tx.put(n, 1),
    (tx, n) => tx.adjust(n, add(_, 1)),
  )

  check_calls(
    small,
    "adjusting one key again and again",
    many,
    (tx, n) => tx.put(0, n),
    (tx, n) => tx.adjust(0, add(_, n)),
  )

  check_calls(
    small,
    "getting a key after each adjustment",
    50_000,
    (tx, _) => increment(edit tx, 0),
    (tx, _) => {
      tx.adjust(0, add(_, 1))
      _ = tx.get(0)
    },
  )

  check_calls(
    large,
    "adjusting every entry",
    1,
    (tx, _) => scan_and_put(edit tx, Range {}),
    (tx, _) => tx.adjust_range(Range {}, add_to_entry(_, _, 1)),
  )

  check_calls(
    large,
    "adjusting many short ranges",
    20_000,
    (tx, n) => scan_and_put(edit tx, Range<Int>.between(n, n + 2)),
    (tx, n) => tx.adjust_range(Range<Int>.between(n, n + 2), add_to_entry(_, _, 1)),
  )

  // These ranges are empty to the transaction, though the store still has their keys.
  check_calls(
    large,
    "adjusting ranges whose keys were removed",
    20_000,
    (tx, n) => {
      tx.remove(n)
      scan_and_put(edit tx, Range<Int>.between(0, n))
    },
    (tx, n) => {
      tx.remove(n)
      tx.adjust_range(Range<Int>.between(0, n), add_to_entry(_, _, 1))
    },
  )
}

fn main() {
  small = ones(few)
  large = ones(many)
  check_short_adjustments(small, large)
  check_many_adjustments(small, large)
}
