// Checks the costs of gets, scans, puts and removes, and of committing or refusing them.

import optimistic { Order, Range }
import ./support/timing {
  check_refusal, check_store_size, cpu_time, expect_alike, few, increment, many, ones, time,
}
import /tests/helpers { Numbers, Tx, must_commit }

fn check_small_transactions(small: Numbers, large: Numbers) {
  check_store_size(small, large, "reading and writing a key", increment)
  check_store_size(small, large, "removing and putting back a key", (tx, key) => {
    tx.remove(key)
    tx.put(key, 0)
  })

  check_store_size(small, large, "scanning a short range", (tx, key) => {
    _ = tx.scan(Range<Int>.between(key, key + 3))
    _ = tx.scan(Range { start: :including(many - 3) })
  })

  for order in Order.all {
    check_store_size(small, large, "one {order.name} entry", (tx, _) => {
      _ = tx.scan(Range {}, limit: 1, order: order)
    })
  }
}

fn check_commit(store: Numbers, job: Str, call: fn(edit Tx, Int)) {
  expect_alike("committing after {job}", () => {
    var target = copy store, tx = target.begin()
    calls = time(() => for n in 0..10_000 { call(edit tx, n) })
    start = cpu_time()
    must_commit(edit target, tx)
    (calls, cpu_time() - start)
  })
}

fn check_long_transactions(large: Numbers) {
  check_commit(large, "reads and writes", increment)
  check_commit(large, "separate scans", (tx, n) => {
    low = n * 7919 % 10_000 * 10  // They come in no order.
    _ = tx.scan(Range<Int>.between(low, low + 5))
  })

  // Each of these scans covers all that the ones before it did.
  for order in Order.all {
    check_commit(large, "draining a queue in {order.name} order", (tx, _) => {
      tx.remove(tx.scan(Range {}, limit: 1, order: order)[0].key)
    })
  }
}

fn check_refused_scan(small: Numbers, large: Numbers) {
  check_refusal(small, large, "a scan", tx => _ = tx.scan(Range {}))
}

fn main() {
  small = ones(few)
  large = ones(many)
  check_small_transactions(small, large)
  check_long_transactions(large)
  check_refused_scan(small, large)
}
