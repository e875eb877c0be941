// Times the package's calls on a large store.

import optimistic { Range }
import random
import /tests/helpers { Numbers, Tx, add, add_to_entry, get_and_add, must_commit, wait_after }

const key_count = 1_000_000

fn report(job: Str, count: Int, work: fn()) {
  start = Clock.monotonic()
  work()
  elapsed = Clock.monotonic() - start
  Console.print(
    "{job.pad_end(56)} {(elapsed.micros() * 1000 / count).with_commas().pad_start(9)} ns"
  )
}

fn transfer(edit store: Numbers, edit rng: random.Rng) {
  var tx = store.begin()
  for amount in [-1, 1] { get_and_add(edit tx, rng.below(key_count), amount) }
  must_commit(edit store, tx)
}

fn report_adjustments(edit store: Numbers, edit rng: random.Rng) {
  report(
    "a transaction that adjusts two keys",
    200_000,
    () => for _ in 0..200_000 {
      var tx = store.begin()
      for amount in [-1, 1] { tx.adjust(rng.below(key_count), add(_, amount)) }
      must_commit(edit store, tx)
    },
  )

  report("each key, scanning and putting them all", key_count, () => {
    var tx = store.begin()
    for entry in tx.scan(Range {}) { tx.put(entry.key, entry.value + 1) }
    must_commit(edit store, tx)
  })

  report("each key, adjusting them all as a range", key_count, () => {
    var tx = store.begin()
    tx.adjust_range(Range {}, add_to_entry(_, _, 1))
    must_commit(edit store, tx)
  })
}

// Empties a copy of the store, in ranges of this many keys.
fn report_clearing(store: Numbers, width: Int) {
  ranges = List.filled_by(key_count / width, n => Range<Int>.between(n * width, (n + 1) * width))
  var scanned = copy store, cleared = copy store
  report("each key, scanning and removing {width.with_commas()} at a time", key_count, () => {
    var tx = scanned.begin()
    for range in ranges {
      for entry in tx.scan(range) { tx.remove(entry.key) }
    }

    must_commit(edit scanned, tx)
  })

  report("each key, clearing {width.with_commas()} at a time", key_count, () => {
    var tx = cleared.begin()
    for range in ranges { _ = tx.clear(range) }
    must_commit(edit cleared, tx)
  })
}

// Adds waiters that no transfer wakes.
fn add_waiters(edit store: Numbers, count: Int, look: fn(edit Tx, Int)) {
  for n in 0..count { wait_after(edit store, tx => look(edit tx, key_count + n)) }
}

fn main() {
  var store = Numbers.new(), rng = random.new(1)

  report("each key, loading a million in one transaction", key_count, () => {
    var tx = store.begin()
    for key in 0..key_count { tx.put(key, 100) }
    must_commit(edit store, tx)
  })

  report(
    "a transaction that reads one key",
    500_000,
    () => for _ in 0..500_000 {
      var tx = store.begin()
      _ = tx.get(rng.below(key_count))
      must_commit(edit store, tx)
    },
  )

  report("a transaction that reads and writes two keys", 200_000, () => {
    for _ in 0..200_000 { transfer(edit store, edit rng) }
  })

  report("each key, scanning them all and committing", key_count, () => {
    var tx = store.begin()
    total = tx.scan(Range {}).sum(entry => entry.value)
    if total != 100 * key_count { panic("the transfers changed the total to {total}") }
    must_commit(edit store, tx)
  })

  report_adjustments(edit store, edit rng)
  for width in [key_count, 10, 1] { report_clearing(store, width) }
  add_waiters(edit store, 100_000, (tx, key) => _ = tx.get(key))
  report("two keys again, with 100,000 waiting on keys", 100_000, () => {
    for _ in 0..100_000 { transfer(edit store, edit rng) }
  })

  add_waiters(edit store, 1000, (tx, key) => _ = tx.scan(Range<Int>.between(key, key + 1)))
  report("two keys again, with 1,000 more waiting on ranges", 20_000, () => {
    for _ in 0..20_000 { transfer(edit store, edit rng) }
  })

  report("each key, taking the first 20,000 one by one", 20_000, () => {
    var tx = store.begin()
    for _ in 0..20_000 { tx.remove(tx.scan(Range {}, limit: 1)[0].key) }
    must_commit(edit store, tx)
  })
}
