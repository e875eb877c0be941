// Which read a conflict is blamed on, and how it's worded.

import optimistic { Order, Range }
import ./helpers { Numbers, Tx, commit_puts, store_of }

// How a transaction that made these calls is refused, once another has put 2 in this key.
fn refusal(take store: Numbers, key: Int, calls: fn(edit Tx)) -> Text {
  var tx = store.begin()
  calls(edit tx)
  commit_puts(edit store, [(key, 2)])
  _ = store.commit(tx) catch conflict { return "{conflict}" }
  panic("it wasn't refused")
}

const overlapping = [Range<Int>.between(3, 9), Range<Int>.between(1, 5)]

test "scans that overlap are named as one range" {
  expect refusal(Numbers.new(), 2, tx => for keys in overlapping { _ = tx.scan(keys) })
    == "[1, 9) was scanned, and then 2 was added by another commit"
}

fn refusal_of_overlapping_clears(key: Int) -> Text {
  refusal(Numbers.new(), key, tx => for keys in overlapping { _ = tx.clear(keys) })
}

// Clears stay apart, and the first that has the key is named.
test refusal_of_overlapping_clears {
  4 => "[3, 9) was scanned, and then 4 was added by another commit"
  2 => "[1, 5) was scanned, and then 2 was added by another commit"
}

test "a key that was scanned and also read by a get is named by itself" {
  expect refusal(store_of([(2, 1)]), 2, tx => {
    _ = tx.scan(Range<Int>.between(1, 5))
    _ = tx.get(2)
  }) == "2 was read, and then overwritten by another commit"
}

fn refusal_of_limited_scan(order: Order, key: Int) -> Text {
  store = store_of([(2, 1), (4, 1), (6, 1)])
  refusal(store, key, tx => _ = tx.scan(Range<Int>.between(1, 10), limit: 2, order: order))
}

// Only the part that the scan got through is named.
test refusal_of_limited_scan {
  :ascending, 3  => "[1, 4] was scanned, and then 3 was added by another commit"
  :descending, 5 => "[4, 10) was scanned, and then 5 was added by another commit"
}
