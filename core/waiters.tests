test "waiters are woken once each, oldest first, and leave nothing behind" {
  var waiters = Waiters<Int, Int>.new()
  no_counts = Counts<Int, Int>.new()
  scanner = waiters.add(
    Reads { ranges: [Range<Int>.between(0, 1), Range<Int>.between(4, 8)] },
    no_counts,
    tag: 0,
  )
  canceled = waiters.add(Reads { keys: Set.of([1]), ranges: [Range {}] }, no_counts, tag: 0)
  elsewhere =
    waiters.add(Reads { keys: Set.of([2]), ranges: [Range<Int>.between(6, 9)] }, no_counts, tag: 0)
  reader = waiters.add(Reads { keys: Set.of([1, 2, 5]) }, no_counts, tag: 0)
  expect waiters.remove(canceled) and not waiters.remove(canceled)

  expect waiters.wake_readers([1, 5, 9])
    == [Wakeup { waiter: scanner, key: 5 }, Wakeup { waiter: reader, key: 5 }]
  expect waiters.wake_readers([1, 5, 9]).is_empty()
  expect waiters.wake_readers([2]) == [Wakeup { waiter: elsewhere, key: 2 }]
  expect waiters.reads.is_empty() and waiters.by_key.is_empty() and waiters.scanners.is_empty()
}
