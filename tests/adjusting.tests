// Adjusting keys and ranges in a plain store.

import optimistic { Conflict, Range, Store, Verdict, Wait, Wakeup, with_prefix }
import ./helpers {
  Numbers, Tx, add, add_to_entry, commit, commit_puts, contents, give_up, store_of, wait_for,
}

fn double(value: Int?) -> Verdict<Int> { :set(2 * (value else 0)) }
fn always(_value: Int?, verdict: Verdict<Int>) -> Verdict<Int> { verdict }

test "two adjustments of a key both commit, and take effect in commit order" {
  var store = store_of([(0, 10)]), adds = store.begin(), doubles = store.begin()
  adds.adjust(0, add(_, 5))
  doubles.adjust(0, double)

  if each(true, false) {
    _ = store.commit(doubles)
    _ = store.commit(adds)
    expect store.get(0) == 25
  } else {
    _ = store.commit(adds)
    _ = store.commit(doubles)
    expect store.get(0) == 30
  }
}

test "getting an adjusted key sees the adjustment, and is a read" {
  var store = store_of([(0, 10)]), tx = store.begin()
  tx.adjust(0, add(_, 5))
  expect tx.get(0) == 15

  commit(edit store, other => other.put(0, 100))
  expect store.commit(tx) fails Conflict { key: 0, change: :overwritten, .. }
  expect store.get(0) == 100
}

test "a put replaces an adjustment, and then a get isn't a read" {
  var store = store_of([(0, 10)]), tx = store.begin()
  tx.adjust(0, add(_, 5))
  tx.put(0, 1)
  tx.adjust(0, add(_, 2))
  expect tx.get(0) == 3

  commit(edit store, other => other.put(0, 100))
  _ = store.commit(tx)
  expect store.get(0) == 3
}

test "a rule that was replaced isn't run at commit" {
  var store = store_of([(0, 10), (1, 10)]), tx = store.begin()
  for key in 0..2 { tx.adjust(key, double) }
  tx.put(0, 1)
  tx.remove(1)

  // Doubling these would overflow.
  commit(edit store, other => for key in 0..2 { other.put(key, Int.max_value()) })
  _ = store.commit(tx)
  expect contents(store) == [(0, 1)]
}

// Whether a commit of these verdicts on a key touches it, as both a reader and a waiter find.
fn touches(held: Int?, verdicts: [Verdict<Int>]) -> Bool {
  var store = Numbers.new()
  if held is some(value) { commit_puts(edit store, [(0, value)]) }
  var reader = store.begin()
  _ = reader.get(0)
  waiter = wait_for(edit store, 0)
  commit(edit store, tx => for verdict in verdicts { tx.adjust(0, always(_, verdict)) })

  if store.is_waiting(waiter) {
    expect store.check(reader) succeeds
  } else {
    expect store.check(reader) fails Conflict { key: 0, .. }
  }

  not store.is_waiting(waiter)
}

test touches {
  1, [:set(1)]             => true
  1, [:remove]             => true
  1, [:leave]              => false
  1, [:set(2), :leave]     => true
  1, [:remove, :set(1)]    => true
  none, [:set(1)]          => true
  none, [:remove]          => false
  none, [:leave]           => false
  none, [:set(1), :remove] => false
}

test "waiting drops a transaction's adjustments, and doesn't watch their keys" {
  var store = store_of([(0, 10)]), tx = store.begin()
  tx.adjust(0, add(_, 5))
  expect tx.get(1) is none
  waiter = store.wait(tx)

  expect commit(edit store, other => other.adjust(0, double)).is_empty()
  expect commit(edit store, other => other.adjust(1, add(_, 1))) == [Wakeup { waiter, key: 1 }]
  expect contents(store) == [(0, 20), (1, 1)]
}

test "a branch that's given up leaves no adjustments" {
  var store = store_of([(0, 10)]), tx = store.begin()
  tx.adjust(0, add(_, 1))
  tx.or_else(
    branch => {
      branch.adjust(0, add(_, 1000))
      fail Wait {}
    },
    branch => branch.adjust(0, double),
  )

  commit(edit store, other => other.put(0, 100))
  _ = store.commit(tx)
  expect store.get(0) == 202
}

fn double_entry(_key: Int, value: Int) -> Verdict<Int> { :set(2 * value) }

test "a range's rule applies to the entries that are there at commit" {
  var store = store_of([(1, 100), (2, 200), (10, 7)]), tx = store.begin()
  tx.adjust_range(Range<Int>.between(1, 10), double_entry)
  commit(edit store, other => {
    other.put(1, 150)
    other.remove(2)
    other.put(3, 30)
  })

  _ = store.commit(tx)
  expect contents(store) == [(1, 300), (3, 60), (10, 7)]
}

test "puts and adjustments take effect in the order that they were made" {
  var store = store_of([(1, 1), (2, 2)]), tx = store.begin()
  tx.put(3, 3)
  tx.adjust(1, add(_, 10))
  tx.adjust_range(Range<Int>.between(1, 10), double_entry)
  tx.put(2, 5)
  tx.adjust(4, add(_, 1))
  give_up(edit tx, branch => branch.adjust_range(Range {}, add_to_entry(_, _, 1000)))

  commit(edit store, other => {
    other.put(1, 50)
    other.put(5, 6)
  })

  _ = store.commit(tx)
  expect contents(store) == [(1, 120), (2, 5), (3, 6), (4, 1), (5, 12)]
}

table tidy_entry(_key: Int, value: Int) -> Verdict<Int> {
  _ | 0 => :remove
  _ | 5 => :set(5)
  _ | _ => :leave
}

fn tidy(edit tx: Tx) {
  tx.adjust_range(Range<Int>.between(1, 10), tidy_entry)
  tx.adjust(4, always(_, :remove))
}

test "a commit wakes those whose keys its rules set or removed, and no others" {
  var store = store_of([(1, 0), (2, 5), (3, 9)])
  waiters = List.filled_by(4, n => wait_for(edit store, n + 1))
  expect commit(edit store, tidy)
    == [Wakeup { waiter: waiters[0], key: 1 }, Wakeup { waiter: waiters[1], key: 2 }]
  expect store.is_waiting(waiters[2]) and store.is_waiting(waiters[3])
}

test "a scan's limit counts the entries that the rules have left" {
  var store = store_of([(1, 0), (2, 5), (3, 9)]), tx = store.begin()
  tidy(edit tx)
  expect tx.scan(Range {}, limit: 1).map(entry => (entry.key, entry.value)) == [(2, 5)]

  // It read as far as key 2, including the key that the rule removed.
  commit(edit store, other => other.put(3, 0))
  expect store.check(tx) succeeds
  commit(edit store, other => other.put(1, 7))
  expect store.check(tx) fails Conflict { key: 1, change: :overwritten, .. }
}

// A value that can't be compared from here, and that's itself optional.
type Latest = Store<Int, Int>?

fn start_or_clear(value: Latest?) -> Verdict<Latest> {
  match value {
    none => :set(some(Numbers.new()))
    some(some(_)) => :set(none)
    some(none) => :remove
  }
}

fn append(value: Text?, suffix: Str) -> Verdict<Text> { :set((value else "") + suffix) }
fn sign(key: Str, value: Str) -> Verdict<Text> { :set("{value} by {key}") }

test "keys and values of other types can be adjusted" {
  var notes = Store<Text, Text>.new(), tx = notes.begin()
  for key in ["jobs/a", "other"] { tx.adjust(key, append(_, "done")) }
  tx.adjust_range(with_prefix("jobs/"), sign)
  _ = notes.commit(tx)
  expect notes.get("jobs/a") == "done by jobs/a" and notes.get("other") == "done"

  var nested = Store<(Text, Int), Latest>.new()
  for round in 0..3 {
    var next = nested.begin()
    next.adjust(("a", 1), start_or_clear)
    _ = nested.commit(next)
    expect match nested.get(("a", 1)) {
      some(some(_)) => round == 0
      some(none) => round == 1
      none => round == 2
    }
  }
}
