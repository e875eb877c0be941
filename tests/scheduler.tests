// What a program with its own scheduler does with waiters. test/importer.sh runs these again from
// another package, which has fewer rights than this file has here.

import optimistic { Range, Store, Waiter, Wakeup }

type Numbers = Store<Int, Int>

fn wait_on(edit store: Numbers, key: Int) -> Waiter {
  var tx = store.begin()
  _ = tx.get(key)
  store.wait(tx)
}

fn write(edit store: Numbers, keys: [Int]) -> List<Wakeup<Int>> {
  var tx = store.begin()
  for key in keys { tx.put(key, 0) }
  store.commit(tx)
}

test "a wakeup has the waiter that the wait returned" {
  var store = Numbers.new()
  waiter = wait_on(edit store, 1)
  wakeups = write(edit store, [1])
  expect wakeups.size == 1 and wakeups[0].waiter == waiter and wakeups[0].key == 1
}

test "wakeups lead back to their jobs" {
  var store = Numbers.new(), jobs = Map<Waiter, Text>()
  rent = wait_on(edit store, 1)
  tax = wait_on(edit store, 2)
  var tx = store.begin()
  _ = tx.scan(Range<Int>.between(10, 20))
  bills = store.wait(tx)
  jobs[rent] = "rent"
  jobs[tax] = "tax"
  jobs[bills] = "bills"

  expect write(edit store, [15, 1]).map(wakeup => jobs[wakeup.waiter]) == ["rent", "bills"]
  expect store.is_waiting(tax)
}

test "waits on the same key are different members of a set" {
  var store = Numbers.new()
  first = wait_on(edit store, 1)
  second = wait_on(edit store, 1)
  expect store.cancel(first)
  third = wait_on(edit store, 1)

  var waiters = Set<Waiter>()
  for waiter in [first, second, third, first] { _ = waiters.add(waiter) }
  expect waiters.size == 3
}

test "one map keeps the jobs of two stores apart" {
  var left = Numbers.new(), right = Numbers.new(), jobs = Map<Waiter, Text>()
  left_waiter = wait_on(edit left, 1)
  right_waiter = wait_on(edit right, 1)
  jobs[left_waiter] = "left"
  jobs[right_waiter] = "right"
  expect jobs.size == 2

  expect write(edit right, [1]).map(wakeup => jobs[wakeup.waiter]) == ["right"]
  expect left.is_waiting(left_waiter)
}

test "a copy of a store has the waiters from before it was made, and none from after" {
  var original = Numbers.new()
  waiter = wait_on(edit original, 1)
  var duplicate = copy original

  wakeups = write(edit original, [1])
  expect write(edit duplicate, [1]) == wakeups
  expect wakeups == [Wakeup<Int> { waiter, key: 1 }]

  expect wait_on(edit original, 2) != wait_on(edit duplicate, 2)
}
