// What a program with its own scheduler does with waiters.

import clock { FakeRandom }
import optimistic { Conflict, Range, Waiter, Wakeup }
import random
import ./helpers { Numbers, commit_puts, wait_after, wait_for }

test "a wakeup has the waiter that the wait returned" {
  var store = Numbers.new()
  waiter = wait_for(edit store, 1)
  wakeups = commit_puts(edit store, [(1, 0)])
  expect wakeups.size == 1 and wakeups[0].waiter == waiter and wakeups[0].key == 1
}

test "wakeups lead back to their jobs" {
  var store = Numbers.new(), jobs = Map<Waiter, Text>()
  rent = wait_for(edit store, 1)
  tax = wait_for(edit store, 2)
  bills = wait_after(edit store, tx => _ = tx.scan(Range<Int>.between(10, 20)))
  jobs[rent] = "rent"
  jobs[tax] = "tax"
  jobs[bills] = "bills"

  expect commit_puts(edit store, [(15, 0), (1, 0)]).map(wakeup => jobs[wakeup.waiter])
    == ["rent", "bills"]
  expect store.is_waiting(tax)
}

test "waits on the same key are different members of a set" {
  var store = Numbers.new()
  first = wait_for(edit store, 1)
  second = wait_for(edit store, 1)
  expect store.cancel(first)
  third = wait_for(edit store, 1)

  var waiters = Set<Waiter>()
  for waiter in [first, second, third, first] { _ = waiters.add(waiter) }
  expect waiters.size == 3
}

test "a wait that fails uses up no id, and a canceled waiter's isn't given again" {
  var store = Numbers.new()
  first = wait_for(edit store, 1)
  expect first.id == 0

  var late = store.begin()
  _ = late.get(2)
  commit_puts(edit store, [(2, 0)])
  expect store.wait(late) fails Conflict { key: 2, .. }

  expect store.cancel(first)
  expect wait_for(edit store, 1).id == 1
}

test "one map keeps the jobs of two stores apart" {
  var left = Numbers.new(), right = Numbers.new(), jobs = Map<Waiter, Text>()
  left_waiter = wait_for(edit left, 1)
  right_waiter = wait_for(edit right, 1)
  jobs[left_waiter] = "left"
  jobs[right_waiter] = "right"
  expect jobs.size == 2

  expect commit_puts(edit right, [(1, 0)]).map(wakeup => jobs[wakeup.waiter]) == ["right"]
  expect left.is_waiting(left_waiter)
}

test "a copy of a store has the waiters from before it was made, and none from after" {
  var original = Numbers.new()
  waiter = wait_for(edit original, 1)
  var duplicate = copy original

  wakeups = commit_puts(edit original, [(1, 0)])
  expect commit_puts(edit duplicate, [(1, 0)]) == wakeups
  expect wakeups == [Wakeup<Int> { waiter, key: 1 }]

  expect wait_for(edit original, 2) != wait_for(edit duplicate, 2)
}

// The model knows a wait by its number among all the waits so far, and never compares waiters.
data Job { number: Int, key: Int }

// Three stores wait, commit, cancel and are copied over each other, with one map for all their
// jobs. A generated Random would keep repeating small numbers, which the real one doesn't.
test "a waiter stands for just one wait, whichever store is asked" (seed: u32)
    with Random = FakeRandom.new() {
  var rng = random.new(seed)
  var stores = List.filled(3, Numbers.new()), waiting = List.filled(3, List<Job>())
  var waiters = List<Waiter>(), numbers = Map<Waiter, Int>()
  for _ in 0..60 {
    at = rng.below(3)
    key = rng.below(3)
    match rng.below(8) {
      0 => {
        from = rng.below(3)
        stores[at] = stores[from]
        waiting[at] = waiting[from]
      }
      1 | 2 => {
        woken = commit_puts(edit stores[at], [(key, 0)]).map(wakeup => numbers[wakeup.waiter])
        expect woken == waiting[at].filter(job => job.key == key).map(job => job.number)
        waiting[at].retain(job => job.key != key)
      }
      3 => if not waiters.is_empty() {
        number = rng.below(waiters.size)
        expect stores[at].cancel(waiters[number]) == waiting[at].any(job => job.number == number)
        waiting[at].retain(job => job.number != number)
      }
      else => {
        waiter = wait_for(edit stores[at], key)
        expect waiters.all(earlier => earlier != waiter)
        waiting[at].push(Job { number: waiters.size, key })
        numbers[waiter] = waiters.size
        waiters.push(waiter)
      }
    }

    for number, waiter in waiters {
      expect numbers[waiter] == number
      expect stores[at].is_waiting(waiter) == waiting[at].any(job => job.number == number)
    }
  }
}
