import cores
import sim
import ./optimistic { Range }
import ./tests/helpers { get_and_add, pause }

shared port Numbers = SharedStore<Int, Int>
locked port CoreNumbers = SharedStore<Int, Int>

with Numbers = SharedStore<Int, Int>.new(), CoreNumbers = SharedStore<Int, Int>.new()

// Puts a number after the last one, so two that run at once collide only on a gap.
fn append(edit tx: Transaction<Int, Int>, value: Int) -> Int {
  place = (tx.scan(Range {}, limit: 1, order: :descending).first()?.key else -1) + 1
  pause()
  tx.put(place, value)
  place
}

test "tasks that append at once each get a place of their own" {
  places =
    simulate(only: [], () => tasks.map_index(4, n => atomically(Numbers, tx => append(edit tx, n))))
  expect places.sorted() == [0, 1, 2, 3]
  for n, place in places { expect Numbers.get(place) == n }
}

test "an audit never sees money in flight, and no transfer is lost" {
  atomically(Numbers, tx => for account in 0..3 { tx.put(account, 10) })
  simulate(only: [], () => tasks.each_index(4, n => atomically(Numbers, tx => {
    from = n % 3
    to = (n + 1) % 3
    get_and_add(edit tx, from, -n)
    pause()
    get_and_add(edit tx, to, n)
    expect tx.scan(Range {}).sum(entry => entry.value) == 30
  })))

  expect Numbers.get(0) == 9 and Numbers.get(1) == 12 and Numbers.get(2) == 9
}

// Key 0 is a mailbox that holds one number. Even callers fill it, and odd ones empty it.
fn use_mailbox(edit tx: Transaction<Int, Int>, caller: Int) -> Int? {
  held = tx.get(0)
  pause()
  if (held is none) != (caller % 2 == 0) { fail Wait {} }
  if held is none { tx.put(0, caller) } else { tx.remove(0) }
  held
}

test "no task sleeps through the change that it's waiting for" {
  received = simulate(
    only: [],
    () => tasks.map_index(6, n => atomically(Numbers, tx => use_mailbox(edit tx, n))),
  )
  expect received.filter_map(number => number).sorted() == [0, 2, 4]
  expect Numbers.waiting_count() == 0
}

test "no core sleeps through the change that it's waiting for" {
  simulate(only: [], () => cores.each(4, n => {
    held = atomically(CoreNumbers, tx => use_mailbox(edit tx, n))

    if held is some(number) { atomically(CoreNumbers, tx => tx.put(10 + number, 1)) }
  }))

  expect CoreNumbers.get(0) is none and CoreNumbers.get(10) == 1 and CoreNumbers.get(12) == 1
  expect CoreNumbers.waiting_count() == 0
}

test "a waiting task isn't run again for other keys" {
  sim.set_max_delay(0ms)
  var runs = 0
  tasks.all(
    () => atomically(Numbers, tx => {
      runs += 1
      if tx.get(9) is none { fail Wait {} }
    }),
    () => for key in 0..=9 {
      pause()
      expect Numbers.waiting_count() == 1
      atomically(Numbers, tx => tx.put(key, 1))
    },
  )

  expect runs == 2
}

test "a commit by hand wakes a sleeping task, unless it's refused" {
  var runs = 0, received: Int? = none
  tasks.all(
    () => received = atomically(Numbers, tx => {
      runs += 1
      tx.get(1) else fail Wait {}
    }),
    () => {
      while Numbers.waiting_count() == 0 { pause() }
      var first = Numbers.begin()
      _ = first.get(2)
      first.put(1, 10)
      atomically(Numbers, tx => tx.put(2, 1))

      var refusal = ""
      Numbers.commit(first) catch conflict { refusal = "{conflict}" }
      expect refusal == "2 was read, and then added by another commit"
      expect Numbers.waiting_count() == 1

      var second = Numbers.begin()
      second.put(1, 20)
      Numbers.commit(second)
    },
  )

  expect received == 20 and runs == 2 and Numbers.waiting_count() == 0
}

test "a deadline ends a wait, and leaves no waiter behind" {
  expect tasks.limit_waits(
    1s,
    () => atomically(Numbers, tx => use_mailbox(edit tx, 1)),
  ) fails Canceled {}
  expect Numbers.waiting_count() == 0
  atomically(Numbers, tx => tx.put(0, 1))
}

test "a body that only read its own write sleeps until it's canceled" {
  var failure = ""
  tasks.limit_waits(10ms, () => atomically(Numbers, tx => {
    tx.put(3, 1)
    if tx.get(3) == 1 { fail Wait {} }
  })) catch problem {
    failure = "{problem}"
  }

  expect failure == "the transaction was canceled before it committed"
  expect Numbers.get(3) is none and Numbers.waiting_count() == 0
}

test "a body that's cut short by a deadline isn't committed" {
  expect tasks.limit_waits(1s, () => atomically(Numbers, tx => {
    tx.put(0, 1)
    if tasks.sleep(2s) is :woke { tx.put(1, 1) }
  })) fails Canceled {}

  expect Numbers.get(0) is none
}

data Declined {}

test "a body's own failure is passed on, and nothing is written" {
  expect atomically(Numbers, tx => {
    tx.put(0, 1)
    if tx.get(1) is none { fail Declined {} }
  }) fails Declined {}

  expect Numbers.get(0) is none
}

test "a deadline that falls as the wakeup comes loses nothing, and cancels nobody else" {
  limit = each(2ms, 3ms, 4ms, 5ms)
  simulate(
    only: [],
    () => tasks.all(
      () => {
        _ = tasks.sleep(2ms)
        atomically(Numbers, tx => for key in 0..2 { tx.put(key, 7) })
      },
      () => {
        received = tasks.limit_waits(limit, () => {
          atomically(Numbers, tx => use_mailbox(edit tx, 1)) catch Canceled { none }
        })

        atomically(Numbers, tx => tx.put(2, received else 0))
      },
      () => atomically(Numbers, tx => if tx.get(1) is none { fail Wait {} }),
    ),
  )

  // The number was either received or left in the mailbox.
  expect (Numbers.get(2) == 7) != (Numbers.get(0) == 7)
  expect Numbers.waiting_count() == 0
}

fn sleep_until_written(key: Int) {
  atomically(Numbers, tx => if tx.get(key) is none { fail Wait {} })
}

test "a panic that stops a sleeping task leaves no waiter behind" {
  sim.allow_panics(1)
  expect tasks.isolated(
    () => tasks.all(
      () => sleep_until_written(0),
      () => {
        while Numbers.waiting_count() == 0 { pause() }
        panic("another part of the request has a bug")
      },
    )
  ) fails tasks.StopReport(_)

  expect Numbers.waiting_count() == 0
  atomically(Numbers, tx => tx.put(1, 1))
  expect Numbers.alarms.is_empty()
}

// How a task's sleep ends. One that stays is still asleep when the others have all gone.
type Fate = written | deadline | sibling_ends | sibling_panics | memory_limit | stays
type Delay = Int where 1 <= it <= 4
data Visitor { fate: Fate, arrives_ms: Delay, sleeps_ms: Delay }
type Visitors = List<Visitor> where it.size <= 12

fn visit(visitor: Visitor, key: Int) {
  _ = tasks.sleep(1ms * visitor.arrives_ms)
  if visitor.fate is :stays {
    var runs = 0
    atomically(Numbers, tx => {
      runs += 1
      if tx.get(key) is none { fail Wait {} }
    })

    expect runs == 2
    return
  }

  limit = if visitor.fate is :deadline { 1ms * visitor.sleeps_ms } else { forever }
  tasks.cancel_when(
    () => tasks.limit_waits(limit, () => sleep_until_written(key)) catch Canceled {},
    () => {
      _ = tasks.sleep(1ms * visitor.sleeps_ms)
      match visitor.fate {
        :sibling_ends => return
        :sibling_panics => panic("another part of the request has a bug")
        :memory_limit => expect List.filled(64 << 20, u8(1)).has(1)
        :written => atomically(Numbers, tx => tx.put(key, 1)) catch Canceled {}
        :deadline | :stays => {}
      }

      _ = tasks.sleep(forever)
    },
  )
}

test "a store keeps a waiter for each task that's asleep, and for no other" (
  visitors: Visitors,
  is_written_meanwhile: Bool,
) {
  sim.set_max_delay(0ms)
  sim.allow_panics(visitors.size)
  staying = visitors.count(visitor => visitor.fate is :stays)
  tasks.all(
    () => {
      _ = tasks.sleep(1s)
      expect Numbers.waiting_count() == staying

      // Whichever way the store is used, and though it's for other keys, it lets go of the rest.
      for _ in visitors {
        if is_written_meanwhile {
          atomically(Numbers, tx => tx.put(-1, 1))
        } else {
          expect tasks.limit_waits(1ms, () => sleep_until_written(-1)) fails Canceled {}
        }
      }

      expect Numbers.alarms.size == staying
      atomically(Numbers, tx => for key in 0..visitors.size { tx.put(key, 1) })
    },
    () => tasks.each_index(visitors.size, key => {
      limits = tasks.Limits { memory: 1 << 20 }
      tasks.isolated(limits: limits, () => visit(visitors[key], key)) catch tasks.StopReport(_) {
        expect visitors[key].fate is :sibling_panics | :memory_limit
      }
    }),
  )

  expect Numbers.alarms.is_empty()
}
