// Tasks and cores that adjust the same keys at once.

import cores
import optimistic { Range, Verdict, Wait }
import sim
import tasks
import optimistic/sharing { SharedStore, atomically, atomically_or_give_up }
import ./helpers { add, add_to_entry, get_and_add, pause }

shared port Numbers = SharedStore<Int, Int>
locked port CoreNumbers = SharedStore<Int, Int>

with Numbers = SharedStore<Int, Int>.new(), CoreNumbers = SharedStore<Int, Int>.new()

test "a thousand orders add to one total, and none is run twice" {
  runs = tasks.map_index(1000, n => {
    var count = 0
    atomically(Numbers, tx => {
      count += 1
      tx.put(n + 1, (tx.get(n + 1) else 0) + 1)
      pause()
      tx.adjust(0, add(_, 5))
    })

    count
  })

  expect runs.sum() == 1000 and Numbers.get(0) == 5000
}

// The transfers collide and are run again. Each counts itself in key 9, which must go up just once.
test "in any order of cores, each adjustment takes effect once, and a credit isn't refused" {
  atomically(CoreNumbers, tx => for account in 0..2 { tx.put(account, 10) })
  simulate(only: [], () => cores.each(4, core => if core < 2 {
    atomically_or_give_up(CoreNumbers, 1, tx => {
      tx.adjust_range(Range<Int>.between(0, 2), add_to_entry(_, _, 100))
    })
  } else {
    atomically(CoreNumbers, tx => {
      tx.adjust(9, add(_, 1))
      get_and_add(edit tx, 0, -core)
      get_and_add(edit tx, 1, core)
    })
  }))

  expect CoreNumbers.get(0) == 205 and CoreNumbers.get(1) == 215 and CoreNumbers.get(9) == 2
}

test "no task sleeps through an adjustment that it's waiting for" {
  atomically(Numbers, tx => tx.put(0, 0))
  simulate(
    only: [],
    () => tasks.all(
      () => atomically(Numbers, tx => if tx.get(0) != 3 { fail Wait {} }),
      () => atomically(Numbers, tx => tx.adjust(0, add(_, 1))),
      () => atomically(Numbers, tx => tx.adjust_range(Range {}, add_to_entry(_, _, 2))),
    ),
  )

  expect Numbers.waiting_count() == 0
}

fn raise_to(_key: Int, value: Int, floor: Int) -> Verdict<Int> {
  if value < floor { :set(floor) } else { :leave }
}

test "a sleeping task isn't run again for a key that was left alone" {
  sim.set_max_delay(0ms)
  atomically(Numbers, tx => tx.put(0, 5))
  var runs = 0
  tasks.all(
    () => atomically(Numbers, tx => {
      runs += 1
      if tx.get(0) == 5 { fail Wait {} }
    }),
    () => for floor in 0..=6 {
      pause()
      atomically(Numbers, tx => tx.adjust_range(Range {}, raise_to(_, _, floor)))
    },
  )

  expect runs == 2
}

fn halve_even(_key: Int, value: Int) -> Verdict<Int> {
  if value % 2 != 0 { panic("the rule has a bug") }
  :set(value / 2)
}

test "a rule that panics as it's given stops its own task, and the store carries on" {
  sim.allow_panics(1)
  atomically(Numbers, tx => for key in 0..2 { tx.put(key, 2 + key) })
  expect tasks.isolated(() => atomically(Numbers, tx => {
    tx.put(9, 2)
    tx.adjust_range(Range {}, halve_even)
  })) fails tasks.StopReport(_)

  atomically(Numbers, tx => tx.adjust(1, add(_, 1)))
  expect Numbers.get(0) == 2 and Numbers.get(1) == 4 and Numbers.get(9) is none
}
