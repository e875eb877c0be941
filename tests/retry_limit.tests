// Limiting the retry loop to a number of refused commits.

import optimistic { Conflict, Wait }
import tasks
import optimistic/sharing { Canceled, RefusalLimit, SharedStore, atomically, atomically_or_give_up }
import ./helpers { Tx, pause }

shared port Numbers = SharedStore<Int, Int>

with Numbers = SharedStore<Int, Int>.new()

// Gets a key, and has another transaction overwrite it.
fn go_stale(edit tx: Tx, key: Int) {
  next = (tx.get(key) else 0) + 1
  atomically(Numbers, other => other.put(key, next))
}

fn wake_when_asleep(key: Int) {
  while Numbers.waiting_count() == 0 { pause() }
  atomically(Numbers, tx => tx.put(key, (tx.get(key) else 0) + 1))
}

expect RefusalLimit.of(0) is none and RefusalLimit.of(1) is not none

test "at its limit, the loop fails with the conflict, and has written nothing" {
  atomically(Numbers, tx => tx.put(0, 0))
  var runs = 0
  expect atomically_or_give_up(Numbers, 3, tx => {
    runs += 1
    go_stale(edit tx, 0)
    tx.put(1, 1)
  }) fails Conflict { key: 0, change: :overwritten, .. }

  expect runs == 3 and Numbers.get(1) is none
}

test "a body that waits twice still commits with a limit of 1" {
  var runs = 0
  tasks.all(
    () => atomically_or_give_up(Numbers, 1, tx => {
      runs += 1
      if tx.get(0) != 2 { fail Wait {} }
      tx.put(1, 1)
    }),
    () => for _ in 0..2 { wake_when_asleep(0) },
  )

  expect runs == 3 and Numbers.get(1) == 1
}

// What goes wrong with one run of a body. A late wait is one whose change has already come.
type Setback = refused | slept | waited_late
type Setbacks = List<Setback> where it.size <= 8
type SmallLimit = Int where 1 <= it <= 4

test "only refused commits count, over the whole call, and the last one is named" (
  setbacks: Setbacks,
  limit: SmallLimit,
) {
  refused_runs = List.filled_by(setbacks.size, run => run).filter(run => setbacks[run] is :refused)
  last_refused = refused_runs.get(limit - 1)
  var runs = 0, named: Int? = none
  tasks.all(
    () => atomically_or_give_up(Numbers, limit, tx => {
      run = runs  // Each run reads a key of its own.
      runs += 1
      tx.put(-1, 1)
      setback = setbacks.get(run) else return
      if setback is :slept { _ = tx.get(run) } else { go_stale(edit tx, run) }
      if setback is not :refused { fail Wait {} }
    }) catch Conflict(conflict) {
      named = conflict.key
    },
    () => {
      for run, setback in setbacks {
        if setback is :slept and run < (last_refused else setbacks.size) { wake_when_asleep(run) }
      }
    },
  )

  expect named == last_refused
  expect runs == (named else setbacks.size) + 1
  expect (Numbers.get(-1) is none) == (named is not none)
}

test "a body's own Conflict is passed on at once, with a limit or without" {
  own = Conflict<Int> { key: 7, change: :added }
  var runs = 0
  expect atomically(Numbers, _ => {
    runs += 1
    fail own
  }) fails Conflict { key: 7, .. }

  expect atomically_or_give_up(Numbers, 5, _ => {
    runs += 1
    fail own
  }) fails Conflict { key: 7, .. }

  expect runs == 2
}

test "a deadline still ends a wait that has a limit" {
  expect tasks.limit_waits(1s, () => atomically_or_give_up(Numbers, 1, tx => if tx.get(0) is none {
    fail Wait {}
  })) fails Canceled {}
}

// This only builds if a call with no limit can't fail with a Conflict.
fn is_stored(key: Int) -> Bool fails Canceled { atomically(Numbers, tx => tx.get(key) is not none) }

test "with no limit, the loop goes on until it commits" {
  var runs = 0
  atomically(Numbers, tx => {
    runs += 1
    if runs < 2000 { go_stale(edit tx, 0) }
    tx.put(1, 1)
  })

  expect runs == 2000 and is_stored(1)
}
