// Runs transactions on real cores, against a store of a million keys.

import cores
import optimistic { Range, Wait }
import random
import tasks
import optimistic/sharing { SharedStore, atomically }
import /tests/helpers { Tx, get_and_add }

const account_count = 1_000_000
const busy_count = 8  // Transfers use only these accounts, so that they collide.
const core_count = 4
const rounds = 5000
const turn_key = -1

locked port Bank = SharedStore<Int, Int>

fn check_total(edit tx: Tx, count: Int) {
  total = tx.scan(Range<Int>.between(0, count)).sum(entry => entry.value)
  if total != 100 * count { panic("{count} accounts hold {total}") }
}

fn work(core: Int) {
  var rng = random.new(core)
  for _ in 0..rounds {
    from = rng.below(busy_count)
    to = rng.below(busy_count)

    // A server's request runs as a unit of work, which mustn't get its own copy of the store.
    tasks.isolated(() => atomically(Bank, tx => {
      get_and_add(edit tx, from, -1)
      get_and_add(edit tx, to, 1)
      check_total(edit tx, busy_count)
    }))
  }

  // The cores take turns, so one missed wakeup would stop them all.
  for round in 0..rounds {
    atomically(Bank, tx => {
      if tx.get(turn_key) != round * core_count + core { fail Wait {} }
      get_and_add(edit tx, turn_key, 1)
    })
  }
}

fn main() {
  with Bank = SharedStore<Int, Int>.new() {
    atomically(Bank, tx => {
      for account in 0..account_count { tx.put(account, 100) }
      tx.put(turn_key, 0)
    })

    tasks.limit_waits(120s, () => cores.each(core_count, work))
    atomically(Bank, tx => check_total(edit tx, account_count))
    if Bank.get(turn_key) != rounds * core_count { panic("a turn was lost") }
    if Bank.waiting_count() != 0 { panic("a waiter was left behind") }
  }
}
