// Credits every account while two real cores make transfers between them.

import cores
import optimistic { Range, Verdict }
import random
import tasks
import optimistic/sharing { SharedStore, atomically }
import /tests/helpers { get_and_add }

const account_count = 10_000
const credit_count = 10

locked port Bank = SharedStore<Int, Int>

// This is kept out of the bank, since a credit goes to every entry there.
locked type Progress { transfers: Int = 0, is_done: Bool = false }

fn Progress.count_transfer(edit self) { @transfers += 1 }
fn Progress.transfer_count(self) -> Int { @transfers }
fn Progress.finish(edit self) { @is_done = true }
fn Progress.has_finished(self) -> Bool { @is_done }

locked port Work = Progress { count_transfer, transfer_count, finish, has_finished }

fn make_transfers(seed: Int) {
  var rng = random.new(seed)
  while not Work.has_finished() {
    from = rng.below(account_count)
    to = rng.below(account_count)
    atomically(Bank, tx => {
      get_and_add(edit tx, from, -1)
      get_and_add(edit tx, to, 1)
    })

    Work.count_transfer()
  }
}

fn credit(_account: Int, balance: Int) -> Verdict<Int> { :set(balance + 1) }

fn make_credits() {
  var runs = 0
  for _ in 0..credit_count {
    atomically(Bank, tx => {
      runs += 1
      tx.adjust_range(Range {}, credit)

      // However the cores are scheduled, some transfers commit while this is open.
      before = Work.transfer_count()
      while Work.transfer_count() < before + 10 and tasks.sleep(1ms) is :woke {}
    })
  }

  Work.finish()
  if runs != credit_count { panic("the credits ran {runs} times") }
}

fn main() {
  with Bank = SharedStore<Int, Int>.new(), Work = Progress {} {
    atomically(Bank, tx => for account in 0..account_count { tx.put(account, 100) })
    tasks.limit_waits(120s, () => cores.each(3, core => {
      if core == 0 { make_credits() } else { make_transfers(core) }
    }))

    total = atomically(Bank, tx => tx.scan(Range {}).sum(entry => entry.value))
    if total != 1_100_000 { panic("the accounts hold {total}") }
  }
}
