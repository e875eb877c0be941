// Clearing ranges in a store that tasks and cores share.

import cores
import optimistic { Transaction, Wait, with_prefix }
import sim
import tasks
import optimistic/sharing { SharedStore, atomically }
import ./helpers { add }

shared port Logins = SharedStore<Text, Int>
locked port CoreLogins = SharedStore<Text, Int>

with Logins = SharedStore<Text, Int>.new(), CoreLogins = SharedStore<Text, Int>.new()

fn sign_out(edit tx: Transaction<Text, Int>) -> Int {
  count = tx.clear(with_prefix("logins/7/"))
  tx.adjust("ended", add(_, count))
  count
}

test "a clear runs once, though one of its entries is updated" {
  atomically(
    Logins,
    tx => for key in ["logins/7/a", "logins/7/b", "logins/70/a"] { tx.put(key, 1) },
  )
  var runs = 0
  told = atomically(Logins, tx => {
    runs += 1
    count = tx.clear(with_prefix("logins/7/"))
    atomically(Logins, other => other.put("logins/7/a", 2))
    count
  })

  expect runs == 1 and told == 2
  expect atomically(Logins, tx => tx.scan(with_prefix("")).map(entry => entry.key))
    == ["logins/70/a"]
}

test "in any order of cores, each login is counted by just one clear" {
  atomically(CoreLogins, tx => tx.put("logins/7/first", 1))
  simulate(only: [], () => cores.each(4, core => if core < 2 {
    _ = atomically(CoreLogins, sign_out)
  } else {
    atomically(CoreLogins, tx => tx.put("logins/7/{core}", 1))
  }))

  _ = atomically(CoreLogins, sign_out)
  expect CoreLogins.get("ended") == 3
}

test "no task sleeps through the entries that its clear is waiting for" {
  simulate(
    only: [],
    () => tasks.all(
      () => atomically(Logins, tx => if sign_out(edit tx) < 2 { fail Wait {} }),
      () => atomically(Logins, tx => tx.put("logins/7/a", 1)),
      () => atomically(Logins, tx => tx.adjust("logins/7/b", add(_, 1))),
    ),
  )

  expect Logins.get("ended") == 2 and Logins.waiting_count() == 0
}
