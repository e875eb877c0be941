# optimistic
This Stet package lets several tasks change the same ordered keys in memory as though each ran alone, without locks. Each task works in a transaction, which reads the store as it was when it began and keeps its writes to itself. At commit, its reads are checked against what has been committed since, including new keys inside a range that it scanned. If something that it read has changed, the transaction is refused and that key is named. A transaction can also wait until something that it read changes.

The plain store's main rules are proved, for whole numbers and for texts. Sharing a store between tasks is nearly all only tested, as are the costs. [What's proved](#whats-proved) has the details.

## Getting started
1. In an empty folder, create a program and add this package to it. DIR is the folder that holds this README.
   ```sh
   stet new . tool empty
   stet add DIR local/optimistic
   ```
2. Grant the package what it needs. `stet add` put a line for it at the end of your package.stet, and the grant goes just below that line, indented:
   ```text
   package local/optimistic sha384:…
     may use Random, tasks
   ```
3. Replace src/main.stet with the program below.
4. Run `stet run`, which prints `paid from savings`.

```stet
import local/optimistic { Transaction, Wait }
import local/optimistic/sharing { SharedStore, atomically }
import tasks

shared port Bank = SharedStore<Text, Int>  // Write `locked port` to share it between cores.

fn withdraw(edit tx: Transaction<Text, Int>, account: Str, amount: Int) -> Text {
  balance = tx.get(account) else 0
  if balance < amount { fail Wait {} }
  tx.put(account, balance - amount)
  account
}

fn pay_rent() {
  account = atomically(Bank, tx => tx.or_else(
    branch => withdraw(edit branch, "checking", 500),
    branch => withdraw(edit branch, "savings", 500),
  ))

  Console.print("paid from {account}")  // paid from savings
}

fn main() {
  with Bank = SharedStore<Text, Int>.new() {
    tasks.all(pay_rent, () => atomically(Bank, tx => tx.put("savings", 800)))
  }
}
```

One task tries to pay the rent from either of two accounts, and sleeps while neither has enough. The other task's deposit wakes it. Each later example is a whole program too, and its comments show what it prints. demo/main.stet is a longer one.

## Sharing a store between tasks
`atomically` runs a transaction until it commits. If the body fails with `Wait`, its task sleeps until something that it read changes. **The body may run many times,** so it should only act through `tx`.

To limit a wait, put the call inside `tasks.limit_waits`. It then fails with `Canceled`, and has written nothing.

**The loop promises no turn,** and never holds other commits back, so a body whose keys keep changing can be refused forever. `atomically_or_give_up(Bank, 3, body)` stops at the third refused commit, and fails with that `Conflict`, having written nothing. The limit is 1 or more, and waits don't count.

**Tasks that wait on the same key all run again at each change,** even if only one of them can go on. So n tasks that take turns with a lock run their bodies about n² / 2 times. Where there are thousands, give each a key of its own to wait on.

### Reports that only read
A transaction that only reads is checked like any other, so under `atomically` a long report on busy keys can be refused again and again. It doesn't have to commit. Begin a transaction yourself, read from it and drop it. It sees the store as it was at `begin`, whatever is committed meanwhile, and it's never refused.
```stet
import local/optimistic { Range }
import local/optimistic/sharing { SharedStore, atomically }

shared port Bank = SharedStore<Text, Int>

fn main() {
  with Bank = SharedStore<Text, Int>.new() {
    atomically(Bank, tx => for name in ["ann", "bo"] { tx.put(name, 100) })

    var report = Bank.begin()
    atomically(Bank, tx => tx.put("ann", 0))  // The report doesn't see this.
    Console.print("{report.scan(Range {}).sum(entry => entry.value)}")  // 200
  }
}
```

## All of the calls
These are a transaction's calls.

| Call | What it does |
|-|-|
| `tx.get(key)` | Returns a copy of the value, or none. |
| `tx.scan(range, limit, order)` | Returns the entries in a range. The last two are optional. It reads even the keys there that the transaction has written. |
| `tx.put(key, value)`, `tx.remove(key)` | Buffer a write, which the transaction's later reads see. |
| `tx.adjust(key, rule)`, `tx.adjust_range(range, rule)` | Buffer a rule, which the commit applies to what's there then. |
| `tx.clear(range)` | Buffers a remove of each entry in a range, and returns how many there were. |
| `tx.attempt(branch)` | Runs a branch, and undoes its writes and adjustments if it fails. Its reads still count. The branch mustn't assign another transaction to `tx`. |
| `tx.or_else(first, second)` | Attempts `first`, and then `second` if that fails with `Wait`. |

These are in `local/optimistic/sharing`, for a store that tasks share. `Bank` stands for your port.

| Call | What it does |
|-|-|
| `SharedStore<K, V>.new()` | Makes an empty store, to provide the port. |
| `atomically(Bank, body)` | Runs the body in a transaction until that commits, and returns the body's result. If the body fails other than with `Wait`, nothing is written and the failure is passed on. |
| `atomically_or_give_up(Bank, limit, body)` | Does the same, but fails with the `Conflict` once `limit` commits have been refused. |
| `Bank.begin()`, `Bank.commit(tx)` | Open and commit a transaction by hand, for a task that wants to see its conflicts. The commit wakes sleeping tasks itself. |
| `Bank.get(key)` | Reads one committed value, outside any transaction. |
| `Bank.waiting_count()` | Returns how many tasks are asleep in the loop. |

These are the calls of a plain `Store`, which you [drive yourself](#driving-a-store-yourself).

| Call | What it does |
|-|-|
| `Store<K, V>.new()` | Makes an empty store. |
| `store.begin()` | Opens a transaction. Drop it to abandon it. |
| `store.commit(tx)` | Makes the writes and adjustments, and returns a `Wakeup { waiter, key }` for each waiter to run again, or fails with a `Conflict { key, change, scanned }`. |
| `store.wait(tx)` | Drops the writes and adjustments, and returns a `Waiter`, which a later commit will name. It fails with a `Conflict` if the change has already come. |
| `store.cancel(waiter)`, `store.is_waiting(waiter)` | Forget a waiter, or ask whether it's still waiting. |
| `store.check(tx)` | Fails if `commit` would. |
| `store.get(key)` | Reads one committed value, outside any transaction. |

A range is `Range {}` for all keys, `Range<Int>.between(low, high)` which leaves out `high`, `with_prefix("jobs/")` for Text keys, or any bounds, as in `Range { start: :excluding(3), end: :including(9) }`.

A key is any type that's ordered and can be a Map's key, such as a tuple, and a value is any type that can be copied.

## Adjusting busy keys
If you don't need a value, don't read it. Give a rule for how it should change, and the commit applies that to whatever the key holds then. Adjusting isn't a read, so it never gets a transaction refused.
```stet
import local/optimistic { Verdict, with_prefix }
import local/optimistic/sharing { SharedStore, atomically }
import tasks

shared port Shop = SharedStore<Text, Int>

fn add(total: Int?, amount: Int) -> Verdict<Int> { :set((total else 0) + amount) }

fn credit(_account: Str, balance: Int, amount: Int) -> Verdict<Int> { :set(balance + amount) }

fn main() {
  with Shop = SharedStore<Text, Int>.new() {
    // Each order adds to the day's total, and none has to run again.
    tasks.each_index(1000, order => atomically(Shop, tx => {
      tx.put("orders/{order}", 5)
      tx.adjust("totals/monday", add(_, 5))
    }))

    // This credits every account that's there when it commits, however busy they are.
    atomically(Shop, tx => tx.put("accounts/ann", 100))
    atomically(Shop, tx => tx.adjust_range(with_prefix("accounts/"), credit(_, _, 1)))

    Console.print("{Shop.get("totals/monday") else 0}")  // 5000
    Console.print("{Shop.get("accounts/ann") else 0}")   // 101
  }
}
```
A rule is a named function, with `_` for the arguments that it's given later, and not a closure. A key's rule is given the value, or none. A range's rule is given each entry's key and value, so it can't add a key. Either returns `:set(value)`, `:remove` or `:leave`. Setting or removing touches the key as a put or a remove does, and leaving it touches nothing.

Puts, removes and adjustments take effect in the order that they were made. Later gets and scans see the rules applied to the values that the transaction began with. They're reads as usual, so getting the total afterward brings the refusals back. A `get` of a key that the transaction has put or removed is still not a read.

**Read instead when anything else depends on the value.** A withdrawal that mustn't overdraw has to `get` the balance, as `withdraw` does above. A rule could leave a low balance alone, but its transaction would never find out, and would pay the money out all the same.

**A rule shouldn't panic,** for instance by overflowing, since in a `SharedStore`'s commit that ends the whole program. [When rules run and panic](#when-rules-run-and-panic) has the details.

## Clearing a range
`clear` removes every entry in a range, and at once returns how many there were. It doesn't read or copy their values.
```stet
import local/optimistic { with_prefix }
import local/optimistic/sharing { SharedStore, atomically }

shared port Site = SharedStore<Text, Int>

fn main() {
  with Site = SharedStore<Text, Int>.new() {
    atomically(Site, tx => for device in ["phone", "laptop"] { tx.put("logins/7/{device}", 1) })
    atomically(Site, tx => tx.put("signed-out/7", tx.clear(with_prefix("logins/7/"))))
    Console.print("{Site.get("signed-out/7") else 0}")  // 2
  }
}
```
It takes its place in order among the transaction's puts, removes and adjustments, and each entry goes just as by a `remove`.

**The count is a read of which keys have an entry.** Other commits may update those entries, but one that adds or removes an entry in the range gets the transaction refused, or wakes it if it's waiting. That holds even if the count was ignored, or its branch was given up. The conflict has the cleared range in `scanned`. Keys that the transaction had already put or removed aren't read.

**A steady flow of new entries can hold a clear off** for as long as it lasts, since each one gets it refused. If you don't need the count, use `adjust_range` with a rule that returns `:remove`, which is never refused.

## Driving a store yourself
A `Store` is a plain value that never waits, for a program with its own scheduler.
```stet
import local/optimistic { Range, Store }

fn main() {
  var seats = Store<Int, Text>.new()
  var count = seats.begin(), sale = seats.begin()
  sold = count.scan(Range<Int>.between(1, 10)).size
  count.put(0, "{sold} sold")
  sale.put(7, "ann")

  _ = seats.commit(sale)  // This returns the waiters to wake, and there are none here.
  _ = seats.commit(count) catch conflict {
    Console.print("{conflict}")  // [1, 10) was scanned, and then 7 was added by another commit
    return
  }
}
```
To get from a wakeup back to its job, keep the job in a map under the waiter that `wait` returned.
```stet
import local/optimistic { Store, Waiter }

fn main() {
  var accounts = Store<Text, Int>.new(), jobs = Map<Waiter, Text>()
  var rent = accounts.begin()
  if (rent.get("checking") else 0) < 500 {
    waiter = accounts.wait(rent)  // If this fails with a Conflict, run the job again at once.
    jobs[waiter] = "pay the rent"
  }

  var payday = accounts.begin()
  payday.put("checking", 800)
  for wakeup in accounts.commit(payday) {
    job = jobs.swap_remove(wakeup.waiter) else panic("each waiter has a job")
    Console.print("{wakeup.key} changed, so {job}")  // checking changed, so pay the rent
  }
}
```
Waiters and wakeups can be compared, kept in a Set or used as a Map's keys. Two waiters are equal just when they stand for the same wait, so one map can serve several stores. Don't use `waiter.id` for that, since each store counts from 0. Only `wait` makes a waiter.

A copy of a store has the waiters that the original had when it was copied, and each of the two names them, so such a waiter can come back once from each.

A transaction belongs with the store that began it, but another store can't be fooled by it. There, a key counts as touched unless both stores got it from the same write, as a copy did up to when it was made, or neither has it. Likewise, a waiter means nothing to a store that doesn't have it. That's what `Random` is for: each commit and each waiter gets a random 63-bit tag.

## When rules run and panic
A rule runs when it's given, on what the transaction sees, and again at commit. Nobody ever sees part of a commit, since all of its rules run before its first write. What a rule's panic does depends on when it comes.
- If it panics when it's given, that's like any other panic in the body. The store is unchanged, and other tasks can go on using it if the panic was in a request or in `tasks.isolated`.
- If it panics in a `Store`'s commit, the store is unchanged, and the panic ends the work that called `commit`.
- If it panics in a `SharedStore`'s commit, **the whole program ends** and the store goes with it, even inside `tasks.isolated`. Stet does that for any panic while shared state is being edited.

Rules also run to check a clear's count. If a transaction adjusted a key before clearing it, what matters is whether its rules leave an entry there. So after adding to a key, no change to it matters, but after "remove it if it has expired", an update that renews it does.

To find out, the rules that were given before a clear are run again on any key in a cleared range that another commit has touched. That happens in `check`, `commit` and `wait`, and while the transaction waits, **in the other commit**. **The rules of a branch that was given up are still run for this,** if it went on to clear. A panic there is like one in the transaction's own commit.

A rule is only ever given a value that it would get if its transaction ran alone, on a state that the store really held. So it may rely on an earlier clear's count: if that's out of date, the transaction is refused or woken before the rule is run.

## What it costs
`begin` and a branch take constant time. A read or a write takes logarithmic time, and a commit about as long again as the transaction's own calls. An open transaction keeps the values that it began with in memory. A commit that writes also looks at each range that a waiter scanned, but not at waiters that only read other keys. A waiter's scans that overlap or meet count as one range.

Adjusting a key costs one to three puts, however often it's repeated, and a range costs about as much as scanning and putting its entries. Each adjustment is kept in memory until its transaction ends. A `SharedStore` does nothing else while a commit runs its rules, so keep them quick.

Clearing a large range costs about as much as scanning it and removing its entries, and clearing very short ones up to about half as much again. If other commits have updated all of the entries, it's up to about twice as much. A clear keeps the transaction's earlier adjustments, and the keys that it had written, in memory until the transaction or its wait ends. It's refused without going through all of a flood of new entries, unless its earlier rules remove them.

A branch that's given up adds about as much to a check as running its own calls again would, however many there are and however deeply they're nested. If a waiter adjusted and then cleared, a commit to a key in its cleared ranges goes through its clears and those adjustments. A rule's arguments aren't copied for that, so their size doesn't matter.

With a million Int keys, bench/main.stet measured about 1.2 µs for a transaction that reads one key, and 10 µs for one that reads and writes two. Each waiter on a range added under 10 ns to that. Adjusting two keys took about a quarter longer than reading and writing them.

## What's proved
These are proved of a `Store<Int, Int>` and a `Store<Text, Text>`, for transactions that the store began. Each line ends with where to read its claims. A method is in optimistic.stet, and any other name is a law in proved.stet.
- **Reads see one moment.** `get` and `scan` return what the store held at `begin`, with the transaction's own changes on top. See `Store.begin`, `Transaction.get` and `Transaction.scan`.
- **A transaction commits as if it had run alone at that moment.** Its gets, scans and clears got the same answers, and it leaves the same values. Each adjustment is made once and in order, whatever its rule. See `commits_as_if_alone` and `scan_has_one_answer`.
- **A branch keeps its changes only if it returns,** however deeply it's nested. `or_else` uses its second branch's changes and result only if the first waits. See `leaves_no_writes` and `commits_as_if_alone`.
- **A commit makes the transaction's changes, and no others.** A refused one changes nothing. See `Store.commit`.
- **A transaction is refused exactly when something that it read has been touched since it began.** That's a key that it read by a get or a scan, or one that its clears would now count differently. The conflict names such a key, and says rightly whether it was added, overwritten or removed. See `Store.check` and `Store.commit`.
- **Adjusting reads nothing,** so a transaction that only adjusts is never refused. See `adjusts_unrefused`.
- **A clear removes each entry in its range, and does nothing to any other key.** If it's the transaction's last call, the commit leaves the range empty. A transaction that's just one clear is refused exactly when the range now has different keys from those it had at `begin`. See `Transaction.clear`, `clears_just_its_range` and `clears_despite_updates`.
- **A commit names exactly the waiters that read something which it touched,** in that same sense. It names them once each, oldest first. Until a waiter is named or canceled, each key that it read has the value that it began with, and its clears would find the same keys. See `Store.commit` and `misses_no_change`.
- **A store never gives out the same waiter twice,** and one that has been named or canceled stays gone, unless you put the store back to an earlier copy. See `never_reuses_a_waiter`.

A key is touched when a commit puts, removes or clears it, or a rule sets or removes it. A key that was absent before and is absent now doesn't count as touched.

The proofs leave these out:
- **Other types.** The same code runs for them, but is only tested. That includes the `<Text, Int>` and `<Int, Text>` of the examples above.
- **Nearly all of `sharing`.** A `SharedStore` holds a `Store`, but it's only tested that `atomically` commits through it and that a sleeping task wakes. What's proved is that it keeps track of each sleeping task until it has signaled it, or the task has been canceled or stopped.
- **Panics and time.** The proofs are about calls that return, however long they take.
- **Needless refusals and wakeups after a branch.** It's proved that what a branch read still counts, but only tested that `attempt` and `or_else` read nothing more.
- **A body that assigns another transaction to `tx`.** The proofs are of one that only calls its methods.
- **Which keys a range has.** The proofs take `Range.has` as the meaning of a range. That and `with_prefix` are only tested.

## What else is only tested
- A store that didn't begin a transaction accepts it only if it could have run there alone. Waiters from different stores differ, so a store ignores another's. It's proved that each commit marks its writes with a fresh random number, and each wait its waiter, but two of them could draw the same one, with odds of 1 in 2^63. In a test with generated inputs, `Random` repeats far more often, so give it a `FakeRandom` if the test mixes stores.
- An importer can compare waiters, wakeups and the package's other values, and can't make up a waiter.
- In `sharing`, committing, retrying, stopping at a limit, sleeping, waking and canceling are tested under simulated orders of tasks and on real cores.
- `or_else` doesn't even call its second branch unless the first waits.
- A rule is only given values that it would get if its transaction ran alone.
- A branch that replaces its transaction can't get stale writes committed.
- The commit doesn't run a rule that a put or a remove replaced, or run one on a value that had been cleared.
- A rule's panic does to a `SharedStore` what's described above. A rule that's run to check a count can panic in the other commit, or after its branch was given up. Nothing checks that a `Store` is unchanged by a panic, since no test can reach it afterward.
- A conflict is worded as shown, and names the expected one of several ranges that hold its key.

The costs are only tested too, and nothing checks the benchmark's figures. The scripts named test/*_costs.stet don't notice a small slowdown, but they fail if any of these happens:
- A call is ten times as slow in a store, a transaction or a crowd of waiters that's at least a hundred times as large.
- A commit takes ten times as long as its transaction's calls.
- Adjusting takes ten times as long as putting.
- Clearing takes ten times as long as scanning and removing, or ten times as long for a large value as for a small one.
- A waiter's rule slows other commits tenfold by the size of its arguments.
- A check takes ten times as long as the calls before it, with branches given up in a hundred drawn arrangements.
- Many short clears take several times the memory of their store.
- Keys and waiters that have gone keep their memory.

## Working on the package
optimistic.stet and sharing.stet are what a program imports, and core/ has their private modules. proved.stet has the laws that span several calls, and proofs/ has what those are built from. NOTES.md lists the rules that must always hold.

Run `stet test` as you work. A change has to pass `stet prove --thorough`, and then `stet test --thorough --scripts`.

**tests/ has tests, and test/ has scripts.** Stet chooses both names. `stet test` runs each .tests file in a sandbox with a simulated clock. The scripts only run with `--scripts`, and check what needs real time, real cores or a process of its own. The tests in tests/ use only the public calls, so test/importer.sh runs them all again from a project that imports the package.

| Subject | Tests | Scripts in test/ |
|-|-|-|
| Gets, scans, puts, removes and commits | optimistic.tests | transaction_costs.stet |
| What a conflict names, and its words | tests/conflicts.tests, optimistic.tests | |
| Branches | optimistic.tests, tests/replaced_transactions.tests | branch_costs.stet |
| Waiting, and matching wakeups to waits | optimistic.tests, tests/waiters.tests | waiting_costs.stet, memory_costs.stet |
| Other stores, and copies of a store | optimistic.tests, tests/waiters.tests, tests/model.tests | |
| The retry loop, and its limit | sharing.tests, tests/retry_limit.tests | on_cores.stet |
| Adjusting | tests/adjusting.tests, tests/adjusting_shared.tests | adjusting_costs.stet, credit_on_cores.stet, rule_panics.sh |
| Clearing | tests/clearing.tests, tests/clearing_shared.tests | clearing_costs.stet, memory_costs.stet |
| The rules that are run to check a count | tests/clearing_after_rules.tests, tests/rule_inputs.tests | |
| What an importer can compare or make | tests/values.tests | importer.sh |
| Interleaved transactions, against a plain model that runs them one at a time | tests/model.tests | |

A module in core/ has its own tests beside it. Put a helper that several files need in tests/helpers.stet, or in test/support/timing.stet if it's for timing.
