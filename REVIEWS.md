# Reviews

## 2027-01-07, at 07907a8
One bug, which is about time. No wrong answer or lost write was found.

Everything was tried from a project that imports the package. These went as they should:
- 20,000 random runs of interleaved calls, branches, commits and waits. Each gave the same answers with tuple, Text, List and record keys, and optional, nested optional, float and Frozen values, as with Ints.
- Clearing by 1,111 prefixes made of NUL and the characters at the edges of UTF-8.
- Two cores clearing while two added 200,000 keys, which were counted as 200,000.
- Clears of 300,000 entries under memory limits, which made all of their writes or none.
- Three million adjustments before a clear and a wait, and 10,000 waiters that had cleared.
- Thousands of repeated and growing clears, among adjustments and beside other commits, apart from the case below.

### Bug: a commit takes minutes after clears in branches that were given up
**Input.** Keys 0 to n - 1 each hold 1. A transaction takes them one by one, and after each it tries a branch that clears anything older, and gives up if there's nothing. Another commit removes the same keys first.
```stet
var tx = store.begin(), other = store.begin()
for key in 0..n {
  tx.remove(key)
  other.remove(key)
  tx.attempt(branch => {
    if branch.clear(Range<Int>.between(0, key + 1)) == 0 { fail Wait {} }
  }) catch Wait {}
}

_ = store.commit(other)
_ = store.commit(tx)  // This is the slow call.
```
**Right answer.** It should commit in about a tenth of a second when n is 32,000. Every one of those clears finds nothing. The ticket says that a clear costs no more than about a scan with a remove of each entry, and README.md says that a commit takes about as long as its transaction's calls, which here is under 0.1 s.

**What it did.** It committed, but doubling n made that four or five times as slow.

| n | 4,000 | 8,000 | 16,000 | 32,000 |
|-|-|-|-|-|
| The commit | 2.3 s | 9.1 s | 38 s | 190 s |

A `SharedStore` serves nobody during a commit. The same thing shows in these ways:
- **Mere updates are enough, if the transaction adjusts any key.** With `tx.adjust(-1, add(_, 1))` in the loop, and `other` putting 2 in each key, the commit took 188 s for 32,000. With no other commit, the whole transaction took 119 ms, or 72 ms with scans and removes in place of the clears. README.md says that updates make it up to about twice as much.
- **Another transaction can be the one to pay.** If `tx` waits before `other` commits, it's `other`'s commit that's slow, though it wakes nobody: 3.8 s for 4,000, and 76 s for 16,000 on a busy machine. With the clears outside any branch, it took 12 ms and 91 ms.
- **The range needn't grow.** A transaction cleared 4,000 entries, added the count to key -1, and then gave up 4,000 branches that each cleared that range again. After another commit had updated the entries, its commit took 3.5 s, against 1.4 ms with no other commit.

### For the owner to decide
README.md or NOTES.md allows each of these, but they could hurt a user.
1. **A plain put can end the program, through a rule that would never have been committed.** A task adds 1 to key 1, clears from 0 to 10, and waits. Another task, inside `tasks.isolated`, puts the largest Int in key 1. The sleeper's rule overflows in that commit, and the program exits with 101, taking the `SharedStore` with it. This is the second open question in NOTES.md.
2. **So can a rule from a branch that was given up.** A branch adds 1 to key 1, clears from 0 to 10, and is given up. Another commit puts the largest Int in key 1. The first transaction's commit then runs the dropped rule, and the program exits with 101. Run alone, the body would have panicked, which ends just its own task. README.md doesn't say outright that such a branch's rules are still run.
3. **New entries can hold a clear off for as long as they keep coming.** While another core kept adding and removing keys, a clear of 1,000 entries ran 17 to 212 times before it committed. Beside two cores that added 200,000 keys, no clear committed until the last key was in. So a customer who keeps logging in can put off being signed out, even if the caller ignores the count. `adjust_range` with a rule that removes is never refused, but gives no count, and README.md doesn't suggest it.

## 2027-01-07, second review, at aa5882b
One new bug, which is a panic. No wrong answer, lost write or missed wakeup was found. The code hasn't changed since the review above, so its bug is still open.

This looked at what that one didn't, again from a project that imports the package. These went as they should:
- README.md's five examples, through `stet release`.
- Four cores passing 80,000 jobs to consumers that scanned or cleared, with deadlines under 2 ms, while 12,000 panics stopped sleeping tasks. Each job was taken once or left, a canceled call took none, and nobody was left asleep.
- Waiting in `atomically` from a type's `cleanup`, after a return, a deadline, a panic or a memory limit, in `tasks.isolated`, and all but the deadline in a pool.
- A chain of 100,000 sleepers that each woke the next, and 100,000 that timed out together. Each took under a second.
- Memory. Neither 1,000 sleepers nor 1,000 bodies that panicked kept the 1 MB values that they began with. A rule that leaves a 20 MB value alone doesn't copy it.
- A scan, a clear, a conflict and a wakeup, natively and as JavaScript, with the extreme Ints and u64s, and with Bool, Char, Duration, array, byte, Box and Frozen keys.

It wasn't tried in an HTTP server or as Wasm.

### Bug: a transaction that should be refused for a stale count ends the program instead
**Input.** An account keeps its number of logins in a `u64`. One transaction clears the logins, subtracts as many as it was told, and then clears the rest of the account. Meanwhile another signs one login out.
```stet
import local/optimistic { Store, Verdict, with_prefix }

fn subtract(total: u64?, amount: u64) -> Verdict<u64> { :set((total else 0) - amount) }

fn main() {
  var store = Store<Text, u64>.new()
  var fill = store.begin()
  fill.put("7/count", 2)
  fill.put("7/logins/a", 1)
  fill.put("7/logins/b", 1)
  _ = store.commit(fill)

  var tx = store.begin(), other = store.begin()
  gone = u64(tx.clear(with_prefix("7/logins/")))  // 2
  tx.adjust("7/count", subtract(_, gone))
  _ = tx.clear(with_prefix("7/"))

  other.remove("7/logins/a")
  other.adjust("7/count", subtract(_, 1))

  _ = store.commit(other)
  _ = store.commit(tx)  // This panics.
}
```
**Right answer.** The last commit should be refused, because "7/logins/a" was removed, and a retry should then subtract 1 from 1. SPEC.md says that tasks act as though each ran alone, and in the account's real states the number always matches the logins, so the rule can't overflow. By rule 6 of NOTES.md, a transaction never sees half of another's commit, even if it's going to be refused. README.md does say that rules are run again to check a count, but not that one may be given a new value together with a count that's out of date.

**What it did.** It subtracted the old count of 2 from the new value of 1, and exited with 101 for an overflow in `subtract`. So do `store.check(tx)` and `store.wait(tx)`. Under `atomically`, the whole program ends and the `SharedStore` goes with it, even inside `tasks.isolated`.

**The key's name decides it.** With "7/total" in place of "7/count", the commit is refused as it should be, and `atomically` succeeds on its second run. It also works with a scan and removes in place of the first clear, without the second clear, or if `tx` waits before `other` commits. This differs from the two panics in the review above, whose rules would have overflowed had the body run alone.

### For the owner to decide
These are only about time, and the first two are allowed by the docs. "What it costs" in README.md gives no idea of their size.
1. **Tasks that wait for the same thing all run again at each change.** When tasks took turns with a lock kept in one key, 1,000 took 0.26 s, 4,000 took 4.7 s and 16,000 took 89 s. Passing 10,000 jobs one at a time took 0.11 s with 10 idle workers, and 5.5 s with 1,000.
2. **A waiter's rule slows others' commits by the size of its arguments.** A waiter gave a rule a Set of ids, and then cleared. Each update of one entry in that range then took 2.4 ms with a million ids, against 1 µs with ten, though the rule looks up just one.
3. **Giving up deeply nested branches multiplies the cost of a check.** A transaction made 100,000 adjustments, cleared in its innermost branch, and gave all of its branches up, in under 0.1 s. After another commit had updated one entry in that range, `check` took 25 ms for one branch, 0.9 s for 100 nested ones and 7 s for 1,000. README.md says that a commit takes about as long as the calls. It isn't listed as a bug, since few programs would nest so deeply.
