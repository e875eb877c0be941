# Reviews

## 2027-01-07, at 07907a8
One bug, which is about time. No wrong answer or lost write was found.

Everything was tried from a project that imports the package. These went as they should:
- 20,000 random runs of interleaved calls, branches, commits and waits. Each gave the same answers with tuple, Text, List and record keys, and optional, nested optional, float and Frozen values, as with Ints.
- Clearing by 1,111 prefixes made of NUL and the characters at the edges of UTF-8.
- Two cores clearing while two added 200,000 keys, which were counted as 200,000.
- Clears of 300,000 entries under memory limits, which made all of their writes or none.
- Three million adjustments before a clear and a wait, and 10,000 waiters that had cleared.
- Thousands of repeated and growing clears, among adjustments and beside other commits, apart from the case below.

### Bug: a commit takes minutes after clears in branches that were given up
**Input.** Keys 0 to n - 1 each hold 1. A transaction takes them one by one, and after each it tries a branch that clears anything older, and gives up if there's nothing. Another commit removes the same keys first.
```stet
var tx = store.begin(), other = store.begin()
for key in 0..n {
  tx.remove(key)
  other.remove(key)
  tx.attempt(branch => {
    if branch.clear(Range<Int>.between(0, key + 1)) == 0 { fail Wait {} }
  }) catch Wait {}
}

_ = store.commit(other)
_ = store.commit(tx)  // This is the slow call.
```
**Right answer.** It should commit in about a tenth of a second when n is 32,000. Every one of those clears finds nothing. The ticket says that a clear costs no more than about a scan with a remove of each entry, and README.md says that a commit takes about as long as its transaction's calls, which here is under 0.1 s.

**What it did.** It committed, but doubling n made that four or five times as slow.

| n | 4,000 | 8,000 | 16,000 | 32,000 |
|-|-|-|-|-|
| The commit | 2.3 s | 9.1 s | 38 s | 190 s |

A `SharedStore` serves nobody during a commit. The same thing shows in these ways:
- **Mere updates are enough, if the transaction adjusts any key.** With `tx.adjust(-1, add(_, 1))` in the loop, and `other` putting 2 in each key, the commit took 188 s for 32,000. With no other commit, the whole transaction took 119 ms, or 72 ms with scans and removes in place of the clears. README.md says that updates make it up to about twice as much.
- **Another transaction can be the one to pay.** If `tx` waits before `other` commits, it's `other`'s commit that's slow, though it wakes nobody: 3.8 s for 4,000, and 76 s for 16,000 on a busy machine. With the clears outside any branch, it took 12 ms and 91 ms.
- **The range needn't grow.** A transaction cleared 4,000 entries, added the count to key -1, and then gave up 4,000 branches that each cleared that range again. After another commit had updated the entries, its commit took 3.5 s, against 1.4 ms with no other commit.

### For the owner to decide
README.md or NOTES.md allows each of these, but they could hurt a user.
1. **A plain put can end the program, through a rule that would never have been committed.** A task adds 1 to key 1, clears from 0 to 10, and waits. Another task, inside `tasks.isolated`, puts the largest Int in key 1. The sleeper's rule overflows in that commit, and the program exits with 101, taking the `SharedStore` with it. This is the second open question in NOTES.md.
2. **So can a rule from a branch that was given up.** A branch adds 1 to key 1, clears from 0 to 10, and is given up. Another commit puts the largest Int in key 1. The first transaction's commit then runs the dropped rule, and the program exits with 101. Run alone, the body would have panicked, which ends just its own task. README.md doesn't say outright that such a branch's rules are still run.
3. **New entries can hold a clear off for as long as they keep coming.** While another core kept adding and removing keys, a clear of 1,000 entries ran 17 to 212 times before it committed. Beside two cores that added 200,000 keys, no clear committed until the last key was in. So a customer who keeps logging in can put off being signed out, even if the caller ignores the count. `adjust_range` with a rule that removes is never refused, but gives no count, and README.md doesn't suggest it.
