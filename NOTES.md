# Notes

## Open questions
None.

## Rules that must always hold
1. Committed transactions give the same results as running them one at a time, in commit order, whichever store began them.
2. A commit makes all of its writes and no others, and a refused one makes none. Nobody ever sees part of one, even if a rule panics, and even in a transaction that's going to be refused.
3. The store that began a transaction refuses it, or wakes it if it's waiting, just when a later commit has touched something that it read, and that key is named. Adjustments touch keys too, but not those that their rules leave alone.
   - A scan reads its whole range, even keys that its transaction has written.
   - A clear reads which keys in its range have an entry, as its transaction sees them, and not their values. So it's refused or woken just when it would now find an entry where it found none, or none where it found one, even if the total is the same or the count was ignored.
   - An update only does that to a clear through a rule that was given before it, so a waiter's rules run in the other commit. No change does it to a key that the transaction had already put or removed, or that its rules give an entry either way.
4. A branch that's given up leaves no writes or adjustments behind, but what it read or counted still counts. It adds about as much to a check as running its own calls again would, however many there are and however deeply they're nested.
5. A waiter stands for just one wait, so a program that imports the package can match each wakeup to the wait that it ends. Two waiters are equal just when they stand for the same wait, and a program can't make one up. A store never gives out the same waiter twice, one that has gone stays gone, and another store's is never taken for one of its own. The exception is a copy of a store, which keeps the original's waiters: each of the two can name the same one, and putting a store back to an earlier copy brings back those that had gone.
6. Adjusting never gets a transaction refused, and each committed adjustment takes effect exactly once.
7. A rule is only ever given a value that it would get if its transaction ran alone on a state that the store really held. So a rule that's safe there never panics in a check, a wait or anyone's commit.
8. Just after a clear commits, its range holds only what that transaction wrote there after clearing. A clear never touches a key outside its range.
9. The retry loop promises no turn, and never holds other commits back.

## Other rules
- Writing a key doesn't read it, so two transactions that only write it both commit, and the later one wins.
- A `get` of a key that the transaction has already put or removed, or whose entry it has cleared, isn't a read, even if it has adjusted the key since. A `get` of one that it has only adjusted is a read, whatever the rule did.
- A scan that stops at its limit has read only as far as its last entry, and one with a limit of 0 has read nothing.
- A key that's put, or that a rule sets or removes, is touched even if it gets an equal value or a later rule leaves it alone. One that's absent both before and after isn't, whatever commits or rules did in between.
- If several keys were touched, a conflict or a wakeup names one of them.
- A conflict over a clear is worded like a scan's.
- If a store refuses another store's transaction, the conflict may name a key that only the other store wrote.
- A rule isn't run at commit for a key that the transaction has put, removed or cleared, except to check a clear's count.
- If a transaction's count is out of date, and a rule that it gave before that clear would panic if it ran alone now, a check may refuse it or may panic.
- `attempt` and `or_else` panic if a branch leaves another transaction in its own one's place. They can't tell if that one is just as many branches deep, and then it keeps its own reads and writes, and has its own branch undone.
- A limit on the retry loop counts refused commits, over the whole call. A wait neither counts nor starts the count again, even if its change had already come.
- A transaction that waits without having read anything waits until it's canceled.
- If a panic or a limit stops a task that's asleep in `atomically`, `waiting_count` leaves it out at once. Later commits and waits, on any keys, remove its waiter.
