# Notes

## Open questions
- **Does a key that came and went count as touched?** If a key was absent when a transaction began, and later commits add it and remove it again, what the transaction read is true once more. It commits, since the result is still that of running in commit order. A key that's written counts as touched even if it gets an equal value.
- **"A later commit" is taken to mean later than the transaction's `begin`,** and not later than the read, since every read sees the store as it was at `begin`.
- **Should a store refuse every transaction that it didn't begin?** It doesn't. It checks that one's reads against its own keys, so rule 1 holds there too, and the conflict may name a key that only the other store wrote. Refusing them all would take a store that can't be copied. Either way the package needs `Random`, which importers now have to grant.

## Rules that must always hold
1. Committed transactions give the same results as running them one at a time, in commit order, whichever store began them.
2. A commit makes all of its writes and no others, and a refused one makes none.
3. The store that began a transaction refuses it only when a later commit touched something that it read, and that key is named.
4. A waiting transaction never misses a change to something that it read, and no other change wakes it.
5. A branch that's given up leaves no writes behind, but what it read still counts.
6. A transaction never sees half of another's commit, even if it's going to be refused.
7. A store never gives out the same waiter twice, and one that has gone stays gone.

## Other rules
- Writing a key doesn't read it, so two transactions that only write it both commit, and the later one wins.
- A `get` of a key that the transaction has already written isn't a read. A scan reads its whole range, even the keys in it that the transaction has written.
- A scan that stops at its limit has read only as far as its last entry, and one with a limit of 0 has read nothing.
- Removing a key that isn't there touches nothing, so it refuses and wakes nobody.
- A transaction that only reads is checked like any other.
- If several keys were touched, a conflict or a wakeup names one of them.
- Waiters are named in the order that they began to wait. A copy of a store has the same waiters, and names them too.
- A transaction that waits without having read anything waits until it's canceled.
- If a panic or a limit stops a task that's asleep in `atomically`, its waiter stays in the store until a key that it read is touched.
