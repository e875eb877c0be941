# Notes

## Open questions
- **Should `atomically` promise that a transaction gets its turn?** It doesn't. A body that takes 10 ms, beside a task that writes its key every 5 ms, is run again until that task stops or its own deadline passes. The alternatives are to hold other commits back after some refusals, which is a lock, or to fail with the conflict after a number of tries.
- **Should a scan count the keys that its transaction has already written as read?** It does, although `get` doesn't. So a commit to such a key refuses a transaction whose answers it couldn't have changed. Leaving those keys out would refuse less, but split the ranges that are checked and that a conflict shows.
- **Should a copy of a store keep the original's waiters?** It does, so each of the two can name the same waiter, and putting a store back to an earlier copy brings back waiters that had gone. Rules 7 and 9 are taken not to cover that. The alternative is a store that can't be copied, with a method that copies just its keys.

## Rules that must always hold
1. Committed transactions give the same results as running them one at a time, in commit order, whichever store began them.
2. A commit makes all of its writes and no others, and a refused one makes none.
3. The store that began a transaction refuses it only when a later commit touched something that it read, and that key is named.
4. A waiting transaction never misses a change to something that it read, and no other change wakes it.
5. A branch that's given up leaves no writes behind, but what it read still counts.
6. A transaction never sees half of another's commit, even if it's going to be refused.
7. A store never gives out the same waiter twice, and one that has gone stays gone.
8. A program that imports the package can match each wakeup to the one wait that it ends. Two waiters are equal just when they stand for the same wait, and a program can't make one up.
9. Another store's waiter is never taken for one of this store's own.

## Other rules
- A later commit is one that came after the transaction's `begin`, even if it came before the read.
- A key that was absent when a transaction began, and has been added and removed again, causes no refusal. A key that's overwritten counts as touched, even if it gets an equal value.
- A store accepts another store's transaction if its reads hold there, as README.md defines. If they don't, the conflict may name a key that only the other store wrote. Importers have to grant `Random` for this.
- Writing a key doesn't read it, so two transactions that only write it both commit, and the later one wins.
- A `get` of a key that the transaction has already written isn't a read. A scan reads its whole range, even the keys in it that the transaction has written.
- A scan that stops at its limit has read only as far as its last entry, and one with a limit of 0 has read nothing.
- Removing a key that isn't there touches nothing, so it refuses and wakes nobody.
- A transaction that only reads is checked like any other.
- `attempt` and `or_else` panic if a branch leaves another transaction in its own one's place. They can't tell if that one is just as many branches deep, and then it keeps its own reads and writes, and has its own branch undone.
- If several keys were touched, a conflict or a wakeup names one of them.
- Waiters are named in the order that they began to wait.
- A transaction that waits without having read anything waits until it's canceled.
- If a panic or a limit stops a task that's asleep in `atomically`, `waiting_count` leaves it out at once. Later commits and waits, on any keys, remove its waiter.
