# Notes

## Open questions
None.

## Rules that must always hold
1. Committed transactions give the same results as running them one at a time, in commit order, whichever store began them.
2. A commit makes all of its writes and no others, and a refused one makes none. Nobody ever sees part of one, even if a rule panics.
3. The store that began a transaction refuses it only when a later commit touched something that it read, and that key is named.
4. A waiting transaction never misses a change to something that it read, and no other change wakes it. That includes the changes that adjustments make, and a key that a rule left alone wakes nobody.
5. A branch that's given up leaves no writes or adjustments behind, but what it read still counts.
6. A transaction never sees half of another's commit, even if it's going to be refused.
7. A store never gives out the same waiter twice, and one that has gone stays gone.
8. A program that imports the package can match each wakeup to the one wait that it ends. Two waiters are equal just when they stand for the same wait, and a program can't make one up.
9. Another store's waiter is never taken for one of this store's own.
10. Adjusting never gets a transaction refused, and each committed adjustment takes effect exactly once.
11. The retry loop promises no turn, and never holds other commits back.
12. A scan reads its whole range, even keys that its transaction has written.
13. A copy of a store keeps the original's waiters. So each of the two can name the same waiter, and putting a store back to an earlier copy brings back waiters that had gone. Rules 7 and 9 don't cover that.
14. Just after a clear commits, its range holds only what that transaction wrote there after clearing.
15. A clear never touches a key outside its range.
16. An update refuses a clear just when an earlier rule makes it change the count.
17. A waiter that cleared is woken for just those updates, so its rules run in the other commit.
18. A rule is only ever given a value that it would get if its transaction ran alone on a state that the store really held. So a rule that's safe there never panics in a check, a wait or anyone's commit.
19. A branch that's given up adds about as much to a check as running its own calls again would, however many there are and however deeply they're nested.

## Other rules
- A later commit is one that came after the transaction's `begin`, even if it came before the read.
- A key that was absent when a transaction began, and has been added and removed again, causes no refusal. A key that's overwritten counts as touched, even if it gets an equal value.
- A store accepts another store's transaction if its reads hold there, as README.md defines. If they don't, the conflict may name a key that only the other store wrote. Importers have to grant `Random` for this.
- Writing a key doesn't read it, so two transactions that only write it both commit, and the later one wins.
- A `get` of a key that the transaction has already put or removed, or whose entry it has cleared, isn't a read, even if it has adjusted the key since. A `get` of one that it has only adjusted is a read, whatever the rule did.
- A transaction's puts, removes and adjustments take effect in the order that it made them. The commit applies each rule to what the key holds then, or to the entries that are in the range then. Waiting drops them.
- A rule that sets or removes a key touches it as a put or a remove does, even if a later rule leaves it alone. A key that's absent both before and after a commit isn't touched, whatever its rules did in between.
- A rule is run as soon as it's given, on what the transaction sees, and again at commit. It isn't run at commit for a key that the transaction has put, removed or cleared, except to check a clear's count. For that, rules that were given before a clear are run on the keys in cleared ranges that another commit has touched.
- If a transaction's count is out of date, and a rule that it gave before that clear would panic if it ran alone now, a check may refuse it or may panic.
- A clear's count is a read of which keys in its range have an entry, as its transaction sees them, and not of their values. Another commit gets it refused, or wakes it, just when the clear would now find an entry where it found none, or none where it found one. That holds even if the total is the same, the count was ignored or its branch was given up.
- So unlike a scan, a clear reads nothing of a key that its transaction had already put or removed, or that its rules give an entry either way.
- A conflict over a clear has the cleared range in `scanned`, and is worded like a scan's.
- A limit on the retry loop counts refused commits, over the whole call. A wait neither counts nor starts the count again, even if its change had already come.
- A scan that stops at its limit has read only as far as its last entry, and one with a limit of 0 has read nothing.
- Removing a key that isn't there touches nothing, so it refuses and wakes nobody.
- A transaction that only reads is checked like any other.
- `attempt` and `or_else` panic if a branch leaves another transaction in its own one's place. They can't tell if that one is just as many branches deep, and then it keeps its own reads and writes, and has its own branch undone.
- If several keys were touched, a conflict or a wakeup names one of them.
- Waiters are named in the order that they began to wait.
- A transaction that waits without having read anything waits until it's canceled.
- If a panic or a limit stops a task that's asleep in `atomically`, `waiting_count` leaves it out at once. Later commits and waits, on any keys, remove its waiter.
