// Transactions over ordered keys in memory, which take no locks and are checked when they commit.
//
// A transaction reads the store as it was at `begin`, and keeps its writes to itself. `commit`
// makes them all at once, unless a later commit has spoiled something that the transaction read.
//
// Any touch of a key spoils a get or a scan of it. A clear only reads which keys have an entry, so
// it's spoiled when one comes or goes. An update leaves it alone, unless a rule that was given
// before the clear turns that update into an entry that comes or goes.

pub module

import ./core/adjustments { Adjustment }
import ./core/counts { Counts }
import ./core/draft { Draft }
import ./core/miscounts
import ./core/range
import ./core/reads { Reads }
import ./core/snapshot { Snapshot, is_reached }
import ./core/tree
import ./core/waiters { Waiters, is_named, is_oldest_first }

pub type Bound<K> = range.Bound<K>
pub type Range<K: Key + Ordered + Copy + Owned> = range.Range<K>
pub type Order = range.Order
pub type Entry<K, V> = tree.Entry<K, V>
pub type Change = snapshot.Change
pub type Verdict<V> = adjustments.Verdict<V>
pub type Waiter = waiters.Waiter
pub type Wakeup<K> = waiters.Wakeup<K>

// Why a transaction was refused: a later commit made this change to a key that it had read.
pub data Conflict<K: Key + Ordered + Copy + Owned> {
  key: K,
  change: Change,

  // The scanned or cleared range that held the key, unless it was read by `get`. Scans that overlap
  // count as one.
  scanned: Range<K>? = none,
}

Conflict<K: Key + Ordered + Copy + Owned + Shown> is Shown {
  fn text(self) -> Text {
    match @scanned {
      none => "{@key} was read, and then {@change.name} by another commit"
      some(keys) => "{keys} was scanned, and then {@key} was {@change.name} by another commit"
    }
  }
}

// A branch fails with this to say that it can't go on until something that it read has changed.
pub data Wait {}

// The committed keys and values, and the transactions that are waiting for them to change.
pub type Store<K: Key + Ordered + Copy + Owned, V: Copy + Owned> {
  committed: Snapshot<K, V>,
  waiting: Waiters<K, V>,
}
  // The store remembers which waiters it has given out, and one that has gone never comes back.
  claim every pub method {
    every waiter: Waiter {
      if (old self).has_given(waiter) {
        @has_given(waiter) and ((old self).is_waiting(waiter) or not @is_waiting(waiter))
      }
    }
  }

// To abandon a transaction, just drop it. If it's handed to a store that didn't begin it, then each
// key counts as touched unless both stores got it from the same write, or neither has it.
pub unique type Transaction<K: Key + Ordered + Copy + Owned, V: Copy + Owned> {
  draft: Draft<K, V>,
  reads: Reads<K>,
  counts: Counts<K, V>,

  // The draft as each running branch found it. These are kept here, and not in `attempt`, so that
  // writes stay with the reads that led to them, even if a branch moves its transaction elsewhere.
  before_branches: List<Draft<K, V>> = [],
}
  claim @counts.leads_to(@draft)
  claim every earlier in @before_branches { earlier.leads_to(@draft) }
  claim every j in 0..@before_branches.size {
    every i in 0..j { @before_branches[i].leads_to(@before_branches[j]) }
  }

// The range of the texts that start with `prefix`.
pub fn with_prefix(prefix: Str) -> Range<Text> { range.with_prefix(prefix) }

pub fn Store.new() -> Store<K, V> {
  claim every key: K { result.value_of(key) is none }
  claim every waiter: Waiter { not result.is_waiting(waiter) }

  Store { committed: Snapshot.new(), waiting: Waiters.new() }
}

// Returns a copy of a key's committed value, outside any transaction.
pub fn Store.get(self, key: K) -> V? {
  claim identical(result, @value_of(key))

  (try @committed.get(key)).into_owned()
}

// Opens a transaction, in constant time.
pub fn Store.begin(self) -> Transaction<K, V> {
  claim @began(result) and result.has_never_cleared()
  claim every key: K {
    identical(result.sees(key), @value_of(key))
      and not result.has_read(key)
      and not result.has_written(key)
      and result.has_left_alone(key)
      and not @has_touched(result, key)
  }

  Transaction { draft: Draft.new(@committed), reads: Reads {}, counts: Counts.new() }
}

// Makes all of a transaction's writes and adjustments, or fails and makes none. Returns the waiters
// that got or scanned a key which this touched, or whose clears would now count one differently,
// which an update seldom causes. The longest wait is first. Each is named only once, so don't drop
// them.
pub fn Store.commit(edit self, take tx: Transaction<K, V>) -> List<Wakeup<K>> fails Conflict<K>
    uses Random {
  claim fails == (old self).is_stale(old tx)
  claim if fails { identical(self, old self) }
  claim if succeeds {
    every key: K {
      identical(@value_of(key), (old tx).would_leave(key, (old self).value_of(key)))
    }
  }

  // Each write touches its key, unless it removes one that wasn't there.
  claim if succeeds {
    every key: K {
      @differs_at(old self, key)
        == ((old tx).would_write(key, (old self).value_of(key))
          and ((old self).value_of(key) is not none or @value_of(key) is not none))
    }
  }

  // The writes carry a number that's drawn for them, so no other store's can pass for them.
  claim if succeeds {
    any Random.below(limit) returned tag {
      limit >= 1 << 62 and every key: K {
        if (old tx).would_write(key, (old self).value_of(key)) { @committed.is_tagged(key, tag) }
      }
    }
  }

  // Other open transactions, from any start, are only affected in the keys that this one wrote.
  claim every start: Snapshot<K, V> {
    if (old @committed).follows(start) { @committed.follows(start) }
  }

  claim every start: Snapshot<K, V> {
    every key: K {
      if @committed.differs_at(start, key) {
        (old @committed).differs_at(start, key)
          or (old tx).would_write(key, (old self).value_of(key))
      }
    }
  }

  claim if fails Conflict(conflict) { @is_to_blame(conflict, old tx) }

  claim if succeeds { is_oldest_first(result) }

  // A waiter is named exactly if this spoiled something that it read. The others go on waiting.
  claim if succeeds {
    every wakeup in result { @has_disturbed(old self, wakeup.waiter, wakeup.key) }
  }

  claim if succeeds {
    every waiter: Waiter {
      every key: K {
        if @has_disturbed(old self, waiter, key) { is_named(waiter, result) }
      }
    }
  }

  claim if succeeds {
    every waiter: Waiter {
      if is_named(waiter, result) { not @is_waiting(waiter) } else { @keeps_wait(old self, waiter) }
    }
  }

  @check(tx)

  // Writing in place is faster, and only a waiter that cleared needs the old values.
  tag = new_tag()
  if not @waiting.has_clearers() {
    touched = tx.draft.apply_to(edit @committed, tag)
    return @waiting.wake_readers(touched)
  }

  // Waking may run such a waiter's rules, so the writes are kept aside until that's done.
  var next = @committed
  touched = tx.draft.apply_to(edit next, tag)
  wakeups = @waiting.wake(touched, @committed, next)
  @committed = next
  wakeups
}

// Ends a transaction that can't go on, and drops its writes and adjustments. The first commit that
// touches a key that it got or scanned, or that its clears would then count differently, will name
// the waiter that this returns. An update to an entry that it only cleared usually won't. If such a
// commit has already come, this fails, and the transaction should be run again at once.
pub fn Store.wait(edit self, take tx: Transaction<K, V>) -> Waiter fails Conflict<K> uses Random {
  claim fails == (old self).is_stale(old tx)
  claim if fails Conflict(conflict) { identical(self, old self) and @is_to_blame(conflict, old tx) }
  claim identical(@committed, old @committed)
  claim if succeeds {
    @is_waiting(result)
      and not (old self).is_waiting(result)
      and @has_counts_of(result, old tx)
      and every key: K { @awaits(result, key) == (old tx).has_read(key) }
  }

  claim if succeeds { @has_given(result) and not (old self).has_given(result) }
  claim if succeeds {
    every other: Waiter {
      if (old self).has_given(other) { other.id < result.id }
    }
  }

  // The waiter carries a number that's drawn for it, so no other store's can pass for it.
  claim if succeeds {
    any Random.below(limit) returned tag { limit >= 1 << 62 and result.is_tagged(tag) }
  }

  claim if succeeds {
    every other: Waiter { other == result or @keeps_wait(old self, other) }
  }

  @check(tx)

  // Every later commit looks at each of the waiter's ranges, so they should be few.
  reads = (take tx.reads).with_merged_ranges()
  counts = (take tx.counts).with_merged_ranges()
  @waiting.add(reads, counts, new_tag())
}

// Marks a commit's writes, or a waiter, as different from any that another store has.
fn new_tag() -> Int { Random.below(Int.max_value()) }

// Returns false once a commit has named the waiter, or it has been canceled.
pub fn Store.is_waiting(self, waiter: Waiter) -> Bool { @waiting.has(waiter) }

// Forgets a waiter. Returns false if it was no longer waiting.
pub fn Store.cancel(edit self, waiter: Waiter) -> Bool {
  claim result == (old self).is_waiting(waiter) and not @is_waiting(waiter)
  claim identical(@committed, old @committed)
  claim every other: Waiter { other == waiter or @keeps_wait(old self, other) }

  @waiting.remove(waiter)
}

// Fails if `commit` would, which lets a long transaction give up early.
pub fn Store.check(self, tx: Transaction<K, V>) fails Conflict<K> {
  claim fails == @is_stale(tx)
  claim if fails Conflict(conflict) { @is_to_blame(conflict, tx) }

  // Whatever passes has read nothing but the values that the store has now.
  claim if succeeds and @began(tx) {
    every key: K {
      if tx.has_read(key) { identical(tx.began_with(key), @value_of(key)) }
    }
  }

  claim if succeeds and @began(tx) {
    every key: K { not tx.would_miscount(key, @value_of(key)) }
  }

  for key in tx.reads.keys {
    if @committed.change_since(tx.draft.base, key) is some(change) { fail Conflict { key, change } }
  }

  // Taking a queue's entries one by one scans ever longer ranges, which are checked just once.
  ranges = range.merged(tx.reads.ranges)
  for at, scanned in ranges {
    invariant every key: K {
      if range.is_in_any(key, ranges[..at]) { not @has_touched(tx, key) }
    }

    if @committed.first_change_since(tx.draft.base, scanned) is some((key, change)) {
      fail Conflict { key, change, scanned }
    }
  }

  prove every key: K {
    if tx.reads.keys.has(key) { not @has_touched(tx, key) }
  }

  if miscounts.find_for_check(tx.counts, tx.draft.base, @committed) is some(found) {
    change = @committed.change_since(tx.draft.base, found.key)
      else panic("only a touched key is miscounted")
    fail Conflict { key: found.key, change, scanned: found.cleared }
  }
}

// Returns a copy of a key's value, as this transaction sees it. Finding none counts as a read too.
pub fn Transaction.get(edit self, key: K) -> V? {
  claim identical(result, @sees(key)) and identical(@draft, old @draft)
  claim identical(@counts, old @counts)
  claim every other: K {
    @has_read(other) == ((old self).has_read(other) or (other == key and not @has_written(key)))
  }

  // Reading back its own write doesn't depend on any other transaction.
  if not @draft.writes.has(key) { _ = @reads.keys.add(key) }
  (try @draft.view.get(key)).into_owned()
}

// Returns copies of the entries in a range, as this transaction sees them. That reads the gaps
// between them too. If it stops at `limit` entries, what lies past the last one isn't read.
pub fn Transaction.scan(
  edit self,
  keys: Range<K>,
  limit: Size = Size.largest(),
  order: Order = :ascending,
) -> List<Entry<K, V>> {
  claim @draft.view.is_scan(result, keys, limit, order) and identical(@draft, old @draft)
  claim identical(@counts, old @counts)
  claim every key: K {
    @has_read(key) == ((old self).has_read(key) or is_reached(key, result, keys, limit, order))
  }

  entries = @draft.view.scan(keys, limit, order)
  if entries.size < limit {
    @reads.ranges.push(keys)
  } else if entries.last() is some(last) {
    @reads.ranges.push(keys.up_to(last.key, order))
  }

  entries
}

// Sets a key's value, without reading it.
pub fn Transaction.put(edit self, key: K, take value: V) {
  claim identical(@sees(key), some(old value)) and @has_only_written(old self, key)

  @draft.write(key, Frozen.of(value))
}

// Removes a key if it's there, without reading it.
pub fn Transaction.remove(edit self, key: K) {
  claim @sees(key) is none and @has_only_written(old self, key)

  @draft.write(key, none)
}

// Removes every entry in a range, and returns how many there were. That reads which keys have an
// entry, but not their values, so another commit may update them.
pub fn Transaction.clear(edit self, keys: Range<K>) -> Size {
  claim (old @draft).view.has_count(keys, result)
  claim identical(@reads, old @reads) and @has_same_start(old self)

  // Each entry in the range is removed, and nothing is done to any other key.
  claim every key: K {
    every current: V? {
      if keys.has(key) and (old self).sees(key) is not none {
        @has_written(key) and @would_leave(key, current) is none
      } else {
        @has_written(key) == (old self).has_written(key)
          and @would_write(key, current) == (old self).would_write(key, current)
          and identical(@would_leave(key, current), (old self).would_leave(key, current))
      }
    }
  }

  // All that it reads of a key in the range is whether there's an entry to remove.
  claim every key: K {
    every current: V? {
      @would_miscount(key, current)
        == ((old self).would_miscount(key, current)
          or (keys.has(key)
            and ((old self).would_leave(key, current) is none) != ((old self).sees(key) is none)))
    }
  }

  @counts.record_clear(keys, @draft, @before_branches)
  @draft.clear(keys)
}

// Has the commit change a key as `rule` says, given what the key holds then. This isn't a read. The
// rule is also run now, so that later gets and scans see what it makes of the value seen here.
pub fn Transaction.adjust(edit self, take key: K, take rule: fn(read V?) -> Verdict<V>) {
  claim @has_only_adjusted(old self, :key(old key, old rule))

  @draft.adjust(:key(key, rule))
}

// Likewise, for each entry that's in the range at commit, even one added since `begin`.
pub fn Transaction.adjust_range(edit self, take keys: Range<K>, take rule: fn(K, V) -> Verdict<V>) {
  claim @has_only_adjusted(old self, :range(old keys, old rule))

  @draft.adjust(:range(keys, rule))
}

// Runs a branch, and undoes its writes and adjustments if it fails. What it read still counts as
// read, since that's why it failed. The branch mustn't put another transaction in this one's place.
pub fn Transaction.attempt<K: Key + Ordered + Copy + Owned, V: Copy + Owned, T: Owned, E>(
  edit self,
  branch: fn(edit Transaction<K, V>) -> T fails E,
) -> T fails E {
  @before_branches.push(@draft)
  depth = @before_branches.size
  outcome = branch(edit self) catch problem {
    @go_back_to(@leave_branch(depth))
    fail problem
  }

  _ = @leave_branch(depth)
  outcome
}

// Returns the draft as the branch found it.
fn Transaction.leave_branch(edit self, depth: Int) -> Draft<K, V> {
  if @before_branches.size != depth { panic("a branch replaced its transaction") }
  @before_branches.remove(depth - 1)
}

fn Transaction.go_back_to(edit self, take earlier: Draft<K, V>) {
  proved require earlier.leads_to(@draft)
  proved require every outer in @before_branches { outer.leads_to(earlier) }
  claim identical(@draft, old earlier)
  claim identical(@reads, old @reads) and @is_in_same_branches(old self)
  claim @counts.is_like(old @counts)

  @counts.go_back_to(earlier, @draft)
  @draft = earlier
}

// Attempts `first`, and if that fails with Wait, attempts `second` in its place. If both wait then
// so does this, for a change to anything that either of them read.
pub fn Transaction.or_else<K: Key + Ordered + Copy + Owned, V: Copy + Owned, T: Owned, E>(
  edit self,
  first: fn(edit Transaction<K, V>) -> T fails Wait | E,
  second: fn(edit Transaction<K, V>) -> T fails Wait | E,
) -> T fails Wait | E {
  @attempt(first) catch Wait { @attempt(second) }
}

// The claims above are written in terms of these definitions, which are never compiled.

pub spec fn Store.value_of(self, key: K) -> V? { @committed.value_of(key)?.value }

// Whether the transaction could have come from this store, now or some commits ago.
pub spec fn Store.began(self, tx: Transaction<K, V>) -> Bool { @committed.follows(tx.draft.base) }

// Whether a commit since the transaction began has added, overwritten or removed this key.
pub spec fn Store.has_touched(self, tx: Transaction<K, V>, key: K) -> Bool {
  @committed.differs_at(tx.draft.base, key)
}

pub spec fn Store.differs_at(self, earlier: Store<K, V>, key: K) -> Bool {
  @committed.differs_at(earlier.committed, key)
}

pub spec fn Store.has_given(self, waiter: Waiter) -> Bool { @waiting.has_given(waiter) }

pub spec fn Store.awaits(self, waiter: Waiter, key: K) -> Bool { @waiting.awaits(waiter, key) }

pub spec fn Store.keeps_wait(self, earlier: Store<K, V>, waiter: Waiter) -> Bool {
  @waiting.keeps(earlier.waiting, waiter)
}

// Whether the waiter is watching just what the transaction's clears counted.
pub spec fn Store.has_counts_of(self, waiter: Waiter, tx: Transaction<K, V>) -> Bool {
  every key: K {
    every first: V? {
      every second: V? {
        @waiting.tells_apart(waiter, key, first, second)
          == tx.counts.tells_apart(key, first, second)
      }
    }
  }
}

// Whether a key was touched, and the waiter got or scanned it, or would now count it differently.
pub spec fn Store.has_disturbed(self, earlier: Store<K, V>, waiter: Waiter, key: K) -> Bool {
  @differs_at(earlier, key) and earlier.waiting.is_due(waiter, key, earlier.committed, @committed)
}

// Likewise, for an open transaction.
pub spec fn Store.has_spoiled(self, tx: Transaction<K, V>, key: K) -> Bool {
  @has_touched(tx, key) and (tx.has_read(key) or tx.would_miscount(key, @value_of(key)))
}

pub spec fn Store.is_stale(self, tx: Transaction<K, V>) -> Bool {
  any key: K { @has_spoiled(tx, key) }
}

pub spec fn Store.is_to_blame(self, conflict: Conflict<K>, tx: Transaction<K, V>) -> Bool {
  @has_spoiled(tx, conflict.key)
    and @committed.is_explained(tx.draft.base, conflict.key, conflict.change)
    and if conflict.scanned is some(keys) {
      keys.has(conflict.key) and every key: K {
        if keys.has(key) { tx.has_read(key) or tx.counts.covers(key) }
      }
    }
}

pub spec fn Transaction.began_with(self, key: K) -> V? { @draft.base.value_of(key)?.value }

pub spec fn Transaction.has_same_start(self, other: Transaction<K, V>) -> Bool {
  identical(@draft.base, other.draft.base)
}

pub spec fn Transaction.has_same_draft(self, other: Transaction<K, V>) -> Bool {
  identical(@draft, other.draft)
}

pub spec fn Transaction.is_in_same_branches(self, other: Transaction<K, V>) -> Bool {
  identical(@before_branches, other.before_branches)
}

pub spec fn Transaction.sees(self, key: K) -> V? { @draft.view.value_of(key)?.value }

// Whether a get or a scan has read the key. A clear's count is a read too, but not of the key's
// value, so it's left out here, and `would_miscount` says what it depends on.
pub spec fn Transaction.has_read(self, key: K) -> Bool { @reads.covers(key) }

pub spec fn Transaction.has_never_cleared(self) -> Bool {
  @counts.is_empty() and every key: K { not @counts.covers(key) }
}

// Whether one of its clears would have counted a key differently, had that held `current`.
pub spec fn Transaction.would_miscount(self, key: K, current: V?) -> Bool {
  @counts.tells_apart(key, @began_with(key), current)
}

// Whether it has put or removed the key, so that its value no longer depends on the store.
pub spec fn Transaction.has_written(self, key: K) -> Bool { @draft.writes.holds(key) }

// What its commit would leave in a key that holds `current`.
pub spec fn Transaction.would_leave(self, key: K, current: V?) -> V? {
  @draft.would_leave(key, current)
}

// Whether its commit would set or remove a key that holds `current`.
pub spec fn Transaction.would_write(self, key: K, current: V?) -> Bool {
  @draft.would_write(key, current)
}

spec fn Transaction.has_left_alone(self, key: K) -> Bool {
  every current: V? {
    not @would_write(key, current) and identical(@would_leave(key, current), current)
  }
}

spec fn Transaction.has_only_written(self, before: Transaction<K, V>, key: K) -> Bool {
  @has_written(key)
    and identical(@reads, before.reads)
    and identical(@counts, before.counts)
    and identical(@draft.base, before.draft.base)
    and identical(@draft.adjustments, before.draft.adjustments)
    and every other: K {
      other == key
        or (identical(@sees(other), before.sees(other))
          and @has_written(other) == before.has_written(other))
    }
}

spec fn Transaction.has_only_adjusted(
  self,
  before: Transaction<K, V>,
  adjustment: Adjustment<K, V>,
) -> Bool {
  identical(@reads, before.reads)
    and identical(@counts, before.counts)
    and identical(@draft.base, before.draft.base)
    and identical(@draft.adjustments.all(), before.draft.adjustments.all() + [adjustment])
    and every key: K {
      identical(@sees(key), adjustment.value_after(key, before.sees(key)))
        and @has_written(key) == before.has_written(key)
    }
}
