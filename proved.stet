// The laws that span several calls. Each is a function that makes those calls, and is only here to
// be proved.

import ./core/adjustments { Adjustment }
import ./core/range { precedes }
import ./core/snapshot { is_reached }
import ./core/sorted_keys { is_ascending }
import ./core/tree { is_in_order }
import ./optimistic { Entry, Order, Range, Store, Transaction, Verdict, Wait, Waiter }

// How a transaction's body, or one of its branches, ends.
pub type Ending = returned(Int) | waited | declined

// The calls that a body makes, each with the answer that it got and then the rest of the body. Any
// run of any body is one of these, however it chooses its calls and nests its branches.
pub type History<K: Key + Ordered + Copy + Owned, V> =
  | end(Ending)
  | get(K, V?, History<K, V>)
  | scan(Scan<K, V>, History<K, V>)
  | put(K, V, History<K, V>)
  | remove(K, History<K, V>)
  | adjust(K, fn(read V?) -> Verdict<V>, History<K, V>)
  | adjust_range(Range<K>, fn(K, V) -> Verdict<V>, History<K, V>)
  | clear(Range<K>, Int, History<K, V>)
  | attempt(History<K, V>, Ending, History<K, V>)
  | or_else(History<K, V>, History<K, V>, Ending, History<K, V>)

pub data Scan<K: Key + Ordered + Copy + Owned, V> {
  keys: Range<K>,
  limit: Size,
  order: Order,
  found: List<Entry<K, V>>,
}

data Declined {}      // Stands for any failure other than Wait.
data OtherHistory {}  // A call got a different answer, so this run has some other history.

// Committed transactions give the same results as running them one at a time, in commit order.
//
// `tx` begins before any number of other commits. If its own is accepted, then its history is just
// what would have happened had it run alone at that moment, and the store holds what that leaves.
fn commits_as_if_alone<K: Key + Ordered + Copy + Owned, V: Equal + Copy + Owned>(
  edit store: Store<K, V>,
  history: History<K, V>,
  take others: List<Transaction<K, V>>,
) -> ProofOnly<Bool> {
  claim result

  var tx = store.begin()
  for other in take others {
    invariant store.began(tx)

    _ = store.commit(other) catch _ { continue }
  }

  spec before = store
  value = perform(store, edit tx, proof_only(Writes<K, V>.nothing), history) catch _ {
    return proof_only(true)
  }

  _ = store.commit(tx) catch _ { return proof_only(true) }
  proof_only(
    run_alone(before, Writes<K, V>.nothing, history) is some(run)
      and run.ending == :returned(value)
      and every key: K {
        identical(store.value_of(key), value_after(before, run.writes, key))
          and store.differs_at(before, key)
            == (is_written(before, run.writes, key)
              and (before.value_of(key) is not none or store.value_of(key) is not none))
      }
  )
}

// Makes a history's calls on a real transaction. `writes` is what a run alone has written so far.
// The two stay in step, unless the transaction is sure to be refused.
// allow(may-not-terminate): each call is on a smaller part of the history.
fn perform<K: Key + Ordered + Copy + Owned, V: Equal + Copy + Owned>(
  store: Store<K, V>,
  edit tx: Transaction<K, V>,
  writes: ProofOnly<Writes<K, V>>,
  history: History<K, V>,
) -> Int fails Wait | Declined | OtherHistory {
  spec was_in_step = has_made(store, old tx, writes)

  claim every key: K {
    if (old tx).has_read(key) { tx.has_read(key) }
  }

  claim every key: K {
    if (old tx).would_miscount(key, store.value_of(key)) {
      tx.would_miscount(key, store.value_of(key))
    }
  }

  claim tx.has_same_start(old tx) and tx.is_in_same_branches(old tx)
  claim if store.began(tx)
      and was_in_step
      and not store.is_stale(tx)
      and not fails OtherHistory(_) {
    run_alone(store, writes, history) is some(run) and match run.ending {
      :returned(value) => succeeds and result == value and has_made(store, tx, run.writes)
      :waited => fails Wait
      :declined => fails Declined
    }
  }

  match history {
    :end(:returned(value)) => value
    :end(:waited) => fail Wait {}
    :end(:declined) => fail Declined {}
    :get(key, answer, rest) => {
      if tx.get(key) != answer { fail OtherHistory {} }
      perform(store, edit tx, writes, rest)
    }
    :scan(scan, rest) => {
      if tx.scan(scan.keys, scan.limit, scan.order) != scan.found { fail OtherHistory {} }
      perform(store, edit tx, writes, rest)
    }
    :put(key, value, rest) => {
      tx.put(key, value)
      perform(store, edit tx, proof_only(Writes<K, V>.write(writes, key, some(value))), rest)
    }
    :remove(key, rest) => {
      tx.remove(key)
      perform(store, edit tx, proof_only(Writes<K, V>.write(writes, key, none)), rest)
    }
    :adjust(key, rule, rest) => {
      tx.adjust(key, rule)
      perform(store, edit tx, proof_only(Writes<K, V>.adjust(writes, key, rule)), rest)
    }
    :adjust_range(keys, rule, rest) => {
      tx.adjust_range(keys, rule)
      perform(store, edit tx, proof_only(Writes<K, V>.adjust_range(writes, keys, rule)), rest)
    }
    :clear(keys, count, rest) => {
      if clear_in_step(store, edit tx, writes, keys) != count { fail OtherHistory {} }
      perform(store, edit tx, proof_only(Writes<K, V>.clear(writes, keys)), rest)
    }
    :attempt(branch, ending, rest) => {
      expect_ending(ending, () => tx.attempt(inner => perform(store, edit inner, writes, branch)))
      perform(store, edit tx, proof_only(kept(writes, run_alone(store, writes, branch))), rest)
    }
    :or_else(first, second, ending, rest) => {
      expect_ending(
        ending,
        () => tx.or_else(
          inner => perform(store, edit inner, writes, first),
          inner => perform(store, edit inner, writes, second),
        ),
      )

      spec run = chosen(run_alone(store, writes, first), run_alone(store, writes, second))
      perform(store, edit tx, proof_only(kept(writes, run)), rest)
    }
  }
}

// Unless its count is out of date, a clear does what it would have done alone.
fn clear_in_step<K: Key + Ordered + Copy + Owned, V: Equal + Copy + Owned>(
  store: Store<K, V>,
  edit tx: Transaction<K, V>,
  writes: ProofOnly<Writes<K, V>>,
  keys: Range<K>,
) -> Int {
  claim if has_made(store, old tx, writes) and store.began(tx) and not store.is_stale(tx) {
    has_count(store, writes, keys, result) and has_made(store, tx, :clear(writes, keys))
  }

  tx.clear(keys)
}

fn expect_ending(expected: Ending, call: fn() -> Int fails Wait | Declined | OtherHistory)
    fails OtherHistory {
  ending: Ending = Ending.returned(call()) catch problem {
    match problem {
      Wait(_) => :waited
      Declined(_) => :declined
      OtherHistory(_) => fail OtherHistory {}
    }
  }

  if ending != expected { fail OtherHistory {} }
}

spec fn has_made<K: Key + Ordered + Copy + Owned, V: Equal + Copy + Owned>(
  store: Store<K, V>,
  tx: Transaction<K, V>,
  writes: Writes<K, V>,
) -> Bool {
  every key: K {
    tx.would_write(key, store.value_of(key)) == is_written(store, writes, key)
      and identical(tx.would_leave(key, store.value_of(key)), value_after(store, writes, key))
  }
}

// A branch that's given up leaves no writes or adjustments, even in a transaction that will be
// refused.
fn leaves_no_writes<K: Key + Ordered + Copy + Owned, V: Equal + Copy + Owned>(
  store: Store<K, V>,
  edit tx: Transaction<K, V>,
  writes: ProofOnly<Writes<K, V>>,
  first: History<K, V>,
  second: History<K, V>?,
) -> Int fails Wait | Declined | OtherHistory {
  claim if fails { tx.has_same_draft(old tx) }

  other = second else return tx.attempt(inner => perform(store, edit inner, writes, first))
  tx.or_else(
    inner => perform(store, edit inner, writes, first),
    inner => perform(store, edit inner, writes, other),
  )
}

// Adjusting never gets a transaction refused, whatever is committed meanwhile.
fn adjusts_unrefused<K: Key + Ordered + Copy + Owned, V: Copy + Owned>(
  edit store: Store<K, V>,
  adjustments: [Adjustment<K, V>],
  take others: List<Transaction<K, V>>,
) -> Bool {
  claim result

  var tx = store.begin()
  for adjustment in adjustments {
    match adjustment {
      :key(key, rule) => tx.adjust(key, rule)
      :range(keys, rule) => tx.adjust_range(keys, rule)
    }
  }

  for other in take others {
    _ = store.commit(other) catch _ { continue }
  }

  _ = store.commit(tx) catch _ { return false }
  true
}

// No entry outlives a clear that commits, even one that came after `tx` began. Outside the range,
// the commit does just what it would have done without the clear.
fn clears_just_its_range<K: Key + Ordered + Copy + Owned, V: Copy + Owned>(
  edit store: Store<K, V>,
  take tx: Transaction<K, V>,
  keys: Range<K>,
) {
  proved require store.began(tx)
  claim if succeeds {
    every key: K {
      if keys.has(key) {
        store.value_of(key) is none
      } else {
        identical(store.value_of(key), (old tx).would_leave(key, (old store).value_of(key)))
          and if store.differs_at(old store, key) {
            (old tx).would_write(key, (old store).value_of(key))
          }
      }
    }
  }

  _ = tx.clear(keys)
  _ = store.commit(tx)
}

// A clear by itself is refused just when an entry has come or gone, and never for an update.
fn clears_despite_updates<K: Key + Ordered + Copy + Owned, V: Copy + Owned>(
  earlier: Store<K, V>,
  edit store: Store<K, V>,
  keys: Range<K>,
) {
  claim fails == any key: K {
    keys.has(key) and (earlier.value_of(key) is none) != ((old store).value_of(key) is none)
  }

  var tx = earlier.begin()
  _ = tx.clear(keys)
  _ = store.commit(tx)
}

// What it means to run alone. None of this uses a Transaction.

// The changes that a body has made so far, each after those that it holds. A write of none removes
// its key.
pub type Writes<K: Key + Ordered + Copy + Owned, V> =
  | nothing
  | write(Writes<K, V>, K, V?)
  | adjust(Writes<K, V>, K, fn(read V?) -> Verdict<V>)
  | adjust_range(Writes<K, V>, Range<K>, fn(K, V) -> Verdict<V>)
  | clear(Writes<K, V>, Range<K>)

spec data Run<K: Key + Ordered + Copy + Owned, V: Equal + Copy + Owned> {
  writes: Writes<K, V>,
  ending: Ending,
}

// Runs a body on the store's values as they are now, with these writes on top. Returns none unless
// each call gets the answer that the history has.
spec fn run_alone<K: Key + Ordered + Copy + Owned, V: Equal + Copy + Owned>(
  store: Store<K, V>,
  writes: Writes<K, V>,
  history: History<K, V>,
) -> Run<K, V>? {
  match history {
    :end(ending) => Run { writes, ending }
    :get(key, answer, rest) => {
      if value_after(store, writes, key) != answer { return none }
      run_alone(store, writes, rest)
    }
    :scan(scan, rest) => {
      if not is_right(store, writes, scan) { return none }
      run_alone(store, writes, rest)
    }
    :put(key, value, rest) => run_alone(store, Writes<K, V>.write(writes, key, some(value)), rest)
    :remove(key, rest) => run_alone(store, Writes<K, V>.write(writes, key, none), rest)
    :adjust(key, rule, rest) => run_alone(store, :adjust(writes, key, rule), rest)
    :adjust_range(keys, rule, rest) => run_alone(store, :adjust_range(writes, keys, rule), rest)
    :clear(keys, count, rest) => {
      if not has_count(store, writes, keys, count) { return none }
      run_alone(store, :clear(writes, keys), rest)
    }
    :attempt(branch, ending, rest) => {
      run = run_alone(store, writes, branch)
      if run?.ending != ending { return none }
      run_alone(store, kept(writes, run), rest)
    }
    :or_else(first, second, ending, rest) => {
      run = chosen(run_alone(store, writes, first), run_alone(store, writes, second))
      if run?.ending != ending { return none }
      run_alone(store, kept(writes, run), rest)
    }
  }
}

// The second branch counts only if the first waits.
spec fn chosen<K: Key + Ordered + Copy + Owned, V: Equal + Copy + Owned>(
  first: Run<K, V>?,
  second: Run<K, V>?,
) -> Run<K, V>? {
  if first is some(run) and run.ending is :waited { second } else { first }
}

// A branch keeps its writes only if it returns.
spec fn kept<K: Key + Ordered + Copy + Owned, V: Equal + Copy + Owned>(
  before: Writes<K, V>,
  branch: Run<K, V>?,
) -> Writes<K, V> {
  if branch is some(run) and run.ending is :returned(_) { run.writes } else { before }
}

spec fn value_after<K: Key + Ordered + Copy + Owned, V: Equal + Copy + Owned>(
  store: Store<K, V>,
  writes: Writes<K, V>,
  key: K,
) -> V? {
  earlier = writes.earlier() else return store.value_of(key)
  held = value_after(store, earlier, key)
  match writes.last_verdict(key, held) {
    :set(value) => some(value)
    :remove => none
    :leave => held
  }
}

// Whether any of the changes sets or removes the key.
spec fn is_written<K: Key + Ordered + Copy + Owned, V: Equal + Copy + Owned>(
  store: Store<K, V>,
  writes: Writes<K, V>,
  key: K,
) -> Bool {
  earlier = writes.earlier() else return false
  is_written(store, earlier, key)
    or writes.last_verdict(key, value_after(store, earlier, key)) is not :leave
}

spec fn Writes.earlier<K: Key + Ordered + Copy + Owned, V: Equal + Copy + Owned>(
  self,
) -> Writes<K, V>? {
  match self {
    :nothing => none
    :write(earlier, _, _)
      | :adjust(earlier, _, _)
      | :adjust_range(earlier, _, _)
      | :clear(earlier, _) => earlier
  }
}

// What the last change does to a key, given what that holds just before it.
spec fn Writes.last_verdict<K: Key + Ordered + Copy + Owned, V: Equal + Copy + Owned>(
  self,
  key: K,
  held: V?,
) -> Verdict<V> {
  match self {
    :write(_, target, some(value)) if target == key => :set(value)
    :write(_, target, none) if target == key => :remove
    :adjust(_, target, rule) if target == key =>
      Adjustment<K, V>.key(target, rule).answer(key, held)
    :adjust_range(_, keys, rule) if keys.has(key) and held is not none =>
      Adjustment<K, V>.range(keys, rule).answer(key, held)
    :clear(_, keys) if keys.has(key) and held is not none => :remove
    else => :leave
  }
}

// Whether the keys that have an entry in the range, listed once each, come to this many.
spec fn has_count<K: Key + Ordered + Copy + Owned, V: Equal + Copy + Owned>(
  store: Store<K, V>,
  writes: Writes<K, V>,
  keys: Range<K>,
  count: Int,
) -> Bool {
  opaque

  any found: List<K> {
    found.size == count and is_ascending(found) and every key: K {
      found.has(key) == (keys.has(key) and value_after(store, writes, key) is not none)
    }
  }
}

// A scan finds real entries, in order, and only leaves out those that lie past its limit.
spec fn is_right<K: Key + Ordered + Copy + Owned, V: Equal + Copy + Owned>(
  store: Store<K, V>,
  writes: Writes<K, V>,
  scan: Scan<K, V>,
) -> Bool {
  scan.found.size <= scan.limit
    and is_in_order(scan.found, scan.order)
    and (every entry in scan.found {
      scan.keys.has(entry.key) and value_after(store, writes, entry.key) == some(entry.value)
    })
    and every key: K {
      if is_reached(key, scan.found, scan.keys, scan.limit, scan.order)
          and value_after(store, writes, key) is not none {
        any entry in scan.found { entry.key == key }
      }
    }
}

// That leaves no room: a scan has only one right answer.
proof fn scan_has_one_answer<K: Key + Ordered + Copy + Owned, V: Equal + Copy + Owned>(
  store: Store<K, V>,
  writes: Writes<K, V>,
  scan: Scan<K, V>,
  other: Scan<K, V>,
) {
  spec are_right = is_right(store, writes, scan) and is_right(store, writes, other)
  spec ask_alike = (scan.keys, scan.limit, scan.order) == (other.keys, other.limit, other.order)

  claim if ask_alike and are_right { scan.found == other.found }

  if ask_alike and are_right { scans_agree(scan.found, other.found, scan.limit, scan.order) }
}

// Two scans are equal if each has all of the other's entries, up to where it stopped.
proof fn scans_agree<K: Key + Ordered + Copy + Owned, V: Equal + Copy + Owned>(
  first: [Entry<K, V>],
  second: [Entry<K, V>],
  limit: Size,
  order: Order,
) {
  require is_in_order(first, order),
    is_in_order(second, order),
    first.size <= limit,
    second.size <= limit
  require keeps_up(first, second, limit, order), keeps_up(second, first, limit, order)
  claim first == second

  if first.size > 0 and second.size > 0 { scans_agree(first[1..], second[1..], limit - 1, order) }
}

spec fn keeps_up<K: Key + Ordered + Copy + Owned, V: Equal + Copy + Owned>(
  scan: [Entry<K, V>],
  other: [Entry<K, V>],
  limit: Size,
  order: Order,
) -> Bool {
  every entry in other {
    scan.has(entry)
      or (scan.size == limit and every found in scan { precedes(found.key, entry.key, order) })
  }
}

// What another transaction may do to the store.
pub type Event<K: Key + Ordered + Copy + Owned, V: Copy + Owned> =
  | commit(Transaction<K, V>)
  | wait(Transaction<K, V>)
  | cancel(Waiter)

// Waiting transactions never miss a relevant change.
//
// `tx` may have begun many commits ago, and other transactions do anything after its wait. Unless
// it has been turned back or named by then, each key that it read still has the value that it began
// with, and its clears would find the same entries.
fn misses_no_change<K: Key + Ordered + Copy + Owned, V: Copy + Owned>(
  edit store: Store<K, V>,
  take tx: Transaction<K, V>,
  take events: List<Event<K, V>>,
) -> ProofOnly<Bool> {
  spec sleeper = old tx

  proved require store.began(tx)
  claim result

  waiter = store.wait(tx) catch _ { return proof_only(true) }
  for event in take events {
    invariant store.is_waiting(waiter) and store.has_counts_of(waiter, sleeper)
    invariant every key: K {
      if sleeper.has_read(key) { store.awaits(waiter, key) }
    }

    invariant store.began(sleeper) and not store.is_stale(sleeper)

    match take event {
      :commit(other) => {
        spec before = store
        wakeups = store.commit(other) catch _ { continue }
        if wakeups.any(wakeup => wakeup.waiter == waiter) { return proof_only(true) }
        proof stays_fresh(before, store, waiter, sleeper)
      }
      :wait(other) => _ = store.wait(other) catch _ { continue }
      :cancel(other) => if other != waiter { _ = store.cancel(other) }
    }
  }

  proof_only(
    store.is_waiting(waiter) and every key: K {
      not sleeper.would_miscount(key, store.value_of(key))
        and if sleeper.has_read(key) { identical(store.value_of(key), sleeper.began_with(key)) }
    }
  )
}

// A commit compares a key's values before and after itself, and not with the one that the waiter
// began with. That's enough, since the waiter's clears couldn't tell the two earlier ones apart.
proof fn stays_fresh<K: Key + Ordered + Copy + Owned, V: Copy + Owned>(
  before: Store<K, V>,
  after: Store<K, V>,
  waiter: Waiter,
  sleeper: Transaction<K, V>,
) {
  require before.began(sleeper), not before.is_stale(sleeper), before.has_counts_of(waiter, sleeper)
  require every key: K {
    not after.has_disturbed(before, waiter, key)
      and (before.awaits(waiter, key) or not sleeper.has_read(key))
      and (after.differs_at(before, key) or identical(after.value_of(key), before.value_of(key)))
  }

  claim not after.is_stale(sleeper)

  prove every key: K { not sleeper.would_miscount(key, before.value_of(key)) }
  prove every key: K { not sleeper.would_miscount(key, after.value_of(key)) }
}

// A store never gives out the same waiter twice, and a waiter that has gone stays gone.
//
// A task that has been woken may not run until much later. If its waiter had been given to another
// by then, it would go back to sleep, or cancel the other's wait.
fn never_reuses_a_waiter<K: Key + Ordered + Copy + Owned, V: Copy + Owned>(
  edit store: Store<K, V>,
  take tx: Transaction<K, V>,
  take events: List<Event<K, V>>,
) -> ProofOnly<Bool> {
  claim result

  waiter = store.wait(tx) catch _ { return proof_only(true) }
  var has_gone = false
  for event in take events {
    invariant store.has_given(waiter) and store.is_waiting(waiter) != has_gone

    match take event {
      :commit(other) => {
        wakeups = store.commit(other) catch _ { continue }
        if wakeups.any(wakeup => wakeup.waiter == waiter) {
          if has_gone { return proof_only(false) }
          has_gone = true
        }
      }
      :wait(other) => {
        next = store.wait(other) catch _ { continue }
        if next == waiter { return proof_only(false) }
      }
      :cancel(other) => {
        _ = store.cancel(other)
        if other == waiter { has_gone = true }
      }
    }
  }

  proof_only(store.is_waiting(waiter) != has_gone)
}

// A generic function is proved for the types that it's called with.

pub fn laws_for_numbers(
  history: History<Int, Int>,
  scans: [Scan<Int, Int>; 2],
  writes: ProofOnly<Writes<Int, Int>>,
  take others: List<Transaction<Int, Int>>,
  edit store: Store<Int, Int>,
  take tx: Transaction<Int, Int>,
  take events: List<Event<Int, Int>>,
  take later_events: List<Event<Int, Int>>,
  adjustments: [Adjustment<Int, Int>],
  take rivals: List<Transaction<Int, Int>>,
) {
  proved require store.began(tx)

  _ = misses_no_change(edit store, tx, events)
  _ = never_reuses_a_waiter(edit store, store.begin(), later_events)
  _ = commits_as_if_alone(edit store, history, others)
  _ = adjusts_unrefused(edit store, adjustments, rivals)
  proof scan_has_one_answer(store, writes, scans[0], scans[1])
}

// This law is called apart, as the prover can't follow it in a function that has steps of its own.
pub fn branch_law_for_numbers(
  store: Store<Int, Int>,
  edit open: Transaction<Int, Int>,
  writes: ProofOnly<Writes<Int, Int>>,
  history: History<Int, Int>,
  alternative: History<Int, Int>?,
) {
  _ = leaves_no_writes(store, edit open, writes, history, alternative) catch _ { 0 }
}

pub fn clearing_laws_for_numbers(
  earlier: Store<Int, Int>,
  edit store: Store<Int, Int>,
  take tx: Transaction<Int, Int>,
  keys: Range<Int>,
) {
  proved require store.began(tx)

  clears_just_its_range(edit store, tx, keys) catch _ {}
  clears_despite_updates(earlier, edit store, keys) catch _ {}
}

pub fn laws_for_texts(
  history: History<Text, Text>,
  scans: [Scan<Text, Text>; 2],
  writes: ProofOnly<Writes<Text, Text>>,
  take others: List<Transaction<Text, Text>>,
  edit store: Store<Text, Text>,
  take tx: Transaction<Text, Text>,
  take events: List<Event<Text, Text>>,
  take later_events: List<Event<Text, Text>>,
  adjustments: [Adjustment<Text, Text>],
  take rivals: List<Transaction<Text, Text>>,
) {
  proved require store.began(tx)

  _ = misses_no_change(edit store, tx, events)
  _ = never_reuses_a_waiter(edit store, store.begin(), later_events)
  _ = commits_as_if_alone(edit store, history, others)
  _ = adjusts_unrefused(edit store, adjustments, rivals)
  proof scan_has_one_answer(store, writes, scans[0], scans[1])
}

pub fn branch_law_for_texts(
  store: Store<Text, Text>,
  edit open: Transaction<Text, Text>,
  writes: ProofOnly<Writes<Text, Text>>,
  history: History<Text, Text>,
  alternative: History<Text, Text>?,
) {
  _ = leaves_no_writes(store, edit open, writes, history, alternative) catch _ { 0 }
}

pub fn clearing_laws_for_texts(
  earlier: Store<Text, Text>,
  edit store: Store<Text, Text>,
  take tx: Transaction<Text, Text>,
  keys: Range<Text>,
) {
  proved require store.began(tx)

  clears_just_its_range(edit store, tx, keys) catch _ {}
  clears_despite_updates(earlier, edit store, keys) catch _ {}
}
