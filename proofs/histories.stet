// What transactions can do, as data that a law can take, and how to do it on a real one.

part of proved

// How a transaction's body, or one of its branches, ends.
pub type Ending = returned(Int) | waited | declined

// The calls that a body makes, each with the answer that it got and then the rest of the body. Any
// run of any body is one of these, however it chooses its calls and nests its branches.
pub type History<K: Key + Ordered + Copy + Owned, V> =
  | end(Ending)
  | get(K, V?, History<K, V>)
  | scan(Scan<K, V>, History<K, V>)
  | put(K, V, History<K, V>)
  | remove(K, History<K, V>)
  | adjust(K, fn(read V?) -> Verdict<V>, History<K, V>)
  | adjust_range(Range<K>, fn(K, V) -> Verdict<V>, History<K, V>)
  | clear(Range<K>, Int, History<K, V>)
  | attempt(History<K, V>, Ending, History<K, V>)
  | or_else(History<K, V>, History<K, V>, Ending, History<K, V>)

pub data Scan<K: Key + Ordered + Copy + Owned, V> {
  keys: Range<K>,
  limit: Size,
  order: Order,
  found: List<Entry<K, V>>,
}

data Declined {}      // Stands for any failure other than Wait.
data OtherHistory {}  // A call got a different answer, so this run has some other history.

// What another transaction may do to the store.
pub type Event<K: Key + Ordered + Copy + Owned, V: Copy + Owned> =
  | commit(Transaction<K, V>)
  | wait(Transaction<K, V>)
  | cancel(Waiter)

// Makes a history's calls on a real transaction. `writes` is what a run alone has written so far.
// The two stay in step, unless the transaction is sure to be refused.
// allow(may-not-terminate): each call is on a smaller part of the history.
fn perform<K: Key + Ordered + Copy + Owned, V: Equal + Copy + Owned>(
  store: Store<K, V>,
  edit tx: Transaction<K, V>,
  writes: ProofOnly<Writes<K, V>>,
  history: History<K, V>,
) -> Int fails Wait | Declined | OtherHistory {
  spec was_in_step = has_made(store, old tx, writes)

  claim every key: K {
    if (old tx).has_read(key) { tx.has_read(key) }
  }

  claim every key: K {
    if (old tx).would_miscount(key, store.value_of(key)) {
      tx.would_miscount(key, store.value_of(key))
    }
  }

  claim tx.has_same_start(old tx) and tx.is_in_same_branches(old tx)
  claim if store.began(tx)
      and was_in_step
      and not store.is_stale(tx)
      and not fails OtherHistory(_) {
    run_alone(store, writes, history) is some(run) and match run.ending {
      :returned(value) => succeeds and result == value and has_made(store, tx, run.writes)
      :waited => fails Wait
      :declined => fails Declined
    }
  }

  match history {
    :end(:returned(value)) => value
    :end(:waited) => fail Wait {}
    :end(:declined) => fail Declined {}
    :get(key, answer, rest) => {
      if tx.get(key) != answer { fail OtherHistory {} }
      perform(store, edit tx, writes, rest)
    }
    :scan(scan, rest) => {
      if tx.scan(scan.keys, scan.limit, scan.order) != scan.found { fail OtherHistory {} }
      perform(store, edit tx, writes, rest)
    }
    :put(key, value, rest) => {
      tx.put(key, value)
      perform(store, edit tx, proof_only(Writes<K, V>.write(writes, key, some(value))), rest)
    }
    :remove(key, rest) => {
      tx.remove(key)
      perform(store, edit tx, proof_only(Writes<K, V>.write(writes, key, none)), rest)
    }
    :adjust(key, rule, rest) => {
      tx.adjust(key, rule)
      perform(store, edit tx, proof_only(Writes<K, V>.adjust(writes, key, rule)), rest)
    }
    :adjust_range(keys, rule, rest) => {
      tx.adjust_range(keys, rule)
      perform(store, edit tx, proof_only(Writes<K, V>.adjust_range(writes, keys, rule)), rest)
    }
    :clear(keys, count, rest) => {
      if clear_in_step(store, edit tx, writes, keys) != count { fail OtherHistory {} }
      perform(store, edit tx, proof_only(Writes<K, V>.clear(writes, keys)), rest)
    }
    :attempt(branch, ending, rest) => {
      expect_ending(ending, () => tx.attempt(inner => perform(store, edit inner, writes, branch)))
      perform(store, edit tx, proof_only(kept(writes, run_alone(store, writes, branch))), rest)
    }
    :or_else(first, second, ending, rest) => {
      expect_ending(
        ending,
        () => tx.or_else(
          inner => perform(store, edit inner, writes, first),
          inner => perform(store, edit inner, writes, second),
        ),
      )

      spec run = chosen(run_alone(store, writes, first), run_alone(store, writes, second))
      perform(store, edit tx, proof_only(kept(writes, run)), rest)
    }
  }
}

// Unless its count is out of date, a clear does what it would have done alone.
fn clear_in_step<K: Key + Ordered + Copy + Owned, V: Equal + Copy + Owned>(
  store: Store<K, V>,
  edit tx: Transaction<K, V>,
  writes: ProofOnly<Writes<K, V>>,
  keys: Range<K>,
) -> Int {
  claim if has_made(store, old tx, writes) and store.began(tx) and not store.is_stale(tx) {
    has_count(store, writes, keys, result) and has_made(store, tx, :clear(writes, keys))
  }

  tx.clear(keys)
}

fn expect_ending(expected: Ending, call: fn() -> Int fails Wait | Declined | OtherHistory)
    fails OtherHistory {
  ending: Ending = Ending.returned(call()) catch problem {
    match problem {
      Wait(_) => :waited
      Declined(_) => :declined
      OtherHistory(_) => fail OtherHistory {}
    }
  }

  if ending != expected { fail OtherHistory {} }
}

spec fn has_made<K: Key + Ordered + Copy + Owned, V: Equal + Copy + Owned>(
  store: Store<K, V>,
  tx: Transaction<K, V>,
  writes: Writes<K, V>,
) -> Bool {
  every key: K {
    tx.would_write(key, store.value_of(key)) == is_written(store, writes, key)
      and identical(tx.would_leave(key, store.value_of(key)), value_after(store, writes, key))
  }
}
