// What it means to run alone. None of this uses a Transaction.

part of proved

// The changes that a body has made so far, each after those that it holds. A write of none removes
// its key.
pub type Writes<K: Key + Ordered + Copy + Owned, V> =
  | nothing
  | write(Writes<K, V>, K, V?)
  | adjust(Writes<K, V>, K, fn(read V?) -> Verdict<V>)
  | adjust_range(Writes<K, V>, Range<K>, fn(K, V) -> Verdict<V>)
  | clear(Writes<K, V>, Range<K>)

spec data Run<K: Key + Ordered + Copy + Owned, V: Equal + Copy + Owned> {
  writes: Writes<K, V>,
  ending: Ending,
}

// Runs a body on the store's values as they are now, with these writes on top. Returns none unless
// each call gets the answer that the history has.
spec fn run_alone<K: Key + Ordered + Copy + Owned, V: Equal + Copy + Owned>(
  store: Store<K, V>,
  writes: Writes<K, V>,
  history: History<K, V>,
) -> Run<K, V>? {
  match history {
    :end(ending) => Run { writes, ending }
    :get(key, answer, rest) => {
      if value_after(store, writes, key) != answer { return none }
      run_alone(store, writes, rest)
    }
    :scan(scan, rest) => {
      if not is_right(store, writes, scan) { return none }
      run_alone(store, writes, rest)
    }
    :put(key, value, rest) => run_alone(store, Writes<K, V>.write(writes, key, some(value)), rest)
    :remove(key, rest) => run_alone(store, Writes<K, V>.write(writes, key, none), rest)
    :adjust(key, rule, rest) => run_alone(store, :adjust(writes, key, rule), rest)
    :adjust_range(keys, rule, rest) => run_alone(store, :adjust_range(writes, keys, rule), rest)
    :clear(keys, count, rest) => {
      if not has_count(store, writes, keys, count) { return none }
      run_alone(store, :clear(writes, keys), rest)
    }
    :attempt(branch, ending, rest) => {
      run = run_alone(store, writes, branch)
      if run?.ending != ending { return none }
      run_alone(store, kept(writes, run), rest)
    }
    :or_else(first, second, ending, rest) => {
      run = chosen(run_alone(store, writes, first), run_alone(store, writes, second))
      if run?.ending != ending { return none }
      run_alone(store, kept(writes, run), rest)
    }
  }
}

// The second branch counts only if the first waits.
spec fn chosen<K: Key + Ordered + Copy + Owned, V: Equal + Copy + Owned>(
  first: Run<K, V>?,
  second: Run<K, V>?,
) -> Run<K, V>? {
  if first is some(run) and run.ending is :waited { second } else { first }
}

// A branch keeps its writes only if it returns.
spec fn kept<K: Key + Ordered + Copy + Owned, V: Equal + Copy + Owned>(
  before: Writes<K, V>,
  branch: Run<K, V>?,
) -> Writes<K, V> {
  if branch is some(run) and run.ending is :returned(_) { run.writes } else { before }
}

spec fn value_after<K: Key + Ordered + Copy + Owned, V: Equal + Copy + Owned>(
  store: Store<K, V>,
  writes: Writes<K, V>,
  key: K,
) -> V? {
  earlier = writes.earlier() else return store.value_of(key)
  held = value_after(store, earlier, key)
  match writes.last_verdict(key, held) {
    :set(value) => some(value)
    :remove => none
    :leave => held
  }
}

// Whether any of the changes sets or removes the key.
spec fn is_written<K: Key + Ordered + Copy + Owned, V: Equal + Copy + Owned>(
  store: Store<K, V>,
  writes: Writes<K, V>,
  key: K,
) -> Bool {
  earlier = writes.earlier() else return false
  is_written(store, earlier, key)
    or writes.last_verdict(key, value_after(store, earlier, key)) is not :leave
}

spec fn Writes.earlier<K: Key + Ordered + Copy + Owned, V: Equal + Copy + Owned>(
  self,
) -> Writes<K, V>? {
  match self {
    :nothing => none
    :write(earlier, _, _)
      | :adjust(earlier, _, _)
      | :adjust_range(earlier, _, _)
      | :clear(earlier, _) => earlier
  }
}

// What the last change does to a key, given what that holds just before it.
spec fn Writes.last_verdict<K: Key + Ordered + Copy + Owned, V: Equal + Copy + Owned>(
  self,
  key: K,
  held: V?,
) -> Verdict<V> {
  match self {
    :write(_, target, some(value)) if target == key => :set(value)
    :write(_, target, none) if target == key => :remove
    :adjust(_, target, rule) if target == key =>
      Adjustment<K, V>.key(target, rule).answer(key, held)
    :adjust_range(_, keys, rule) if keys.has(key) and held is not none =>
      Adjustment<K, V>.range(keys, rule).answer(key, held)
    :clear(_, keys) if keys.has(key) and held is not none => :remove
    else => :leave
  }
}

// Whether the keys that have an entry in the range, listed once each, come to this many.
spec fn has_count<K: Key + Ordered + Copy + Owned, V: Equal + Copy + Owned>(
  store: Store<K, V>,
  writes: Writes<K, V>,
  keys: Range<K>,
  count: Int,
) -> Bool {
  opaque

  any found: List<K> {
    found.size == count and is_ascending(found) and every key: K {
      found.has(key) == (keys.has(key) and value_after(store, writes, key) is not none)
    }
  }
}

// A scan finds real entries, in order, and only leaves out those that lie past its limit.
spec fn is_right<K: Key + Ordered + Copy + Owned, V: Equal + Copy + Owned>(
  store: Store<K, V>,
  writes: Writes<K, V>,
  scan: Scan<K, V>,
) -> Bool {
  scan.found.size <= scan.limit
    and is_in_order(scan.found, scan.order)
    and (every entry in scan.found {
      scan.keys.has(entry.key) and value_after(store, writes, entry.key) == some(entry.value)
    })
    and every key: K {
      if is_reached(key, scan.found, scan.keys, scan.limit, scan.order)
          and value_after(store, writes, key) is not none {
        any entry in scan.found { entry.key == key }
      }
    }
}
