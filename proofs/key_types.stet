// A generic function is only proved for the types that it's called with. So this calls each law,
// with any arguments at all, for numbers and for texts.

part of proved

pub fn laws_for_numbers(edit store: Store<Int, Int>, take law: Law<Int, Int>) {
  proved require law.is_for(store)

  law.call(edit store)
}

pub fn laws_for_texts(edit store: Store<Text, Text>, take law: Law<Text, Text>) {
  proved require law.is_for(store)

  law.call(edit store)
}

// A law, with its arguments other than the store.
pub type Law<K: Key + Ordered + Copy + Owned, V: Equal + Copy + Owned> =
  | commits_as_if_alone(History<K, V>, List<Transaction<K, V>>)
  | scan_has_one_answer(Writes<K, V>, Scan<K, V>, Scan<K, V>)
  | adjusts_unrefused(List<Adjustment<K, V>>, List<Transaction<K, V>>)
  | clears_just_its_range(Transaction<K, V>, Range<K>)
  | clears_despite_updates(Store<K, V>, Range<K>)
  | misses_no_change(Transaction<K, V>, List<Event<K, V>>)
  | never_reuses_a_waiter(Transaction<K, V>, List<Event<K, V>>)

fn Law.call(take self, edit store: Store<K, V>) {
  proved require @is_for(store)

  match take self {
    :commits_as_if_alone(history, others) => _ = commits_as_if_alone(edit store, history, others)
    :scan_has_one_answer(writes, scan, other) => {
      proof scan_has_one_answer(store, writes, scan, other)
    }
    :adjusts_unrefused(adjustments, others) =>
      _ = adjusts_unrefused(edit store, adjustments, others)
    :clears_just_its_range(tx, keys) => clears_just_its_range(edit store, tx, keys) catch _ {}
    :clears_despite_updates(earlier, keys) => {
      clears_despite_updates(earlier, edit store, keys) catch _ {}
    }
    :misses_no_change(tx, events) => _ = misses_no_change(edit store, tx, events)
    :never_reuses_a_waiter(tx, events) => _ = never_reuses_a_waiter(edit store, tx, events)
  }
}

// Two of the laws are only about a transaction that the store began.
pub spec fn Law.is_for(self, store: Store<K, V>) -> Bool {
  if self is :clears_just_its_range(tx, _) | :misses_no_change(tx, _) { store.began(tx) }
}

// `leaves_no_writes` is called apart, as the prover can't follow it in a function that has anything
// else to prove.
pub fn branch_law_for_both(edit numbers: Branching<Int, Int>, edit texts: Branching<Text, Text>) {
  numbers.call()
  texts.call()
}

// The arguments of `leaves_no_writes`.
pub data Branching<K: Key + Ordered + Copy + Owned, V: Equal + Copy + Owned> {
  store: Store<K, V>,
  tx: Transaction<K, V>,
  writes: Writes<K, V>,
  first: History<K, V>,
  second: History<K, V>?,
}

fn Branching.call(edit self) {
  _ = leaves_no_writes(@store, edit @tx, proof_only(@writes), @first, @second) catch _ { 0 }
}
