// Changes that are worked out from what a key holds, so that they can be made again at commit.

import ./range { Range }
import ./snapshot { Snapshot }

// What a rule does to a key.
pub type Verdict<V> = set(V) | remove | leave

pub type Adjustment<K: Key + Ordered + Copy + Owned, V: Copy + Owned> =
  | key(K, fn(read V?) -> Verdict<V>)
  | range(Range<K>, fn(K, V) -> Verdict<V>)

// A transaction's adjustments. Each links to those before it, so that a branch can copy them all in
// constant time.
pub type Adjustments<K: Key + Ordered + Copy + Owned, V: Copy + Owned> {
  latest: Frozen<Link<K, V>>?,
}

type Link<K: Key + Ordered + Copy + Owned, V: Copy + Owned> {
  earlier: Adjustments<K, V>,
  adjustment: Adjustment<K, V>,
}

// The keys that the rule has to be run for.
pub fn Adjustment.keys_in(self, snapshot: Snapshot<K, V>) -> List<K> {
  match self {
    :key(key, _) => [key]
    :range(keys, _) => snapshot.keys_in(keys)
  }
}

// Runs the rule for one of those keys.
pub fn Adjustment.verdict(self, key: K, value: Frozen<V>?) -> Verdict<V> {
  match self {
    :key(_, rule) => rule(value?.value)
    :range(_, rule) => if value is some(held) { rule(key, held.value) } else { :leave }
  }
}

// The write that carries out a verdict, if it takes one. A write of none removes its key.
pub fn as_write<V: Copy + Owned>(take verdict: Verdict<V>) -> Frozen<V>?? {
  match take verdict {
    :set(value) => some(some(Frozen.of(value)))
    :remove => some(none)
    :leave => none
  }
}

pub fn Adjustments.new() -> Adjustments<K, V> { Adjustments { latest: none } }

pub fn Adjustments.push(edit self, take adjustment: Adjustment<K, V>) {
  earlier = replace(edit self, Adjustments.new())
  @latest = Frozen.of(Link { earlier, adjustment })
}

pub fn Adjustments.oldest_first(self) -> List<Adjustment<K, V>> {
  var found = List<Adjustment<K, V>>(), rest = @latest
  while rest is some(link) {
    found.push(link.adjustment)
    rest = link.earlier.latest
  }

  found.reverse()
  found
}
