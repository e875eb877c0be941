// Changes that are worked out from what a key holds, so that they can be made again at commit.

import ./range { Range }
import ./snapshot { Snapshot }
import ./sorted_keys { is_ascending }

// What a rule does to a key.
pub type Verdict<V> = set(V) | remove | leave

// A rule holds its arguments, which may be large, so this is unique to keep it from being copied.
pub unique type Adjustment<K: Key + Ordered + Copy + Owned, V: Copy + Owned> =
  | key(K, fn(read V?) -> Verdict<V>)
  | range(Range<K>, fn(K, V) -> Verdict<V>)

// The keys that the rule has to be run for.
pub fn Adjustment.keys_in(self, snapshot: Snapshot<K, V>) -> List<K> {
  claim is_ascending(result)
  claim every key: K {
    result.has(key) == @applies_to(key, snapshot.value_of(key)?.value)
  }

  match self {
    :key(key, _) => [key]
    :range(keys, _) => snapshot.keys_in(keys)
  }
}

// Runs the rule for one of those keys.
pub fn Adjustment.verdict(self, key: K, value: Frozen<V>?) -> Verdict<V> {
  claim if @applies_to(key, value?.value) { identical(result, @verdict_on(key, value?.value)) }

  match self {
    :key(_, rule) => rule(value?.value)
    :range(_, rule) => if value is some(held) { rule(key, held.value) } else { :leave }
  }
}

// The keys that the rule could be run for, whatever a snapshot holds.
pub fn Adjustment.span(self) -> Range<K> {
  claim every key: K {
    every value: V? {
      if result.has(key) {
        value is none or @applies_to(key, value)
      } else {
        not @applies_to(key, value)
      }
    }
  }

  match self {
    :key(key, _) => Range { start: :including(key), end: :including(key) }
    :range(keys, _) => keys
  }
}

// What the rule leaves in one of those keys.
pub fn Adjustment.apply(self, key: K, value: Frozen<V>?) -> Frozen<V>? {
  claim if @span().has(key) { identical(result?.value, @value_after(key, value?.value)) }

  as_write(@verdict(key, value)) else value
}

// The write that carries out a verdict, if it takes one. A write of none removes its key.
pub fn as_write<V: Copy + Owned>(take verdict: Verdict<V>) -> Frozen<V>?? {
  match take verdict {
    :set(value) => some(some(Frozen.of(value)))
    :remove => some(none)
    :leave => none
  }
}

// The claims above are written in terms of these definitions.

pub spec fn Adjustment.applies_to(self, key: K, value: V?) -> Bool {
  match self {
    :key(only, _) => key == only
    :range(keys, _) => keys.has(key) and value is not none
  }
}

pub spec fn Adjustment.verdict_on(self, key: K, value: V?) -> Verdict<V> {
  if @applies_to(key, value) { @answer(key, value) } else { :leave }
}

// What the rule answers. A definition has to have a value even if the rule panics, though no claim
// depends on that one, since they're all about calls that return.
pub spec fn Adjustment.answer(self, key: K, value: V?) -> Verdict<V> {
  if @ask(key, value) returns verdict { return verdict }
  :leave
}

// `returns` can only be asked of a named function.
fn Adjustment.ask(self, key: K, value: V?) -> Verdict<V> {
  match self {
    :key(_, rule) => rule(value)
    :range(_, rule) => if value is some(held) { rule(key, held) } else { :leave }
  }
}

pub spec fn Adjustment.value_after(self, key: K, value: V?) -> V? {
  match @verdict_on(key, value) {
    :set(next) => some(next)
    :remove => none
    :leave => value
  }
}

// What a key that holds `start` is left with.
pub spec fn value_after<K: Key + Ordered + Copy + Owned, V: Copy + Owned>(
  adjustments: [Adjustment<K, V>],
  key: K,
  start: V?,
) -> V? {
  last = adjustments.last() else return start
  last.value_after(key, value_after(adjustments[..adjustments.size - 1], key, start))
}

// Whether any of the rules sets or removes a key that holds `start`.
pub spec fn is_changed<K: Key + Ordered + Copy + Owned, V: Copy + Owned>(
  adjustments: [Adjustment<K, V>],
  key: K,
  start: V?,
) -> Bool {
  last = adjustments.last() else return false
  earlier = adjustments[..adjustments.size - 1]
  is_changed(earlier, key, start)
    or last.verdict_on(key, value_after(earlier, key, start)) is not :leave
}
