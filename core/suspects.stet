// The touched keys that a clear could still count differently, each in two versions: as it would be
// by now had the transaction begun before the key was touched, and had it begun after.

import ./adjustments { Adjustment }
import ./range { Range }
import ./snapshot { Snapshot }
import ./sorted_keys { is_among }
import ./tree { Tree }

pub type Suspects<K: Key + Ordered + Copy + Owned, V: Copy + Owned> {
  pub readonly keys: Tree<K, Versions<V>>,
}

pub data Versions<V: Copy + Owned> { before: Frozen<V>?, after: Frozen<V>? }

pub fn Versions.count_differently(self) -> Bool { (@before is none) != (@after is none) }

// Starts following these keys. Without rules, that only needs those that have come or gone.
pub fn Suspects.new(
  keys: [K],
  before: Snapshot<K, V>,
  after: Snapshot<K, V>,
  has_rules: Bool,
) -> Suspects<K, V> {
  claim every key: K { result.starts_with(key, keys, before, after, has_rules) }

  var suspects = Suspects<K, V> { keys: Tree.new() }
  for key in keys {
    versions = Versions { before: before.get(key), after: after.get(key) }
    if has_rules or versions.count_differently() { suspects.keys.put(key, versions) }
  }

  suspects
}

// A key that the transaction has written no longer depends on the store, so it can't be miscounted.
// This goes through whichever are fewer.
pub fn Suspects.drop_written(edit self, written: [K]) {
  proved require written.is_sorted()
  claim every key: K {
    if written.has(key) {
      not @keys.holds(key)
    } else {
      identical(@keys.lookup(key), (old @keys).lookup(key))
    }
  }

  suspects = @keys.scan(Range {}, limit: written.size)
  if suspects.size == written.size {
    for key in written {
      if @keys.has(key) { @keys.remove(key) }
    }
  } else {
    for suspect in suspects {
      if is_among(suspect.key, written) { @keys.remove(suspect.key) }
    }
  }
}

// Runs a rule on both versions of its keys.
pub fn Suspects.run_rule(edit self, adjustment: Adjustment<K, V>) {
  claim every key: K { @has_adjusted(old self, key, adjustment) }

  suspects = @keys.scan(adjustment.span())
  for at, suspect in suspects {
    invariant every each: K {
      if suspects[at..].any(later => later.key == each) {
        identical(@keys.lookup(each), (old @keys).lookup(each))
      } else {
        @has_adjusted(old self, each, adjustment)
      }
    }

    key = suspect.key
    before = adjustment.apply(key, suspect.value.before)
    after = adjustment.apply(key, suspect.value.after)
    if before is none and after is none {
      @keys.remove(key)
    } else {
      @keys.put(key, Versions { before, after })
    }
  }
}

// For a rule that can't safely be run. Its keys may still be miscounted, but there's no telling, so
// they're no longer followed.
pub fn Suspects.skip_rule(edit self, adjustment: Adjustment<K, V>) {
  claim every key: K {
    if adjustment.span().has(key) {
      not @keys.holds(key)
    } else {
      identical(@keys.lookup(key), (old @keys).lookup(key))
    }
  }

  for suspect in @keys.scan(adjustment.span()) { @keys.remove(suspect.key) }
}

// Returns a key that a clear would find in just one of its versions.
pub fn Suspects.split_in(self, range: Range<K>) -> K? {
  claim if result is some(key) {
    range.has(key) and @is_split(key)
  } else {
    every key: K {
      if range.has(key) { not @is_split(key) }
    }
  }

  @keys.scan(range).first_where(suspect => suspect.value.count_differently())?.key
}

// The claims above are written in terms of these definitions.

pub spec fn Suspects.starts_with(
  self,
  key: K,
  keys: [K],
  before: Snapshot<K, V>,
  after: Snapshot<K, V>,
  has_rules: Bool,
) -> Bool {
  if @keys.lookup(key) is some(start) {
    keys.has(key)
      and identical(start.before, before.value_of(key))
      and identical(start.after, after.value_of(key))
  } else {
    not keys.has(key)
      or (not has_rules and (before.value_of(key) is none) == (after.value_of(key) is none))
  }
}

pub spec fn Suspects.has_adjusted(
  self,
  earlier: Suspects<K, V>,
  key: K,
  adjustment: Adjustment<K, V>,
) -> Bool {
  was = earlier.keys.lookup(key) else return not @keys.holds(key)
  @stands_for(
    key,
    adjustment.value_after(key, was.before?.value),
    adjustment.value_after(key, was.after?.value),
  )
}

pub spec fn Suspects.stands_for(self, key: K, before: V?, after: V?) -> Bool {
  versions = @keys.lookup(key) else return identical(before, after)
  identical(versions.before?.value, before) and identical(versions.after?.value, after)
}

pub spec fn Suspects.is_split(self, key: K) -> Bool {
  @keys.lookup(key) is some(versions) and versions.count_differently()
}
