// What a transaction's clears have read: which keys in their ranges had an entry.
//
// That depends on the writes and adjustments before each clear as well as on the store, so each
// leaves a checkpoint of those. When a commit touches a key, the key is followed through the
// checkpoints, to see whether any clear would now count it differently.

import ./adjustments { Adjustment, Adjustments }
import ./draft { Draft }
import ./range { Range, merged }
import ./snapshot { Snapshot }
import ./tree { Tree }

pub type Counts<K: Key + Ordered + Copy + Owned, V: Copy + Owned> {
  checkpoints: List<Checkpoint<K, V>>,
  ranges: List<Range<K>>,  // All that were cleared.
  has_rules: Bool,         // Whether any checkpoint has an adjustment.
}

data Checkpoint<K: Key + Ordered + Copy + Owned, V: Copy + Owned> {
  cleared: Range<K>?,
  writes: Tree<K, Frozen<V>?>,
  adjustments: Adjustments<K, V>,
  previous: Size?,  // The one that this carries on from, which skips branches that were given up.
}

// A key that a clear would count differently, and that clear's range.
pub data Miscount<K: Key + Ordered + Copy + Owned> { key: K, cleared: Range<K> }

// What a key would hold by now, had the transaction begun before it was touched, or after.
data Versions<V: Copy + Owned> { before: Frozen<V>?, after: Frozen<V>? }

// The touched keys that could still be counted differently.
type Suspects<K: Key + Ordered + Copy + Owned, V: Copy + Owned> { keys: Tree<K, Versions<V>> }

pub fn Counts.new() -> Counts<K, V> { Counts { checkpoints: [], ranges: [], has_rules: false } }

pub fn Counts.is_empty(self) -> Bool { @checkpoints.is_empty() }

// Leaves a checkpoint of a draft, with the range that it's about to clear, if any.
pub fn Counts.record(edit self, edit draft: Draft<K, V>, take cleared: Range<K>?) {
  previous = draft.checkpoint
  draft.set_checkpoint(@checkpoints.size)
  if cleared is some(range) { @ranges.push(range) }
  if draft.adjustments.size > 0 { @has_rules = true }
  @checkpoints.push(Checkpoint {
    cleared,
    writes: draft.writes,
    adjustments: draft.adjustments,
    previous,
  })
}

// The same counts, with ranges that overlap or meet joined into one.
pub fn Counts.joined(take self) -> Counts<K, V> {
  @ranges = merged(@ranges)
  self
}

// Returns a key that a clear would count differently, had it begun with `after` and not `before`.
pub fn Counts.miscount(self, before: Snapshot<K, V>, after: Snapshot<K, V>) -> Miscount<K>? {
  if @is_empty() { return none }

  // A range's first change usually settles it, however many keys have been added.
  ranges = merged(@ranges)
  firsts = ranges.filter_map(range => after.first_change_since(before, range)?.0)
  if firsts.is_empty() { return none }

  @miscount_among(firsts, before, after)
    else @miscount_among(after.touched_since(before, ranges), before, after)
}

// Likewise, for one commit that touched these keys.
pub fn Counts.miscount_from(
  self,
  touched: [K],
  before: Snapshot<K, V>,
  after: Snapshot<K, V>,
) -> Miscount<K>? {
  var inside = List<K>()
  for range in @ranges {
    rest = touched[touched.partition_point(key => not range.starts_by(key))..]
    inside.extend(rest[..rest.partition_point(key => range.extends_to(key))])
  }

  if inside.is_empty() { return none }
  @miscount_among(inside, before, after)
}

fn Counts.miscount_among(
  self,
  keys: [K],
  before: Snapshot<K, V>,
  after: Snapshot<K, V>,
) -> Miscount<K>? {
  var at_start = Suspects<K, V> { keys: Tree.new() }
  for key in keys {
    versions = Versions { before: before.get(key), after: after.get(key) }
    if @has_rules or versions.count_differently() { at_start.keys.put(key, versions) }
  }

  if at_start.keys.is_empty() { return none }

  var at_checkpoints = List<Suspects<K, V>>()
  for checkpoint in @checkpoints {
    var suspects = at_start, done = 0
    if checkpoint.previous is some(previous) {
      suspects = at_checkpoints[previous]
      done = @checkpoints[previous].adjustments.size
    }

    for adjustment in checkpoint.adjustments.after(done) {
      suspects.adjust(adjustment, checkpoint.writes)
    }

    if checkpoint.cleared is some(cleared) {
      if suspects.clear(cleared, checkpoint.writes) is some(key) {
        return Miscount { key, cleared }
      }
    }

    at_checkpoints.push(suspects)
  }

  none
}

fn Versions.count_differently(self) -> Bool { (@before is none) != (@after is none) }

// Runs a rule on both versions of its keys. A key that has been written is no longer a suspect.
fn Suspects.adjust(edit self, adjustment: Adjustment<K, V>, writes: Tree<K, Frozen<V>?>) {
  for suspect in @keys.scan(adjustment.span()) {
    key = suspect.key
    if writes.has(key) {
      @keys.remove(key)
      continue
    }

    before = adjustment.apply(key, suspect.value.before)
    after = adjustment.apply(key, suspect.value.after)
    if before is none and after is none {
      @keys.remove(key)
    } else {
      @keys.put(key, Versions { before, after })
    }
  }
}

// Returns a key that a clear would find in just one of its versions.
fn Suspects.clear(edit self, range: Range<K>, writes: Tree<K, Frozen<V>?>) -> K? {
  for suspect in @keys.scan(range) {
    if writes.has(suspect.key) {
      @keys.remove(suspect.key)
    } else if suspect.value.count_differently() {
      return suspect.key
    }
  }

  none
}
