// What a transaction's clears have read: which keys in their ranges had an entry.
//
// That depends on the writes and adjustments before each clear as well as on the store, so each
// leaves a checkpoint of those. When a commit touches a key, the key is followed through the
// checkpoints, to see whether any clear would now count it differently.
//
// A rule may have been given an earlier clear's count. So it's only run once each clear before it
// has been checked against all of the keys that were touched.

import ./adjustments { Adjustment, value_after }
import ./draft { Draft }
import ./range { Range, is_in_any, merged }
import ./samples { Sample, Sampler }
import ./snapshot { Snapshot }
import ./sorted_keys { is_ascending, is_among, keys_inside }
import ./trail { Link, Trail }
import ./tree { Tree }

pub type Counts<K: Key + Ordered + Copy + Owned, V: Copy + Owned> {
  checkpoints: List<Checkpoint<K, V>>,
  latest: Size?,           // The one that the draft carries on from.
  ranges: List<Range<K>>,  // All that were cleared.
  has_rules: Bool,         // Whether any checkpoint has an adjustment.
}
  claim if @latest is some(at) { at < @checkpoints.size }
  claim every at, checkpoint in @checkpoints {
    if checkpoint.previous is some(previous) {
      previous < at and checkpoint.carries_on_from(@checkpoints[previous])
    } else {
      every key: K {
        checkpoint.has_written(key) == checkpoint.keys_since_previous.has(key)
      }
    }
  }
  claim every checkpoint in @checkpoints {
    every key: K {
      if checkpoint.covers(key) { is_in_any(key, @ranges) }
    }
  }
  claim @has_rules or every checkpoint in @checkpoints { checkpoint.adjustments.size == 0 }

// A draft as a clear found it, or as a branch around that clear did.
type Checkpoint<K: Key + Ordered + Copy + Owned, V: Copy + Owned> {
  kind: Kind<K>,
  previous: Size?,               // The one before this, skipping branches that were given up.
  keys_since_previous: List<K>,  // Those first written since that one, in ascending order.
  write_order_size: Int,
  write_order: ProofOnly<Trail<K>>,
  adjustments: Trail<Adjustment<K, V>>,
}
  claim @write_order_size == @write_order.size and @keys_since_previous.is_sorted()

// What the transaction was about to do. A branch's start becomes a fork once a second checkpoint
// carries on from it.
type Kind<K: Key + Ordered + Copy + Owned> = clear(Range<K>) | branch | fork

// A key that a clear would count differently, and that clear's range.
pub data Miscount<K: Key + Ordered + Copy + Owned> { key: K, cleared: Range<K> }

// What a key would hold by now, had the transaction begun before it was touched, or after.
data Versions<V: Copy + Owned> { before: Frozen<V>?, after: Frozen<V>? }

// The touched keys that could still be counted differently.
type Suspects<K: Key + Ordered + Copy + Owned, V: Copy + Owned> { keys: Tree<K, Versions<V>> }

pub fn Counts.new() -> Counts<K, V> {
  Counts { checkpoints: [], latest: none, ranges: [], has_rules: false }
}

pub fn Counts.is_empty(self) -> Bool { @checkpoints.is_empty() }

// Notes that a draft is about to clear a range, inside branches that began with `branch_starts`.
pub fn Counts.record_clear(
  edit self,
  range: Range<K>,
  draft: Draft<K, V>,
  branch_starts: [Draft<K, V>],
) {
  proved require @leads_to(draft), every start in branch_starts { start.leads_to(draft) }
  claim @leads_to(draft)
  claim every key: K { @covers(key) == ((old self).covers(key) or range.has(key)) }
  claim every key: K {
    every first: V? {
      every second: V? {
        @tells_apart(key, first, second)
          == ((old self).tells_apart(key, first, second)
            or (range.has(key)
              and (draft.would_leave(key, first) is none)
                != (draft.would_leave(key, second) is none)))
      }
    }
  }

  @record_branches(branch_starts, draft)
  @record(draft, :clear(range))
}

// Leaves a checkpoint at the start of each running branch that lacks one. What came before a branch
// is then followed just once, however many are given up there and however deeply they're nested.
fn Counts.record_branches(edit self, starts: [Draft<K, V>], draft: Draft<K, V>) {
  proved require @leads_to(draft), every start in starts { start.leads_to(draft) }
  claim @leads_to(draft) and @is_like(old self)
  claim every key: K { @covers(key) == (old self).covers(key) }

  first = (starts.find_last_where(start => not @is_behind(start)) else -1) + 1
  for start in starts[first..] {
    if @is_behind(start) { @record(start, :branch) }
  }
}

fn Counts.record(edit self, draft: Draft<K, V>, take kind: Kind<K>) {
  proved require @leads_to(draft)
  claim @leads_to(draft)
  claim every key: K {
    @covers(key) == ((old self).covers(key) or (old kind is :clear(range) and range.has(key)))
  }

  claim every key: K {
    every first: V? {
      every second: V? {
        @tells_apart(key, first, second)
          == ((old self).tells_apart(key, first, second)
            or (old kind is :clear(range)
              and range.has(key)
              and (draft.would_leave(key, first) is none)
                != (draft.would_leave(key, second) is none)))
      }
    }
  }

  previous = @latest
  known = if previous is some(at) { @checkpoints[at].write_order_size } else { 0 }
  checkpoint = Checkpoint {
    kind,
    previous,
    keys_since_previous: draft.keys_written_after(known),
    write_order_size: draft.write_order.size,
    write_order: proof_only(draft.write_order),
    adjustments: draft.adjustments,
  }

  // If the previous one isn't the last, another has carried on from it already.
  if previous is some(at) and at < @checkpoints.size - 1 and @checkpoints[at].kind is :branch {
    @checkpoints[at].kind = :fork
  }

  if kind is :clear(range) { @ranges.push(range) }
  if draft.adjustments.size > 0 { @has_rules = true }
  @latest = @checkpoints.size
  @checkpoints.push(checkpoint)
}

// Whether this draft came after the latest checkpoint, and has changes that it lacks.
fn Counts.is_behind(self, draft: Draft<K, V>) -> Bool {
  latest = @checkpoints[@latest else return draft.write_order.size + draft.adjustments.size > 0]
  latest.fits_in(draft)
    and (latest.write_order_size < draft.write_order.size
      or latest.adjustments.size < draft.adjustments.size)
}

// Carries on from the start of a branch that's been given up. Its checkpoints still count.
pub fn Counts.go_back_to(edit self, start: Draft<K, V>, draft: Draft<K, V>) {
  proved require @leads_to(draft), start.leads_to(draft)
  claim @leads_to(start) and identical(@checkpoints, old @checkpoints)

  while @latest is some(at) and not @checkpoints[at].fits_in(start) {
    invariant identical(@checkpoints, old @checkpoints) and @leads_to(draft)

    @latest = @checkpoints[at].previous
  }
}

// The same counts, with ranges that overlap or meet merged into one.
pub fn Counts.with_merged_ranges(take self) -> Counts<K, V> {
  claim identical(result.checkpoints, old @checkpoints)

  @ranges = merged(@ranges)
  self
}

fn Checkpoint.fits_in(self, draft: Draft<K, V>) -> Bool {
  @write_order_size <= draft.write_order.size and @adjustments.size <= draft.adjustments.size
}

fn Checkpoint.cleared(self) -> Range<K>? {
  if @kind is :clear(range) { range } else { none }
}

// The adjustments whose rules have to be run here, if the first `done` already have been.
//
// A clear needs them all, and a fork runs them so that each way on from it doesn't have to. A
// branch leaves them to the next checkpoint, so that they skip the keys that are written by then.
fn Checkpoint.adjustments_due(self, done: Int) -> List<Frozen<Link<Adjustment<K, V>>>> {
  proved require 0 <= done <= @adjustments.size

  match @kind {
    :clear(_) | :fork => @adjustments.after(done)
    :branch => []
  }
}

// Returns a key that a clear would count differently, had it begun with `after` and not `before`.
pub fn Counts.miscount(self, before: Snapshot<K, V>, after: Snapshot<K, V>) -> Miscount<K>? {
  claim if result is some(found) {
    after.differs_at(before, found.key) and @is_explained(found, before, after)
  } else {
    every key: K {
      if after.differs_at(before, key) { not @miscounts(key, before, after) }
    }
  }

  if @is_empty() { return none }

  ranges = merged(@ranges)
  firsts = ranges.filter_map(range => after.first_change_since(before, range)?.0)
  if firsts.is_empty() { return none }
  if @miscount_in_samples(firsts, before, after) is some(found) { return found }

  touched = ranges.flat_map(range => after.touched_since(before, range))
  @miscount_among(Sample.whole(touched), before, after)
}

// Likewise, for one commit that touched these keys.
pub fn Counts.miscount_from(
  self,
  touched: [K],
  before: Snapshot<K, V>,
  after: Snapshot<K, V>,
) -> Miscount<K>? {
  proved require is_ascending(touched)
  claim if result is some(found) {
    touched.has(found.key) and @is_explained(found, before, after)
  } else {
    every key in touched { not @miscounts(key, before, after) }
  }

  inside = keys_inside(@ranges, touched)
  if inside.is_empty() { return none }
  @miscount_among(Sample.whole(inside), before, after)
}

// This can miss a miscount, but it's quick however many keys have been touched.
fn Counts.miscount_in_samples(
  self,
  take firsts: List<K>,
  before: Snapshot<K, V>,
  after: Snapshot<K, V>,
) -> Miscount<K>? {
  claim if result is some(found) {
    ((old firsts).has(found.key) or after.differs_at(before, found.key))
      and @is_explained(found, before, after)
  }

  var sampler = Sampler.new(firsts, @checkpoints.map(checkpoint => checkpoint.cleared()))
  while sampler.next(before, after) is some(sample) {
    if @miscount_among(sample, before, after) is some(found) { return found }
  }

  none
}

// Finds any miscount of the sample's keys, as far as the sample makes it safe to run rules.
fn Counts.miscount_among(
  self,
  sample: Sample<K>,
  before: Snapshot<K, V>,
  after: Snapshot<K, V>,
) -> Miscount<K>? {
  claim if result is some(found) {
    sample.keys.has(found.key) and @is_explained(found, before, after)
  } else if sample.makes_rules_safe(@checkpoints.size - 1) {
    every key in sample.keys { not @miscounts(key, before, after) }
  }

  keys = sample.keys
  var at_start = Suspects<K, V> { keys: Tree.new() }
  for at, key in keys {
    invariant every each: K {
      if at_start.keys.lookup(each) is some(start) {
        keys.has(each)
          and identical(start.before, before.value_of(each))
          and identical(start.after, after.value_of(each))
      } else {
        not (keys[..at].has(each) and @miscounts(each, before, after))
      }
    }

    versions = Versions { before: before.get(key), after: after.get(key) }
    if @has_rules or versions.count_differently() { at_start.keys.put(key, versions) }
  }

  if at_start.keys.is_empty() { return none }
  @replay(at_start, sample)
}

// Follows the suspects through every checkpoint, until a clear tells one's versions apart.
fn Counts.replay(self, at_start: Suspects<K, V>, sample: Sample<K>) -> Miscount<K>? {
  claim if result is some(found) {
    any checkpoint in @checkpoints {
      checkpoint.kind == :clear(found.cleared) and checkpoint.convicts(found.key, at_start)
    }
  } else {
    every at, checkpoint in @checkpoints {
      every key: K {
        not (sample.makes_rules_safe(at) and checkpoint.convicts(key, at_start))
      }
    }
  }

  // The suspects as each checkpoint leaves them, and how many adjustments they've been through.
  var at_checkpoints = List<(Suspects<K, V>, Int)>()
  for at, checkpoint in @checkpoints {
    invariant at_checkpoints.size == at
    invariant every i in 0..at {
      at_checkpoints[i].0.follows(
        at_start,
        @checkpoints[i],
        at_checkpoints[i].1,
        sample.makes_rules_safe(i),
      )
    }

    var (suspects, done) = if checkpoint.previous is some(previous) {
      at_checkpoints[previous]
    } else {
      (at_start, 0)
    }

    suspects.dismiss(checkpoint.keys_since_previous)

    for link in checkpoint.adjustments_due(done) {
      if sample.makes_rules_safe(at) {
        suspects.adjust(link.item)
      } else {
        suspects.let_go(link.item.span())
      }

      done += 1
    }

    if checkpoint.kind is :clear(cleared) and suspects.split_in(cleared) is some(key) {
      return Miscount { key, cleared }
    }

    at_checkpoints.push((suspects, done))
  }

  none
}

fn Versions.count_differently(self) -> Bool { (@before is none) != (@after is none) }

// A key that has been written is no longer a suspect. This goes through whichever are fewer.
fn Suspects.dismiss(edit self, written: [K]) {
  proved require written.is_sorted()
  claim every key: K {
    if written.has(key) {
      not @keys.holds(key)
    } else {
      identical(@keys.lookup(key), (old @keys).lookup(key))
    }
  }

  suspects = @keys.scan(Range {}, limit: written.size)
  if suspects.size == written.size {
    for key in written {
      if @keys.has(key) { @keys.remove(key) }
    }
  } else {
    for suspect in suspects {
      if is_among(suspect.key, written) { @keys.remove(suspect.key) }
    }
  }
}

// Runs a rule on both versions of its keys.
fn Suspects.adjust(edit self, adjustment: Adjustment<K, V>) {
  claim every key: K { @has_adjusted(old self, key, adjustment) }

  suspects = @keys.scan(adjustment.span())
  for at, suspect in suspects {
    invariant every each: K {
      if suspects[at..].any(later => later.key == each) {
        identical(@keys.lookup(each), (old @keys).lookup(each))
      } else {
        @has_adjusted(old self, each, adjustment)
      }
    }

    key = suspect.key
    before = adjustment.apply(key, suspect.value.before)
    after = adjustment.apply(key, suspect.value.after)
    if before is none and after is none {
      @keys.remove(key)
    } else {
      @keys.put(key, Versions { before, after })
    }
  }
}

// Stops following the keys of a rule that can't safely be run.
fn Suspects.let_go(edit self, range: Range<K>) {
  claim every key: K {
    if range.has(key) {
      not @keys.holds(key)
    } else {
      identical(@keys.lookup(key), (old @keys).lookup(key))
    }
  }

  for suspect in @keys.scan(range) { @keys.remove(suspect.key) }
}

// Returns a key that a clear would find in just one of its versions.
fn Suspects.split_in(self, range: Range<K>) -> K? {
  claim if result is some(key) {
    range.has(key) and @is_split(key)
  } else {
    every key: K {
      if range.has(key) { not @is_split(key) }
    }
  }

  @keys.scan(range).first_where(suspect => suspect.value.count_differently())?.key
}

// The claims above are written in terms of these definitions.

pub spec fn Counts.covers(self, key: K) -> Bool { is_in_any(key, @ranges) }

// Whether some clear finds an entry if the store's key holds one of these, but not the other.
pub spec fn Counts.tells_apart(self, key: K, first: V?, second: V?) -> Bool {
  opaque

  any checkpoint in @checkpoints { checkpoint.tells_apart(key, first, second) }
}

pub spec fn Counts.is_like(self, other: Counts<K, V>) -> Bool {
  every key: K {
    every first: V? {
      every second: V? {
        @tells_apart(key, first, second) == other.tells_apart(key, first, second)
      }
    }
  }
}

pub spec fn Counts.miscounts(self, key: K, before: Snapshot<K, V>, after: Snapshot<K, V>) -> Bool {
  @tells_apart(key, before.value_of(key)?.value, after.value_of(key)?.value)
}

spec fn Counts.is_explained(
  self,
  found: Miscount<K>,
  before: Snapshot<K, V>,
  after: Snapshot<K, V>,
) -> Bool {
  @miscounts(found.key, before, after) and found.cleared.has(found.key) and every key: K {
    if found.cleared.has(key) { @covers(key) }
  }
}

// Whether the draft carries on from the latest checkpoint.
pub spec fn Counts.leads_to(self, draft: Draft<K, V>) -> Bool {
  if @latest is some(at) { at < @checkpoints.size and @checkpoints[at].leads_to(draft) }
}

spec fn Checkpoint.leads_to(self, draft: Draft<K, V>) -> Bool {
  draft.write_order.extends(@write_order) and draft.adjustments.extends(@adjustments)
}

spec fn Checkpoint.carries_on_from(self, previous: Checkpoint<K, V>) -> Bool {
  @write_order.extends(previous.write_order)
    and @adjustments.extends(previous.adjustments)
    and every key: K {
      @has_written(key) == (previous.has_written(key) or @keys_since_previous.has(key))
    }
}

spec fn Checkpoint.has_written(self, key: K) -> Bool { @write_order.all().has(key) }

spec fn Checkpoint.covers(self, key: K) -> Bool { @kind is :clear(range) and range.has(key) }

spec fn Checkpoint.tells_apart(self, key: K, first: V?, second: V?) -> Bool {
  all = @adjustments.all()
  @covers(key)
    and not @has_written(key)
    and (value_after(all, key, first) is none) != (value_after(all, key, second) is none)
}

spec fn Checkpoint.convicts(self, key: K, at_start: Suspects<K, V>) -> Bool {
  at_start.keys.lookup(key) is some(start)
    and @tells_apart(key, start.before?.value, start.after?.value)
}

// Whether these are what a checkpoint's first adjustments make of the first suspects, less those
// that have been written. If they're whole, another is only missing if its versions are the same.
spec fn Suspects.follows(
  self,
  at_start: Suspects<K, V>,
  checkpoint: Checkpoint<K, V>,
  count: Int,
  are_whole: Bool,
) -> Bool {
  all = checkpoint.adjustments.all()
  0 <= count <= all.size and every key: K {
    if at_start.keys.lookup(key) is some(start) and not checkpoint.has_written(key) {
      if are_whole or @keys.holds(key) {
        @stands_for(
          key,
          value_after(all[..count], key, start.before?.value),
          value_after(all[..count], key, start.after?.value),
        )
      }
    } else {
      not @keys.holds(key)
    }
  }
}

spec fn Suspects.has_adjusted(
  self,
  earlier: Suspects<K, V>,
  key: K,
  adjustment: Adjustment<K, V>,
) -> Bool {
  was = earlier.keys.lookup(key) else return not @keys.holds(key)
  @stands_for(
    key,
    adjustment.value_after(key, was.before?.value),
    adjustment.value_after(key, was.after?.value),
  )
}

spec fn Suspects.stands_for(self, key: K, before: V?, after: V?) -> Bool {
  versions = @keys.lookup(key) else return identical(before, after)
  identical(versions.before?.value, before) and identical(versions.after?.value, after)
}

spec fn Suspects.is_split(self, key: K) -> Bool {
  @keys.lookup(key) is some(versions) and versions.count_differently()
}
