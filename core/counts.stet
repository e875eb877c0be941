// What a transaction's clears have read: which keys in their ranges had an entry.
//
// That depends on the writes and adjustments before each clear as well as on the store, so each
// leaves a checkpoint of those. miscounts.stet goes through them when a commit has touched a key.

import ./adjustments { Adjustment, value_after }
import ./draft { Draft }
import ./range { Range, is_in_any, merged }
import ./snapshot { Snapshot }
import ./trail { Link, Trail }

pub type Counts<K: Key + Ordered + Copy + Owned, V: Copy + Owned> {
  pub readonly checkpoints: List<Checkpoint<K, V>>,
  latest: Size?,                        // The one that the draft carries on from.
  pub readonly ranges: List<Range<K>>,  // All that were cleared.
  pub readonly has_rules: Bool,         // Whether any checkpoint has an adjustment.
}
  claim if @latest is some(at) { at < @checkpoints.size }
  claim every at, checkpoint in @checkpoints {
    if checkpoint.previous is some(previous) {
      previous < at and checkpoint.carries_on_from(@checkpoints[previous])
    } else {
      every key: K {
        checkpoint.has_written(key) == checkpoint.keys_since_previous.has(key)
      }
    }
  }
  claim every checkpoint in @checkpoints {
    every key: K {
      if checkpoint.covers(key) { is_in_any(key, @ranges) }
    }
  }
  claim @has_rules or every checkpoint in @checkpoints { checkpoint.adjustments.size == 0 }

// A draft as a clear found it, or as a branch around that clear did.
pub type Checkpoint<K: Key + Ordered + Copy + Owned, V: Copy + Owned> {
  pub readonly kind: Kind<K>,
  pub readonly previous: Size?,  // The one before this, skipping branches that were given up.
  pub readonly keys_since_previous: List<K>,  // The newly written keys, in ascending order.
  write_order_size: Int,
  write_order: ProofOnly<Trail<K>>,
  pub readonly adjustments: Trail<Adjustment<K, V>>,
}
  claim @write_order_size == @write_order.size and @keys_since_previous.is_sorted()

// What the transaction was about to do. A branch's start becomes a fork once a second checkpoint
// carries on from it.
pub type Kind<K: Key + Ordered + Copy + Owned> = clear(Range<K>) | branch | fork

pub fn Counts.new() -> Counts<K, V> {
  Counts { checkpoints: [], latest: none, ranges: [], has_rules: false }
}

pub fn Counts.is_empty(self) -> Bool { @checkpoints.is_empty() }

// Notes that a draft is about to clear a range, inside branches that began with `branch_starts`.
pub fn Counts.record_clear(
  edit self,
  range: Range<K>,
  draft: Draft<K, V>,
  branch_starts: [Draft<K, V>],
) {
  proved require @leads_to(draft), every start in branch_starts { start.leads_to(draft) }
  claim @leads_to(draft)
  claim every key: K { @covers(key) == ((old self).covers(key) or range.has(key)) }
  claim every key: K {
    every first: V? {
      every second: V? {
        @tells_apart(key, first, second)
          == ((old self).tells_apart(key, first, second)
            or (range.has(key)
              and (draft.would_leave(key, first) is none)
                != (draft.would_leave(key, second) is none)))
      }
    }
  }

  @record_branches(branch_starts, draft)
  @record(draft, :clear(range))
}

// Leaves a checkpoint at the start of each running branch that lacks one. What came before a branch
// is then followed just once, however many are given up there and however deeply they're nested.
fn Counts.record_branches(edit self, starts: [Draft<K, V>], draft: Draft<K, V>) {
  proved require @leads_to(draft), every start in starts { start.leads_to(draft) }
  claim @leads_to(draft) and @is_like(old self)
  claim every key: K { @covers(key) == (old self).covers(key) }

  first = (starts.find_last_where(start => not @is_behind(start)) else -1) + 1
  for start in starts[first..] {
    if @is_behind(start) { @record(start, :branch) }
  }
}

fn Counts.record(edit self, draft: Draft<K, V>, take kind: Kind<K>) {
  proved require @leads_to(draft)
  claim @leads_to(draft)
  claim every key: K {
    @covers(key) == ((old self).covers(key) or (old kind is :clear(range) and range.has(key)))
  }

  claim every key: K {
    every first: V? {
      every second: V? {
        @tells_apart(key, first, second)
          == ((old self).tells_apart(key, first, second)
            or (old kind is :clear(range)
              and range.has(key)
              and (draft.would_leave(key, first) is none)
                != (draft.would_leave(key, second) is none)))
      }
    }
  }

  previous = @latest
  known = if previous is some(at) { @checkpoints[at].write_order_size } else { 0 }
  checkpoint = Checkpoint {
    kind,
    previous,
    keys_since_previous: draft.keys_written_after(known),
    write_order_size: draft.write_order.size,
    write_order: proof_only(draft.write_order),
    adjustments: draft.adjustments,
  }

  // If the previous one isn't the last, another has carried on from it already.
  if previous is some(at) and at < @checkpoints.size - 1 and @checkpoints[at].kind is :branch {
    @checkpoints[at].kind = :fork
  }

  if kind is :clear(range) { @ranges.push(range) }
  if draft.adjustments.size > 0 { @has_rules = true }
  @latest = @checkpoints.size
  @checkpoints.push(checkpoint)
}

// Whether this draft came after the latest checkpoint, and has changes that it lacks.
fn Counts.is_behind(self, draft: Draft<K, V>) -> Bool {
  latest = @checkpoints[@latest else return draft.write_order.size + draft.adjustments.size > 0]
  latest.fits_in(draft)
    and (latest.write_order_size < draft.write_order.size
      or latest.adjustments.size < draft.adjustments.size)
}

// Carries on from the start of a branch that's been given up. Its checkpoints still count.
pub fn Counts.go_back_to(edit self, start: Draft<K, V>, draft: Draft<K, V>) {
  proved require @leads_to(draft), start.leads_to(draft)
  claim @leads_to(start) and identical(@checkpoints, old @checkpoints)

  while @latest is some(at) and not @checkpoints[at].fits_in(start) {
    invariant identical(@checkpoints, old @checkpoints) and @leads_to(draft)

    @latest = @checkpoints[at].previous
  }
}

// The same counts, with ranges that overlap or meet merged into one.
pub fn Counts.with_merged_ranges(take self) -> Counts<K, V> {
  claim identical(result.checkpoints, old @checkpoints)

  @ranges = merged(@ranges)
  self
}

fn Checkpoint.fits_in(self, draft: Draft<K, V>) -> Bool {
  @write_order_size <= draft.write_order.size and @adjustments.size <= draft.adjustments.size
}

pub fn Checkpoint.cleared(self) -> Range<K>? {
  if @kind is :clear(range) { range } else { none }
}

// The adjustments whose rules have to be run here, if the first `done` already have been.
//
// A clear needs them all. A fork runs them once, for all of the checkpoints that follow it. A
// branch leaves them to its one follower, so that they aren't run on a key that has been written by
// then.
pub fn Checkpoint.adjustments_due(self, done: Int) -> List<Frozen<Link<Adjustment<K, V>>>> {
  proved require 0 <= done <= @adjustments.size

  match @kind {
    :clear(_) | :fork => @adjustments.after(done)
    :branch => []
  }
}

// The claims above are written in terms of these definitions.

pub spec fn Counts.covers(self, key: K) -> Bool { is_in_any(key, @ranges) }

// Whether some clear finds an entry if the store's key holds one of these, but not the other.
pub spec fn Counts.tells_apart(self, key: K, first: V?, second: V?) -> Bool {
  opaque

  any checkpoint in @checkpoints { checkpoint.tells_apart(key, first, second) }
}

pub spec fn Counts.is_like(self, other: Counts<K, V>) -> Bool {
  every key: K {
    every first: V? {
      every second: V? {
        @tells_apart(key, first, second) == other.tells_apart(key, first, second)
      }
    }
  }
}

pub spec fn Counts.miscounts(self, key: K, before: Snapshot<K, V>, after: Snapshot<K, V>) -> Bool {
  @tells_apart(key, before.value_of(key)?.value, after.value_of(key)?.value)
}

// Whether the draft carries on from the latest checkpoint.
pub spec fn Counts.leads_to(self, draft: Draft<K, V>) -> Bool {
  if @latest is some(at) { at < @checkpoints.size and @checkpoints[at].leads_to(draft) }
}

spec fn Checkpoint.leads_to(self, draft: Draft<K, V>) -> Bool {
  draft.write_order.extends(@write_order) and draft.adjustments.extends(@adjustments)
}

spec fn Checkpoint.carries_on_from(self, previous: Checkpoint<K, V>) -> Bool {
  @write_order.extends(previous.write_order)
    and @adjustments.extends(previous.adjustments)
    and every key: K {
      @has_written(key) == (previous.has_written(key) or @keys_since_previous.has(key))
    }
}

pub spec fn Checkpoint.has_written(self, key: K) -> Bool { @write_order.all().has(key) }

spec fn Checkpoint.covers(self, key: K) -> Bool { @kind is :clear(range) and range.has(key) }

pub spec fn Checkpoint.tells_apart(self, key: K, first: V?, second: V?) -> Bool {
  all = @adjustments.all()
  @covers(key)
    and not @has_written(key)
    and (value_after(all, key, first) is none) != (value_after(all, key, second) is none)
}
