// Finds a key that one of a transaction's clears would now count differently.
//
// The touched keys become suspects, and are followed through the transaction's checkpoints. If a
// clear finds an entry in just one of a suspect's versions, it has miscounted that key.

import ./adjustments { value_after }
import ./counts { Checkpoint, Counts }
import ./range { Range, merged }
import ./samples { Sample, Sampler }
import ./snapshot { Snapshot }
import ./sorted_keys { is_ascending, keys_inside }
import ./suspects { Suspects }

// A key that a clear would count differently, and that clear's range.
pub data Miscount<K: Key + Ordered + Copy + Owned> { key: K, cleared: Range<K> }

// Checks a transaction that began with `before`, against every commit up to `after`. That may be
// any number of them, so this has to work out which keys they touched.
pub fn find_for_check<K: Key + Ordered + Copy + Owned, V: Copy + Owned>(
  counts: Counts<K, V>,
  before: Snapshot<K, V>,
  after: Snapshot<K, V>,
) -> Miscount<K>? {
  claim if result is some(found) {
    after.differs_at(before, found.key) and found.is_right(counts, before, after)
  } else {
    every key: K {
      if after.differs_at(before, key) { not counts.miscounts(key, before, after) }
    }
  }

  if counts.is_empty() { return none }

  ranges = merged(counts.ranges)
  firsts = ranges.filter_map(range => after.first_change_since(before, range)?.0)
  if firsts.is_empty() { return none }
  if try_samples(counts, firsts, before, after) is some(found) { return found }

  touched = ranges.flat_map(range => after.touched_since(before, range))
  find_in_sample(counts, Sample.whole(touched), before, after)
}

// Checks a waiter against the one commit that's being made, which touched these keys.
pub fn find_for_waiter<K: Key + Ordered + Copy + Owned, V: Copy + Owned>(
  counts: Counts<K, V>,
  touched: [K],
  before: Snapshot<K, V>,
  after: Snapshot<K, V>,
) -> Miscount<K>? {
  proved require is_ascending(touched)
  claim if result is some(found) {
    touched.has(found.key) and found.is_right(counts, before, after)
  } else {
    every key in touched { not counts.miscounts(key, before, after) }
  }

  inside = keys_inside(counts.ranges, touched)
  if inside.is_empty() { return none }
  find_in_sample(counts, Sample.whole(inside), before, after)
}

// This can miss a miscount, but it usually finds one quickly, however many keys were touched.
fn try_samples<K: Key + Ordered + Copy + Owned, V: Copy + Owned>(
  counts: Counts<K, V>,
  take firsts: List<K>,
  before: Snapshot<K, V>,
  after: Snapshot<K, V>,
) -> Miscount<K>? {
  claim if result is some(found) {
    ((old firsts).has(found.key) or after.differs_at(before, found.key))
      and found.is_right(counts, before, after)
  }

  var sampler = Sampler.new(firsts, counts.checkpoints.map(checkpoint => checkpoint.cleared()))
  while sampler.next(before, after) is some(sample) {
    if find_in_sample(counts, sample, before, after) is some(found) { return found }
  }

  none
}

// Misses none of the sample's keys at any checkpoint whose rules the sample makes safe.
fn find_in_sample<K: Key + Ordered + Copy + Owned, V: Copy + Owned>(
  counts: Counts<K, V>,
  sample: Sample<K>,
  before: Snapshot<K, V>,
  after: Snapshot<K, V>,
) -> Miscount<K>? {
  claim if result is some(found) {
    sample.keys.has(found.key) and found.is_right(counts, before, after)
  } else {
    every at, checkpoint in counts.checkpoints {
      every key in sample.keys {
        if sample.makes_rules_safe(at) {
          not checkpoint.tells_apart(key, before.value_of(key)?.value, after.value_of(key)?.value)
        }
      }
    }
  }

  at_start = Suspects<K, V>.new(sample.keys, before, after, counts.has_rules)
  if at_start.keys.is_empty() { return none }
  replay(counts, at_start, sample)
}

// Follows the suspects through every checkpoint, until a clear tells one's versions apart.
fn replay<K: Key + Ordered + Copy + Owned, V: Copy + Owned>(
  counts: Counts<K, V>,
  at_start: Suspects<K, V>,
  sample: Sample<K>,
) -> Miscount<K>? {
  claim if result is some(found) {
    any checkpoint in counts.checkpoints {
      checkpoint.kind == :clear(found.cleared) and convicts(checkpoint, found.key, at_start)
    }
  } else {
    every at, checkpoint in counts.checkpoints {
      every key: K {
        if sample.makes_rules_safe(at) { not convicts(checkpoint, key, at_start) }
      }
    }
  }

  // The suspects as each checkpoint leaves them, and how many adjustments they've been through.
  var at_checkpoints = List<(Suspects<K, V>, Int)>()
  for at, checkpoint in counts.checkpoints {
    invariant at_checkpoints.size == at
    invariant every i in 0..at {
      have_followed(
        at_checkpoints[i].0,
        at_start,
        counts.checkpoints[i],
        at_checkpoints[i].1,
        sample.makes_rules_safe(i),
      )
    }

    var (suspects, done) = if checkpoint.previous is some(previous) {
      at_checkpoints[previous]
    } else {
      (at_start, 0)
    }

    suspects.drop_written(checkpoint.keys_since_previous)

    due = checkpoint.adjustments_due(done)
    are_safe = sample.makes_rules_safe(at)
    for step, link in due {
      invariant have_followed(suspects, at_start, checkpoint, done + step, are_safe)

      if are_safe { suspects.run_rule(link.item) } else { suspects.skip_rule(link.item) }
    }

    if checkpoint.kind is :clear(cleared) and suspects.split_in(cleared) is some(key) {
      return Miscount { key, cleared }
    }

    at_checkpoints.push((suspects, done + due.size))
  }

  none
}

// The claims above are written in terms of these definitions.

pub spec fn Miscount.is_right<K: Key + Ordered + Copy + Owned, V: Copy + Owned>(
  self,
  counts: Counts<K, V>,
  before: Snapshot<K, V>,
  after: Snapshot<K, V>,
) -> Bool {
  counts.miscounts(@key, before, after) and @cleared.has(@key) and every key: K {
    if @cleared.has(key) { counts.covers(key) }
  }
}

spec fn convicts<K: Key + Ordered + Copy + Owned, V: Copy + Owned>(
  checkpoint: Checkpoint<K, V>,
  key: K,
  at_start: Suspects<K, V>,
) -> Bool {
  at_start.keys.lookup(key) is some(start)
    and checkpoint.tells_apart(key, start.before?.value, start.after?.value)
}

// Whether these are what a checkpoint's first adjustments make of the first suspects, less those
// that have been written. If they're whole, another is only missing if its versions are the same.
spec fn have_followed<K: Key + Ordered + Copy + Owned, V: Copy + Owned>(
  suspects: Suspects<K, V>,
  at_start: Suspects<K, V>,
  checkpoint: Checkpoint<K, V>,
  count: Int,
  are_whole: Bool,
) -> Bool {
  all = checkpoint.adjustments.all()
  0 <= count <= all.size and every key: K {
    if at_start.keys.lookup(key) is some(start) and not checkpoint.has_written(key) {
      if are_whole or suspects.keys.holds(key) {
        suspects.stands_for(
          key,
          value_after(all[..count], key, start.before?.value),
          value_after(all[..count], key, start.after?.value),
        )
      }
    } else {
      not suspects.keys.holds(key)
    }
  }
}
