// Picks which of the touched keys to check a transaction's counts against.
//
// A few keys usually settle it, however many have been touched. So a check tries the first touched
// key of each cleared range, and then adds more and more keys from the earliest clears, for as long
// as they're a small share of the whole.

import ./range { Part, Range, divided }
import ./snapshot { Snapshot }

const growth = 16  // How many times as large each sample is as the last.

// Some of the touched keys. It leaves out none that's in a range which was cleared at one of the
// first `whole_count` checkpoints.
pub data Sample<K: Key + Ordered + Copy + Owned> { keys: List<K>, whole_count: Size }

// A sample that has all of the touched keys, for every clear.
pub fn Sample.whole(take keys: List<K>) -> Sample<K> {
  Sample { keys, whole_count: Size.largest() }
}

// A checkpoint's rules may have been given an earlier clear's count, and could panic if that's
// stale. So they're only safe to run once each clear before them has been checked in whole.
pub fn Sample.makes_rules_safe(self, checkpoint: Int) -> Bool { checkpoint <= @whole_count }

pub type Sampler<K: Key + Ordered + Copy + Owned> {
  pub readonly firsts: List<K>,  // These are in every sample.
  parts: List<Part<K>>,
  count: Size,  // How many other keys the next sample has.
}

// `cleared` has each checkpoint's range, or none for one that isn't a clear.
pub fn Sampler.new(take firsts: List<K>, cleared: [Range<K>?]) -> Sampler<K> {
  Sampler { firsts, parts: divided(cleared), count: 0 }
}

// Returns a larger sample each time, or none once it's better to check all of the touched keys.
pub fn Sampler.next<K: Key + Ordered + Copy + Owned, V: Copy + Owned>(
  edit self,
  before: Snapshot<K, V>,
  after: Snapshot<K, V>,
) -> Sample<K>? {
  claim identical(@firsts, old @firsts)
  claim if result is some(sample) {
    every key in sample.keys { @firsts.has(key) or after.differs_at(before, key) }
  }

  count = @count
  touched = touched_in(@parts, count * growth + 1, before, after)
  if touched.size <= count * growth { return none }

  // The first key that's left out belongs to the first clear that may have others left out.
  @count = max(count, 1) * growth
  Sample { keys: @firsts + touched[..count].map(each => each.0), whole_count: touched[count].1 }
}

// The first `limit` keys that were touched, going through the parts in order, each with its owner.
fn touched_in<K: Key + Ordered + Copy + Owned, V: Copy + Owned>(
  parts: [Part<K>],
  limit: Size,
  before: Snapshot<K, V>,
  after: Snapshot<K, V>,
) -> List<(K, Size)> {
  claim every (key, _) in result { after.differs_at(before, key) }

  var touched = List<(K, Size)>()
  for part in parts {
    if touched.size >= limit { break }
    keys = after.touched_since(before, part.keys, limit - touched.size)
    for key in take keys { touched.push((key, part.owner)) }
  }

  touched
}
