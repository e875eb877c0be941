// The transactions that are waiting, with an index from what they read.

import ./counts { Counts }
import ./miscounts
import ./range { Range }
import ./reads { Reads }
import ./snapshot { Snapshot }
import ./sorted_keys { first_inside, is_ascending }

// Names one wait. A store never gives out the same id twice, and the random tag keeps another store
// from taking this for one of its own.
pub type Waiter { pub readonly id: Int, tag: Int }

// Lets other packages compare waiters and use them as keys, though they can't make one.
Waiter is Equal

// Names a waiter to run again, and a key that it read and that a commit touched.
pub data Wakeup<K> { waiter: Waiter, key: K }

pub type Waiters<K: Key + Ordered + Copy + Owned, V: Copy + Owned> {
  reads: Map<Waiter, Reads<K>>,
  by_key: Map<K, Set<Waiter>>,
  scanners: Map<Waiter, List<Range<K>>>,  // Those that read a range, with their ranges to hand.
  clearers: Map<Waiter, Counts<K, V>>,    // Those that cleared a range.
  next_id: Int,
}
  claim every waiter, _ in @reads { waiter.id < @next_id }
  claim every waiter, _ in @reads {
    every other, _ in @reads { waiter == other or waiter.id != other.id }
  }
  claim every waiter: Waiter {
    every key: K {
      is_listed(@by_key, key, waiter) == (@reads.get(waiter) is some(seen) and seen.keys.has(key))
    }
  }
  claim every waiter: Waiter {
    if @reads.get(waiter) is some(seen) and seen.ranges.size > 0 {
      identical(@scanners.get(waiter), some(seen.ranges))
    } else {
      not @scanners.has(waiter)
    }
  }
  claim every waiter, _ in @clearers { @reads.has(waiter) }
  claim every method {
    every waiter: Waiter {
      if (old self).has_given(waiter) { @has_given(waiter) }
    }
  }

pub fn Waiters.new() -> Waiters<K, V> {
  Waiters { reads: Map(), by_key: Map(), scanners: Map(), clearers: Map(), next_id: 0 }
}

pub fn Waiters.has(self, waiter: Waiter) -> Bool { @reads.has(waiter) }

pub fn Waiters.has_clearers(self) -> Bool { not @clearers.is_empty() }

pub fn Waiters.add(edit self, take seen: Reads<K>, take counts: Counts<K, V>, tag: Int) -> Waiter {
  claim not (old self).has(result) and identical(@reads_of(result), some(old seen))
  claim @has_given(result) and not (old self).has_given(result)
  claim result.is_tagged(tag)
  claim if (old counts).is_empty() {
    not @clearers.has(result)
  } else {
    identical(@clearers.get(result), some(old counts))
  }

  claim every other: Waiter { other == result or @keeps(old self, other) }

  waiter = Waiter { id: @next_id, tag }
  @next_id += 1
  for key in seen.keys {
    invariant every other: Waiter {
      every each: K {
        is_listed(@by_key, each, other)
          == (is_listed(old @by_key, each, other)
            or (other == waiter and seen.keys.has(each) and not _rest.has(each)))
      }
    }

    _ = @by_key.get_or_insert(key, Set()).add(waiter)
  }

  if not seen.ranges.is_empty() { @scanners[waiter] = seen.ranges }
  if not counts.is_empty() { @clearers[waiter] = counts }
  @reads[waiter] = seen
  waiter
}

// Returns false if the waiter had already gone.
pub fn Waiters.remove(edit self, waiter: Waiter) -> Bool {
  claim result == (old self).has(waiter) and not @has(waiter)
  claim every other: Waiter { other == waiter or @keeps(old self, other) }

  seen = @reads.swap_remove(waiter) else return false
  for key in seen.keys {
    invariant every other: Waiter {
      every each: K {
        is_listed(@by_key, each, other)
          == (is_listed(old @by_key, each, other) and (other != waiter or _rest.has(each)))
      }
    }

    edit listed = @by_key.get(key) else panic("each key that a waiter read is in the index")
    _ = listed.swap_remove(waiter)
    if listed.is_empty() { _ = @by_key.swap_remove(key) }
  }

  _ = @scanners.swap_remove(waiter)
  _ = @clearers.swap_remove(waiter)
  true
}

// Removes and returns the waiters that read any of these keys, or would count one differently
// after this commit, with the longest wait first.
pub fn Waiters.wake(
  edit self,
  touched: [K],
  before: Snapshot<K, V>,
  after: Snapshot<K, V>,
) -> List<Wakeup<K>> {
  proved require is_ascending(touched)
  claim is_oldest_first(result)
  claim every wakeup in result {
    touched.has(wakeup.key) and (old self).is_due(wakeup.waiter, wakeup.key, before, after)
  }

  claim every waiter: Waiter {
    every key in touched {
      if (old self).is_due(waiter, key, before, after) { is_named(waiter, result) }
    }
  }

  claim every waiter: Waiter {
    if is_named(waiter, result) { not @has(waiter) } else { @keeps(old self, waiter) }
  }

  var affected = @find_affected(touched)
  if not touched.is_empty() { @add_miscounted(edit affected, touched, before, after) }
  @remove_affected(affected)
}

// Likewise, when no waiter has cleared, so that the keys' values don't matter.
pub fn Waiters.wake_readers(edit self, touched: [K]) -> List<Wakeup<K>> {
  proved require is_ascending(touched), not @has_clearers()
  claim is_oldest_first(result)
  claim every wakeup in result {
    touched.has(wakeup.key) and (old self).awaits(wakeup.waiter, wakeup.key)
  }

  claim every waiter: Waiter {
    every key in touched {
      if (old self).awaits(waiter, key) { is_named(waiter, result) }
    }
  }

  claim every waiter: Waiter {
    if is_named(waiter, result) { not @has(waiter) } else { @keeps(old self, waiter) }
  }

  @remove_affected(@find_affected(touched))
}

fn Waiters.remove_affected(edit self, affected: Map<Waiter, K>) -> List<Wakeup<K>> {
  proved require every waiter, _ in affected { @has(waiter) }
  claim is_oldest_first(result)
  claim every wakeup in result { affected.get(wakeup.waiter) == wakeup.key }
  claim every waiter, _ in affected { is_named(waiter, result) }
  claim every waiter: Waiter {
    if is_named(waiter, result) { not @has(waiter) } else { @keeps(old self, waiter) }
  }

  var wakeups = affected.map((waiter, key) => Wakeup { waiter, key })
  wakeups.sort_by(wakeup => wakeup.waiter.id)
  for wakeup in wakeups { _ = @remove(wakeup.waiter) }
  wakeups
}

fn Waiters.find_affected(self, touched: [K]) -> Map<Waiter, K> {
  proved require is_ascending(touched)
  claim every waiter, key in result { touched.has(key) and @awaits(waiter, key) }
  claim every waiter: Waiter {
    every key in touched {
      if @awaits(waiter, key) { result.has(waiter) }
    }
  }

  var affected = Map<Waiter, K>()
  if touched.is_empty() { return affected }

  for at, key in touched {
    invariant every waiter: Waiter {
      every done in touched[..at] {
        if is_listed(@by_key, done, waiter) { affected.has(waiter) }
      }
    }

    listed = @by_key.get(key) else continue
    for waiter in listed { affected[waiter] = key }
  }

  for waiter, ranges in @scanners {
    invariant every other: Waiter {
      every key in touched {
        if is_listed(@by_key, key, other) { affected.has(other) }
      }
    }

    invariant every other: Waiter {
      every key in touched {
        if @awaits(other, key) { affected.has(other) or _rest.has(other) }
      }
    }

    if first_inside(ranges, touched) is some(key) { affected[waiter] = key }
  }

  affected
}

fn Waiters.add_miscounted(
  self,
  edit affected: Map<Waiter, K>,
  touched: [K],
  before: Snapshot<K, V>,
  after: Snapshot<K, V>,
) {
  proved require is_ascending(touched)
  claim every waiter, key in affected {
    (old affected).get(waiter) == key
      or (touched.has(key) and @miscounts(waiter, key, before, after))
  }

  claim every waiter, _ in old affected { affected.has(waiter) }
  claim every waiter: Waiter {
    every key in touched {
      if @miscounts(waiter, key, before, after) { affected.has(waiter) }
    }
  }

  for waiter, counts in @clearers {
    invariant every other: Waiter {
      every key in touched {
        if @miscounts(other, key, before, after) { affected.has(other) or _rest.has(other) }
      }
    }

    if affected.has(waiter) { continue }
    if miscounts.find_for_waiter(counts, touched, before, after) is some(found) {
      affected[waiter] = found.key
    }
  }
}

// The claims above are written in terms of these definitions.

pub spec fn Waiter.is_tagged(self, tag: Int) -> Bool { @tag == tag }

// Whether `add` has ever returned a waiter with this id, even if it has since gone.
pub spec fn Waiters.has_given(self, waiter: Waiter) -> Bool { waiter.id < @next_id }

pub spec fn Waiters.reads_of(self, waiter: Waiter) -> Reads<K>? { @reads.get(waiter) }

pub spec fn Waiters.awaits(self, waiter: Waiter, key: K) -> Bool {
  @reads_of(waiter) is some(seen) and seen.covers(key)
}

pub spec fn Waiters.tells_apart(self, waiter: Waiter, key: K, first: V?, second: V?) -> Bool {
  @clearers.get(waiter) is some(counts) and counts.tells_apart(key, first, second)
}

spec fn Waiters.miscounts(
  self,
  waiter: Waiter,
  key: K,
  before: Snapshot<K, V>,
  after: Snapshot<K, V>,
) -> Bool {
  @tells_apart(waiter, key, before.value_of(key)?.value, after.value_of(key)?.value)
}

// Whether a commit that touches this key has to wake the waiter.
pub spec fn Waiters.is_due(
  self,
  waiter: Waiter,
  key: K,
  before: Snapshot<K, V>,
  after: Snapshot<K, V>,
) -> Bool {
  @awaits(waiter, key) or @miscounts(waiter, key, before, after)
}

pub spec fn Waiters.keeps(self, earlier: Waiters<K, V>, waiter: Waiter) -> Bool {
  identical(@reads_of(waiter), earlier.reads_of(waiter))
    and identical(@clearers.get(waiter), earlier.clearers.get(waiter))
}

pub spec fn is_named<K: Key + Ordered + Copy + Owned>(
  waiter: Waiter,
  wakeups: [Wakeup<K>],
) -> Bool {
  any wakeup in wakeups { wakeup.waiter == waiter }
}

// Ids rise with each wait, so this also says that no waiter is named twice.
pub spec fn is_oldest_first<K: Key + Ordered + Copy + Owned>(wakeups: [Wakeup<K>]) -> Bool {
  every j in 0..wakeups.size {
    every i in 0..j { wakeups[i].waiter.id < wakeups[j].waiter.id }
  }
}

spec fn is_listed<K: Key + Ordered + Copy + Owned>(
  by_key: Map<K, Set<Waiter>>,
  key: K,
  waiter: Waiter,
) -> Bool {
  by_key.get(key) is some(listed) and listed.has(waiter)
}
