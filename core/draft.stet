// A transaction's writes and adjustments, on top of the snapshot that it began with. A copy takes
// constant time.

import ./adjustments { Adjustment, Adjustments, as_write }
import ./range { Range }
import ./snapshot { Snapshot }
import ./tree { Tree }
import ./waiters { is_ascending }

// A write of none removes its key. The view is the base with the writes and adjustments made, so
// that a read doesn't have to merge them.
//
// Once a key has been written, its value no longer depends on the store. So a later adjustment just
// changes that write, and `adjustments` only counts for the other keys.
pub type Draft<K: Key + Ordered + Copy + Owned, V: Copy + Owned> {
  pub readonly base: Snapshot<K, V>,
  pub readonly view: Snapshot<K, V>,
  pub readonly writes: Tree<K, Frozen<V>?>,
  pub readonly adjustments: Adjustments<K, V>,
}
  claim every key: K {
    identical(@view.value_of(key), @writes.lookup(key) else @base.value_of(key))
  }

pub fn Draft.new(base: Snapshot<K, V>) -> Draft<K, V> {
  Draft { base, view: base, writes: Tree.new(), adjustments: Adjustments.new() }
}

pub fn Draft.write(edit self, key: K, take value: Frozen<V>?) {
  _ = @view.write(key, value, tag: 0)  // Nothing compares the view's stamps.
  @writes.put(key, value)
}

pub fn Draft.adjust(edit self, take adjustment: Adjustment<K, V>) {
  for key in adjustment.keys_in(@view) {
    value = as_write(adjustment.verdict(key, @view.get(key))) else continue
    _ = @view.write(key, value, tag: 0)
    if @writes.has(key) { @writes.put(key, value) }
  }

  @adjustments.push(adjustment)
}

// The draft's writes, along with those that its adjustments come to in another snapshot.
fn Draft.writes_for(self, target: Snapshot<K, V>) -> Tree<K, Frozen<V>?> {
  var writes = @writes, adjusted = target
  for adjustment in @adjustments.oldest_first() {
    for key in adjustment.keys_in(adjusted) {
      // A written key is taken out, so that later ranges don't each have to step over it.
      if @writes.has(key) {
        _ = adjusted.write(key, none, tag: 0)
        continue
      }

      value = as_write(adjustment.verdict(key, adjusted.get(key))) else continue
      _ = adjusted.write(key, value, tag: 0)
      writes.put(key, value)
    }
  }

  writes
}

// Makes the writes and adjustments in another snapshot, and returns the keys that this touched.
pub fn Draft.apply_to(self, edit target: Snapshot<K, V>, tag: Int) -> List<K> {
  claim every key: K {
    identical(target.value_of(key), @writes.lookup(key) else (old target).value_of(key))
  }

  claim every key: K {
    if @writes.holds(key) { target.is_tagged(key, tag) }
  }

  claim is_ascending(result) and every key in result { @writes.holds(key) }
  claim every key: K { result.has(key) == target.differs_at(old target, key) }
  claim every key: K {
    if @writes.lookup(key) is some(some(_)) { target.differs_at(old target, key) }
  }

  claim every earlier: Snapshot<K, V> {
    if (old target).follows(earlier) { target.follows(earlier) }
  }

  // Every rule runs before the first write, so one that panics leaves the target as it was.
  writes = @writes_for(target).scan(Range {})
  var touched = List<K>()
  for at, write in writes {
    invariant every done in writes[..at] { identical(target.value_of(done.key), done.value) }
    invariant every done in writes[..at] { target.is_tagged(done.key, tag) }
    invariant every key: K {
      @writes.holds(key) or identical(target.value_of(key), (old target).value_of(key))
    }

    invariant every done in writes[..at] {
      done.value is none or target.differs_at(old target, done.key)
    }

    invariant every key in touched {
      @writes.holds(key) and every later in writes[at..] { key < later.key }
    }

    invariant every key: K { touched.has(key) == target.differs_at(old target, key) }

    if target.write(write.key, write.value, tag) { touched.push(write.key) }
  }

  touched
}
