// A transaction's writes, on top of the snapshot that it began with. A copy takes constant time.

import ./range { Range }
import ./snapshot { Snapshot }
import ./tree { Tree }
import ./waiters { is_ascending }

// A write of none removes its key. The view is the base with the writes made, so that a read
// doesn't have to merge the two.
pub type Draft<K: Key + Ordered + Copy + Owned, V: Copy + Owned> {
  pub readonly base: Snapshot<K, V>,
  pub readonly view: Snapshot<K, V>,
  pub readonly writes: Tree<K, Frozen<V>?>,
}
  claim every key: K {
    identical(@view.value_of(key), @writes.lookup(key) else @base.value_of(key))
  }

pub fn Draft.new(base: Snapshot<K, V>) -> Draft<K, V> {
  Draft { base, view: base, writes: Tree.new() }
}

pub fn Draft.write(edit self, key: K, take value: Frozen<V>?) {
  _ = @view.write(key, value, tag: 0)  // Nothing compares the view's stamps.
  @writes.put(key, value)
}

// Makes the same writes in another snapshot, and returns the keys that this touched.
pub fn Draft.apply_to(self, edit target: Snapshot<K, V>, tag: Int) -> List<K> {
  claim every key: K {
    identical(target.value_of(key), @writes.lookup(key) else (old target).value_of(key))
  }

  claim every key: K {
    if @writes.holds(key) { target.is_tagged(key, tag) }
  }

  claim is_ascending(result) and every key in result { @writes.holds(key) }
  claim every key: K { result.has(key) == target.differs_at(old target, key) }
  claim every key: K {
    if @writes.lookup(key) is some(some(_)) { target.differs_at(old target, key) }
  }

  claim every earlier: Snapshot<K, V> {
    if (old target).follows(earlier) { target.follows(earlier) }
  }

  writes = @writes.scan(Range {})
  var touched = List<K>()
  for at, write in writes {
    invariant every done in writes[..at] { identical(target.value_of(done.key), done.value) }
    invariant every done in writes[..at] { target.is_tagged(done.key, tag) }
    invariant every key: K {
      @writes.holds(key) or identical(target.value_of(key), (old target).value_of(key))
    }

    invariant every done in writes[..at] {
      done.value is none or target.differs_at(old target, done.key)
    }

    invariant every key in touched {
      @writes.holds(key) and every later in writes[at..] { key < later.key }
    }

    invariant every key: K { touched.has(key) == target.differs_at(old target, key) }

    if target.write(write.key, write.value, tag) { touched.push(write.key) }
  }

  touched
}
