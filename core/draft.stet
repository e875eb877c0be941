// A transaction's writes and adjustments, on top of the snapshot that it began with. A copy takes
// constant time.

import ./adjustments { Adjustment, as_write, is_changed, value_after }
import ./range { Range }
import ./snapshot { Snapshot }
import ./sorted_keys { is_ascending }
import ./trail { Trail }
import ./tree { Tree }

// The snapshots that a draft writes for its own use are never committed, so nothing compares their
// stamps, and any tag will do.
const no_tag = 0

// A write of none removes its key. The view is the base with the writes and adjustments made, so
// that a read doesn't have to merge them.
//
// Once a key has been written, its value no longer depends on the store. So a later adjustment just
// changes that write, and `adjustments` only counts for the other keys.
pub type Draft<K: Key + Ordered + Copy + Owned, V: Copy + Owned> {
  pub readonly base: Snapshot<K, V>,
  pub readonly view: Snapshot<K, V>,
  pub readonly writes: Tree<K, Frozen<V>?>,
  // The keys of those writes, in the order that each was first made.
  pub readonly write_order: Trail<K>,
  pub readonly adjustments: Trail<Adjustment<K, V>>,
}
  claim every key: K {
    identical(@view.value_of(key)?.value, @would_leave(key, @base.value_of(key)?.value))
  }
  claim every key: K { @writes.holds(key) == @write_order.all().has(key) }

pub fn Draft.new(base: Snapshot<K, V>) -> Draft<K, V> {
  Draft { base, view: base, writes: Tree.new(), write_order: Trail.new(), adjustments: Trail.new() }
}

pub fn Draft.write(edit self, key: K, take value: Frozen<V>?) {
  _ = @view.write(key, value, no_tag)
  if @writes.put(key, value) { @write_order.push(key) }
}

// The written keys but for the first `count`, in ascending order.
pub fn Draft.keys_written_after(self, count: Int) -> List<K> {
  proved require 0 <= count <= @write_order.size
  claim result.is_sorted()
  claim every key: K {
    @write_order.all().has(key) == (@write_order.all()[..count].has(key) or result.has(key))
  }

  var keys = @write_order.after(count).map(link => link.item)
  keys.sort()
  keys
}

// Removes each entry in the range, and returns how many there were.
pub fn Draft.clear(edit self, range: Range<K>) -> Size {
  claim identical(@base, old @base) and identical(@adjustments, old @adjustments)
  claim @write_order.extends(old @write_order)
  claim (old @view).has_count(range, result)
  claim every key: K {
    @has_removed_if(range.has(key) and (old @view).value_of(key) is not none, key, old self)
  }

  keys = @view.keys_in(range)
  for at, key in keys {
    invariant every each: K { @has_removed_if(keys[..at].has(each), each, old self) }

    @write(key, none)
  }

  keys.size
}

pub fn Draft.adjust(edit self, take adjustment: Adjustment<K, V>) {
  claim identical(@base, old @base) and identical(@write_order, old @write_order)
  claim identical(@adjustments.all(), (old @adjustments).all() + [old adjustment])
  claim every key: K { @writes.holds(key) == (old @writes).holds(key) }
  claim every key: K {
    identical(
      @view.value_of(key)?.value,
      (old adjustment).value_after(key, (old @view).value_of(key)?.value),
    )
  }

  keys = adjustment.keys_in(@view)
  for at, key in keys {
    invariant every each: K {
      if @writes.lookup(each) is some(value) {
        identical(@view.value_of(each)?.value, value?.value)
      }
    }

    invariant every each: K {
      identical(
        @view.value_of(each)?.value,
        if keys[..at].has(each) {
          adjustment.value_after(each, (old @view).value_of(each)?.value)
        } else {
          (old @view).value_of(each)?.value
        },
      )
    }

    value = as_write(adjustment.verdict(key, @view.get(key))) else continue
    _ = @view.write(key, value, no_tag)
    if @writes.has(key) { @writes.put(key, value) }
  }

  @adjustments.push(adjustment)
}

// The draft's writes, along with those that its adjustments come to in another snapshot.
fn Draft.writes_for(self, target: Snapshot<K, V>) -> Tree<K, Frozen<V>?> {
  claim every key: K {
    result.holds(key) == @would_write(key, target.value_of(key)?.value)
  }

  claim every key: K {
    identical(
      (result.lookup(key) else target.value_of(key))?.value,
      @would_leave(key, target.value_of(key)?.value),
    )
  }

  var writes = @writes, adjusted = target
  spec all = @adjustments.all()
  for done, link in @adjustments.after(0) {
    invariant every each: K { @has_replayed(all[..done], each, target, adjusted, writes) }

    keys = link.item.keys_in(adjusted)
    for at, key in keys {
      invariant every each: K {
        @has_replayed(
          if keys[..at].has(each) { all[..done + 1] } else { all[..done] },
          each,
          target,
          adjusted,
          writes,
        )
      }

      // A written key is taken out, so that later ranges don't each have to step over it.
      if @writes.has(key) {
        _ = adjusted.write(key, none, no_tag)
        continue
      }

      value = as_write(link.item.verdict(key, adjusted.get(key))) else continue
      _ = adjusted.write(key, value, no_tag)
      writes.put(key, value)
    }
  }

  writes
}

// Makes the writes and adjustments in another snapshot, and returns the keys that this touched.
pub fn Draft.apply_to(self, edit target: Snapshot<K, V>, tag: Int) -> List<K> {
  claim every key: K {
    identical(target.value_of(key)?.value, @would_leave(key, (old target).value_of(key)?.value))
  }

  claim every key: K {
    if @would_write(key, (old target).value_of(key)?.value) { target.is_tagged(key, tag) }
  }

  claim is_ascending(result)
  claim every key: K { result.has(key) == target.differs_at(old target, key) }
  claim every key: K {
    target.differs_at(old target, key)
      == (@would_write(key, (old target).value_of(key)?.value)
        and ((old target).value_of(key) is not none or target.value_of(key) is not none))
  }

  claim every earlier: Snapshot<K, V> {
    if (old target).follows(earlier) { target.follows(earlier) }
  }

  // Every rule runs before the first write, so one that panics leaves the target as it was.
  settled = @writes_for(target)
  writes = settled.scan(Range {})
  var touched = List<K>()
  for at, write in writes {
    invariant every done in writes[..at] { identical(target.value_of(done.key), done.value) }
    invariant every done in writes[..at] { target.is_tagged(done.key, tag) }
    invariant every key: K {
      settled.holds(key) or identical(target.value_of(key), (old target).value_of(key))
    }

    invariant every done in writes[..at] {
      done.value is none or target.differs_at(old target, done.key)
    }

    invariant every key in touched {
      settled.holds(key) and every later in writes[at..] { key < later.key }
    }

    invariant every key: K { touched.has(key) == target.differs_at(old target, key) }

    if target.write(write.key, write.value, tag) { touched.push(write.key) }
  }

  touched
}

// The claims above are written in terms of these definitions.

// What a commit would leave in a key that holds `current`.
pub spec fn Draft.would_leave(self, key: K, current: V?) -> V? {
  if @writes.lookup(key) is some(value) {
    value?.value
  } else {
    value_after(@adjustments.all(), key, current)
  }
}

// Whether a commit would set or remove a key that holds `current`.
pub spec fn Draft.would_write(self, key: K, current: V?) -> Bool {
  @writes.holds(key) or is_changed(@adjustments.all(), key, current)
}

// Whether more writes and adjustments could have made that one of this.
pub spec fn Draft.leads_to(self, later: Draft<K, V>) -> Bool {
  later.write_order.extends(@write_order) and later.adjustments.extends(@adjustments)
}

spec fn Draft.has_removed_if(self, is_due: Bool, key: K, before: Draft<K, V>) -> Bool {
  if is_due { return @writes.lookup(key) is some(none) }
  identical(@writes.lookup(key), before.writes.lookup(key))
}

// Whether `writes_for` has got this far with a key.
spec fn Draft.has_replayed(
  self,
  done: [Adjustment<K, V>],
  key: K,
  target: Snapshot<K, V>,
  adjusted: Snapshot<K, V>,
  writes: Tree<K, Frozen<V>?>,
) -> Bool {
  if @writes.holds(key) { return identical(writes.lookup(key), @writes.lookup(key)) }
  start = target.value_of(key)
  identical(adjusted.value_of(key)?.value, value_after(done, key, start?.value))
    and identical(adjusted.value_of(key), writes.lookup(key) else start)
    and writes.holds(key) == is_changed(done, key, start?.value)
}
