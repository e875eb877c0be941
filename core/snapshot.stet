// The keys and values at one moment. A copy takes constant time, and later writes don't change it.
//
// Each write stamps its key with a number that no earlier write had. So comparing a key's stamps in
// two snapshots tells whether it was touched in between, and values never have to be compared.

import ./range { Order, Range, precedes }
import ./sorted_keys { is_ascending }
import ./tree { Entry, Tree, is_in_order }

// What happened to a key between two snapshots.
pub type Change = added | overwritten | removed

// The count tells apart the writes of one store. Another store counts the same numbers, and so does
// a copy of this one, so each commit also draws a random tag for its writes.
pub data Stamp { count: Int, tag: Int }

data Row<V: Copy + Owned> { stamp: Stamp, value: Frozen<V> }

const batch_size = 256  // How many of a range's rows are compared at a time.

pub type Snapshot<K: Key + Ordered + Copy + Owned, V: Copy + Owned> {
  rows: Tree<K, Row<V>>,
  write_count: Int,
}
  claim every key: K {
    if @stamp_of(key) is some(stamp) { stamp.count <= @write_count }
  }

pub fn Snapshot.new() -> Snapshot<K, V> {
  claim every key: K { result.value_of(key) is none }

  Snapshot { rows: Tree.new(), write_count: 0 }
}

pub fn Snapshot.get(self, key: K) -> Frozen<V>? {
  claim identical(result, @value_of(key))

  (try @rows.get(key)).value
}

// Returns copies of the first `limit` entries in the range, or of all of them if there are fewer.
pub fn Snapshot.scan(self, range: Range<K>, limit: Size, order: Order) -> List<Entry<K, V>> {
  claim @is_scan(result, range, limit, order)

  rows = @rows.scan(range, limit, order)
  rows.map(row => Entry<K, V> { key: row.key, value: row.value.value.value })
}

pub fn Snapshot.keys_in(self, range: Range<K>) -> List<K> {
  claim every key: K {
    result.has(key) == (range.has(key) and @value_of(key) is not none)
  }

  claim is_ascending(result)

  @rows.scan(range).map(row => row.key)
}

// Sets a key's value, or removes the key if the value is none. Returns false if that touched
// nothing, because the key to remove wasn't there.
pub fn Snapshot.write(edit self, key: K, take value: Frozen<V>?, tag: Int) -> Bool {
  claim identical(@value_of(key), old value) and @is_tagged(key, tag)
  claim result == (old value is not none or (old self).value_of(key) is not none)
  claim result == @differs_at(old self, key)
  claim every other: K {
    other == key
      or (identical(@value_of(other), (old self).value_of(other))
        and not @differs_at(old self, other))
  }

  claim every earlier: Snapshot<K, V> {
    if (old self).follows(earlier) { @follows(earlier) }
  }

  if value is some(kept) {
    @write_count += 1
    @rows.put(key, Row { stamp: Stamp { count: @write_count, tag }, value: kept })
  } else {
    if not @rows.has(key) { return false }
    @rows.remove(key)
  }

  true
}

// Returns what has happened to a key since an earlier snapshot, or none if it's untouched.
pub fn Snapshot.change_since(self, earlier: Snapshot<K, V>, key: K) -> Change? {
  claim (result is not none) == @differs_at(earlier, key)
  claim if result is some(change) { @is_explained(earlier, key, change) }

  before = earlier.rows.get(key)?.stamp
  after = @rows.get(key)?.stamp
  if before == after { return none }
  if before is none { :added } else if after is none { :removed } else { :overwritten }
}

// Returns the least key in the range that has been touched since an earlier snapshot. The time that
// this takes doesn't depend on how many keys have been added.
pub fn Snapshot.first_change_since(self, earlier: Snapshot<K, V>, range: Range<K>) -> (K, Change)? {
  claim if result is some((key, change)) {
    range.has(key) and @differs_at(earlier, key) and @is_explained(earlier, key, change)
  } else {
    every key: K {
      if range.has(key) { not @differs_at(earlier, key) }
    }
  }

  key = try @touched_since(earlier, range, limit: 1).pop()
  (key, @change_since(earlier, key) else panic("a touched key has changed"))
}

// Returns the first `limit` keys in the range that have been touched since an earlier snapshot, or
// all of them if there are fewer. It hardly looks past those.
pub fn Snapshot.touched_since(
  self,
  earlier: Snapshot<K, V>,
  range: Range<K>,
  limit: Size = Size.largest(),
) -> List<K> {
  claim result.size <= limit
  claim every key in result { range.has(key) and @differs_at(earlier, key) }
  claim result.size == limit or every key: K {
    if range.has(key) and @differs_at(earlier, key) { result.has(key) }
  }

  var touched = List<K>(), rest = copy range
  loop {
    invariant every key: K {
      if rest.has(key) { range.has(key) }
    }

    invariant every key: K {
      if range.has(key) and not rest.has(key) and @differs_at(earlier, key) { touched.has(key) }
    }

    before = earlier.rows.scan(rest, batch_size)
    if before.size < batch_size {
      @add_touched(earlier, before, rest, limit, edit touched)
      return touched
    }

    last = before[batch_size - 1].key
    @add_touched(earlier, before, rest.up_to(last, :ascending), limit, edit touched)
    if touched.size == limit { return touched }
    rest.start = :excluding(last)
  }
}

// Compares a range with the rows that it had before, until `limit` touched keys have been found.
fn Snapshot.add_touched(
  self,
  earlier: Snapshot<K, V>,
  before: [Entry<K, Row<V>>],
  range: Range<K>,
  limit: Size,
  edit touched: List<K>,
) {
  proved require touched.size <= limit, earlier.has_rows(before, range)
  claim touched.size <= limit and every key in old touched { touched.has(key) }
  claim every key in touched {
    (old touched).has(key) or (range.has(key) and @differs_at(earlier, key))
  }

  claim touched.size == limit or every key: K {
    if range.has(key) and @differs_at(earlier, key) { touched.has(key) }
  }

  after = @rows.scan(range, min(before.size + limit, Size.largest()))
  var was = 0, now = 0
  while touched.size < limit and (was < before.size or now < after.size) {
    invariant 0 <= was <= before.size and 0 <= now <= after.size and now <= was + touched.size
    invariant every i in 0..was {
      (touched.has(before[i].key) or not @differs_at(earlier, before[i].key))
        and (now == after.size or before[i].key < after[now].key)
    }

    invariant every i in 0..now {
      (touched.has(after[i].key) or not @differs_at(earlier, after[i].key))
        and (was == before.size or after[i].key < before[was].key)
    }

    if now == after.size or (was < before.size and before[was].key < after[now].key) {
      touched.push(before[was].key)
      was += 1
    } else if was == before.size or after[now].key < before[was].key {
      touched.push(after[now].key)
      now += 1
    } else {
      if before[was].value.stamp != after[now].value.stamp { touched.push(after[now].key) }
      was += 1
      now += 1
    }
  }
}

// The claims above are written in terms of these definitions.

pub spec fn Snapshot.value_of(self, key: K) -> Frozen<V>? { @rows.lookup(key)?.value }

// Whether these are all of the rows in a range, in order.
spec fn Snapshot.has_rows(self, rows: [Entry<K, Row<V>>], range: Range<K>) -> Bool {
  is_in_order(rows, :ascending)
    and (every row in rows {
      range.has(row.key) and identical(@rows.lookup(row.key), some(row.value))
    })
    and every key: K {
      if range.has(key) and @rows.holds(key) {
        any row in rows { row.key == key }
      }
    }
}

pub spec fn Snapshot.is_scan(
  self,
  entries: [Entry<K, V>],
  range: Range<K>,
  limit: Size,
  order: Order,
) -> Bool {
  entries.size <= limit
    and is_in_order(entries, order)
    and (every entry in entries {
      range.has(entry.key) and identical(@value_of(entry.key)?.value, some(entry.value))
    })
    and every key: K {
      if is_reached(key, entries, range, limit, order) and @value_of(key) is not none {
        any entry in entries { entry.key == key }
      }
    }
}

// Whether the keys that have an entry in the range, listed once each, come to this many.
pub spec fn Snapshot.has_count(self, range: Range<K>, count: Int) -> Bool {
  any keys: List<K> {
    keys.size == count and is_ascending(keys) and every key: K {
      keys.has(key) == (range.has(key) and @value_of(key) is not none)
    }
  }
}

// Whether a scan that returned these entries got as far as this key.
pub spec fn is_reached<K: Key + Ordered + Copy + Owned, V: Copy + Owned>(
  key: K,
  entries: [Entry<K, V>],
  range: Range<K>,
  limit: Size,
  order: Order,
) -> Bool {
  range.has(key)
    and (entries.size < limit
      or (entries.last() is some(last) and not precedes(last.key, key, order)))
}

pub spec fn Snapshot.stamp_of(self, key: K) -> Stamp? { @rows.lookup(key)?.stamp }

pub spec fn Snapshot.is_tagged(self, key: K, tag: Int) -> Bool {
  if @stamp_of(key) is some(stamp) { stamp.tag == tag }
}

pub spec fn Snapshot.differs_at(self, other: Snapshot<K, V>, key: K) -> Bool {
  @stamp_of(key) != other.stamp_of(key)
}

pub spec fn Snapshot.is_explained(self, earlier: Snapshot<K, V>, key: K, change: Change) -> Bool {
  was_there = earlier.value_of(key) is not none
  is_there = @value_of(key) is not none
  match change {
    :added => not was_there and is_there
    :overwritten => was_there and is_there
    :removed => was_there and not is_there
  }
}

// Whether some writes could have led from `earlier` to this. If so, a key that has the same stamp
// in both has the same value too.
pub spec fn Snapshot.follows(self, earlier: Snapshot<K, V>) -> Bool {
  earlier.write_count <= @write_count and every key: K {
    if @stamp_of(key) is some(stamp) and stamp.count <= earlier.write_count {
      identical(@rows.lookup(key), earlier.rows.lookup(key))
    }
  }
}
