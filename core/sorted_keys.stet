// Searches among keys that are in ascending order.

import ./range { Range, is_in_any }

pub fn is_among<K: Key + Ordered + Copy + Owned>(key: K, sorted: [K]) -> Bool {
  proved require sorted.is_sorted()
  claim result == sorted.has(key)

  at = sorted.partition_point(each => each < key)
  at < sorted.size and sorted[at] == key
}

// Returns one of the keys that's in one of the ranges.
pub fn first_inside<K: Key + Ordered + Copy + Owned>(ranges: [Range<K>], keys: [K]) -> K? {
  proved require is_ascending(keys)
  claim if result is some(key) {
    keys.has(key) and any range in ranges { range.has(key) }
  } else {
    every range in ranges {
      every key in keys { not range.has(key) }
    }
  }

  for range in ranges {
    key = keys.get(count_before(range, keys)) else continue
    if range.extends_to(key) { return key }
  }

  none
}

// Returns all of the keys that are in the ranges.
pub fn keys_inside<K: Key + Ordered + Copy + Owned>(ranges: [Range<K>], keys: [K]) -> List<K> {
  proved require is_ascending(keys)
  claim every key: K {
    result.has(key) == (keys.has(key) and is_in_any(key, ranges))
  }

  var inside = List<K>()
  for range in ranges {
    rest = keys[count_before(range, keys)..]
    inside.extend(rest[..rest.partition_point(key => range.extends_to(key))])
  }

  inside
}

// How many of the keys come before the range's start.
fn count_before<K: Key + Ordered + Copy + Owned>(range: Range<K>, keys: [K]) -> Size {
  claim result <= keys.size

  keys.partition_point(key => not range.starts_by(key))
}

// Unlike `is_sorted`, this also says that no key is there twice.
pub spec fn is_ascending<K: Key + Ordered + Copy + Owned>(keys: [K]) -> Bool {
  every i in 0..keys.size {
    every j in i + 1..keys.size { keys[i] < keys[j] }
  }
}
