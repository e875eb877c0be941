// Ranges of keys. A range stands for every key between its bounds, whether or not a store has it.

// One end of a range. An open end has no limit.
pub type Bound<K> = open | including(K) | excluding(K)

pub type Order = ascending | descending

// A range whose start is past its end is empty.
pub data Range<K: Key + Ordered + Copy + Owned> { start: Bound<K> = :open, end: Bound<K> = :open }

Range<K: Key + Ordered + Copy + Owned + Shown> is Shown {
  fn text(self) -> Text {
    start = match @start {
      :open => "(.."
      :including(key) => "[{key}"
      :excluding(key) => "({key}"
    }

    match @end {
      :open => "{start}, ..)"
      :including(key) => "{start}, {key}]"
      :excluding(key) => "{start}, {key})"
    }
  }
}

// The keys from `low` up to, but not including, `high`.
pub fn Range.between(take low: K, take high: K) -> Range<K> {
  claim every key: K { result.has(key) == (old low <= key and key < old high) }

  Range { start: :including(low), end: :excluding(high) }
}

pub fn Range.has(self, key: K) -> Bool { @starts_by(key) and @extends_to(key) }

// Whether the range's start lets this key in.
pub fn Range.starts_by(self, key: K) -> Bool {
  match @start {
    :open => true
    :including(low) => low <= key
    :excluding(low) => low < key
  }
}

// Whether the range's end lets this key in.
pub fn Range.extends_to(self, key: K) -> Bool {
  match @end {
    :open => true
    :including(high) => key <= high
    :excluding(high) => key < high
  }
}

// The part of the range that a scan has gone through when it stops at `last`.
pub fn Range.up_to(self, take last: K, order: Order) -> Range<K> {
  claim if @has(old last) {
    every key: K {
      result.has(key) == (@has(key) and not precedes(old last, key, order))
    }
  }

  match order {
    :ascending => Range { start: @start, end: :including(last) }
    :descending => Range { start: :including(last), end: @end }
  }
}

// Returns ranges that have the same keys as these, with those that overlap merged into one.
pub fn merged<K: Key + Ordered + Copy + Owned>(ranges: [Range<K>]) -> List<Range<K>> {
  claim every key: K { is_in_any(key, result) == is_in_any(key, ranges) }

  // No key is in two of them, so none is checked twice.
  claim every key: K {
    every j in 0..result.size {
      every i in 0..j { not (result[i].has(key) and result[j].has(key)) }
    }
  }

  var by_start = copy ranges
  by_start.sort_with((a, b) => starts_earlier(a.start, b.start))

  var apart = List<Range<K>>()
  for at, next in by_start {
    invariant every key: K { is_in_any(key, apart) == is_in_any(key, by_start[..at]) }
    invariant if apart.last() is some(last) {
      every later in by_start[at..] { not starts_earlier(later.start, last.start) }
    }

    invariant every key: K {
      every j in 0..apart.size {
        every i in 0..j { not (apart[i].has(key) and apart[j].starts_by(key)) }
      }
    }

    if edit apart.last() is some(last) and last.reaches(next.start) {
      if ends_later(next.end, last.end) { last.end = next.end }
    } else {
      apart.push(next)
    }
  }

  apart
}

// Some keys that the range at this index has, and no earlier one does.
pub data Part<K: Key + Ordered + Copy + Owned> { owner: Size, keys: Range<K> }

// Where a range starts, or where the keys that are past its end start.
data Edge<K> { start: Bound<K>, owner: Size, is_end: Bool }

// Divides the ranges' keys into parts that don't overlap, in the order of their owners.
pub fn divided<K: Key + Ordered + Copy + Owned>(ranges: [Range<K>?]) -> List<Part<K>> {
  var edges = List<Edge<K>>()
  for owner, each in ranges {
    range = each else continue
    edges.push(Edge { start: range.start, owner, is_end: false })
    if range.end is not :open {
      edges.push(Edge { start: flipped(range.end), owner, is_end: true })
    }
  }

  edges.sort_with((a, b) => starts_earlier(a.start, b.start))

  var parts = List<Part<K>>(), started = Heap<Size>(), has_ended = List.filled(ranges.size, false)
  for at, edge in edges {
    if edge.is_end {
      has_ended[edge.owner] = true
    } else {
      started.push(edge.owner, (a, b) => a < b)
    }

    while started.peek() is some(first) and has_ended[first] { started.pop((a, b) => a < b) }

    owner = started.peek() else continue
    var keys = Range<K> { start: edge.start }
    if edges.get(at + 1) is some(next) {
      if not starts_earlier(edge.start, next.start) { continue }
      keys.end = flipped(next.start)
    }

    parts.push(Part { owner, keys })
  }

  parts.sort_by(part => part.owner)
  parts
}

// The bound that meets this one from the other side.
fn flipped<K: Key + Ordered + Copy + Owned>(bound: Bound<K>) -> Bound<K> {
  match bound {
    :open => :open
    :including(key) => :excluding(key)
    :excluding(key) => :including(key)
  }
}

// Whether a range with this start would begin inside this range, or just where it ends.
fn Range.reaches(self, start: Bound<K>) -> Bool {
  not starts_earlier(start, @start) and match (start, @end) {
    (:open, _) | (_, :open) => true
    (:excluding(low), :excluding(high)) => low < high
    (:including(low) | :excluding(low), :including(high) | :excluding(high)) => low <= high
  }
}

fn starts_earlier<K: Key + Ordered + Copy + Owned>(start: Bound<K>, other: Bound<K>) -> Bool {
  match (start, other) {
    (_, :open) => false
    (:open, _) => true
    (:including(a), :excluding(b)) => a <= b
    (:including(a) | :excluding(a), :including(b) | :excluding(b)) => a < b
  }
}

fn ends_later<K: Key + Ordered + Copy + Owned>(end: Bound<K>, other: Bound<K>) -> Bool {
  match (end, other) {
    (_, :open) => false
    (:open, _) => true
    (:including(a), :excluding(b)) => a >= b
    (:including(a) | :excluding(a), :including(b) | :excluding(b)) => a > b
  }
}

pub spec fn is_in_any<K: Key + Ordered + Copy + Owned>(key: K, ranges: [Range<K>]) -> Bool {
  any range in ranges { range.has(key) }
}

// Whether a scan in this order meets `first` before `second`.
pub spec fn precedes<K: Key + Ordered + Copy + Owned>(first: K, second: K, order: Order) -> Bool {
  if order is :ascending { first < second } else { second < first }
}

// The texts that start with `prefix`.
pub fn with_prefix(prefix: Str) -> Range<Text> {
  // The range ends where the last character that can be raised has been raised by one.
  var chars = prefix.char_list()
  while chars.pop() is some(last) {
    if next_char(last) is some(next) {
      var end = ""
      for char in chars { end.push_char(char) }
      end.push_char(next)
      return Range<Text>.between(prefix, end)
    }
  }

  Range<Text> { start: :including(prefix) }
}

fn next_char(char: Char) -> Char? {
  // The surrogates, from D800 to DFFF, aren't characters.
  Char.of(if Int(char) == 0xD7FF { 0xE000 } else { u32(Int(char) + 1) })
}
