// An ordered map that's copied in constant time, which is what makes a snapshot cheap.
//
// It's an AVL tree whose nodes are shared between copies. An edit replaces just the nodes on the
// path to its key, and copies their keys and values, so a large value belongs in a Frozen.

import ./range { Order, Range, precedes }

pub data Entry<K, T> { key: K, value: T }

pub type Tree<K: Key + Ordered + Copy + Owned, T: Copy + Owned> { root: Frozen<Node<K, T>>? }

type Node<K: Key + Ordered + Copy + Owned, T: Copy + Owned> {
  entry: Entry<K, T>,
  height: Int,
  left: Tree<K, T>,
  right: Tree<K, T>,
}
  claim are_in_order(@left, @entry.key, @right)
  claim @height == max(@left.height(), @right.height()) + 1 and @height >= 1
  claim -1 <= @left.height() - @right.height() <= 1

pub fn Tree.new() -> Tree<K, T> {
  claim every key: K { result.lookup(key) is none }

  Tree { root: none }
}

pub fn Tree.get(self, key: K) -> read T? {
  claim identical(result, @lookup(key))

  some(node) = @root else return none
  if key == node.entry.key { return node.entry.value }
  if key < node.entry.key { node.left.get(key) } else { node.right.get(key) }
}

pub fn Tree.is_empty(self) -> Bool { @root is none }

pub fn Tree.has(self, key: K) -> Bool {
  claim result == @holds(key)

  @get(key) is not none
}

// Returns true if the key is new.
// allow(deep-input): a tree is balanced, so even 2^40 keys are under 60 levels deep.
pub fn Tree.put(edit self, take key: K, take value: T) -> ignorable Bool {
  claim result == not (old self).holds(old key)
  claim every other: K {
    identical(
      @lookup(other),
      if other == old key { some(old value) } else { (old self).lookup(other) },
    )
  }

  claim 0 <= @height() - (old self).height() <= 1
  claim terminates

  var (left, entry, right) = @take_parts() else {
    self = joined(Tree.new(), Entry { key, value }, Tree.new())
    return true
  }

  is_new = if key == entry.key {
    entry.value = value
    false
  } else if key < entry.key {
    left.put(key, value)
  } else {
    right.put(key, value)
  }

  self = balanced(left, entry, right)
  is_new
}

// allow(deep-input): a tree is balanced, so even 2^40 keys are under 60 levels deep.
pub fn Tree.remove(edit self, key: K) {
  claim every other: K {
    if other == key {
      not @holds(other)
    } else {
      identical(@lookup(other), (old self).lookup(other))
    }
  }

  claim 0 <= (old self).height() - @height() <= 1
  claim terminates

  var (left, entry, right) = @take_parts() else return
  if key == entry.key {
    entry = right.pop_first() else {
      self = left
      return
    }
  } else if key < entry.key {
    left.remove(key)
  } else {
    right.remove(key)
  }

  self = balanced(left, entry, right)
}

// allow(deep-input): a tree is balanced, so even 2^40 keys are under 60 levels deep.
fn Tree.pop_first(edit self) -> Entry<K, T>? {
  claim (result is none) == (old @root is none)
  claim if result is some(first) {
    identical((old self).lookup(first.key), some(first.value)) and every key: K {
      if key <= first.key {
        not @holds(key) and (key == first.key or not (old self).holds(key))
      } else {
        identical(@lookup(key), (old self).lookup(key))
      }
    }
  }

  claim 0 <= (old self).height() - @height() <= 1
  claim terminates

  var (left, entry, right) = try @take_parts()
  first = left.pop_first() else {
    self = right
    return entry
  }

  self = balanced(left, entry, right)
  first
}

// Returns the first `limit` entries in the range, or all of them if there are fewer.
pub fn Tree.scan(
  self,
  range: Range<K>,
  limit: Size = Size.largest(),
  order: Order = :ascending,
) -> List<Entry<K, T>> {
  claim result.size <= limit and is_in_order(result, order)
  claim every entry in result {
    range.has(entry.key) and identical(@lookup(entry.key), some(entry.value))
  }

  // A key is only left out if the list was already full.
  claim every key: K {
    if range.has(key) and @holds(key) {
      (any entry in result { entry.key == key })
        or (result.size == limit and every entry in result { precedes(entry.key, key, order) })
    }
  }

  var found = List<Entry<K, T>>()
  @collect(range, limit, order, edit found)
  found
}

fn Tree.collect(self, range: Range<K>, limit: Size, order: Order, edit found: List<Entry<K, T>>) {
  spec all = old found + @listing(range, order)

  proved require found.size <= limit
  claim identical(found, all[..min(limit, all.size)])

  some(node) = @root else return
  if found.size == limit { return }
  if not range.starts_by(node.entry.key) {
    return node.right.collect(range, limit, order, edit found)
  }

  if not range.extends_to(node.entry.key) {
    return node.left.collect(range, limit, order, edit found)
  }

  near = if order is :ascending { node.left } else { node.right }
  far = if order is :ascending { node.right } else { node.left }
  near.collect(range, limit, order, edit found)
  if found.size < limit { found.push(node.entry) }
  far.collect(range, limit, order, edit found)
}

fn Tree.height(self) -> Int { @root?.height else 0 }

// Takes the root apart, which copies it only if another tree shares it. This leaves the tree empty.
fn Tree.take_parts(edit self) -> (Tree<K, T>, Entry<K, T>, Tree<K, T>)? {
  claim @root is none and (result is none) == (old @root is none)
  claim if result is some((left, entry, right)) {
    are_in_order(left, entry.key, right)
      and is_join(old self, left, entry, right)
      and (old self).holds(entry.key)
      and (every key: K {
        (old self).holds(key) == (left.holds(key) or key == entry.key or right.holds(key))
      })
      and (old self).height() == max(left.height(), right.height()) + 1
      and -1 <= left.height() - right.height() <= 1
  }

  Node { entry, left, right, .. } = (try @root.take()).into_owned()
  (left, entry, right)
}

fn joined<K: Key + Ordered + Copy + Owned, T: Copy + Owned>(
  take left: Tree<K, T>,
  take entry: Entry<K, T>,
  take right: Tree<K, T>,
) -> Tree<K, T> {
  proved require are_in_order(left, entry.key, right), -1 <= left.height() - right.height() <= 1
  claim is_join(result, old left, old entry, old right)
  claim result.height() == max((old left).height(), (old right).height()) + 1

  height = max(left.height(), right.height()) + 1
  Tree { root: Frozen.of(Node { entry, height, left, right }) }
}

// Joins two trees whose heights may differ by two, and rotates them if they do.
fn balanced<K: Key + Ordered + Copy + Owned, T: Copy + Owned>(
  take left: Tree<K, T>,
  take entry: Entry<K, T>,
  take right: Tree<K, T>,
) -> Tree<K, T> {
  spec tallest = max(old left.height(), old right.height())

  proved require are_in_order(left, entry.key, right), -2 <= left.height() - right.height() <= 2
  claim is_join(result, old left, old entry, old right)
  claim tallest <= result.height() <= tallest + 1
  claim if -1 <= old left.height() - old right.height() <= 1 { result.height() == tallest + 1 }

  if left.height() > right.height() + 1 {
    var (outer, pivot, inner) = left.take_parts() else panic("a taller tree has a root")
    if outer.height() >= inner.height() { return joined(outer, pivot, joined(inner, entry, right)) }
    (low, middle, high) = inner.take_parts() else panic("a taller tree has a root")
    joined(joined(outer, pivot, low), middle, joined(high, entry, right))
  } else if right.height() > left.height() + 1 {
    var (inner, pivot, outer) = right.take_parts() else panic("a taller tree has a root")
    if outer.height() >= inner.height() { return joined(joined(left, entry, inner), pivot, outer) }
    (low, middle, high) = inner.take_parts() else panic("a taller tree has a root")
    joined(joined(left, entry, low), middle, joined(high, pivot, outer))
  } else {
    joined(left, entry, right)
  }
}

// The claims above are written in terms of these definitions.

pub spec fn Tree.lookup(self, key: K) -> T? {
  node = @root else return none
  if key == node.entry.key { return node.entry.value }
  if key < node.entry.key { node.left.lookup(key) } else { node.right.lookup(key) }
}

pub spec fn Tree.holds(self, key: K) -> Bool { @lookup(key) is not none }

pub spec fn is_in_order<K: Key + Ordered + Copy + Owned, T: Copy + Owned>(
  entries: [Entry<K, T>],
  order: Order,
) -> Bool {
  every i in 0..entries.size {
    every j in i + 1..entries.size { precedes(entries[i].key, entries[j].key, order) }
  }
}

// All the entries in a range.
spec fn Tree.listing(self, range: Range<K>, order: Order) -> List<Entry<K, T>> {
  claim every entry in result {
    range.has(entry.key) and identical(@lookup(entry.key), some(entry.value))
  }

  claim every key: K {
    if range.has(key) and @holds(key) {
      any entry in result { entry.key == key }
    }
  }

  claim is_in_order(result, order)

  node = @root else return []
  left = node.left.listing(range, order)
  right = node.right.listing(range, order)
  if not range.starts_by(node.entry.key) { return right }
  if not range.extends_to(node.entry.key) { return left }
  if order is :ascending { left + [node.entry] + right } else { right + [node.entry] + left }
}

spec fn are_in_order<K: Key + Ordered + Copy + Owned, T: Copy + Owned>(
  left: Tree<K, T>,
  middle: K,
  right: Tree<K, T>,
) -> Bool {
  (every key: K {
    if left.holds(key) { key < middle }
  })
    and every key: K {
      if right.holds(key) { middle < key }
    }
}

spec fn is_join<K: Key + Ordered + Copy + Owned, T: Copy + Owned>(
  whole: Tree<K, T>,
  left: Tree<K, T>,
  entry: Entry<K, T>,
  right: Tree<K, T>,
) -> Bool {
  every key: K {
    identical(
      whole.lookup(key),
      if key == entry.key {
        some(entry.value)
      } else if key < entry.key {
        left.lookup(key)
      } else {
        right.lookup(key)
      },
    )
  }
}
