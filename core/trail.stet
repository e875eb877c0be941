// A list that only grows. Each item links to those before it, so a copy takes constant time and
// shares the items.

pub type Trail<T: Owned> { latest: Frozen<Link<T>>?, pub readonly size: Int }
  claim @size == @all().size

pub type Link<T: Owned> { earlier: Trail<T>, pub readonly item: T }

pub fn Trail.new() -> Trail<T> {
  claim result.all().is_empty()

  Trail { latest: none, size: 0 }
}

pub fn Trail.push(edit self, take item: T) {
  claim identical(@all(), (old self).all() + [old item])

  earlier = replace(edit self, Trail.new())
  @size = earlier.size + 1
  @latest = Frozen.of(Link { earlier, item })
}

// Shares all but the first `count`, oldest first.
pub fn Trail.after(self, count: Int) -> List<Frozen<Link<T>>> {
  proved require 0 <= count <= @size
  claim result.size == @size - count
  claim every at, link in result { identical(link.item, @all()[count + at]) }

  var found = List<Frozen<Link<T>>>(), rest = copy self
  while rest.size > count and rest.latest is some(link) {
    invariant identical(rest.all(), @all()[..rest.size])
    decreases rest.all().size

    found.push(link)
    rest = link.earlier
  }

  found.reverse()
  found
}

// The claims above are written in terms of these definitions.

pub spec fn Trail.all(self) -> List<T> {
  link = @latest else return []
  link.earlier.all() + [link.item]
}

pub spec fn Trail.extends(self, start: Trail<T>) -> Bool {
  start.size <= @size and identical(start.all(), @all()[..start.size])
}
