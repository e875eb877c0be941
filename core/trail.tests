fn items_after(trail: Trail<Int>, count: Int) -> List<Int> {
  if not 0 <= count <= trail.size { panic("the trail isn't that long") }
  trail.after(count).map(link => link.item)
}

test "a copy of a trail goes its own way" {
  var trail = Trail<Int>.new()
  for item in 1..=2 { trail.push(item) }
  var other = copy trail
  trail.push(3)
  other.push(4)

  expect items_after(trail, 0) == [1, 2, 3]
  expect items_after(other, 1) == [2, 4]
  expect items_after(other, 3).is_empty()
}
