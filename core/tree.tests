import ./range { Bound }

type SmallKey = Int where 0 <= it < 24
type Edit = put(SmallKey, u8) | remove(SmallKey)

test "a tree agrees with a Map, and its earlier copies stay as they were" (edits: List<Edit>) {
  var tree = Tree<Int, u8>.new(), model = Map<Int, u8>()
  var versions = List<(Tree<Int, u8>, Map<Int, u8>)>()
  for change in edits {
    match change {
      :put(key, value) => {
        tree.put(key, value)
        model[key] = value
      }
      :remove(key) => {
        tree.remove(key)
        _ = model.swap_remove(key)
      }
    }

    versions.push((tree, model))
  }

  for (version, expected) in versions {
    for key in 0..24 { expect version.get(key) == expected.get(key) }
  }
}

test "a tree stays shallow, whatever order its keys come and go in" {
  stride = each(1, 1008, 389)  // These give ascending, descending and scattered keys.
  var tree = Tree<Int, Int>.new()
  for n in 0..1009 { tree.put(n * stride % 1009, n) }
  expect tree.height() <= 14

  for n in 0..1002 { tree.remove(n * stride % 1009) }
  expect tree.height() <= 4
  for n in 0..1009 { expect tree.has(n * stride % 1009) == (n >= 1002) }
}

test "a scan agrees with filtering a sorted list" {
  keys: List<Int> = [2, 4, 6, 8, 10, 12]
  var tree = Tree<Int, Int>.new(), bounds: List<Bound<Int>> = [:open]
  for key in keys { tree.put(key, -key) }
  for key in 1..=13 { bounds.extend([:including(key), :excluding(key)]) }

  for start in bounds {
    for end in bounds {
      range = Range { start, end }
      inside = keys.filter(key => range.has(key)).map(key => Entry { key, value: -key })
      expect tree.scan(range) == inside
      for limit in 0..=7 {
        expect tree.scan(range, limit) == inside.first_items(limit)
        expect tree.scan(range, limit, :descending) == inside.reversed().first_items(limit)
      }
    }
  }
}
