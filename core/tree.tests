type SmallKey = Int where 0 <= it < 24
type Edit = put(SmallKey, u8) | remove(SmallKey)

test "a tree agrees with a Map, and its earlier copies stay as they were" (edits: List<Edit>) {
  var tree = Tree<Int, u8>.new(), model = Map<Int, u8>()
  var versions = List<(Tree<Int, u8>, Map<Int, u8>)>()
  for change in edits {
    match change {
      :put(key, item) => {
        tree.put(key, item)
        model[key] = item
      }
      :remove(key) => {
        tree.remove(key)
        _ = model.swap_remove(key)
      }
    }

    versions.push((tree, model))
  }

  for (version, expected) in versions {
    for key in 0..24 { expect version.get(key) == expected.get(key) }
  }
}

test "a tree stays shallow, whatever order its keys come and go in" {
  stride = each(1, 1008, 389)  // These give ascending, descending and scattered keys.
  var tree = Tree<Int, Int>.new()
  for n in 0..1009 { tree.put(n * stride % 1009, n) }
  expect tree.height() <= 14

  for n in 0..1002 { tree.remove(n * stride % 1009) }
  expect tree.height() <= 4
  for n in 0..1009 { expect tree.has(n * stride % 1009) == (n >= 1002) }
}
