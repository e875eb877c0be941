test "each kind of change is told apart, even if the value is the same" {
  var now = Snapshot<Text, Int>.new()
  for key in ["kept", "rewritten", "dropped"] { expect now.write(key, Frozen.of(1), tag: 0) }
  earlier = copy now

  expect now.write("rewritten", Frozen.of(1), tag: 0)
  expect now.write("dropped", none, tag: 0)
  expect now.write("new", Frozen.of(1), tag: 0)
  expect not now.write("absent", none, tag: 0)

  expect now.change_since(earlier, "kept") is none
  expect now.change_since(earlier, "absent") is none
  expect now.change_since(earlier, "rewritten") == :overwritten
  expect now.change_since(earlier, "dropped") == :removed
  expect now.change_since(earlier, "new") == :added
  expect earlier.get("dropped")?.value == 1 and now.get("dropped") is none
}

test "a key that's removed and put back has been overwritten" {
  var now = Snapshot<Text, Int>.new()
  _ = now.write("a", Frozen.of(1), tag: 0)
  earlier = copy now
  _ = now.write("a", none, tag: 0)
  _ = now.write("a", Frozen.of(1), tag: 0)
  expect now.change_since(earlier, "a") == :overwritten
}

test "the touched keys are found in order, in a range of any length" {
  size = each(0, 1, batch_size - 1, batch_size, batch_size + 1, 2 * batch_size)
  var now = Snapshot<Int, Int>.new()
  for n in -1..=size { _ = now.write(2 * n, Frozen.of(1), tag: 0) }
  earlier = copy now

  // Odd keys are added, and even ones are overwritten or removed.
  step = each(1, 3, 2 * batch_size - 1)
  var touched = List<Int>()
  for key in 0..2 * size by step {
    _ = now.write(key, if key % 4 == 2 { none } else { Frozen.of(1) }, tag: 0)
    touched.push(key)
  }

  for outside in [-2, 2 * size] { _ = now.write(outside, none, tag: 0) }
  range = Range<Int>.between(0, 2 * size)
  expect now.touched_since(earlier, range) == touched
  for limit in [0, 1, 2, batch_size + 1] {
    expect now.touched_since(earlier, range, limit) == touched.first_items(limit)
  }
}
