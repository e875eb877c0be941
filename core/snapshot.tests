test "each kind of change is told apart, even if the value is the same" {
  var now = Snapshot<Text, Int>.new()
  for key in ["kept", "rewritten", "dropped"] { expect now.write(key, Frozen.of(1), tag: 0) }
  earlier = copy now

  expect now.write("rewritten", Frozen.of(1), tag: 0)
  expect now.write("dropped", none, tag: 0)
  expect now.write("new", Frozen.of(1), tag: 0)
  expect not now.write("absent", none, tag: 0)

  expect now.change_since(earlier, "kept") is none
  expect now.change_since(earlier, "absent") is none
  expect now.change_since(earlier, "rewritten") == :overwritten
  expect now.change_since(earlier, "dropped") == :removed
  expect now.change_since(earlier, "new") == :added
  expect earlier.get("dropped")?.value == 1 and now.get("dropped") is none
}

test "a key that's removed and put back has been overwritten" {
  var now = Snapshot<Text, Int>.new()
  _ = now.write("a", Frozen.of(1), tag: 0)
  earlier = copy now
  _ = now.write("a", none, tag: 0)
  _ = now.write("a", Frozen.of(1), tag: 0)
  expect now.change_since(earlier, "a") == :overwritten
}
