import ./draft { Draft }
import /tests/helpers { drop_zero }

fn snapshot_of(entries: [(Int, Int)]) -> Snapshot<Int, Int> {
  var snapshot = Snapshot<Int, Int>.new()
  for (key, value) in entries { _ = snapshot.write(key, Frozen.of(value), tag: 0) }
  snapshot
}

// Whether this write to the store changes what a clear from 1 to 10 finds.
fn miscounts(key: Int, value: Int?) -> Bool {
  before = snapshot_of([(1, 1), (3, 1), (5, 1), (6, 0), (10, 1)])
  var draft = Draft.new(before), counts = Counts<Int, Int>.new(), after = copy before
  draft.write(3, none)
  draft.write(4, Frozen.of(1))
  draft.adjust(:range(Range<Int>.between(5, 8), drop_zero))
  counts.record_clear(Range<Int>.between(1, 10), draft, branch_starts: [])

  _ = after.write(key, value.map(held => Frozen.of(held)), tag: 0)
  found = find_for_check(counts, before, after) else return false
  expect found == Miscount { key, cleared: Range<Int>.between(1, 10) }
  true
}

test miscounts {
  1, 2     => false
  1, none  => true
  2, 1     => true
  3, none  => false  // The transaction had written these two.
  4, 1     => false
  5, 2     => false  // Its rule decides whether these three have an entry.
  5, 0     => true
  6, 1     => true
  6, none  => false
  7, 0     => false
  7, 1     => true
  0, 1     => false  // These are outside the range.
  10, none => false
}
