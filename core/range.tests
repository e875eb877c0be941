fn members(range: Range<Int>) -> List<Int> { [1, 2, 3, 4, 5].filter(key => range.has(key)) }

test members {
  Range {}                       => [1, 2, 3, 4, 5]
  Range.between(2, 4)            => [2, 3]
  Range.between(3, 3)            => []
  Range.between(4, 2)            => []
  Range { start: :excluding(2), end: :including(4) } => [3, 4]
  Range { start: :including(4) } => [4, 5]
  Range { end: :excluding(2) }   => [1]
}

test "a range prints as an interval" {
  expect "{Range<Int>.between(2, 4)}" == "[2, 4)"
  expect "{Range<Int> { start: :excluding(2), end: :including(4) }}" == "(2, 4]"
  expect "{Range<Int> {}}" == "(.., ..)"
}

// These are the characters beside each place where UTF-8 changes its length or leaves a gap.
const edges = [
  "",
  "\u{0}",
  "a",
  "b",
  "\u{7f}",
  "\u{80}",
  "\u{7ff}",
  "\u{800}",
  "\u{d7ff}",
  "\u{e000}",
  "\u{ffff}",
  "\u{10000}",
  "\u{10ffff}",
]

test "a prefix's range has just the texts that start with it" {
  pairs = edges.flat_map(first => edges.map(second => "{first}{second}"))
  for prefix in pairs {
    range = with_prefix(prefix)
    for pair in pairs {
      expect range.has(pair) == pair.starts_with(prefix)
      expect range.has("{pair}\u{10ffff}") == "{pair}\u{10ffff}".starts_with(prefix)
    }
  }
}

fn merged_text(ranges: List<Range<Int>>) -> Text {
  merged(ranges).map(range => "{range}").join(" ")
}

test merged_text {
  []                                         => ""
  [Range.between(5, 9), Range.between(1, 3), Range.between(2, 5)] => "[1, 9)"
  [Range.between(1, 9), Range.between(2, 3)] => "[1, 9)"
  [Range { end: :including(1) }, Range { end: :including(2) }] => "(.., 2]"
  [Range { start: :excluding(3) }, Range.between(1, 3)] => "[1, 3) (3, ..)"
  [Range { start: :excluding(3) }, Range { end: :including(3) }] => "(.., ..)"
}

type Digit = Int where 0 <= it <= 5

// The bounds are even, so that there's a key between any two.
fn doubled(bound: Bound<Digit>) -> Bound<Int> {
  match bound {
    :open => :open
    :including(digit) => :including(2 * digit)
    :excluding(digit) => :excluding(2 * digit)
  }
}

test "each key is in one part, of the first range that has it" (
  bounds: List<(Bound<Digit>, Bound<Digit>)>,
) {
  ranges = bounds.map(((start, end)) => Range<Int> { start: doubled(start), end: doubled(end) })
  parts = divided(ranges.map(range => some(range)))
  expect parts.map(part => part.owner).is_sorted()
  for key in -1..=11 {
    owners = parts.filter(part => part.keys.has(key)).map(part => part.owner)
    if ranges.find_where(range => range.has(key)) is some(first) {
      expect owners == [first]
    } else {
      expect owners.is_empty()
    }
  }
}
