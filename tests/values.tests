// Callers can compare every value that the package hands them, and use it as a key. These checks
// are made by the compiler, and matter most when test/importer.sh runs them from another package.

import optimistic { Bound, Change, Conflict, Entry, Order, Range, Verdict, Wait, Waiter, Wakeup }
import optimistic/sharing { Canceled }

fn can_be_a_key<T: Key + Copy + Owned>() -> Bool { true }

expect can_be_a_key<Bound<Int>>() and can_be_a_key<Range<Int>>() and can_be_a_key<Order>()
expect can_be_a_key<Entry<Int, Text>>() and can_be_a_key<Verdict<Int>>()
expect can_be_a_key<Conflict<Int>>() and can_be_a_key<Change>()
expect can_be_a_key<Waiter>() and can_be_a_key<Wakeup<Int>>()
expect can_be_a_key<Wait>() and can_be_a_key<Canceled>()
