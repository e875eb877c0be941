// A branch gets its transaction with `edit`, so it could assign another one to it.

import optimistic { Conflict, Wait }
import sim
import tasks
import ./helpers { Numbers, Tx, commit_puts, give_up }

test "a branch that starts its transaction afresh can't lose an update" {
  sim.allow_panics(1)
  expect tasks.isolated(() => {
    var store = Numbers.new(), tx = store.begin()
    tx.put(0, (tx.get(0) else 0) + 1)
    commit_puts(edit store, [(0, 100)])
    give_up(edit tx, branch => branch = store.begin())
    _ = store.commit(tx)
    store.get(0)
  }) fails tasks.StopReport(_)
}

test "two branches that trade their transactions can't lose an update" {
  var store = Numbers.new(), tx = store.begin(), other = store.begin()
  tx.put(0, (tx.get(0) else 0) + 1)
  commit_puts(edit store, [(0, 100)])
  give_up(edit tx, mine => other.attempt(theirs => swap(edit mine, edit theirs)))

  expect store.commit(tx) succeeds
  expect store.commit(other) fails Conflict { key: 0, .. }
  expect store.get(0) == 100
}

type Way = attempt | first | second
type Ways = List<Way> where 1 <= it.size <= 4
type Ending = returned | waited | declined
data Declined {}

// What the innermost branch puts in its transaction's place.
type Swap = nothing | fresh | from_other_store | used_in_branches

fn replace_as(swap: Swap, edit tx: Tx, store: Numbers) {
  match swap {
    :nothing => {}
    :fresh => tx = store.begin()
    :from_other_store => tx = Numbers.new().begin()
    :used_in_branches => {
      var other = store.begin()
      other.attempt(branch => _ = branch.get(1))
      give_up(edit other, branch => _ = branch.get(2))
      tx = other
    }
  }
}

fn nest(edit tx: Tx, ways: [Way], ending: Ending, innermost: fn(edit Tx)) fails Wait | Declined {
  way = ways.first() else {
    innermost(edit tx)
    if ending is :waited { fail Wait {} }
    if ending is :declined { fail Declined {} }
    return
  }

  match way {
    :attempt => tx.attempt(branch => nest(edit branch, ways[1..], ending, innermost))
    :first => tx.or_else(branch => nest(edit branch, ways[1..], ending, innermost), _ => {})
    :second =>
      tx.or_else(_ => fail Wait {}, branch => nest(edit branch, ways[1..], ending, innermost))
  }
}

test "whatever its branches do, a transaction that read an old value isn't committed" (
  ways: Ways,
  swap: Swap,
  ending: Ending,
) {
  sim.allow_panics(1)
  _ = tasks.isolated(() => {
    var store = Numbers.new(), tx = store.begin()
    tx.put(0, (tx.get(0) else 0) + 1)
    commit_puts(edit store, [(0, 100)])
    nest(edit tx, ways, ending, branch => replace_as(swap, edit branch, store)) catch _ {}
    store.commit(tx)
  }) catch problem {
    expect if swap is :nothing { problem is Conflict(_) } else { problem is tasks.StopReport(_) }
    return
  }

  panic("it was committed")
}

data Side { ways: Ways, ending: Ending, is_stale: Bool }

// Each side adds 1 to a key of its own. If it's stale, another commit has since set that to 100.
test "wherever branches move a transaction, its writes stand or fall by its own reads" (
  sides: [Side; 2],
) {
  sim.allow_panics(1)
  are_level = sides[0].ways.size == sides[1].ways.size
  values = tasks.isolated(() => {
    var store = Numbers.new(), first = store.begin(), second = store.begin()
    first.put(0, (first.get(0) else 0) + 1)
    second.put(1, (second.get(1) else 0) + 1)
    for key, side in sides {
      if side.is_stale { commit_puts(edit store, [(key, 100)]) }
    }

    nest(edit first, sides[0].ways, sides[0].ending, mine => {
      nest(edit second, sides[1].ways, sides[1].ending, theirs => {
        swap(edit mine, edit theirs)
      }) catch _ {}
    }) catch _ {}

    _ = store.commit(first) catch Conflict(_) { [] }
    _ = store.commit(second) catch Conflict(_) { [] }
    [store.get(0), store.get(1)]
  }) catch tasks.StopReport(_) {
    expect not are_level
    return
  }

  for key, side in sides {
    expect values[key] == if side.is_stale { 100 } else { 1 }
  }

  expect are_level
}
