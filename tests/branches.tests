// A branch gets its transaction with `edit`, so it could assign another one to it.

import optimistic { Store, Wait }
import sim
import tasks

type Numbers = Store<Int, Int>

fn set(edit store: Numbers, key: Int, value: Int) {
  var tx = store.begin()
  tx.put(key, value)
  _ = store.commit(tx)
}

test "a branch that starts its transaction afresh can't lose an update" {
  sim.allow_panics(1)
  expect tasks.isolated(() => {
    var store = Numbers.new(), tx = store.begin()
    tx.put(0, (tx.get(0) else 0) + 1)
    set(edit store, 0, 100)
    tx.attempt(branch => {
      branch = store.begin()
      fail Wait {}
    }) catch Wait {}

    _ = store.commit(tx)
    store.get(0)
  }) fails tasks.StopReport(_)
}
