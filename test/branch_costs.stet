// Checks that a branch takes constant time, and that one which is given up adds about as much to a
// check as its own calls took.

import optimistic { Change, Range }
import random
import ./support/timing {
  cpu_time, expect_alike, expect_count, few, increment, many, ones, put_all, rounds, time,
}
import /tests/helpers {
  Numbers, Tx, add, add_to_entry, contents, give_up, must_commit, must_wait, wait_after,
}

// A transaction that has already made a lot of calls.
fn long_transaction(key_count: Int, call_count: Int) -> Tx {
  var tx = ones(key_count).begin()
  for key in 0..call_count {
    tx.adjust(key, add(_, 1))
    increment(edit tx, key)
  }

  tx
}

fn time_branches(edit tx: Tx) -> Duration {
  time(() => for _ in 0..rounds { give_up(edit tx, branch => increment(edit branch, 0)) })
}

fn check_long_transaction() {
  var short = long_transaction(few, few), long = long_transaction(many, 50_000)
  expect_alike(
    "a branch of a long transaction",
    () => (time_branches(edit short), time_branches(edit long)),
  )
}

fn remove_all(edit tx: Tx, count: Int) {
  for key in 0..count { tx.remove(key) }
}

// The other transaction commits first, and the two commits should take about as long as the calls.
fn check_commits(
  job: Str,
  start: Numbers,
  calls: fn(edit Tx),
  other_calls: fn(edit Tx),
  left: [(Int, Int)],
) {
  expect_alike("committing after {job}", () => {
    var store = copy start, tx = store.begin(), other = store.begin()
    baseline = time(() => calls(edit tx)) + time(() => other_calls(edit other))
    began = cpu_time()
    must_commit(edit store, other)
    must_commit(edit store, tx)
    cost = cpu_time() - began

    if contents(store) != left { panic("{job} left the wrong entries") }
    (baseline, cost)
  })
}

const branch_count = 32_000

fn remove_and_try_clearing(edit tx: Tx, key: Int) {
  tx.remove(key)
  give_up(edit tx, branch => expect_count(edit branch, 0, key + 1, 0))
}

fn check_given_up_clears() {
  start = ones(branch_count)
  check_commits(
    "trying to clear keys that were removed",
    start,
    tx => for key in 0..branch_count { remove_and_try_clearing(edit tx, key) },
    other => remove_all(edit other, branch_count),
    [],
  )

  check_commits(
    "trying that between adjustments",
    start,
    tx => for key in 0..branch_count {
      tx.remove(key)
      tx.adjust(-1, add(_, 1))
      give_up(edit tx, branch => expect_count(edit branch, 0, key + 1, 0))
    },
    other => put_all(edit other, branch_count, 2),
    [(-1, branch_count)],
  )

  check_commits(
    "trying to clear a range again",
    start,
    tx => {
      tx.adjust(-1, add(_, tx.clear(Range<Int>.between(0, branch_count))))
      for _ in 0..branch_count {
        give_up(edit tx, branch => expect_count(edit branch, 0, branch_count, 0))
      }
    },
    other => put_all(edit other, branch_count, 2),
    [(-1, branch_count)],
  )

  expect_alike("committing beside a waiter that tried to clear keys that it had removed", () => {
    var store = copy start, tx = store.begin(), other = store.begin()
    baseline = time(() => {
      for key in 0..branch_count { remove_and_try_clearing(edit tx, key) }
      remove_all(edit other, branch_count)
    })

    began = cpu_time()
    waiter = must_wait(edit store, tx)
    wakeups = must_commit(edit store, other)
    if not wakeups.is_empty() or not store.is_waiting(waiter) { panic("the waiter was woken") }
    (baseline, cpu_time() - began)
  })
}

fn add_often(edit tx: Tx) {
  for _ in 0..100_000 { tx.adjust(1, add(_, 1)) }
}

// allow(may-not-terminate): each branch is one nearer to the innermost.
fn clear_in_branches(edit tx: Tx, depth: Int) {
  if depth == 0 { return expect_count(edit tx, 0, 10, 10) }
  give_up(edit tx, branch => clear_in_branches(edit branch, depth - 1))
}

fn ones_but_for_key_1(value: Int) -> List<(Int, Int)> {
  List.filled_by(10, key => (key, if key == 1 { value } else { 1 }))
}

fn check_nested_branches() {
  check_commits(
    "adjusting, and giving up nested branches",
    ones(10),
    tx => {
      add_often(edit tx)
      clear_in_branches(edit tx, 1000)
    },
    other => other.put(1, 5),
    ones_but_for_key_1(100_005),
  )

  check_commits(
    "adjusting in the outermost of those",
    ones(10),
    tx => give_up(edit tx, branch => {
      add_often(edit branch)
      clear_in_branches(edit branch, 999)
    }),
    other => other.put(1, 5),
    ones_but_for_key_1(5),
  )
}

const step_count = 1000

// A call in the step that's about one key. It's quick, since the keys before that one have gone.
type Call = put | remove | adjust | adjust_total | adjust_all | clear | clear_all

fn Call.make(self, edit tx: Tx, key: Int) {
  all = Range<Int>.between(-1, key + 1)
  match self {
    :put => tx.put(key, 3)
    :remove => tx.remove(key)
    :adjust => tx.adjust(key, add(_, 1))
    :adjust_total => tx.adjust(-1, add(_, 1))
    :adjust_all => tx.adjust_range(all, add_to_entry(_, _, 1))
    :clear => _ = tx.clear(Range<Int>.between(key, key + 1))
    :clear_all => _ = tx.clear(all)
  }
}

// Whether each step's branch holds the later steps' branches, and if so, when it makes its calls.
type Nesting = apart | going_in | coming_out | innermost

// Each step makes some calls and disposes of its key, and has a branch that's given up.
data Plan {
  calls: List<Call>,
  branch_calls: List<Call>,
  nesting: Nesting,
  branches_last: Bool,  // Whether the steps all come before the first branch.
}

fn Plan.draw(edit rng: random.Rng) -> Plan {
  Plan {
    calls: draw_calls(edit rng) + [if rng.below(2) == 0 { Call.remove } else { :clear }],
    branch_calls: draw_calls(edit rng) + [Call.clear_all] + draw_calls(edit rng),
    nesting: Nesting.all[rng.below(Nesting.all.size)],
    branches_last: rng.below(2) == 0,
  }
}

fn draw_calls(edit rng: random.Rng) -> List<Call> {
  List.filled_by(rng.below(3), _ => Call.all[rng.below(Call.all.size)])
}

fn Plan.follow(self, edit tx: Tx) {
  if @branches_last {
    for key in 0..step_count { make_all(edit tx, @calls, key) }
  }

  @take_steps(edit tx, 0)
}

// allow(may-not-terminate): each call is one step nearer to the last.
fn Plan.take_steps(self, edit tx: Tx, step: Int) {
  if step == step_count { return }
  if not @branches_last { make_all(edit tx, @calls, step) }

  key = if @branches_last { step_count - 1 } else { step }
  give_up(edit tx, branch => {
    if @nesting is :apart | :going_in { make_all(edit branch, @branch_calls, key) }
    if @nesting is not :apart { @take_steps(edit branch, step + 1) }
    if @nesting is :coming_out or (@nesting is :innermost and step == step_count - 1) {
      make_all(edit branch, @branch_calls, key)
    }
  })

  if @nesting is :apart { @take_steps(edit tx, step + 1) }
}

fn make_all(edit tx: Tx, calls: [Call], key: Int) {
  for call in calls { call.make(edit tx, key) }
}

// However a transaction arranges its branches, checking it takes about as long as the calls did,
// whether that's in its own commit or, once it waits, in another's.
fn check_drawn_plans() {
  var rng = random.new(1)
  for _ in 0..100 {
    plan = Plan.draw(edit rng)
    change = Change.all[rng.below(Change.all.size)]
    start = ones(if change is :added { 0 } else { step_count })
    expect_alike("checking {plan}, with each key {change.name}", () => {
      var store = copy start, tx = store.begin(), other = store.begin()
      wait_after(edit store, sleeper => plan.follow(edit sleeper))
      calls = time(() => {
        plan.follow(edit tx)
        other.put(-1, 2)
        if change is :removed {
          remove_all(edit other, step_count)
        } else {
          put_all(edit other, step_count, 2)
        }
      })

      began = cpu_time()
      must_commit(edit store, other)
      waking = cpu_time() - began
      (calls, max(waking, time(() => store.check(tx) catch _ {})))
    })
  }
}

fn main() {
  check_long_transaction()
  check_given_up_clears()
  check_nested_branches()
  check_drawn_plans()
}
