// Runs interleaved transactions on a store and on a plain model of SPEC.md, and compares them.

import clock { FakeRandom }
import optimistic { Bound, Order, Range, Store, Transaction, Verdict, Wait, Waiter }
import random

const key_count = 8
const slot_count = 3

type SmallKey = Int where 0 <= it < key_count
type Slot = Int where 0 <= it < slot_count
type Limit = Int where 0 <= it <= key_count + 1

data Scan { start: Bound<SmallKey>, end: Bound<SmallKey>, limit: Limit, order: Order }

// What a rule does to a key that's absent, or that holds an even or an odd number.
type Move = leave | remove | keep | mix(u8)
data Rule { absent: Move, even: Move, odd: Move }

// `keep` sets the value that's there. `mix` shows if it's run twice, or out of order.
fn decide(value: u8?, rule: Rule) -> Verdict<u8> {
  held = value else 0
  match if value is none { rule.absent } else if held % 2 == 0 { rule.even } else { rule.odd } {
    :leave => :leave
    :remove => :remove
    :keep => :set(held)
    :mix(amount) => :set(held *% 3 +% amount)
  }
}

fn decide_entry(key: Int, value: u8, rule: Rule) -> Verdict<u8> {
  decide(value +% u8.wrap(key), rule)
}

type Ending = returned | waited | declined
data Declined {}
data Branch { actions: List<Action>, ending: Ending }

// The caller carries on however a branch ends.
type Action =
  | get(SmallKey)
  | put(SmallKey, u8)
  | remove(SmallKey)
  | scan(Scan)
  | adjust(SmallKey, Rule)
  | adjust_range(Bound<SmallKey>, Bound<SmallKey>, Rule)
  | clear(Bound<SmallKey>, Bound<SmallKey>)
  | attempt(Branch)
  | or_else(Branch, Branch)

// A slot holds one open transaction, and gets a new one when that ends. `cancel` picks among all
// the waiters that there have been, counting back from the latest.
type Step = act(Slot, Action) | commit(Slot) | wait(Slot) | drop(Slot) | cancel_oldest | cancel(u8)

// The entries that each read returned, each clear's count, and how each branching call ended.
type Answer = found(List<(Int, u8)>) | counted(Int) | ended(Ending)
type Answers = List<Answer>

// Two closures can't both edit a variable, so the answers are gathered through a port.
shared type Transcript { answers: Answers = [] }

fn Transcript.note(edit self, take answer: Answer) { @answers.push(answer) }
fn Transcript.take_all(edit self) -> Answers { replace(edit @answers, []) }

shared port Heard = Transcript { note, take_all }

fn perform(edit tx: Transaction<Int, u8>, action: Action, edit answers: Answers) {
  with Heard = Transcript {} {
    act(edit tx, action)
    answers.append(Heard.take_all())
  }
}

fn act(edit tx: Transaction<Int, u8>, action: Action) {
  match action {
    :get(key) => Heard.note(:found(if tx.get(key) is some(value) { [(key, value)] } else { [] }))
    :put(key, value) => tx.put(key, value)
    :remove(key) => tx.remove(key)
    :adjust(key, rule) => tx.adjust(key, decide(_, rule))
    :adjust_range(start, end, rule) => {
      range = Range<Int> { start: widened(start), end: widened(end) }
      tx.adjust_range(range, decide_entry(_, _, rule))
    }
    :scan(scan) => {
      range = Range<Int> { start: widened(scan.start), end: widened(scan.end) }
      entries = tx.scan(range, scan.limit, scan.order)
      Heard.note(:found(entries.map(entry => (entry.key, entry.value))))
    }
    :clear(start, end) =>
      Heard.note(:counted(tx.clear(Range { start: widened(start), end: widened(end) })))
    :attempt(branch) => note_ending(() => tx.attempt(inner => follow(edit inner, branch)))
    :or_else(first, second) => note_ending(
      () => tx.or_else(inner => follow(edit inner, first), inner => follow(edit inner, second))
    )
  }
}

fn follow(edit tx: Transaction<Int, u8>, branch: Branch) fails Wait | Declined {
  for action in branch.actions { act(edit tx, action) }
  if branch.ending is :waited { fail Wait {} }
  if branch.ending is :declined { fail Declined {} }
}

fn note_ending(call: fn() fails Wait | Declined) {
  call() catch problem {
    return Heard.note(:ended(if problem is Wait(_) { :waited } else { :declined }))
  }

  Heard.note(:ended(:returned))
}

fn widened(bound: Bound<SmallKey>) -> Bound<Int> {
  match bound {
    :open => :open
    :including(key) => :including(key)
    :excluding(key) => :excluding(key)
  }
}

// A transaction that has a Map all to itself.
data Solo {
  values: Map<Int, u8>,
  written: Set<Int> = Set(),   // By a put, a remove or a clear.
  adjusted: Set<Int> = Set(),  // By a rule that didn't leave it alone.
  seen: Set<Int> = Set(),
  cleared: List<Set<Int>> = [],  // What each clear removed, even in a branch that was given up.
  answers: Answers = [],
}

fn Solo.perform(edit self, action: Action) {
  match action {
    :get(key) => {
      if not @written.has(key) { _ = @seen.add(key) }
      @answers.push(:found(if @values.get(key) is some(value) { [(key, value)] } else { [] }))
    }
    :put(key, value) => {
      @values[key] = value
      _ = @written.add(key)
    }
    :remove(key) => {
      _ = @values.swap_remove(key)
      _ = @written.add(key)
    }
    :adjust(key, rule) => @obey(key, decide(@values.get(key), rule))
    :adjust_range(start, end, rule) => for key, value in copy @values {
      if not is_outside(start, end, key) { @obey(key, decide_entry(key, value, rule)) }
    }
    :scan(scan) => {
      var found = List<(Int, u8)>()
      for n in 0..key_count {
        key = if scan.order is :ascending { n } else { key_count - 1 - n }
        if found.size == scan.limit or is_outside(scan.start, scan.end, key) { continue }
        _ = @seen.add(key)
        if @values.get(key) is some(value) { found.push((key, value)) }
      }

      @answers.push(:found(found))
    }
    :clear(start, end) => {
      gone = @values.keys().filter(key => not is_outside(start, end, key))
      for key in gone { @perform(:remove(key)) }
      @cleared.push(Set.of(gone))
      @answers.push(:counted(gone.size))
    }
    :attempt(branch) => {
      @follow(branch)
      @answers.push(:ended(branch.ending))
    }
    :or_else(first, second) => {
      @follow(first)
      if first.ending is :waited { @follow(second) }
      @answers.push(:ended(if first.ending is :waited { second.ending } else { first.ending }))
    }
  }
}

fn Solo.obey(edit self, key: Int, verdict: Verdict<u8>) {
  match verdict {
    :set(value) => @values[key] = value
    :remove => _ = @values.swap_remove(key)
    :leave => return
  }

  _ = @adjusted.add(key)
}

fn Solo.follow(edit self, branch: Branch) {
  before = copy self
  for action in branch.actions { @perform(action) }
  if branch.ending is not :returned {
    @values = before.values
    @written = before.written
    @adjusted = before.adjusted
  }
}

fn is_outside(start: Bound<SmallKey>, end: Bound<SmallKey>, key: Int) -> Bool {
  (start is :including(low) and key < low)
    or (start is :excluding(under) and key <= under)
    or (end is :including(high) and key > high)
    or (end is :excluding(over) and key >= over)
}

// The keys that one of these clears finds if it starts from one Map, but not from the other.
fn miscounted(actions: [Action], before: Map<Int, u8>, after: Map<Int, u8>) -> Set<Int> {
  var first = Solo { values: before }, second = Solo { values: after }, keys = Set<Int>()
  for action in actions {
    first.perform(action)
    second.perform(action)
  }

  for at, gone in first.cleared {
    keys.add_all(gone.difference(second.cleared[at]))
    keys.add_all(second.cleared[at].difference(gone))
  }

  keys
}

data Sleeper { waiter: Waiter, seen: Set<Int>, actions: List<Action>, began_with: Map<Int, u8> }

// The keys that a commit may wake it for. If there are any, it has to.
fn Sleeper.reasons(self, touched: Set<Int>, values: Map<Int, u8>) -> Set<Int> {
  @seen.intersection(touched).union(miscounted(@actions, @began_with, values))
}

type Open {
  tx: Transaction<Int, u8>,
  solo: Solo,
  began_with: Map<Int, u8>,
  actions: List<Action> = [],
  answers: Answers = [],
  written_since: Set<Int> = Set(),  // By the transactions that have committed since this began.
}

type World {
  store: Store<Int, u8> = Store.new(),
  values: Map<Int, u8> = Map(),
  slots: List<Open> = [],
  waiting: List<Sleeper> = [],
  given: List<Waiter> = [],  // Every waiter so far, including those that have gone.
}

fn World.begin(self) -> Open {
  Open { tx: @store.begin(), solo: Solo { values: @values }, began_with: @values }
}

fn World.end(edit self, slot: Slot) -> Open {
  next = @begin()
  replace(edit @slots[slot], next)
}

// The conflicts that a transaction may be refused with. If there are any, it has to be.
fn World.conflicts(self, open: Open) -> List<(Int, optimistic.Change)> {
  var found = List<(Int, optimistic.Change)>()
  stale = open.solo.seen.intersection(open.written_since)
  for key in stale.union(miscounted(open.actions, open.began_with, @values)) {
    match (open.began_with.has(key), @values.has(key)) {
      (false, false) => {}
      (false, true) => found.push((key, :added))
      (true, false) => found.push((key, :removed))
      (true, true) => found.push((key, :overwritten))
    }
  }

  found
}

fn World.commit(edit self, take open: Open) {
  conflicts = @conflicts(open)
  wakeups = @store.commit(take open.tx) catch conflict {
    expect conflicts.has((conflict.key, conflict.change))
    return
  }

  expect conflicts.is_empty()

  // Running it alone, at this moment, gives the answers that it got.
  var serial = Solo { values: @values }
  for action in open.actions { serial.perform(action) }
  expect serial.answers == open.answers

  changed = serial.written.union(serial.adjusted)
  touched = Set.of(changed.filter(key => @values.has(key) or serial.values.has(key)).keys())
  @values = serial.values
  for edit other in @slots { other.written_since.add_all(touched) }

  due = @waiting.filter(sleeper => not sleeper.reasons(touched, @values).is_empty())
  named = wakeups.map(wakeup => wakeup.waiter)
  expect named == due.map(sleeper => sleeper.waiter)
  for at, wakeup in wakeups {
    expect touched.has(wakeup.key) and due[at].reasons(touched, @values).has(wakeup.key)
  }

  @waiting.retain(sleeper => not named.has(sleeper.waiter))
}

fn World.wait(edit self, take open: Open) {
  conflicts = @conflicts(open)
  waiter = @store.wait(take open.tx) catch conflict {
    expect conflicts.has((conflict.key, conflict.change))
    return
  }

  expect conflicts.is_empty()
  expect not @given.has(waiter)
  @given.push(waiter)
  @waiting.push(Sleeper {
    waiter,
    seen: open.solo.seen,
    actions: open.actions,
    began_with: open.began_with,
  })
}

fn World.is_waiting(self, waiter: Waiter) -> Bool {
  @waiting.any(sleeper => sleeper.waiter == waiter)
}

fn World.cancel(edit self, waiter: Waiter) {
  was_waiting = @is_waiting(waiter)
  expect @store.cancel(waiter) == was_waiting
  @waiting.retain(sleeper => sleeper.waiter != waiter)
}

fn check_steps(steps: [Step]) {
  var world = World {}
  for _ in 0..slot_count { world.slots.push(world.begin()) }

  for step in steps {
    match step {
      :act(slot, action) => {
        edit open = world.slots[slot]
        perform(edit open.tx, action, edit open.answers)
        open.solo.perform(action)
        open.actions.push(action)
        expect open.answers == open.solo.answers
      }
      :commit(slot) => {
        world.commit(world.end(slot))
        _ = world.end(slot)  // The slot's next transaction begins after that commit.
      }
      :wait(slot) => world.wait(world.end(slot))
      :drop(slot) => _ = world.end(slot)
      :cancel_oldest => if world.waiting.first() is some(oldest) { world.cancel(oldest.waiter) }
      :cancel(back) => if not world.given.is_empty() {
        world.cancel(world.given[world.given.size - 1 - Int(back) % world.given.size])
      }
    }

    for key in 0..key_count { expect world.store.get(key) == world.values.get(key) }
    for waiter in world.given {
      expect world.store.is_waiting(waiter) == world.is_waiting(waiter)
    }
  }
}

test "a store agrees with running its transactions one at a time" (steps: List<Step>) {
  check_steps(steps)
}

// Generated lists are short, and seldom get as far as a conflict in a full store.
test "a store agrees with the model over a long, busy run" (seed: u32) {
  var rng = random.new(seed), steps = List<Step>()
  for _ in 0..200 {
    slot = rng.below(slot_count)
    steps.push(match rng.below(25) {
      0 => :drop(slot)
      1 => :cancel_oldest
      2 | 3 => :wait(slot)
      4..=9 => :commit(slot)
      10 => :cancel(u8(rng.below(4)))
      else => :act(slot, random_action(edit rng))
    })
  }

  check_steps(steps)
}

// Above, gets and scans cause most refusals, and few transactions clear twice. Here a long one
// reads nothing but its counts, while others change one key at a time.
test "a store agrees with the model about transactions that only read by clearing" (seed: u32) {
  var rng = random.new(seed), steps = List<Step>()
  for _ in 0..10 {
    steps.push(:drop(0))
    for _ in 0..8 { steps.push(:act(0, random_change(edit rng))) }
    for _ in 0..rng.below(4) {
      key = rng.below(key_count)
      steps.push(
        :act(1, if rng.below(4) == 0 { :remove(key) } else { :put(key, u8(rng.below(4))) })
      )
      steps.push(:commit(1))
    }

    steps.push(if rng.below(2) == 0 { :wait(0) } else { :commit(0) })
  }

  check_steps(steps)
}

// Any action but a get or a scan, even inside its branches.
fn random_change(edit rng: random.Rng) -> Action {
  loop {
    match random_action(edit rng) {
      :get(_) | :scan(_) => continue
      :attempt(_) | :or_else(_, _) => {
        actions = List.filled_by(3, _ => random_change(edit rng))
        return :attempt(Branch { actions, ending: Ending.all[rng.below(3)] })
      }
      other => return other
    }
  }
}

fn random_action(edit rng: random.Rng) -> Action {
  key = rng.below(key_count)
  match rng.below(18) {
    0 => :or_else(random_branch(edit rng), random_branch(edit rng))
    10 => :attempt(random_branch(edit rng))
    11..=13 => :adjust(key, random_rule(edit rng))
    14 | 15 => :adjust_range(random_bound(edit rng), random_bound(edit rng), random_rule(edit rng))
    16 | 17 => :clear(random_bound(edit rng), random_bound(edit rng))
    1 | 2 => :get(key)
    3 | 4 => :remove(key)
    5..=7 => :put(key, u8(rng.below(3)))
    else => :scan(Scan {
      start: random_bound(edit rng),
      end: random_bound(edit rng),
      limit: rng.below(key_count + 2),
      order: Order.all[rng.below(2)],
    })
  }
}

fn random_rule(edit rng: random.Rng) -> Rule {
  Rule { absent: random_move(edit rng), even: random_move(edit rng), odd: random_move(edit rng) }
}

fn random_move(edit rng: random.Rng) -> Move {
  match rng.below(5) {
    0 => :leave
    1 => :remove
    2 => :keep
    else => :mix(u8(rng.below(4)))
  }
}

fn random_branch(edit rng: random.Rng) -> Branch {
  actions = [random_action(edit rng), random_action(edit rng)]
  Branch { actions, ending: Ending.all[rng.below(3)] }
}

fn random_bound(edit rng: random.Rng) -> Bound<SmallKey> {
  key = rng.below(key_count)
  match rng.below(3) {
    0 => :open
    1 => :including(key)
    else => :excluding(key)
  }
}

// Two stores are copied over each other, and transactions that began in one commit in either.
// A generated Random would keep repeating small numbers, which the real one doesn't.
test "a store only accepts what could have run there alone" (seed: u32)
    with Random = FakeRandom.new() {
  var rng = random.new(seed)
  var stores = List.filled(2, Store<Int, u8>.new()), values = List.filled(2, Map<Int, u8>())
  for _ in 0..100 {
    from = rng.below(2)
    actions = List.filled_by(3, _ => random_action(edit rng))
    var tx = stores[from].begin(), answers: Answers = []
    for action in actions { perform(edit tx, action, edit answers) }

    if rng.below(4) == 0 {
      stores[1 - from] = stores[from]
      values[1 - from] = values[from]
      expect stores[1 - from].check(tx) succeeds
    }

    to = rng.below(2)
    _ = stores[to].commit(tx) catch _ {
      expect to != from
      continue
    }

    var serial = Solo { values: values[to] }
    for action in actions { serial.perform(action) }
    expect serial.answers == answers
    values[to] = serial.values
    for key in 0..key_count { expect stores[to].get(key) == values[to].get(key) }
  }
}
