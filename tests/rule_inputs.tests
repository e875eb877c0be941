// A rule is only ever given a value that it would get if its transaction ran alone, on a state that
// the store really held. The rules here know those values from a plain model, and panic at others.

import optimistic { Range, Verdict }
import random
import ./helpers { Tx, give_up, store_of, wait_after }

type Values = Map<Int, Int>

data Span { low: Int, high: Int }

// Each adjustment has a number of its own for its rule.
type Call =
  | get(Int)
  | scan(Span)
  | put(Int)
  | remove(Int)
  | adjust(Int, Int)
  | adjust_range(Span, Int)
  | clear(Span)
  | keep(List<Call>)
  | give_up(List<Call>)

data Input { rule: Int, key: Int, value: Int? }

type Allowed = Frozen<Set<Input>>

fn Input.verdict(self) -> Verdict<Int> {
  held = @value else 0
  match (@rule + held) % 16 {
    0 => :remove
    1..=7 => :leave
    else => :set(held + 1)
  }
}

fn strict_rule(rule: Int, key: Int, value: Int?, allowed: Allowed) -> Verdict<Int> {
  input = Input { rule, key, value }
  if not allowed.value.has(input) { panic("no run alone gives a rule this: {rule} on key {key}") }
  input.verdict()
}

fn strict_range_rule(rule: Int, key: Int, value: Int, allowed: Allowed) -> Verdict<Int> {
  strict_rule(rule, key, value, allowed)
}

fn Span.range(self) -> Range<Int> { Range<Int>.between(@low, @high) }

fn perform(edit tx: Tx, calls: [Call], allowed: Allowed) {
  for call in calls {
    match call {
      :get(key) => _ = tx.get(key)
      :scan(span) => _ = tx.scan(span.range())
      :put(key) => tx.put(key, 0)
      :remove(key) => tx.remove(key)
      :adjust(key, rule) => tx.adjust(key, strict_rule(rule, key, _, allowed))
      :adjust_range(span, rule) =>
        tx.adjust_range(span.range(), strict_range_rule(rule, _, _, allowed))
      :clear(span) => _ = tx.clear(span.range())
      :keep(inner) => tx.attempt(branch => perform(edit branch, inner, allowed))
      :give_up(inner) => give_up(edit tx, branch => perform(edit branch, inner, allowed))
    }
  }
}

// A body that has a Map all to itself. Each input is noted with how many answers came before it.
data Alone { values: Values, answers: List<List<Int?>> = [], inputs: List<(Int, Input)> = [] }

fn Alone.perform(edit self, calls: [Call]) {
  for call in calls {
    match call {
      :get(key) => @answers.push([@values.get(key)])
      :scan(span) => @answers.push(List.filled_by(span.high - span.low, n => @held(span.low + n)))
      :put(key) => @values[key] = 0
      :remove(key) => _ = @values.swap_remove(key)
      :adjust(key, rule) => @obey(rule, key)
      :adjust_range(span, rule) => for key in span.low..span.high {
        if @values.has(key) { @obey(rule, key) }
      }
      :clear(span) => {
        before = @values.size
        for key in span.low..span.high { _ = @values.swap_remove(key) }
        @answers.push([before - @values.size])
      }
      :keep(inner) => @perform(inner)
      :give_up(inner) => {
        before = copy @values
        @perform(inner)
        @values = before
      }
    }
  }
}

fn Alone.held(self, key: Int) -> Int? { @values.get(key) }

fn Alone.obey(edit self, rule: Int, key: Int) {
  input = Input { rule, key, value: @held(key) }
  @inputs.push((@answers.size, input))
  match input.verdict() {
    :set(value) => @values[key] = value
    :remove => _ = @values.swap_remove(key)
    :leave => {}
  }
}

// The body makes these calls if it begins with the first state. In another, it only has to make the
// same ones until it gets a different answer.
fn inputs_alone(calls: [Call], states: [Values]) -> Set<Input> {
  runs = states.map(values => {
    var run = Alone { values }
    run.perform(calls)
    run
  })

  var inputs = Set<Input>()
  for run in runs {
    var same = 0
    while same < run.answers.size and run.answers[same] == runs[0].answers[same] { same += 1 }
    for (answered, input) in run.inputs {
      if answered <= same { _ = inputs.add(input) }
    }
  }

  inputs
}

type Dice { rng: random.Rng, key_count: Int, rule_count: Int = 0 }

fn Dice.key(edit self) -> Int { @rng.below(@key_count) }

fn Dice.span(edit self) -> Span {
  first = @key()
  second = @key()
  Span { low: min(first, second), high: max(first, second) + 1 }
}

fn Dice.rule(edit self) -> Int {
  @rule_count += 1
  @rule_count
}

fn Dice.calls(edit self, count: Int) -> List<Call> {
  List.filled_by(count, _ => match @rng.below(32) {
    0 => if @rng.below(2) == 0 { :get(@key()) } else { :scan(@span()) }
    1 | 2 => :put(@key())
    3 | 4 => :remove(@key())
    5..=8 => :adjust(@key(), @rule())
    9..=17 => :adjust_range(@span(), @rule())
    18..=26 => :clear(@span())
    27 => :keep(@calls(3))
    else => :give_up(@calls(3))
  })
}

// Updates many keys, which seldom spoils a count, and adds or removes one or two, which often does.
fn Dice.change(edit self, edit values: Values, edit tx: Tx) {
  span = if @rng.below(2) == 0 { Span { low: 0, high: @key_count } } else { @span() }
  for key in span.low..span.high {
    if edit values.get(key) is some(value) {
      value += 1600
      tx.put(key, value)
    }
  }

  for _ in 0..@rng.below(3) {
    key = @key()
    if values.swap_remove(key) is none { values[key] = 8000 }
    if values.get(key) is some(value) { tx.put(key, value) } else { tx.remove(key) }
  }
}

fn check_rule_inputs(edit dice: Dice) {
  var values = Values()
  for _ in 0..2 * dice.key_count { values[dice.key()] = dice.rng.below(16) }
  var store = store_of(values.map((key, value) => (key, value)))

  var states: List<Values> = [values], others = List<Tx>()
  for _ in 0..2 {
    var other = store.begin()
    dice.change(edit values, edit other)
    states.push(values)
    others.push(other)
  }

  calls = dice.calls(6)
  allowed = Frozen.of(inputs_alone(calls, states))
  var tx = store.begin()
  perform(edit tx, calls, allowed)
  waiter = wait_after(edit store, sleeper => perform(edit sleeper, calls, allowed))

  for other in take others {
    _ = store.commit(other)
    store.check(tx) catch _ {}
  }

  _ = store.cancel(waiter)  // Its rules don't know the state that this last commit makes.
  if dice.rng.below(2) == 0 {
    _ = store.commit(tx) catch _ { return }
  } else {
    _ = store.wait(tx) catch _ { return }
  }
}

// A check may go about it differently when many keys have been touched, so there are three sizes.
test "no check, wait or commit gives a rule a value that no run alone would" (seed: u32) {
  var dice = Dice { rng: random.new(seed), key_count: 0 }
  for (key_count, rounds) in [(8, 10), (64, 4), (600, 1)] {
    dice.key_count = key_count
    for _ in 0..rounds { check_rule_inputs(edit dice) }
  }
}
