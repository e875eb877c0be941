// A rule panics halfway through a shared store's commit. test/rule_panics.sh runs this. It isn't
// in test/, where any file with a main is taken for a script that should succeed.

import optimistic { Range, Verdict }
import tasks
import optimistic/sharing { SharedStore, atomically }

locked port Numbers = SharedStore<Int, Int>

fn raise(_key: Int, value: Int) -> Verdict<Int> {
  if value < 0 { panic("the rule has a bug") }
  :set(value + 1)
}

fn main() {
  with Numbers = SharedStore<Int, Int>.new() {
    atomically(Numbers, tx => tx.put(0, 1))
    tasks.isolated(() => atomically(Numbers, tx => {
      tx.adjust_range(Range {}, raise)
      atomically(Numbers, other => other.put(1, -1))
      Log.line("about to commit")
    })) catch _ {}

    Log.line("carried on with {Numbers.get(0) else 0}")
  }
}
