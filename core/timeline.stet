// Says what a history has to hold, in whole snapshots. It's only for claims.

import ./changes { count_changed }
import ./color { Color }

part proofs/timeline

pub spec data Step { before: List<Color>, after: List<Color> }

pub spec fn Step.cost(self) -> Int { count_changed(@before, @after) }

// The first `done` steps can be undone, and the rest can be redone.
pub spec data Timeline { steps: List<Step>, done: Int, budget: Int }

pub spec fn no_history() -> Timeline { Timeline { steps: [], done: 0, budget: 0 } }

pub spec fn Timeline.cost(self) -> Int { @steps.sum(step => step.cost()) }

// Whether each step starts where the last one ended, and this snapshot is between those that are
// done and those that aren't. So no step is ever skipped.
pub spec fn Timeline.is_at(self, snapshot: [Color]) -> Bool {
  0 <= @done <= @steps.size
    and (every k in 1..@steps.size { @steps[k].before == @steps[k - 1].after })
    and (@done == 0 or @steps[@done - 1].after == snapshot)
    and (@done == @steps.size or @steps[@done].before == snapshot)
}

// Forgets steps until the rest fit a cost: first the oldest that can be undone, and then the
// furthest that can be redone.
pub spec fn Timeline.within(self, cost: Int) -> Timeline {
  decreases @steps.size

  if @cost() <= cost or @steps.is_empty() { return self }
  if @done > 0 {
    return Timeline { ..self, steps: @steps[1..], done: @done - 1 }.within(cost)
  }

  Timeline { ..self, steps: @steps[..@steps.size - 1] }.within(cost)
}

pub spec fn Timeline.with_budget(self, budget: Int) -> Timeline {
  Timeline { ..@within(budget), budget }
}

// A mark that changes the snapshot is a new step, in place of all that could be redone.
pub spec fn Timeline.with_mark(self, before: [Color], after: [Color]) -> Timeline {
  opaque

  if before == after { return self }
  @without_redos().then(Step { before, after }).within(@budget)
}

pub spec fn Timeline.without_redos(self) -> Timeline {
  Timeline { ..self, steps: @steps.first_items(max(@done, 0)) }
}

pub spec fn Timeline.then(self, step: Step) -> Timeline {
  Timeline { ..self, steps: @steps + [step], done: @done + 1 }
}
