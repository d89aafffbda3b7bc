// The steps that can be undone and redone, within a budget. A step's cost is its number of changes.

import ./changes { Change }
import ./color { Color }
import ./draft { Draft }

pub type Budget = Int where it >= 0

// The steps are in the order in which they were made. The first `done` of them are in the picture,
// and the rest have been undone.
pub type History {
  steps: Deque<List<Change>> = Deque(),
  pub readonly done: Size = 0,
  pub readonly cost: Int = 0,
  pub readonly budget: Budget = 0,

  // The most steps that there have been since the deque was last shrunk.
  most_steps: Size = 0,
}

pub fn History.new() -> History { History {} }

pub fn History.undone(self) -> Size { @steps.size - @done }

pub fn History.set_budget(edit self, budget: Budget) {
  @forget_down_to(budget)
  @budget = budget
}

// Makes a step of a mark that's been drawn, unless it changed nothing.
pub fn History.add(edit self, take draft: Draft) {
  cost = draft.changes.size
  if cost == 0 { return }
  while @steps.size > @done { @forget_last() }

  // The older steps can't outlast a mark that's too large to keep, or an undo would skip it.
  if cost > @budget {
    @forget_down_to(0)
    return
  }

  @forget_down_to(@budget - cost)
  @steps.push_back(draft.into_changes())
  @done += 1
  @cost += cost
  @most_steps = max(@most_steps, @steps.size)
}

pub fn History.undo(edit self, edit colors: [Color]) -> Bool {
  if @done == 0 { return false }
  @done -= 1
  changes.flip(edit colors, @steps[@done])
  true
}

pub fn History.redo(edit self, edit colors: [Color]) -> Bool {
  if @done == @steps.size { return false }
  changes.flip(edit colors, @steps[@done])
  @done += 1
  true
}

fn History.forget_down_to(edit self, cost: Budget) {
  while @cost > cost {
    if @done > 0 { @forget_first() } else { @forget_last() }
  }

  // A deque keeps its room, which could be far more than the steps that are left have paid for.
  if @steps.size * 2 < @most_steps {
    @steps.shrink_to_fit()
    @most_steps = @steps.size
  }
}

fn History.forget_first(edit self) {
  @cost -= @steps[0].size
  @steps.pop_front()
  @done -= 1
}

fn History.forget_last(edit self) {
  @cost -= @steps[@steps.size - 1].size
  @steps.pop_back()
}
