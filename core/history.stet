// The steps that can be undone and redone, within a budget. A step's cost is its number of changes.

import ./changes { Change, are_all_changes }
import ./color { Color }
import ./draft { Draft }
import ./timeline as timelines { Step, Timeline }

pub type Budget = Int where it >= 0

// The steps are in the order in which they were made. The first `done` of them are on the canvas,
// and the rest have been undone.
pub type History {
  steps: Deque<List<Change>> = Deque(),
  pub readonly done: Size = 0,
  pub readonly cost: Int = 0,
  budget: Budget = 0,

  // The most steps that there have been since the deque was last shrunk.
  most_steps: Size = 0,
  snapshots: ProofOnly<List<Step>> = proof_only([]),
}
  claim @done <= @steps.size and @snapshots.size == @steps.size
  claim every k in 0..@steps.size { is_step(@steps[k], @snapshots[k]) }
  claim @cost == @snapshots.sum(step => step.cost()) and 0 <= @cost <= @budget

spec fn is_step(listed: [Change], step: Step) -> Bool {
  are_all_changes(listed, step.before, step.after)
    and listed.size == step.cost()
    and listed.size > 0
}

pub spec fn History.timeline(self) -> Timeline {
  Timeline { steps: @snapshots, done: @done, budget: @budget }
}

pub fn History.new() -> History {
  claim result.timeline() == timelines.no_history()

  History {}
}

pub fn History.undone(self) -> Size { @steps.size - @done }

pub fn History.set_budget(edit self, budget: Budget, colors: ProofOnly<List<Color>>) {
  proved require @timeline().is_at(colors)
  claim @timeline() == (old self).timeline().with_budget(budget) and @timeline().is_at(colors)

  @forget_down_to(budget, colors)
  @budget = budget
}

// Returns a draft for a mark that's about to be drawn, which notes only what could be kept.
pub fn History.new_draft(self, colors: ProofOnly<List<Color>>) -> Draft {
  claim result.before == colors and result.leads_to(colors) and result.noting.suffices_for(@budget)

  Draft(if @budget == 0 { :nothing } else { :up_to(@budget) }, colors)
}

// Makes a step of a mark that's been drawn, unless it changed nothing.
pub fn History.add(edit self, take draft: Draft, colors: ProofOnly<List<Color>>) {
  spec step = Step { before: old draft.before, after: colors }
  proved require @timeline().is_at(draft.before),
    draft.leads_to(colors),
    draft.noting.suffices_for(@budget)
  claim @timeline() == (old self).timeline().with_mark(step.before, colors)
  claim @timeline().is_at(colors)
  claim never panics

  cost = draft.changes.size
  proof changes.changes_are_counted(draft.changes, draft.before, colors)
  proof changes.none_changed_just_if_equal(draft.before, colors)
  proof timelines.cost_is_positive(@timeline())
  proof if step.cost() > 0 {
    timelines.room_can_be_made_first(@timeline().without_redos(), step, @budget)
  }

  if cost == 0 { return }
  while @steps.size > @done {
    invariant @timeline().without_redos() == (old self).timeline().without_redos()
    decreases @steps.size

    @forget_last()
  }

  // The older steps can't outlast a mark that's too large to keep, or an undo would skip it.
  if cost > @budget {
    @forget_down_to(0, draft.before)
    proof timelines.cost_is_positive(@timeline())
    return
  }

  @forget_down_to(@budget - cost, draft.before)
  @steps.push_back(draft.into_changes())
  @snapshots = proof_only(@snapshots + [step])
  @done += 1
  @cost += cost
  @most_steps = max(@most_steps, @steps.size)
}

pub fn History.undo(edit self, edit colors: [Color]) -> Bool {
  spec before = (old self).timeline()
  proved require @timeline().is_at(colors)
  claim result == (before.done > 0) and @timeline().is_at(colors)
  claim @timeline() == Timeline { ..before, done: before.done - Int(result) }
  claim colors == if result { before.steps[before.done - 1].before } else { old colors }
  claim never panics

  if @done == 0 { return false }
  @done -= 1

  // The changes that made the step also take it back.
  proof changes.changes_go_both_ways(@steps[@done], @snapshots[@done].before, colors)
  changes.flip(edit colors, @steps[@done], proof_only(@snapshots[@done].before))
  true
}

pub fn History.redo(edit self, edit colors: [Color]) -> Bool {
  spec before = (old self).timeline()
  proved require @timeline().is_at(colors)
  claim result == (before.done < before.steps.size) and @timeline().is_at(colors)
  claim @timeline() == Timeline { ..before, done: before.done + Int(result) }
  claim colors == if result { before.steps[before.done].after } else { old colors }
  claim never panics

  if @done == @steps.size { return false }
  changes.flip(edit colors, @steps[@done], proof_only(@snapshots[@done].after))
  @done += 1
  true
}

fn History.forget_down_to(edit self, cost: Budget, colors: ProofOnly<List<Color>>) {
  proved require @timeline().is_at(colors)
  claim @timeline() == (old self).timeline().within(cost) and @timeline().is_at(colors)
  claim @cost <= cost and @budget == old @budget and @undone() <= (old self).undone()
  claim never panics

  while @cost > cost {
    invariant @timeline().within(cost) == (old self).timeline().within(cost)
    invariant @timeline().is_at(colors) and @undone() <= (old self).undone()
    decreases @steps.size

    if @done > 0 { @forget_first() } else { @forget_last() }
  }

  // A deque keeps its room, which could be far more than the steps that are left have paid for.
  if @steps.size * 2 < @most_steps {
    @steps.shrink_to_fit()
    @most_steps = @steps.size
  }
}

fn History.forget_first(edit self) {
  proved require @done > 0
  claim @snapshots == (old @snapshots)[1..] and @done == old @done - 1
  claim never panics

  @cost -= @steps[0].size
  @steps.pop_front()
  @snapshots = proof_only(@snapshots[1..])
  @done -= 1
}

fn History.forget_last(edit self) {
  proved require @done < @steps.size
  claim @snapshots == (old @snapshots)[..old @snapshots.size - 1]
  claim never panics

  @cost -= @steps[@steps.size - 1].size
  @steps.pop_back()
  @snapshots = proof_only(@snapshots[..@snapshots.size - 1])
}
