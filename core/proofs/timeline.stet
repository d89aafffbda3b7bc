// Why a history can make room for a step before it adds it, and when it keeps that step.

part of timeline

pub proof fn cost_is_positive(line: Timeline) {
  require every step in line.steps { step.cost() > 0 }
  claim line.cost() >= line.steps.size
}

pub proof fn room_can_be_made_first(line: Timeline, step: Step, budget: Int) {
  require line.done == line.steps.size, budget >= 0, step.cost() > 0
  require every earlier in line.steps { earlier.cost() > 0 }
  claim line.then(step).within(budget)
    == if step.cost() <= budget {
      line.within(budget - step.cost()).then(step)
    } else {
      Timeline { ..line, steps: [], done: 0 }
    }

  decreases line.steps.size

  prove line.then(step).cost() == line.cost() + step.cost()

  if line.done > 0 {
    rest = Timeline { ..line, steps: line.steps[1..], done: line.done - 1 }
    room_can_be_made_first(rest, step, budget)
    prove line.then(step).steps[1..] == rest.then(step).steps
  }
}

pub proof fn mark_is_kept_if_it_fits(line: Timeline, before: [Color], after: [Color]) {
  spec next = line.with_mark(before, after)

  require 0 <= line.done <= line.steps.size, before != after

  claim if count_changed(before, after) <= line.budget {
    next.done > 0 and next.steps.get(next.done - 1) == Step { before, after }
  } else {
    next.done == 0
  }

  last_is_forgotten_last(line.without_redos().then(Step { before, after }), line.budget)
}

proof fn last_is_forgotten_last(line: Timeline, cost: Int) {
  spec kept = line.within(cost)

  require line.done == line.steps.size > 0

  claim if line.steps[line.done - 1].cost() <= cost {
    kept.done > 0 and kept.steps.get(kept.done - 1) == line.steps[line.done - 1]
  } else {
    kept.done == 0
  }

  decreases line.steps.size

  if line.done > 1 {
    last_is_forgotten_last(Timeline { ..line, steps: line.steps[1..], done: line.done - 1 }, cost)
  }
}
