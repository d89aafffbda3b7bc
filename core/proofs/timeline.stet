// Why a history can make room for a step before it adds it.

part of timeline

pub proof fn cost_is_positive(line: Timeline) {
  require every step in line.steps { step.cost() > 0 }
  claim line.cost() >= line.steps.size
}

pub proof fn room_can_be_made_first(line: Timeline, step: Step, budget: Int) {
  require line.done == line.steps.size, budget >= 0, step.cost() > 0
  require every earlier in line.steps { earlier.cost() > 0 }
  claim line.then(step).within(budget)
    == if step.cost() <= budget {
      line.within(budget - step.cost()).then(step)
    } else {
      Timeline { ..line, steps: [], done: 0 }
    }

  decreases line.steps.size

  cost_is_positive(line)
  prove line.then(step).cost() == line.cost() + step.cost()
  if line.done > 0 {
    rest = Timeline { ..line, steps: line.steps[1..], done: line.done - 1 }
    room_can_be_made_first(rest, step, budget)
    prove line.then(step).steps[1..] == rest.then(step).steps
  }
}
