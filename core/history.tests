const paper = Color.hex(0x0a141e, 0)
const ink = Color.hex(0xff8001, 200)

fn History.counts(self) -> (Int, Int, Int) { (@done, @undone(), @cost) }

fn draw(edit history: History, edit colors: [Color], start: Int, end: Int) {
  var draft = history.new_draft(proof_only(colors))
  colors[start..end].fill(ink)
  draft.note(start, end, paper, ink)
  history.add(draft, proof_only(colors))
}

fn inked(count: Int) -> List<Color> {
  List.filled_by(20, at => if at < count { ink } else { paper })
}

// Its steps cost 1, 2, 3 and 4, and the last two have been undone.
fn four_steps(edit colors: [Color]) -> History {
  var history = History()
  history.set_budget(10, proof_only(colors))
  for (start, end) in [(0, 1), (1, 3), (3, 6), (6, 10)] {
    draw(edit history, edit colors, start, end)
  }

  expect history.undo(edit colors) and history.undo(edit colors)
  history
}

test "undo and redo go through each snapshot in turn, and stop at the ends" {
  var colors = inked(0), history = four_steps(edit colors)
  expect colors == inked(3)
  for count in [1, 0] { expect history.undo(edit colors) and colors == inked(count) }
  expect not history.undo(edit colors) and colors == inked(0)
  for count in [1, 3, 6, 10] { expect history.redo(edit colors) and colors == inked(count) }
  expect not history.redo(edit colors) and colors == inked(10)
}

test "a lower budget forgets the oldest undos, and then the furthest redos" {
  (budget, counts) =
    each((10, (2, 2, 10)), (9, (1, 2, 9)), (8, (0, 2, 7)), (6, (0, 1, 3)), (2, (0, 0, 0)))

  var colors = inked(0), history = four_steps(edit colors)
  history.set_budget(budget, proof_only(colors))
  expect history.counts() == counts and colors == inked(3)
}

test "a new step discards the redos, and then as many old steps as it has to" {
  (cost, counts) =
    each((0, (2, 2, 10)), (7, (3, 0, 10)), (8, (2, 0, 10)), (10, (1, 0, 10)), (11, (0, 0, 0)))

  var colors = inked(0), history = four_steps(edit colors)
  draw(edit history, edit colors, 3, 3 + cost)
  expect history.counts() == counts
}

test "a draft stops growing once it's over the budget, and never starts with history off" {
  (budget, size) = each((0, 0), (1, 2), (99, 100), (100, 100), (Int.max_value(), 100))
  colors = List.filled(100, paper)
  var history = History()
  history.set_budget(budget, proof_only(colors))
  var draft = history.new_draft(proof_only(colors))
  draft.note(0, 100, paper, ink)
  expect draft.changes.size == size and draft.has_every_change() == (budget >= 100)
}
