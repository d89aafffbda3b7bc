// The changes that a mark has made so far, which become a step when it's done.

import ./changes { Change }
import ./color { Color }

pub type Draft { pub readonly budget: Int, pub readonly changes: List<Change> = [] }

pub fn Draft.new(budget: Int) -> Draft { Draft { budget } }

// Whether it has every change. It stops at the first that's over the budget, since such a mark can
// never be undone, and with a budget of 0 it doesn't start.
pub inline fn Draft.is_whole(self) -> Bool { @budget > 0 and @changes.size <= @budget }

// Notes that the pixels from `start` up to `end` have gone from one color to another. The mark
// mustn't have changed them before.
pub inline fn Draft.note(edit self, start: Int, end: Int, from: Color, to: Color) {
  for index in start..end {
    if not @is_whole() { break }
    @changes.push(Change(index, from, to))
  }
}

pub fn Draft.into_changes(take self) -> List<Change> {
  var all = take @changes
  all.shrink_to_fit()
  all
}
