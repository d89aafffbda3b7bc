// The changes that a mark has made so far, which become a step when it's done.

import ./changes { Change, are_all_changes, are_some_changes }
import ./color { Color }
import ./pixels

part proofs/draft

// Which changes a draft notes.
pub type Noting =
  // History is off.
  | nothing
  // It stops at the first that's over the budget, since such a mark can never be undone.
  | up_to(Int)
  // A live stroke needs them all, so that it can be cancelled.
  | everything

// Whether it notes all of any mark that a history with this budget would keep.
pub spec fn Noting.suffices_for(self, budget: Int) -> Bool {
  match self {
    :nothing => budget == 0
    :up_to(most) => most >= budget
    :everything => true
  }
}

pub type Draft {
  pub readonly noting: Noting,
  pub readonly changes: List<Change> = [],

  // The stored colors from before the mark.
  pub readonly before: ProofOnly<List<Color>>,
}

pub fn Draft.new(noting: Noting, before: ProofOnly<List<Color>>) -> Draft {
  claim result.leads_to(before)

  Draft { noting, before }
}

// Once this is false, it notes no more.
pub inline fn Draft.has_every_change(self) -> Bool {
  match @noting {
    :nothing => false
    :up_to(budget) => @changes.size <= budget
    :everything => true
  }
}

// Whether it's right about a mark that has made these colors.
pub spec fn Draft.leads_to(self, colors: [Color]) -> Bool {
  opaque

  are_some_changes(@changes, @before, colors)
    and (not @has_every_change() or are_all_changes(@changes, @before, colors))
}

// Whether it's a later state of another draft.
pub spec fn Draft.continues(self, earlier: Draft) -> Bool {
  @noting == earlier.noting and @before == earlier.before and earlier.changes.is_prefix_of(@changes)
}

// Notes that the pixels from `start` up to `end` have gone from one color to another. The mark
// mustn't have changed them before.
pub inline fn Draft.note(edit self, start: Int, end: Int, from: Color, to: Color) {
  proved require 0 <= start <= end <= 1 << 32
  claim never panics
  claim @continues(old self) and @has_noted(old @changes.size, start, end, from, to)

  if not @has_every_change() or start == end { return }

  // This is worked out before the loop, since a fill would be half again as slow if it asked there.
  count = if @noting is :up_to(budget) {
    min(end - start - 1, budget - @changes.size) + 1
  } else {
    end - start
  }

  for index in start..start + count { @changes.push(Change(index, from, to)) }
}

// Whether its changes after the first `known` are these pixels', as far as it has noted them.
pub spec fn Draft.has_noted(
  self,
  known: Int,
  start: Int,
  end: Int,
  from: Color,
  to: Color,
) -> Bool {
  0 <= known <= @changes.size <= known + end - start
    and (@changes.size == known + end - start or not @has_every_change())
    and every k in known..@changes.size {
      @changes[k].index == start + k - known and (from == to or @changes[k].joins(from, to))
    }
}

pub fn Draft.into_changes(take self) -> List<Change> {
  claim result == old @changes

  var all = take @changes
  all.shrink_to_fit()
  all
}

// Sets a pixel that the mark hasn't changed yet, and notes the change if there is one. Its callers
// have `from` at hand, which saves reading it again.
pub inline fn set_noting(
  edit colors: [Color],
  at: Size,
  from: Color,
  to: Color,
  edit draft: Draft,
) {
  proved require at < colors.size <= 1 << 32, colors[at] == from
  proved require draft.leads_to(colors), draft.before.get(at) == from
  claim draft.leads_to(colors) and draft.continues(old draft)
  claim colors == (old colors).with_item_at(at, to)

  if pixels.is_same(from, to) { return }
  colors[at] = to

  // This is `note` for one pixel, without the sums that it does for many.
  if draft.has_every_change() { draft.changes.push(Change(at, from, to)) }
  proof note_is_right(draft, colors, old draft, old colors, at, at + 1, from, to)
}
