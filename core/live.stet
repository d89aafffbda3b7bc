// A stroke that's drawn a piece at a time. A whole stroke covers just what its pieces cover, so
// each piece is painted as a mark of its own, sparing the pixels that earlier ones have changed.
// A pixel that the paint left as it was needn't be spared, since it would be left so again.

import ./brush { Radius }
import ./changes { Change, lists }
import ./color { Color }
import ./draft { Draft }
import ./folding { Folding }
import ./painter { Painter }
import ./pixels { lanes }
import ./plane { Point }
import ./stencil { is_in }

pub data Pen { at: Point, radius: Radius, paint: Color }

pub type Live {
  // This is none between strokes.
  pub readonly pen: Pen? = none,
  draft: Draft = blank_draft(proof_only([])),

  // A bit for each stored pixel that's in the draft, as a mask for each of the stencil's groups.
  // It's made for the first stroke, and kept so that a small one costs little in a large patch.
  changed: List<u16> = [],
}
  claim @draft.budget == Int.max_value() and (@pen is not none or @draft.changes.is_empty())
  claim marks_just(@changed, @draft.changes)

spec fn marks_just(groups: [u16], listed: [Change]) -> Bool {
  (every change in listed { is_in(groups, change.index) })
    and every i in 0..groups.size * lanes { not is_in(groups, i) or lists(listed, i) }
}

// Whether this is the picture with the stroke so far, which has tinted each pixel at most once.
pub spec fn Live.is_on(self, colors: [Color]) -> Bool {
  opaque

  if @pen is some(pen) {
    @changed.size == colors.size.ceil_div(lanes)
      and @draft.leads_to(colors)
      and color.is_painted_at_most_once(colors, @draft.before, pen.paint)
  } else {
    @can_begin(colors.size)
  }
}

pub spec fn Live.can_begin(self, patch_size: Int) -> Bool {
  @pen is none and (@changed.is_empty() or @changed.size == patch_size.ceil_div(lanes))
}

// Returns the picture as it would be without the stroke.
pub spec fn Live.under(self, colors: [Color]) -> [Color] {
  if @pen is none { colors } else { @draft.before }
}

pub fn Live.new() -> Live {
  claim result.pen is none and every size: Size { result.can_begin(size) }

  Live {}
}

// Cancelling needs every change, whatever the history's budget is.
fn blank_draft(before: ProofOnly<List<Color>>) -> Draft { Draft(Int.max_value(), before) }

// Puts the pen down, and draws nothing yet.
pub fn Live.begin(edit self, pen: Pen, colors: [Color]) {
  proved require @can_begin(colors.size)
  claim @pen == pen and @is_on(colors) and @under(colors) == colors

  if @changed.is_empty() { @changed = List.filled(colors.size.ceil_div(lanes), u16(0)) }
  @draft = blank_draft(proof_only(colors))
  @pen = pen
}

pub fn Live.draw_to(
  edit self,
  point: Point,
  edit painter: Painter,
  folding: Folding,
  edit colors: [Color],
) {
  proved require @is_on(colors), colors.size == painter.patch_size() == folding.patch.size
  claim @is_on(colors) and @under(colors) == (old self).under(old colors)
  claim @pen == (old @pen).map(pen => Pen { ..pen, at: point })
  claim painter.patch_size() == old painter.patch_size()

  pen = @pen else return
  known = @draft.changes.size
  painter.stroke(
    folding,
    edit colors,
    [pen.at, point],
    pen.radius,
    pen.paint,
    edit @draft,
    @changed,
  )
  mark_changed(edit @changed, @draft.changes, known)
  @pen = Pen { ..pen, at: point }
}

// Sets the bits of the changes after the first `known`.
fn mark_changed(edit groups: [u16], listed: [Change], known: Size) {
  proved require known <= listed.size, marks_just(groups, listed[..known])
  claim marks_just(groups, listed)

  for at in known..listed.size { set_bit(edit groups, listed[at].index) }
}

inline fn set_bit(edit groups: [u16], pixel: u32) {
  claim pixel < groups.size * lanes
  claim every i in 0..groups.size * lanes {
    is_in(groups, i) == (is_in(old groups, i) or i == pixel)
  }

  groups[pixel / lanes] |= u16(1) << (pixel % lanes)
}

// Lifts the pen, and returns what the stroke has changed.
pub fn Live.finish(edit self, colors: ProofOnly<List<Color>>) -> Draft {
  proved require @pen is not none, @is_on(colors)
  claim @can_begin(colors.size) and result.budget == Int.max_value()
  claim result.before == (old self).under(colors) and result.leads_to(colors)
  claim never panics

  for at, change in @draft.changes {
    invariant every i in 0..@changed.size * lanes {
      not is_in(@changed, i) or lists(@draft.changes[at..], i)
    }

    @changed[change.index / lanes] = 0
  }

  @pen = none
  replace(edit @draft, blank_draft(proof_only([])))
}

pub fn Live.cancel(edit self, edit colors: [Color]) {
  proved require @is_on(colors)
  claim @can_begin(colors.size) and colors == (old self).under(old colors)
  claim never panics

  if @pen is none { return }
  mark = @finish(proof_only(colors))
  proof changes.changes_go_both_ways(mark.changes, mark.before, colors)
  changes.flip(edit colors, mark.changes, mark.before)
}
