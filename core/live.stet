// A stroke that's drawn a piece at a time. A whole stroke covers just what its pieces cover, so
// each piece is painted as a mark of its own, sparing the pixels that earlier ones have changed.
// A pixel that the paint left as it was needn't be spared, since it would be left so again.

import ./brush { Radius }
import ./changes { Change, lists }
import ./color { Color }
import ./draft { Draft }
import ./folding { Folding }
import ./painter { Painter }
import ./pixel_set { PixelSet, no_pixels }
import ./pixels { lanes }
import ./plane { Point }

pub data Pen { at: Point, radius: Radius, paint: Color }

pub type Live {
  // This is none between strokes.
  pub readonly pen: Pen? = none,
  draft: Draft = Draft(:everything, proof_only([])),

  // The stored pixels that are in the draft. It's made for the first stroke, and kept so that a
  // small one costs little in a large patch.
  changed: PixelSet = no_pixels,
}
  claim @draft.noting == :everything and (@pen is not none or @draft.changes.is_empty())
  claim marks_just(@changed, @draft.changes)

spec fn marks_just(changed: PixelSet, listed: [Change]) -> Bool {
  (every change in listed { changed.has(change.index) })
    and every i in 0..changed.room() { not changed.has(i) or lists(listed, i) }
}

// Whether these are the colors with the stroke so far, which has tinted each pixel at most once.
pub spec fn Live.is_on(self, colors: [Color]) -> Bool {
  opaque

  if @pen is some(pen) {
    @changed.is_for(colors.size)
      and @draft.leads_to(colors)
      and color.is_painted_at_most_once(colors, @draft.before, pen.paint)
  } else {
    @can_begin(colors.size)
  }
}

pub spec fn Live.can_begin(self, patch_size: Int) -> Bool {
  @pen is none and (@changed.room() == 0 or @changed.is_for(patch_size))
}

// Returns the colors as they would be without the stroke.
pub spec fn Live.under(self, colors: [Color]) -> [Color] {
  if @pen is none { colors } else { @draft.before }
}

pub fn Live.new() -> Live {
  claim result.pen is none and every size: Size { result.can_begin(size) }

  Live {}
}

// Puts the pen down, and draws nothing yet.
pub fn Live.begin(edit self, pen: Pen, colors: [Color]) {
  proved require @can_begin(colors.size)
  claim @pen == pen and @is_on(colors) and @under(colors) == colors

  if @changed.room() == 0 { @changed = PixelSet(colors.size) }
  @draft = Draft(:everything, proof_only(colors))
  @pen = pen
}

pub fn Live.draw_to(
  edit self,
  point: Point,
  edit painter: Painter,
  folding: Folding,
  edit colors: [Color],
) {
  proved require @is_on(colors), colors.size == painter.patch_size() == folding.patch.size
  claim @is_on(colors) and @under(colors) == (old self).under(old colors)
  claim @pen == (old @pen).map(pen => Pen { ..pen, at: point })
  claim painter.patch_size() == old painter.patch_size()

  pen = @pen else return
  known = @draft.changes.size
  painter.stroke(
    folding,
    edit colors,
    [pen.at, point],
    pen.radius,
    pen.paint,
    edit @draft,
    @changed,
  )
  mark_changed(edit @changed, @draft.changes, known)
  @pen = Pen { ..pen, at: point }
}

// Adds the pixels of the changes after the first `known`.
fn mark_changed(edit changed: PixelSet, listed: [Change], known: Size) {
  proved require known <= listed.size, marks_just(changed, listed[..known])
  claim marks_just(changed, listed) and changed.room() == old changed.room()

  for at in known..listed.size { changed.add(listed[at].index) }
}

// Lifts the pen, and returns what the stroke has changed.
pub fn Live.finish(edit self, colors: ProofOnly<List<Color>>) -> Draft {
  proved require @pen is not none, @is_on(colors)
  claim @can_begin(colors.size) and result.noting == :everything
  claim result.before == (old self).under(colors) and result.leads_to(colors)
  claim never panics

  for at, change in @draft.changes {
    invariant every i in 0..@changed.room() {
      not @changed.has(i) or lists(@draft.changes[at..], i)
    }

    _ = @changed.take_bundle(change.index / lanes)
  }

  @pen = none
  replace(edit @draft, Draft(:everything, proof_only([])))
}

pub fn Live.cancel(edit self, edit colors: [Color]) {
  proved require @is_on(colors)
  claim @can_begin(colors.size) and colors == (old self).under(old colors)
  claim never panics

  if @pen is none { return }
  mark = @finish(proof_only(colors))
  proof changes.changes_go_both_ways(mark.changes, mark.before, colors)
  changes.flip(edit colors, mark.changes, mark.before)
}
