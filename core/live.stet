// A stroke that's drawn a piece at a time. A whole stroke covers just what its pieces cover, so
// each piece is painted as a mark of its own, sparing the pixels that earlier ones have changed.
// A pixel that the paint left as it was needn't be spared, since it would be left so again.

import ./brush { Radius }
import ./changes
import ./color { Color }
import ./draft { Draft }
import ./folding { Folding }
import ./painter { Painter }
import ./pixels { lanes }
import ./plane { Point }

pub data Pen { at: Point, radius: Radius, paint: Color }

pub type Live {
  // This is none between strokes.
  pub readonly pen: Pen? = none,
  draft: Draft = blank_draft(),

  // A bit for each stored pixel that's in the draft, as a mask for each of the stencil's groups.
  // It's made for the first stroke, and kept so that a small one costs little in a large patch.
  changed: List<u16> = [],
}

pub fn Live.new() -> Live { Live {} }

// Cancelling needs every change, whatever the history's budget is.
fn blank_draft() -> Draft { Draft(Int.max_value(), proof_only([])) }

// Puts the pen down, and draws nothing yet.
pub fn Live.begin(edit self, pen: Pen, patch_size: Size) {
  if @changed.is_empty() { @changed = List.filled(patch_size.ceil_div(lanes), u16(0)) }
  @pen = pen
}

pub fn Live.draw_to(
  edit self,
  point: Point,
  edit painter: Painter,
  folding: Folding,
  edit colors: [Color],
) {
  pen = @pen else return
  known = @draft.changes.size
  painter.stroke(
    folding,
    edit colors,
    [pen.at, point],
    pen.radius,
    pen.paint,
    edit @draft,
    @changed,
  )
  for change in @draft.changes[known..] {
    @changed[change.index / lanes] |= u16(1) << (change.index % lanes)
  }

  @pen = Pen { ..pen, at: point }
}

// Lifts the pen, and returns what the stroke has changed.
pub fn Live.finish(edit self) -> Draft {
  for change in @draft.changes { @changed[change.index / lanes] = 0 }
  @pen = none
  replace(edit @draft, blank_draft())
}

pub fn Live.cancel(edit self, edit colors: [Color]) {
  mark = @finish()
  changes.flip(edit colors, mark.changes, mark.before)
}
