// Paints a mark on the patch: the brush traces its rows, those are folded into ranges of stored
// pixels, and the ranges are painted.

import ./brush { Brush, Radius }
import ./color { Color }
import ./coverage { Coverage }
import ./draft { Draft }
import ./folding { Folding }
import ./group { Motion, Vector }
import ./pixel_set { PixelSet, no_pixels }
import ./pixels
import ./plane { Point }
import ./stencil { Stencil }
import ./stenciling { spares_changed }

// A mark often covers a patch of up to this size many times over.
const small_patch = 4096

// This is all scratch space, which is kept so that a mark seldom allocates.
pub type Painter { brush: Brush, coverage: Coverage, stencil: Stencil }
  // Nothing of one mark is left for the next to paint.
  claim @stencil.is_empty()

pub spec fn Painter.patch_size(self) -> Int { @stencil.size }

pub fn Painter.new(folding: Folding) -> Painter {
  claim result.patch_size() == folding.patch.size

  Painter { brush: Brush(), coverage: Coverage(), stencil: Stencil(folding.patch.size) }
}

// While the draft has every change, it notes each one there, and leaves alone the pixels in
// `spared`.
pub fn Painter.stroke(
  edit self,
  folding: Folding,
  edit colors: [Color],
  path: [Point],
  radius: Radius,
  paint: Color,
  edit draft: Draft,
  spared: PixelSet = no_pixels,
) {
  proved require colors.size == @patch_size() == folding.patch.size
  proved require draft.leads_to(colors), spares_changed(spared, draft, colors)
  proved require draft.noting == :everything or spared.is_empty()
  claim @patch_size() == old @patch_size()
  claim color.is_painted_at_most_once(colors, old colors, paint)
  claim every i in 0..colors.size { colors[i] == (old colors)[i] or not spared.has(i) }
  claim draft.leads_to(colors) and draft.continues(old draft)

  if paint.alpha == 0 { return }
  @brush.set_radius(radius)
  @coverage.begin_mark()

  // Painting a pixel twice does no harm if the paint is opaque, and changes aren't noted.
  is_direct = paint.alpha == 255 and colors.size > small_patch and not draft.has_every_change()
  var motion = group.identity, rows = (Int.min_value(), Int.max_value())
  for _ in 0..2 {
    invariant is_under_way(@stencil, colors, old colors, paint, is_direct)

    (top, bottom) = folding.clip_rows(rows.0, rows.1)
    @brush.each_strip(path, motion, top, bottom, strip => {
      invariant is_under_way(@stencil, colors, old colors, paint, is_direct)

      @coverage.fold_strip(folding, strip)
      if is_direct {
        pixels.set_ranges(edit colors, @coverage.ranges, paint)
        return true
      }

      @stencil.add(@coverage.ranges)
      not @stencil.is_full()
    })

    if @coverage.turned_left > @coverage.turned_right or @stencil.is_full() { break }
    motion = folding.turn else panic("only a turn makes a run along a column")
    rows = turned_rows(motion, @coverage.turned_left, @coverage.turned_right)
  }

  if not is_direct {
    stenciling.tint(edit @stencil, edit colors, paint, edit draft, spared)
  }
}

// A mark goes either straight to the pixels or into the stencil, and never to both.
spec fn is_under_way(
  stencil: Stencil,
  colors: [Color],
  before: [Color],
  paint: Color,
  is_direct: Bool,
) -> Bool {
  stencil.size == colors.size
    and if is_direct {
      stencil.is_empty() and color.is_painted_at_most_once(colors, before, paint)
    } else {
      colors == before
    }
}

// Returns the rows, from one up to the other, that a turn takes these columns to.
fn turned_rows(turn: Motion, left: Int, right: Int) -> (Int, Int) {
  (a, b) = (turn.apply(Vector { x: left, y: 0 }).y, turn.apply(Vector { x: right, y: 0 }).y)
  (min(a, b), max(a, b) + 1)
}
