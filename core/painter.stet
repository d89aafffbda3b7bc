// Paints a mark on the patch: the brush traces its rows, those are folded into ranges of stored
// pixels, and the ranges are painted.

import ./brush { Brush, Radius }
import ./color { Color }
import ./coverage { Coverage }
import ./draft { Draft }
import ./folding { Folding }
import ./group { Motion, Vector }
import ./pixel_set { PixelSet, no_pixels }
import ./pixels { Range }
import ./plane { Point }
import ./stencil { Stencil }
import ./stenciling { spares_changed }

// A mark often covers a patch of up to this size many times over.
const small_patch = 4096

// This is all scratch space, which is kept so that a mark seldom allocates.
pub type Painter { tracer: Tracer, stencil: Stencil }
  // Nothing of one mark is left for the next to paint.
  claim @stencil.is_empty()

pub spec fn Painter.patch_size(self) -> Int { @stencil.size }

pub fn Painter.new(folding: Folding) -> Painter {
  claim result.patch_size() == folding.patch.size

  tracer = Tracer { brush: Brush(), coverage: Coverage() }
  Painter { tracer, stencil: Stencil(folding.patch.size) }
}

// Paints the pixels under a brush that's dragged along a path, apart from any that are spared. It
// notes the changes in the draft.
pub fn Painter.stroke(
  edit self,
  folding: Folding,
  edit colors: [Color],
  path: [Point],
  radius: Radius,
  paint: Color,
  edit draft: Draft,
  spared: PixelSet = no_pixels,
) {
  proved require colors.size == @patch_size() == folding.patch.size
  proved require draft.leads_to(colors), spares_changed(spared, draft, colors)
  proved require draft.noting == :everything or spared.is_empty()
  claim @patch_size() == old @patch_size()
  claim color.is_painted_at_most_once(colors, old colors, paint)
  claim every i in 0..colors.size { colors[i] == (old colors)[i] or not spared.has(i) }
  claim draft.leads_to(colors) and draft.continues(old draft)

  if paint.alpha == 0 { return }

  // Painting a pixel twice does no harm if the paint is opaque, and changes aren't noted. Any other
  // mark is gathered in the stencil, so that each pixel is tinted once.
  if paint.alpha == 255 and colors.size > small_patch and not draft.has_every_change() {
    @tracer.trace(folding, path, radius, ranges => {
      invariant color.is_painted_at_most_once(colors, old colors, paint)

      pixels.set_ranges(edit colors, ranges, paint)
      true
    })
  } else {
    @tracer.trace(folding, path, radius, ranges => {
      @stencil.add(ranges)
      not @stencil.is_full()
    })

    stenciling.tint(edit @stencil, edit colors, paint, edit draft, spared)
  }
}

// Finds the stored pixels that a mark covers.
type Tracer { brush: Brush, coverage: Coverage }

// Visits ranges that together cover a mark, and may overlap. It stops if `visit` returns false.
inline fn Tracer.trace(
  edit self,
  folding: Folding,
  path: [Point],
  radius: Radius,
  visit: fn([Range]) -> Bool,
) {
  @brush.set_radius(radius)
  @coverage.begin_mark()
  wants_more = @trace_image(folding, path, group.identity, Int.min_value(), Int.max_value(), visit)

  // That left out whatever fell on runs that go along columns, which a turned copy covers.
  if wants_more and @coverage.turned_left <= @coverage.turned_right {
    turn = folding.turn else panic("only a turn makes a run along a column")
    (top, bottom) = turned_rows(turn, @coverage.turned_left, @coverage.turned_right)
    _ = @trace_image(folding, path, turn, top, bottom, visit)
  }
}

// Does that for the path's image under a motion, in the rows from `top` up to `bottom`. It returns
// false if it was stopped.
inline fn Tracer.trace_image(
  edit self,
  folding: Folding,
  path: [Point],
  motion: Motion,
  top: Int,
  bottom: Int,
  visit: fn([Range]) -> Bool,
) -> Bool {
  var wants_more = true
  (start, end) = folding.clip_rows(top, bottom)
  @brush.each_strip(path, motion, start, end, strip => {
    @coverage.fold_strip(folding, strip)
    wants_more = visit(@coverage.ranges)
    wants_more
  })

  wants_more
}

// Returns the rows, from one up to the other, that a turn takes these columns to.
fn turned_rows(turn: Motion, left: Int, right: Int) -> (Int, Int) {
  (a, b) = (turn.apply(Vector { x: left, y: 0 }).y, turn.apply(Vector { x: right, y: 0 }).y)
  (min(a, b), max(a, b) + 1)
}
