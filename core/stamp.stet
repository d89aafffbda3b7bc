// Lays a picture over the patch.
//
// Several of a picture's pixels can land on one stored pixel, which may only be tinted once. It
// takes the most opaque of them, so that a soft edge doesn't cut a hole in a copy that it overlaps.
// One pass over the picture finds that alpha, and a second paints the first pixel that has it.

import ./color { Color, clear }
import ./draft as drafts { Draft }
import ./folding as foldings { Folding }
import ./group as groups
import ./moves { max_side }
import ./patch { index_for }
import ./plane { Point }
import ./runs { Run }
import ./tiling { Spot, spot }

part proofs/stamp

pub type PictureSide = Int where 0 <= it <= max_side

// A picture, a row at a time, and where it goes.
pub data Stamp { top_left: Point, width: PictureSide, height: PictureSide, paints: [Color] }
  where paints.size == width * height

// Returns the pixel of the plane that's under the picture's kth.
pub spec fn Stamp.under(self, k: Int) -> Spot {
  if @width == 0 { return plane.spot_of(@top_left) }
  spot(@top_left.x + k % @width, @top_left.y + k / @width)
}

// Returns the paint that a stored pixel takes from the picture's first `count` pixels: the most
// opaque of those that land on it, and the first of equals. It's clear if none does.
pub spec fn Stamp.strongest(self, folding: Folding, index: Int, count: Int) -> Color {
  decreases count

  paint = @paints.get(count - 1) else return clear
  earlier = @strongest(folding, index, count - 1)
  if is_stored_at(folding, @under(count - 1), index) and paint.alpha > earlier.alpha {
    paint
  } else {
    earlier
  }
}

pub spec fn is_stored_at(folding: Folding, pixel: Spot, index: Int) -> Bool {
  folding.has(pixel.x, pixel.y) and index_for(folding.patch.group, pixel) == index
}

// Whether each stored pixel has had just its own paint laid over it, once.
pub spec fn Stamp.is_laid_over(self, folding: Folding, before: [Color], after: [Color]) -> Bool {
  after.size == before.size and every i in 0..after.size {
    after[i] == @strongest(folding, i, @paints.size).over(before[i])
  }
}

// This is scratch space, which is kept so that a small stamp costs little in a large patch.
pub type Stamper {
  // The alpha that each stored pixel is about to be painted with. It's made for the first stamp.
  alphas: List<u8> = [],
}
  // Nothing of one stamp is left for the next to paint.
  claim every alpha in @alphas { alpha == 0 }

pub fn Stamper.new() -> Stamper { Stamper {} }

pub fn Stamper.stamp(
  edit self,
  stamp: Stamp,
  folding: Folding,
  edit colors: [Color],
  edit draft: Draft,
) {
  proved require colors.size == folding.patch.size, draft.leads_to(colors), draft.before == colors
  claim stamp.is_laid_over(folding, old colors, colors)
  claim draft.leads_to(colors) and draft.continues(old draft)
  claim never panics

  if stamp.paints.is_empty() { return }
  if @alphas.size != colors.size { @alphas = List.filled(colors.size, u8(0)) }
  find_alphas(stamp, folding, edit @alphas)
  paint_strongest(stamp, folding, edit @alphas, edit colors, edit draft)
}

inline fn find_alphas(stamp: Stamp, folding: Folding, edit alphas: [u8]) {
  proved require alphas.size == folding.patch.size, every alpha in alphas { alpha == 0 }
  claim has_alphas(alphas, stamp, folding, stamp.paints.size)
  claim never panics

  var indexes = List<u32?>.filled(stamp.width, none)
  for row in 0..stamp.height {
    fold_row(folding, stamp.top_left.x, stamp.top_left.y + row, edit indexes)
    for column in 0..stamp.width {
      invariant has_alphas(alphas, stamp, folding, row * stamp.width + column)

      index = indexes[column] else continue
      alphas[index] = max(alphas[index], stamp.paints[row * stamp.width + column].alpha)
    }
  }
}

// A pixel's alpha is cleared as it's painted, so nothing happens if it comes up again.
inline fn paint_strongest(
  stamp: Stamp,
  folding: Folding,
  edit alphas: [u8],
  edit colors: [Color],
  edit draft: Draft,
) {
  proved require alphas.size == colors.size == folding.patch.size
  proved require has_alphas(alphas, stamp, folding, stamp.paints.size)
  proved require draft.leads_to(colors), draft.before == colors
  claim stamp.is_laid_over(folding, old colors, colors) and every alpha in alphas { alpha == 0 }
  claim draft.leads_to(colors) and draft.continues(old draft)
  claim never panics

  var indexes = List<u32?>.filled(stamp.width, none)
  for row in 0..stamp.height {
    invariant is_painted_up_to(row * stamp.width, stamp, folding, alphas, colors, old colors)

    fold_row(folding, stamp.top_left.x, stamp.top_left.y + row, edit indexes)
    for column in 0..stamp.width {
      spec k = row * stamp.width + column

      invariant is_painted_up_to(k, stamp, folding, alphas, colors, old colors)

      proof strongest_only_grows(stamp, folding, k + 1, stamp.paints.size)
      index = indexes[column] else continue
      paint = stamp.paints[row * stamp.width + column]
      if paint.alpha == 0 or paint.alpha != alphas[index] { continue }
      alphas[index] = 0
      below = colors[index]
      drafts.set_noting(edit colors, index, below, paint.over(below), edit draft)
    }
  }
}

// Finds where the pixels of row y are stored, from x on. One that's beyond the edge gets none.
fn fold_row(folding: Folding, x: Int, y: Int, edit indexes: [u32?]) {
  proved require x.abs() <= 1 << 32, y.abs() <= 1 << 32, indexes.size <= max_side
  claim every column in 0..indexes.size { is_folded(indexes[column], folding, x + column, y) }
  claim never panics

  indexes.fill(none)
  (left, right) = folding.clip(y, x, x + indexes.size)
  period = folding.lattice.width
  end = min(right, left + period)
  var at = left
  while at < end {
    invariant left <= at <= end and is_folded_between(left, at, indexes, folding, x, y)
    decreases end - at

    run = folding.run_from(at, y, end - at)
    for offset in 0..run.size {
      invariant is_folded_between(left, at + offset, indexes, folding, x, y)

      proof index_fits(run, offset, folding, y)
      indexes[at - x + offset] = u32(run.index(offset))
    }

    at += run.size
  }

  // The rest of the row repeats that, so a tiny repeat costs no more than a large one.
  for column in end - x..right - x {
    invariant is_folded_between(left, x + column, indexes, folding, x, y)

    proof row_repeats(folding, x + column, y)
    indexes[column] = indexes[column - period]
  }
}
