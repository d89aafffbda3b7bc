// Lays a picture over the patch.
//
// Several of a picture's pixels can land on one stored pixel, which may only be tinted once. It
// takes the most opaque of them, so that a soft edge doesn't cut a hole in a copy that it overlaps.
// One pass over the picture finds that alpha, and a second paints the first pixel that has it.

import ./color { Color }
import ./draft as drafts { Draft }
import ./folding { Folding }
import ./moves { max_side }
import ./plane { Point }

pub type PictureSide = Int where 0 <= it <= max_side

// A picture, a row at a time, and where it goes.
pub data Stamp { top_left: Point, width: PictureSide, height: PictureSide, paints: [Color] }
  where paints.size == width * height

// This is scratch space, which is kept so that a small stamp costs little in a large patch.
pub type Stamper {
  // The alpha that each stored pixel is about to be painted with. It's made for the first stamp.
  alphas: List<u8> = [],
}

pub fn Stamper.new() -> Stamper { Stamper {} }

pub fn Stamper.stamp(
  edit self,
  stamp: Stamp,
  folding: Folding,
  edit colors: [Color],
  edit draft: Draft,
) {
  if stamp.paints.is_empty() { return }
  if @alphas.size != colors.size { @alphas = List.filled(colors.size, u8(0)) }
  find_alphas(stamp, folding, edit @alphas)
  paint_strongest(stamp, folding, edit @alphas, edit colors, edit draft)
}

fn find_alphas(stamp: Stamp, folding: Folding, edit alphas: [u8]) {
  var indexes = List<u32?>.filled(stamp.width, none)
  for row in 0..stamp.height {
    fold_row(folding, stamp.top_left.x, stamp.top_left.y + row, edit indexes)
    for column in 0..stamp.width {
      index = indexes[column] else continue
      alphas[index] = max(alphas[index], stamp.paints[row * stamp.width + column].alpha)
    }
  }
}

// A pixel's alpha is cleared as it's painted, so nothing happens if it comes up again.
fn paint_strongest(
  stamp: Stamp,
  folding: Folding,
  edit alphas: [u8],
  edit colors: [Color],
  edit draft: Draft,
) {
  var indexes = List<u32?>.filled(stamp.width, none)
  for row in 0..stamp.height {
    fold_row(folding, stamp.top_left.x, stamp.top_left.y + row, edit indexes)
    for column in 0..stamp.width {
      index = indexes[column] else continue
      paint = stamp.paints[row * stamp.width + column]
      if paint.alpha == 0 or paint.alpha != alphas[index] { continue }
      alphas[index] = 0
      drafts.set_noting(edit colors, index, paint.over(colors[index]), edit draft)
    }
  }
}

// Finds where the pixels of row y are stored, from x on. One that's beyond the edge gets none.
fn fold_row(folding: Folding, x: Int, y: Int, edit indexes: [u32?]) {
  indexes.fill(none)
  (left, right) = folding.clip(y, x, x + indexes.size)
  period = folding.lattice.width
  end = min(right, left + period)
  var at = left
  while at < end {
    run = folding.run_from(at, y, end - at)
    for offset in 0..run.size { indexes[at - x + offset] = u32(run.index(offset)) }
    at += run.size
  }

  // The rest of the row repeats that, so a tiny repeat costs no more than a large one.
  for column in end - x..right - x { indexes[column] = indexes[column - period] }
}
