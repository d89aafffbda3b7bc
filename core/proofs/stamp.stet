// What a stamp's two passes have done so far, and why the second paints the right pixels.

part of stamp

spec fn is_folded(index: u32?, folding: Folding, x: Int, y: Int) -> Bool {
  if index is some(at) {
    at < folding.patch.size and is_stored_at(folding, spot(x, y), at)
  } else {
    not folding.has(x, y)
  }
}

// Whether the pixels from `left` up to `right` have their indexes, and the others have none.
spec fn is_folded_between(
  left: Int,
  right: Int,
  indexes: [u32?],
  folding: Folding,
  x: Int,
  y: Int,
) -> Bool {
  every column, index in indexes {
    if left <= x + column < right {
      is_folded(index, folding, x + column, y)
    } else {
      index is none
    }
  }
}

// An index that a run gives is in the patch, and none of the terms of `Run.index` overflows.
proof fn index_fits(run: Run, offset: Int, folding: Folding, y: Int) {
  spec group = folding.patch.group

  require run.is_small(), foldings.shows(run, group, y), 0 <= offset < run.size

  claim 0 <= run.index_for(offset) < folding.patch.size and 0 <= run.first < folding.patch.size
  claim (offset * run.step).abs() <= 1 << 62
  claim (offset * (offset - 1) / 2 * run.bend).abs() <= 1 << 60

  patch.index_is_in_patch(group, spot(run.x, y))
  patch.index_is_in_patch(group, spot(run.x + offset, y))
  prove run.first == run.index_for(0) == index_for(group, spot(run.x, y))
  prove 0 <= offset * (offset - 1) / 2 <= 1 << 29
}

proof fn row_repeats(folding: Folding, x: Int, y: Int) {
  spec group = folding.patch.group
  spec earlier = spot(x - folding.lattice.width, y)
  claim index_for(group, spot(x, y)) == index_for(group, earlier)

  groups.slide_is_ignored(folding.lattice, earlier, 1, 0)
  foldings.reduced_has_same_index(group, earlier)
}

spec fn has_alphas(alphas: [u8], stamp: Stamp, folding: Folding, count: Int) -> Bool {
  every i, alpha in alphas { alpha == stamp.strongest(folding, i, count).alpha }
}

// A stored pixel is painted as soon as the first `count` pixels have its strongest paint.
spec fn is_painted_up_to(
  count: Int,
  stamp: Stamp,
  folding: Folding,
  alphas: [u8],
  colors: [Color],
  before: [Color],
) -> Bool {
  alphas.size == colors.size == before.size and every i in 0..colors.size {
    paint = stamp.strongest(folding, i, stamp.paints.size)
    if stamp.strongest(folding, i, count).alpha == paint.alpha {
      alphas[i] == 0 and colors[i] == paint.over(before[i])
    } else {
      alphas[i] == paint.alpha and colors[i] == before[i]
    }
  }
}

proof fn strongest_only_grows(stamp: Stamp, folding: Folding, fewer: Int, more: Int) {
  require 0 <= fewer <= more <= stamp.paints.size
  claim every i in 0..folding.patch.size {
    (a, b) = (stamp.strongest(folding, i, fewer), stamp.strongest(folding, i, more))
    a == b or a.alpha < b.alpha
  }

  decreases more

  if fewer < more { strongest_only_grows(stamp, folding, fewer, more - 1) }
}

// A paint that shows is one of the picture's, and has landed there.
pub proof fn strongest_has_landed(stamp: Stamp, folding: Folding, index: Int, count: Int) {
  spec paint = stamp.strongest(folding, index, count)

  require 0 <= count <= stamp.paints.size

  claim paint.alpha == 0 or any k in 0..count {
    stamp.paints[k] == paint and is_stored_at(folding, stamp.under(k), index)
  }

  decreases count

  if count > 0 { strongest_has_landed(stamp, folding, index, count - 1) }
}

pub proof fn strongest_is_no_fainter(stamp: Stamp, folding: Folding, index: Int, k: Int) {
  require 0 <= k < stamp.paints.size, 0 <= index < folding.patch.size
  require is_stored_at(folding, stamp.under(k), index)
  claim stamp.strongest(folding, index, stamp.paints.size).alpha >= stamp.paints[k].alpha

  strongest_only_grows(stamp, folding, k + 1, stamp.paints.size)
}
