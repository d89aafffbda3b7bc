// A set of stored pixels that are about to be painted. Each is tinted once, however often it was
// added. That's what keeps a translucent mark even where it lies on a mirror, or overlaps itself or
// one of its copies.

import ./color { Color }
import ./draft as drafts { Draft }
import ./pixel_set { PixelSet, whole_word }
import ./pixels { Lanes, Range, is_chosen, lanes, packed, unpacked }
import ./tints

// The most bundles that are listed at once.
const batch = 8

// It's empty between marks, and is kept so that a small mark costs little in a large patch.
pub type Stencil {
  pub readonly size: Size,
  added: PixelSet,

  // The first `count` items are the bundles that have been added to, perhaps more than once. When
  // there are too many to list, they're found by reading all the bits.
  bundles: List<u32> = [],
  count: Size = 0,
  has_overflowed: Bool = false,

  // Every bit is set in this many words at the start.
  full_words: Size = 0,
}
  claim @added.is_for(@size) and @count <= @bundles.size
  claim @has_overflowed or lists_all(@bundles[..@count], @added, 0, @size)
  claim every i in 0..@full_words * 64 { @added.has(i) }

// Whether the bundles have each of the set's pixels from `start` up to `end`.
spec fn lists_all(bundles: [u32], added: PixelSet, start: Int, end: Int) -> Bool {
  every i in start..end {
    if added.has(i) {
      any bundle in bundles { bundle == i / lanes }
    }
  }
}

pub spec fn Stencil.has(self, pixel: Int) -> Bool { 0 <= pixel < @size and @added.has(pixel) }

pub spec fn Stencil.is_empty(self) -> Bool {
  every i in 0..@size { not @has(i) }
}

pub fn Stencil.new(size: Size) -> Stencil {
  claim result.size == size and result.is_empty()

  Stencil { size, added: PixelSet(size) }
}

pub simd fn Stencil.add(edit self, ranges: [Range]) {
  claim @size == old @size
  claim every i in 0..@size { @has(i) == ((old self).has(i) or pixels.covers(ranges, i)) }

  var count = @count
  for range in ranges {
    invariant @has_overflowed or lists_all(@bundles[..count], @added, 0, @size)

    var at: Int = range.start
    end = at + range.size

    // Up to 64 pixels take no branches, since where they end can't be predicted.
    while at < end {
      part = min(end - at, 64)
      @added.add_several(at, part)
      if count + batch > @bundles.size and not make_room(edit @bundles, @size) {
        (@has_overflowed, count) = (true, 0)
      }

      count = list_bundles(edit @bundles, count, at, part)
      at += 64
    }
  }

  @count = count
}

// Adds the bundles that have `size` pixels from `at` on to a list of `count`, and returns its new
// count.
inline fn list_bundles(edit bundles: [u32], count: Size, at: Int, size: Int) -> Size {
  proved require at >= 0, 1 <= size <= 64
  claim count <= result <= bundles.size and bundles[..count] == (old bundles)[..count]
  claim every i in at..at + size {
    any bundle in bundles[..result] { bundle == i / lanes }
  }

  edit listed = bundles[count..count + batch]
  first = u32(at >> 4)
  for k in 0..batch { listed[k] = first + u32(k) }
  end = count + (((at & 15) + size + 15) >> 4)
  prove every i in at..at + size { bundles[..end][count + i / lanes - first] == i / lanes }
  end
}

// Returns false if the list is so long that reading all the bits costs little beside the work so
// far.
fn make_room(edit bundles: List<u32>, pixel_count: Size) -> Bool {
  claim (old bundles).is_prefix_of(bundles)

  total = pixel_count / lanes
  if bundles.size >= max(total / 8, min(total, 8192)) + batch { return false }
  bundles.grow_by(bundles.size / 2 + batch, 0)
  true
}

// Whether every pixel has been added. Over a whole mark, this reads each word about once.
pub fn Stencil.is_full(edit self) -> Bool {
  claim @size == old @size and every i in 0..@size { @has(i) == (old self).has(i) }
  claim if result {
    every i in 0..@size { @has(i) }
  }

  while @added.word(@full_words) == whole_word {
    invariant every i in 0..@full_words * 64 { @added.has(i) }
    decreases @added.room() - @full_words

    @full_words += 1
  }

  word = @added.word(@full_words)
  prove every k in 0..(~word).trailing_zeros() { has_bit(word, k) }
  @full_words * 64 + (~word).trailing_zeros() == @size
}

// Lays the paint over each pixel that's been added, and empties the stencil.
pub fn Stencil.tint(edit self, edit colors: [Color], paint: Color) {
  proved require paint.alpha > 0, colors.size == @size
  claim @size == old @size and @is_empty()
  claim every i in 0..@size {
    colors[i] == if (old self).has(i) { paint.over((old colors)[i]) } else { (old colors)[i] }
  }

  if @has_overflowed {
    // The list is used again, for a part of the patch at a time.
    var count: Size = 0
    for word in 0..@size.ceil_div(64) {
      invariant is_tinted(colors, @added, old colors, old @added, paint)

      count = list_word(edit @bundles, count, @added, word)
      if count + 4 > @bundles.size {
        tint_bundles(@bundles[..count], edit @added, edit colors, paint)
        count = 0
      }
    }

    @count = count
  }

  tint_bundles(@bundles[..@count], edit @added, edit colors, paint)
  (@count, @has_overflowed, @full_words) = (0, false, 0)
}

// Adds those of a word's bundles that have a bit set to a list of `count`, and returns its new
// count.
inline fn list_word(edit bundles: [u32], count: Size, added: PixelSet, at: Size) -> Size {
  proved require count <= bundles.size, lists_all(bundles[..count], added, 0, at * 64)
  claim result <= bundles.size and lists_all(bundles[..result], added, 0, at * 64 + 64)

  word = added.word(at)
  if word == 0 { return count }
  var end = count
  for k in 0..4 {
    invariant end <= bundles.size and lists_all(bundles[..end], added, 0, at * 64 + k * lanes)

    bundles[end] = u32(at * 4 + k)
    is_used = u16.wrap(word >> (16 * k)) != 0
    end += Int(is_used)
  }

  end
}

// Whether no bit has been set, and the pixels that have been tinted, once each, are those whose
// bits have been cleared.
spec fn is_tinted(
  colors: [Color],
  added: PixelSet,
  old_colors: [Color],
  old_added: PixelSet,
  paint: Color,
) -> Bool {
  colors.size == old_colors.size
    and (every i in 0..added.room() { old_added.has(i) or not added.has(i) })
    and every i in 0..colors.size {
      is_done = old_added.has(i) and not added.has(i)
      colors[i] == if is_done { paint.over(old_colors[i]) } else { old_colors[i] }
    }
}

// How many bundles ahead of its turn one is asked for.
const prefetch_distance = 16

// A bundle's bits are cleared as it's tinted, so nothing happens if it comes up again.
simd fn tint_bundles(bundles: [u32], edit added: PixelSet, edit colors: [Color], paint: Color) {
  proved require paint.alpha > 0
  claim is_tinted(colors, added, old colors, old added, paint)
  claim every i in 0..added.room() {
    if added.has(i) {
      every bundle in bundles { bundle != i / lanes }
    }
  }

  for bundle in bundles.first_items(prefetch_distance) { colors.prefetch(Int(bundle) * lanes) }
  for at, bundle in bundles {
    colors.prefetch(Int(bundles[min(at + prefetch_distance, bundles.size - 1)]) * lanes + lanes - 1)
    mask = added.take_bundle(bundle)
    tint_bundle(edit colors, Int(bundle) * lanes, mask, paint)
  }
}

inline fn tint_bundle(edit colors: [Color], start: Size, mask: u16, paint: Color) {
  proved require paint.alpha > 0
  claim every i in 0..colors.size {
    colors[i]
      == if is_chosen(mask, i - start) { paint.over((old colors)[i]) } else { (old colors)[i] }
  }

  if start + lanes <= colors.size {
    below = pixels.load(colors, start)
    pixels.store(edit colors, start, pixels.select(mask, tints.over(paint, below), below))
  } else {
    tint_last_bundle(edit colors[start..], mask, paint)
  }
}

fn tint_last_bundle(edit colors: [Color], mask: u16, paint: Color) {
  require colors.size < lanes
  claim every i in 0..colors.size {
    colors[i] == if is_chosen(mask, i) { paint.over((old colors)[i]) } else { (old colors)[i] }
  }

  for k, edit pixel in colors {
    if (mask >> k) & 1 != 0 { pixel = paint.over(pixel) }
  }
}

// Does what `tint` does, and notes each change in the draft. It leaves alone the pixels that are
// spared.
pub simd fn Stencil.tint_noting(
  edit self,
  edit colors: [Color],
  paint: Color,
  edit draft: Draft,
  spared: PixelSet,
) {
  proved require paint.alpha > 0, colors.size == @size <= 1 << 32
  proved require draft.leads_to(colors), spares_changed(spared, draft, colors)
  claim @size == old @size and @is_empty()
  claim draft.leads_to(colors) and draft.continues(old draft)
  claim every i in 0..@size {
    is_painted = (old self).has(i) and not spared.has(i)
    colors[i] == if is_painted { paint.over((old colors)[i]) } else { (old colors)[i] }
  }

  count = if @has_overflowed { @size.ceil_div(lanes) } else { @count }
  for at in 0..count {
    invariant draft.leads_to(colors) and draft.continues(old draft)
    invariant every i in 0..@size { (old @added).has(i) or not @added.has(i) }
    invariant every i in 0..@size {
      is_painted = (old @added).has(i) and not @added.has(i) and not spared.has(i)
      colors[i] == if is_painted { paint.over((old colors)[i]) } else { (old colors)[i] }
    }

    invariant every i in 0..@size {
      if @added.has(i) {
        if @has_overflowed {
          i / lanes >= at
        } else {
          every k in 0..at { @bundles[k] != i / lanes }
        }
      }
    }

    bundle = if @has_overflowed { u32(at) } else { @bundles[at] }
    mask = spared.leave_out(bundle, @added.take_bundle(bundle))
    if mask != 0 {
      note_bundle(edit colors, Int(bundle) * lanes, mask, paint, edit draft)
    }
  }

  (@count, @has_overflowed, @full_words) = (0, false, 0)
}

// Whether each pixel that a mark has changed is spared, so that none is changed twice.
pub spec fn spares_changed(spared: PixelSet, draft: Draft, colors: [Color]) -> Bool {
  draft.before.size == colors.size
    and every i in 0..colors.size { spared.has(i) or colors[i] == draft.before[i] }
}

inline fn note_bundle(
  edit colors: [Color],
  start: Size,
  mask: u16,
  paint: Color,
  edit draft: Draft,
) {
  proved require paint.alpha > 0,
    draft.leads_to(colors),
    draft.before.size == colors.size <= 1 << 32
  proved require every i in 0..colors.size {
    not is_chosen(mask, i - start) or colors[i] == draft.before[i]
  }

  claim draft.leads_to(colors) and draft.continues(old draft)
  claim every i in 0..colors.size {
    colors[i]
      == if is_chosen(mask, i - start) { paint.over((old colors)[i]) } else { (old colors)[i] }
  }

  if not draft.has_every_change() {
    tint_bundle(edit colors, start, mask, paint)
    proof drafts.stopped_draft_stays_right(draft, colors, old colors)
    return
  }

  tinted = tinted_bundle(colors, start, paint)
  var rest = mask
  while rest != 0 {
    invariant every k in 0..lanes { is_chosen(mask, k) or not is_chosen(rest, k) }
    invariant every i in 0..colors.size {
      is_done = is_chosen(mask, i - start) and not is_chosen(rest, i - start)
      colors[i] == if is_done { paint.over((old colors)[i]) } else { (old colors)[i] }
    }

    decreases rest

    lane = take_lane(edit rest)
    drafts.set_noting(edit colors, start + lane, unpacked(tinted[lane]), edit draft)
  }
}

// Clears a mask's lowest bit, and returns its position.
inline fn take_lane(edit mask: u16) -> Int {
  proved require mask != 0
  claim mask < old mask and is_chosen(old mask, result)
  claim every k in 0..lanes {
    is_chosen(mask, k) == (is_chosen(old mask, k) and k != result)
  }

  lane = mask.trailing_zeros()
  mask &= mask - 1
  lane
}

// Returns what the paint would make of each pixel of a bundle. The patch's last may be short.
inline fn tinted_bundle(colors: [Color], start: Size, paint: Color) -> Lanes {
  proved require paint.alpha > 0
  claim every i in start..min(start + lanes, colors.size) {
    unpacked(result[i - start]) == paint.over(colors[i])
  }

  if start + lanes <= colors.size { return tints.over(paint, pixels.load(colors, start)) }
  var row = [u32(0); lanes]
  for k, pixel in colors[start..] { row[k] = packed(paint.over(pixel)) }
  row
}
