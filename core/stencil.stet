// A set of stored pixels that are about to be painted. Each is tinted once, however often it was
// added. That's what keeps a translucent mark even where it lies on a mirror, or overlaps itself or
// one of its copies.

import ./color { Color }
import ./draft as drafts { Draft }
import ./pixels { Lanes, Range, is_chosen, lanes, packed, unpacked }
import ./tints

part proofs/stencil

const all_bits: u64 = 0xffff_ffff_ffff_ffff

// The most groups that are listed at once.
const batch = 8

// It's empty between marks, and is kept so that a small mark costs little in a large patch. A
// *group* is `lanes` pixels that are tinted together.
pub type Stencil {
  pub readonly size: Size,

  // One bit for each pixel of the patch, and then a spare word.
  bits: List<u8>,

  // The first `count` items are the groups that have been added to, perhaps more than once. When
  // there are too many to list, they're found by reading all the bits.
  groups: List<u32> = [],
  count: Size = 0,
  has_overflowed: Bool = false,

  // Every bit is set in this many words at the start.
  full_words: Size = 0,
}
  claim @bits.size == (@size.ceil_div(64) + 1) * 8 and @count <= @groups.size
  claim @has_overflowed or lists_all(@groups[..@count], @bits, 0, @size)
  claim every i in 0..@full_words * 64 { is_set(@bits, i) }

pub spec fn Stencil.has(self, pixel: Int) -> Bool { 0 <= pixel < @size and is_set(@bits, pixel) }

pub spec fn Stencil.is_empty(self) -> Bool {
  every i in 0..@size { not @has(i) }
}

pub fn Stencil.new(size: Size) -> Stencil {
  claim result.size == size and result.is_empty()

  Stencil { size, bits: List.filled((size.ceil_div(64) + 1) * 8, u8(0)) }
}

pub simd fn Stencil.add(edit self, ranges: [Range]) {
  claim @size == old @size
  claim every i in 0..@size { @has(i) == ((old self).has(i) or pixels.covers(ranges, i)) }

  var count = @count
  for range in ranges {
    invariant @has_overflowed or lists_all(@groups[..count], @bits, 0, @size)

    var at: Int = range.start
    end = at + range.size

    // Up to 64 pixels take no branches, since where they end can't be predicted.
    while at < end {
      part = min(end - at, 64)
      set_bits(edit @bits, at, part)
      if count + batch > @groups.size and not make_room(edit @groups, @size) {
        (@has_overflowed, count) = (true, 0)
      }

      count = list_groups(edit @groups, count, at, part)
      at += 64
    }
  }

  @count = count
}

inline fn set_bits(edit bits: [u8], at: Int, count: Int) {
  proved require at >= 0, 1 <= count <= 64
  claim every i in 0..bits.size * 8 {
    is_set(bits, i) == (is_set(old bits, i) or at <= i < at + count)
  }

  ones = all_bits >> (64 - count)
  word = (at >> 6) * 8
  (low, high) = (ones <<% (at & 63), (ones >> 1) >> (63 - (at & 63)))
  edit words = bits[word..word + 16]
  add_word(edit words, 0, low)
  add_word(edit words, 8, high)
}

inline fn add_word(edit bits: [u8], at: Size, word: u64) {
  claim every i in 0..bits.size * 8 {
    is_set(bits, i) == (is_set(old bits, i) or (0 <= i - at * 8 < 64 and has_bit(word, i - at * 8)))
  }

  bits.store_le64(at, bits.load_le64(at) | word)
  proof word_has_bits(old bits, at)
  proof word_has_bits(bits, at)
}

// Adds the groups that have `size` pixels from `at` on to a list of `count`, and returns its new
// count.
inline fn list_groups(edit groups: [u32], count: Size, at: Int, size: Int) -> Size {
  proved require at >= 0, 1 <= size <= 64
  claim count <= result <= groups.size and groups[..count] == (old groups)[..count]
  claim every i in at..at + size {
    any group in groups[..result] { group == i / lanes }
  }

  edit listed = groups[count..count + batch]
  first = u32(at >> 4)
  for k in 0..batch { listed[k] = first + u32(k) }
  end = count + (((at & 15) + size + 15) >> 4)
  prove every i in at..at + size { groups[..end][count + i / lanes - first] == i / lanes }
  end
}

// Returns false if the list is so long that reading all the bits costs little beside the work so
// far.
fn make_room(edit groups: List<u32>, pixel_count: Size) -> Bool {
  claim (old groups).is_prefix_of(groups)

  total = pixel_count / lanes
  if groups.size >= max(total / 8, min(total, 8192)) + batch { return false }
  groups.grow_by(groups.size / 2 + batch, 0)
  true
}

// Whether every pixel has been added. Over a whole mark, this reads each word about once.
pub fn Stencil.is_full(edit self) -> Bool {
  claim @size == old @size and every i in 0..@size { @has(i) == (old self).has(i) }
  claim if result {
    every i in 0..@size { @has(i) }
  }

  while @bits.load_le64(@full_words * 8) == all_bits {
    invariant every i in 0..@full_words * 64 { is_set(@bits, i) }
    decreases @bits.size - @full_words

    @full_words += 1
  }

  word = @bits.load_le64(@full_words * 8)
  proof word_has_bits(@bits, @full_words * 8)
  prove every k in 0..(~word).trailing_zeros() { has_bit(word, k) }
  @full_words * 64 + (~word).trailing_zeros() == @size
}

// Lays the paint over each pixel that's been added, and empties the stencil.
pub fn Stencil.tint(edit self, edit colors: [Color], paint: Color) {
  proved require paint.alpha > 0, colors.size == @size
  claim @size == old @size and @is_empty()
  claim every i in 0..@size {
    colors[i] == if (old self).has(i) { paint.over((old colors)[i]) } else { (old colors)[i] }
  }

  if @has_overflowed {
    // The list is used again, for a part of the patch at a time.
    var count: Size = 0
    for word in 0..@bits.size / 8 - 1 {
      invariant is_tinted(colors, @bits, old colors, old @bits, paint)

      count = list_word(edit @groups, count, @bits, word)
      if count + 4 > @groups.size {
        tint_groups(@groups[..count], edit @bits, edit colors, paint)
        count = 0
      }
    }

    @count = count
  }

  tint_groups(@groups[..@count], edit @bits, edit colors, paint)
  (@count, @has_overflowed, @full_words) = (0, false, 0)
}

// Adds those of a word's groups that have a bit set to a list of `count`, and returns its new
// count.
inline fn list_word(edit groups: [u32], count: Size, bits: [u8], at: Size) -> Size {
  proved require count <= groups.size, lists_all(groups[..count], bits, 0, at * 64)
  claim result <= groups.size and lists_all(groups[..result], bits, 0, at * 64 + 64)

  word = bits.load_le64(at * 8)
  if word == 0 { return count }
  var end = count
  for k in 0..4 {
    invariant end <= groups.size and lists_all(groups[..end], bits, 0, at * 64 + k * lanes)

    groups[end] = u32(at * 4 + k)
    is_used = u16.wrap(word >> (16 * k)) != 0
    end += Int(is_used)
  }

  end
}

// Whether no bit has been set, and the pixels that have been tinted, once each, are those whose
// bits have been cleared.
spec fn is_tinted(
  colors: [Color],
  bits: [u8],
  old_colors: [Color],
  old_bits: [u8],
  paint: Color,
) -> Bool {
  colors.size == old_colors.size
    and (every i in 0..bits.size * 8 { is_set(old_bits, i) or not is_set(bits, i) })
    and every i in 0..colors.size {
      is_done = is_set(old_bits, i) and not is_set(bits, i)
      colors[i] == if is_done { paint.over(old_colors[i]) } else { old_colors[i] }
    }
}

// How many groups ahead of its turn one is asked for.
const prefetch_distance = 16

// A group's bits are cleared as it's tinted, so nothing happens if it comes up again.
simd fn tint_groups(groups: [u32], edit bits: [u8], edit colors: [Color], paint: Color) {
  proved require paint.alpha > 0
  claim is_tinted(colors, bits, old colors, old bits, paint)
  claim every i in 0..bits.size * 8 {
    if is_set(bits, i) {
      every group in groups { group != i / lanes }
    }
  }

  for group in groups.first_items(prefetch_distance) { colors.prefetch(Int(group) * lanes) }
  for at, group in groups {
    colors.prefetch(Int(groups[min(at + prefetch_distance, groups.size - 1)]) * lanes + lanes - 1)
    mask = take_group(edit bits, group)
    tint_group(edit colors, Int(group) * lanes, mask, paint)
  }
}

// Clears a group's bits, and returns what they were.
inline fn take_group(edit bits: [u8], group: u32) -> u16 {
  claim every i in 0..bits.size * 8 {
    is_set(bits, i) == (is_set(old bits, i) and i / lanes != group)
  }

  claim every i in group * lanes..group * lanes + lanes {
    is_set(old bits, i) == is_chosen(result, i - group * lanes)
  }

  mask = bits.load_le16(Int(group) * 2)
  proof group_has_bits(bits, group)
  bits.store_le16(Int(group) * 2, 0)
  mask
}

inline fn tint_group(edit colors: [Color], start: Size, mask: u16, paint: Color) {
  proved require paint.alpha > 0
  claim every i in 0..colors.size {
    colors[i]
      == if is_chosen(mask, i - start) { paint.over((old colors)[i]) } else { (old colors)[i] }
  }

  if start + lanes <= colors.size {
    below = pixels.load(colors, start)
    pixels.store(edit colors, start, pixels.select(mask, tints.over(paint, below), below))
  } else {
    tint_last_group(edit colors[start..], mask, paint)
  }
}

fn tint_last_group(edit colors: [Color], mask: u16, paint: Color) {
  require colors.size < lanes
  claim every i in 0..colors.size {
    colors[i] == if is_chosen(mask, i) { paint.over((old colors)[i]) } else { (old colors)[i] }
  }

  for k, edit pixel in colors {
    if (mask >> k) & 1 != 0 { pixel = paint.over(pixel) }
  }
}

// Does what `tint` does, and notes each change in the draft. `spared` has masks of pixels to leave
// alone, for as many groups as it likes.
pub simd fn Stencil.tint_noting(
  edit self,
  edit colors: [Color],
  paint: Color,
  edit draft: Draft,
  spared: [u16],
) {
  proved require paint.alpha > 0, colors.size == @size <= 1 << 32
  proved require draft.leads_to(colors), spares_changed(spared, draft, colors)
  claim @size == old @size and @is_empty()
  claim draft.leads_to(colors) and draft.continues(old draft)
  claim every i in 0..@size {
    is_painted = (old self).has(i) and not is_in(spared, i)
    colors[i] == if is_painted { paint.over((old colors)[i]) } else { (old colors)[i] }
  }

  count = if @has_overflowed { @size.ceil_div(lanes) } else { @count }
  for at in 0..count {
    invariant draft.leads_to(colors) and draft.continues(old draft)
    invariant every i in 0..@size { is_set(old @bits, i) or not is_set(@bits, i) }
    invariant every i in 0..@size {
      is_painted = is_set(old @bits, i) and not is_set(@bits, i) and not is_in(spared, i)
      colors[i] == if is_painted { paint.over((old colors)[i]) } else { (old colors)[i] }
    }

    invariant every i in 0..@size {
      if is_set(@bits, i) {
        if @has_overflowed {
          i / lanes >= at
        } else {
          every k in 0..at { @groups[k] != i / lanes }
        }
      }
    }

    group = if @has_overflowed { u32(at) } else { @groups[at] }
    mask = unspared(take_group(edit @bits, group), spared, group)
    if mask != 0 {
      note_group(edit colors, Int(group) * lanes, mask, paint, edit draft)
    }
  }

  (@count, @has_overflowed, @full_words) = (0, false, 0)
}

// Whether a pixel is in a set that's kept as a mask for each group.
pub spec fn is_in(groups: [u16], pixel: Int) -> Bool {
  0 <= pixel < groups.size * lanes and is_chosen(groups[pixel / lanes], pixel % lanes)
}

// Whether each pixel that a mark has changed is spared, so that none is changed twice.
pub spec fn spares_changed(spared: [u16], draft: Draft, colors: [Color]) -> Bool {
  draft.before.size == colors.size
    and every i in 0..colors.size { is_in(spared, i) or colors[i] == draft.before[i] }
}

inline fn unspared(mask: u16, spared: [u16], group: u32) -> u16 {
  claim every i in group * lanes..group * lanes + lanes {
    is_chosen(result, i - group * lanes)
      == (is_chosen(mask, i - group * lanes) and not is_in(spared, i))
  }

  if group < spared.size { mask & ~spared[group] } else { mask }
}

inline fn note_group(
  edit colors: [Color],
  start: Size,
  mask: u16,
  paint: Color,
  edit draft: Draft,
) {
  proved require paint.alpha > 0,
    draft.leads_to(colors),
    draft.before.size == colors.size <= 1 << 32
  proved require every i in 0..colors.size {
    not is_chosen(mask, i - start) or colors[i] == draft.before[i]
  }

  claim draft.leads_to(colors) and draft.continues(old draft)
  claim every i in 0..colors.size {
    colors[i]
      == if is_chosen(mask, i - start) { paint.over((old colors)[i]) } else { (old colors)[i] }
  }

  if not draft.is_whole() {
    tint_group(edit colors, start, mask, paint)
    proof drafts.stopped_draft_stays_right(draft, colors, old colors)
    return
  }

  tinted = tinted_group(colors, start, paint)
  var rest = mask
  while rest != 0 {
    invariant every k in 0..lanes { is_chosen(mask, k) or not is_chosen(rest, k) }
    invariant every i in 0..colors.size {
      is_done = is_chosen(mask, i - start) and not is_chosen(rest, i - start)
      colors[i] == if is_done { paint.over((old colors)[i]) } else { (old colors)[i] }
    }

    decreases rest

    lane = take_lane(edit rest)
    drafts.set_noting(edit colors, start + lane, unpacked(tinted[lane]), edit draft)
  }
}

// Clears a mask's lowest bit, and returns its position.
inline fn take_lane(edit mask: u16) -> Int {
  proved require mask != 0
  claim mask < old mask and is_chosen(old mask, result)
  claim every k in 0..lanes {
    is_chosen(mask, k) == (is_chosen(old mask, k) and k != result)
  }

  lane = mask.trailing_zeros()
  mask &= mask - 1
  lane
}

// Returns what the paint would make of each pixel of a group. The patch's last may be short.
inline fn tinted_group(colors: [Color], start: Size, paint: Color) -> Lanes {
  proved require paint.alpha > 0
  claim every i in start..min(start + lanes, colors.size) {
    unpacked(result[i - start]) == paint.over(colors[i])
  }

  if start + lanes <= colors.size { return tints.over(paint, pixels.load(colors, start)) }
  var row = [u32(0); lanes]
  for k, pixel in colors[start..] { row[k] = packed(paint.over(pixel)) }
  row
}
