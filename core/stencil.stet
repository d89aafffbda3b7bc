// A set of stored pixels that are about to be painted. Each is tinted once, however often it was
// added. That's what keeps a translucent mark even where it lies on a mirror, or overlaps itself or
// one of its copies.

import ./color { Color }
import ./pixels { Range, lanes }
import ./tints

const all_bits: u64 = 0xffff_ffff_ffff_ffff

// The most groups that are listed at once.
const batch = 8

// It's empty between marks, and is kept so that a small mark costs little in a large patch. A
// *group* is `lanes` pixels that are tinted together.
pub type Stencil {
  size: Size,

  // One bit for each pixel of the patch, and then a spare word.
  bits: List<u8>,

  // The first `count` items are the groups that have been added to, perhaps more than once. When
  // there are too many to list, they're found by reading all the bits.
  groups: List<u32> = [],
  count: Size = 0,
  has_overflowed: Bool = false,

  // Every bit is set in this many words at the start.
  full_words: Size = 0,
}

pub fn Stencil.new(size: Size) -> Stencil {
  Stencil { size, bits: List.filled((size.ceil_div(64) + 1) * 8, u8(0)) }
}

pub simd fn Stencil.add(edit self, ranges: [Range]) {
  var count = @count
  for range in ranges {
    var at: Int = range.start
    end = at + range.size

    // Up to 64 pixels take no branches, since where they end can't be predicted.
    while at < end {
      part = min(end - at, 64)
      ones = all_bits >> (64 - part)
      word = (at >> 6) * 8
      edit words = @bits[word..word + 16]
      words.store_le64(0, words.load_le64(0) | (ones <<% (at & 63)))
      words.store_le64(8, words.load_le64(8) | ((ones >> 1) >> (63 - (at & 63))))

      if count + batch > @groups.size and not @make_room() { count = 0 }
      edit listed = @groups[count..count + batch]
      first = u32(at >> 4)
      for k in 0..batch { listed[k] = first + u32(k) }
      count += ((at & 15) + part + 15) >> 4
      at += 64
    }
  }

  @count = count
}

// Returns false if the list is so long that reading all the bits costs little beside the work so
// far.
fn Stencil.make_room(edit self) -> Bool {
  total = @size / lanes
  if @groups.size >= max(total / 8, min(total, 8192)) + batch {
    @has_overflowed = true
    return false
  }

  @groups.grow_by(@groups.size / 2 + batch, 0)
  true
}

// Whether every pixel has been added. Over a whole mark, this reads each word about once.
pub fn Stencil.is_full(edit self) -> Bool {
  while @bits.load_le64(@full_words * 8) == all_bits { @full_words += 1 }
  @full_words * 64 + (~@bits.load_le64(@full_words * 8)).trailing_zeros() == @size
}

// Lays the paint over each pixel that's been added, and empties the stencil.
pub fn Stencil.tint(edit self, edit colors: [Color], paint: Color) {
  proved require paint.alpha > 0

  if @has_overflowed {
    // The list is used again, for a part of the patch at a time.
    var count = 0
    for at in 0..@bits.size - 8 by 8 {
      word = @bits.load_le64(at)
      if word == 0 { continue }
      for k in 0..4 {
        @groups[count] = u32(at / 2 + k)
        count += Int(u16.wrap(word >> (16 * k)) != 0)
      }

      if count + 4 > @groups.size {
        tint_groups(@groups[..replace(edit count, 0)], edit @bits, edit colors, paint)
      }
    }

    @count = count
  }

  tint_groups(@groups[..@count], edit @bits, edit colors, paint)
  (@count, @has_overflowed, @full_words) = (0, false, 0)
}

// How many groups ahead of its turn one is asked for.
const prefetch_distance = 16

// A group's bits are cleared as it's tinted, so nothing happens if it comes up again.
simd fn tint_groups(groups: [u32], edit bits: [u8], edit colors: [Color], paint: Color) {
  proved require paint.alpha > 0

  for group in groups.first_items(prefetch_distance) { colors.prefetch(Int(group) * lanes) }
  for at, group in groups {
    colors.prefetch(Int(groups[min(at + prefetch_distance, groups.size - 1)]) * lanes + lanes - 1)
    mask = bits.load_le16(Int(group) * 2)
    bits.store_le16(Int(group) * 2, 0)
    start = Int(group) * lanes
    if start + lanes <= colors.size {
      below = pixels.load(colors, start)
      pixels.store(edit colors, start, pixels.select(mask, tints.over(paint, below), below))
    } else {
      tint_last_group(edit colors[start..], mask, paint)
    }
  }
}

fn tint_last_group(edit colors: [Color], mask: u16, paint: Color) {
  for k, edit pixel in colors {
    if (mask >> k) & 1 != 0 { pixel = paint.over(pixel) }
  }
}
