// The inner loops over pixels that lie side by side. They work on pixels as numbers, since a loop
// that moves or compares whole records isn't vectorized.

import masks
import ./color { Color }

// How many pixels the loops take at once. With fewer, the compiler stores them a byte at a time.
pub const lanes = 16

// Pixels as 32-bit numbers, with red in the low byte.
pub type Lanes = [u32; lanes]

pub inline fn load(pixels: [Color], at: Int) -> Lanes {
  claim 0 <= at <= pixels.size - lanes
  claim every k in 0..lanes { unpacked(result[k]) == pixels[at + k] }

  part = pixels[at..at + lanes]
  var row = [u32(0); lanes]
  for k in 0..lanes { row[k] = packed(part[k]) }
  row
}

pub inline fn load_reversed(pixels: [Color], at: Int) -> Lanes {
  claim every k in 0..lanes { unpacked(result[k]) == pixels[at + lanes - 1 - k] }

  row = load(pixels, at)
  var reversed = row
  for k in 0..lanes { reversed[k] = row[lanes - 1 - k] }
  reversed
}

pub inline fn store(edit pixels: [Color], at: Int, row: Lanes) {
  claim every i in 0..pixels.size {
    pixels[i] == if at <= i < at + lanes { unpacked(row[i - at]) } else { (old pixels)[i] }
  }

  edit part = pixels[at..at + lanes]
  for k in 0..lanes { part[k] = unpacked(row[k]) }
}

pub spec fn is_chosen(mask: u16, lane: Int) -> Bool {
  0 <= lane < lanes and (mask >> lane) & 1 != 0
}

// Takes the lanes whose bits are set from the first row, and the others from the second.
pub inline fn select(mask: u16, chosen: Lanes, others: Lanes) -> Lanes {
  claim every k in 0..lanes {
    result[k] == if is_chosen(mask, k) { chosen[k] } else { others[k] }
  }

  var row = others
  for k in 0..lanes {
    row[k] = if (mask >> k) & 1 != 0 { chosen[k] } else { others[k] }
  }

  row
}

// How far ahead of a store its memory is asked for, in pixels.
const prefetch_distance = 64

// Writes at least `lanes` pixels, given those that go at each position. If they don't come out
// even, the last ones overlap those before.
inline fn write_all(edit to: [Color], row_at: fn(Size) -> Lanes) {
  require to.size >= lanes

  var at: Size = 0
  while at + lanes < to.size {
    invariant at <= to.size
      and every i in 0..at { to[i] == unpacked(row_at(i - i % lanes)[i % lanes]) }
    invariant at % lanes == 0

    to.prefetch(at + prefetch_distance)
    store(edit to, at, row_at(at))
    at += lanes
  }

  store(edit to, to.size - lanes, row_at(to.size - lanes))
}

pub simd fn set_all(edit to: [Color], color: Color) {
  claim every pixel in to { pixel == color }

  if to.size < lanes { to.fill(color) } else { write_all(edit to, _ => [packed(color); lanes]) }
}

// Pixels that lie side by side in the patch.
pub data Range { start: u32, size: u32 }

pub spec fn covers(ranges: [Range], pixel: Int) -> Bool {
  any range in ranges { range.start <= pixel < range.start + range.size }
}

// A mark's rows are far apart in memory, so each is asked for this many ranges ahead of its turn.
const ranges_ahead = 8

pub simd fn set_ranges(edit colors: [Color], ranges: [Range], color: Color) {
  claim every i in 0..colors.size {
    colors[i] == if covers(ranges, i) { color } else { (old colors)[i] }
  }

  for at in 0..min(ranges_ahead, ranges.size) { prefetch_range(colors, ranges[at]) }
  for at, range in ranges {
    if at + ranges_ahead < ranges.size { prefetch_range(colors, ranges[at + ranges_ahead]) }
    set_range(edit colors, range, color)
  }
}

// A short range is stored together with the pixels after it, so that it needs no loop.
inline fn set_range(edit colors: [Color], range: Range, color: Color) {
  claim every i in 0..colors.size {
    colors[i] == if range.start <= i < range.start + range.size { color } else { (old colors)[i] }
  }

  row = [packed(color); lanes]
  (start, size) = (Int(range.start), Int(range.size))
  if size >= lanes {
    edit part = colors[start..start + size]
    var done: Size = 0
    while done + lanes < part.size {
      store(edit part, done, row)
      done += lanes
    }

    store(edit part, part.size - lanes, row)
  } else if start + lanes <= colors.size {
    var mixed = load(colors, start)
    for k in 0..lanes {
      mixed[k] = if u32(k) < range.size { row[k] } else { mixed[k] }
    }

    store(edit colors, start, mixed)
  } else {
    colors[start..start + size].fill(color)
  }
}

inline fn prefetch_range(colors: [Color], range: Range) {
  (start, last) = (Int(range.start), Int(range.size) - 1)
  for k in 0..4 { colors.prefetch(start + last * k / 3) }
}

pub inline fn copy_forward(from: [Color], edit to: [Color]) {
  require from.size == to.size
  claim to == from

  if to.size < lanes { to.copy_from(from) } else { write_all(edit to, at => load(from, at)) }
}

pub inline fn copy_reversed(from: [Color], edit to: [Color]) {
  require from.size == to.size
  claim every i in 0..to.size { to[i] == from[from.size - 1 - i] }

  if to.size < lanes {
    for at in 0..to.size { to[at] = from[from.size - 1 - at] }
    return
  }

  write_all(edit to, at => load_reversed(from, from.size - lanes - at))
}

inline fn matches(row: Lanes, color: Color) -> u16 {
  claim every k in 0..lanes { is_chosen(result, k) == (unpacked(row[k]) == color) }

  masks.bitmask_x16(k => row[k] == packed(color))
}

// Returns the position of the first pixel from `start` up to `end` that's this color, or else
// `end`.
pub inline fn find_color(pixels: [Color], start: Int, end: Int, color: Color) -> Int {
  proved require 0 <= start <= end <= pixels.size

  search(pixels, start, end, color, true)
}

// Does the same for the first that isn't this color.
pub inline fn skip_color(pixels: [Color], start: Int, end: Int, color: Color) -> Int {
  proved require 0 <= start <= end <= pixels.size

  search(pixels, start, end, color, false)
}

inline fn search(pixels: [Color], start: Int, end: Int, color: Color, is_wanted: Bool) -> Int {
  proved require 0 <= start <= end <= pixels.size
  claim start <= result <= end and (result == end or (pixels[result] == color) == is_wanted)
  claim every i in start..result { (pixels[i] == color) != is_wanted }

  var at = start
  while at < end and at + lanes <= pixels.size {
    same = matches(load(pixels, at), color)
    found = if is_wanted { same } else { ~same }

    if found != 0 { return min(at + found.trailing_zeros(), end) }
    at += lanes
  }

  while at < end and is_same(pixels[at], color) != is_wanted { at += 1 }

  min(at, end)
}

proof fn zeros_at_the_ends(mask: u16) {
  claim every k in 0..mask.trailing_zeros() { not is_chosen(mask, k) }
  claim every k in lanes - mask.leading_zeros()..lanes { not is_chosen(mask, k) }
  claim (mask == 0) == (mask.trailing_zeros() == lanes)
    and (mask == 0) == (mask.leading_zeros() == lanes)
  claim mask == 0 or is_chosen(mask, mask.trailing_zeros())
  claim mask == 0 or is_chosen(mask, lanes - 1 - mask.leading_zeros())
}

// Whether the pixels from `start` up to `end` have gone from one color to another, and no others
// have changed.
pub spec fn is_recolored(
  after: [Color],
  before: [Color],
  start: Int,
  end: Int,
  from: Color,
  to: Color,
) -> Bool {
  after.size == before.size and every i in 0..after.size {
    if start <= i < end { before[i] == from and after[i] == to } else { after[i] == before[i] }
  }
}

// Changes pixels from one color to another, going right from `start` until one is of another color
// or is at `end`. It returns that position. What's `next_row` pixels on is likely to be needed
// next.
pub inline fn recolor_from(
  edit pixels: [Color],
  start: Int,
  end: Int,
  from: Color,
  to: Color,
  next_row: Int,
) -> Int {
  proved require 0 <= start <= end <= pixels.size
  claim start <= result <= end and (result == end or pixels[result] != from)
  claim is_recolored(pixels, old pixels, start, result, from, to)

  var at = start
  while at + lanes <= pixels.size {
    invariant start <= at <= end and is_recolored(pixels, old pixels, start, at, from, to)

    pixels.prefetch(at + next_row)
    row = load(pixels, at)
    found = matches(row, from)
    prove every i in at..at + lanes { is_chosen(~found, i - at) == (pixels[i] != from) }
    proof zeros_at_the_ends(~found)
    if found != 0xffff or at + lanes >= end {
      count = min((~found).trailing_zeros(), end - at)
      prove every k in 0..lanes { is_chosen(u16((1 << count) - 1), k) == (k < count) }
      store(edit pixels, at, select(u16((1 << count) - 1), [packed(to); lanes], row))
      return at + count
    }

    store(edit pixels, at, [packed(to); lanes])
    at += lanes
  }

  while at < end and is_same(pixels[at], from) {
    invariant start <= at <= end and is_recolored(pixels, old pixels, start, at, from, to)

    pixels[at] = to
    at += 1
  }

  at
}

// Does the same going left from the pixel before `end`, no further than `start`. It returns the
// position of the last one that it changed, or else `end`.
pub inline fn recolor_before(
  edit pixels: [Color],
  start: Int,
  end: Int,
  from: Color,
  to: Color,
) -> Int {
  proved require 0 <= start <= end <= pixels.size
  claim start <= result <= end and (result == start or pixels[result - 1] != from)
  claim is_recolored(pixels, old pixels, result, end, from, to)

  var at = end
  while at >= lanes {
    invariant start <= at <= end and is_recolored(pixels, old pixels, at, end, from, to)
    decreases at

    row = load(pixels, at - lanes)
    others = ~matches(row, from)
    prove every i in at - lanes..at { is_chosen(others, i - at + lanes) == (pixels[i] != from) }
    proof zeros_at_the_ends(others)
    count = min(others.leading_zeros(), at - start)
    if count == 0 { return at }
    prove every k in 0..lanes {
      is_chosen(u16.wrap(0xffff_0000 >> count), k) == (k >= lanes - count)
    }

    store(edit pixels, at - lanes, select(u16.wrap(0xffff_0000 >> count), [packed(to); lanes], row))
    at -= count
    if count < lanes { return at }
  }

  while at > start and is_same(pixels[at - 1], from) {
    invariant start <= at <= end and is_recolored(pixels, old pixels, at, end, from, to)

    pixels[at - 1] = to
    at -= 1
  }

  at
}

// This is `==`, as one comparison of 32 bits.
pub inline fn is_same(a: Color, b: Color) -> Bool {
  claim result == (a == b)

  packed(a) == packed(b)
}

pub inline fn packed(pixel: Color) -> u32 {
  claim unpacked(result) == pixel

  u32(pixel.red) | (u32(pixel.green) << 8) | (u32(pixel.blue) << 16) | (u32(pixel.alpha) << 24)
}

pub inline fn unpacked(bits: u32) -> Color {
  Color {
    red: u8.wrap(bits),
    green: u8.wrap(bits >> 8),
    blue: u8.wrap(bits >> 16),
    alpha: u8(bits >> 24),
  }
}
