// A set of stored pixels, with one bit for each. It's read a *bundle* at a time, which is the
// `lanes` pixels that are tinted together, or a *word* at a time, which is 64 pixels.

import ./pixels { is_chosen, lanes }

part proofs/pixel_set

pub const whole_word: u64 = 0xffff_ffff_ffff_ffff

// After the patch's own words there's a spare one, so that two can always be written at once.
pub type PixelSet { bits: List<u8> }
  claim @bits.size % 8 == 0

// It has no room for any, and takes no memory.
pub const no_pixels = PixelSet { bits: [] }

pub spec fn PixelSet.has(self, pixel: Int) -> Bool { is_set(@bits, pixel) }

pub spec fn PixelSet.is_empty(self) -> Bool {
  every i in 0..@room() { not @has(i) }
}

// Returns how many pixels it has bits for.
pub inline fn PixelSet.room(self) -> Int { @bits.size * 8 }

pub spec fn PixelSet.is_for(self, patch_size: Int) -> Bool {
  @room() == (patch_size.ceil_div(64) + 1) * 64
}

pub fn PixelSet.new(patch_size: Size) -> PixelSet {
  claim result.is_for(patch_size) and result.is_empty()

  PixelSet { bits: List.filled((patch_size.ceil_div(64) + 1) * 8, u8(0)) }
}

pub inline fn PixelSet.add(edit self, pixel: u32) {
  claim @room() == old @room() and pixel < @room()
  claim every i in 0..@room() { @has(i) == ((old self).has(i) or i == pixel) }

  @bits[pixel / 8] |= u8(1) << (pixel % 8)
}

// Adds up to a word's worth of pixels, from any `start`, with no branches.
pub inline fn PixelSet.add_several(edit self, start: Int, count: Int) {
  proved require start >= 0, 1 <= count <= 64
  claim @room() == old @room()
  claim every i in 0..@room() { @has(i) == ((old self).has(i) or start <= i < start + count) }

  ones = whole_word >> (64 - count)
  at = (start >> 6) * 8
  (low, high) = (ones <<% (start & 63), (ones >> 1) >> (63 - (start & 63)))
  edit words = @bits[at..at + 16]
  add_word(edit words, 0, low)
  add_word(edit words, 8, high)
}

inline fn add_word(edit bits: [u8], at: Size, word: u64) {
  claim every i in 0..bits.size * 8 {
    is_set(bits, i) == (is_set(old bits, i) or (0 <= i - at * 8 < 64 and has_bit(word, i - at * 8)))
  }

  bits.store_le64(at, bits.load_le64(at) | word)
  proof word_has_bits(old bits, at)
  proof word_has_bits(bits, at)
}

// Returns which of a word's pixels are in the set.
pub inline fn PixelSet.word(self, word: Size) -> u64 {
  claim word * 64 + 64 <= @room()
  claim every i in word * 64..word * 64 + 64 { @has(i) == has_bit(result, i - word * 64) }

  found = @bits.load_le64(word * 8)
  proof word_has_bits(@bits, word * 8)
  found
}

// Returns those of a bundle's chosen pixels that aren't in the set.
pub inline fn PixelSet.leave_out(self, bundle: u32, mask: u16) -> u16 {
  claim every i in bundle * lanes..bundle * lanes + lanes {
    is_chosen(result, i - bundle * lanes) == (is_chosen(mask, i - bundle * lanes) and not @has(i))
  }

  if Int(bundle) * 2 + 2 > @bits.size { return mask }
  mask & ~@bits.load_le16(Int(bundle) * 2)
}

// Removes a bundle's pixels, and returns which of them were in the set.
pub inline fn PixelSet.take_bundle(edit self, bundle: u32) -> u16 {
  claim @room() == old @room()
  claim every i in 0..@room() { @has(i) == ((old self).has(i) and i / lanes != bundle) }
  claim every i in bundle * lanes..bundle * lanes + lanes {
    (old self).has(i) == is_chosen(result, i - bundle * lanes)
  }

  mask = @bits.load_le16(Int(bundle) * 2)
  @bits.store_le16(Int(bundle) * 2, 0)
  mask
}
