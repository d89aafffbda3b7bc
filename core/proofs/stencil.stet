// How the stencil's bits are read as words and as groups.

part of stencil

spec fn is_set(bits: [u8], at: Int) -> Bool {
  0 <= at < bits.size * 8 and (bits[at / 8] >> (at % 8)) & 1 != 0
}

// Whether the groups have each of the pixels from `start` up to `end` whose bit is set.
spec fn lists_all(groups: [u32], bits: [u8], start: Int, end: Int) -> Bool {
  every i in start..end {
    if is_set(bits, i) {
      any group in groups { group == i / lanes }
    }
  }
}

proof fn word_has_bits(bits: [u8], at: Int) {
  require 0 <= at, at + 8 <= bits.size
  claim every i in at * 8..at * 8 + 64 {
    is_set(bits, i) == has_bit(bits.load_le64(at), i - at * 8)
  }

  word = bits.load_le64(at)
  prove every i in at * 8..at * 8 + 64 { is_set(bits, i) == has_bit(word, i - at * 8) } by {
    byte = i / 8 - at
    prove bits[at + byte] == u8.wrap(word >> (8 * byte))
  }
}

proof fn group_has_bits(bits: [u8], group: Int) {
  require 0 <= group, group * 2 + 2 <= bits.size
  claim every i in group * lanes..group * lanes + lanes {
    is_set(bits, i) == is_chosen(bits.load_le16(group * 2), i - group * lanes)
  }
}
