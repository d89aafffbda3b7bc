// How a set's bits are read as words and as bundles.

part of pixel_set

spec fn is_set(bits: [u8], at: Int) -> Bool {
  0 <= at < bits.size * 8 and (bits[at / 8] >> (at % 8)) & 1 != 0
}

proof fn word_has_bits(bits: [u8], at: Int) {
  require 0 <= at, at + 8 <= bits.size
  claim every i in at * 8..at * 8 + 64 {
    is_set(bits, i) == has_bit(bits.load_le64(at), i - at * 8)
  }

  word = bits.load_le64(at)
  prove every i in at * 8..at * 8 + 64 { is_set(bits, i) == has_bit(word, i - at * 8) } by {
    byte = i / 8 - at
    prove bits[at + byte] == u8.wrap(word >> (8 * byte))
  }
}
