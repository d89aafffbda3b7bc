// How one picture differs from another, a stored pixel at a time.

import ./color { Color }
import ./pixels { packed, unpacked }

// A pixel, and the bits in which its two colors differ. Flipping those takes either color to the
// other, so one list of changes serves to undo a mark and to redo it.
pub data Change { index: u32, bits: u32 }

pub inline fn Change.new(index: Int, from: Color, to: Color) -> Change {
  Change { index: u32(index), bits: packed(from) ^ packed(to) }
}

pub fn flip(edit colors: [Color], changes: [Change]) {
  for change in changes {
    colors[change.index] = unpacked(packed(colors[change.index]) ^ change.bits)
  }
}
