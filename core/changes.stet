// How one snapshot differs from another, a stored pixel at a time. A *snapshot* is all the stored
// colors at one moment.

import ./color { Color }
import ./pixels { packed, unpacked }

part proofs/changes

// A pixel, and the bits in which its two colors differ. Flipping those takes either color to the
// other, so one list of changes serves to undo a mark and to redo it.
pub data Change { index: u32, bits: u32 }

pub inline fn Change.new(index: Int, from: Color, to: Color) -> Change {
  Change { index: u32(index), bits: packed(from) ^ packed(to) }
}

// Returns how many pixels have different colors in two snapshots.
pub spec fn count_changed(a: [Color], b: [Color]) -> Int {
  opaque

  claim result >= 0

  range_list(0, a.size).count(i => a.get(i) != b.get(i))
}

pub spec fn Change.joins(self, a: Color, b: Color) -> Bool {
  opaque

  a != b and @bits == packed(a) ^ packed(b)
}

// Whether these are changes between two snapshots, with no pixel listed twice.
pub spec fn are_some_changes(changes: [Change], a: [Color], b: [Color]) -> Bool {
  a.size == b.size
    and (every change in changes {
      change.index < a.size and change.joins(a[change.index], b[change.index])
    })
    and every j in 0..changes.size, k in 0..j { changes[j].index != changes[k].index }
}

pub spec fn lists(changes: [Change], index: Int) -> Bool {
  any change in changes { change.index == index }
}

pub spec fn are_all_changes(changes: [Change], a: [Color], b: [Color]) -> Bool {
  opaque

  are_some_changes(changes, a, b) and every i in 0..a.size { a[i] == b[i] or lists(changes, i) }
}

// Turns a snapshot into the one that it differs from by these changes.
pub fn flip(edit colors: [Color], changes: [Change], other: ProofOnly<List<Color>>) {
  proved require are_all_changes(changes, colors, other)
  claim colors == other
  claim never panics

  for at, change in changes {
    invariant every k in 0..at { colors[changes[k].index] == other[changes[k].index] }
    invariant every k in at..changes.size {
      colors[changes[k].index] == (old colors)[changes[k].index]
    }

    invariant every i in 0..colors.size { colors[i] == other[i] or colors[i] == (old colors)[i] }

    proof flip_gives_other(change, colors[change.index], other[change.index])
    colors[change.index] = unpacked(packed(colors[change.index]) ^ change.bits)
  }
}
