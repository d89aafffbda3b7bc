// Gathers the stored pixels that a mark covers, and then tints each of them once. That's what keeps
// a translucent mark even where it lies on a mirror, or overlaps itself or one of its copies.

import ./brush { Sweep }
import ./color { Color }
import ./folding { Folding }
import ./group { Vector }
import ./pixels
import ./runs { Run }

// It's empty between marks, and is kept so that a small mark costs little in a large patch.
pub type Coverage {
  // One bit for each pixel of the patch.
  words: List<u64>,

  // The position of each word that isn't 0.
  touched: List<u32>,
}

pub fn Coverage.new(folding: Folding) -> Coverage {
  Coverage { words: List.filled(folding.patch.size.ceil_div(64), u64(0)), touched: [] }
}

pub fn Coverage.add_sweep(edit self, folding: Folding, sweep: Sweep) {
  (top, bottom) = folding.clip_rows(sweep.top, sweep.bottom)
  for y in top..bottom {
    covered = sweep.row(y)
    (left, right) = folding.clip(y, covered.left, covered.right)

    // More than one period of a row would only cover the same pixels again.
    size = min(right - left, folding.lattice.width)
    folding.each_run(folding.lattice.reduce(Vector { x: left, y }), size, run => @add_run(run))
  }
}

fn Coverage.add_run(edit self, run: Run) {
  if run.lowest_index() is some(start) {
    @add_range(start, start + run.size)
  } else {
    run.each_index((_, index) => @add_bits(index >> 6, u64(1) << (index & 63)))
  }
}

fn Coverage.add_range(edit self, start: Int, end: Int) {
  var bits = all_bits <<% (start & 63)
  last = (end - 1) >> 6
  for at in (start >> 6)..last {
    @add_bits(at, bits)
    bits = all_bits
  }

  @add_bits(last, bits & (all_bits >> (63 - ((end - 1) & 63))))
}

const all_bits: u64 = 0xffff_ffff_ffff_ffff

fn Coverage.add_bits(edit self, at: Int, bits: u64) {
  if @words[at] == 0 { @touched.push(u32(at)) }
  @words[at] |= bits
}

// Lays the paint over each pixel that's been covered, and empties the coverage.
pub fn Coverage.tint(edit self, edit colors: [Color], paint: Color) {
  for at in @touched {
    var bits = replace(edit @words[at], 0)
    while bits != 0 {
      // Adding the lowest bit that's set carries through the whole group that it begins.
      carried = bits +% (bits & (0 -% bits))
      first = Int(at) * 64
      pixels.tint(
        edit colors[first + bits.trailing_zeros()..first + carried.trailing_zeros()],
        paint,
      )
      bits &= carried
    }
  }

  @touched.clear()
}
