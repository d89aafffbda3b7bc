// Gathers the stored pixels that a mark covers, and then tints each of them once. That's what keeps
// a translucent mark even where it lies on a mirror, or overlaps itself or one of its copies.

import ./brush { Strip }
import ./color { Color }
import ./folding { Folding }
import ./group { Vector }
import ./pixels
import ./runs { Run }

const all_bits: u64 = 0xffff_ffff_ffff_ffff

// It's empty between marks, and is kept so that a small mark costs little in a large patch.
pub type Coverage {
  // One bit for each pixel of the patch.
  words: List<u64>,

  // The position of each word that isn't 0.
  touched: List<u32>,

  // How many marks have been tinted, and the latest piece of each row of the cell to be covered.
  mark_number: Int = 0,
  latest: List<Piece>,
}

// Pixels of a row of the cell that a mark has covered. They may wrap around its right edge.
data Piece { mark_number: Int, x: Int, size: Int }

pub fn Coverage.new(folding: Folding) -> Coverage {
  Coverage {
    words: List.filled(folding.patch.size.ceil_div(64), u64(0)),
    touched: [],
    latest: List.filled(folding.lattice.height, Piece { mark_number: -1, x: 0, size: 0 }),
  }
}

pub fn Coverage.add_strip(edit self, folding: Folding, strip: Strip) {
  for row in 0..strip.lefts.size {
    y = strip.top + row
    (left, right) = folding.clip(y, strip.lefts[row], 1 - strip.rights[row])
    if left == right { continue }

    // More than one period of a row would only cover the same pixels again.
    size = min(right - left, folding.lattice.width)
    @add_row(folding, folding.lattice.reduce(Vector { x: left, y }), size)
  }
}

// Each step of a freehand stroke mostly covers what the last one did. So if these pixels meet the
// row's latest piece, only those that stick out of it are folded, and the piece grows.
fn Coverage.add_row(edit self, folding: Folding, start: Vector, size: Int) {
  width = folding.lattice.width
  known = @latest[start.y]

  // These are measured from the start of the known piece.
  var left = wrapped(start.x - known.x, width)
  if left > known.size { left -= width }
  right = left + size

  if known.mark_number != @mark_number or right < 0 {
    @fold(folding, start, size)
    @latest[start.y] = Piece { mark_number: @mark_number, x: start.x, size }
    return
  }

  before = max(-left, 0)
  after = min(right, width - before) - known.size
  if before > 0 { @fold(folding, start, before) }
  if after > 0 {
    @fold(folding, Vector { ..start, x: wrapped(known.x + known.size - width, width) }, after)
  }

  @latest[start.y] = Piece {
    mark_number: @mark_number,
    x: if before > 0 { start.x } else { known.x },
    size: before + known.size + max(after, 0),
  }
}

// This is `x.floor_mod(width)`, without a division.
fn wrapped(x: Int, width: Int) -> Int {
  require -width <= x < width

  if x < 0 { x + width } else { x }
}

fn Coverage.fold(edit self, folding: Folding, start: Vector, size: Int) {
  folding.each_run(start, size, run => @add_run(run))
}

fn Coverage.add_run(edit self, run: Run) {
  if run.lowest_index() is some(start) {
    @add_range(start, start + run.size)
  } else {
    run.each_index((_, index) => @add_bits(index >> 6, u64(1) << (index & 63)))
  }
}

fn Coverage.add_range(edit self, start: Int, end: Int) {
  var bits = all_bits <<% (start & 63)
  last = (end - 1) >> 6
  for at in (start >> 6)..last {
    @add_bits(at, bits)
    bits = all_bits
  }

  @add_bits(last, bits & (all_bits >> (63 - ((end - 1) & 63))))
}

fn Coverage.add_bits(edit self, at: Int, bits: u64) {
  if @words[at] == 0 { @touched.push(u32(at)) }
  @words[at] |= bits
}

// Lays the paint over each pixel that's been covered, and empties the coverage.
pub fn Coverage.tint(edit self, edit colors: [Color], paint: Color) {
  for at in @touched {
    var bits = replace(edit @words[at], 0)
    while bits != 0 {
      // Adding the lowest bit that's set carries through the whole group that it begins.
      carried = bits +% (bits & (0 -% bits))
      first = Int(at) * 64
      pixels.tint(
        edit colors[first + bits.trailing_zeros()..first + carried.trailing_zeros()],
        paint,
      )
      bits &= carried
    }
  }

  @touched.clear()
  @mark_number += 1
}
