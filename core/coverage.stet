// Folds the rows that a mark covers onto the patch.
//
// Only the runs that go along a row of the patch are folded, since each of those is one range of
// it. Where a mark meets a run that goes along a column, it has to be turned by a symmetry and
// folded again. Its copy has the same stored pixels, and there they lie along rows.

import ./brush { Strip, far }
import ./folding { Folding }
import ./group { Vector }
import ./pixels { Range }
import ./runs { PackedRun, slot_of }

// From this size on, it pays to look at what a row has had already.
const wide = 256

pub type Coverage {
  // The stored pixels that the latest strip covered.
  pub readonly ranges: List<Range> = [],

  // The parts of the mark that have to be turned are all in the columns from one to the other.
  pub readonly turned_left: Int = far,
  pub readonly turned_right: Int = -far,

  // How many marks have begun, and the latest wide piece of each row of the cell to be covered.
  // The list is empty until there's been one.
  mark_number: Int = 0,
  latest: List<Piece> = [],
}

// Pixels of a row of the cell that a mark has covered. They may wrap around its right edge.
data Piece { mark_number: Int, x: u16, size: u16 }

pub fn Coverage.new() -> Coverage { Coverage {} }

pub fn Coverage.begin_mark(edit self) {
  @mark_number += 1
  (@turned_left, @turned_right) = (far, -far)
}

// Replaces the ranges with this strip's. They may leave out pixels that an earlier strip of the
// same mark has covered.
pub fn Coverage.fold_strip(edit self, folding: Folding, strip: Strip) {
  require strip.lefts.size == strip.rights.size

  @ranges.clear()
  lattice = folding.lattice
  (least, most) = folding.clip(strip.top, -far, far)

  // Adding `slide` to a row's x takes it into the cell. That, and which of the row's runs it starts
  // in, are nearly always as they were for the row above.
  corner = lattice.reduce(Vector { x: strip.lefts[0], y: strip.top })
  var y = corner.y, slide = corner.x - strip.lefts[0], slot: Size = 0
  for row in 0..strip.lefts.size {
    left = max(Int(strip.lefts[row]), least)
    right = min(1 - Int(strip.rights[row]), most)
    runs = folding.row(y)
    x = left + slide
    var needs_turn = false

    // This is a shortcut for most rows of a narrow mark, which need no wrapping and no search.
    if is_narrow_piece_of(runs, slot, x, right - left) {
      needs_turn = @fold_run(runs[slot], u16(x - runs[slot].x), u16(right - left))
    } else if left < right {
      start = if 0 <= x < lattice.width { x } else { x.floor_mod(lattice.width) }
      slide = start - left
      if not (slot < runs.size and runs[slot].holds(start)) { slot = slot_of(runs, start) }

      // More than one period of a row would only cover the same pixels again.
      size = min(right - left, lattice.width)
      needs_turn = if size < wide {
        @fold(runs, slot, start, size)
      } else {
        @add_row(folding, Vector { x: start, y }, size)
      }
    }

    if needs_turn {
      (@turned_left, @turned_right) = (min(@turned_left, left), max(@turned_right, right - 1))
    }

    y += 1
    if y == lattice.height { (y, slide) = (0, slide - lattice.shift) }
  }
}

// Whether `size` pixels from x on are fewer than `wide`, and are all in the run at `slot`.
inline fn is_narrow_piece_of(runs: [PackedRun], slot: Size, x: Int, size: Int) -> Bool {
  slot < runs.size and runs[slot].holds_all(x, size) and 0 < size < wide
}

// A stroke that wavers covers the same rows again and again. So if these pixels meet the row's
// latest piece, only those that stick out of it are folded, and the piece grows.
fn Coverage.add_row(edit self, folding: Folding, start: Vector, size: Int) -> Bool {
  width = folding.lattice.width
  @latest.grow_to(folding.lattice.height, Piece { mark_number: -1, x: 0, size: 0 })
  known = @latest[start.y]
  runs = folding.row(start.y)

  // These are measured from the start of the known piece.
  var left = wrapped(start.x - known.x, width)
  if left > known.size { left -= width }
  right = left + size

  if known.mark_number != @mark_number or right < 0 {
    @latest[start.y] = Piece { mark_number: @mark_number, x: u16(start.x), size: u16(size) }
    return @fold(runs, slot_of(runs, start.x), start.x, size)
  }

  before = max(-left, 0)
  after = max(min(right, width - before) - known.size, 0)
  @latest[start.y] = Piece {
    mark_number: @mark_number,
    x: if before > 0 { u16(start.x) } else { known.x },
    size: u16(before + known.size + after),
  }

  end = wrapped(Int(known.x) + known.size - width, width)
  turns_before = before > 0 and @fold(runs, slot_of(runs, start.x), start.x, before)
  turns_after = after > 0 and @fold(runs, slot_of(runs, end), end, after)
  turns_before or turns_after
}

// This is `x.floor_mod(width)`, without a division.
fn wrapped(x: Int, width: Int) -> Int {
  require -width <= x < width

  if x < 0 { x + width } else { x }
}

// Folds `size` pixels of a row from `x` on, which is in the run at `slot`. Like the other folds, it
// returns whether it left out any that have to be turned.
inline fn Coverage.fold(edit self, runs: [PackedRun], slot: Size, x: Int, size: Int) -> Bool {
  var at = slot, skipped = u16(x - runs[slot].x), rest = u16(size), needs_turn = false
  while rest > 0 {
    decreases 2 * Int(rest) + Int(skipped > 0)

    part = min(runs[at].size - skipped, rest)
    if @fold_run(runs[at], skipped, part) { needs_turn = true }
    rest -= part
    (at, skipped) = (if at + 1 == runs.size { 0 } else { at + 1 }, 0)
  }

  needs_turn
}

inline fn Coverage.fold_run(edit self, run: PackedRun, skipped: u16, size: u16) -> Bool {
  start = run.unpacked().lowest_index_in(skipped, size) else return true
  @ranges.push(Range { start: u32(start), size: u32(size) })
  false
}
