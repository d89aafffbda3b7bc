// Expands the patch into a sheet. This file clips an area to the pattern's edge, and shares what's
// left among the cores. The rest of the work is in three parts:
// - sheet/twins writes a window's rows. It reads as little as it can from the patch, and copies
//   the rest from the row's first period, or from a twin: a row that a symmetry takes to it.
// - sheet/reading reads those first periods from the patch, a run at a time.
// - sheet/squares reads the blocks that a turn has laid on their side, by transposing squares.
//
// A function named write_ fills a window, read_ takes pixels from the patch, and copy_ takes them
// from elsewhere in the sheet.
//
// A `goal` is the sheet as it should end up. It's only for the proofs, and is never built.

import ./blocks { Band, Block, Blocks }
import ./color { Color, clear }
import ./folding { Folding }
import ./group as groups { Lattice, Motion, Vector, signed }
import ./moves { Side }
import ./patch { index_for }
import ./pixels { Lanes, lanes, unpacked }
import ./plane { Area }
import ./runs { Run }
import ./tiling { Spot, spot }

part sheet/reading, sheet/squares, sheet/twins
part proofs/sheet, proofs/twins, proofs/windows

// Whether a buffer of this size holds the area, with its rows `stride` pixels apart.
pub fn has_room(size: Size, area: Area, stride: Size) -> Bool {
  if area.width == 0 or area.height == 0 { return true }
  area.width <= min(stride, size) and area.height - 1 <= (size - area.width) / stride
}

// All that a sheet is made from.
pub data Expander { folding: read Folding, blocks: read Blocks, colors: [Color] }

// Whether the blocks and the colors are those of this folding.
pub spec fn Expander.is_consistent(self) -> Bool {
  identical(@blocks.group, @folding.patch.group) and @colors.size == @folding.patch.size
}

// Returns what a sheet shows at any pixel of the plane.
pub spec fn Expander.seen_at(self, x: Int, y: Int) -> Color? {
  if @folding.has(x, y) { @color(x, y) } else { clear }
}

// Whether each of the area's pixels has been written where it goes, and nothing else has changed.
pub spec fn Expander.is_expanded(
  self,
  after: [Color],
  before: [Color],
  area: Area,
  stride: Int,
) -> Bool {
  after.size == before.size and every i in 0..after.size {
    if stride > 0 and i / stride < area.height and i % stride < area.width {
      after[i] == @seen_at(area.x + i % stride, area.y + i / stride)
    } else {
      after[i] == before[i]
    }
  }
}

pub fn Expander.expand_into(self, area: Area, edit sheet: [Color], stride: Size) {
  require has_room(sheet.size, area, stride)
  proved require @is_consistent()
  claim @is_expanded(sheet, old sheet, area, stride)

  if area.width == 0 or area.height == 0 { return }
  inside = @inside(area)
  if inside.width < area.width or inside.height < area.height {
    clear_margins(area, inside, edit sheet, stride)
  }

  if inside.height == 0 { return }
  skipped = inside.y - area.y
  @write_window(inside, inside.x - area.x, edit sheet[skipped * stride..], stride)
}

// Clears those of an area's pixels that aren't in a window.
fn clear_margins(area: Area, inside: Window, edit sheet: [Color], stride: Size) {
  proved require 0 < area.width <= stride,
    inside.width >= 0,
    area.x <= inside.x <= area.x + area.width - inside.width
  claim has_clear_margins(sheet, old sheet, area, inside, stride, area.height)

  for row in 0..area.height {
    at = row * stride
    margin = inside.x - area.x
    width = if inside.y <= area.y + row < inside.y + inside.height { inside.width } else { 0 }
    pixels.set_all(edit sheet[at..at + margin], clear)
    pixels.set_all(edit sheet[at + margin + width..at + area.width], clear)
  }
}

// Makes a new sheet, in shares of about `share_size` pixels that can be done on different cores.
// Most of its time goes on the first write to each page, so what's to stay clear isn't written at
// all.
pub fn Expander.expand(self, area: Area, share_size: Size = 1 << 21) -> List<Color> {
  proved require @is_consistent()
  claim result.size == area.width * area.height and every i, pixel in result {
    pixel == @seen_at(area.x + i % area.width, area.y + i / area.width)
  }

  var sheet = List.filled(area.width * area.height, clear)
  inside = @inside(area)
  if inside.height == 0 { return sheet }

  spec cleared = sheet
  skipped = inside.y - area.y
  (start, end) = (skipped * area.width, (skipped + inside.height) * area.width)
  @write_on_cores(inside, inside.x - area.x, edit sheet[start..end], area.width, share_size)
  proof rows_are_written(self, sheet, cleared, inside, area, skipped, end, area.width)

  sheet
}

// Does what `write_window` does, on several cores if there's more than one share.
inline fn Expander.write_on_cores(
  self,
  window: Window,
  margin: Int,
  edit sheet: [Color],
  stride: Size,
  share_size: Size,
) {
  proved require @is_consistent(), window.fits(margin, stride), sheet.size == window.height * stride
  claim @has_written(sheet, old sheet, window, margin, stride)

  if sheet.size <= share_size {
    @write_window(window, margin, edit sheet, stride)
    return
  }

  sheet.parallel_chunks(share_size.round_up(stride), (start, edit share) => {
    @write_share(window, margin, start, edit share, stride)
  })
}

// Writes one core's share, which is whole rows of a sheet from position `start` on.
fn Expander.write_share(
  self,
  window: Window,
  margin: Int,
  start: Int,
  edit share: [Color],
  stride: Size,
) {
  proved require @is_consistent(), window.fits(margin, stride), start >= 0, share.size > 0
  proved require start % stride == 0,
    share.size % stride == 0,
    start + share.size <= window.height * stride
  claim every i in start..start + share.size {
    @is_written(share[i - start], (old share)[i - start], window, margin, stride, i)
  }

  rows = Window { ..window, y: window.y + start / stride, height: share.size / stride }
  @write_window(rows, margin, edit share, stride)
}

// A rectangle of the plane. Unlike an Area, it may start beyond the largest coordinate.
data Window { x: Int, y: Int, width: Int, height: Int }

// Returns the part of an area that isn't beyond the pattern's edge.
fn Expander.inside(self, area: Area) -> Window {
  claim result.width >= 0 and area.x <= result.x <= area.x + area.width - result.width
  claim result.height == 0
    or (result.width > 0
      and result.height > 0
      and area.y <= result.y <= area.y + area.height - result.height)
  claim every x in area.x..area.x + area.width {
    every y in area.y..area.y + area.height { @folding.has(x, y) == result.holds(x, y) }
  }

  (top, bottom) = @folding.clip_rows(area.y, area.y + area.height)
  (left, right) = @folding.clip(top, area.x, area.x + area.width)
  Window {
    x: left,
    y: top,
    width: right - left,
    height: if left < right { max(bottom - top, 0) } else { 0 },
  }
}

// Writes a window, whose rows begin `margin` pixels into the sheet's.
inline fn Expander.write_window(
  self,
  window: Window,
  margin: Int,
  edit sheet: [Color],
  stride: Size,
) {
  proved require @is_consistent(), window.fits(margin, stride)
  proved require (window.height - 1) * stride + margin + window.width <= sheet.size
  claim terminates
  claim @has_written(sheet, old sheet, window, margin, stride)

  spec goal = @goal(sheet, window, margin, stride)
  proof goal_shows_window(self, sheet, window, margin, stride)
  @write_rows(window, edit sheet[margin..], stride, proof_only(goal[margin..]))
}
