// Expands the patch into a sheet. Only the first period of each row is read from the patch, and the
// rest of the row is copied from that.

import ./blocks { Band, Block, Blocks }
import ./color { Color, clear }
import ./folding { Folding }
import ./group { Vector }
import ./pixels { Lanes, lanes }
import ./plane { Area }
import ./runs { Run }

// Whether a buffer of this size holds the area, with its rows `stride` pixels apart.
pub fn has_room(size: Size, area: Area, stride: Size) -> Bool {
  if area.width == 0 or area.height == 0 { return true }
  area.width <= min(stride, size) and area.height - 1 <= (size - area.width) / stride
}

// All that a sheet is made from.
pub data Pattern { folding: read Folding, blocks: read Blocks, colors: [Color] }

pub fn Pattern.expand_into(self, area: Area, edit sheet: [Color], stride: Size) {
  require has_room(sheet.size, area, stride)

  if area.width == 0 { return }
  var row = 0
  while row < area.height {
    (left, right) = @folding.clip(area.y + row, area.x, area.x + area.width)
    start = @folding.lattice.reduce(Vector { x: left, y: area.y + row })
    band = @blocks.band_at(start.y)
    is_alone = left == right or band.blocks.is_empty()
    count = if is_alone { 1 } else { min(band.top + lanes - start.y, area.height - row) }
    period = min(@folding.lattice.width, right - left)
    if left < right {
      rows = Rows { y: start.y, count, stride }
      @copy_period(band, rows, start.x, period, edit sheet[row * stride + left - area.x..])
    }

    for at in row..row + count {
      edit line = sheet[at * stride..][..area.width]
      pixels.set_all(edit line[..left - area.x], clear)
      repeat_start(edit line[left - area.x..right - area.x], period)
      pixels.set_all(edit line[right - area.x..], clear)
    }

    row += count
  }
}

// Rows of the cell from `y` on, which go `stride` pixels apart in the sheet.
data Rows { y: Int, count: Int, stride: Size }

// Copies `size` pixels of each row, from `x` on. They may wrap around the cell's right edge.
fn Pattern.copy_period(self, band: Band, rows: Rows, x: Int, size: Int, edit sheet: [Color]) {
  first_part = min(size, @folding.lattice.width - x)
  @copy_part(band, rows, x, x + first_part, edit sheet)
  if first_part < size {
    @copy_part(band, rows, 0, size - first_part, edit sheet[first_part..])
  }
}

// Transposes what's in the band's blocks, and copies the rest by runs.
fn Pattern.copy_part(self, band: Band, rows: Rows, left: Int, right: Int, edit sheet: [Color]) {
  var done = left
  for block in band.blocks {
    run = block.run.unpacked().between(left, right)
    if run.size < lanes or rows.count < 3 { continue }
    @copy_runs(rows, done, run.x, edit sheet[done - left..])
    transpose(
      @colors,
      Block { ..block, run: run.packed() },
      rows.y - band.top,
      rows,
      edit sheet[run.x - left..],
    )
    done = run.x + run.size
  }

  @copy_runs(rows, done, right, edit sheet[done - left..])
}

simd fn Pattern.copy_runs(self, rows: Rows, left: Int, right: Int, edit sheet: [Color]) {
  if left == right { return }
  for row in 0..rows.count {
    edit line = sheet[row * rows.stride..]
    @folding.each_run(Vector { x: left, y: rows.y + row }, right - left, run => {
      copy_run(@colors, run, edit line[run.x..run.x + run.size])
    })
  }
}

inline fn copy_run(colors: [Color], run: Run, edit out: [Color]) {
  if run.lowest_index() is some(start) {
    from = colors[start..start + run.size]
    if run.step > 0 {
      pixels.copy_forward(from, edit out)
    } else {
      pixels.copy_reversed(from, edit out)
    }
  } else {
    run.each_index((offset, index) => { out[offset] = colors[index] })
  }
}

// Copies a block's rows, apart from the first `skipped`, a square at a time.
simd fn transpose(colors: [Color], block: Block, skipped: Int, rows: Rows, edit sheet: [Color]) {
  (size, stride) = (Int(block.run.size), rows.stride)
  for next in 0..size by lanes {
    at = min(next, size - lanes)
    square = square_at(colors, block, u16(at))
    if rows.count == lanes {
      edit part = sheet[at..][..(lanes - 1) * stride + lanes]
      for i in 0..lanes {
        part.prefetch(i * stride + 2 * lanes)
        pixels.store(edit part, i * stride, square[i])
      }
    } else {
      for i in 0..lanes {
        if skipped <= i < skipped + rows.count {
          pixels.store(edit sheet, (i - skipped) * stride + at, square[i])
        }
      }
    }
  }
}

// Returns a block's rows, from its column `at` on. The pixels that the next band will need are just
// beyond the ones that are read, so those are prefetched.
inline fn square_at(colors: [Color], block: Block, at: u16) -> [Lanes; lanes] {
  run = block.run.unpacked()
  var index = run.index(at), step = run.step + at * run.bend
  var columns = [[u32(0); lanes]; lanes]
  if block.lean > 0 {
    for i in 0..lanes {
      colors.prefetch(index + 31)
      columns[i] = pixels.load(colors, index)
      index += step
      step += run.bend
    }
  } else {
    for i in 0..lanes {
      colors.prefetch(index - 31)
      columns[i] = pixels.load_reversed(colors, index + 1 - lanes)
      index += step
      step += run.bend
    }
  }

  var square = [[u32(0); lanes]; lanes]
  for i in 0..lanes {
    for k in 0..lanes { square[i][k] = columns[k][i] }
  }

  square
}

// Fills a row with copies of its first `period` pixels, doubling what's done at each step.
simd fn repeat_start(edit row: [Color], period: Int) {
  var done = period
  while done < row.size {
    count = min(done, row.size - done)
    pixels.copy_forward(row[..done][..count], edit row[done..][..count])
    done += count
  }
}
