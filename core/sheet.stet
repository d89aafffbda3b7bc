// Expands the patch into a sheet. Only the first period of each row is read from the patch, and the
// rest of the row is copied from that.

import ./blocks { Band, Block, Blocks }
import ./color { Color, clear }
import ./folding { Folding }
import ./group { Motion, Vector, signed }
import ./patch { index_for }
import ./pixels { Lanes, lanes, unpacked }
import ./plane { Area }
import ./runs { Run }
import ./tiling { spot }

// Whether a buffer of this size holds the area, with its rows `stride` pixels apart.
pub fn has_room(size: Size, area: Area, stride: Size) -> Bool {
  if area.width == 0 or area.height == 0 { return true }
  area.width <= min(stride, size) and area.height - 1 <= (size - area.width) / stride
}

// All that a sheet is made from.
pub data Pattern { folding: read Folding, blocks: read Blocks, colors: [Color] }

spec fn Pattern.color(self, x: Int, y: Int) -> Color? {
  @colors.get(index_for(@folding.patch.group, spot(x, y)))
}

// Whether `size` pixels from position `at` on are those of the pattern from (x, y) on.
spec fn Pattern.shows_row(self, sheet: [Color], at: Int, x: Int, y: Int, size: Int) -> Bool {
  every i in at..at + size { 0 <= i < sheet.size and sheet[i] == @color(x + i - at, y) }
}

pub fn Pattern.expand_into(self, area: Area, edit sheet: [Color], stride: Size) {
  require has_room(sheet.size, area, stride)

  if area.width == 0 { return }
  inside = @inside(area)
  if inside.width < area.width or inside.height < area.height {
    for row in 0..area.height {
      edit line = sheet[row * stride..][..area.width]
      width = if inside.y <= area.y + row < inside.y + inside.height { inside.width } else { 0 }
      pixels.set_all(edit line[..inside.x - area.x], clear)
      pixels.set_all(edit line[inside.x - area.x + width..], clear)
    }
  }

  if inside.height > 0 {
    @copy_rows(inside, edit sheet[(inside.y - area.y) * stride + inside.x - area.x..], stride)
  }
}

// Makes a new sheet, in parts of about `part_size` pixels that can be done on different cores. Most
// of its time goes on the first write to each page, so what's to stay clear isn't written at all.
pub fn Pattern.expand(self, area: Area, part_size: Size = 1 << 21) -> List<Color> {
  var sheet = List.filled(area.width * area.height, clear)
  inside = @inside(area)
  if inside.height == 0 { return sheet }

  edit rows = sheet[(inside.y - area.y) * area.width..][..inside.height * area.width]
  margin = inside.x - area.x
  if rows.size <= part_size {
    @copy_rows(inside, edit rows[margin..], area.width)
  } else {
    rows.parallel_chunks(part_size.round_up(area.width), (start, edit chunk) => {
      window = Window {
        ..inside,
        y: inside.y + start / area.width,
        height: chunk.size / area.width,
      }

      @copy_rows(window, edit chunk[margin..], area.width)
    })
  }

  sheet
}

// A rectangle of the plane. Unlike an Area, it may start beyond the largest coordinate.
data Window { x: Int, y: Int, width: Int, height: Int }

// Returns the part of an area that isn't beyond the pattern's edge.
fn Pattern.inside(self, area: Area) -> Window {
  (top, bottom) = @folding.clip_rows(area.y, area.y + area.height)
  (left, right) = @folding.clip(top, area.x, area.x + area.width)
  Window {
    x: left,
    y: top,
    width: right - left,
    height: if left < right { max(bottom - top, 0) } else { 0 },
  }
}

// Reading the patch costs more than copying a row that's still in the cache. So if the window holds
// a whole period of each row, the first of each set of twins is copied to the others at once.
fn Pattern.copy_rows(self, window: Window, edit sheet: [Color], stride: Size) {
  lattice = @folding.lattice
  has_twins = window.width >= lattice.width
  period = min(window.width, lattice.width)
  height = if has_twins { min(window.height, lattice.height) } else { window.height }
  var row = 0
  while row < height {
    start = lattice.reduce(Vector { x: window.x, y: window.y + row })
    band = @blocks.band_at(start.y)
    most = if band.blocks.is_empty() { 1 } else { min(band.top + lanes - start.y, height - row) }
    var count = 0
    while count < most and not (has_twins and @has_twin_above(window, row + count)) { count += 1 }

    rows = Rows { y: start.y, count, stride }
    if count > 0 {
      @copy_period(band, rows, start.x, period, edit sheet[row * stride..])
    }

    for at in row..row + count {
      repeat_start(edit sheet[at * stride..][..window.width], period)
      if has_twins { @copy_to_twins(window, at, edit sheet, stride) }
    }

    row += max(count, 1)
  }
}

// Two rows are twins if a symmetry takes one to the other. This returns where a motion takes the
// start of a row, measured from the window's corner.
inline fn Window.image(self, motion: Motion, row: Int) -> Vector {
  image = motion.apply(Vector { x: @x, y: @y + row })
  Vector { x: image.x - @x, y: image.y - @y }
}

// It's only asked of the rows in the window's first period, so the identity needn't be tried.
fn Pattern.has_twin_above(self, window: Window, row: Int) -> Bool {
  @folding.row_motions[1..].any(
    motion => window.image(motion, row).y.floor_mod(@folding.lattice.height) < row
  )
}

simd fn Pattern.copy_to_twins(self, window: Window, row: Int, edit sheet: [Color], stride: Size) {
  lattice = @folding.lattice
  var seen = [-1; 4]
  for i, motion in @folding.row_motions {
    Vector { x: first_x, y: first_y } = lattice.reduce(window.image(motion, row))
    if seen.has(first_y) { continue }
    seen[i] = first_y

    var x = first_x
    for y in first_y..window.height by lattice.height {
      if y > row {
        sheet.edit_split(y * stride, (above, below) => {
          from = above[row * stride..][..window.width]
          copy_slid(from, edit below[..window.width], x, motion.right.x, lattice.width)
        })
      }

      x += lattice.shift
      if x >= lattice.width { x -= lattice.width }
    }
  }
}

// Copies a row that repeats every `period` pixels, so that its first pixel lands at `x`, and the
// others follow in a direction of 1 or -1.
inline fn copy_slid(from: [Color], edit to: [Color], x: Int, direction: Int, period: Int) {
  if direction > 0 {
    pixels.copy_forward(from[period - x..period], edit to[..x])
    pixels.copy_forward(from[..to.size - x], edit to[x..])
  } else {
    end = x + 1 + (to.size - x - 1).round_down(period)
    pixels.copy_reversed(from[..end], edit to[..end])
    pixels.copy_reversed(from[period - (to.size - end)..period], edit to[end..])
  }
}

// Rows of the cell from `y` on, which go `stride` pixels apart in the sheet.
data Rows { y: Int, count: Int, stride: Size }

// Copies `size` pixels of each row, from `x` on. They may wrap around the cell's right edge.
fn Pattern.copy_period(self, band: Band, rows: Rows, x: Int, size: Int, edit sheet: [Color]) {
  first_part = min(size, @folding.lattice.width - x)
  @copy_part(band, rows, x, x + first_part, edit sheet)
  if first_part < size {
    @copy_part(band, rows, 0, size - first_part, edit sheet[first_part..])
  }
}

// Transposes what's in the band's blocks, and copies the rest by runs.
fn Pattern.copy_part(self, band: Band, rows: Rows, left: Int, right: Int, edit sheet: [Color]) {
  var done = left
  for block in band.blocks {
    run = block.run.unpacked().between(left, right)
    if run.size < lanes or rows.count < 3 { continue }
    @copy_runs(rows, done, run.x, edit sheet[done - left..])
    transpose(
      @colors,
      Block { ..block, run: run.packed() },
      rows.y - band.top,
      rows,
      edit sheet[run.x - left..],
    )
    done = run.x + run.size
  }

  @copy_runs(rows, done, right, edit sheet[done - left..])
}

simd fn Pattern.copy_runs(self, rows: Rows, left: Int, right: Int, edit sheet: [Color]) {
  if left == right { return }
  for row in 0..rows.count {
    @copy_line(left, rows.y + row, edit sheet[row * rows.stride..][..right - left])
  }
}

// Copies the pixels from (x, y) on.
inline fn Pattern.copy_line(self, x: Int, y: Int, edit line: [Color]) {
  claim @shows_row(line, 0, x, y, line.size)

  var done: Size = 0
  while done < line.size {
    invariant done <= line.size and @shows_row(line, 0, x, y, done)

    run = @folding.run_from(x + done, y, line.size - done)
    copy_run(@colors, run, edit line[done..done + run.size])
    done += run.size
  }
}

inline fn copy_run(colors: [Color], run: Run, edit out: [Color]) {
  proved require out.size == run.size
  claim every k in 0..out.size { colors.get(run.index_for(k)) == out[k] }

  if run.lowest_index() is some(start) {
    from = colors[start..start + run.size]
    if run.step > 0 {
      pixels.copy_forward(from, edit out)
    } else {
      pixels.copy_reversed(from, edit out)
    }

    return
  }

  var index = run.first, step = run.step
  for at in 0..out.size {
    invariant index == run.index_for(at) and step == run.step + at * run.bend
    invariant every k in 0..at { colors.get(run.index_for(k)) == out[k] }

    out[at] = colors[index]
    (index, step) = (index + step, step + run.bend)
  }
}

// Copies a block's rows, apart from the first `skipped`, a square at a time.
simd fn transpose(colors: [Color], block: Block, skipped: Int, rows: Rows, edit sheet: [Color]) {
  (size, stride) = (Int(block.run.size), rows.stride)
  for next in 0..size by lanes {
    at = min(next, size - lanes)
    square = square_at(colors, block, u16(at))
    if rows.count == lanes {
      edit part = sheet[at..][..(lanes - 1) * stride + lanes]
      for i in 0..lanes {
        part.prefetch(i * stride + 2 * lanes)
        pixels.store(edit part, i * stride, square[i])
      }
    } else {
      for i in 0..lanes {
        if skipped <= i < skipped + rows.count {
          pixels.store(edit sheet, (i - skipped) * stride + at, square[i])
        }
      }
    }
  }
}

// Returns a block's rows, from its column `at` on.
inline fn square_at(colors: [Color], block: Block, at: u16) -> [Lanes; lanes] {
  claim every i in 0..lanes {
    every k in 0..lanes {
      colors.get(block.run.unpacked().index_for(at + k) + if block.lean > 0 { i } else { -i })
        == unpacked(result[i][k])
    }
  }

  run = block.run.unpacked()
  columns = if block.lean > 0 {
    columns_at(colors, run, at, 1)
  } else {
    columns_at(colors, run, at, -1)
  }

  var square = [[u32(0); lanes]; lanes]
  for i in 0..lanes {
    invariant every done in 0..i {
      every k in 0..lanes { square[done][k] == columns[k][done] }
    }

    for k in 0..lanes { square[i][k] = columns[k][i] }
  }

  square
}

inline fn columns_at(colors: [Color], run: Run, at: u16, lean: Int) -> [Lanes; lanes] {
  proved require lean.abs() == 1
  claim every k in 0..lanes { is_column(result[k], colors, run.index_for(at + k), lean) }

  var index = run.index(at), step = run.step + at * run.bend
  var columns = [[u32(0); lanes]; lanes]
  for i in 0..lanes {
    invariant index == run.index_for(at + i) and step == run.step + (at + i) * run.bend
    invariant every k in 0..i { is_column(columns[k], colors, run.index_for(at + k), lean) }

    columns[i] = if lean > 0 {
      pixels.load(colors, index)
    } else {
      pixels.load_reversed(colors, index + 1 - lanes)
    }

    (index, step) = (index + step, step + run.bend)
  }

  columns
}

spec fn is_column(column: Lanes, colors: [Color], index: Int, lean: Int) -> Bool {
  every i in 0..lanes { colors.get(index + signed(lean, i)) == unpacked(column[i]) }
}

// Fills a row with copies of its first `period` pixels, doubling what's done at each step.
simd fn repeat_start(edit row: [Color], period: Int) {
  var done = period
  while done < row.size {
    count = min(done, row.size - done)
    pixels.copy_forward(row[..done][..count], edit row[done..][..count])
    done += count
  }
}
