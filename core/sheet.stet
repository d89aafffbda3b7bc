// Expands the patch into a sheet. Only the first period of each row is read from the patch, and the
// rest of the row is copied from that.
//
// A `goal` is the sheet as it should end up. It's only for the proofs, and is never built.

import ./blocks { Band, Block, Blocks }
import ./color { Color, clear }
import ./folding { Folding }
import ./group as groups { Lattice, Motion, Vector, signed }
import ./moves { Side }
import ./patch { index_for }
import ./pixels { Lanes, lanes, unpacked }
import ./plane { Area }
import ./runs { Run }
import ./tiling { Spot, spot }

part proofs/sheet, proofs/twins, proofs/windows

// Whether a buffer of this size holds the area, with its rows `stride` pixels apart.
pub fn has_room(size: Size, area: Area, stride: Size) -> Bool {
  if area.width == 0 or area.height == 0 { return true }
  area.width <= min(stride, size) and area.height - 1 <= (size - area.width) / stride
}

// All that a sheet is made from.
pub data Expander { folding: read Folding, blocks: read Blocks, colors: [Color] }

// Whether the blocks and the colors are those of this folding.
pub spec fn Expander.is_consistent(self) -> Bool {
  identical(@blocks.group, @folding.patch.group) and @colors.size == @folding.patch.size
}

// Returns what a sheet shows at any pixel of the plane.
pub spec fn Expander.seen_at(self, x: Int, y: Int) -> Color? {
  if @folding.has(x, y) { @color(x, y) } else { clear }
}

// Whether each of the area's pixels has been written where it goes, and nothing else has changed.
pub spec fn Expander.is_expanded(
  self,
  after: [Color],
  before: [Color],
  area: Area,
  stride: Int,
) -> Bool {
  after.size == before.size and every i in 0..after.size {
    if stride > 0 and i / stride < area.height and i % stride < area.width {
      after[i] == @seen_at(area.x + i % stride, area.y + i / stride)
    } else {
      after[i] == before[i]
    }
  }
}

pub fn Expander.expand_into(self, area: Area, edit sheet: [Color], stride: Size) {
  require has_room(sheet.size, area, stride)
  proved require @is_consistent()
  claim @is_expanded(sheet, old sheet, area, stride)

  if area.width == 0 or area.height == 0 { return }
  inside = @inside(area)
  if inside.width < area.width or inside.height < area.height {
    clear_margins(area, inside, edit sheet, stride)
  }

  if inside.height == 0 { return }
  skipped = inside.y - area.y
  @write_window(inside, inside.x - area.x, edit sheet[skipped * stride..], stride)
}

// Clears those of an area's pixels that aren't in a window.
fn clear_margins(area: Area, inside: Window, edit sheet: [Color], stride: Size) {
  proved require 0 < area.width <= stride,
    inside.width >= 0,
    area.x <= inside.x <= area.x + area.width - inside.width
  claim has_clear_margins(sheet, old sheet, area, inside, stride, area.height)

  for row in 0..area.height {
    at = row * stride
    margin = inside.x - area.x
    width = if inside.y <= area.y + row < inside.y + inside.height { inside.width } else { 0 }
    pixels.set_all(edit sheet[at..at + margin], clear)
    pixels.set_all(edit sheet[at + margin + width..at + area.width], clear)
  }
}

// Makes a new sheet, in shares of about `share_size` pixels that can be done on different cores.
// Most of its time goes on the first write to each page, so what's to stay clear isn't written at
// all.
pub fn Expander.expand(self, area: Area, share_size: Size = 1 << 21) -> List<Color> {
  proved require @is_consistent()
  claim result.size == area.width * area.height and every i, pixel in result {
    pixel == @seen_at(area.x + i % area.width, area.y + i / area.width)
  }

  var sheet = List.filled(area.width * area.height, clear)
  inside = @inside(area)
  if inside.height == 0 { return sheet }

  spec cleared = sheet
  skipped = inside.y - area.y
  (start, end) = (skipped * area.width, (skipped + inside.height) * area.width)
  @write_on_cores(inside, inside.x - area.x, edit sheet[start..end], area.width, share_size)
  proof rows_are_written(self, sheet, cleared, inside, area, skipped, end, area.width)

  sheet
}

// Does what `write_window` does, on several cores if there's more than one share.
inline fn Expander.write_on_cores(
  self,
  window: Window,
  margin: Int,
  edit sheet: [Color],
  stride: Size,
  share_size: Size,
) {
  proved require @is_consistent(), window.fits(margin, stride), sheet.size == window.height * stride
  claim @has_written(sheet, old sheet, window, margin, stride)

  if sheet.size <= share_size {
    @write_window(window, margin, edit sheet, stride)
    return
  }

  sheet.parallel_chunks(share_size.round_up(stride), (start, edit share) => {
    @write_share(window, margin, start, edit share, stride)
  })
}

// Writes one core's share, which is whole rows of a sheet from position `start` on.
fn Expander.write_share(
  self,
  window: Window,
  margin: Int,
  start: Int,
  edit share: [Color],
  stride: Size,
) {
  proved require @is_consistent(), window.fits(margin, stride), start >= 0, share.size > 0
  proved require start % stride == 0,
    share.size % stride == 0,
    start + share.size <= window.height * stride
  claim every i in start..start + share.size {
    @is_written(share[i - start], (old share)[i - start], window, margin, stride, i)
  }

  rows = Window { ..window, y: window.y + start / stride, height: share.size / stride }
  @write_window(rows, margin, edit share, stride)
}

// A rectangle of the plane. Unlike an Area, it may start beyond the largest coordinate.
data Window { x: Int, y: Int, width: Int, height: Int }

// Returns the part of an area that isn't beyond the pattern's edge.
fn Expander.inside(self, area: Area) -> Window {
  claim result.width >= 0 and area.x <= result.x <= area.x + area.width - result.width
  claim result.height == 0
    or (result.width > 0
      and result.height > 0
      and area.y <= result.y <= area.y + area.height - result.height)
  claim every x in area.x..area.x + area.width {
    every y in area.y..area.y + area.height { @folding.has(x, y) == result.holds(x, y) }
  }

  (top, bottom) = @folding.clip_rows(area.y, area.y + area.height)
  (left, right) = @folding.clip(top, area.x, area.x + area.width)
  Window {
    x: left,
    y: top,
    width: right - left,
    height: if left < right { max(bottom - top, 0) } else { 0 },
  }
}

// Writes a window, whose rows begin `margin` pixels into the sheet's.
inline fn Expander.write_window(
  self,
  window: Window,
  margin: Int,
  edit sheet: [Color],
  stride: Size,
) {
  proved require @is_consistent(), window.fits(margin, stride)
  proved require (window.height - 1) * stride + margin + window.width <= sheet.size
  claim terminates
  claim @has_written(sheet, old sheet, window, margin, stride)

  spec goal = @goal(sheet, window, margin, stride)
  proof goal_shows_window(self, sheet, window, margin, stride)
  @write_rows(window, edit sheet[margin..], stride, proof_only(goal[margin..]))
}

// Reading the patch costs more than copying a row that's still in the cache. So if the window holds
// a whole period of each row, the first of each set of twins is copied to the others at once.
fn Expander.write_rows(
  self,
  window: Window,
  edit sheet: [Color],
  stride: Size,
  goal: ProofOnly<Goal>,
) {
  proved require @is_consistent(),
    window.width > 0,
    sheet.size == goal.size,
    @shows_window(goal, window, stride)
  claim nears(sheet, old sheet, goal) and @shows_window(sheet, window, stride)

  lattice = @folding.lattice
  has_twins = window.width >= lattice.width
  height = if has_twins { min(window.height, lattice.height) } else { window.height }
  var row = 0
  while row < height {
    invariant row >= 0 and nears(sheet, old sheet, goal) and @has_done(sheet, window, stride, row)
    decreases height - row

    if has_twins and @has_twin_above(window, row) {
      proof twin_is_done(self, sheet, window, stride, row)
      row += 1
      continue
    }

    spec before = sheet
    end = @read_first_periods(window, row, height, edit sheet, stride, goal)
    proof done_stays(self, sheet, before, goal, window, stride, row)
    spec started = sheet
    for at in row..end {
      invariant nears(sheet, old sheet, goal)
        and nears(sheet, started, goal)
        and @has_done(sheet, window, stride, at)

      prove @shows_line(goal, window, stride, at)
      @finish_row(window, at, edit sheet, stride, goal)
    }

    row = end
  }

  proof all_are_done(self, sheet, window, stride, row)
}

// Reads the first period of a row from the patch, along with those of the next rows before `end`
// that are in its band and have no twin above. It returns the row after those.
inline fn Expander.read_first_periods(
  self,
  window: Window,
  row: Int,
  end: Int,
  edit sheet: [Color],
  stride: Size,
  goal: ProofOnly<Goal>,
) -> Int {
  proved require @is_consistent(), window.width > 0, 0 <= row < end <= window.height
  proved require sheet.size == goal.size, @shows_window(goal, window, stride)
  claim row < result <= end and nears(sheet, old sheet, goal)
  claim every at in row..result {
    @shows_row(
      sheet,
      at * stride,
      window.x,
      window.y + at,
      min(window.width, @folding.lattice.width),
    )
  }

  lattice = @folding.lattice
  has_twins = window.width >= lattice.width
  start = lattice.reduce(Vector { x: window.x, y: window.y + row })
  band = @blocks.band_at(start.y)
  most = if band.blocks.is_empty() { 1 } else { min(band.top + lanes - start.y, end - row) }
  var count = 1
  while count < most and not (has_twins and @has_twin_above(window, row + count)) { count += 1 }

  (rows, period) = (Rows { y: start.y, count, stride }, min(window.width, lattice.width))
  edit rest = sheet[row * stride..]
  proof groups.cell_is_reduced(lattice, start.spot())
  proof reduced_is_slid(self, start.spot(), spot(window.x, window.y + row))

  proof window_has_rows(self, goal, window, row, rows, start.x, period)
  @read_period(band, rows, start.x, period, edit rest, proof_only(goal[row * stride..]))
  proof window_has_rows(self, sheet, window, row, rows, start.x, period)
  row + count
}

// Repeats a row's first period along it, and copies it to its twins.
inline fn Expander.finish_row(
  self,
  window: Window,
  row: Int,
  edit sheet: [Color],
  stride: Size,
  goal: ProofOnly<Goal>,
) {
  proved require 0 <= row < window.height, window.width > 0, @has_done(sheet, window, stride, row)
  proved require sheet.size == goal.size, @shows_window(goal, window, stride)
  proved require @shows_row(
    sheet,
    row * stride,
    window.x,
    window.y + row,
    min(window.width, @folding.lattice.width),
  )
  claim nears(sheet, old sheet, goal) and @has_done(sheet, window, stride, row + 1)

  (at, period) = (row * stride, @folding.lattice.width)
  edit line = sheet[at..at + window.width]
  spec wanted = goal[at..at + window.width]
  proof line_has_period(self, wanted, window.x, window.y + row)
  repeat_start(edit line, period, proof_only(wanted))
  if window.width >= period { @copy_to_twins(window, row, edit sheet, stride, goal) }
}

// Two rows are twins if a symmetry takes one to the other. This returns where a motion takes the
// start of a row, measured from the window's corner.
inline fn Window.image(self, motion: Motion, row: Int) -> Vector {
  claim if motion.is_rigid() {
    result.spot() == motion.image(spot(@x, @y + row)).minus(spot(@x, @y))
  }

  image = motion.apply(Vector { x: @x, y: @y + row })
  Vector { x: image.x - @x, y: image.y - @y }
}

// It's only asked of the rows in the window's first period, so the identity needn't be tried.
fn Expander.has_twin_above(self, window: Window, row: Int) -> Bool {
  claim if result {
    any motion in @folding.row_motions { @twin(motion, window, row) < row }
  }

  height = @folding.lattice.height
  for motion in @folding.row_motions[1..] {
    y = window.image(motion, row).y
    proof groups.row_is_remainder(@folding.lattice, y, y.floor_div(height))
    if y.floor_mod(height) < row { return true }
  }

  false
}

simd fn Expander.copy_to_twins(
  self,
  window: Window,
  row: Int,
  edit sheet: [Color],
  stride: Size,
  goal: ProofOnly<Goal>,
) {
  proved require 0 <= row < window.height,
    window.width >= @folding.lattice.width,
    @shows_line(sheet, window, stride, row)
  proved require sheet.size == goal.size, @shows_window(goal, window, stride)
  claim nears(sheet, old sheet, goal) and every motion in @folding.row_motions {
    @shows_courses(sheet, window, stride, row, window.height, @twin(motion, window, row))
  }

  var seen = [-1; 4]
  for i, motion in @folding.row_motions {
    invariant nears(sheet, old sheet, goal)
    invariant every y in seen { @shows_courses(sheet, window, stride, row, window.height, y) }
    invariant every k in 0..i {
      @shows_courses(
        sheet,
        window,
        stride,
        row,
        window.height,
        @twin(@folding.row_motions[k], window, row),
      )
    }

    image = window.image(motion, row)
    first = @folding.lattice.reduce(image)
    proof groups.reduced_row(@folding.lattice, image.spot())
    if seen.has(first.y) { continue }
    seen[i] = first.y
    proof lines_stay(self, sheet, old sheet, goal, window, stride)
    @copy_to_courses(window, row, motion, first, edit sheet, stride, goal)
  }
}

// Copies a row to the one that a motion takes it to, at `first`, and to that one's later periods.
inline fn Expander.copy_to_courses(
  self,
  window: Window,
  row: Int,
  motion: Motion,
  first: Vector,
  edit sheet: [Color],
  stride: Size,
  goal: ProofOnly<Goal>,
) {
  spec offset = motion.image(spot(window.x, window.y + row)).minus(spot(window.x, window.y))
  proved require @folding.row_motions.has(motion), first.spot() == @folding.lattice.reduced(offset)
  proved require 0 <= row < window.height,
    window.width >= @folding.lattice.width,
    @shows_line(sheet, window, stride, row)
  proved require sheet.size == goal.size, @shows_window(goal, window, stride)
  claim nears(sheet, old sheet, goal)
    and @shows_courses(sheet, window, stride, row, window.height, first.y)

  lattice = @folding.lattice
  var x = first.x, y = first.y
  proof groups.cell_is_reduced(lattice, first.spot())
  while y < window.height {
    invariant 0 <= x < lattice.width and y >= 0 and lattice.reduced(spot(x, y)) == first.spot()
    invariant nears(sheet, old sheet, goal)
      and @shows_courses(sheet, window, stride, row, y, first.y)

    if y > row {
      @copy_to_row(window, row, motion, x, y, edit sheet, stride, goal)
    }

    slid = x + lattice.shift
    next_x = if slid < lattice.width { slid } else { slid - lattice.width }
    proof next_course(lattice, x, y, next_x)
    proof groups.reduced_row(lattice, spot(x, y))
    (x, y) = (next_x, y + lattice.height)
  }
}

// Copies a row to row y, where the motion takes its first pixel to column x.
inline fn Expander.copy_to_row(
  self,
  window: Window,
  row: Int,
  motion: Motion,
  x: Int,
  y: Int,
  edit sheet: [Color],
  stride: Size,
  goal: ProofOnly<Goal>,
) {
  spec offset = motion.image(spot(window.x, window.y + row)).minus(spot(window.x, window.y))
  proved require @folding.row_motions.has(motion),
    @folding.lattice.reduced(spot(x, y)) == @folding.lattice.reduced(offset)
  proved require 0 <= row < y < window.height,
    0 <= x < @folding.lattice.width <= window.width,
    @shows_line(sheet, window, stride, row)
  proved require sheet.size == goal.size, @shows_window(goal, window, stride)
  claim nears(sheet, old sheet, goal) and @shows_line(sheet, window, stride, y)

  (start, at) = (row * stride, y * stride)
  prove @shows_line(goal, window, stride, y) and motion.suits(@folding.patch.group.pattern)
  spec wanted = goal[at..at + window.width]
  proof twin_is_slid_copy(
    self,
    wanted,
    sheet[start..start + window.width],
    window,
    motion,
    row,
    x,
    y,
  )
  sheet.edit_split(at, (above, below) => {
    from = above[start..start + window.width]
    copy_slid(from, edit below[..window.width], x, motion.right.x, @folding.lattice.width)
  })

  prove sheet[at..at + window.width] == wanted
}

// Copies a row that repeats every `period` pixels, so that its first pixel lands at `x`, and the
// others follow in a direction of 1 or -1.
inline fn copy_slid(from: [Color], edit to: [Color], x: Int, direction: Int, period: Side) {
  claim every goal: Goal {
    if is_slid_copy(goal, from, x, direction, period)
        and direction.abs() == 1
        and from.size == to.size
        and goal.size == to.size
        and 0 <= x < period <= to.size {
      to == goal
    }
  }

  if direction > 0 {
    pixels.copy_forward(from[period - x..period], edit to[..x])
    pixels.copy_forward(from[..to.size - x], edit to[x..])
  } else {
    end = x + 1 + (to.size - x - 1).round_down(period)
    pixels.copy_reversed(from[..end], edit to[..end])
    pixels.copy_reversed(from[period - (to.size - end)..period], edit to[end..])
  }
}

// Rows of the cell from `y` on, which go `stride` pixels apart in the sheet.
data Rows { y: Int, count: Int, stride: Size }

// Reads `size` pixels of each row, from `x` on. They may wrap around the cell's right edge.
fn Expander.read_period(
  self,
  band: Band,
  rows: Rows,
  x: Int,
  size: Int,
  edit sheet: [Color],
  goal: ProofOnly<Goal>,
) {
  proved require @has_band(band, rows), sheet.size == goal.size, @shows(goal, rows, x, size)
  proved require size >= 0, x < @folding.lattice.width
  claim nears(sheet, old sheet, goal) and @shows(sheet, rows, x, size)

  first_part = min(size, @folding.lattice.width - x)
  @read_columns(band, rows, x, x + first_part, edit sheet, goal)
  if first_part < size {
    edit rest = sheet[first_part..]
    proof next_period_is_alike(self, goal[first_part..], rows, size - first_part)
    @read_columns(band, rows, 0, size - first_part, edit rest, proof_only(goal[first_part..]))
  }
}

// Whether the band's blocks, if it has any, have all these rows.
spec fn Expander.has_band(self, band: Band, rows: Rows) -> Bool {
  every block in band.blocks { @has_block(block, band.top, rows) }
}

spec fn Expander.has_block(self, block: Block, top: Int, rows: Rows) -> Bool {
  block.is_right(@folding.patch.group, top) and top <= rows.y and rows.y + rows.count <= top + lanes
}

// Reads the cell's columns from `left` up to `right`: by squares where they're in the band's
// blocks, and elsewhere by runs.
fn Expander.read_columns(
  self,
  band: Band,
  rows: Rows,
  left: Int,
  right: Int,
  edit sheet: [Color],
  goal: ProofOnly<Goal>,
) {
  proved require @has_band(band, rows),
    sheet.size == goal.size,
    @shows(goal, rows, left, right - left)
  proved require left <= right
  claim nears(sheet, old sheet, goal) and @shows(sheet, rows, left, right - left)

  var done = left
  for block in band.blocks {
    run = block.run.unpacked().between(left, right)
    if run.size < lanes or rows.count < 3 { continue }
    @read_by_runs(rows, left, done, run.x, edit sheet, goal)
    part = Block { ..block, run: run.packed() }
    prove @has_block(part, band.top, rows)
    done = run.x + run.size
    @read_by_squares(part, band.top, rows, left, edit sheet, goal)
  }

  @read_by_runs(rows, left, done, right, edit sheet, goal)
}

// Reads the columns from `start` up to `end` into a sheet that begins at `left`.
simd fn Expander.read_by_runs(
  self,
  rows: Rows,
  left: Int,
  start: Int,
  end: Int,
  edit sheet: [Color],
  goal: ProofOnly<Goal>,
) {
  proved require left <= start, sheet.size == goal.size
  proved require @shows(goal, rows, left, max(start, end) - left),
    @shows(sheet, rows, left, start - left)
  claim nears(sheet, old sheet, goal) and @shows(sheet, rows, left, end - left)

  if start >= end { return }
  for row in 0..rows.count {
    invariant nears(sheet, old sheet, goal)
    invariant every done in 0..row {
      @shows_row(sheet, done * rows.stride, left, rows.y + done, end - left)
    }

    at = row * rows.stride + start - left
    @read_row_by_runs(start, rows.y + row, edit sheet[at..at + end - start])
  }
}

// Reads pixels of the cell from (x, y) on.
inline fn Expander.read_row_by_runs(self, x: Int, y: Int, edit line: [Color]) {
  require line.size <= @folding.lattice.width - x
  claim @shows_row(line, 0, x, y, line.size)

  runs = @folding.runs_from(Vector { x, y })
  var done: Size = 0
  for at, whole in runs {
    invariant done == (if at == 0 { 0 } else { folding.end_of(runs, at) - x })
    invariant done <= line.size and @shows_row(line, 0, x, y, done)

    run = whole.unpacked().between(x, x + line.size)
    read_run(@colors, run, edit line[done..done + run.size])
    done += run.size
    if done == line.size { return }
  }
}

inline fn read_run(colors: [Color], run: Run, edit out: [Color]) {
  proved require out.size == run.size
  claim every k in 0..out.size { colors.get(run.index_for(k)) == out[k] }

  if run.lowest_index() is some(start) {
    from = colors[start..start + run.size]
    if run.step > 0 {
      pixels.copy_forward(from, edit out)
    } else {
      pixels.copy_reversed(from, edit out)
    }

    return
  }

  var index = run.first, step = run.step
  for at in 0..out.size {
    invariant index == run.index_for(at) and step == run.step + at * run.bend

    out[at] = colors[index]
    (index, step) = (index + step, step + run.bend)
  }
}

// Reads some rows of a block whose first is `top` into a sheet that begins at `left`.
simd fn Expander.read_by_squares(
  self,
  block: Block,
  top: Int,
  rows: Rows,
  left: Int,
  edit sheet: [Color],
  goal: ProofOnly<Goal>,
) {
  spec width = block.run.x + block.run.size - left
  proved require @has_block(block, top, rows),
    block.run.size >= lanes,
    left <= block.run.x,
    rows.count > 0
  proved require sheet.size == goal.size,
    @shows(goal, rows, left, width),
    @shows(sheet, rows, left, block.run.x - left)
  claim nears(sheet, old sheet, goal) and @shows(sheet, rows, left, width)

  (size, margin) = (Int(block.run.size), block.run.x - left)
  var done = 0
  while done < size {
    invariant 0 <= done <= size
      and nears(sheet, old sheet, goal)
      and @shows(sheet, rows, left, margin + done)

    at = min(done, size - lanes)
    square = square_at(@colors, block, u16(at))
    edit part = sheet[margin + at..]
    proof square_is_in_goal(self, goal[margin + at..], square, block, top, rows, at)
    store_square(square, rows.y - top, rows, edit part, proof_only(goal[margin + at..]))
    proof square_is_written(
      self,
      sheet[margin + at..],
      goal[margin + at..],
      square,
      rows.y - top,
      rows,
      block.run.x + at,
    )
    done = at + lanes
  }
}

// Stores a square's rows, apart from the first `skipped`.
inline fn store_square(
  square: [Lanes; lanes],
  skipped: Int,
  rows: Rows,
  edit sheet: [Color],
  goal: ProofOnly<Goal>,
) {
  proved require skipped >= 0, 0 < rows.count <= lanes - skipped, sheet.size == goal.size
  proved require has_square(goal, square, skipped, rows.stride, rows.count)
  claim nears(sheet, old sheet, goal)
    and has_square(sheet, square, skipped, rows.stride, rows.count)

  stride = rows.stride
  if rows.count == lanes {
    edit part = sheet[..(lanes - 1) * stride + lanes]
    for i in 0..lanes {
      part.prefetch(i * stride + 2 * lanes)
      pixels.store(edit part, i * stride, square[i])
    }
  } else {
    for i in 0..lanes {
      invariant nears(sheet, old sheet, goal)
        and has_square(sheet, square, skipped, stride, min(i - skipped, rows.count))

      if skipped <= i < skipped + rows.count {
        pixels.store(edit sheet, (i - skipped) * stride, square[i])
      }
    }
  }
}

// Returns a block's rows, from its column `at` on.
inline fn square_at(colors: [Color], block: Block, at: u16) -> [Lanes; lanes] {
  claim is_square(result, colors, block, at)

  run = block.run.unpacked()
  columns = if block.lean > 0 {
    columns_at(colors, run, at, 1)
  } else {
    columns_at(colors, run, at, -1)
  }

  var square = [[u32(0); lanes]; lanes]
  for i in 0..lanes {
    invariant every done in 0..i {
      every k in 0..lanes { square[done][k] == columns[k][done] }
    }

    for k in 0..lanes { square[i][k] = columns[k][i] }
  }

  square
}

inline fn columns_at(colors: [Color], run: Run, at: u16, lean: Int) -> [Lanes; lanes] {
  proved require lean.abs() == 1
  claim every k in 0..lanes { is_column(result[k], colors, run.index_for(at + k), lean) }

  var index = run.index(at), step = run.step + at * run.bend
  var columns = [[u32(0); lanes]; lanes]
  for i in 0..lanes {
    invariant index == run.index_for(at + i) and step == run.step + (at + i) * run.bend

    columns[i] = if lean > 0 {
      pixels.load(colors, index)
    } else {
      pixels.load_reversed(colors, index + 1 - lanes)
    }

    (index, step) = (index + step, step + run.bend)
  }

  columns
}

spec fn is_column(column: Lanes, colors: [Color], index: Int, lean: Int) -> Bool {
  every i in 0..lanes { colors.get(index + signed(lean, i)) == unpacked(column[i]) }
}

// Fills a row with copies of its first `period` pixels, doubling what's done at each step.
simd fn repeat_start(edit row: [Color], period: Side, goal: ProofOnly<Goal>) {
  proved require row.size == goal.size,
    has_period(goal, period),
    every i in 0..min(period, row.size) { row[i] == goal[i] }
  claim row == goal

  var done: Int = period
  while done < row.size {
    decreases row.size - done

    count = min(done, row.size - done)
    pixels.copy_forward(row[..done][..count], edit row[done..][..count])
    done += count
  }
}
