// Writes a window's rows. Two rows are twins if a symmetry takes one to the other. Reading the
// patch costs more than copying a row that's still in the cache, so only the first period of the
// first of each set of twins is read.

part of sheet

// A twin may be slid by up to a period, so it can only be copied from a row that holds a whole one.
inline fn Expander.has_twins(self, window: Window) -> Bool {
  window.width >= @folding.lattice.width
}

// Each row that's read is copied to its twins at once, and those are skipped when they come up.
fn Expander.write_rows(
  self,
  window: Window,
  edit sheet: [Color],
  stride: Size,
  goal: ProofOnly<Goal>,
) {
  proved require @is_consistent(),
    window.width > 0,
    sheet.size == goal.size,
    @shows_window(goal, window, stride)
  claim nears(sheet, old sheet, goal) and @shows_window(sheet, window, stride)

  lattice = @folding.lattice
  has_twins = @has_twins(window)
  height = if has_twins { min(window.height, lattice.height) } else { window.height }
  var row = 0
  while row < height {
    invariant row >= 0 and nears(sheet, old sheet, goal) and @has_done(sheet, window, stride, row)
    decreases height - row

    if has_twins and @has_twin_above(window, row) {
      proof twin_is_done(self, sheet, window, stride, row)
      row += 1
      continue
    }

    spec before = sheet
    end = @read_first_periods(window, row, height, edit sheet, stride, goal)
    proof done_stays(self, sheet, before, goal, window, stride, row)
    spec started = sheet
    for at in row..end {
      invariant nears(sheet, old sheet, goal)
        and nears(sheet, started, goal)
        and @has_done(sheet, window, stride, at)

      prove @shows_line(goal, window, stride, at)
      @finish_row(window, at, edit sheet, stride, goal)
    }

    row = end
  }

  proof all_are_done(self, sheet, window, stride, row)
}

// Reads the first period of a row from the patch, along with those of the next rows before `end`
// that are in its band and have no twin above. It returns the row after those.
inline fn Expander.read_first_periods(
  self,
  window: Window,
  row: Int,
  end: Int,
  edit sheet: [Color],
  stride: Size,
  goal: ProofOnly<Goal>,
) -> Int {
  proved require @is_consistent(), window.width > 0, 0 <= row < end <= window.height
  proved require sheet.size == goal.size, @shows_window(goal, window, stride)
  claim row < result <= end and nears(sheet, old sheet, goal)
  claim every at in row..result {
    @shows_row(
      sheet,
      at * stride,
      window.x,
      window.y + at,
      min(window.width, @folding.lattice.width),
    )
  }

  lattice = @folding.lattice
  has_twins = @has_twins(window)
  start = lattice.reduce(Vector { x: window.x, y: window.y + row })
  band = @blocks.band_at(start.y)
  most = if band.blocks.is_empty() { 1 } else { min(band.top + lanes - start.y, end - row) }
  var count = 1
  while count < most and not (has_twins and @has_twin_above(window, row + count)) { count += 1 }

  (rows, period) = (Rows { y: start.y, count, stride }, min(window.width, lattice.width))
  edit rest = sheet[row * stride..]
  proof groups.cell_is_reduced(lattice, start.spot())
  proof reduced_is_slid(self, start.spot(), spot(window.x, window.y + row))

  proof window_has_rows(self, goal, window, row, rows, start.x, period)
  @read_period(band, rows, start.x, period, edit rest, proof_only(goal[row * stride..]))
  proof window_has_rows(self, sheet, window, row, rows, start.x, period)
  row + count
}

// Repeats a row's first period along it, and copies it to its twins.
inline fn Expander.finish_row(
  self,
  window: Window,
  row: Int,
  edit sheet: [Color],
  stride: Size,
  goal: ProofOnly<Goal>,
) {
  proved require 0 <= row < window.height, window.width > 0, @has_done(sheet, window, stride, row)
  proved require sheet.size == goal.size, @shows_window(goal, window, stride)
  proved require @shows_row(
    sheet,
    row * stride,
    window.x,
    window.y + row,
    min(window.width, @folding.lattice.width),
  )
  claim nears(sheet, old sheet, goal) and @has_done(sheet, window, stride, row + 1)

  (at, period) = (row * stride, @folding.lattice.width)
  edit line = sheet[at..at + window.width]
  spec wanted = goal[at..at + window.width]
  proof line_has_period(self, wanted, window.x, window.y + row)
  repeat_start(edit line, period, proof_only(wanted))
  if @has_twins(window) { @copy_to_twins(window, row, edit sheet, stride, goal) }
}

// Returns where a motion takes the start of a row, measured from the window's corner.
inline fn Window.image(self, motion: Motion, row: Int) -> Vector {
  claim if motion.is_rigid() {
    result.spot() == motion.image(spot(@x, @y + row)).minus(spot(@x, @y))
  }

  image = motion.apply(Vector { x: @x, y: @y + row })
  Vector { x: image.x - @x, y: image.y - @y }
}

// It's only asked of the rows in the window's first period, so the identity needn't be tried.
fn Expander.has_twin_above(self, window: Window, row: Int) -> Bool {
  claim if result {
    any motion in @folding.row_motions { @twin(motion, window, row) < row }
  }

  height = @folding.lattice.height
  for motion in @folding.row_motions[1..] {
    y = window.image(motion, row).y
    proof groups.row_is_remainder(@folding.lattice, y, y.floor_div(height))
    if y.floor_mod(height) < row { return true }
  }

  false
}

simd fn Expander.copy_to_twins(
  self,
  window: Window,
  row: Int,
  edit sheet: [Color],
  stride: Size,
  goal: ProofOnly<Goal>,
) {
  proved require 0 <= row < window.height,
    @has_twins(window),
    @shows_line(sheet, window, stride, row)
  proved require sheet.size == goal.size, @shows_window(goal, window, stride)
  claim nears(sheet, old sheet, goal) and every motion in @folding.row_motions {
    @shows_courses(sheet, window, stride, row, window.height, @twin(motion, window, row))
  }

  var seen = [-1; 4]
  for i, motion in @folding.row_motions {
    invariant nears(sheet, old sheet, goal)
    invariant every y in seen { @shows_courses(sheet, window, stride, row, window.height, y) }
    invariant every k in 0..i {
      @shows_courses(
        sheet,
        window,
        stride,
        row,
        window.height,
        @twin(@folding.row_motions[k], window, row),
      )
    }

    image = window.image(motion, row)
    first = @folding.lattice.reduce(image)
    proof groups.reduced_row(@folding.lattice, image.spot())
    if seen.has(first.y) { continue }
    seen[i] = first.y
    proof lines_stay(self, sheet, old sheet, goal, window, stride)
    @copy_to_courses(window, row, motion, first, edit sheet, stride, goal)
  }
}

// Copies a row to the one that a motion takes it to, at `first`, and to that one's later periods.
inline fn Expander.copy_to_courses(
  self,
  window: Window,
  row: Int,
  motion: Motion,
  first: Vector,
  edit sheet: [Color],
  stride: Size,
  goal: ProofOnly<Goal>,
) {
  spec offset = motion.image(spot(window.x, window.y + row)).minus(spot(window.x, window.y))
  proved require @folding.row_motions.has(motion), first.spot() == @folding.lattice.reduced(offset)
  proved require 0 <= row < window.height,
    @has_twins(window),
    @shows_line(sheet, window, stride, row)
  proved require sheet.size == goal.size, @shows_window(goal, window, stride)
  claim nears(sheet, old sheet, goal)
    and @shows_courses(sheet, window, stride, row, window.height, first.y)

  lattice = @folding.lattice
  var x = first.x, y = first.y
  proof groups.cell_is_reduced(lattice, first.spot())
  while y < window.height {
    invariant 0 <= x < lattice.width and y >= 0 and lattice.reduced(spot(x, y)) == first.spot()
    invariant nears(sheet, old sheet, goal)
      and @shows_courses(sheet, window, stride, row, y, first.y)

    if y > row {
      @copy_to_row(window, row, motion, x, y, edit sheet, stride, goal)
    }

    slid = x + lattice.shift
    next_x = if slid < lattice.width { slid } else { slid - lattice.width }
    proof next_course(lattice, x, y, next_x)
    proof groups.reduced_row(lattice, spot(x, y))
    (x, y) = (next_x, y + lattice.height)
  }
}

// Copies a row to row y, where the motion takes its first pixel to column x.
inline fn Expander.copy_to_row(
  self,
  window: Window,
  row: Int,
  motion: Motion,
  x: Int,
  y: Int,
  edit sheet: [Color],
  stride: Size,
  goal: ProofOnly<Goal>,
) {
  spec offset = motion.image(spot(window.x, window.y + row)).minus(spot(window.x, window.y))
  proved require @folding.row_motions.has(motion),
    @folding.lattice.reduced(spot(x, y)) == @folding.lattice.reduced(offset)
  proved require 0 <= row < y < window.height,
    0 <= x < @folding.lattice.width <= window.width,
    @shows_line(sheet, window, stride, row)
  proved require sheet.size == goal.size, @shows_window(goal, window, stride)
  claim nears(sheet, old sheet, goal) and @shows_line(sheet, window, stride, y)

  (start, at) = (row * stride, y * stride)
  prove @shows_line(goal, window, stride, y) and motion.suits(@folding.patch.group.tiling)
  spec wanted = goal[at..at + window.width]
  proof twin_is_slid_copy(
    self,
    wanted,
    sheet[start..start + window.width],
    window,
    motion,
    row,
    x,
    y,
  )
  sheet.edit_split(at, (above, below) => {
    from = above[start..start + window.width]
    copy_slid(from, edit below[..window.width], x, motion.right.x, @folding.lattice.width)
  })

  prove sheet[at..at + window.width] == wanted
}

// Copies a row that repeats every `period` pixels, so that its first pixel lands at `x`, and the
// others follow in a direction of 1 or -1.
inline fn copy_slid(from: [Color], edit to: [Color], x: Int, direction: Int, period: Side) {
  claim every goal: Goal {
    if is_slid_copy(goal, from, x, direction, period)
        and direction.abs() == 1
        and from.size == to.size
        and goal.size == to.size
        and 0 <= x < period <= to.size {
      to == goal
    }
  }

  if direction > 0 {
    pixels.copy_forward(from[period - x..period], edit to[..x])
    pixels.copy_forward(from[..to.size - x], edit to[x..])
  } else {
    end = x + 1 + (to.size - x - 1).round_down(period)
    pixels.copy_reversed(from[..end], edit to[..end])
    pixels.copy_reversed(from[period - (to.size - end)..period], edit to[end..])
  }
}

// Fills a row with copies of its first `period` pixels, doubling what's done at each step.
simd fn repeat_start(edit row: [Color], period: Side, goal: ProofOnly<Goal>) {
  proved require row.size == goal.size,
    has_period(goal, period),
    every i in 0..min(period, row.size) { row[i] == goal[i] }
  claim row == goal

  var done: Int = period
  while done < row.size {
    decreases row.size - done

    count = min(done, row.size - done)
    pixels.copy_forward(row[..done][..count], edit row[done..][..count])
    done += count
  }
}
