// Each row of a window is either read from the patch, or copied from a twin that was.

part of sheet

spec fn Expander.twin(self, motion: Motion, window: Window, row: Int) -> Int {
  groups.twin_row(motion, @folding.lattice, window.y, row)
}

spec fn Expander.are_twins(self, window: Window, row: Int, other: Int) -> Bool {
  any motion in @folding.row_motions {
    @twin(motion, window, row) == @folding.lattice.row_of(other)
  }
}

// Whether a row has to be finished once the first `done` have been dealt with.
spec fn Expander.is_due(self, window: Window, done: Int, row: Int) -> Bool {
  row < done
    or (window.width >= @folding.lattice.width
      and any above in 0..done { @are_twins(window, above, row) })
}

spec fn Expander.has_done(self, sheet: [Color], window: Window, stride: Int, done: Int) -> Bool {
  opaque

  every row in 0..window.height {
    not @is_due(window, done, row) or @shows_line(sheet, window, stride, row)
  }
}

proof fn lines_stay(
  expander: Expander,
  after: [Color],
  before: [Color],
  goal: [Color],
  window: Window,
  stride: Int,
) {
  require nears(after, before, goal), expander.shows_window(goal, window, stride)
  claim every row in 0..window.height {
    expander.shows_line(after, window, stride, row)
      or not expander.shows_line(before, window, stride, row)
  }
}

proof fn done_stays(
  expander: Expander,
  after: [Color],
  before: [Color],
  goal: [Color],
  window: Window,
  stride: Int,
  done: Int,
) {
  require nears(after, before, goal), expander.shows_window(goal, window, stride)
  require expander.has_done(before, window, stride, done)
  claim expander.has_done(after, window, stride, done)
}

proof fn row_is_its_own_twin(expander: Expander, window: Window, row: Int) {
  claim expander.twin(groups.identity, window, row) == expander.folding.lattice.row_of(row)
}

proof fn twins_join(
  expander: Expander,
  window: Window,
  first: Motion,
  from: Int,
  second: Motion,
  to: Int,
) {
  require expander.folding.row_motions.has(first), expander.folding.row_motions.has(second)
  require expander.twin(first, window, from) == expander.twin(second, window, to)
  claim expander.are_twins(window, from, to)

  Folding { row_motions, lattice, .. } = expander.folding
  groups.twins_of_twins(row_motions, lattice, first, second, window.y, from, to)
}

// The twins of a row are also those of any twin of it.
proof fn twins_are_shared(expander: Expander, window: Window, up: Motion, row: Int, other: Int) {
  require expander.folding.row_motions.has(up), expander.are_twins(window, row, other)
  claim expander.are_twins(window, expander.twin(up, window, row), other)

  (motions, lattice) = (expander.folding.row_motions, expander.folding.lattice)
  above = expander.twin(up, window, row)
  twins_join(expander, window, groups.identity, above, up, row)
  out = motions.first_where(motion => expander.twin(motion, window, row) == lattice.row_of(other))
    else up
  twins_join(expander, window, groups.identity, other, out, row)
  first = motions.first_where(motion => expander.twin(motion, window, above) == lattice.row_of(row))
    else up
  second = motions.first_where(
    motion => expander.twin(motion, window, other) == lattice.row_of(row)
  ) else up
  twins_join(expander, window, first, above, second, other)
}

proof fn twin_is_done(expander: Expander, sheet: [Color], window: Window, stride: Int, row: Int) {
  require expander.has_done(sheet, window, stride, row),
    window.width >= expander.folding.lattice.width
  require any motion in expander.folding.row_motions { expander.twin(motion, window, row) < row }
  claim expander.has_done(sheet, window, stride, row + 1)

  up = expander.folding.row_motions.first_where(motion => expander.twin(motion, window, row) < row)
    else groups.identity
  twins_are_shared(expander, window, up, row, row)
}

proof fn all_are_done(expander: Expander, sheet: [Color], window: Window, stride: Int, done: Int) {
  spec lattice = expander.folding.lattice

  require expander.has_done(sheet, window, stride, done)
  require done >= window.height or (done >= lattice.height and window.width >= lattice.width)

  claim expander.shows_window(sheet, window, stride)

  prove every row in 0..window.height { expander.is_due(window, done, row) } by {
    row_is_its_own_twin(expander, window, lattice.row_of(row))
  }
}

// The rows of a window from `row` on are rows of the cell, from where the first one starts.
proof fn window_has_rows(
  expander: Expander,
  sheet: [Color],
  window: Window,
  row: Int,
  rows: Rows,
  x: Int,
  size: Int,
) {
  require expander.is_slid(x, rows.y, window.x, window.y + row),
    0 <= row,
    row * rows.stride <= sheet.size
  claim expander.shows(sheet[row * rows.stride..], rows, x, size)
    == every at in row..row + rows.count {
      expander.shows_row(sheet, at * rows.stride, window.x, window.y + at, size)
    }

  rest = sheet[row * rows.stride..]
  prove every at in row..row + rows.count {
    expander.shows_row(rest, (at - row) * rows.stride, x, rows.y + (at - row), size)
      == expander.shows_row(sheet, at * rows.stride, window.x, window.y + at, size)
  } by {
    window_has_row(expander, sheet, window, row, rows, x, size, at - row)
  }
}

proof fn window_has_row(
  expander: Expander,
  sheet: [Color],
  window: Window,
  row: Int,
  rows: Rows,
  x: Int,
  size: Int,
  down: Int,
) {
  require expander.is_slid(x, rows.y, window.x, window.y + row),
    0 <= row,
    row * rows.stride <= sheet.size,
    down >= 0
  claim expander.shows_row(sheet[row * rows.stride..], down * rows.stride, x, rows.y + down, size)
    == expander.shows_row(sheet, (row + down) * rows.stride, window.x, window.y + row + down, size)

  slid_rows_are_alike(
    expander,
    sheet,
    (row + down) * rows.stride,
    x,
    rows.y,
    window.x,
    window.y + row,
    down,
    size,
  )
}

spec fn has_period(line: [Color], period: Int) -> Bool {
  period > 0 and every i in period..line.size { line[i] == line[i - period] }
}

proof fn line_has_period(expander: Expander, line: [Color], x: Int, y: Int) {
  spec width = expander.folding.lattice.width

  require expander.shows_row(line, 0, x, y, line.size)

  claim has_period(line, width)

  prove every i in width..line.size { line[i] == line[i - width] } by {
    row_repeats(expander, x + i - width, y, 1)
  }
}

// Whether `to` has the pixels of `from`, which repeats, in a direction of 1 or -1 from position x.
spec fn is_slid_copy(to: [Color], from: [Color], x: Int, direction: Int, period: Int) -> Bool {
  every i in 0..to.size {
    every k in 0..from.size {
      if (k - signed(direction, i - x)) % period == 0 { to[i] == from[k] }
    }
  }
}

proof fn twin_is_slid_copy(
  expander: Expander,
  to: [Color],
  from: [Color],
  window: Window,
  motion: Motion,
  row: Int,
  x: Int,
  y: Int,
) {
  spec lattice = expander.folding.lattice
  spec image = motion.image(spot(window.x, window.y + row))

  require expander.folding.row_motions.has(motion)
  require expander.shows_row(from, 0, window.x, window.y + row, from.size)
  require expander.shows_row(to, 0, window.x, window.y + y, to.size)
  require lattice.reduced(spot(x, y)) == lattice.reduced(image.minus(spot(window.x, window.y)))

  claim is_slid_copy(to, from, x, motion.right.x, lattice.width)

  prove every i in 0..to.size {
    every k in 0..from.size {
      if (k - signed(motion.right.x, i - x)) % lattice.width == 0 { to[i] == from[k] }
    }
  } by {
    steps = signed(motion.right.x, i - x)
    row_repeats(expander, window.x + steps, window.y + row, (k - steps) / lattice.width)
    twin_has_color(expander, window, motion, row, x, y, i)
  }
}

proof fn twin_has_color(
  expander: Expander,
  window: Window,
  motion: Motion,
  row: Int,
  x: Int,
  y: Int,
  i: Int,
) {
  spec lattice = expander.folding.lattice
  spec corner = spot(window.x, window.y)
  spec offset = motion.image(spot(window.x, window.y + row)).minus(corner)
  spec source = spot(window.x + signed(motion.right.x, i - x), window.y + row)

  require expander.folding.row_motions.has(motion),
    lattice.reduced(spot(x, y)) == lattice.reduced(offset)

  claim expander.color(window.x + i, window.y + y) == expander.color(source.x, source.y)

  group = expander.folding.patch.group
  step = corner.plus(spot(i - x, 0))
  prove motion.suits(group.tiling) and motion.right.y == 0
  prove motion.image(source) == offset.plus(step)
  patch.related_share_an_index(group, source, motion.image(source))
  folding.slid_has_same_index(group, offset, step)
  folding.slid_has_same_index(group, spot(x, y), step)
}

proof fn next_course(lattice: Lattice, x: Int, y: Int, next_x: Int) {
  require next_x == x + lattice.shift or next_x == x + lattice.shift - lattice.width
  claim lattice.reduced(spot(next_x, y + lattice.height)) == lattice.reduced(spot(x, y))
  claim every row in y + 1..y + lattice.height { lattice.row_of(row) != lattice.row_of(y) }

  groups.slide_is_ignored(lattice, spot(x, y), if next_x == x + lattice.shift { 0 } else { -1 }, 1)
}

// Whether each row that's after `row`, before `end` and over this row of the cell is finished.
spec fn Expander.shows_courses(
  self,
  sheet: [Color],
  window: Window,
  stride: Int,
  row: Int,
  end: Int,
  cell_row: Int,
) -> Bool {
  every y in row + 1..min(end, window.height) {
    @folding.lattice.row_of(y) != cell_row or @shows_line(sheet, window, stride, y)
  }
}
