// Each row of a window is either read from the patch, or copied from a twin that was.

part of sheet

spec fn Pattern.twin(self, motion: Motion, window: Window, row: Int) -> Int {
  groups.twin_row(motion, @folding.lattice, window.y, row)
}

spec fn Pattern.are_twins(self, window: Window, row: Int, other: Int) -> Bool {
  any motion in @folding.row_motions {
    @twin(motion, window, row) == @folding.lattice.row_of(other)
  }
}

// Whether a row has to be finished once the first `done` have been dealt with.
spec fn Pattern.is_due(self, window: Window, done: Int, row: Int) -> Bool {
  row < done
    or (window.width >= @folding.lattice.width
      and any above in 0..done { @are_twins(window, above, row) })
}

spec fn Pattern.has_done(self, sheet: [Color], window: Window, stride: Int, done: Int) -> Bool {
  opaque

  every row in 0..window.height {
    not @is_due(window, done, row) or @shows_line(sheet, window, stride, row)
  }
}

proof fn lines_stay(
  pattern: Pattern,
  after: [Color],
  before: [Color],
  goal: [Color],
  window: Window,
  stride: Int,
) {
  require nears(after, before, goal), pattern.shows_window(goal, window, stride)
  claim every row in 0..window.height {
    pattern.shows_line(after, window, stride, row)
      or not pattern.shows_line(before, window, stride, row)
  }
}

proof fn done_stays(
  pattern: Pattern,
  after: [Color],
  before: [Color],
  goal: [Color],
  window: Window,
  stride: Int,
  done: Int,
) {
  require nears(after, before, goal), pattern.shows_window(goal, window, stride)
  require pattern.has_done(before, window, stride, done)
  claim pattern.has_done(after, window, stride, done)
}

proof fn row_is_its_own_twin(pattern: Pattern, window: Window, row: Int) {
  claim pattern.twin(groups.identity, window, row) == pattern.folding.lattice.row_of(row)
}

proof fn twins_join(
  pattern: Pattern,
  window: Window,
  first: Motion,
  from: Int,
  second: Motion,
  to: Int,
) {
  require pattern.folding.row_motions.has(first), pattern.folding.row_motions.has(second)
  require pattern.twin(first, window, from) == pattern.twin(second, window, to)
  claim pattern.are_twins(window, from, to)

  Folding { row_motions, lattice, .. } = pattern.folding
  groups.twins_of_twins(row_motions, lattice, first, second, window.y, from, to)
}

// The twins of a row are also those of any twin of it.
proof fn twins_are_shared(pattern: Pattern, window: Window, up: Motion, row: Int, other: Int) {
  require pattern.folding.row_motions.has(up), pattern.are_twins(window, row, other)
  claim pattern.are_twins(window, pattern.twin(up, window, row), other)

  (motions, lattice) = (pattern.folding.row_motions, pattern.folding.lattice)
  above = pattern.twin(up, window, row)
  twins_join(pattern, window, groups.identity, above, up, row)
  out = motions.first_where(motion => pattern.twin(motion, window, row) == lattice.row_of(other))
    else up
  twins_join(pattern, window, groups.identity, other, out, row)
  first = motions.first_where(motion => pattern.twin(motion, window, above) == lattice.row_of(row))
    else up
  second = motions.first_where(motion => pattern.twin(motion, window, other) == lattice.row_of(row))
    else up
  twins_join(pattern, window, first, above, second, other)
}

proof fn twin_is_done(pattern: Pattern, sheet: [Color], window: Window, stride: Int, row: Int) {
  require pattern.has_done(sheet, window, stride, row),
    window.width >= pattern.folding.lattice.width
  require any motion in pattern.folding.row_motions { pattern.twin(motion, window, row) < row }
  claim pattern.has_done(sheet, window, stride, row + 1)

  up = pattern.folding.row_motions.first_where(motion => pattern.twin(motion, window, row) < row)
    else groups.identity
  twins_are_shared(pattern, window, up, row, row)
}

proof fn all_are_done(pattern: Pattern, sheet: [Color], window: Window, stride: Int, done: Int) {
  spec lattice = pattern.folding.lattice

  require pattern.has_done(sheet, window, stride, done)
  require done >= window.height or (done >= lattice.height and window.width >= lattice.width)

  claim pattern.shows_window(sheet, window, stride)

  prove every row in 0..window.height { pattern.is_due(window, done, row) } by {
    row_is_its_own_twin(pattern, window, lattice.row_of(row))
  }
}

// The rows of a window from `row` on are rows of the cell, from where the first one starts.
proof fn window_has_rows(
  pattern: Pattern,
  sheet: [Color],
  window: Window,
  row: Int,
  rows: Rows,
  x: Int,
  size: Int,
) {
  require pattern.is_slid(x, rows.y, window.x, window.y + row),
    0 <= row,
    row * rows.stride <= sheet.size
  claim pattern.shows(sheet[row * rows.stride..], rows, x, size)
    == every at in row..row + rows.count {
      pattern.shows_row(sheet, at * rows.stride, window.x, window.y + at, size)
    }

  rest = sheet[row * rows.stride..]
  prove every at in row..row + rows.count {
    pattern.shows_row(rest, (at - row) * rows.stride, x, rows.y + (at - row), size)
      == pattern.shows_row(sheet, at * rows.stride, window.x, window.y + at, size)
  } by {
    window_has_row(pattern, sheet, window, row, rows, x, size, at - row)
  }
}

proof fn window_has_row(
  pattern: Pattern,
  sheet: [Color],
  window: Window,
  row: Int,
  rows: Rows,
  x: Int,
  size: Int,
  down: Int,
) {
  require pattern.is_slid(x, rows.y, window.x, window.y + row),
    0 <= row,
    row * rows.stride <= sheet.size,
    down >= 0
  claim pattern.shows_row(sheet[row * rows.stride..], down * rows.stride, x, rows.y + down, size)
    == pattern.shows_row(sheet, (row + down) * rows.stride, window.x, window.y + row + down, size)

  slid_rows_are_alike(
    pattern,
    sheet,
    (row + down) * rows.stride,
    x,
    rows.y,
    window.x,
    window.y + row,
    down,
    size,
  )
}

spec fn has_period(line: [Color], period: Int) -> Bool {
  period > 0 and every i in period..line.size { line[i] == line[i - period] }
}

proof fn line_has_period(pattern: Pattern, line: [Color], x: Int, y: Int) {
  spec width = pattern.folding.lattice.width

  require pattern.shows_row(line, 0, x, y, line.size)

  claim has_period(line, width)

  prove every i in width..line.size { line[i] == line[i - width] } by {
    row_repeats(pattern, x + i - width, y, 1)
  }
}

// Whether `to` has the pixels of `from`, which repeats, in a direction of 1 or -1 from position x.
spec fn is_slid_copy(to: [Color], from: [Color], x: Int, direction: Int, period: Int) -> Bool {
  every i in 0..to.size {
    every k in 0..from.size {
      if (k - signed(direction, i - x)) % period == 0 { to[i] == from[k] }
    }
  }
}

proof fn twin_is_slid_copy(
  pattern: Pattern,
  to: [Color],
  from: [Color],
  window: Window,
  motion: Motion,
  row: Int,
  x: Int,
  y: Int,
) {
  spec lattice = pattern.folding.lattice
  spec image = motion.image(spot(window.x, window.y + row))

  require pattern.folding.row_motions.has(motion)
  require pattern.shows_row(from, 0, window.x, window.y + row, from.size)
  require pattern.shows_row(to, 0, window.x, window.y + y, to.size)
  require lattice.reduced(spot(x, y)) == lattice.reduced(image.minus(spot(window.x, window.y)))

  claim is_slid_copy(to, from, x, motion.right.x, lattice.width)

  prove every i in 0..to.size {
    every k in 0..from.size {
      if (k - signed(motion.right.x, i - x)) % lattice.width == 0 { to[i] == from[k] }
    }
  } by {
    steps = signed(motion.right.x, i - x)
    row_repeats(pattern, window.x + steps, window.y + row, (k - steps) / lattice.width)
    twin_has_color(pattern, window, motion, row, x, y, i)
  }
}

proof fn twin_has_color(
  pattern: Pattern,
  window: Window,
  motion: Motion,
  row: Int,
  x: Int,
  y: Int,
  i: Int,
) {
  spec lattice = pattern.folding.lattice
  spec corner = spot(window.x, window.y)
  spec offset = motion.image(spot(window.x, window.y + row)).minus(corner)
  spec source = spot(window.x + signed(motion.right.x, i - x), window.y + row)

  require pattern.folding.row_motions.has(motion),
    lattice.reduced(spot(x, y)) == lattice.reduced(offset)

  claim pattern.color(window.x + i, window.y + y) == pattern.color(source.x, source.y)

  group = pattern.folding.patch.group
  step = corner.plus(spot(i - x, 0))
  prove motion.suits(group.pattern) and motion.right.y == 0
  prove motion.image(source) == offset.plus(step)
  patch.related_share_an_index(group, source, motion.image(source))
  folding.slid_has_same_index(group, offset, step)
  folding.slid_has_same_index(group, spot(x, y), step)
}

proof fn next_course(lattice: Lattice, x: Int, y: Int, next_x: Int) {
  require next_x == x + lattice.shift or next_x == x + lattice.shift - lattice.width
  claim lattice.reduced(spot(next_x, y + lattice.height)) == lattice.reduced(spot(x, y))
  claim every row in y + 1..y + lattice.height { lattice.row_of(row) != lattice.row_of(y) }

  groups.slide_is_ignored(lattice, spot(x, y), if next_x == x + lattice.shift { 0 } else { -1 }, 1)
}

// Whether each row that's after `row`, before `end` and over this row of the cell is finished.
spec fn Pattern.shows_courses(
  self,
  sheet: [Color],
  window: Window,
  stride: Int,
  row: Int,
  end: Int,
  cell_row: Int,
) -> Bool {
  every y in row + 1..min(end, window.height) {
    @folding.lattice.row_of(y) != cell_row or @shows_line(sheet, window, stride, y)
  }
}
