// A sheet is written in no simple order, and some pixels twice. So each step is given the finished
// sheet as its goal, and shows that it only writes what that has.

part of sheet

type Goal = List<Color>

// Whether each pixel is as it was, or as it should end up.
spec fn nears(after: [Color], before: [Color], goal: [Color]) -> Bool {
  after.size == before.size
    and after.size == goal.size
    and every i in 0..after.size { after[i] == before[i] or after[i] == goal[i] }
}

spec fn Expander.color(self, x: Int, y: Int) -> Color? {
  @colors.get(index_for(@folding.patch.group, spot(x, y)))
}

// Whether `size` pixels from position `at` on are those of the pattern from (x, y) on.
spec fn Expander.shows_row(self, sheet: [Color], at: Int, x: Int, y: Int, size: Int) -> Bool {
  every i in at..at + size { 0 <= i < sheet.size and sheet[i] == @color(x + i - at, y) }
}

// Whether the sheet starts with `size` pixels of each of these rows, from column x on.
spec fn Expander.shows(self, sheet: [Color], rows: Rows, x: Int, size: Int) -> Bool {
  every row in 0..rows.count { @shows_row(sheet, row * rows.stride, x, rows.y + row, size) }
}

spec fn Expander.shows_line(self, sheet: [Color], window: Window, stride: Int, row: Int) -> Bool {
  @shows_row(sheet, row * stride, window.x, window.y + row, window.width)
}

spec fn Expander.shows_window(self, sheet: [Color], window: Window, stride: Int) -> Bool {
  every row in 0..window.height { @shows_line(sheet, window, stride, row) }
}

// Whether two stretches of the pattern's rows have the same colors, as far as they go.
spec fn Expander.is_slid(self, x: Int, y: Int, other_x: Int, other_y: Int) -> Bool {
  every step: Spot {
    @color(x + step.x, y + step.y) == @color(other_x + step.x, other_y + step.y)
  }
}

proof fn reduced_is_slid(expander: Expander, a: Spot, b: Spot) {
  spec group = expander.folding.patch.group

  require group.lattice.reduced(a) == group.lattice.reduced(b)

  claim expander.is_slid(a.x, a.y, b.x, b.y)

  prove every step: Spot {
    index_for(group, a.plus(step)) == index_for(group, b.plus(step))
  } by {
    folding.slid_has_same_index(group, a, step)
    folding.slid_has_same_index(group, b, step)
  }
}

proof fn row_repeats(expander: Expander, x: Int, y: Int, periods: Int) {
  spec lattice = expander.folding.lattice
  claim expander.color(x + periods * lattice.width, y) == expander.color(x, y)

  groups.slide_is_ignored(lattice, spot(x, y), periods, 0)
  folding.reduced_has_same_index(expander.folding.patch.group, spot(x, y))
}

proof fn slid_rows_are_alike(
  expander: Expander,
  sheet: [Color],
  at: Int,
  x: Int,
  y: Int,
  other_x: Int,
  other_y: Int,
  row: Int,
  size: Int,
) {
  require expander.is_slid(x, y, other_x, other_y)
  claim expander.shows_row(sheet, at, x, y + row, size)
    == expander.shows_row(sheet, at, other_x, other_y + row, size)

  prove every i in at..at + size {
    expander.color(x + i - at, y + row) == expander.color(other_x + i - at, other_y + row)
  } by {
    step = spot(i - at, row)
    prove expander.color(x + step.x, y + step.y)
      == expander.color(other_x + step.x, other_y + step.y)
  }
}

proof fn next_period_is_alike(expander: Expander, sheet: [Color], rows: Rows, size: Int) {
  spec width = expander.folding.lattice.width
  claim expander.shows(sheet, rows, 0, size) == expander.shows(sheet, rows, width, size)

  groups.slide_is_ignored(expander.folding.lattice, spot(0, rows.y), 1, 0)
  reduced_is_slid(expander, spot(0, rows.y), spot(width, rows.y))
  prove every row in 0..rows.count {
    expander.shows_row(sheet, row * rows.stride, 0, rows.y + row, size)
      == expander.shows_row(sheet, row * rows.stride, width, rows.y + row, size)
  } by {
    slid_rows_are_alike(expander, sheet, row * rows.stride, 0, rows.y, width, rows.y, row, size)
  }
}

// Whether the goal starts with the square's rows, apart from the first `skipped`.
spec fn has_square(
  goal: [Color],
  square: [Lanes; lanes],
  skipped: Int,
  stride: Int,
  count: Int,
) -> Bool {
  every row in 0..count {
    0 <= skipped + row < lanes and every i in row * stride..row * stride + lanes {
      goal.get(i) == unpacked(square[skipped + row][i - row * stride])
    }
  }
}

spec fn is_square(square: [Lanes; lanes], colors: [Color], block: Block, at: Int) -> Bool {
  every i in 0..lanes {
    every k in 0..lanes {
      colors.get(block.run.unpacked().index_for(at + k) + if block.lean > 0 { i } else { -i })
        == unpacked(square[i][k])
    }
  }
}

proof fn square_is_in_goal(
  expander: Expander,
  goal: [Color],
  square: [Lanes; lanes],
  block: Block,
  top: Int,
  rows: Rows,
  at: Int,
) {
  require expander.has_block(block, top, rows), 0 <= at <= block.run.size - lanes
  require is_square(square, expander.colors, block, at),
    expander.shows(goal, rows, block.run.x + at, lanes)
  claim has_square(goal, square, rows.y - top, rows.stride, rows.count)

  prove every row in 0..rows.count {
    every i in row * rows.stride..row * rows.stride + lanes {
      goal.get(i) == unpacked(square[rows.y - top + row][i - row * rows.stride])
    }
  } by {
    (k, down) = (i - row * rows.stride, rows.y - top + row)
    index = block.run.unpacked().index_for(at + k) + signed(block.lean, down)
    prove expander.shows_row(goal, row * rows.stride, block.run.x + at, rows.y + row, lanes)
    prove index_for(expander.folding.patch.group, spot(block.run.x + at + k, rows.y + row)) == index
  }
}

proof fn square_is_written(
  expander: Expander,
  sheet: [Color],
  goal: [Color],
  square: [Lanes; lanes],
  skipped: Int,
  rows: Rows,
  x: Int,
) {
  require has_square(goal, square, skipped, rows.stride, rows.count)
  require has_square(sheet, square, skipped, rows.stride, rows.count)
  require expander.shows(goal, rows, x, lanes)
  claim expander.shows(sheet, rows, x, lanes)
}
