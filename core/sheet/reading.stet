// Reads rows of the cell from the patch, a run at a time. It leaves their blocks to sheet/squares.

part of sheet

// A square is loaded and transposed whole, however few of its rows are wanted. For fewer than this,
// it costs less to walk along each row's run.
const fewest_rows_for_squares = 3

// Rows of the cell from `y` on, which go `stride` pixels apart in the sheet.
data Rows { y: Int, count: Int, stride: Size }

// Reads `size` pixels of each row, from `x` on. They may wrap around the cell's right edge.
fn Expander.read_period(
  self,
  band: Band,
  rows: Rows,
  x: Int,
  size: Int,
  edit sheet: [Color],
  goal: ProofOnly<Goal>,
) {
  proved require @has_band(band, rows), sheet.size == goal.size, @shows(goal, rows, x, size)
  proved require size >= 0, x < @folding.lattice.width
  claim nears(sheet, old sheet, goal) and @shows(sheet, rows, x, size)

  first_part = min(size, @folding.lattice.width - x)
  @read_columns(band, rows, x, x + first_part, edit sheet, goal)
  if first_part < size {
    edit rest = sheet[first_part..]
    proof next_period_is_alike(self, goal[first_part..], rows, size - first_part)
    @read_columns(band, rows, 0, size - first_part, edit rest, proof_only(goal[first_part..]))
  }
}

// Whether the band's blocks, if it has any, have all these rows.
spec fn Expander.has_band(self, band: Band, rows: Rows) -> Bool {
  every block in band.blocks { @has_block(block, band.top, rows) }
}

spec fn Expander.has_block(self, block: Block, top: Int, rows: Rows) -> Bool {
  block.is_right(@folding.patch.group, top) and top <= rows.y and rows.y + rows.count <= top + lanes
}

// Reads the cell's columns from `left` up to `right`: by squares where they're in the band's
// blocks, and elsewhere by runs.
fn Expander.read_columns(
  self,
  band: Band,
  rows: Rows,
  left: Int,
  right: Int,
  edit sheet: [Color],
  goal: ProofOnly<Goal>,
) {
  proved require @has_band(band, rows),
    sheet.size == goal.size,
    @shows(goal, rows, left, right - left)
  proved require left <= right
  claim nears(sheet, old sheet, goal) and @shows(sheet, rows, left, right - left)

  var done = left
  for block in band.blocks {
    run = block.run.unpacked().between(left, right)
    if run.size < lanes or rows.count < fewest_rows_for_squares { continue }
    @read_by_runs(rows, left, done, run.x, edit sheet, goal)
    part = Block { ..block, run: run.packed() }
    prove @has_block(part, band.top, rows)
    done = run.x + run.size
    @read_by_squares(part, band.top, rows, left, edit sheet, goal)
  }

  @read_by_runs(rows, left, done, right, edit sheet, goal)
}

// Reads the columns from `start` up to `end` into a sheet that begins at `left`.
simd fn Expander.read_by_runs(
  self,
  rows: Rows,
  left: Int,
  start: Int,
  end: Int,
  edit sheet: [Color],
  goal: ProofOnly<Goal>,
) {
  proved require left <= start, sheet.size == goal.size
  proved require @shows(goal, rows, left, max(start, end) - left),
    @shows(sheet, rows, left, start - left)
  claim nears(sheet, old sheet, goal) and @shows(sheet, rows, left, end - left)

  if start >= end { return }
  for row in 0..rows.count {
    invariant nears(sheet, old sheet, goal)
    invariant every done in 0..row {
      @shows_row(sheet, done * rows.stride, left, rows.y + done, end - left)
    }

    at = row * rows.stride + start - left
    @read_row_by_runs(start, rows.y + row, edit sheet[at..at + end - start])
  }
}

// Reads pixels of the cell from (x, y) on.
inline fn Expander.read_row_by_runs(self, x: Int, y: Int, edit line: [Color]) {
  require line.size <= @folding.lattice.width - x
  claim @shows_row(line, 0, x, y, line.size)

  runs = @folding.runs_from(Vector { x, y })
  var done: Size = 0
  for at, whole in runs {
    invariant done == (if at == 0 { 0 } else { folding.end_of(runs, at) - x })
    invariant done <= line.size and @shows_row(line, 0, x, y, done)

    run = whole.unpacked().between(x, x + line.size)
    read_run(@colors, run, edit line[done..done + run.size])
    done += run.size
    if done == line.size { return }
  }
}

inline fn read_run(colors: [Color], run: Run, edit out: [Color]) {
  proved require out.size == run.size
  claim every k in 0..out.size { colors.get(run.index_for(k)) == out[k] }

  if run.lowest_index() is some(start) {
    from = colors[start..start + run.size]
    if run.step > 0 {
      pixels.copy_forward(from, edit out)
    } else {
      pixels.copy_reversed(from, edit out)
    }

    return
  }

  var walk = run.walk_from(0)
  for at in 0..out.size {
    invariant walk.is_at(run, at)

    out[at] = colors[walk.index]
    walk.advance()
  }
}
