// Folds the whole plane onto the stored patch. Drawing, filling and expanding all go through this
// one table of runs, so they can't disagree about which pixels match.

import ./group { Group, Lattice, Motion, Vector }
import ./moves { Layout, Symmetry }
import ./patch { Patch, Stretch, along, is_stored }
import ./runs { PackedRun, Run }
import ./sizes { RepeatSize }
import ./tiling { spot }

// Row y of the lattice's cell has the runs from row_starts[y] up to row_starts[y + 1]. There are
// only a few for each row, so the table grows with the repeat's side, and not with its area.
pub type Folding {
  pub readonly layout: Layout,
  pub readonly size: RepeatSize,
  pub readonly lattice: Lattice,
  pub readonly patch: Patch,

  // The motions that take rows to rows. There are at most four.
  pub readonly row_motions: List<Motion>,

  // A motion that takes rows to columns, if there is one.
  pub readonly turn: Motion?,
  runs: List<PackedRun>,
  row_starts: List<u32>,
}

pub fn Folding.new(symmetry: Symmetry, width: Int, height: Int) -> Folding
    fails sizes.UnworkableSize {
  size = sizes.check(symmetry.size_rule, width, height)
  motions = Group(symmetry.moves, size)
  stored = Patch(motions)
  var table = List<PackedRun>(), row_starts: List<u32> = [0]
  for y in 0..motions.lattice.height {
    var x = 0
    while x < motions.lattice.width {
      stretch = patch.stretch_at(motions, Vector { x, y })
      add_runs(edit table, stored, stretch, y)
      x += stretch.size
    }

    row_starts.push(u32(table.size))
  }

  Folding {
    layout: symmetry.layout,
    size,
    lattice: motions.lattice,
    patch: stored,
    row_motions: motions.motions.filter(motion => motion.keeps_rows()),
    turn: motions.motions.first_where(motion => not motion.keeps_rows()),
    runs: table,
    row_starts,
  }
}

fn add_runs(edit table: List<PackedRun>, stored: Patch, stretch: Stretch, row: Int) {
  proved require stretch.is_right(stored.group, row)

  Stretch { x, size, source, direction } = stretch
  prove every k in 0..size { is_stored(stored.group, along(source.spot(), direction, k)) } by {
    patch.source_is_stored(stored.group, spot(x + k, row))
  }

  prove is_stored(stored.group, along(source.spot(), direction, 0))
  first = stored.index_of(source)
  if direction.y == 0 {
    table.push(Run { x, size, first, step: direction.x }.packed())
    return
  }

  var run = Run { x, size: 1, first, step: 1 }
  while run.x + run.size < x + size {
    invariant run.x >= x and run.size >= 1

    offset = run.x + run.size - x
    prove is_stored(stored.group, along(source.spot(), direction, offset))
    y = source.y + offset * direction.y
    index = stored.index_of(Vector { ..source, y })
    if not run.try_to_add(index) {
      table.push(run.packed())
      run = Run { x: x + offset, size: 1, first: index, step: 1 }
    } else if run.size >= 3 and size - offset > 8 {
      // If the last three pixels are in one trapezoid, the rest of their column there follows them.
      prove is_stored(stored.group, along(source.spot(), direction, offset - 2))
      steady = stored.steady_rows(Vector { ..source, y: y - 2 * direction.y }, direction.y)
      run.size += (steady - 3).clamp(0, size - offset - 1)
    }
  }

  table.push(run.packed())
}

// Returns the rows from `top` up to `bottom` that aren't beyond the edge of a border or a
// medallion.
pub fn Folding.clip_rows(self, top: Int, bottom: Int) -> (Int, Int) {
  if @layout.repeats_down { (top, bottom) } else { (max(top, 0), min(bottom, @size.height)) }
}

// Returns the part of a row, from `left` up to `right`, that isn't beyond the edge of a border or
// a medallion. If there's none, the two ends are equal.
pub fn Folding.clip(self, y: Int, left: Int, right: Int) -> (Int, Int) {
  if not @layout.repeats_down and not 0 <= y < @size.height { return (left, left) }
  if @layout.repeats_across { return (left, right) }
  start = max(left, 0)
  end = min(right, @size.width)
  if start < end { (start, end) } else { (left, left) }
}

// Returns the index in the patch of any pixel, or none if it's beyond the pattern's edge.
pub fn Folding.index_at(self, x: Int, y: Int) -> Int? {
  (left, right) = @clip(y, x, x + 1)
  if left == right { return none }
  pixel = @lattice.reduce(Vector { x, y })
  run = @run_holding(pixel)
  run.index(pixel.x - run.x)
}

// Returns the runs of a row of the cell, from left to right.
pub inline fn Folding.row(self, y: Int) -> [PackedRun] { @runs[@row_starts[y]..@row_starts[y + 1]] }

// Returns the whole of the run that has a pixel of the cell.
pub fn Folding.run_holding(self, pixel: Vector) -> Run { @runs[@run_at(pixel)].unpacked() }

// Visits the runs that make up `size` pixels of a row, from left to right. They start at a pixel
// of the cell, and may carry on past its right edge, so each run's x counts from `start`.
pub inline fn Folding.each_run(self, start: Vector, size: Int, visit: fn(Run)) {
  var at = @run_at(start), x = start.x, done = 0
  while done < size {
    part = @runs[at].unpacked().between(x, x + size - done)
    visit(Run { ..part, x: done })
    done += part.size
    x += part.size
    at += 1
    if x == @lattice.width { (at, x) = (Int(@row_starts[start.y]), 0) }
  }
}

// Returns the position in the table of the run that holds a pixel of the cell.
fn Folding.run_at(self, pixel: Vector) -> Int {
  first: Int = @row_starts[pixel.y]
  first + @runs[first + 1..@row_starts[pixel.y + 1]].partition_point(run => run.x <= pixel.x)
}
