// Folds the whole plane onto the stored patch. Drawing, filling and expanding all go through this
// one table of runs, so they can't disagree about which pixels match.

import ./group as groups { Group, Lattice, Motion, Vector, signed }
import ./moves { Layout, Symmetry, supports }
import ./patch { Patch, Stretch, along, index_for, is_steady_column, is_stored, place }
import ./runs { PackedRun, Run, slot_of }
import ./sizes { RepeatSize }
import ./tiling { Spot, Tiling, spot }

part proofs/folding

// Row y of the lattice's cell has the runs from row_starts[y] up to row_starts[y + 1]. There are
// only a few for each row, so the table grows with the repeat's side, and not with its area.
pub type Folding {
  pub readonly layout: Layout,
  pub readonly size: RepeatSize,
  pub readonly lattice: Lattice,
  pub readonly patch: Patch,

  // The motions that take rows to rows. There are at most four.
  pub readonly row_motions: List<Motion>,

  // A motion that takes rows to columns, if there is one.
  pub readonly turn: Motion?,
  runs: List<PackedRun>,
  row_starts: List<u32>,
}
  claim @lattice == @patch.group.lattice
  claim every motion in @row_motions { motion.right.y == 0 and motion.suits(@patch.group.tiling) }
  claim @row_motions.has(groups.identity) and groups.are_rows_closed(@row_motions, @lattice)
  claim @size.width == @patch.group.tiling.width and @size.height == @patch.group.tiling.height
  claim supports(@patch.group.tiling.moves, @size.width, @size.height)
  claim every move in @patch.group.tiling.moves {
    not move.leaves(@layout) and not move.upends(@layout)
  }
  claim @row_starts.size == @lattice.height + 1 and are_rows(@runs, @row_starts, @patch.group)

// Whether a pixel isn't beyond the edge of a border or a medallion.
pub spec fn Folding.has(self, x: Int, y: Int) -> Bool {
  (@layout is :wallpaper | :border or 0 <= x < @size.width)
    and (@layout is :wallpaper | :upright_border or 0 <= y < @size.height)
}

pub fn Folding.new(symmetry: Symmetry, width: Int, height: Int) -> Folding
    fails sizes.UnworkableSize {
  claim never panics
  claim succeeds == supports(symmetry.moves, width, height)
  claim if fails sizes.UnworkableSize(refusal) {
    refusal.nearest == sizes.nearest(symmetry.size_rule, width, height)
  }

  claim if succeeds {
    result.layout == symmetry.layout
      and result.size.width == width
      and result.size.height == height
      and result.patch.group.tiling == Tiling { moves: symmetry.moves, width, height }
  }

  size = sizes.check(symmetry.size_rule, width, height)
  group = Group(symmetry.moves, size)
  stored = Patch(group)
  var table = List<PackedRun>(), row_starts: List<u32> = [0]
  for y in 0..group.lattice.height {
    invariant row_starts.size == y + 1 and row_starts[y] == table.size and table.size <= y << 15
    invariant are_rows(table, row_starts, group)

    add_row(edit table, group, stored, y)

    row_starts.push(u32(table.size))
  }

  row_motions = group.motions.filter(motion => motion.keeps_rows())
  proof groups.same_rows_are_closed(row_motions, group.motions, group.lattice)
  Folding {
    layout: symmetry.layout,
    size,
    lattice: group.lattice,
    patch: stored,
    row_motions,
    turn: group.motions.first_where(motion => not motion.keeps_rows()),
    runs: table,
    row_starts,
  }
}

fn add_row(edit table: List<PackedRun>, group: Group, stored: Patch, y: Int) {
  proved require identical(stored.group, group), 0 <= y < group.lattice.height
  claim never panics
  claim (old table).is_prefix_of(table) and table.size <= old table.size + group.lattice.width
  claim is_row(table[old table.size..], group, y, group.lattice.width)

  var x = 0
  while x < group.lattice.width {
    stretch = patch.stretch_at(group, Vector { x, y })
    add_runs(edit table, stored, stretch, proof_only(Row { y, start: old table.size }))
    x += stretch.size
  }
}

// Which row of the cell is being added to the table, and where its runs start.
spec data Row { y: Int, start: Size }

fn add_runs(edit table: List<PackedRun>, stored: Patch, stretch: Stretch, row: ProofOnly<Row>) {
  spec group = stored.group
  proved require stretch.is_right(group, row.y)
  proved require row.start <= table.size and is_row(table[row.start..], group, row.y, stretch.x)
  claim never panics
  claim (old table).is_prefix_of(table) and table.size <= old table.size + stretch.size
  claim is_row(table[row.start..], group, row.y, stretch.x + stretch.size)

  Stretch { x, size, source, direction } = stretch
  proof stretch_has_index(stretch, group, row.y, 0)
  first = stored.index_of(source)
  if direction.y == 0 {
    level = Run { x, size, first, step: direction.x }
    proof level_stretch_is_a_run(stretch, level, group, row.y)
    add_run(edit table, level, row, proof_only(group))
    return
  }

  var run = Run { x, size: 1, first, step: 1 }
  while run.x + run.size < x + size {
    invariant x <= run.x and 1 <= run.size <= x + size - run.x and shows(run, group, row.y)
    invariant (old table).is_prefix_of(table) and is_row(table[row.start..], group, row.y, run.x)
    invariant run.has_patch_numbers() and table.size <= old table.size + run.x - x
    decreases x + size - run.x - run.size

    offset = run.x + run.size - x
    proof stretch_has_index(stretch, group, row.y, offset)
    y = source.y + offset * direction.y
    index = stored.index_of(Vector { ..source, y })
    if not run.try_to_add(index) {
      add_run(edit table, run, row, proof_only(group))
      run = Run { x: x + offset, size: 1, first: index, step: 1 }
    } else if run.size >= 3 and size - offset > 8 {
      // If the last three pixels are in one trapezoid, the rest of their column there follows them.
      proof stretch_has_index(stretch, group, row.y, offset - 2)
      steady = stored.steady_rows(Vector { ..source, y: y - 2 * direction.y }, direction.y)
      more = (steady - 3).clamp(0, size - offset - 1)
      proof run_carries_on(stretch, run, group, row.y, offset, more)
      run.size += more
    }
  }

  add_run(edit table, run, row, proof_only(group))
}

inline fn add_run(
  edit table: List<PackedRun>,
  run: Run,
  row: ProofOnly<Row>,
  group: ProofOnly<Group>,
) {
  proved require run.size > 0, shows(run, group, row.y)
  proved require row.start <= table.size and is_row(table[row.start..], group, row.y, run.x)
  claim (old table).is_prefix_of(table) and table.size == old table.size + 1
  claim is_row(table[row.start..], group, row.y, run.x + run.size)

  table.push(run.packed())
  prove table[row.start..] == (old table)[row.start..] + [run.packed()]
}

// Returns the rows from `top` up to `bottom` that aren't beyond the edge of a border or a
// medallion.
pub fn Folding.clip_rows(self, top: Int, bottom: Int) -> (Int, Int) {
  if @layout.repeats_down { (top, bottom) } else { (max(top, 0), min(bottom, @size.height)) }
}

// Returns the part of a row, from `left` up to `right`, that isn't beyond the edge of a border or
// a medallion. If there's none, the two ends are equal.
pub fn Folding.clip(self, y: Int, left: Int, right: Int) -> (Int, Int) {
  claim every x in min(left, result.0)..max(right, result.1) {
    (result.0 <= x < result.1) == (left <= x < right and @has(x, y))
  }

  claim left > right or result.0 <= result.1

  if not @layout.repeats_down and not 0 <= y < @size.height { return (left, left) }
  if @layout.repeats_across { return (left, right) }
  start = max(left, 0)
  end = min(right, @size.width)
  if start < end { (start, end) } else { (left, left) }
}

// The sums that fold a pixel can't overflow if it's this near the origin.
const nearby = 1 << 40

pub spec fn is_near(x: Int, y: Int) -> Bool { x.abs() <= nearby and y.abs() <= nearby }

// Returns the index in the patch of any pixel, or none if it's beyond the pattern's edge.
pub fn Folding.index_at(self, x: Int, y: Int) -> Int? {
  proved require is_near(x, y)
  claim never panics
  claim (result is not none) == @has(x, y)
  claim if result is some(index) {
    index == index_for(@patch.group, spot(x, y)) and 0 <= index < @patch.size
  }

  (left, right) = @clip(y, x, x + 1)
  if left == right { return none }
  pixel = @lattice.reduce(Vector { x, y })
  proof reduced_has_same_index(@patch.group, spot(x, y))
  proof patch.index_is_in_patch(@patch.group, spot(x, y))
  run = @run_holding(pixel)
  run.index(pixel.x - run.x)
}

// Returns the runs of a row of the cell, from left to right.
pub inline fn Folding.row(self, y: Int) -> [PackedRun] { @runs[@row_starts[y]..@row_starts[y + 1]] }

// Returns the whole of the run that has a pixel of the cell.
pub fn Folding.run_holding(self, pixel: Vector) -> Run {
  proved require @lattice.holds(pixel.spot())
  claim never panics
  claim result.is_in_cell() and result.x <= pixel.x < result.x + result.size
  claim shows(result, @patch.group, pixel.y)

  @runs[@run_at(pixel)].unpacked()
}

// Returns the run that starts at any pixel of the plane, and is at most this long.
pub inline fn Folding.run_from(self, x: Int, y: Int, most: Int) -> Run {
  require -nearby <= x <= nearby, -nearby <= y <= nearby, 0 < most <= 2 * nearby
  claim never panics
  claim result.is_small()
  claim result.x == x and 0 < result.size <= most and shows(result, @patch.group, y)

  pixel = @lattice.reduce(Vector { x, y })
  part = @run_holding(pixel).between(pixel.x, pixel.x + most)
  prove every at in x..x + part.size {
    part.index_for(at - x) == index_for(@patch.group, spot(at, y))
  } by {
    prove part.index_for(at - x) == index_for(@patch.group, spot(pixel.x + at - x, pixel.y))
    slid_has_same_index(@patch.group, spot(x, y), spot(at - x, 0))
  }

  Run { ..part, x }
}

// Returns the run that has a pixel of the cell, and the rest of that row's.
pub inline fn Folding.runs_from(self, pixel: Vector) -> [PackedRun] {
  require 0 <= pixel.x < @lattice.width, 0 <= pixel.y < @lattice.height
  claim result.size > 0
    and result[0].holds(pixel.x)
    and end_of(result, result.size) == @lattice.width
  claim every at in 1..result.size { result[at].x == end_of(result, at) }
  claim every run in result { shows(run.unpacked(), @patch.group, pixel.y) }

  @runs[@run_at(pixel)..@row_starts[pixel.y + 1]]
}

// Returns the position in the table of the run that holds a pixel of the cell.
fn Folding.run_at(self, pixel: Vector) -> Int {
  proved require @lattice.holds(pixel.spot())
  claim never panics
  claim @row_starts[pixel.y] <= result < @row_starts[pixel.y + 1] <= @runs.size
  claim @runs[result].holds(pixel.x)
  claim @runs[result].x + @runs[result].size <= @lattice.width
  claim shows(@runs[result].unpacked(), @patch.group, pixel.y)

  @row_starts[pixel.y] + slot_of(@row(pixel.y), pixel.x)
}
