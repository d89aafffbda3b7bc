// What the table of runs has to hold, and why a stretch's runs hold it.

part of folding

// Whether the run has the index of each of its pixels, which are in row y.
pub spec fn shows(run: Run, group: Group, y: Int) -> Bool {
  every x in run.x..run.x + run.size { run.index_for(x - run.x) == index_for(group, spot(x, y)) }
}

pub spec fn end_of(runs: [PackedRun], count: Int) -> Int {
  if 0 < count <= runs.size { runs[count - 1].x + runs[count - 1].size } else { 0 }
}

// Whether the runs lie end to end, and show the first `width` pixels of row y.
pub spec fn is_row(runs: [PackedRun], group: Group, y: Int, width: Int) -> Bool {
  opaque

  end_of(runs, runs.size) == width and every at, run in runs {
    run.x == end_of(runs, at) and 0 < run.size <= width - run.x and shows(run.unpacked(), group, y)
  }
}

spec fn are_rows(table: [PackedRun], row_starts: [u32], group: Group) -> Bool {
  every y in 0..row_starts.size - 1 {
    row_starts[y] <= row_starts[y + 1] <= table.size
      and is_row(table[row_starts[y]..row_starts[y + 1]], group, y, group.lattice.width)
  }
}

proof fn stretch_has_index(stretch: Stretch, group: Group, y: Int, k: Int) {
  require stretch.is_right(group, y), 0 <= k < stretch.size

  spec source = along(stretch.source.spot(), stretch.direction, k)
  claim is_stored(group, source)
  claim index_for(group, spot(stretch.x + k, y)) == place(group, source.x, source.y)

  patch.source_is_stored(group, spot(stretch.x + k, y))
}

proof fn level_stretch_is_a_run(stretch: Stretch, run: Run, group: Group, y: Int) {
  require stretch.is_right(group, y), stretch.direction.y == 0
  require run.x == stretch.x, run.size == stretch.size, run.step == stretch.direction.x
  require run.bend == 0, run.first == place(group, stretch.source.x, stretch.source.y)
  claim shows(run, group, y)

  prove every x in run.x..run.x + run.size {
    run.index_for(x - run.x) == index_for(group, spot(x, y))
  } by {
    level_stretch_counts(stretch, group, y, x - run.x)
  }
}

proof fn level_stretch_counts(stretch: Stretch, group: Group, y: Int, k: Int) {
  require stretch.is_right(group, y), stretch.direction.y == 0, 0 <= k < stretch.size
  claim index_for(group, spot(stretch.x + k, y))
    == place(group, stretch.source.x, stretch.source.y)
      + if stretch.direction.x > 0 { k } else { -k }
  decreases k

  stretch_has_index(stretch, group, y, k)
  if k > 0 { level_stretch_counts(stretch, group, y, k - 1) }
}

// A run that has reached pixel `last` of a stretch carries on for as long as the column is steady.
proof fn run_carries_on(stretch: Stretch, run: Run, group: Group, y: Int, last: Int, more: Int) {
  require stretch.is_right(group, y), stretch.direction.y != 0, shows(run, group, y)
  require run.x >= stretch.x, run.size >= 3, run.x + run.size - 1 == stretch.x + last
  require 0 <= more < stretch.size - last

  spec top = stretch.source.y + signed(stretch.direction.y, last - 2)

  require every k in 0..more {
    is_steady_column(
      group,
      stretch.source.x,
      top + signed(stretch.direction.y, k),
      stretch.direction.y,
    )
  }

  claim every x in run.x..run.x + run.size + more {
    run.index_for(x - run.x) == index_for(group, spot(x, y))
  }

  decreases more

  if more > 0 {
    run_carries_on(stretch, run, group, y, last, more - 1)
    x = stretch.x + last + more
    prove is_steady_column(
      group,
      stretch.source.x,
      top + signed(stretch.direction.y, more - 1),
      stretch.direction.y,
    )
    column_is_steady(stretch, group, y, last + more - 3)
    runs.run_is_steady(run, x - run.x)
  }
}

proof fn column_is_steady(stretch: Stretch, group: Group, y: Int, k: Int) {
  require stretch.is_right(group, y), stretch.direction.y != 0, 0 <= k < stretch.size - 3

  spec top = stretch.source.y + signed(stretch.direction.y, k)

  require is_steady_column(group, stretch.source.x, top, stretch.direction.y)

  claim patch.is_steady(
    index_for(group, spot(stretch.x + k, y)),
    index_for(group, spot(stretch.x + k + 1, y)),
    index_for(group, spot(stretch.x + k + 2, y)),
    index_for(group, spot(stretch.x + k + 3, y)),
  )
}

pub proof fn reduced_has_same_index(group: Group, pixel: Spot) {
  claim index_for(group, group.lattice.reduced(pixel)) == index_for(group, pixel)

  groups.reduced_is_related(group.lattice, group.tiling, pixel)
  patch.related_share_an_index(group, pixel, group.lattice.reduced(pixel))
}

pub proof fn slid_has_same_index(group: Group, pixel: Spot, step: Spot) {
  claim index_for(group, group.lattice.reduced(pixel).plus(step))
    == index_for(group, pixel.plus(step))

  groups.reduced_first(group.lattice, pixel, step)
  reduced_has_same_index(group, group.lattice.reduced(pixel).plus(step))
}

pub proof fn shown_run_fits(run: Run, folding: Folding, y: Int) {
  spec group = folding.patch.group

  require shows(run, group, y), run.size >= 3

  claim run.has_patch_numbers()

  prove every k in 0..3 { 0 <= run.index_for(k) < 1 << 30 }
}

pub proof fn move_stays_inside(folding: Folding, at: Int, pixel: Spot) {
  spec tiling = folding.patch.group.tiling

  require 0 <= at < tiling.moves.size

  spec moved = tiling.moved(tiling.moves[at], pixel)
  claim folding.has(moved.x, moved.y) == folding.has(pixel.x, pixel.y)
}
