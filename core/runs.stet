// A run is a piece of one row of the pattern, given as indexes into the stored patch.

// The pixel at `x` has the index `first`, and the next has `first + step`. So a forward run has a
// step of 1, and one that's been mirrored has -1.
//
// After a quarter turn, a run goes along a column of the patch, and its step is the length of a
// row. Where the patch is a triangle, those lengths change as it goes, by `bend` each time.
pub data Run { x: Int, size: Int, first: Int, step: Int, bend: Int = 0 }

// Returns the index of the pixel that's this far along the run.
pub fn Run.index(self, offset: Int) -> Int {
  claim result == @index_for(offset)

  @first + offset * @step + offset * (offset - 1) / 2 * @bend
}

// The same, for numbers of any size.
pub spec fn Run.index_for(self, offset: Int) -> Int {
  @first + offset * @step + pairs_in(offset) * @bend
}

// Whether it's a part of a row of the cell, with numbers that a table can hold.
pub spec fn Run.is_in_cell(self) -> Bool {
  0 <= @x < @x + @size <= 1 << 15 and max(@first.abs(), max(@step.abs(), @bend.abs())) <= 1 << 31
}

// Whether its numbers are small enough to walk along it.
pub spec fn Run.is_small(self) -> Bool {
  @x.abs() <= 1 << 48 and 0 < @size <= 1 << 15 and @step.abs() <= 1 << 47 and @bend.abs() <= 1 << 31
}

// Whether its first three indexes are as those of a patch can be. Then it fits in a table.
pub spec fn Run.has_patch_numbers(self) -> Bool {
  0 <= @first < 1 << 30
    and (if @size == 1 { @step.abs() < 1 << 30 } else { 0 <= @first + @step < 1 << 30 })
    and @bend.abs() < 1 << 31
}

spec fn pairs_in(n: Int) -> Int {
  claim 2 * result == n * (n - 1)

  n * (n - 1) / 2
}

// Any three of a run's indexes give the next.
pub proof fn run_is_steady(run: Run, k: Int) {
  claim run.index_for(k)
    == 3 * run.index_for(k - 1) - 3 * run.index_for(k - 2) + run.index_for(k - 3)
}

// Steps along a run by adding, where `Run.index` would multiply at each pixel.
pub data Walk { index: Int, step: Int, bend: Int }

pub spec fn Walk.is_at(self, run: Run, offset: Int) -> Bool {
  @index == run.index_for(offset) and @step == run.step + offset * run.bend and @bend == run.bend
}

pub inline fn Run.walk_from(self, offset: Int) -> Walk {
  claim result.is_at(self, offset)

  Walk { index: @index(offset), step: @step + offset * @bend, bend: @bend }
}

pub inline fn Walk.advance(edit self) { (@index, @step) = (@index + @step, @step + @bend) }

// If the run goes along a row of the patch, either way, returns the index at which that part of the
// row begins.
pub fn Run.lowest_index(self) -> Int? { @lowest_index_in(0, @size) }

// Does the same for `size` of its pixels, after the first `skipped`.
pub inline fn Run.lowest_index_in(self, skipped: Int, size: Int) -> Int? {
  if @bend != 0 or @step.abs() != 1 { return none }
  if @step > 0 { @first + skipped } else { @first - skipped - size + 1 }
}

// Returns the part of the run that's from `left` up to `right`.
pub inline fn Run.between(self, left: Int, right: Int) -> Run {
  claim result.x == max(@x, left) and result.x + result.size == min(@x + @size, right)
  claim every k in 0..result.size { result.index_for(k) == @index_for(k + result.x - @x) }

  skipped = max(left - @x, 0)
  Run {
    x: @x + skipped,
    size: min(@size, right - @x) - skipped,
    first: @index(skipped),
    step: @step + skipped * @bend,
    bend: @bend,
  }
}

// Adds a pixel at the end, unless its index doesn't carry on from the others.
pub fn Run.try_to_add(edit self, index: Int) -> Bool {
  proved require 1 <= @size <= 1 << 15, @has_patch_numbers(), 0 <= index < 1 << 30
  claim never panics
  claim @has_patch_numbers()
  claim @x == old @x and @size == old @size + Int(result)
  claim every k in 0..old @size { @index_for(k) == (old self).index_for(k) }
  claim if result { @index_for(old @size) == index }

  if @size == 1 {
    @step = index - @first
  } else if @size == 2 {
    @bend = index - @first - 2 * @step
  } else if index != @index(@size) {
    return false
  }

  @size += 1
  true
}

// A run as it's kept in a table. Its narrow fields also show that sums of them can't overflow.
pub data PackedRun { x: u16, size: u16, first: i32, step: i32, bend: i32 } where size > 0

pub fn Run.packed(self) -> PackedRun {
  claim result.unpacked() == self

  PackedRun { x: u16(@x), size: u16(@size), first: i32(@first), step: i32(@step), bend: i32(@bend) }
}

pub inline fn PackedRun.unpacked(self) -> Run {
  Run { x: @x, size: @size, first: @first, step: @step, bend: @bend }
}

pub inline fn PackedRun.holds(self, x: Int) -> Bool { @x <= x < Int(@x) + @size }

// Whether it has all of the `size` pixels from x on.
pub inline fn PackedRun.holds_all(self, x: Int, size: Int) -> Bool {
  @x <= x and x + size <= Int(@x) + @size
}

// Returns which of a row's runs holds column x.
pub inline fn slot_of(row: [PackedRun], x: Int) -> Size {
  row[1..].partition_point(run => run.x <= x)
}
