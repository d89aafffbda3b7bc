// Finds where neighboring rows of the pattern come from neighboring columns of the patch, as they
// do after a quarter turn. Such rows can be expanded together, by transposing squares of pixels.

import ./folding as foldings { Folding, shows }
import ./group { Group, Vector, signed }
import ./moves { Side }
import ./patch { index_for }
import ./pixels { lanes }
import ./runs { PackedRun, Run }
import ./tiling { spot }

// A rectangle of the cell that's `lanes` rows high and at least as wide. Its top row is `run`, and
// in each row after that, every index is greater by `lean`, which is 1 or -1.
pub data Block { run: PackedRun, lean: i8 }

// Whether the run, with its indexes raised by a lean for each row, shows this many rows from `top`.
pub spec fn shows_rows(run: Run, lean: Int, group: Group, top: Int, count: Int) -> Bool {
  every y in top..top + count {
    every x in run.x..run.x + run.size {
      index_for(group, spot(x, y)) == run.index_for(x - run.x) + signed(lean, y - top)
    }
  }
}

pub spec fn Block.is_right(self, group: Group, top: Int) -> Bool {
  @lean.abs() == 1 and shows_rows(@run.unpacked(), @lean, group, top, lanes)
}

// The cell is cut into bands of `lanes` rows, and the last may overlap the one before. Band n has
// the blocks from band_starts[n] up to band_starts[n + 1], from left to right.
pub type Blocks {
  blocks: List<Block>,
  band_starts: List<u32>,
  height: Side,
  pub readonly group: ProofOnly<Group>,
}
  claim @height == @group.lattice.height and are_bands(@blocks, @band_starts, @group, @height)

spec fn are_bands(blocks: [Block], band_starts: [u32], group: Group, height: Int) -> Bool {
  every band in 0..band_starts.size - 1 {
    band_starts[band + 1] <= blocks.size and every at in band_starts[band]..band_starts[band + 1] {
      blocks[at].is_right(group, min(band * lanes, height - lanes))
    }
  }
}

pub data Band { top: Int, blocks: [Block] }

pub fn Blocks.new(folding: Folding) -> Blocks {
  spec group = folding.patch.group
  claim never panics
  claim identical(result.group, group)

  height = folding.lattice.height
  var blocks = List<Block>(), band_starts: List<u32> = [0]
  for band in 0..height.ceil_div(lanes) {
    invariant band_starts.size == band + 1
      and band_starts[band] == blocks.size
      and blocks.size <= band << 15

    top = band_top(band * lanes, height)
    if top >= 0 { add_blocks(edit blocks, folding, top) }
    band_starts.push(u32(blocks.size))
  }

  Blocks { blocks, band_starts, height, group: proof_only(group) }
}

fn band_top(y: Int, height: Side) -> Int { min(y.round_down(lanes), height - lanes) }

// Returns a band that has this row of the cell.
pub fn Blocks.band_at(self, y: Size) -> Band {
  claim result.top <= y and (y >= @group.lattice.height or y < result.top + lanes)
  claim every block in result.blocks { block.is_right(@group, result.top) }

  Band {
    top: band_top(y, @height),
    blocks: @blocks[@band_starts[y / lanes]..@band_starts[y / lanes + 1]],
  }
}

fn add_blocks(edit blocks: List<Block>, folding: Folding, top: Int) {
  spec group = folding.patch.group
  proved require 0 <= top <= folding.lattice.height - lanes
  claim never panics
  claim (old blocks).is_prefix_of(blocks) and blocks.size <= old blocks.size + folding.lattice.width
  claim every at in old blocks.size..blocks.size { blocks[at].is_right(group, top) }

  var x = 0
  while x < folding.lattice.width {
    invariant 0 <= x <= folding.lattice.width and blocks.size <= old blocks.size + x

    run = folding.run_from(x, top, folding.lattice.width - x)
    if block_below(folding, run, top) is some(block) { blocks.push(block) }
    x += run.size
  }
}

// Narrows a run to the part that the next rows run alongside, if enough of it is left.
fn block_below(folding: Folding, top_run: Run, top: Int) -> Block? {
  spec group = folding.patch.group
  proved require shows(top_run, group, top),
    top_run.x >= 0,
    top_run.x + top_run.size <= folding.lattice.width
  proved require 0 <= top <= folding.lattice.height - lanes
  claim never panics
  claim if result is some(block) { block.is_right(group, top) }

  if top_run.size < lanes or top_run.lowest_index() is not none { return none }
  var run = top_run, lean = 0
  proof foldings.shown_run_fits(run, folding, top)
  for down in 1..lanes {
    invariant run.size >= lanes and run.x >= 0 and run.x + run.size <= folding.lattice.width
    invariant shows(run, group, top) and run.is_in_cell() and run.has_patch_numbers()
    invariant (down == 1 or lean.abs() == 1) and shows_rows(run, lean, group, top, down)

    below = folding.run_holding(Vector { x: run.x + run.size / 2, y: top + down })
    run = overlap(run, below)
    if run.size < lanes { return none }
    proof foldings.shown_run_fits(run, folding, top)
    beside = overlap(below, run)
    proof foldings.shown_run_fits(beside, folding, top + down)
    if down == 1 { lean = beside.first - run.first }
    if lean.abs() != 1 { return none }
    if beside != (Run { ..run, first: run.first + down * lean }) { return none }
  }

  Block { run: run.packed(), lean: i8(lean) }
}

// Returns the part of a run that's in the same columns as another.
fn overlap(run: Run, other: Run) -> Run {
  proved require run.is_in_cell(), other.is_in_cell()
  proved require run.x < other.x + other.size, other.x < run.x + run.size
  claim never panics
  claim result.x == max(run.x, other.x)
  claim result.x + result.size == min(run.x + run.size, other.x + other.size)
  claim every k in 0..result.size { result.index_for(k) == run.index_for(k + result.x - run.x) }

  spec skipped = max(other.x - run.x, 0)
  prove -(1 << 60) <= skipped * (skipped - 1) / 2 * run.bend <= 1 << 60
  prove -(1 << 46) <= skipped * run.step <= 1 << 46
  run.between(other.x, other.x + other.size)
}
