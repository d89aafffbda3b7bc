// Finds where neighboring rows of the pattern come from neighboring columns of the patch, as they
// do after a quarter turn. Such rows can be expanded together, by transposing squares of pixels.

import ./folding { Folding }
import ./group { Vector }
import ./pixels { lanes }
import ./runs { PackedRun, Run }

// A rectangle of the cell that's `lanes` rows high and at least as wide. Its top row is `run`, and
// in each row after that, every index is greater by `lean`, which is 1 or -1.
pub data Block { run: PackedRun, lean: i8 }

// The cell is cut into bands of `lanes` rows, and the last may overlap the one before. Band n has
// the blocks from band_starts[n] up to band_starts[n + 1], from left to right.
pub type Blocks { blocks: List<Block>, band_starts: List<u32>, height: Int }

pub data Band { top: Int, blocks: [Block] }

pub fn Blocks.new(folding: Folding) -> Blocks {
  height = folding.lattice.height
  var blocks = List<Block>(), band_starts: List<u32> = [0]
  for y in 0..height by lanes {
    top = band_top(y, height)
    if top >= 0 {
      folding.each_run(Vector { x: 0, y: top }, folding.lattice.width, run => {
        if block_below(folding, run, top) is some(block) { blocks.push(block) }
      })
    }

    band_starts.push(u32(blocks.size))
  }

  Blocks { blocks, band_starts, height }
}

fn band_top(y: Int, height: Int) -> Int { min(y.round_down(lanes), height - lanes) }

// Returns a band that has this row of the cell.
pub fn Blocks.band_at(self, y: Int) -> Band {
  Band {
    top: band_top(y, @height),
    blocks: @blocks[@band_starts[y / lanes]..@band_starts[y / lanes + 1]],
  }
}

// Narrows a run to the part that the next rows run alongside, if enough of it is left.
fn block_below(folding: Folding, top_run: Run, top: Int) -> Block? {
  if top_run.size < lanes or top_run.lowest_index() is not none { return none }
  var run = top_run, lean = 0
  for down in 1..lanes {
    below = folding.run_holding(Vector { x: run.x + run.size / 2, y: top + down })
    run = run.between(below.x, below.x + below.size)
    beside = below.between(run.x, run.x + run.size)
    if down == 1 { lean = beside.first - run.first }
    if run.size < lanes or lean.abs() != 1 { return none }
    if beside != (Run { ..run, first: run.first + down * lean }) { return none }
  }

  Block { run: run.packed(), lean: i8(lean) }
}
